import ./board { Source }
import ./job { Offcut }
import ./planner { plan_cuts }
import ./samples { job_of }

// The block is 703 x 200, and only its second part has the mark. Offcuts are on lines 1, 2 and so
// on.
fn source_for(mark: Axis?, offcuts: [(Int, Int, Axis?)]) -> Source {
  var job = job_of((2000, 1000), ["aaaabbb"], [(400, 200), (300, 150)])
  job.sheet.grain = mark else :across
  job.parts[1].label.grain = mark
  for at, (width, height, grain) in offcuts {
    wood = Plywood { size: Extent { width, height }, grain }
    job.offcuts.push(Offcut { wood, line: at + 1 })
  }

  plan_cuts(job).source
}

test "unmarked parts take the first offcut that holds them, whatever its grain" {
  grain: Axis? = each(none, :across, :down)
  expect source_for(none, [(702, 200, grain), (703, 199, grain)]) == :sheet(1)
  expect source_for(none, [(702, 200, grain), (703, 200, grain), (900, 900, grain)])
    == :offcut(2, false)
}

test "one marked part keeps the block off an offcut whose grain is wrong or unmarked" {
  mark = each(Axis.all)
  wrong: Axis? = each(none, mark.other())
  expect source_for(mark, [(800, 300, wrong)]) == :sheet(1)
  expect source_for(mark, [(800, 300, wrong), (800, 300, mark)]) == :offcut(2, false)
}

test "an offcut is only turned if it has to be, and then comes before a later one that needn't" {
  expect source_for(none, [(703, 900, none)]) == :offcut(1, false)
  expect source_for(none, [(702, 900, none), (703, 200, none)]) == :offcut(1, true)
  expect source_for(none, [(199, 703, none), (200, 702, none), (200, 703, none)])
    == :offcut(3, true)
}

test "an offcut's grain turns with it" {
  mark = each(Axis.all)
  expect source_for(mark, [(300, 800, mark.other())]) == :offcut(1, true)
  expect source_for(mark, [(300, 800, each(none, mark))]) == :sheet(1)
}

test "an offcut that's big enough both ways round is turned to put its grain right" {
  mark = each(Axis.all)
  expect source_for(mark, [(800, 800, mark)]) == :offcut(1, false)
  expect source_for(mark, [(800, 800, mark.other())]) == :offcut(1, true)
}
