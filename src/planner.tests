import ./geometry { Axis }
import ./samples { job_of }

fn marked_job(sheet_grain: Axis?, mark: Axis?) -> Job {
  var job = job_of((2000, 1000), ["ab"], [(600, 400), (700, 300)])
  job.sheet.grain = sheet_grain
  job.parts[1].grain = mark
  job
}

test "a part that follows the grain, or has no mark, is cut" {
  grain = each(Axis.all)
  expect plan_cuts(marked_job(grain, grain)).areas().parts == 450_000
  expect plan_cuts(marked_job(grain, none)).areas().parts == 450_000
}

test "a part that's drawn against the grain is refused" {
  grain = each(Axis.all)
  expect plan_cuts(marked_job(grain, grain.other())) fails :against_grain([1])
}
