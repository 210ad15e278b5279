import ./geometry { Extent }
import ./listed { cut_at }
import ./sawing { fences }

// Plans two strips, each with a part cut from its end.
fn two_strips(second_width: Int) -> Plan {
  var plan = Plan.uncut(Extent { width: 1000, height: 2000 }, 3)
  cut_at(edit plan, (0, 0), 900, 300)
  cut_at(edit plan, (0, 303), 900, second_width)
  plan
}

test "a cut that keeps the fence setting is brought forward" {
  var plan = two_strips(300)
  expect fences(plan) == ["down 300", "across 900", "down 300", "across 900"]
  group_cuts(edit plan, each(0, 1))
  expect fences(plan) == ["down 300", "down 300", "across 900", "across 900"]
}

test "a cut isn't brought forward past the cuts that have to come first" {
  var plan = two_strips(300)
  group_cuts(edit plan, 2)
  expect plan.cuts == two_strips(300).cuts
}

test "a cut isn't brought forward before its piece is at hand" {
  var plan = two_strips(200)
  group_cuts(edit plan, 0)
  expect fences(plan) == ["down 300", "across 900", "down 200", "across 900"]
}
