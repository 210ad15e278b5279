import ./areas { Areas, areas_in }
import ./samples { need_of }
import ./sawing { panel, saw, settings }

// Cuts a listed part from the leftover whose top left corner is here.
fn Plan.cut_at(edit self, corner: (Int, Int), width: Int, height: Int) {
  index = @pieces.find_where(piece => piece.rect.left == corner.0 and piece.rect.top == corner.1)
    else panic("there's no piece there")
  @cut_out(index, Extent { width, height }, Frozen.of(need_of(1, width, height)))
}

type Side = Int where 1 <= it <= 20

test "a listed part is trimmed as a drawn one is" (width: Side, height: Side) {
  wood = Extent { width: 20, height: 20 }
  drawn = saw(wood, panel(width, height))
  var listed = Plan.uncut(wood, 3)
  listed.cut_at((0, 0), width, height)
  expect listed.cuts == drawn.cuts and listed.leftovers() == drawn.leftovers()
  expect areas_in(listed) == areas_in(drawn)
}

test "a listed part that is a whole leftover needs no cut" {
  var plan = saw(Extent { width: 1003, height: 400 }, panel(600, 400))
  plan.cut_at((603, 0), 400, 400)
  expect settings(plan) == ["across 600"]
  expect areas_in(plan) == Areas { parts: 400_000, leftovers: 0, sawdust: 1200 }
}

// Plans two strips, each with a part cut from its end.
fn two_strips(second_width: Int) -> Plan {
  var plan = Plan.uncut(Extent { width: 1000, height: 2000 }, 3)
  plan.cut_at((0, 0), 900, 300)
  plan.cut_at((0, 303), 900, second_width)
  plan
}

test "a cut that keeps the fence setting is brought forward" {
  var plan = two_strips(300)
  expect settings(plan) == ["down 300", "across 900", "down 300", "across 900"]
  plan.group_cuts(each(0, 1))
  expect settings(plan) == ["down 300", "down 300", "across 900", "across 900"]
}

test "but not past the cuts that have to come first" {
  var plan = two_strips(300)
  plan.group_cuts(2)
  expect plan.cuts == two_strips(300).cuts
}

test "nor before its piece is at hand" {
  var plan = two_strips(200)
  plan.group_cuts(0)
  expect settings(plan) == ["down 300", "across 900", "down 200", "across 900"]
}
