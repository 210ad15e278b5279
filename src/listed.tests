import ./areas { Areas, areas_in }
import ./samples { need_of }
import ./sawing { fences, panel, saw }

// Cuts a listed part from the leftover whose top left corner is here.
pub fn cut_at(edit plan: Plan, corner: (Int, Int), width: Int, height: Int) {
  index = plan.pieces.find_where(
    piece => piece.rect.left == corner.0 and piece.rect.top == corner.1
  ) else panic("there's no piece there")
  cut_out(edit plan, index, Extent { width, height }, Frozen.of(need_of(1, width, height)))
}

type Side = Int where 1 <= it <= 20

test "a listed part is trimmed as a drawn one is" (width: Side, height: Side) {
  wood = Extent { width: 20, height: 20 }
  drawn = saw(wood, panel(width, height))
  var listed = Plan.uncut(wood, 3)
  cut_at(edit listed, (0, 0), width, height)
  expect listed.cuts == drawn.cuts and listed.leftovers() == drawn.leftovers()
  expect areas_in(listed) == areas_in(drawn)
}

test "a listed part that is a whole leftover needs no cut" {
  var plan = saw(Extent { width: 1003, height: 400 }, panel(600, 400))
  cut_at(edit plan, (603, 0), 400, 400)
  expect fences(plan) == ["across 600"]
  expect areas_in(plan) == Areas { parts: 400_000, leftovers: 0, sawdust: 1200 }
}
