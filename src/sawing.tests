import ./areas { Areas, areas_in }
import ./geometry { Length }
import ./label { Label }

pub fn panel(width: Length, height: Length) -> Frozen<Layout> {
  size = Extent { width, height }
  Layout.single(Part { label: Label { name: "Panel", size }, box: Rect.at(0, 0, size) }, size, 3)
}

pub fn fences(plan: Plan) -> List<Text> { plan.cuts.map(cut => "{cut.axis.name} {cut.fence}") }

fn leftovers(plan: Plan) -> List<Text> { plan.leftovers().map(rect => "{rect.size()}") }

test "a part that is the whole sheet needs no cut" {
  plan = saw(Extent { width: 600, height: 400 }, panel(600, 400))
  expect plan.cuts.is_empty()
  expect areas_in(plan) == Areas { parts: 240_000, leftovers: 0, sawdust: 0 }
}

test "two parts that fill the sheet need one cut" {
  plan =
    saw(Extent { width: 1003, height: 400 }, Layout.pair(:across, panel(600, 400), panel(400, 400)))
  expect fences(plan) == ["across 600"]
  expect areas_in(plan) == Areas { parts: 400_000, leftovers: 0, sawdust: 1200 }
}

test "waste is trimmed in the order that leaves the larger piece" {
  wood = Extent { width: 2000, height: 1000 }
  expect leftovers(saw(wood, panel(200, 900))) == ["1797 x 1000", "200 x 97"]
  expect leftovers(saw(wood, panel(1900, 200))) == ["2000 x 797", "97 x 200"]
}

test "a shaving that's thinner than the blade is all sawdust" {
  plan = saw(Extent { width: 600, height: 400 }, panel(598, 400))
  expect fences(plan) == ["across 598"]
  expect areas_in(plan) == Areas { parts: 239_200, leftovers: 0, sawdust: 800 }
}

test "cuts with the same fence setting are made together" {
  row = Layout.pair(:across, panel(500, 300), panel(200, 300))
  plan = saw(Extent { width: 750, height: 603 }, Layout.pair(:down, row, row))
  expect fences(plan) == ["across 703", "down 300", "across 500", "across 500"]
}
