import ./samples { outlines_of, pinwheel }

fn parts_in_strips(rows: [Str], axis: Axis) -> List<List<Size>> {
  strips(outlines_of(rows), axis).map(strip => strip.map(outline => outline.part))
}

test "a line has to go all the way across" {
  bricks = ["aab", "cdd"]
  expect parts_in_strips(bricks, :down) == [[0, 1], [2, 3]]
  expect parts_in_strips(bricks, :across).size == 1
}

test "every line is found, with or without a gap" {
  expect parts_in_strips(["ab.c"], :across) == [[0], [1], [2]]
}

test "no line goes through a pinwheel" {
  expect parts_in_strips(pinwheel, each(Axis.all)).size == 1
}
