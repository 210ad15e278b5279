import ./samples { need_of }

fn board_of(width: Int, height: Int, grain: Axis? = none) -> Board {
  Board.uncut(:sheet(1), Plywood { size: Extent { width, height }, grain }, 3)
}

// Places a part, and says how it lies.
fn Board.add(edit self, width: Int, height: Int, mark: Axis? = none) -> Text {
  if not @place(Frozen.of(need_of(1, width, height, mark))) { return "no room" }
  rect = @plan.pieces[@plan.pieces.size - 1].rect
  "{rect.size()} at {rect.left}, {rect.top}"
}

test "a marked part lies with its mark along the board's grain, or not at all" {
  grain = each(Axis.all)
  var board = board_of(900, 900, grain), other = copy board
  expect board.add(700, 200, grain) == "700 x 200 at 0, 0"
  expect other.add(700, 200, grain.other()) == "200 x 700 at 0, 0"

  var narrow = board_of(900, 300, grain)
  expect narrow.add(700, 200, grain.other()) == "no room"
}

test "a marked part never comes from a board with no grain mark" {
  var board = board_of(900, 900)
  expect board.add(100, 100, each(Axis.all)) == "no room"
}

test "an unmarked part is only turned if it has to be" {
  var board = board_of(900, 600, each(Axis.all)), other = copy board
  expect board.add(200, 600) == "200 x 600 at 0, 0"
  expect other.add(200, 601) == "601 x 200 at 0, 0"
}

test "the smallest leftover is chosen, even if a larger one needs no turn" {
  var board = board_of(1000, 500)
  expect board.add(300, 400) == "300 x 400 at 0, 0"
  expect board.add(90, 200) == "200 x 90 at 0, 403"
}

test "of leftovers with the same area, the topmost is chosen, and then the leftmost" {
  // These leave 50 x 200, and below it and further left, 100 x 100.
  var stepped = board_of(500, 1000)
  expect stepped.add(447, 200) == "447 x 200 at 0, 0"
  expect stepped.add(397, 100) == "397 x 100 at 0, 203"
  expect stepped.add(50, 50) == "50 x 50 at 450, 0"

  var level = board_of(1000, 500)
  expect level.add(300, 400) == "300 x 400 at 0, 0"
  expect level.add(300, 400) == "300 x 400 at 303, 0"
  expect level.add(50, 50) == "50 x 50 at 0, 403"
}
