const board = Rect { left: 100, top: 50, right: 700, bottom: 450 }

test "the blade takes its width from beyond the fence setting" {
  cut = Cut { piece: board, axis: :across, fence: 200, blade: 3 }
  expect cut.near() == Rect { ..board, right: 300 }
  expect cut.kerf() == Rect { ..board, left: 300, right: 303 }
  expect cut.far() == Rect { ..board, left: 303 }
}

test "a blade that reaches the far edge leaves nothing beyond it" {
  spare = each(1..=3)
  cut = Cut { piece: board, axis: :down, fence: 400 - spare, blade: 3 }
  expect cut.kerf().size().area() == 600 * spare
  expect cut.far() is none
}

test "one millimeter beyond the blade is still a piece" {
  cut = Cut { piece: board, axis: :down, fence: 396, blade: 3 }
  expect cut.far() == Rect { ..board, top: 449 }
}
