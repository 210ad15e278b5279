import ./samples { outlines_of }

fn scaled(rows: [Str], sizes: [(Int, Int)], first_axis: Axis) -> ScaleDrawing {
  draw_to_scale(
    outlines_of(rows),
    sizes.map(((width, height)) => Extent { width, height }),
    3,
    first_axis,
  )
}

fn corners(drawing: ScaleDrawing) -> List<(Int, Int)> {
  drawing.outlines.map(outline => (outline.rect.left, outline.rect.top))
}

test "gaps close up, and the longest row is found" {
  drawing = scaled(["a..b", "a..c"], [(500, 300), (100, 200), (400, 200)], :across)
  expect corners(drawing) == [(0, 0), (503, 0), (503, 203)]
  expect drawing.first_row == Row { axis: :across, parts: [0, 2], length: 903 }
  expect drawing.second_row == Row { axis: :down, parts: [1, 2], length: 403 }
}

test "parts that were drawn corner to corner make way for each other" {
  sizes = [(500, 500), (100, 100), (100, 100), (500, 500)]
  expect corners(scaled(["ab", "cd"], sizes, :across))[3] == (103, 503)
  expect corners(scaled(["ab", "cd"], sizes, :down))[3] == (503, 103)
}
