fn found(drawing: Str) -> List<Text> {
  Canvas(drawing.lines()).regions().map(region => match region.border {
    :box(box) => "{region.text}: {box.left},{box.top} to {box.right},{box.bottom}"
    :irregular => "{region.text}: irregular"
    :open => "{region.text}: open"
  })
}

test "boxes share lines, and dashes and pluses in a label aren't lines" {
  expect found("""
    +-----+---+--+
    |a-b  | c |  |
    |<--->+---+--+
    +     |d + e |
    +-----+------+
    """)
    == ["a-b <--->: 0,0 to 6,4", "c: 6,0 to 10,2", "d + e: 6,2 to 13,4"]
}

test "boxes may float inside an outline" {
  expect found("""
    +==========+
    | +-+ ╭──╮ |
    | |a| │棚│ |
    | +-+ ╰──╯ |
    +==========+
    """)
    == ["a: 2,1 to 4,3", "棚: 6,1 to 9,3"]
}

test "a gap in a line, or a kink, spoils a box" {
  expect found("+- -+\n| a |\n+---+") == ["a: open"]
  expect found("+---+\n| a\n+---+") == ["a: open"]
  expect found("+---+\n| a |\n|  |\n+---+") == ["a: irregular"]
  expect found("+-+-+\n|a|b|\n|   |\n+-+-+") == ["a b: irregular"]
}

fn with_highlight(drawing: Str, label: Str) -> Text {
  canvas = Canvas(drawing.lines())
  canvas.highlighted(
    canvas.regions().filter_map(region => if region.text == label and region.border is :box(box) {
      box
    } else {
      none
    })
  )
}

test "a box is hatched, or outlined if its label leaves no room" {
  drawing = "+-----+---+-+\n| a   | b |c|\n+-----+---+-+"
  expect with_highlight(drawing, "a") == "+-----+---+-+\n| a ##| b |c|\n+-----+---+-+\n"
  expect with_highlight(drawing, "b") == "+-----+###+-+\n| a   # b #c|\n+-----+###+-+\n"
  expect with_highlight(drawing, "c") == "+-----+---+#+\n| a   | b #c#\n+-----+---+#+\n"
  expect with_highlight(" ──\n│棚│\n ──", "棚") == " ##\n#棚#\n ##\n"
}
