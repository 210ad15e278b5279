import ./samples { arrow_along }

// Most labels in these tests, and in those of label/, have this size.
pub const size = Extent { width: 720, height: 560 }

test "a size can be written in the usual ways" {
  text = each("720x560", "720 X 560", "720 × 560", "720mm x 560mm", "720 mm x 560 mm", "(720x560)")
  expect read_label("Box 2 {text}") == Label { name: "Box 2", size, grain: none }
  expect read_label("{text} X") == Label { name: "X", size, grain: none }
  expect read_label(text) == Label { name: "", size, grain: none }
}

test "a label has exactly one size" {
  expect read_label("Side") fails :no_size
  text = each("Side 720x560 Top 800x560", "720 x 560 x 18", "Side 720 x 560 X2")
  expect read_label(text) fails :two_sizes
}

test "each mm goes with its own number, wherever it is and in either case" {
  unit = each("", "mm", " mm", "MM", " MM", " Mm")
  written = "720{unit} x 560{each("", "mm", " mm", "MM", " MM", " (mm)")}"
  name = each("Shelf 2", "Back 6{unit} ply", "Back 6{unit}")
  expect read_label(each("{name} {written}", "{written} {name}"))
    == Label { name, size, grain: none }
}

test "a length that isn't whole millimeters is never rounded or half read" {
  text = each(
    "720.5 x 560",
    "720 x 560.5",
    "1,200 x 560",
    "720 x 1 200",
    "72 x 56 cm",
    "72 x 56cm",
    "23 1/2 x 12",
    "12 x 23 1/2",
    "0 x 560",
    "-720 x 560",
    "1000000001 x 1",
    "99999999999999999999 x 1",
  )
  expect read_label(text) fails :bad_length
}

test "a bare number, or a word that isn't known, is part of the name" {
  name = each("2 Sides", "V", "Side vertical")
  expect read_label("{name} 720 x 560") == Label { name, size, grain: none }
  expect read_label("Side 1 200 x 560")
    == Label { name: "Side 1", size: Extent { width: 200, height: 560 }, grain: none }
}

test "a name may begin with a thickness" {
  expect read_label("6 mm back 720 x 560") == Label { name: "6 mm back", size, grain: none }
}

test "a name may be in any language, and have ordinary signs in it" {
  name = each("Côté – gauche", "Tür №2", "Mitre 45°", "L/R side & top", "Ann’s", "V groove", "पट्टा")
  expect read_label("{name} 720 x 560") == Label { name, size, grain: none }
}

test "a label that fails two checks gets the first one's reason" {
  expect read_label("Top 720 <-> x 560.5 x 18") fails :two_sizes
  expect read_label("Top 2.4m x 600.5 x 18") fails :bad_length
  expect read_label("Top (2) 800 - 36 x 560") fails :bad_length
  expect read_label("Top (2) 2.4m x 600 x 18") fails :quantity
  expect read_label("Top 2.4m x 60 x 2 cm") fails :two_sizes
  expect read_label("Top 72 x 56 cm <-> ^v") fails :bad_length
  expect read_label("Top 720 x 560 <-> ^v ➔") fails :two_grains
}

test "what's written reads back" (width: Length, height: Length, grain: Axis?) {
  expect read_label("Shelf 1 {width} x {height} {arrow_along(grain)}")
    == Label { name: "Shelf 1", size: Extent { width, height }, grain }
}

test "no text causes a panic" (before: Text, after: Text) {
  _ = read_label("{before}1x1{after}") catch _ { return }
}
