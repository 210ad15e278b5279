// Most labels in these tests, and in those of label/, have this size.
pub const size = Extent { width: 720, height: 560 }

test "a size can be written in the usual ways" {
  text = each("720x560", "720 X 560", "720 × 560", "720mm x 560mm", "720 mm x 560 mm", "(720x560)")
  expect read_label("Box 2 {text}") == Label { name: "Box 2", size, grain: none }
  expect read_label("{text} X") == Label { name: "X", size, grain: none }
  expect read_label(text) == Label { name: "", size, grain: none }
}

expect read_label("6 mm back 720 x 560") == Label { name: "6 mm back", size, grain: none }
expect read_label("Side 720MM x 560MM") == Label { name: "Side", size, grain: none }

test "each mm goes with its own number, wherever it is and in either case" {
  unit = each("", "mm", " mm", "MM", " MM", " Mm")
  written = "720{unit} x 560{each("", "mm", " mm", " MM", " (mm)")}"
  name = each("Shelf 2", "Back 6{unit} ply", "Back 6{unit}")
  expect read_label(each("{name} {written}", "{written} {name}"))
    == Label { name, size, grain: none }
}

test "a length that isn't whole millimeters is never rounded or half read" {
  text = each(
    "720.5 x 560",
    "720 x 560.5",
    "1,200 x 560",
    "720 x 1 200",
    "72 x 56 cm",
    "72 x 56cm",
    "23 1/2 x 12",
    "12 x 23 1/2",
    "0 x 560",
    "-720 x 560",
    "1000000001 x 1",
    "99999999999999999999 x 1",
  )
  expect read_label(text) fails :bad_length
}

test "a sum, or a number with a gap in it, is never half read" {
  text = each(
    "Shelf 800 - 36 x 560",
    "Shelf 700 + 20 x 560",
    "Shelf 720 x 560 - 18",
    "Shelf 720 x 560 +20",
    "Shelf 23 x 12 and 1/2",
    "Shelf 1 050 x 560",
  )
  expect read_label(text) fails :bad_length
}

test "a length that's written as any sum is refused" (a: Length, b: Length) {
  (large, small) = (Int(max(a, b)) + 1, min(a, b))
  sum = "{large}{each("", " ", "mm ", " mm ")}{each("+", "-", "–", "/")}{each("", " ")}{small}"
  expect read_label(each("Shelf {sum} x 560 <->", "Shelf 720 x {sum} <->")) fails :bad_length
}

type Notation = plain | with_mm | and_a_half | with_commas | centimeters | meters | inches

data Term { number: u16, notation: Notation, is_added: Bool }

// Returns how it's written, and what it measures in mm.
fn Term.written(self) -> (Text, F64) {
  (n, mm) = (Int(@number), F64(@number))
  match @notation {
    :plain => ("{n}", mm)
    :with_mm => ("{n}mm", mm)
    :and_a_half => ("{n}.5", mm + 0.5)
    :with_commas => (n.with_commas(), mm)
    :centimeters => ("{n / 10},{n % 10} cm", mm)
    :meters => ("{n / 1000}.{(n % 1000).zero_pad(3)}m", mm)
    :inches => ("{n}\"", F64(n * 254) / 10.0)
  }
}

test "a dash before the size is in the name just if no term before it is larger" (
  first: Term,
  others: List<Term>,
) {
  var sum = first.written().0, largest = first.written().1
  for term in others.first_items(4) {
    (text, mm) = term.written()
    sum.add(" {if term.is_added { "+" } else { "-" }} {text}")
    largest = max(largest, mm)
  }

  name = "Unit 90000 shelf {if others.is_empty() { sum } else { each(sum, "({sum})") }}"
  (mark, grain) = each(("", none), ("<->", some(Axis.across)))
  least = largest.ceil().to_int() else panic("a term is small")
  if least > 1 {
    expect read_label("{name} {mark} - {least - 1} x 560") fails :bad_length
  }

  width = max(least, 1)
  expect read_label("{name} {mark} - {width} x 560")
    == Label { name: "{name} -", size: Extent { width, height: 560 }, grain }
  expect read_label("{name} {mark} + {width} x 560") fails :bad_length
}

test "a term counts in full, however it's spaced or divided" {
  sum = each(
    "1 020 -",
    "1.020 -",
    "2, 80 -",
    "2. 80 -",
    "800 1/2 -",
    "800½ -",
    "800/2 -",
    "800-18-18 –",
    "800 - (9 + 9) -",
    "8 ft. -",
    "2\u{2033} -",
    "800 \u{2012}",
  )
  expect read_label("Shelf {sum} 36 x 560") fails :bad_length
}

test "a number that's elsewhere in the name isn't a term" {
  name = each(
    "900 unit 2 -",
    "Unit 900, 2 -",
    "Unit 900mm 2 -",
    "Side (900mm) -",
    "Unit 900 (1/2) -",
    "Unit 900 - feet -",
    "Back 1/32\" -",
    "Item 10.2.3 -",
  )
  expect read_label("{name} 720 x 560") == Label { name, size, grain: none }
}

test "a part's number may come before its size" {
  name = each("Shelf 2", "Shelf 2 -", "Shelf 101 –", "Shelf 2 /", "2.", "Top +")
  expect read_label("{name} 720 x 560") == Label { name, size, grain: none }
}

expect read_label("72 x 56 Shelf 2, cm") fails :bad_length

test "three dimensions never pass for two, however the first is written and joined on" {
  first = each(
    "2400mm|240 CM|2.4m|2,4 metres|2.4mtr|8ft.|8 foot|7' 10\"|48\u{2033}|48-inch".split('|').list()
  )
  mark = each("", " <->", " (grain: ^v)")
  sign = each("x", "X", "×", "*", "✕")
  for written in [first, "({first})", "2400"] {
    for start in ["{written}{mark} {sign}", "{written}{sign}{mark}"] {
      for label in ["Top {start} 600 x 18", "{start} (600mm x 18mm) Top"] {
        expect read_label(label) fails _
      }
    }
  }
}

test "a name may end in an X, or have a measure in it" {
  name = each(
    "Side X",
    "Side x",
    "60 cm drawer X",
    "Unit 2 box",
    "Door 2a X",
    "Mitre 45° X",
    "Back 6mm @",
  )
  expect read_label("{name} 720 x 560") == Label { name, size, grain: none }
  expect read_label("{name} <-> 720 x 560") == Label { name, size, grain: :across }
}

expect read_label("Side (2 <->) 720 x 560") fails :quantity
expect read_label("Side X2 720 x 560") fails :quantity
expect read_label("Side 720 x 560 2-off") fails :quantity
expect read_label("Side 720 x 560 two off") fails :quantity
expect read_label("2no Sides 720 x 560") fails :quantity
expect read_label("Side 720 x 560 cut 2") fails :quantity
expect read_label("2xSide 720 x 560") fails :quantity
expect read_label("Side 720 x 560 (2)") fails :quantity
expect read_label("Side 720 x 560 X2") fails :two_sizes

test "a bare number, or a word that isn't known, is part of the name" {
  name = each("2 Sides", "V", "Side vertical")
  expect read_label("{name} 720 x 560") == Label { name, size, grain: none }
  expect read_label("Side 1 200 x 560")
    == Label { name: "Side 1", size: Extent { width: 200, height: 560 }, grain: none }
}

test "a name may be in any language, and have ordinary signs in it" {
  name = each("Côté – gauche", "Tür №2", "Mitre 45°", "L/R side & top", "Ann’s", "V groove", "पट्टा")
  expect read_label("{name} 720 x 560") == Label { name, size, grain: none }
}

expect read_label("Side") fails :no_size
expect read_label("720 x 560 x 18") fails :two_sizes
expect read_label("Side 720x560 Top 800x560") fails :two_sizes
expect read_label("Shelf (x2) 720x560") fails :quantity
expect read_label("720x560 <-> ^v") fails :two_grains
expect read_label("720x560 grain up") fails :unclear_grain
expect read_label("Side<-> 720x560") fails :unclear_grain
expect read_label("720x560 ⇕") fails :unclear_grain

test "what's written reads back" (width: Length, height: Length, grain: Axis?) {
  mark = match grain {
    some(:across) => "<->"
    some(:down) => "^v"
    none => ""
  }

  expect read_label("Shelf 1 {width} x {height} {mark}")
    == Label { name: "Shelf 1", size: Extent { width, height }, grain }
}

test "no text causes a panic" (before: Text, after: Text) {
  _ = read_label("{before}1x1{after}") catch _ { return }
}
