import ../geometry { Axis, Extent, Length }
import ../label { Label, read_label, size }

test "a sum, or a number with a gap in it, is never half read" {
  text = each(
    "Shelf 800 - 36 x 560",
    "Shelf 700 + 20 x 560",
    "Shelf 720 x 560 - 18",
    "Shelf 720 x 560 +20",
    "Shelf 23 x 12 and 1/2",
    "Shelf 1 050 x 560",
  )
  expect read_label(text) fails :bad_length
}

test "a length that's written as any sum is refused" (a: Length, b: Length) {
  (large, small) = (Int(max(a, b)) + 1, min(a, b))
  sum = "{large}{each("", " ", "mm ", " mm ")}{each("+", "-", "–", "/")}{each("", " ")}{small}"
  expect read_label(each("Shelf {sum} x 560 <->", "Shelf 720 x {sum} <->")) fails :bad_length
}

type Notation = plain | with_mm | and_a_half | with_commas | centimeters | meters | inches

data Term { number: u16, notation: Notation, is_added: Bool }

// Returns how it's written, and what it measures in mm.
fn Term.written(self) -> (Text, F64) {
  (n, mm) = (Int(@number), F64(@number))
  match @notation {
    :plain => ("{n}", mm)
    :with_mm => ("{n}mm", mm)
    :and_a_half => ("{n}.5", mm + 0.5)
    :with_commas => (n.with_commas(), mm)
    :centimeters => ("{n / 10},{n % 10} cm", mm)
    :meters => ("{n / 1000}.{(n % 1000).zero_pad(3)}m", mm)
    :inches => ("{n}\"", F64(n * 254) / 10.0)
  }
}

test "a dash before the size is in the name just if no term before it is larger" (
  first: Term,
  others: List<Term>,
) {
  var sum = first.written().0, largest = first.written().1
  for term in others.first_items(4) {
    (text, mm) = term.written()
    sum.add(" {if term.is_added { "+" } else { "-" }} {text}")
    largest = max(largest, mm)
  }

  name = "Unit 90000 shelf {if others.is_empty() { sum } else { each(sum, "({sum})") }}"
  (mark, grain) = each(("", none), ("<->", some(Axis.across)))
  least = largest.ceil().to_int() else panic("a term is small")
  if least > 1 {
    expect read_label("{name} {mark} - {least - 1} x 560") fails :bad_length
  }

  width = max(least, 1)
  expect read_label("{name} {mark} - {width} x 560")
    == Label { name: "{name} -", size: Extent { width, height: 560 }, grain }
  expect read_label("{name} {mark} + {width} x 560") fails :bad_length
}

test "a term counts in full, however it's spaced or divided" {
  sum = each(
    "1 020 -",
    "1.020 -",
    "2, 80 -",
    "2. 80 -",
    "800 1/2 -",
    "800½ -",
    "800/2 -",
    "800-18-18 –",
    "800 - (9 + 9) -",
    "8 ft. -",
    "2\u{2033} -",
    "800 \u{2012}",
  )
  expect read_label("Shelf {sum} 36 x 560") fails :bad_length
}

test "a number that's elsewhere in the name isn't a term" {
  name = each(
    "900 unit 2 -",
    "Unit 900, 2 -",
    "Unit 900mm 2 -",
    "Side (900mm) -",
    "Unit 900 (1/2) -",
    "Unit 900 - feet -",
    "Back 1/32\" -",
    "Item 10.2.3 -",
  )
  expect read_label("{name} 720 x 560") == Label { name, size, grain: none }
}

test "a part's number may come before its size" {
  name = each("Shelf 2", "Shelf 2 -", "Shelf 101 –", "Shelf 2 /", "2.", "Top +")
  expect read_label("{name} 720 x 560") == Label { name, size, grain: none }
}
