import ./geometry { Extent, Rect }

const sample = """
  # A stool
  Sheet: 1000 x 500 mm, grain <->
  blade 3
  +---------+---------+-------+--+
  | Seat    | 200x400 | waste |  |
  | 400x400 |         |       |  |
  | <->     +---------+-------+  |
  +---------+--------------------+
  """

test "a sketch has a sheet, a blade and parts" {
  expect read_sketch(each(sample, "\u{FEFF}" + sample.replace("\n", "\r\n"))).job == Job {
    sheet: Plywood { size: Extent { width: 1000, height: 500 }, grain: :across },
    blade: 3,
    drawing: Extent { width: 31, height: 4 },
    parts: [
      Part {
        label: Label { name: "Seat", size: Extent { width: 400, height: 400 }, grain: :across },
        box: Rect { left: 0, top: 3, right: 10, bottom: 7 },
      },
      Part {
        label: Label { name: "Part 2", size: Extent { width: 200, height: 400 } },
        box: Rect { left: 10, top: 3, right: 20, bottom: 6 },
      },
    ],
  }
}

fn error_after_changing(from: Str, to: Str) -> Text {
  _ = read_sketch(sample.replace(from, to)) catch e { return e.message }
  "no error"
}

test "the sheet and the blade are each given once" {
  expect error_after_changing("Sheet", "#").starts_with("add a line for the sheet")
  expect error_after_changing("blade", "#").starts_with("add a line for the blade")
  expect error_after_changing("# A stool", "kerf 2") == "line 3: a sketch has only one blade"
  expect error_after_changing("# A stool", "sheet 1x1") == "line 2: a sketch has only one sheet"
  expect error_after_changing("blade 3", each("blade 3.2", "blade 0", "blade"))
    == "line 3: lengths are whole millimeters, from 1 to 1000000000"
  expect error_after_changing("grain", "kerf 4")
    == `line 2: the sheet has just a size and a grain mark, not "kerf 4"`
}

test "a space that's made for grouping digits doesn't split a number" {
  space = each("\u{A0}", "\u{2007}", "\u{2009}", "\u{202F}")
  expect error_after_changing(" 200x400 ", "1{space}200x400")
    == "line 5: write each number with no space in it"
}

test "three or more | are refused anywhere but in a comment" {
  bars = "|".repeat(each(3, 4))
  lines = sample.lines()
  for number, line in lines {
    for at in 0..=line.size {
      var changed = lines.map(other => "{other}")
      changed[number].insert(at, bars)
      if line.starts_with("#") and at > 0 {
        expect read_sketch(changed.join("\n")).job == read_sketch(sample).job
      } else {
        expect read_sketch(changed.join("\n")) fails SketchError {
          message: "line {number + 1}: ||| could be walls or grain. Grain is marked with ^v or <->",
        }
      }
    }
  }
}

test "one stretch of waste may be marked in several places" {
  expect error_after_changing("|       |", "| Scrap |") == "no error"
}

test "a mistake in the drawing is reported with its place" {
  expect error_after_changing("waste", "Brace")
    == `line 5, column 23: "Brace": there's no size, such as 600 x 400`
  expect error_after_changing("| Seat", "  Seat")
    == `line 5, column 3: "Seat 400x400 <->": this isn't inside a closed box (a comment begins with #)`
  expect error_after_changing("400x400 |", "400x400  ").contains("its box isn't a rectangle")
  expect error_after_changing("| Seat", "|\tSeat").starts_with("line 5: use spaces")
  expect error_after_changing(", grain <->", "").ends_with("the sheet's line needs one too")
}

expect read_sketch("sheet 1x1\nblade 1") fails SketchError {
  message: "there's no box with a size in it",
}

// The drawing is one box, which is measured from line to line.
fn is_read(sheet: Str, columns: Int, rows: Int) -> Bool {
  rule = "+{"-".repeat(columns - 1)}+\n"
  label = "|{"1x1 <->".pad_end(columns - 1)}|\n"
  blank = "|{" ".repeat(columns - 1)}|\n"
  _ = read_sketch("sheet {sheet}\nblade 3\n{rule}{label}{blank.repeat(rows - 2)}{rule}") catch _ {
    return false
  }

  true
}

test "a sheet or a drawing that's exactly 5 to 4 isn't doubted" {
  expect is_read("1000 x 1250 <->", 40, 4) and not is_read("1000 x 1251 <->", 40, 4)
  expect is_read("1220 x 2440 <->", 20, 8) and not is_read("1220 x 2440 <->", 21, 8)
  expect is_read("1250 x 1000 ^v", 10, 20) and not is_read("1251 x 1000 ^v", 10, 20)
  expect is_read("2440 x 1220 ^v", 16, 10) and not is_read("2440 x 1220 ^v", 15, 10)
}

test "a sheet whose grain is along its longer side may be drawn to any shape" {
  (columns, rows) = each((40, 4), (10, 20))
  expect is_read(each("2440 x 1220 <->", "1220 x 2440 ^v"), columns, rows)
}

type Count = Int where 1 <= it <= 6

test "boxes that fill the drawing have the whole of it between them" (
  columns: Count,
  rows: Count,
  padding: Count,
  lines: Count,
  indent: Count,
) {
  margin = " ".repeat(indent - 1)
  rule = "{margin}{"+---{"-".repeat(padding)}".repeat(columns)}+\n"
  labels = "{margin}{"|1x1{" ".repeat(padding)}".repeat(columns)}|\n"
  strip = rule + labels + labels.replace("1x1", "   ").repeat(lines - 1)
  job = read_sketch("sheet 9x9\nblade 1\n{strip.repeat(rows)}{rule}").job
  expect job.parts.all(part => columns * part.box.size().width == job.drawing?.width)
  expect job.parts.all(part => rows * part.box.size().height == job.drawing?.height)
}

fn sample_with(line: Str) -> Job { read_sketch(sample.replace("# A stool", line)).job }

test "a need line has a count, and a label that's read as in a box" {
  line = each(
    "need 999 Top shelf 764 x 300 ^v",
    "  Need:  999  764x300mm  Top  shelf, grain ↕",
    "need 999 Top\u{A0}shelf\u{A0}v\u{200B} 764\u{A0}x\u{A0}300",
  )
  [need] = sample_with(line).needs else panic("one part is listed")
  expect need.count == 999 and need.line == 1 and need.label.name == "Top shelf"
  expect need.label.size == Extent { width: 764, height: 300 } and need.label.grain == :down
}

test "a mistake in a need line is reported with its line" {
  count = each("", "0", "1000", "-1", "1.5", "two", "2x", "99999999999999999999")
  expect error_after_changing("# A stool", "need {count} Shelf 764 x 300")
    .starts_with("line 1: give a count from 1 to 999")

  (label, message) = each(
    ("", "there's no size, such as 600 x 400"),
    ("764 x 300 <->", "a listed part needs a name"),
    ("x 764 x 300", "a listed part needs a name"),
    ("Shelf (2) 764 x 300", `give the count just once, straight after "need"`),
    ("Shelf 764 x 300 ~~~", "mark the grain with <-> or ^v, or leave it out"),
    ("Shelf 76 x 30 cm", "lengths are whole millimeters, from 1 to 1000000000"),
    ("Shelf 764 x 300 | Door <-> |", "this line can't have part of a box on it"),
  )
  expect error_after_changing("# A stool", "need 2 {label}") == "line 1: {message}"
}

test "a need line means the same with a lone x after its count" (count: Quantity) {
  name = each("Shelf", "X brace", "xylophone", "x-brace", "60 cm drawer", "2 Sides", "Side x")
  sign = each("", "x ", "× ", "  x  ", "x\u{A0}")
  written = each("{name} 600 x 300 ^v", "600 × 300 ^v {name}")
  label = Label { name, size: Extent { width: 600, height: 300 }, grain: :down }
  expect sample_with("need {count} {sign}{written}").needs == [Need { count, label, line: 1 }]
}

type Letter = u8 where 'a' <= it <= 'z'

test "whatever a remark after a listed size says, it's refused as a comment" (
  letters: List<Letter>,
) {
  words = letters.map(letter => "{Char(letter)}").join("")
  remark = each("", "{words} left", " -> left", " 2 off", " was 400 x 800", "#2", " ^v {words}")
  label = each("Door 400 x 700 ", "Door 400×700", "#1 400 x 700 Door #2 <-> ", "# Door 400 x 700 a")
  expect error_after_changing("# A stool", "need 2 {label}#{remark}")
    == "line 1: a comment needs a line of its own"
}

test "a # is part of a listed name if it's before the size, or a digit follows it" {
  (label, name) = each(
    ("Door #2 400 x 700", "Door #2"),
    ("400 x 700 Door #2", "Door #2"),
    ("400 x 700 Door #２ #3b", "Door #２ #3b"),
    ("Door # A 400 x 700", "Door # A"),
  )
  expect sample_with("need 2 {label}").needs.map(need => need.label.name) == [name]
}

expect read_sketch("need 1 Lid 1x1 ^v\nsheet 9x9\nblade 1\n+---+\n|1x1|\n+---+") fails SketchError {
  message: "line 1: this has a grain mark, so the sheet's line needs one too",
}

test "a listing takes up no row of the drawing, but counts as a line" {
  var lines = sample.lines()
  at = each(0..=lines.size)
  lines.insert(at, each("need 1 Rail 300 x 40", "have 300 x 40"))
  text = lines.join("\n")
  expect Job { ..read_sketch(text).job, needs: [], offcuts: [] } == read_sketch(sample).job

  _ = read_sketch(text.replace("waste", "Brace")) catch e {
    expect e.message.starts_with("line {if at < 5 { 6 } else { 5 }}, column 23: ")
    return
  }

  panic("a box with no size was accepted")
}

test "an offcut is written as the sheet is" {
  job = sample_with("Have: 1000 x 500 mm, grain <->")
  expect job.offcuts == [Offcut { wood: job.sheet, line: 1 }]
}

test "a mistake in a have line is reported with its line, even if nothing is listed" {
  (offcut, message) = each(
    ("", "there's no size, such as 600 x 400"),
    ("0 x 600", "lengths are whole millimeters, from 1 to 1000000000"),
    ("2 900 x 600", `an offcut has just a size and a grain mark, not "2"`),
    ("900 x 600 (2)", "write a line for each offcut"),
    ("900 x 600 <-> ^v", "the grain is marked both ways"),
  )
  expect error_after_changing("# A stool", "have {offcut}") == "line 1: {message}"
}
