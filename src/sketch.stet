// Reads a sketch. Every word outside a comment has to mean something, so that a slip in the drawing
// can't quietly lose a part.
import ./canvas { Canvas, Region, as_writing }
import ./geometry { Length }
import ./job { Job, Need, Offcut, Part, Plywood, Quantity }
import ./label { Label, LabelError, has_a_remark, read_label, read_length }
import ./orientation { drawing_contradicts_sheet, is_sheet_grain_in_doubt }

pub data Sketch { job: Job, canvas: Canvas }

pub data SketchError { message: Text }

const waste_words: [Str; 5] = ["waste", "scrap", "spare", "offcut", "leftover"]

const unmarked_sheet = "this has a grain mark, so the sheet's line needs one too"

pub fn read_sketch(text: Str) -> Sketch {
  claim if succeeds { not drawing_contradicts_sheet(result.job) }

  // Bars that could be grain are never read as walls, wherever they are.
  claim if succeeds {
    every line in text.trim_prefix("\u{FEFF}").lines() { is_clear_of_bars(line) }
  }

  var settings = Settings {}, drawing = List<Str>(), line_numbers = List<Int>()
  for at, line in text.trim_prefix("\u{FEFF}").lines() {
    row = settings.read_line(line, at + 1) catch e {
      message: Text = match e {
        LabelError(error) => error.message
        SketchError(error) => error.message
      }

      fail SketchError { message: "line {at + 1}: {message}" }
    }

    drawing.push(row else continue)
    line_numbers.push(at + 1)
  }

  (sheet, sheet_line) = settings.sheet
    else fail SketchError { message: "add a line for the sheet, such as: sheet 2440 x 1220 <->" }
  blade = settings.blade
    else fail SketchError { message: "add a line for the blade's width, such as: blade 3" }

  if sheet.grain is none
      and settings.needs.first_where(need => need.label.grain is not none) is some(marked) {
    fail SketchError { message: "line {marked.line}: {unmarked_sheet}" }
  }

  canvas = Canvas(drawing)
  var parts = List<Part>()
  for region in canvas.regions() {
    if is_waste(region) { continue }
    parts.push(read_part(region, parts.size + 1, sheet) catch e {
      fail error_in(region, line_numbers[region.text_start.row], e.message)
    })
  }

  if parts.is_empty() and settings.needs.is_empty() {
    fail SketchError { message: "there's no box with a size in it" }
  }

  job = Job {
    sheet,
    blade,
    parts,
    drawing: canvas.size_of_lines(),
    needs: settings.needs,
    offcuts: settings.offcuts,
  }

  check_sheet(job, sheet_line)

  Sketch { job, canvas }
}

// A comment may have anything in it.
spec fn is_clear_of_bars(line: Str) -> Bool {
  line.trim().starts_with("#") or not line.contains("|||")
}

// Sheets are often sold with the short side first. Only the maker knows whether it's the size or
// the drawing that's wrong, so the numbers are never swapped.
fn check_sheet(job: Job, line_number: Int) {
  claim fails == drawing_contradicts_sheet(job)

  if is_sheet_grain_in_doubt(job) {
    fail SketchError {
      message: "line {line_number}: the sheet's size is across x down, so the drawing suggests "
        + "{job.sheet.size.turned()}. If the size is right as written, draw the sheet's outline to "
        + "that shape",
    }
  }
}

data Settings {
  sheet: (Plywood, Int)? = none,  // with the number of its line
  blade: Length? = none,
  needs: List<Need> = [],
  offcuts: List<Offcut> = [],
}

// Returns the line's row of the drawing, which is blank for a setting or a comment. A listing has
// no row, since a taller drawing could change which way the drawn parts lie.
fn Settings.read_line(edit self, line: Str, line_number: Int) -> Str? {
  claim if succeeds { is_clear_of_bars(line) }

  content = line.trim()
  if content.starts_with("#") { return "" }
  if line.trim_end().chars.any(char => char.is_unsafe_to_print()) {
    fail SketchError { message: "use spaces, and no tabs or control characters" }
  }

  if has_spaced_digits(line) {
    fail SketchError { message: "write each number with no space in it" }
  }

  if line.contains("|||") {
    fail SketchError { message: "||| could be walls or grain. Grain is marked with ^v or <->" }
  }

  (keyword, rest) = content.cut(' ')
  match keyword.lower_ascii().trim_suffix(":") {
    "sheet" => {
      if @sheet is not none { fail SketchError { message: "a sketch has only one sheet" } }
      @sheet = (read_plywood(rest else "", "the sheet"), line_number)
    }
    "blade" | "kerf" => {
      if @blade is not none { fail SketchError { message: "a sketch has only one blade" } }
      @blade = read_length(rest else "")
    }
    "need" => {
      @needs.push(read_need(rest else "", line_number))
      return none
    }
    "have" => {
      @offcuts.push(read_offcut(rest else "", line_number))
      return none
    }
    else => return line.trim_end()
  }

  ""
}

fn read_plywood(text: Str, subject: Str) -> Plywood {
  label = read_label(text)
  if not label.name.is_empty() {
    fail SketchError { message: "{subject} has just a size and a grain mark, not \"{label.name}\"" }
  }

  Plywood { size: label.size, grain: label.grain }
}

// If a listing shared its line with a box, that box would lose a line of its label.
fn read_listing(text: Str) -> Text {
  as_writing(text) else fail SketchError { message: "this line can't have part of a box on it" }
}

fn read_offcut(text: Str, line: Int) -> Offcut {
  wood = read_plywood(read_listing(text), "an offcut") catch LabelError.quantity {
    fail SketchError { message: "write a line for each offcut" }
  }

  Offcut { wood, line }
}

fn read_need(text: Str, line: Int) -> Need {
  listing = read_listing(text)
  (number, rest) = listing.trim().cut(' ')
  count = read_quantity(number) else fail SketchError {
    message: "give a count from 1 to 999 and then a label, such as: need 4 Shelf 764 x 300",
  }

  written = without_times_sign(rest else "")
  if has_a_remark(written) {
    fail SketchError { message: "a comment needs a line of its own" }
  }

  label = read_label(written) catch :quantity {
    fail SketchError { message: "give the count just once, straight after \"need\"" }
  }

  if label.name.is_empty() { fail SketchError { message: "a listed part needs a name" } }

  Need { count, label, line }
}

// The x in "need 2 x Shelf" goes with the count. A capital is a name, as in "need 2 X brace".
fn without_times_sign(text: Str) -> Str {
  match text.trim_start().cut(' ') {
    ("x" | "×", some(rest)) => rest
    else => text
  }
}

fn read_quantity(text: Str) -> Quantity? { Quantity.of(try text.parse_digits(10)) }

// These spaces group a number's digits. On the canvas they'd pass for the end of a name like "Side
// 1".
fn has_spaced_digits(line: Str) -> Bool {
  chars = line.char_list()
  for at in 2..chars.size {
    if chars[at - 1] is '\u{A0}' | '\u{2007}'..='\u{200A}' | '\u{202F}'
        and chars[at - 2].is_digit()
        and chars[at].is_digit() {
      return true
    }
  }

  false
}

fn is_waste(region: Region) -> Bool {
  region.text.words().all(word => waste_words.has(word.lower_ascii()))
}

fn read_part(region: Region, number: Int, sheet: Plywood) -> Part {
  box = match region.border {
    :box(rect) => rect
    :open => fail SketchError {
      message: "this isn't inside a closed box (a comment begins with #)",
    }
    :irregular => fail SketchError {
      message: "its box isn't a rectangle, so look for a gap, a crooked line or a stray |",
    }
  }

  label = read_label(region.text) catch e { fail SketchError { message: e.message } }
  if label.grain is not none and sheet.grain is none {
    fail SketchError { message: unmarked_sheet }
  }

  name = if label.name.is_empty() { "Part {number}" } else { label.name }
  Part { label: Label { ..label, name }, box }
}

fn error_in(region: Region, line_number: Int, problem: Str) -> SketchError {
  column = region.text_start.column + 1
  SketchError { message: "line {line_number}, column {column}: \"{region.text}\": {problem}" }
}
