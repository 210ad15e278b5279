// Reads a label such as "Side 720 x 560 <->", which has a name, a size and a grain mark in any
// order.
import unicode
import ./geometry { Axis, Extent, Length }
import ./label/counts { has_quantity }
import ./label/marks { arrow, hints_at_grain, may_have_arrow, without_marks }
import ./label/sums { continues_the_height, runs_into_the_width }
import ./label/tokens { is_number, punctuation, separators, times_signs, tokens_of }
import ./label/units { has_stray_unit, has_unit_beside_size, has_unit_in_brackets, is_unit }

pub data Label { name: Text, size: Extent, grain: Axis? }

pub table LabelError | message: Str {
  no_size            | "there's no size, such as 600 x 400"
  two_sizes          | "there should be just one size, of two numbers"
  bad_length         | "lengths are whole millimeters, from 1 to 1000000000"
  quantity           | "a box is one part, so draw a box for each copy"
  two_grains         | "the grain is marked both ways"
  unclear_grain      | "mark the grain with <-> or ^v, or leave it out"
}

pub fn read_label(text: Str) -> Label {
  (size, before, after) = take_size(text.replace("×", "x"))
  rest = "{before} {after}"

  // A count may end where the size begins, as in "2 No 720 x 560 Side".
  if has_quantity(without_marks(before)) or has_quantity(without_marks(rest)) {
    fail LabelError.quantity
  }

  if ends_in_a_dimension(without_marks(before)) { fail LabelError.two_sizes }

  (name_before, name_after) = (name_in(before), name_in(after))
  if has_stray_unit(before) or has_stray_unit(after) { fail LabelError.bad_length }
  if has_unit_in_brackets(rest) { fail LabelError.bad_length }
  if has_unit_beside_size(name_before, name_after) { fail LabelError.bad_length }
  if continues_the_height(after) { fail LabelError.bad_length }

  var grain: Axis? = none
  for axis in rest.words().filter_map(arrow) {
    if grain == axis.other() { fail LabelError.two_grains }
    grain = axis
  }

  // If a mark that we don't know passed as a name, the part could be cut against its grain.
  name = "{name_before} {name_after}"
  if may_have_arrow(name) or (grain is none and hints_at_grain(text)) {
    fail LabelError.unclear_grain
  }

  Label { name: name.trim().trim_chars(separators), size, grain }
}

// Whether there's a # after the size, other than one that numbers the part, as in "Door #2".
pub fn has_a_remark(text: Str) -> Bool {
  plain = text.replace("×", "x")
  cross = crosses_in(plain).first() else return false
  after_hashes = plain[cross..].split('#').list()
  after_hashes[1..].any(rest => not (rest.chars.first() is some(char) and unicode.is_digit(char)))
}

// Takes the text on one side of the size, and leaves out the words that go with the size and the
// grain. The unit in "6 mm back" stays.
fn name_in(text: Str) -> Text {
  var words = List<Str>(), previous: Str = ""
  for word in text.words() {
    is_in_name = match word.trim_chars(punctuation).lower_ascii() {
      "" | "grain" => false
      "mm" => word[0].is_letter() and previous.bytes.last() is some('0'..='9')
      else => arrow(word) is none
    }

    if is_in_name { words.push(word) }
    previous = word
  }

  words.join(" ")
}

// Reads "18", "18mm" or "18 mm".
pub fn read_length(text: Str) -> Length {
  number =
    text.lower_ascii().trim_suffix("mm").trim().parse_digits(10) else fail LabelError.bad_length
  Length.of(number) else fail LabelError.bad_length
}

// Returns the size, and the text before and after it.
fn take_size(text: Str) -> (Extent, Text, Text) {
  crosses = crosses_in(text)
  if crosses.is_empty() { fail LabelError.no_size }
  [at] = crosses else fail LabelError.two_sizes

  (before, width) = match without_unit(text[..at]).cut_last(' ') {
    (words, some(last)) => (words, last)
    (only, none) => ("", only)
  }

  // A grain mark can hide a cross, as in "720 <-> x 560 x 18".
  unmarked = without_marks(before)
  if not crosses_in("{unmarked} {width}").is_empty() { fail LabelError.two_sizes }

  (height, remainder) = text[at + 1..].trim_start().cut(' ')
  size = Extent {
    width: read_length(width.trim_chars(punctuation)),
    height: read_length(height.trim_chars(punctuation)),
  }

  if runs_into_the_width(unmarked, width.trim_chars(punctuation), size.width) {
    fail LabelError.bad_length
  }

  (size, before, remainder else "")
}

// Returns the position of each x that's between two numbers.
fn crosses_in(text: Str) -> List<Size> {
  var crosses = List<Size>()
  for at, byte in text.bytes {
    if byte is 'x' | 'X' and is_between_numbers(text[..at], text[at + 1..]) { crosses.push(at) }
  }

  crosses
}

fn without_unit(text: Str) -> Str {
  trimmed = text.trim_end()
  if not trimmed.last_bytes(2).equals_no_case_ascii("mm") { return trimmed }
  trimmed[..trimmed.size - 2].trim_end()
}

fn is_between_numbers(before: Str, after: Str) -> Bool {
  without_unit(before).bytes.last() is some('0'..='9')
    and after.trim_start().get(0) is some('0'..='9')
}

// Whether the text ends in a measure and a times sign, as in "Top 2.4m x" or "Top 8ft*".
fn ends_in_a_dimension(text: Str) -> Bool {
  plain = tokens_of(text).filter(token => token is not "." | "(" | ")" | "[" | "]").join(" ")
  stem = times_signs.filter_map(sign => plain.strip_suffix(sign)).first() else return false
  tokens = tokens_of(stem)
  number_at = tokens.find_last_where(token => is_number(token)) else return false
  match tokens[number_at + 1..] {
    [unit] | ["-", unit] | [unit, "′" | "'"] => unit == "mm" or is_unit(unit, :joined_to_size)
    else => false
  }
}
