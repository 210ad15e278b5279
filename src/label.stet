// Reads a label such as "Side 720 x 560 <->", which has a name, a size and a grain mark in any
// order.
import unicode
import ./geometry { Axis, Extent, Length }
import ./label/counts { has_quantity }
import ./label/dimensions { crosses_in, split_at_cross, third_dimension }
import ./label/marks { arrow, hints_at_grain, may_have_arrow, without_marks }
import ./label/sums { continues_the_height, runs_into_the_width }
import ./label/tokens { punctuation, separators }
import ./label/units { has_stray_unit, has_unit_beside_size, has_unit_in_brackets }

pub data Label {
  name: Text,
  size: Extent,         // as it's written
  grain: Axis? = none,  // `:across` is along the size's first number, and `:down` its second
}

pub table LabelError | message: Str {
  no_size            | "there's no size, such as 600 x 400"
  two_sizes          | "there should be just one size, of two numbers"
  bad_length         | "lengths are whole millimeters, from 1 to 1000000000"
  quantity           | "a box is one part, so draw a box for each copy"
  two_grains         | "the grain is marked both ways"
  unclear_grain      | "mark the grain with <-> or ^v, or leave it out"
}

// All the checks that refuse a label are here. The first that fails gives the reason, so their
// order decides what's said, but never whether the label is refused.
pub fn read_label(text: Str) -> Label {
  plain = text.replace("×", "x")
  crosses = crosses_in(plain)
  if crosses.is_empty() { fail LabelError.no_size }
  [cross] = crosses else fail LabelError.two_sizes

  split = split_at_cross(plain, cross)
  (before, after) = (split.before, split.after)
  rest = "{before} {after}"
  unmarked_before = without_marks(before)

  // This comes before the count, which the "720 x" in "720 <-> x 560 x 18" would pass for.
  third = third_dimension(unmarked_before, split.width)
  if third == :behind_a_mark { fail LabelError.two_sizes }

  (width, height) = (split.width.trim_chars(punctuation), split.height.trim_chars(punctuation))
  size = Extent { width: read_length(width), height: read_length(height) }
  if runs_into_the_width(unmarked_before, width, size.width) { fail LabelError.bad_length }

  // A count may end where the size begins, as in "2 No 720 x 560 Side".
  if has_quantity(unmarked_before) or has_quantity(without_marks(rest)) { fail LabelError.quantity }

  if third == :with_a_unit { fail LabelError.two_sizes }

  // This comes after the count, since the "2" in "720 x 560 2 off" would pass for more of a length.
  if continues_the_height(after) { fail LabelError.bad_length }

  (name_before, name_after) = (name_in(before), name_in(after))
  if has_stray_unit(before) or has_stray_unit(after) { fail LabelError.bad_length }
  if has_unit_in_brackets(rest) { fail LabelError.bad_length }
  if has_unit_beside_size(name_before, name_after) { fail LabelError.bad_length }

  marks = rest.words().filter_map(arrow)
  if marks.has(:across) and marks.has(:down) { fail LabelError.two_grains }

  // If a mark that we don't know passed as a name, the part could be cut against its grain.
  name = "{name_before} {name_after}"
  if may_have_arrow(name) { fail LabelError.unclear_grain }
  if marks.is_empty() and hints_at_grain(text) { fail LabelError.unclear_grain }

  Label { name: name.trim().trim_chars(separators), size, grain: marks.first() }
}

// Reads "18", "18mm" or "18 mm".
pub fn read_length(text: Str) -> Length {
  number =
    text.lower_ascii().trim_suffix("mm").trim().parse_digits(10) else fail LabelError.bad_length
  Length.of(number) else fail LabelError.bad_length
}

// Whether there's a # after the size, other than one that numbers the part, as in "Door #2".
pub fn has_a_remark(text: Str) -> Bool {
  plain = text.replace("×", "x")
  cross = crosses_in(plain).first() else return false
  after_hashes = plain[cross..].split('#').list()
  after_hashes[1..].any(rest => not (rest.chars.first() is some(char) and unicode.is_digit(char)))
}

// Takes the text on one side of the size, and leaves out the words that go with the size and the
// grain. The unit in "6 mm back" stays.
fn name_in(text: Str) -> Text {
  var words = List<Str>(), previous: Str = ""
  for word in text.words() {
    is_in_name = match word.trim_chars(punctuation).lower_ascii() {
      "" | "grain" => false
      "mm" => word[0].is_letter() and previous.bytes.last() is some('0'..='9')
      else => arrow(word) is none
    }

    if is_in_name { words.push(word) }
    previous = word
  }

  words.join(" ")
}
