// Finds the two dimensions of a label's size, and spots a third in front of them.
import ./tokens { is_number, times_signs, tokens_of }
import ./units { is_unit }

// Returns the position of each x that's between two numbers.
pub fn crosses_in(text: Str) -> List<Size> {
  var crosses = List<Size>()
  for at, byte in text.bytes {
    if byte is 'x' | 'X' and is_between_numbers(text[..at], text[at + 1..]) { crosses.push(at) }
  }

  crosses
}

fn is_between_numbers(before: Str, after: Str) -> Bool {
  without_mm(before).bytes.last() is some('0'..='9')
    and after.trim_start().get(0) is some('0'..='9')
}

fn without_mm(text: Str) -> Str {
  trimmed = text.trim_end()
  if not trimmed.last_bytes(2).equals_no_case_ascii("mm") { return trimmed }
  trimmed[..trimmed.size - 2].trim_end()
}

// A label's text, in four pieces. The width and the height may still have punctuation around them.
pub data Split { before: Str, width: Str, height: Str, after: Str }

pub fn split_at_cross(text: Str, cross: Size) -> Split {
  (before, width) = match without_mm(text[..cross]).cut_last(' ') {
    (words, some(last)) => (words, last)
    (only, none) => ("", only)
  }

  (height, after) = text[cross + 1..].trim_start().cut(' ')
  Split { before, width, height, after: after else "" }
}

pub type ThirdDimension =
  | behind_a_mark  // as in "720 <-> x 560 x 18"
  | with_a_unit    // as in "2.4m x 600 x 18" or "720mm * 560 x 18"

// Finds one that crosses_in misses. Takes the text before the size, with no grain marks.
pub fn third_dimension(before: Str, width: Str) -> ThirdDimension? {
  if not crosses_in("{before} {width}").is_empty() { return :behind_a_mark }
  if ends_in_a_dimension(before) { :with_a_unit } else { none }
}

// Whether the text ends in a measure and a times sign, as in "Top 2.4m x" or "Top 8ft*".
fn ends_in_a_dimension(text: Str) -> Bool {
  plain = tokens_of(text).filter(token => token is not "." | "(" | ")" | "[" | "]").join(" ")
  stem = times_signs.filter_map(sign => plain.strip_suffix(sign)).first() else return false
  tokens = tokens_of(stem)
  number_at = tokens.find_last_where(token => is_number(token)) else return false
  match tokens[number_at + 1..] {
    [unit] | ["-", unit] | [unit, "′" | "'"] => unit == "mm" or is_unit(unit, :joined_to_size)
    else => false
  }
}
