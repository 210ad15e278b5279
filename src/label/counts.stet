// Spots a count of copies in a label, such as "x2", "2 off" or "qty 2".
import unicode
import ./tokens { is_in_brackets, is_number, times_signs, tokens_of }

const quantity_words: List<Text> = ["qty", "quantity", "pcs", "pair", "pairs", "twice"]

const counted_things: List<Text> = [
  "pc", "piece", "pieces", "off", "copies", "times", "ea", "each", "nos", "nr", "req", "reqd",
  "required", "needed",
]

const counting_verbs: List<Text> = ["cut", "make", "need"]

const number_words: List<Text> = [
  "two", "three", "four", "five", "six", "seven", "eight", "nine", "ten", "eleven", "twelve",
]

const counting_signs: List<Text> = times_signs + ["@"]

// Takes text with no grain marks. A number that stands alone is part of the name, as in "Shelf 2".
pub fn has_quantity(text: Str) -> Bool {
  tokens = tokens_of(text).filter(token => token is not "-" | "–" | "—")
  for at, token in tokens {
    if quantity_words.has(token) { return true }
    if not is_number(token) and not number_words.has(token) { continue }

    (before, after) = (tokens.get(at - 1) else "", tokens.get(at + 1) else "")
    if counting_signs.has(before) or counting_signs.has(after) { return true }
    if counting_verbs.has(before) or counted_things.has(after) { return true }
    if is_in_brackets(at, tokens) { return true }

    // "2 no." and "(2 No)" are counts, and "Shelf 2, no edging" and "Unit 2 No 3" aren't.
    if after == "no" and not begins_a_word(tokens.get(at + 2) else "") { return true }
  }

  // The tokens don't show what's joined to a number, as in "2xSide" and "2no Sides".
  lower = text.lower_ascii()
  for at in 1..lower.size {
    if lower[at - 1].is_digit() and lower.bytes[at..] is ['x', ..] | ['n', 'o', ..] { return true }
  }

  false
}

fn begins_a_word(token: Str) -> Bool {
  first = token.chars.first() else return false
  unicode.is_letter(first) or unicode.is_digit(first) or first is '#' | '"' | '\'' | '“' | '‘'
}
