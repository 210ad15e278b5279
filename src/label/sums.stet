// Spots a length that runs on past the size's own digits, as a sum or a fraction does.
import ./tokens { is_number, punctuation, tokens_of }
import ./units { is_unit, microns_in, microns_per_mm }

// These can join two numbers into one length.
const joining_signs: List<Text> = ["+", "-", "\u{2010}", "\u{2012}", "–", "—", "&", "and"]

// Takes the text after the size.
pub fn continues_the_height(after: Str) -> Bool {
  after.words().first_where(word => not only_joins(word)) is some(next) and changes_a_length(next)
}

fn only_joins(word: Str) -> Bool {
  tokens_of(word.trim_chars(punctuation)).all(token => token == "mm" or joining_signs.has(token))
}

// Whether this word makes the number before it mean something else, as in "56 cm", "23 1/2",
// "560 +20" or "1 200mm".
fn changes_a_length(word: Str) -> Bool {
  tokens = tokens_of(word.trim_chars(punctuation))
    .filter(token => token != "." and not joining_signs.has(token))
  is_measure = tokens.all(
    token => is_number(token) or is_unit(token, :beside_size) or token is "mm" | "/" | "\u{2044}"
  )
  is_measure and tokens.any(token => token != "mm")
}

// Whether the width's digits are only the end of a length, as in "1 050", "700 + 20" or "800 - 36".
// In "Shelf 2 - 720" the dash can't be a minus, since nothing would be left.
pub fn runs_into_the_width(before: Str, digits: Str, width: Int) -> Bool {
  match tokens_of(before).filter(token => token != "mm") {
    [.., last] if is_number(last) => digits.starts_with("0")
    [.., "+"] => not last_terms(before).is_empty()
    [.., sign] if symbol_for(sign) is :sign | :slash =>
      last_terms(before).any(term => term > F64(width) * microns_per_mm)
    else => false
  }
}

// What a sum is written with. A `word` is anything that has no place in one.
type Symbol = number(F64) | unit(microns: F64) | sign | slash | open | close | full_stop | word

// Returns the terms of the sum that the text ends with, in whole microns.
fn last_terms(text: Str) -> List<F64> {
  symbols = symbols_in(text)
  var terms = List<F64>()
  for at, symbol in symbols {
    (previous, next) = (symbols.get(at - 1) else :word, symbols.get(at + 1) else :word)
    is_in_sum = match symbol {
      :number(_) => previous is not :number(_) or next is :slash  // "23 1/2"
      :unit(_) => previous is :number(_)
      :open => previous is :sign | :slash
      :close => terms.size > 1  // "(900mm)" is a remark, and "(900 - 18)" a sum.
      :sign | :slash | :full_stop => true
      :word => false
    }

    if not is_in_sum { terms.clear() }
    if symbol is :number(number) {
      // The 32 in "1/32 in" isn't 32 inches.
      unit = if next is :unit(microns) and previous is not :slash {
        microns
      } else {
        microns_per_mm
      }

      terms.push((number * unit).round())
    }
  }

  terms
}

// Leaves out "mm", since a number means the same without it.
fn symbols_in(text: Str) -> List<Symbol> {
  tokens = tokens_of(respelled(text))
  var symbols = List<Symbol>(), at: Size = 0
  while tokens.get(at) is some(token) {
    if is_number(token) {
      symbols.push(:number(read_number(tokens, edit at)))
    } else {
      if token != "mm" { symbols.push(symbol_for(token)) }
      at += 1
    }
  }

  symbols
}

// Keeps the differences that matter in a sum, and that tokens_of would lose.
fn respelled(text: Str) -> Text {
  // With a space after it, a comma or a full stop is punctuation, so "2, 80" is two numbers.
  unpunctuated = text.replace(", ", " ").replace(". ", " ")

  // Any other comma does a point's job, as in "764,5" and "1,200".
  pointed = unpunctuated.replace(",", ".")

  // The double prime for inches would become two primes, which mean feet.
  pointed.replace("\u{2033}", "\"")
}

// Reads a number such as "800", "764.5", "1.200" or "1 050", and moves `at` past it.
fn read_number(tokens: [Text], edit at: Size) -> F64 {
  var written = copy tokens[at], has_point = false
  at += 1
  loop {
    match tokens[at..] {
      [".", digits, ..] if is_number(digits) and not has_point => {
        // "1.200" is in thousands, but "1.200 m" isn't.
        has_point = digits.size < 3 or is_unit(tokens.get(at + 2) else "", :joined_to_size)
        if has_point { written.push('.') }
        written.add(digits)
        at += 2
      }
      [digits, ..] if digits.starts_with("0") => {
        written.add(digits)
        at += 1
      }
      else => break
    }
  }

  if tokens[at..] is [".", ..] and not has_point { at += 1 }  // "8.ft" is 8 feet.
  written.to_float() else F64.infinity()                      // It's too long for a float.
}

// Takes any token but a number.
fn symbol_for(token: Str) -> Symbol {
  match token {
    "(" => :open
    ")" => :close
    "." => :full_stop
    "/" => :slash
    "\u{2044}" => :sign  // the stroke in "½"
    _ if joining_signs.has(token) => :sign
    _ if microns_in(token) is some(microns) => :unit(microns)
    else => :word
  }
}
