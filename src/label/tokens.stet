// The words, numbers and signs that a label is made of.
import unicode

pub const separators = ascii_set(",;:")
pub const punctuation = ascii_set(",;:()[]")
const digits = ascii_set("0123456789")

pub const brackets: List<(Text, Text)> = [("(", ")"), ("[", "]"), ("\{", "}")]

// The last is a Cyrillic letter that looks like x.
pub const times_signs: List<Text> = ["x", "*", "✕", "✖", "⨯", "\u{445}"]

// Splits text into numbers, words and single signs, in their plain, lowercase forms. So "(×２)"
// gives "(", "×", "2" and ")". Spaces and separators are left out.
pub fn tokens_of(text: Str) -> List<Text> {
  var tokens = List<Text>(), previous: Char = ' '
  for char in unicode.lower(unicode.nfkc(text)).chars {
    if (previous.is_digit() and char.is_digit())
        or (unicode.is_letter(previous) and unicode.is_letter(char)) {
      tokens[tokens.size - 1].push_char(char)
    } else if char is not ' ' | ',' | ';' | ':' {
      tokens.push("{char}")
    }

    previous = char
  }

  tokens
}

pub fn is_number(token: Str) -> Bool { token.trim_chars(digits).is_empty() }

pub fn is_in_brackets(at: Int, tokens: [Text]) -> Bool {
  brackets.any(((open, close)) => tokens.get(at - 1) == open and tokens.get(at + 1) == close)
}
