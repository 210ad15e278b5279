// Finds a label's grain marks, and anything else that may be meant as one.
import unicode
import ../geometry { Axis }
import ./tokens { brackets, punctuation, separators }

const shaft_and_heads = ascii_set("<->=")

pub fn arrow(word: Str) -> Axis? {
  match word.trim_chars(punctuation) {
    "^v" | "^" | "v" | "↕" | "↑" | "↓" => :down
    "↔" | "←" | "→" => :across
    bare if bare.trim_chars(shaft_and_heads).is_empty() and (bare.has('<') or bare.has('>')) =>
      :across
    else => none
  }
}

// Returns the text as it would be written with no grain mark. Brackets stay if they hold more.
pub fn without_marks(text: Str) -> Text {
  var unmarked = ""
  for char in text.words().map(without_mark).join(" ").chars {
    if brackets.any(((open, close)) => close == "{char}" and unmarked.trim_end().ends_with(open)) {
      unmarked.truncate(unmarked.trim_end().size - 1)
    } else {
      unmarked.push_char(char)
    }
  }

  unmarked
}

fn without_mark(word: Str) -> Text {
  bare = word.trim_chars(punctuation)
  if arrow(bare) is none and not bare.equals_no_case_ascii("grain") { return word }
  word.replace(bare, "").trim_chars(separators)
}

// Whether the text seems to speak of the grain, with or without an arrow.
pub fn hints_at_grain(text: Str) -> Bool {
  text.lower_ascii().contains("grain") or has_a_line(text)
}

// Grain is often drawn as a line, such as "~~~" or "- - -". That's a sign twice, or any three in a
// row.
fn has_a_line(text: Str) -> Bool {
  var run = List<Char>()
  for char in text.replace(" ", "").chars {
    if not may_be_a_stroke(char) {
      run.clear()
    } else if run.has(char) or run.size == 2 {
      return true
    } else {
      run.push(char)
    }
  }

  false
}

// A highlighted sketch can be read back in, so its hatching doesn't count.
fn may_be_a_stroke(char: Char) -> Bool {
  unicode.is_punctuation_or_symbol(char) and not "#*+!?.,;'\"()[]".contains("{char}")
}

pub fn may_have_arrow(name: Str) -> Bool {
  name.chars.any(may_point)
    or name.contains(`\/`)
    or name.contains(`/\`)
    or name.words()
      .any(word => word.size > 1 and word.trim_chars(punctuation).trim_chars("v").is_empty())
}

// Unicode has hundreds of arrows, triangles and pointing hands, scattered among its other symbols.
// So a symbol counts as one unless it's known to be harmless.
fn may_point(char: Char) -> Bool {
  match char {
    '<' | '>' | '^' => true
    ' '..='~' | '°' | '№' | '±' | '⌀' | '™' | '®' | '©' | '´' => false
    '«' | '»' | '‹' | '›' | '❬'..='❱' | '⟨'..='⟫' | '\u{2329}' | '\u{232A}' | '〈'..='》' => true
    'ˆ' | 'ˇ' | '‸' | '‖' | '︽'..='﹀' => true
    '\u{20D0}'..='\u{20EF}' => true  // These are drawn over another character.
    else => unicode.category(char) is :math_symbol | :modifier_symbol | :other_symbol | :private_use
      | :unassigned
  }
}
