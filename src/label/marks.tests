import ../label { Label, read_label, size }

test "an arrow marks the grain" {
  across = each("<->", "<---->", "->", "↔", "grain: <->")
  expect read_label("Side: 720x560, {across}") == Label { name: "Side", size, grain: :across }
  down = each("^v", "^ v", "↕")
  expect read_label("{down} Side - left 720x560")
    == Label { name: "Side - left", size, grain: :down }
}

test "the grain can't be marked both ways" { expect read_label("720x560 <-> ^v") fails :two_grains }

test "grain is refused if it's given in words, or by an arrow that touches the name" {
  expect read_label(each("720x560 grain up", "Side<-> 720x560")) fails :unclear_grain
}

test "an arrow that isn't known is refused" {
  mark = each(`➔ ➡️ ↔️ ⇕ ⟷ ⬌ ⭥ ⤡ 🡒 👉 ▶ ▲▼ » ‹› ＜＞ ˄˅ ^V ^^ vv /\ \/ <~> >-<-x`.words().list())
  expect read_label(each("Side 720 x 560 {mark}", "{mark} Side 720 x 560")) fails :unclear_grain
}

test "grain that's drawn as lines, or with an accent for a caret, isn't taken for a name" {
  mark = each("~~~~", "~ ~ ~", "====", "----", "———", "~-~-~", "::::", "ˆv", "︿﹀", "‖")
  expect read_label("Side {mark} 720 x 560") fails :unclear_grain
}

test "no arrow in Unicode's blocks of arrows passes as part of a name" {
  blocks = [
    ('←', '⇿'),
    ('➘', '➯'),
    ('➱', '➾'),
    ('⟰', '⟿'),
    ('⤀', '⥿'),
    ('⬀', '⯯'),
    ('🠀', '🣿'),
    ('￩', '￬'),
  ]
  for (first, last) in blocks {
    for char in first..=last {
      expect read_label("Side{char} 720 x 560") fails :unclear_grain
      label = read_label("Side 720 x 560 {char}") catch :unclear_grain { continue }
      expect label.name == "Side" and label.grain is not none
    }
  }
}

test "no line of signs leaves a part unmarked, apart from ordinary punctuation" {
  for char in '!'..='\u{D7FF}' {
    if not unicode.is_punctuation_or_symbol(char) or "#*+!?.,;'\"()[]".contains("{char}") {
      continue
    }

    for line in ["{char}{char}", "{char} {char} {char}"] {
      label = read_label("Side {line} 720 x 560") catch _ { continue }
      expect label.grain is not none
    }
  }
}

test "signs that aren't a line, or are beside a grain mark, are part of the name" {
  name = each("Side - left - back", "Top +/-", "Shelf...", "Side (L)?!", "North ####", "A-B-C")
  expect read_label("{name} 720 x 560") == Label { name, size, grain: none }
  expect read_label("Side - 720 x 560 - left") == Label { name: "Side - - left", size, grain: none }
  expect read_label("~~~ 720 x 560 <->") == Label { name: "~~~", size, grain: :across }
}
