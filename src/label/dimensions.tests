import ../label { Label, read_label, size }

test "three dimensions never pass for two, however the first is written and joined on" {
  first = each(
    "2400mm|240 CM|2.4m|2,4 metres|2.4mtr|8ft.|8 foot|7' 10\"|48\u{2033}|48-inch".split('|').list()
  )
  mark = each("", " <->", " (grain: ^v)")
  sign = each("x", "X", "×", "*", "✕")
  for written in [first, "({first})", "2400"] {
    for start in ["{written}{mark} {sign}", "{written}{sign}{mark}"] {
      for label in ["Top {start} 600 x 18", "{start} (600mm x 18mm) Top"] {
        expect read_label(label) fails _
      }
    }
  }
}

test "a name may end in an X, or have a measure in it" {
  name = each(
    "Side X",
    "Side x",
    "60 cm drawer X",
    "Unit 2 box",
    "Door 2a X",
    "Mitre 45° X",
    "Back 6mm @",
  )
  expect read_label("{name} 720 x 560") == Label { name, size, grain: none }
  expect read_label("{name} <-> 720 x 560") == Label { name, size, grain: :across }
}
