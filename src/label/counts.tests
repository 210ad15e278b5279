import ../label { Label, read_label, size }

test "a quantity is refused, however it's written" {
  signs = "x#|X#|×#|x #|#x|#X|# x|# ×|(x#)|[X#]|(# x)|-x#|*#|# *|# @|✕#|ｘ#|(#)"
  words = "qty #|Qty: #|QTY#|qty. #|quantity=#|# pcs|#pcs|# pieces|# off|# copies|a pair"
  spellings = "{signs}|{words}".replace("#", each("2", "12", "２"))
  quantity = each(spellings.split('|').list())
  expect read_label("{quantity} Side 720 x 560") fails :quantity
  expect read_label("Side {quantity}, 720 x 560") fails :quantity
  expect read_label("720 x 560 Side {quantity}") fails :quantity
}

test "a count is refused in digits or words, however it's joined to the word that says so" {
  count = each("2", "12", "two", "Four", "TWELVE")
  gap = each(" ", "-", " - ", " – ")
  quantity = each(
    "{count}{gap}{each("off", "pieces", "copies", "no.", "nr", "req'd", "required", "needed", "x")}",
    "{each("cut", "Make", "need", "x")}{gap}{count}",
    "({count})",
  )
  expect read_label(each("{quantity} Side 720 x 560", "720 x 560 Side, {quantity}")) fails :quantity
}

test "a count straight after the size isn't taken for more of a length" {
  expect read_label("Side 720 x 560 {each("2-off", "two off", "cut 2", "(2)")}") fails :quantity
}

test "a count is refused if it runs into the word after it" {
  expect read_label("{each("2no Sides", "2xSide")} 720 x 560") fails :quantity
}

test "a count with No is refused unless a word follows it, as is one in any brackets" {
  quantity =
    each("2 No", "two no", "2-No", "(2 No)", "[2 No]", "\{2 No}", "2 No (oak)", "\{2}", "[2]")
  label = each(
    "Side {quantity} 720 x 560",
    "Side {quantity} 720 x 560 mm",
    "{quantity} 720 x 560 Side",
    "720 x 560 Side {quantity}",
  )
  expect read_label(label) fails :quantity
}

test "a no that's followed by a word or a number is part of the name" {
  name = each(
    "Door 2 no handle",
    "Door 2 (no handle)",
    "Door 2 no \"handle\"",
    "Unit 2 No 3",
    "Unit 2 No #3",
  )
  expect read_label("{name} 720 x 560") == Label { name, size, grain: none }
  expect read_label("720 x 560 <-> {name}") == Label { name, size, grain: :across }
}

test "a name may have a number or an x in it" {
  names = "Box2|Shelf 2|Shelf 1 of 2|2 Xylophone|Piece 2|Side #2|X brace 2|Door (left)|1a|棚 2|Side two|No. 2|Cut out|Shelf 2, no edging"
  name = each(names.split('|').list())
  expect read_label("{name} 720 x 560") == Label { name, size, grain: none }
}

table Word | text: Str {
  name     | "Side"
  number   | "2"
  no       | "No"
  off      | "off"
  cut      | "cut"
  cross    | "x"
  star     | "*"
  opening  | "("
  closing  | ")"
}

// A count that's joined to a number by an x is taken for a second size.
fn is_refused_for_a_count(words: [Str]) -> Bool {
  _ = read_label(words.join(" ")) catch e { return e is :quantity | :two_sizes }
  false
}

test "a grain mark never changes whether a label has a count" (drawn: [Word; 4]) {
  mark = each("<->", "^ v", "↕,", "grain: ->", "(v)", "[grain <->]")
  for size_at in 0..=drawn.size {
    var words = drawn.map(word => word.text)
    words.insert(size_at, "720 x 560")
    for mark_at in 0..=words.size {
      var marked = copy words
      marked.insert(mark_at, mark)
      expect is_refused_for_a_count(marked) == is_refused_for_a_count(words)
    }
  }
}

test "a count may share its brackets with a grain mark, and is still refused" {
  expect read_label("Side (2 <->) 720 x 560") fails :quantity
}
