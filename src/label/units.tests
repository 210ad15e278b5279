import ../label { Label, read_label, size }

test "every unit has its own size" {
  (spellings, microns) = each(
    ("cm cms centimeter centimeters centimetre centimetres", 10 * 1000),
    ("dm", 100 * 1000),
    ("m meter meters metre metres mtr mtrs", 1000 * 1000),
    ("in ins inch inches \" ”", 25_400),
    ("ft foot feet ' ′ ’", 12 * 25_400),
    ("yd yds yard yards", 36 * 25_400),
  )
  for unit in spellings.words() { expect microns_in(unit) == F64(microns) }
}

test "a fraction, a thickness or another unit after the size is refused" {
  endings = "½ ¾\" 1/2\" 1/2in (1/2) .5 200mm 200, 18mm CM cms (cm) in. \u{2033} ” ' feet metres"
  ending = each(endings.words().list())
  expect read_label("Side 72 x 56 {ending}") fails :bad_length
}

test "another unit is refused anywhere in a label, unless it's part of the name" {
  text = each("Side (cm) 72 x 56", "inches: 23 x 12", "72 x 56 <-> cm", "23 x 12 Side, in inches")
  expect read_label(text) fails :bad_length

  name = each("60 cm drawer", "12-inch shelf", "Fill in", "Meter box", "Feet")
  expect read_label("{name} 720 x 560") == Label { name, size, grain: none }
  expect read_label("720 x 560 (mm) 2nd foot") == Label { name: "2nd foot", size, grain: none }
}

test "a comma parts a unit from the number before it" {
  expect read_label("72 x 56 Shelf 2, cm") fails :bad_length
}

test "a size that's marked as inches, meters or centimeters isn't cut in millimeters" {
  text =
    each("Side (in) 23 x 12", "Side 23 x 12 <-> in", "Shelf 2, cm: 72 x 56", "Side 1m 200 x 560")
  expect read_label(text) fails :bad_length
}

test "every other unit is refused in every place where it could apply to the size" {
  unit = each("cm CM dm m metres in IN ins inch inches ft feet \" ” ′".words().list())
  label = each(
    "({unit}) NAME 72 x 56",
    "NAME [{unit}] 72 x 56",
    "72 x 56 NAME ({unit})",
    "NAME 72 x 56 {unit}",
    "NAME 72 x 56 <-> {unit}",
    "NAME 72 x 56, grain ^v, {unit}",
    "NAME 1{unit} 20 x 56",
    "NAME 1 {unit} 20 x 56",
  )
  expect read_label(
    label.replace("NAME", each("", "Side", "Shelf 2", "Shelf 2,"))
  ) fails :bad_length
}
