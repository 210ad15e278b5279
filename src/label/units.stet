// Units other than millimeters. A size in one is refused, though a name may mention one.
import ./tokens { is_in_brackets, is_number, separators, tokens_of }

// Places in a label, from the loosest to the one where a word can hardly be anything but a unit.
pub type Place =
  | anywhere
  | beside_size     // or alone in brackets, as in "Side (in) 23 x 12"
  | joined_to_size  // by a sign, and with a number of its own, as in "8 foot x 600 x 18"

// Many units are ordinary words too, so each only counts from one of those places on.
data Unit { microns: F64, counts_from: Place }

fn Unit.new(microns: F64, counts_from: Place) -> Unit { Unit { microns, counts_from } }

table unit_named(token: Str) -> Unit? {
  "cm" or "cms"                 => Unit(10_000.0, :anywhere)
  "centimeter" or "centimeters" => Unit(10_000.0, :anywhere)
  "centimetre" or "centimetres" => Unit(10_000.0, :anywhere)
  "dm"                          => Unit(100_000.0, :beside_size)
  "m" or "meter" or "meters"    => Unit(1_000_000.0, :beside_size)
  "metre" or "metres"           => Unit(1_000_000.0, :beside_size)
  "mtr" or "mtrs"               => Unit(1_000_000.0, :joined_to_size)
  "inch" or "inches"            => Unit(25_400.0, :anywhere)
  "in" or "ins" or "\"" or "”"  => Unit(25_400.0, :beside_size)
  "ft"                          => Unit(304_800.0, :anywhere)
  "feet" or "'" or "′" or "’"   => Unit(304_800.0, :beside_size)
  "foot"                        => Unit(304_800.0, :joined_to_size)
  "yd" or "yds"                 => Unit(914_400.0, :joined_to_size)
  "yard" or "yards"             => Unit(914_400.0, :joined_to_size)
  else                          => none
}

pub const microns_per_mm = 1000.0

pub fn microns_in(token: Str) -> F64? { unit_named(token)?.microns }

pub fn is_unit(token: Str, place: Place) -> Bool {
  unit_named(token) is some(unit) and Int(unit.counts_from) <= Int(place)
}

// A unit with no number of its own applies to the size, as in "inches: 23 x 12". One that has a
// number is part of the name, as in "60 cm drawer".
pub fn has_stray_unit(text: Str) -> Bool {
  for phrase in text.split_in(separators) {
    var follows_number = false
    for token in tokens_of(phrase) {
      if is_unit(token, :anywhere) and not follows_number { return true }
      if token != "-" { follows_number = is_number(token) }
    }
  }

  false
}

pub fn has_unit_in_brackets(text: Str) -> Bool {
  tokens = tokens_of(text)
  for at, token in tokens {
    if is_unit(token, :beside_size) and is_in_brackets(at, tokens) { return true }
  }

  false
}

// Takes the name's words on each side of the size, as in "1 m 200 x 560" and "23 x 12 <-> in".
pub fn has_unit_beside_size(before: Str, after: Str) -> Bool {
  (tokens_of(before) is [.., number, last] and is_number(number) and is_unit(last, :beside_size))
    or (tokens_of(after) is [only] and is_unit(only, :beside_size))
}
