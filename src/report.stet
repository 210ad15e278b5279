// Writes a plan out for the person at the saw.
import unicode
import ./geometry { Rect }
import ./job { Part, Sheet }
import ./plan { Plan }

pub fn describe_plan(plan: Plan, sheet: Sheet) -> Text {
  grain = match sheet.grain {
    some(:across) => ", grain left to right"
    some(:down) => ", grain top to bottom"
    none => ""
  }

  names = name_pieces(plan)
  sections: List<Text> = [
    "Sheet {sheet.size}{grain}, blade {plan.blade}. Sizes are in mm, across x down.\n",
    cut_table(plan, sheet, names),
    part_table(plan),
    leftover_table(plan, names),
    area_table(plan),
  ]
  sections.join("\n")
}

// Cut 3 makes the pieces 3a and 3b, unless they're finished parts, which have their own names.
fn name_pieces(plan: Plan) -> Map<Rect, Text> {
  var names = Map<Rect, Text>()
  names[plan.sheet] = "sheet"
  for at, cut in plan.cuts {
    names[cut.near()] = "{at + 1}a"
    if cut.far() is some(far) { names[far] = "{at + 1}b" }
  }

  for piece in plan.pieces {
    if piece.part() is some(part) { names[piece.rect] = printed_name(part) }
  }

  names
}

// If a part were called "2a" in the plan, it could be taken for the piece that's to be cut next.
fn printed_name(part: Part) -> Text {
  if looks_like_a_piece(part.name) { "Part {part.name}" } else { part.name }
}

fn looks_like_a_piece(name: Str) -> Bool {
  if name.lower_ascii() == "sheet" { return true }
  name.size > 1
    and name[name.size - 1] is 'a' | 'b' | 'A' | 'B'
    and name.bytes[..name.size - 1].all(byte => byte.is_digit())
}

fn name_of(rect: Rect, names: Map<Rect, Text>) -> Text {
  names.get(rect) else panic("every piece is the sheet or comes from a cut")
}

fn cut_table(plan: Plan, sheet: Sheet, names: Map<Rect, Text>) -> Text {
  if plan.cuts.is_empty() { return "No cuts are needed.\n" }

  leftovers = Set.of(plan.leftovers())
  var rows: List<List<Text>> = [
    ["Cut", "Take", "Saw", "Fence", "From", "At the fence", "Beyond the blade"],
  ]
  for at, cut in plan.cuts {
    beyond = match cut.far() {
      some(far) if leftovers.has(far) => "{describe_piece(far, names)}, leftover"
      some(far) => describe_piece(far, names)
      none => "nothing: {cut.kerf().size().along(cut.axis)} mm shaved off"
    }

    rows.push([
      "{at + 1}",
      name_of(cut.piece, names),
      if cut.axis == sheet.rip_axis() { "rip" } else { "crosscut" },
      "{cut.fence}",
      if cut.axis == :across { "left" } else { "top" },
      describe_piece(cut.near(), names),
      beyond,
    ])
  }

  unicode.format_table(rows, [:right, :left, :left, :right])
}

fn describe_piece(rect: Rect, names: Map<Rect, Text>) -> Text {
  "{name_of(rect, names)} ({rect.size()})"
}

fn part_table(plan: Plan) -> Text {
  placed = plan.pieces.filter_map(piece => piece.part().map(part => (part, piece.rect)))
  var rows: List<List<Text>> = [["Part", "Size", "Left", "Top", "Grain"]]
  for (part, rect) in placed.sorted_by(((part, _)) => (part.box.top, part.box.left)) {
    rows.push([
      printed_name(part),
      "{rect.size()}",
      "{rect.left}",
      "{rect.top}",
      describe_grain(part, rect),
    ])
  }

  unicode.format_table(rows, [:left, :left, :right, :right])
}

fn describe_grain(part: Part, rect: Rect) -> Text {
  if part.grain is some(axis) { return "along {part.size.along(axis)}" }
  if rect.size() == part.size { "not marked" } else { "not marked, turned to match its box" }
}

fn leftover_table(plan: Plan, names: Map<Rect, Text>) -> Text {
  leftovers = plan.leftovers().sorted_by(rect => -rect.size().area())
  if leftovers.is_empty() { return "Nothing is left over.\n" }

  var rows: List<List<Text>> = [["Leftover", "Size", "Left", "Top"]]
  for rect in leftovers {
    rows.push([name_of(rect, names), "{rect.size()}", "{rect.left}", "{rect.top}"])
  }

  unicode.format_table(rows, [:left, :left, :right, :right])
}

fn area_table(plan: Plan) -> Text {
  areas = plan.areas()
  rows: List<List<Text>> = [
    ["Area", "sq mm"],
    ["parts", areas.parts.with_commas()],
    ["leftovers", areas.leftovers.with_commas()],
    ["sawdust", areas.sawdust.with_commas()],
    ["sheet", plan.sheet.size().area().with_commas()],
  ]
  unicode.format_table(rows, [:left, :right])
}
