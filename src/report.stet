// Writes a plan out for the person at the saw.
import unicode
import ./areas { area_for_parts, area_left_over, area_of_sawdust, areas_in }
import ./board { Board }
import ./cut { Cut }
import ./geometry { Rect, area_of }
import ./job { Plywood }
import ./label { Label }
import ./plan { Piece, Plan }
import ./printout {
  are_area_rows, are_cut_rows, are_leftover_rows, are_names_for, are_part_rows, are_total_rows,
  describes, heading_for, is_a_finished_part, is_a_piece_name, is_cut_row, is_left_over,
  is_leftover_row, is_name_for_part, is_name_from_cut, is_part_row, title_for,
}

// Gives the plan for each board that's used, and then their totals.
pub fn describe_job(boards: [Board]) -> Text {
  claim result.bytes
    == boards.filter(board => board.is_used()).map(describe_board).join("").bytes
      + describe_totals(boards.filter(board => board.is_used())).bytes

  used = boards.filter(board => board.is_used())
  used.map(describe_board).join("") + describe_totals(used)
}

fn describe_board(board: Board) -> Text {
  claim result.bytes == title_for(board) + describe_plan(board).bytes + "\n".bytes

  title = match board.source {
    :sheet(number) => "Sheet {number}"
    :offcut(line, false) => "Offcut on line {line}"
    :offcut(line, true) => "Offcut on line {line}, turned"
  }

  "== {title} ==\n\n{describe_plan(board)}\n"
}

fn describe_totals(boards: [Board]) -> Text {
  claim result.ends_with(total_table(boards))

  sheets = boards.count(board => board.source is :sheet(_))
  offcuts = boards.count(board => board.source is :offcut(_, _))
  "== Whole job ==\n\nSheets: {sheets}. Offcuts: {offcuts}.\n\n{total_table(boards)}"
}

fn total_table(boards: [Board]) -> Text {
  claim any unicode.format_table(rows, _) returned text {
    result == text and are_total_rows(rows, boards)
  }

  // One board's area fits in an Int, but ten of the largest don't.
  var parts = i128(0), leftovers = i128(0), sawdust = i128(0), wood = i128(0)
  for at, board in boards {
    invariant parts == boards[..at].sum(done => area_for_parts(done.plan))
    invariant leftovers == boards[..at].sum(done => area_left_over(done.plan))
    invariant sawdust == boards[..at].sum(done => area_of_sawdust(done.plan))
    invariant wood == boards[..at].sum(done => area_of(done.plan.whole))

    areas = areas_in(board.plan)
    parts += areas.parts
    leftovers += areas.leftovers
    sawdust += areas.sawdust
    wood += board.plan.whole.size().area()
  }

  rows: List<List<Text>> = [
    ["Area", "sq mm"],
    ["parts", parts.text().with_commas()],
    ["leftovers", leftovers.text().with_commas()],
    ["sawdust", sawdust.text().with_commas()],
    ["wood", wood.text().with_commas()],
  ]
  unicode.format_table(rows, [:left, :right])
}

pub fn describe_plan(board: Board) -> Text {
  claim result.bytes
    == heading_for(board)
      + "\n{cut_table(board.plan, board.wood, name_pieces(board.plan))}".bytes
      + "\n{part_table(board.plan)}".bytes
      + "\n{leftover_table(board.plan, name_pieces(board.plan))}".bytes
      + "\n{area_table(board.plan)}".bytes

  plan = board.plan
  grain = match board.wood.grain {
    some(:across) => ", grain left to right"
    some(:down) => ", grain top to bottom"
    none => ""
  }

  names = name_pieces(plan)
  sections: List<Text> = [
    "Sheet {board.wood.size}{grain}, blade {plan.blade}. Sizes are in mm, across x down.\n",
    cut_table(plan, board.wood, names),
    part_table(plan),
    leftover_table(plan, names),
    area_table(plan),
  ]
  sections.join("\n")
}

// Cut 3 makes the pieces 3a and 3b, unless they're finished parts, which have their own names.
fn name_pieces(plan: Plan) -> Map<Rect, Text> {
  claim are_names_for(result, plan)

  var names = Map<Rect, Text>()
  names[plan.whole] = "sheet"
  for at, cut in plan.cuts {
    invariant every rect, name in names { is_name_from_cut(name.bytes, rect, plan, plan.cuts.size) }

    names[cut.near()] = "{at + 1}a"
    if cut.far() is some(far) { names[far] = "{at + 1}b" }
  }

  for at, piece in plan.pieces {
    invariant every done in 0..at {
      if plan.pieces[done].label() is some(part) {
        names.get(plan.pieces[done].rect) is some(name) and is_name_for_part(name.bytes, part)
      }
    }

    if piece.label() is some(part) { names[piece.rect] = printed_name(part) }
  }

  names
}

// If a part were called "2a" in the plan, it could be taken for the piece that's to be cut next.
fn printed_name(part: Label) -> Text {
  claim is_name_for_part(result.bytes, part)

  if looks_like_a_piece(part.name) { "Part {part.name}" } else { part.name }
}

fn looks_like_a_piece(name: Str) -> Bool {
  claim if is_a_piece_name(name.bytes) { result }

  if name.lower_ascii() == "sheet" { return true }
  name.size > 1
    and name[name.size - 1] is 'a' | 'b' | 'A' | 'B'
    and name.bytes[..name.size - 1].all(byte => byte.is_digit())
}

fn name_of(rect: Rect, names: Map<Rect, Text>) -> Text {
  names.get(rect) else panic("every piece is the whole board or comes from a cut")
}

fn cut_table(plan: Plan, wood: Plywood, names: Map<Rect, Text>) -> Text {
  proved require are_names_for(names, plan)
  claim plan.cuts.is_empty() or any unicode.format_table(rows, _) returned text {
    result == text and are_cut_rows(rows, plan, wood, names)
  }

  if plan.cuts.is_empty() { return "No cuts are needed.\n" }

  leftovers = Set.of(plan.leftovers())
  var rows: List<List<Text>> = [
    ["Cut", "Take", "Saw", "Fence", "From", "At the fence", "Beyond the blade"],
  ]
  for at in 0..plan.cuts.size {
    invariant rows.size == at + 1
      and rows[0] == ["Cut", "Take", "Saw", "Fence", "From", "At the fence", "Beyond the blade"]
    invariant every done in 0..at { is_cut_row(rows[done + 1], done, plan, wood, names) }

    rows.push(cut_row(at, plan, wood, names, leftovers))
  }

  unicode.format_table(rows, [:right, :left, :left, :right])
}

fn cut_row(
  at: Size,
  plan: Plan,
  wood: Plywood,
  names: Map<Rect, Text>,
  leftovers: Set<Rect>,
) -> List<Text> {
  proved require are_names_for(names, plan)
  proved require every rect: Rect { leftovers.has(rect) == is_left_over(rect, plan) }
  claim is_cut_row(result, at, plan, wood, names)

  cut = plan.cuts[at]
  piece = name_of(cut.piece, names)
  proof piece_to_cut_has_been_named(at, plan, names)

  beyond = match cut.far() {
    some(far) if leftovers.has(far) => "{describe_piece(far, names)}, leftover"
    some(far) => describe_piece(far, names)
    none => "nothing: {cut.kerf().size().along(cut.axis)} mm shaved off"
  }

  [
    "{at + 1}",
    piece,
    if cut.axis == wood.rip_axis() { "rip" } else { "crosscut" },
    "{cut.fence}",
    if cut.axis == :across { "left" } else { "top" },
    describe_piece(cut.near(), names),
    beyond,
  ]
}

// The piece that a cut takes is never a finished part, or one that only a later cut leaves.
proof fn piece_to_cut_has_been_named(at: Size, plan: Plan, names: Map<Rect, Text>) {
  require at < plan.cuts.size, are_names_for(names, plan)
  claim if names.get(plan.cuts[at].piece) is some(name) {
    is_name_from_cut(name.bytes, plan.cuts[at].piece, plan, at)
  }

  // A finished part, and whatever a later cut leaves, can't have this cut's kerf inside it.
  cut = plan.cuts[at]
  prove not is_a_finished_part(cut.piece, plan)

  // So its name can only come from an earlier cut.
  prove every later, other in plan.cuts {
    if later >= at { other.near() != cut.piece and other.far() != cut.piece }
  }
}

fn describe_piece(rect: Rect, names: Map<Rect, Text>) -> Text {
  claim describes(result.bytes, rect, names, [])

  "{name_of(rect, names)} ({rect.size()})"
}

fn part_table(plan: Plan) -> Text {
  claim any unicode.format_table(rows, _) returned text {
    result == text and are_part_rows(rows, plan)
  }

  parts = plan.pieces.filter(piece => piece.label() is not none).sorted_by(place_in_table)
  prove parts.size == plan.pieces.count(piece => piece.label() is not none)
  var rows: List<List<Text>> = [["Part", "Size", "Left", "Top", "Grain"]]
  for at, piece in parts {
    invariant rows.size == at + 1 and rows[0] == ["Part", "Size", "Left", "Top", "Grain"]
    invariant every done in 0..at { is_part_row(rows[done + 1], parts[done]) }

    rows.push(part_row(piece))
  }

  prove every piece in plan.pieces {
    if piece.label() is not none { parts.has(piece) }
  }

  unicode.format_table(rows, [:left, :left, :right, :right])
}

// Drawn parts come first, in reading order. Listed ones all tie, so they stay in the order placed.
fn place_in_table(piece: Piece) -> (Int, Int, Int) {
  if piece.contents is some(:drawn(layout)) and layout.shape is :single(part) {
    (0, part.box.top, part.box.left)
  } else {
    (1, 0, 0)
  }
}

fn part_row(piece: Piece) -> List<Text> {
  claim is_part_row(result, piece)

  part = piece.label() else panic("only a finished part has a row")
  rect = piece.rect
  [printed_name(part), "{rect.size()}", "{rect.left}", "{rect.top}", describe_grain(part, piece)]
}

fn describe_grain(part: Label, piece: Piece) -> Text {
  if part.grain is some(axis) { return "along {part.size.along(axis)}" }
  if piece.rect.size() == part.size { return "not marked" }
  if piece.is_listed() {
    "not marked, turned to fit"
  } else {
    "not marked, turned to match its box"
  }
}

fn leftover_table(plan: Plan, names: Map<Rect, Text>) -> Text {
  claim plan.pieces.all(piece => piece.contents is not none)
    or any unicode.format_table(rows, _) returned text {
      result == text and are_leftover_rows(rows, plan, names)
    }

  leftovers = plan.leftovers().sorted_by(rect => -rect.size().area())
  if leftovers.is_empty() { return "Nothing is left over.\n" }

  var rows: List<List<Text>> = [["Leftover", "Size", "Left", "Top"]]
  prove every piece in plan.pieces {
    if piece.contents is none { leftovers.has(piece.rect) }
  }

  for at, rect in leftovers {
    invariant rows.size == at + 1 and rows[0] == ["Leftover", "Size", "Left", "Top"]
    invariant every done in 0..at { is_leftover_row(rows[done + 1], leftovers[done], names) }

    rows.push([name_of(rect, names), "{rect.size()}", "{rect.left}", "{rect.top}"])
  }

  prove rows.size == 1 + plan.pieces.count(piece => piece.contents is none)
  prove are_leftover_rows(rows, plan, names)
  unicode.format_table(rows, [:left, :left, :right, :right])
}

fn area_table(plan: Plan) -> Text {
  claim any unicode.format_table(rows, _) returned text {
    result == text and are_area_rows(rows, plan)
  }

  areas = areas_in(plan)
  rows: List<List<Text>> = [
    ["Area", "sq mm"],
    ["parts", areas.parts.with_commas()],
    ["leftovers", areas.leftovers.with_commas()],
    ["sawdust", areas.sawdust.with_commas()],
    ["sheet", plan.whole.size().area().with_commas()],
  ]
  unicode.format_table(rows, [:left, :right])
}
