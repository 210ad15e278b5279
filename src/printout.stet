// What the printed plan has to say, cell by cell. Only claims use these terms, and they work each
// number out from where the wood lies on the board.
import ./areas { area_for_parts, area_left_over, area_of_sawdust }
import ./board { Board }
import ./cut { Cut }
import ./geometry { Rect, area_of }
import ./job { Plywood }
import ./label { Label }
import ./plan { Piece, Plan }

pub spec fn size_text(rect: Rect) -> [u8] {
  "{rect.right - rect.left} x {rect.bottom - rect.top}".bytes
}

pub spec fn heading_for(board: Board) -> [u8] {
  grain = match board.wood.grain {
    some(:across) => ", grain left to right"
    some(:down) => ", grain top to bottom"
    none => ""
  }

  "Sheet ".bytes
    + size_text(board.plan.whole)
    + "{grain}, blade {board.plan.blade}. Sizes are in mm, across x down.\n".bytes
}

// Such as "sheet" or "12b".
pub spec fn is_a_piece_name(name: [u8]) -> Bool {
  name == "sheet".bytes
    or (name.size > 1
      and name[name.size - 1] is 'a' | 'b'
      and every at in 0..name.size - 1 { '0' <= name[at] <= '9' })
}

pub spec fn is_name_for_part(name: [u8], part: Label) -> Bool {
  (name == part.name.bytes or name == "Part {part.name}".bytes) and not is_a_piece_name(name)
}

// The name says that this piece is the whole board, or which of the first `count` cuts left it.
pub spec fn is_name_from_cut(name: [u8], rect: Rect, plan: Plan, count: Int) -> Bool {
  (rect == plan.whole and name == "sheet".bytes) or any at, cut in plan.cuts {
    at < count
      and ((cut.near() == rect and name == "{at + 1}a".bytes)
        or (cut.far() == rect and name == "{at + 1}b".bytes))
  }
}

pub spec fn is_a_finished_part(rect: Rect, plan: Plan) -> Bool {
  any piece in plan.pieces { piece.rect == rect and piece.label() is not none }
}

pub spec fn is_left_over(rect: Rect, plan: Plan) -> Bool {
  any piece in plan.pieces { piece.rect == rect and piece.contents is none }
}

// A finished part goes by its own name, and any other piece by the cut that left it.
pub spec fn are_names_for(names: Map<Rect, Text>, plan: Plan) -> Bool {
  (every piece in plan.pieces {
    if piece.label() is some(part) {
      names.get(piece.rect) is some(name) and is_name_for_part(name.bytes, part)
    }
  })
    and every rect, name in names {
      is_a_finished_part(rect, plan) or is_name_from_cut(name.bytes, rect, plan, plan.cuts.size)
    }
}

// Such as "3a (2246 x 560)", and then the remark.
pub spec fn describes(cell: [u8], rect: Rect, names: Map<Rect, Text>, remark: [u8]) -> Bool {
  names.get(rect) is some(name)
    and cell == name.bytes + " (".bytes + size_text(rect) + ")".bytes + remark
}

pub spec fn are_cut_rows(
  rows: [List<Text>],
  plan: Plan,
  wood: Plywood,
  names: Map<Rect, Text>,
) -> Bool {
  rows.size == plan.cuts.size + 1
    and rows[0] == ["Cut", "Take", "Saw", "Fence", "From", "At the fence", "Beyond the blade"]
    and every at in 0..plan.cuts.size { is_cut_row(rows[at + 1], at, plan, wood, names) }
}

pub spec fn is_cut_row(
  row: [Text],
  at: Int,
  plan: Plan,
  wood: Plywood,
  names: Map<Rect, Text>,
) -> Bool {
  cut = plan.cuts.get(at) else return false
  [number, piece, kind, fence, edge, at_fence, beyond] = row else return false
  number == "{at + 1}"
    and names.get(cut.piece) == piece
    and is_name_from_cut(piece.bytes, cut.piece, plan, at)
    and kind == (if is_a_rip(cut, wood) { "rip" } else { "crosscut" })
    and sets_the_fence(fence.bytes, edge.bytes, cut.piece, cut.kerf())
    and describes(at_fence.bytes, cut.near(), names, [])
    and match cut.far() {
      some(far) => describes(
        beyond.bytes,
        far,
        names,
        if is_left_over(far, plan) { ", leftover".bytes } else { [] },
      )
      none =>
        beyond == "nothing: {cut.piece.end(cut.axis) - cut.near().end(cut.axis)} mm shaved off"
    }
}

// With that edge against the fence, and that setting, the blade goes through just where the kerf
// is.
pub spec fn sets_the_fence(fence: [u8], edge: [u8], piece: Rect, kerf: Rect) -> Bool {
  if edge == "left".bytes {
    kerf.left > piece.left
      and fence == signed_decimal(kerf.left - piece.left)
      and kerf.top == piece.top
      and kerf.bottom == piece.bottom
  } else {
    edge == "top".bytes
      and kerf.top > piece.top
      and fence == signed_decimal(kerf.top - piece.top)
      and kerf.left == piece.left
      and kerf.right == piece.right
  }
}

pub spec fn is_a_rip(cut: Cut, wood: Plywood) -> Bool {
  runs_left_to_right = cut.axis == :down
  match wood.grain {
    some(grain) => runs_left_to_right == (grain == :across)
    none => runs_left_to_right == (wood.size.width >= wood.size.height)
  }
}

// The table has as many rows as there are finished parts, and a true one for each. No two parts
// have the same position, so no row can stand for two.
pub spec fn are_part_rows(rows: [List<Text>], plan: Plan) -> Bool {
  rows.size == 1 + plan.pieces.count(piece => piece.label() is not none)
    and rows[0] == ["Part", "Size", "Left", "Top", "Grain"]
    and every piece in plan.pieces {
      if piece.label() is not none {
        any row in rows { is_part_row(row, piece) }
      }
    }
}

pub spec fn is_part_row(row: [Text], piece: Piece) -> Bool {
  part = piece.label() else return false
  rect = piece.rect
  [name, size, left, top, grain] = row else return false
  is_name_for_part(name.bytes, part)
    and size.bytes == size_text(rect)
    and left == "{rect.left}"
    and top == "{rect.top}"
    and match part.grain {
      some(:across) => grain == "along {part.size.width}"
      some(:down) => grain == "along {part.size.height}"
      none
        if rect.right - rect.left == part.size.width
          and rect.bottom - rect.top == part.size.height => grain == "not marked"
      none if piece.contents is some(:listed(_)) => grain == "not marked, turned to fit"
      none => grain == "not marked, turned to match its box"
    }
}

pub spec fn are_leftover_rows(rows: [List<Text>], plan: Plan, names: Map<Rect, Text>) -> Bool {
  rows.size == 1 + plan.pieces.count(piece => piece.contents is none)
    and rows[0] == ["Leftover", "Size", "Left", "Top"]
    and every piece in plan.pieces {
      if piece.contents is none {
        any row in rows { is_leftover_row(row, piece.rect, names) }
      }
    }
}

pub spec fn is_leftover_row(row: [Text], rect: Rect, names: Map<Rect, Text>) -> Bool {
  [name, size, left, top] = row else return false
  names.get(rect) == name
    and size.bytes == size_text(rect)
    and left == "{rect.left}"
    and top == "{rect.top}"
}

pub spec fn are_area_rows(rows: [List<Text>], plan: Plan) -> Bool {
  [heading, parts, leftovers, sawdust, whole] = rows else return false
  heading == ["Area", "sq mm"]
    and is_area_row(parts, "parts", area_for_parts(plan))
    and is_area_row(leftovers, "leftovers", area_left_over(plan))
    and is_area_row(sawdust, "sawdust", area_of_sawdust(plan))
    and is_area_row(whole, "sheet", area_of(plan.whole))
}

pub spec fn is_area_row(row: [Text], heading: Str, area: Int) -> Bool {
  row is [name, number] and name == heading and number.bytes == decimal_with_commas(area)
}

pub spec fn title_for(board: Board) -> [u8] {
  match board.source {
    :sheet(number) => "== Sheet {number} ==\n\n".bytes
    :offcut(line, false) => "== Offcut on line {line} ==\n\n".bytes
    :offcut(line, true) => "== Offcut on line {line}, turned ==\n\n".bytes
  }
}

pub spec fn are_total_rows(rows: [List<Text>], boards: [Board]) -> Bool {
  [heading, parts, leftovers, sawdust, wood] = rows else return false
  heading == ["Area", "sq mm"]
    and is_area_row(parts, "parts", boards.sum(board => area_for_parts(board.plan)))
    and is_area_row(leftovers, "leftovers", boards.sum(board => area_left_over(board.plan)))
    and is_area_row(sawdust, "sawdust", boards.sum(board => area_of_sawdust(board.plan)))
    and is_area_row(wood, "wood", boards.sum(board => area_of(board.plan.whole)))
}
