// Saws a layout of drawn parts out of a board, one cut at a time.
import ./cut { Cut, trim_axis }
import ./geometry { Axis, Extent, Rect, measures }
import ./job { Part }
import ./layout { Layout, copies_in }
import ./plan { Contents, Piece, Plan, have_same_drawn_parts, is_drawn }

pub fn saw(wood: Extent, layout: Frozen<Layout>) -> Plan {
  proved require layout.size.fits_in(wood)
  claim measures(result.whole, wood.width, wood.height) and result.blade == layout.blade
  claim every piece in result.pieces { piece.is_leftover() or piece.part() is not none }
  claim every part: Part {
    copies_planned(result, part) == copies_in(layout.value, part)
  }

  claim is_block_of(layout.size, result)

  // Where the parts lie depends on the layout alone, and not on the wood around it.
  claim every part: Piece {
    (is_drawn(part) and result.pieces.has(part)) == is_placed_by(part, layout.value, 0, 0)
  }

  var plan = Plan.uncut(wood, layout.blade, :drawn(layout))
  while next_piece(plan) is some(index) {
    invariant every piece in plan.pieces { not piece.is_listed() }
    invariant every part: Piece {
      will_have(plan, part) == is_placed_by(part, layout.value, 0, 0)
    }

    cut_piece(edit plan, index)
  }

  proof parts_span_their_layout(layout, 0, 0)

  plan
}

// A cut to make, and the parts that end up on each side of the blade.
data Step { axis: Axis, near: Frozen<Layout>, far: Frozen<Layout>? }

fn Step.fence(self) -> Int { @near.size.along(@axis) }

// Returns none for a finished part or a leftover.
fn next_step(piece: Piece) -> Step? {
  some(:drawn(layout)) = piece.contents else return none
  room = piece.rect.size()

  // Waste beside a row of parts comes off first, in one piece. Waste at its end can wait.
  if layout.shape is :pair(axis, first, second)
      and layout.size.along(axis.other()) == room.along(axis.other()) {
    return Step { axis, near: first, far: second }
  }

  Step { axis: try trim_axis(room, layout.size, layout.blade), near: layout, far: none }
}

// Chooses a piece that can be cut without moving the fence, or else the first unfinished one.
fn next_piece(plan: Plan) -> Size? {
  fence = plan.cuts.last()?.fence
  plan.pieces.find_where(piece => next_step(piece) is some(step) and step.fence() == fence)
    else plan.pieces.find_where(piece => next_step(piece) is not none)
}

fn cut_piece(edit plan: Plan, index: Size) {
  claim every part: Part { copies_planned(plan, part) == copies_planned(old plan, part) }
  claim every part: Piece { will_have(plan, part) == will_have(old plan, part) }

  step = next_step(plan.pieces[index]) else panic("only an unfinished piece is cut")
  cut = Cut {
    piece: plan.pieces[index].rect,
    axis: step.axis,
    fence: step.fence(),
    blade: plan.blade,
  }

  _ = plan.make_cut(index, cut, :drawn(step.near), step.far.map(far => Contents.drawn(far)))
}

// Counts the times that a part is in the plan, whether or not it has been cut free yet.
pub spec fn copies_planned(plan: Plan, part: Part) -> Int {
  plan.pieces.sum(piece => if piece.contents is some(:drawn(layout)) {
    copies_in(layout.value, part)
  } else {
    0
  })
}

// The smallest rectangle around the drawn parts has this size, and is in the top left corner.
pub spec fn is_block_of(block: Extent, plan: Plan) -> Bool {
  (every piece in plan.pieces {
    if is_drawn(piece) {
      piece.rect.right <= block.width and piece.rect.bottom <= block.height
    }
  })
    and (any piece in plan.pieces {
      is_drawn(piece) and piece.rect.left == 0 and piece.rect.top == 0
    })
    and (any piece in plan.pieces { is_drawn(piece) and piece.rect.right == block.width })
    and (any piece in plan.pieces { is_drawn(piece) and piece.rect.bottom == block.height })
}

// The piece is one of the layout's parts, in the place that it has if the layout's corner is here.
pub spec fn is_placed_by(piece: Piece, layout: Layout, left: Int, top: Int) -> Bool {
  match layout.shape {
    :single(_) => piece.contents is some(:drawn(single))
      and single.value == layout
      and piece.rect.left == left
      and piece.rect.top == top
      and measures(piece.rect, layout.size.width, layout.size.height)
    :pair(:across, first, second) => is_placed_by(piece, first.value, left, top)
      or is_placed_by(piece, second.value, left + first.size.width + layout.blade, top)
    :pair(:down, first, second) => is_placed_by(piece, first.value, left, top)
      or is_placed_by(piece, second.value, left, top + first.size.height + layout.blade)
  }
}

// The part is this piece, or is still to be cut from it.
spec fn comes_from(part: Piece, piece: Piece) -> Bool {
  piece.contents is some(:drawn(layout))
    and is_placed_by(part, layout.value, piece.rect.left, piece.rect.top)
}

spec fn will_have(plan: Plan, part: Piece) -> Bool {
  any piece in plan.pieces { comes_from(part, piece) }
}

pub proof fn finished_parts_are_planned(plan: Plan) {
  claim every piece in plan.pieces {
    if piece.part() is some(part) { copies_planned(plan, part) > 0 }
  }
}

// On an offcut, each drawn part has the size and the place that it would have on the sheet.
pub proof fn parts_lie_as_on_the_sheet(layout: Frozen<Layout>, sheet: Extent, offcut: Extent) {
  require layout.size.fits_in(sheet), layout.size.fits_in(offcut)
  claim if saw(offcut, layout) returns on_offcut and saw(sheet, layout) returns on_sheet {
    have_same_drawn_parts(on_offcut, on_sheet)
  }
}

// A layout's size is that of the smallest rectangle around its parts. A Rect's edges go up to 2^56.
proof fn parts_span_their_layout(layout: Frozen<Layout>, left: Size, top: Size) {
  require left + layout.size.width <= 1 << 56, top + layout.size.height <= 1 << 56

  spec right = left + layout.size.width
  spec bottom = top + layout.size.height
  claim every part: Piece {
    if is_placed_by(part, layout.value, left, top) {
      part.rect.right <= right and part.rect.bottom <= bottom
    }
  }

  claim any part: Piece {
    is_placed_by(part, layout.value, left, top) and part.rect.left == left and part.rect.top == top
  }

  claim any part: Piece {
    is_placed_by(part, layout.value, left, top) and part.rect.right == right
  }

  claim any part: Piece {
    is_placed_by(part, layout.value, left, top) and part.rect.bottom == bottom
  }

  match layout.shape {
    :single(_) => {
      prove is_placed_by(
        Piece { rect: Rect { left, top, right, bottom }, contents: :drawn(layout) },
        layout.value,
        left,
        top,
      )
    }
    :pair(:across, first, second) => {
      parts_span_their_layout(first, left, top)
      parts_span_their_layout(second, left + first.size.width + layout.blade, top)
    }
    :pair(:down, first, second) => {
      parts_span_their_layout(first, left, top)
      parts_span_their_layout(second, left, top + first.size.height + layout.blade)
    }
  }
}
