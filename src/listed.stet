// Cuts listed parts from what a plan has left over.
import ./cut { Cut, trim_axis }
import ./geometry { Extent, is_inside, measures }
import ./job { Need }
import ./plan { Piece, Plan, have_same_drawn_parts }

// Cuts a copy of a listed part from the top left corner of a leftover. `size` is its size as it
// lies.
pub fn cut_out(edit plan: Plan, leftover: Size, size: Extent, take need: Frozen<Need>) {
  proved require leftover < plan.pieces.size and plan.pieces[leftover].is_leftover()
  proved require size.fits_in(plan.pieces[leftover].rect.size())
  claim plan.whole == old plan.whole
    and plan.blade == old plan.blade
    and plan.cuts.starts_with(old plan.cuts)
  claim have_same_drawn_parts(plan, old plan)
  claim every other: Need {
    copies_listed(plan, other) == copies_listed(old plan, other) + Int(other == need.value)
  }

  // Any new piece is that copy or a smaller leftover.
  claim every piece in plan.pieces {
    (old plan.pieces).has(piece)
      or (is_copy_of(piece, need.value) and measures(piece.rect, size.width, size.height))
      or (piece.contents is none and is_inside(piece.rect, (old plan.pieces)[leftover].rect))
  }

  var index = leftover
  while trim_axis(plan.pieces[index].rect.size(), size, plan.blade) is some(axis) {
    invariant index < plan.pieces.size and plan.pieces[index].contents is none
    invariant is_inside(plan.pieces[index].rect, (old plan.pieces)[leftover].rect)
    invariant every other: Need { copies_listed(plan, other) == copies_listed(old plan, other) }
    invariant every piece in plan.pieces {
      (old plan.pieces).has(piece)
        or (piece.contents is none and is_inside(piece.rect, (old plan.pieces)[leftover].rect))
    }

    cut = Cut { piece: plan.pieces[index].rect, axis, fence: size.along(axis), blade: plan.blade }
    index = plan.make_cut(index, cut, near: none, far: none)
  }

  plan.mark_listed(index, need)
}

pub spec fn is_copy_of(piece: Piece, need: Need) -> Bool {
  piece.contents is some(:listed(listed)) and listed.value == need
}

pub spec fn copies_listed(plan: Plan, need: Need) -> Int {
  plan.pieces.count(piece => is_copy_of(piece, need))
}
