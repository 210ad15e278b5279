// Where a plan's wood goes: into parts, leftovers and sawdust.
import ./geometry { area_of }
import ./job { Part, labeled_area }
import ./layout { copies_in }
import ./plan { Piece, Plan }
import ./sawing { copies_planned }

// In square millimeters.
pub data Areas { parts: Int, leftovers: Int, sawdust: Int }

pub fn areas_in(plan: Plan) -> Areas {
  claim result.parts + result.leftovers + result.sawdust == area_of(plan.whole)
  claim result.parts == area_for_parts(plan)
  claim result.leftovers == area_left_over(plan)
  claim result.sawdust == area_of_sawdust(plan)

  Areas {
    parts: plan.pieces.sum(piece => if piece.is_leftover() { 0 } else { piece.rect.size().area() }),
    leftovers: plan.pieces.sum(piece => if piece.is_leftover() {
      piece.rect.size().area()
    } else {
      0
    }),
    sawdust: plan.cuts.sum(cut => cut.kerf().size().area()),
  }
}

pub spec fn area_for_parts(plan: Plan) -> Int {
  plan.pieces.sum(piece => if piece.contents is none { 0 } else { area_of(piece.rect) })
}

pub spec fn area_left_over(plan: Plan) -> Int {
  plan.pieces.sum(piece => if piece.contents is none { area_of(piece.rect) } else { 0 })
}

pub spec fn area_of_sawdust(plan: Plan) -> Int { plan.cuts.sum(cut => area_of(cut.kerf())) }

// Once the sawing is done, the wood that isn't left over has just the area of the labels.
pub proof fn parts_have_their_labeled_area(plan: Plan, wanted: [Part]) {
  require every piece in plan.pieces { piece.is_leftover() or piece.part() is not none }
  require every part: Part { copies_planned(plan, part) == wanted.count_of(part) }
  claim area_for_parts(plan) == wanted.sum(labeled_area)

  finished = plan.pieces.filter_map(piece => piece.part())
  prove every part: Part { finished.count_of(part) == copies_planned(plan, part) } by {
    copies_of_finished(plan.pieces, part)
  }

  prove is_permutation(finished, wanted)
  area_of_finished(plan.pieces)
}

proof fn copies_of_finished(pieces: [Piece], part: Part) {
  require every piece in pieces { piece.is_leftover() or piece.part() is not none }
  claim pieces.filter_map(piece => piece.part()).count_of(part)
    == pieces.sum(piece => if piece.contents is some(:drawn(layout)) {
      copies_in(layout.value, part)
    } else {
      0
    })

  if pieces.size > 0 { copies_of_finished(pieces[..pieces.size - 1], part) }
}

proof fn area_of_finished(pieces: [Piece]) {
  require every piece in pieces { piece.is_leftover() or piece.part() is not none }
  claim pieces.filter_map(piece => piece.part()).sum(labeled_area)
    == pieces.sum(piece => if piece.contents is none { 0 } else { area_of(piece.rect) })

  if pieces.last() is some(last) { area_of_finished(pieces[..pieces.size - 1]) }
}
