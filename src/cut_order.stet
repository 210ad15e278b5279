// Chooses the order in which a plan's cuts are made.
import ./plan { Plan, is_made_before }

// Reorders the cuts from `first` on, to move the fence less. Of those whose piece is at hand, the
// next is the earliest that keeps the last setting, or else the earliest.
pub fn group_cuts(edit plan: Plan, first: Size) {
  claim plan.whole == old plan.whole
    and plan.blade == old plan.blade
    and identical(plan.pieces, old plan.pieces)
  claim plan.cuts.size == old plan.cuts.size
  claim every at, cut in plan.cuts {
    if at < first { cut == (old plan.cuts)[at] }
  }

  var made = Set.of([plan.whole])
  for at in 0..plan.cuts.size {
    invariant every rect in made { is_made_before(at, rect, plan) }

    if at >= first
        and plan.cuts.get(at - 1)?.fence is some(fence)
        and plan.cuts[at..].find_where(cut => cut.fence == fence and made.has(cut.piece))
          is some(skipped) {
      plan.bring_forward(at + skipped, at)
    }

    made.add(plan.cuts[at].near())
    if plan.cuts[at].far() is some(far) { made.add(far) }
  }
}
