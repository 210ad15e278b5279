// Tries every order of cuts along the sketch's lines. Where two lines cross, the one that's cut
// first decides how much room the parts need, and a tight sheet may need a different choice at each
// crossing.
import ./drawing { Outline, copies_drawn, is_made_of, strips }
import ./geometry { Axis, Extent, Rect, are_apart, is_inside }
import ./job { Job, Part }
import ./layout { Layout, copies_in, pair_size }

// `ready_made` returns the layouts that are known for a group without searching. For a group of
// one, that has to be the part itself.
pub fn search(
  sketched: [Outline],
  job: Job,
  ready_made: pure fn([Outline]) -> List<Frozen<Layout>>,
) -> Frozen<Layout>? {
  proved require every group: List<Outline> {
    if ready_made(group) returns layouts {
      every layout in layouts { is_made_of(layout.value, group, job) }
    }
  }

  claim if result is some(layout) {
    is_made_of(layout.value, sketched, job) and layout.size.fits_in(job.sheet.size)
  }

  var state = Search { sketched, job }
  bounds = bounds_of(sketched)
  state.solve(bounds, ready_made)
  state.best_within(bounds).first()
}

// A group is all the outlines in some rectangle of the sketch, so its bounds identify it.
type Search { sketched: [Outline], job: read Job, solved: Map<Rect, Frontier> = Map() }
  claim every bounds, frontier in @solved {
    are_solutions(frontier.layouts, @sketched, bounds, @job)
  }

spec fn copies_within(sketched: [Outline], bounds: Rect, job: Job, part: Part) -> Int {
  sketched.count(outline => is_inside(outline.rect, bounds) and job.parts.get(outline.part) == part)
}

spec fn are_solutions(
  layouts: [Frozen<Layout>],
  sketched: [Outline],
  bounds: Rect,
  job: Job,
) -> Bool {
  every layout in layouts { is_solution(layout.value, sketched, bounds, job) }
}

spec fn is_solution(layout: Layout, sketched: [Outline], bounds: Rect, job: Job) -> Bool {
  layout.blade == job.blade and layout.size.fits_in(job.sheet.size) and every part: Part {
    copies_in(layout, part) == copies_within(sketched, bounds, job, part)
  }
}

fn Search.best_within(self, bounds: Rect) -> [Frozen<Layout>] {
  claim are_solutions(result, @sketched, bounds, @job)

  frontier = @solved.get(bounds) else panic("a group is solved before it's used")
  frontier.layouts
}

fn Search.solve(edit self, bounds: Rect, ready_made: pure fn([Outline]) -> List<Frozen<Layout>>) {
  proved require every group: List<Outline> {
    if ready_made(group) returns layouts {
      every layout in layouts { is_made_of(layout.value, group, @job) }
    }
  }

  claim identical(@sketched, old @sketched) and identical(@job, old @job)

  group = @sketched.filter(outline => bounds.holds(outline.rect))
  var frontier = Frontier { sheet: @job.sheet.size }
  for axis in Axis.all {
    invariant frontier.sheet == @job.sheet.size
      and are_solutions(frontier.layouts, @sketched, bounds, @job)

    for (before, after) in halves(group, axis, proof_only(bounds)) {
      if not @solved.has(before) { @solve(before, ready_made) }
      if not @solved.has(after) { @solve(after, ready_made) }

      prove are_halves(before, after, group, bounds)
      prove every outline in @sketched {
        is_inside(outline.rect, bounds)
          == (is_inside(outline.rect, before) or is_inside(outline.rect, after))
      }

      prove every part: Part {
        copies_within(@sketched, bounds, @job, part)
          == copies_within(@sketched, before, @job, part)
            + copies_within(@sketched, after, @job, part)
      }

      frontier.add_pairs(axis, @best_within(before), @best_within(after))
    }
  }

  prove every part: Part {
    copies_drawn(group, @job, part) == copies_within(@sketched, bounds, @job, part)
  }

  for layout in ready_made(group) {
    invariant frontier.sheet == @job.sheet.size
      and are_solutions(frontier.layouts, @sketched, bounds, @job)

    if frontier.wants(layout.size) { frontier.add(layout) }
  }

  @solved[bounds] = frontier
}

// Each outline of a group that's within `bounds` is in just one of two smaller rectangles.
spec fn are_halves(before: Rect, after: Rect, group: [Outline], bounds: Rect) -> Bool {
  are_apart(before, after)
    and is_inside(before, bounds)
    and is_inside(after, bounds)
    and every outline in group {
      is_inside(outline.rect, before) or is_inside(outline.rect, after)
    }
}

// For each line through the group, returns the bounds of all that's before it and all that's after.
fn halves(group: [Outline], axis: Axis, bounds: ProofOnly<Rect>) -> List<(Rect, Rect)> {
  proved require every outline in group { is_inside(outline.rect, bounds) }
  claim every half in result { are_halves(half.0, half.1, group, bounds) }

  all = strips(group, axis)
  bands = all.map(strip => bounds_of(strip))

  prove every outline in group {
    any band in bands { is_inside(outline.rect, band) }
  }

  bounds_beside_lines(bands, proof_only(axis), bounds)
}

// The bands are in order on the axis, and all within `bounds`. Only the proof needs those two.
fn bounds_beside_lines(
  bands: [Rect],
  axis: ProofOnly<Axis>,
  bounds: ProofOnly<Rect>,
) -> List<(Rect, Rect)> {
  proved require every band in bands { is_inside(band, bounds) }
  proved require every j in 0..bands.size {
    every i in 0..j { bands[i].end(axis) <= bands[j].start(axis) }
  }

  claim every half in result {
    are_apart(half.0, half.1)
      and is_inside(half.0, bounds)
      and is_inside(half.1, bounds)
      and every band in bands { is_inside(band, half.0) or is_inside(band, half.1) }
  }

  var before = copy bands, after = copy bands
  for at in 1..bands.size {
    invariant every i, rect in before {
      is_inside(rect, bounds) and rect.end(axis) == bands[i].end(axis) and is_inside(bands[i], rect)
    }

    invariant every i in 0..min(at, bands.size) {
      every k in 0..=i { is_inside(bands[k], before[i]) }
    }

    before[at] = before[at].union(before[at - 1])
  }

  for at in reverse 1..bands.size {
    invariant every i, rect in after {
      is_inside(rect, bounds)
        and rect.start(axis) == bands[i].start(axis)
        and is_inside(bands[i], rect)
    }

    invariant every i in max(at - 1, 0)..bands.size {
      every k in i..bands.size { is_inside(bands[k], after[i]) }
    }

    after[at - 1] = after[at - 1].union(after[at])
  }

  List.filled_by(bands.size - 1, at => (before[at], after[at + 1]))
}

fn bounds_of(outlines: [Outline]) -> Rect {
  claim every outline in outlines { is_inside(outline.rect, result) }
  claim touches_each_side(outlines, result)

  var bounds = outlines[0].rect
  for outline in outlines { bounds = bounds.union(outline.rect) }
  bounds
}

spec fn touches_each_side(outlines: [Outline], bounds: Rect) -> Bool {
  (any outline in outlines { outline.rect.left == bounds.left })
    and (any outline in outlines { outline.rect.top == bounds.top })
    and (any outline in outlines { outline.rect.right == bounds.right })
    and (any outline in outlines { outline.rect.bottom == bounds.bottom })
}

// The layouts of one group that are worth keeping: each fits the sheet, and none fits in another.
// They go from the narrowest and tallest to the widest and shortest.
type Frontier { sheet: Extent, layouts: List<Frozen<Layout>> = [] }

fn Frontier.wants(self, size: Extent) -> Bool {
  size.fits_in(@sheet) and not @layouts.any(kept => kept.size.fits_in(size))
}

fn Frontier.add(edit self, take layout: Frozen<Layout>) {
  claim every kept in @layouts { identical(kept, layout) or (old @layouts).has(kept) }

  @layouts.retain(kept => not layout.size.fits_in(kept.size))
  @layouts.insert(@layouts.count(kept => kept.size.width < layout.size.width), layout)
}

// A pair is as thick as its thicker half. So this starts with the thickest of each, and only ever
// gains by swapping the thicker half for its next thinner layout.
fn Frontier.add_pairs(edit self, axis: Axis, firsts: [Frozen<Layout>], seconds: [Frozen<Layout>]) {
  claim @sheet == old @sheet
  claim every kept in @layouts {
    (old @layouts).has(kept) or is_a_pair_from(kept.value, firsts, seconds, @sheet)
  }

  var i = 0, j = 0
  while i < firsts.size and j < seconds.size {
    first = firsts[if axis == :across { i } else { firsts.size - 1 - i }]
    second = seconds[if axis == :across { j } else { seconds.size - 1 - j }]
    if @wants(pair_size(axis, first.value, second.value)) { @add(Layout.pair(axis, first, second)) }
    if first.size.along(axis.other()) >= second.size.along(axis.other()) { i += 1 } else { j += 1 }
  }
}

spec fn is_a_pair_from(
  layout: Layout,
  firsts: [Frozen<Layout>],
  seconds: [Frozen<Layout>],
  sheet: Extent,
) -> Bool {
  layout.size.fits_in(sheet)
    and layout.shape is :pair(_, first, second)
    and firsts.has(first)
    and seconds.has(second)
}
