// Tries every order of cuts along the sketch's lines. Where two lines cross, the one that's cut
// first decides how much room the parts need, and a tight sheet may need a different choice at each
// crossing.
import ./drawing { Outline, strips }
import ./geometry { Axis, Extent, Rect }
import ./layout { Layout, pair_size }

// `ready_made` returns the layouts that are known for a group without searching. For a group of
// one, that has to be the part itself.
pub fn search(
  sketched: [Outline],
  sheet: Extent,
  ready_made: fn([Outline]) -> List<Frozen<Layout>>,
) -> Frozen<Layout>? {
  var state = Search { sheet }
  state.solve(sketched, ready_made)
  state.best_within(bounds_of(sketched)).first()
}

// A group is all the outlines in some rectangle of the sketch, so its bounds identify it.
type Search { sheet: Extent, solved: Map<Rect, Frontier> = Map() }

fn Search.best_within(self, bounds: Rect) -> [Frozen<Layout>] {
  frontier = @solved.get(bounds) else panic("a group is solved before it's used")
  frontier.layouts
}

fn Search.solve(edit self, group: [Outline], ready_made: fn([Outline]) -> List<Frozen<Layout>>) {
  var frontier = Frontier { sheet: @sheet }
  for axis in Axis.all {
    all = strips(group, axis)
    for at, (before, after) in bounds_beside_lines(all) {
      if not @solved.has(before) { @solve(all[..=at].flat_map(strip => copy strip), ready_made) }
      if not @solved.has(after) {
        @solve(all[at + 1..].flat_map(strip => copy strip), ready_made)
      }

      frontier.add_pairs(axis, @best_within(before), @best_within(after))
    }
  }

  for layout in ready_made(group) {
    if frontier.wants(layout.size) { frontier.add(layout) }
  }

  @solved[bounds_of(group)] = frontier
}

// For each line between two strips, returns the bounds of all that's before it and all that's
// after.
fn bounds_beside_lines(all: [List<Outline>]) -> List<(Rect, Rect)> {
  var before = all.map(strip => bounds_of(strip))
  var after = copy before
  for at in 1..all.size { before[at] = before[at].union(before[at - 1]) }
  for at in reverse 1..all.size { after[at - 1] = after[at - 1].union(after[at]) }
  List.filled_by(all.size - 1, at => (before[at], after[at + 1]))
}

fn bounds_of(outlines: [Outline]) -> Rect {
  var bounds = outlines[0].rect
  for outline in outlines { bounds = bounds.union(outline.rect) }
  bounds
}

// The layouts of one group that are worth keeping: each fits the sheet, and none fits in another.
// They go from the narrowest and tallest to the widest and shortest.
type Frontier { sheet: Extent, layouts: List<Frozen<Layout>> = [] }

fn Frontier.wants(self, size: Extent) -> Bool {
  size.fits_in(@sheet) and not @layouts.any(kept => kept.size.fits_in(size))
}

fn Frontier.add(edit self, take layout: Frozen<Layout>) {
  @layouts.retain(kept => not layout.size.fits_in(kept.size))
  @layouts.insert(@layouts.count(kept => kept.size.width < layout.size.width), layout)
}

// A pair is as thick as its thicker half. So this starts with the thickest of each, and only ever
// gains by swapping the thicker half for its next thinner layout.
fn Frontier.add_pairs(edit self, axis: Axis, firsts: [Frozen<Layout>], seconds: [Frozen<Layout>]) {
  var i = 0, j = 0
  while i < firsts.size and j < seconds.size {
    first = firsts[if axis == :across { i } else { firsts.size - 1 - i }]
    second = seconds[if axis == :across { j } else { seconds.size - 1 - j }]
    if @wants(pair_size(axis, first.value, second.value)) { @add(Layout.pair(axis, first, second)) }
    if first.size.along(axis.other()) >= second.size.along(axis.other()) { i += 1 } else { j += 1 }
  }
}
