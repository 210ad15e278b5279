// Turns the sketch's rough arrangement into a layout that fits on the sheet.
import ./drawing { Outline, separates, strips }
import ./geometry { Axis, Extent }
import ./job { Job }
import ./layout { Layout }
import ./obstacle { Obstacle }

// Parts that interlock.
pub type Knot { pub readonly outlines: List<Outline> }
  claim every axis: Axis {
    every line: Int { not separates(@outlines, axis, line) }
  }

pub fn Knot.parts(self) -> List<Size> { @outlines.map(outline => outline.part).sorted() }

// Makes every cut that it can on one axis, then every cut in each strip on the other, and so on.
// Returns none if it meets any knots.
fn follow_lines(
  blanks: [Frozen<Layout>],
  outlines: [Outline],
  first_axis: Axis,
  edit knots: List<Knot>,
) -> Frozen<Layout>? {
  if outlines is [only] { return blanks[only.part] }

  var axis = first_axis, groups = strips(outlines, axis)
  if groups.size < 2 {
    axis = axis.other()
    groups = strips(outlines, axis)
  }

  if groups.size < 2 {
    knots.push(Knot { outlines })
    return none
  }

  in_a_row(axis, groups.map(group => follow_lines(blanks, group, axis.other(), edit knots)))
}

// The first layout is the first to be cut off. Returns none if any of them is missing.
fn in_a_row(axis: Axis, take layouts: List<Frozen<Layout>?>) -> Frozen<Layout>? {
  var row: Frozen<Layout>? = none
  for layout in reverse layouts {
    row = if row is some(rest) { Layout.pair(axis, try layout, rest) } else { try layout }
  }

  row
}

// `blanks` has each of the job's parts as a layout of its own, lying the way that it's to be cut.
pub fn arrange(job: Job, blanks: [Frozen<Layout>]) -> Frozen<Layout> {
  sketched = List.filled_by(job.parts.size, part => Outline { part, rect: job.parts[part].box })
  for first_axis in [job.sheet.rip_axis(), job.sheet.rip_axis().other()] {
    var knots = List<Knot>()
    layout =
      follow_lines(blanks, sketched, first_axis, edit knots) else fail Obstacle.interlocked(knots)
    if layout.size.fits_in(job.sheet.size) { return layout }
  }

  fail Obstacle.too_large
}
