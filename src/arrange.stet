// Turns the sketch's rough arrangement into a layout that fits on the sheet.
import ./drawing { Outline, separates, strips }
import ./geometry { Axis, Extent }
import ./job { Job }
import ./layout { Layout }
import ./obstacle { Obstacle }
import ./scale { Row, ScaleDrawing, draw_to_scale }
import ./search { search }

// `blanks` has each of the job's parts as a layout of its own, lying the way that it's to be cut.
pub fn arrange(job: Job, blanks: [Frozen<Layout>]) -> Frozen<Layout> {
  arranger = Arranger { job, blanks, sizes: blanks.map(blank => blank.size) }
  sketched = List.filled_by(job.parts.size, part => arranger.as_sketched(part))
  rip_axis = job.sheet.rip_axis()
  for first_axis in [rip_axis, rip_axis.other()] {
    var knots = List<Knot>()
    layout =
      arranger.follow_lines(sketched, first_axis, edit knots) else fail Obstacle.interlocked(knots)
    if layout.size.fits_in(job.sheet.size) { return layout }
  }

  for layout in arranger.layouts_to_scale(sketched) {
    if layout.size.fits_in(job.sheet.size) { return layout }
  }

  // The full search is slow for hundreds of parts, so it comes after the quick ways to an answer.
  drawings = Axis.all.map(axis => arranger.to_scale(sketched, axis))
  if too_long_in_all(drawings, job.sheet.size) is some(row) { fail Obstacle.too_long(row) }

  search(sketched, job.sheet.size, group => arranger.layouts_to_scale(group))
    else fail why_nothing_fits(drawings, job.sheet.size)
}

// Finds an axis on which every drawing overruns the sheet, and returns the row that does so least.
fn too_long_in_all(drawings: [ScaleDrawing], sheet: Extent) -> Row? {
  shortest = Axis.all.filter_map(
    axis => drawings.map(drawing => drawing.row_along(axis)).min_by(row => row.length)
  )
  shortest.first_where(row => row.overruns(sheet))
}

fn why_nothing_fits(drawings: [ScaleDrawing], sheet: Extent) -> Obstacle {
  var overruns = List<Row>()
  for drawing in drawings {
    // If the parts fit on the sheet and still can't be cut from it, they must interlock there.
    row = [drawing.first_row, drawing.second_row].first_where(row => row.overruns(sheet))
      else return :only_fits_interlocked(knots_in(drawing.outlines))
    overruns.push(row)
  }

  :too_long(overruns[0])
}

// Parts that interlock, as they lie in one drawing.
pub type Knot { pub readonly outlines: List<Outline> }
  claim every axis: Axis {
    every line: Int { not separates(@outlines, axis, line) }
  }

pub fn Knot.parts(self) -> List<Size> { @outlines.map(outline => outline.part).sorted() }

type Division = divided(axis: Axis, groups: List<List<Outline>>) | stuck(Knot)

fn divide(outlines: [Outline], first_axis: Axis) -> Division {
  first_try = strips(outlines, first_axis)
  if first_try.size > 1 { return :divided(first_axis, first_try) }

  second_try = strips(outlines, first_axis.other())
  if second_try.size > 1 { return :divided(first_axis.other(), second_try) }

  :stuck(Knot { outlines })
}

fn knots_in(outlines: [Outline]) -> List<Knot> {
  if outlines.size == 1 { return [] }
  match divide(outlines, :down) {
    :divided(_, groups) => groups.flat_map(group => knots_in(group))
    :stuck(knot) => [knot]
  }
}

type Arranger { job: read Job, blanks: [Frozen<Layout>], sizes: List<Extent> }

fn Arranger.as_sketched(self, part: Size) -> Outline {
  Outline { part, rect: @job.parts[part].box }
}

fn Arranger.to_scale(self, sketched: [Outline], first_axis: Axis) -> ScaleDrawing {
  draw_to_scale(sketched, @sizes, @job.blade, first_axis)
}

// Returns the layouts that come from cutting these parts where they lie at their true sizes.
fn Arranger.layouts_to_scale(self, sketched: [Outline]) -> List<Frozen<Layout>> {
  Axis.all.filter_map(axis => {
    var knots = List<Knot>()
    @follow_lines(@to_scale(sketched, axis).outlines, @job.sheet.rip_axis(), edit knots)
  })
}

// Makes every cut that it can on one axis, then every cut in each strip on the other, and so on.
// Returns none if it meets any knots.
fn Arranger.follow_lines(
  self,
  outlines: [Outline],
  first_axis: Axis,
  edit knots: List<Knot>,
) -> Frozen<Layout>? {
  if outlines is [only] { return @blanks[only.part] }
  match @divide_any_drawing(outlines, first_axis) {
    :divided(axis, groups) =>
      in_a_row(axis, groups.map(group => @follow_lines(group, axis.other(), edit knots)))
    :stuck(knot) => {
      knots.push(knot)
      none
    }
  }
}

// A line that's broken in the sketch may be straight at the true sizes, or the other way around. So
// this is only stuck if the parts interlock in both.
fn Arranger.divide_any_drawing(self, outlines: [Outline], first_axis: Axis) -> Division {
  as_given = divide(outlines, first_axis)
  if as_given is not :stuck(_) { return as_given }

  sketched = outlines.map(outline => @as_sketched(outline.part))
  for axis in Axis.all {
    to_scale = divide(@to_scale(sketched, axis).outlines, first_axis)
    if to_scale is not :stuck(_) { return to_scale }
  }

  divide(sketched, first_axis)
}

// The first layout is the first to be cut off. Returns none if any of them is missing.
fn in_a_row(axis: Axis, take layouts: List<Frozen<Layout>?>) -> Frozen<Layout>? {
  var row: Frozen<Layout>? = none
  for layout in reverse layouts {
    row = if row is some(rest) { Layout.pair(axis, try layout, rest) } else { try layout }
  }

  row
}
