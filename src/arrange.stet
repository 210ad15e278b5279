// Turns the sketch's rough arrangement into a layout that fits on the sheet.
import ./drawing {
  Outline, are_different_parts, copies_drawn, groups_have_all_copies, interlock, is_among,
  is_made_of, it_takes_four_to_interlock, without_margins, none_overlap,
  same_parts_have_same_copies, share_out, sketch_of, strips,
}
import ./geometry { Axis, Extent }
import ./job { Job, Part }
import ./layout { Layout, copies_in }
import ./obstacle { Obstacle, is_in_the_sketch, is_on_the_sheet, is_true_of }
import ./scale { Row, ScaleDrawing, are_to_scale, draw_to_scale, is_row_in }
import ./search { search }

// Each of the job's parts is a layout of its own, lying the way that it's to be cut.
pub spec fn are_blanks_for(blanks: [Frozen<Layout>], job: Job) -> Bool {
  blanks.size == job.parts.size and every at, blank in blanks {
    blank.shape is :single(part) and part == job.parts[at] and blank.blade == job.blade
  }
}

pub fn arrange(job: Job, blanks: [Frozen<Layout>]) -> Frozen<Layout> {
  proved require job.parts.size > 0, are_blanks_for(blanks, job)
  claim if succeeds {
    result.size.fits_in(job.sheet.size) and result.blade == job.blade
  }

  claim if succeeds {
    every part: Part { copies_in(result.value, part) == job.parts.count_of(part) }
  }

  claim if fails obstacle { is_true_of(obstacle, job, blanks.map(blank => blank.size)) }

  arranger = Arranger { job, blanks, sizes: blanks.map(blank => blank.size) }
  sketched = List.filled_by(job.parts.size, part => arranger.as_sketched(part))
  prove sketched == sketch_of(job)
  prove every part: Part {
    copies_drawn(sketched, job, part) == job.parts.count_of(part)
  }

  rip_axis = job.sheet.rip_axis()
  for first_axis in [rip_axis, rip_axis.other()] {
    var knots = List<Knot>()
    layout =
      arranger.follow_lines(sketched, first_axis, edit knots) else fail Obstacle.interlocked(knots)
    if layout.size.fits_in(job.sheet.size) { return layout }
  }

  for layout in arranger.layouts_to_scale(sketched) {
    if layout.size.fits_in(job.sheet.size) { return layout }
  }

  // The full search is slow for hundreds of parts, so it comes after the quick ways to an answer.
  drawings = Axis.all.map(axis => arranger.to_scale(sketched, axis))
  prove every drawing in drawings { is_redrawing(drawing, job, arranger.sizes) }
  overrun = too_long_in_all(drawings, job.sheet.size)
  if overrun is none
      and search(sketched, job, group => arranger.layouts_to_scale(group)) is some(layout) {
    return layout
  }

  if arranger.search_near_lines(sketched) is some(layout) { return layout }
  if overrun is some(row) { fail Obstacle.too_long(row) }
  fail arranger.why_nothing_fits(drawings)
}

// The drawing has the job's parts at these sizes, and its rows are the longest in it.
spec fn is_redrawing(drawing: ScaleDrawing, job: Job, sizes: [Extent]) -> Bool {
  (first, second) = (drawing.first_row, drawing.second_row)
  drawing.outlines.size > 0
    and are_different_parts(drawing.outlines, job)
    and are_to_scale(drawing.outlines, sizes, job.blade)
    and none_overlap(drawing.outlines)
    and is_row_in(first, sketch_of(job), sizes, job.blade)
    and is_row_in(second, sketch_of(job), sizes, job.blade)
    and first.axis != second.axis
    and every outline in drawing.outlines {
      outline.rect.end(first.axis) <= first.length + job.blade
        and outline.rect.end(second.axis) <= second.length + job.blade
    }
}

// Finds an axis on which every drawing overruns the sheet, and returns the row that does so least.
fn too_long_in_all(drawings: [ScaleDrawing], sheet: Extent) -> Row? {
  claim if result is some(row) {
    row.length > sheet.along(row.axis)
      and any drawing in drawings { row == drawing.first_row or row == drawing.second_row }
  }

  shortest = Axis.all.filter_map(
    axis => drawings.map(drawing => drawing.row_along(axis)).min_by(row => row.length)
  )
  shortest.first_where(row => row.overruns(sheet))
}

fn Arranger.why_nothing_fits(self, drawings: [ScaleDrawing]) -> Obstacle {
  proved require every drawing in drawings { is_redrawing(drawing, @job, @sizes) }
  claim is_true_of(result, @job, @sizes)

  var overruns = List<Row>()
  for drawing in drawings {
    invariant every row in overruns {
      is_row_in(row, sketch_of(@job), @sizes, @job.blade) and row.overruns(@job.sheet.size)
    }

    rows = [drawing.first_row, drawing.second_row]
    if rows.first_where(row => row.overruns(@job.sheet.size)) is some(row) {
      overruns.push(row)
      continue
    }

    // If the parts fit on the sheet and still can't be cut from it, they must interlock there.
    prove is_on_the_sheet(drawing.outlines, @job, @sizes)
    knots = knots_in(drawing.outlines)
    if knots.is_empty() {
      panic("a drawing that fits and has no knots was already tried")
    }

    prove every knot in knots {
      is_on_the_sheet(knot.outlines, @job, @sizes) and knot.outlines.size >= 4
    } by {
      it_takes_four_to_interlock(knot.outlines)
    }

    return :only_fits_interlocked(knots)
  }

  :too_long(overruns[0])
}

// Parts that interlock, as they lie in one drawing.
pub type Knot { pub readonly outlines: List<Outline> }
  claim interlock(@outlines)

pub fn Knot.parts(self) -> List<Size> { @outlines.map(outline => outline.part).sorted() }

type Division = divided(axis: Axis, groups: List<List<Outline>>) | stuck(Knot)

fn divide(outlines: [Outline], first_axis: Axis) -> Division {
  proved require outlines.size >= 2
  claim match result {
    :divided(_, groups) => groups.size >= 2
      and share_out(groups, outlines)
      and every group in groups { group.size > 0 and is_among(group, outlines) }
    :stuck(knot) => knot.outlines == outlines
  }

  first_try = strips(outlines, first_axis)
  if first_try.size > 1 { return :divided(first_axis, first_try) }

  second_try = strips(outlines, first_axis.other())
  if second_try.size > 1 { return :divided(first_axis.other(), second_try) }

  :stuck(Knot { outlines })
}

fn knots_in(outlines: [Outline]) -> List<Knot> {
  proved require outlines.size > 0
  claim every knot in result { is_among(knot.outlines, outlines) }

  if outlines.size == 1 { return [] }
  match divide(outlines, :down) {
    :divided(_, groups) => groups.flat_map(group => knots_in(group))
    :stuck(knot) => [knot]
  }
}

type Arranger { job: read Job, blanks: [Frozen<Layout>], sizes: List<Extent> }
  claim are_blanks_for(@blanks, @job)

fn Arranger.as_sketched(self, part: Size) -> Outline {
  Outline { part, rect: @job.parts[part].box }
}

fn Arranger.to_scale(self, sketched: [Outline], first_axis: Axis) -> ScaleDrawing {
  draw_to_scale(sketched, @sizes, @job.blade, first_axis)
}

// Returns the layouts that come from cutting these parts where they lie at their true sizes.
fn Arranger.layouts_to_scale(self, sketched: [Outline]) -> List<Frozen<Layout>> {
  claim every layout in result { is_made_of(layout.value, sketched, @job) }

  Axis.all.filter_map(axis => {
    var knots = List<Knot>()
    @follow_lines(@to_scale(sketched, axis).outlines, @job.sheet.rip_axis(), edit knots)
  })
}

// Tries the lines that would be straight if no box were drawn a little too large.
fn Arranger.search_near_lines(self, sketched: [Outline]) -> Frozen<Layout>? {
  claim if result is some(layout) {
    is_made_of(layout.value, sketched, @job) and layout.size.fits_in(@job.sheet.size)
  }

  shrunk = without_margins(sketched)

  // No order of cuts can shorten a row that's still in line, so that saves a search.
  if Axis.all.any(axis => @to_scale(shrunk, axis).first_row.overruns(@job.sheet.size)) {
    return none
  }

  search(shrunk, @job, group => if group is [only] { [@blanks[only.part]] } else { [] })
}

// Makes every cut that it can on one axis, then every cut in each strip on the other, and so on.
// Returns none if it meets any knots.
fn Arranger.follow_lines(
  self,
  outlines: [Outline],
  first_axis: Axis,
  edit knots: List<Knot>,
) -> Frozen<Layout>? {
  proved require outlines.size > 0
  claim if result is some(layout) { is_made_of(layout.value, outlines, @job) }
  claim knots.size >= (old knots).size + Int(result is none)
  claim if are_different_parts(outlines, @job) {
    every knot in knots { (old knots).has(knot) or is_in_the_sketch(knot, @job) }
  }

  if outlines is [only] { return @blanks[only.part] }
  match @divide_any_drawing(outlines, first_axis) {
    :divided(axis, groups) => {
      var layouts = List<Frozen<Layout>?>()
      for group in groups {
        invariant knots.size >= (old knots).size + Int(layouts.has(none))

        layouts.push(@follow_lines(group, axis.other(), edit knots))
      }

      row = in_a_row(axis, layouts)
      prove if row is not none {
        every part: Part {
          copies_among(layouts, part) == groups.sum(group => copies_drawn(group, @job, part))
        }
      }

      row
    }
    :stuck(knot) => {
      knots.push(knot)
      none
    }
  }
}

// A line that's broken in the sketch may be straight at the true sizes, or the other way around. So
// this is only stuck if the parts interlock in both.
fn Arranger.divide_any_drawing(self, outlines: [Outline], first_axis: Axis) -> Division {
  proved require outlines.size >= 2
  claim if result is :divided(_, groups) {
    groups.size > 0 and every group in groups { group.size > 0 }
  }

  claim if are_different_parts(outlines, @job) {
    match result {
      :divided(_, groups) => every group in groups { are_different_parts(group, @job) }
      :stuck(knot) => is_in_the_sketch(knot, @job)
    }
  }

  claim if result is :divided(_, groups) {
    every part: Part {
      groups.sum(group => copies_drawn(group, @job, part)) == copies_drawn(outlines, @job, part)
    }
  }

  as_given = divide(outlines, first_axis)
  proof if as_given is :divided(_, groups) { groups_have_all_copies(groups, outlines, @job) }
  if as_given is not :stuck(_) { return as_given }

  sketched = outlines.map(outline => @as_sketched(outline.part))
  for tried, axis in Axis.all {
    invariant tried == 0 or outlines.size >= 4

    redrawn = @to_scale(sketched, axis).outlines
    to_scale = divide(redrawn, first_axis)
    proof same_parts_have_same_copies(redrawn, outlines, @job)
    proof if to_scale is :divided(_, groups) { groups_have_all_copies(groups, redrawn, @job) }
    if to_scale is not :stuck(_) { return to_scale }
    proof it_takes_four_to_interlock(redrawn)
  }

  as_drawn = divide(sketched, first_axis)
  proof same_parts_have_same_copies(sketched, outlines, @job)
  proof if as_drawn is :divided(_, groups) { groups_have_all_copies(groups, sketched, @job) }
  as_drawn
}

spec fn copies_among(layouts: [Frozen<Layout>?], part: Part) -> Int {
  layouts.sum(layout => if layout is some(member) { copies_in(member.value, part) } else { 0 })
}

// The first layout is the first to be cut off. Returns none if any of them is missing.
fn in_a_row(axis: Axis, layouts: [Frozen<Layout>?]) -> Frozen<Layout>? {
  claim if result is some(row) {
    every layout in layouts { layout is some(member) and member.blade == row.blade }
  }

  claim if result is some(row) {
    layouts.size > 0
      and every part: Part { copies_in(row.value, part) == copies_among(layouts, part) }
  }

  claim (result is none) == (layouts.is_empty() or layouts.has(none))

  var row: Frozen<Layout>? = none
  for layout in reverse layouts {
    row = if row is some(rest) { Layout.pair(axis, try layout, rest) } else { try layout }
  }

  row
}
