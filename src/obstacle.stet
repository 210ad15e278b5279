// Why a sketch can't be sawn. A part is named by its position in the job's list.
import ./arrange { Knot }
import ./canvas { Canvas }
import ./drawing {
  Outline, are_as_sketched, are_different_parts, interlock, none_overlap, separates, sketch_of,
}
import ./geometry { Axis, Extent }
import ./job { Job, Part }
import ./orientation { box_contradicts_grain, labeled_sizes, likeliest_sizes }
import ./scale { Row, are_to_scale, is_row_in, room_for }
import ./sketch { Sketch }

pub type Obstacle =
  | against_grain(parts: List<Size>)
  | grain_in_doubt(parts: List<Size>)  // the box lies one way and the label the other
  | interlocked(List<Knot>)            // both in the sketch and at their true sizes
  | only_fits_interlocked(List<Knot>)  // at their true sizes, and no other fit was found
  | too_long(Row)

pub spec fn crosses_the_grain(part: Part, job: Job) -> Bool {
  part.label.grain is some(mark) and job.sheet.grain != mark
}

// Whether a refusal is true of this job, if its parts lie at these sizes.
pub spec fn is_true_of(obstacle: Obstacle, job: Job, sizes: [Extent]) -> Bool {
  match obstacle {
    :against_grain(parts) => are_some_of(parts, job)
      and every at, part in job.parts { parts.has(at) == crosses_the_grain(part, job) }
    :grain_in_doubt(parts) => are_some_of(parts, job)
      and every at, part in job.parts { parts.has(at) == box_contradicts_grain(part, job) }
    :interlocked(knots) => knots.size > 0 and every knot in knots { is_in_the_sketch(knot, job) }
    :only_fits_interlocked(knots) => knots.size > 0 and every knot in knots {
      is_on_the_sheet(knot.outlines, job, sizes) and knot.outlines.size >= 4
    }
    :too_long(row) => is_row_in(row, sketch_of(job), sizes, job.blade)
      and row.length > job.sheet.size.along(row.axis)
  }
}

// A refusal is for the sketch as it's likeliest to be meant, or with every size as written.
pub spec fn is_true_refusal(obstacle: Obstacle, job: Job) -> Bool {
  is_true_of(obstacle, job, likeliest_sizes(job)) or is_true_of(obstacle, job, labeled_sizes(job))
}

// The parts and the cuts between them overrun the sheet if each lies as its label is written.
pub spec fn is_too_long_as_labeled(row: Row, job: Job) -> Bool {
  row.parts.sum(part => room_for(part, labeled_sizes(job), row.axis, job.blade))
    > job.sheet.size.along(row.axis) + job.blade
}

pub spec fn is_in_the_sketch(knot: Knot, job: Job) -> Bool {
  knot.outlines.size >= 4
    and are_different_parts(knot.outlines, job)
    and are_as_sketched(knot.outlines, job)
}

// The outlines are the job's parts at their true sizes, and fit on the sheet with room for the
// blade.
pub spec fn is_on_the_sheet(outlines: [Outline], job: Job, sizes: [Extent]) -> Bool {
  are_different_parts(outlines, job)
    and are_to_scale(outlines, sizes, job.blade)
    and none_overlap(outlines)
    and every outline in outlines {
      outline.rect.right <= job.sheet.size.width + job.blade
        and outline.rect.bottom <= job.sheet.size.height + job.blade
    }
}

pub spec fn are_some_of(parts: [Size], job: Job) -> Bool {
  parts.size > 0 and every at in parts { at < job.parts.size }
}

// Says what's wrong, and shows the sketch with the parts at fault highlighted.
pub fn Obstacle.explain(self, sketch: Sketch) -> Text {
  proved require is_true_refusal(self, sketch.job)
  claim before point_out(_, parts, shown) { @culprits().has(parts) and identical(shown, sketch) }
  claim every parts in @culprits() { point_out(positions: parts) called }

  @culprits().map(parts => point_out(@problem(sketch.job), parts, sketch)).join("\n")
}

fn Obstacle.problem(self, job: Job) -> Text {
  match self {
    :against_grain(_) =>
      "These parts are drawn against the sheet's grain. Redraw them a quarter turn around."
    :grain_in_doubt(_) => """
      These parts are drawn one way and labeled the other, so their grain could follow either side.
      Write each size as across x down, or redraw the box closer to scale.
      """
    :interlocked(_) =>
      "These parts interlock, so no straight cut can separate them. Move one of them."
    :only_fits_interlocked(_) =>
      "At their true sizes, these parts interlock, and no other fit was found. Move one of them."
    :too_long(row) => describe_overrun(row, job)
  }
}

// Returns the parts at fault, in groups that each need mending.
pub fn Obstacle.culprits(self) -> List<List<Size>> {
  claim match self {
    :against_grain(parts) | :grain_in_doubt(parts) => result == [parts]
    :interlocked(knots) | :only_fits_interlocked(knots) => result.size == knots.size
      and every at, knot in knots {
        is_permutation(result[at], knot.outlines.map(outline => outline.part))
      }
    :too_long(row) => result == [row.parts]
  }

  match self {
    :against_grain(parts) | :grain_in_doubt(parts) => [parts]
    :interlocked(knots) | :only_fits_interlocked(knots) => knots.map(knot => knot.parts())
    :too_long(row) => [row.parts]
  }
}

// No straight line through the sketch separates the boxes that are highlighted as interlocking.
pub proof fn culprits_interlock(obstacle: Obstacle, job: Job) {
  require obstacle is :interlocked(_), is_true_refusal(obstacle, job)
  claim if obstacle.culprits() returns groups {
    groups.size > 0 and every parts in groups {
      parts.size >= 4 and are_some_of(parts, job) and interlock(parts.map(at => sketch_of(job)[at]))
    }
  }

  if obstacle is :interlocked(knots) and obstacle.culprits() returns groups {
    prove every i, parts in groups {
      parts.size >= 4 and are_some_of(parts, job) and interlock(parts.map(at => sketch_of(job)[at]))
    } by {
      knot_interlocks_as_sketched(knots[i], parts, job)
    }
  }
}

proof fn knot_interlocks_as_sketched(knot: Knot, parts: [Size], job: Job) {
  require is_in_the_sketch(knot, job),
    is_permutation(parts, knot.outlines.map(outline => outline.part))
  claim parts.size >= 4
    and are_some_of(parts, job)
    and interlock(parts.map(at => sketch_of(job)[at]))

  boxes = parts.map(at => sketch_of(job)[at])
  prove every axis: Axis {
    every line: Int {
      separates(boxes, axis, line) == separates(knot.outlines, axis, line)
    }
  }
}

fn describe_overrun(row: Row, job: Job) -> Text {
  claim result.ends_with(
    " {row.length} mm {row.axis.name}, but the sheet has {job.sheet.size.along(row.axis)}."
  )

  cuts = (row.parts.size - 1).with_noun("cut", "cuts")
  subject: Text = if row.parts.size == 1 {
    "This part needs"
  } else {
    "With {cuts} of {job.blade} mm, these parts need"
  }

  "{subject} {row.length} mm {row.axis.name}, but the sheet has {job.sheet.size.along(row.axis)}."
}

fn point_out(problem: Str, positions: [Size], sketch: Sketch) -> Text {
  claim result.starts_with(problem)
  claim any Canvas.highlighted(canvas, boxes) returned picture {
    identical(canvas, sketch.canvas)
      and boxes == positions.map(at => sketch.job.parts[at].box)
      and result.ends_with(picture)
  }

  parts = positions.map(at => sketch.job.parts[at])
  list = parts.map(part => "  {part.label.name} ({part.label.size})\n").join("")
  "{problem}\n{list}\n{sketch.canvas.highlighted(parts.map(part => part.box))}"
}
