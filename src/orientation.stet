// Decides which way each part lies, and whether the sheet's size can be trusted. A size should read
// across x down, but people often write it in another order, so the shape that's drawn is evidence
// too.
import ./geometry { Axis, Extent }
import ./job { Job, Part, may_lie_as }

// Ways to read a sketch, likeliest first.
pub type Reading = clear_shapes | as_written | all_shapes

// Returns the part's size as it lies on the sheet.
pub fn Reading.size_of(self, part: Part, job: Job) -> Extent {
  claim may_lie_as(part, result.width, result.height)
  claim if self == :clear_shapes { result == likeliest_size(part, job) }
  claim if self == :as_written { result == part.label.size }

  is_turned = match self {
    :clear_shapes => is_clearly_drawn_turned(part, job)
    :as_written => false
    :all_shapes => is_drawn_turned(part, job, slightly)
  }

  if is_turned and part.label.grain is none { part.label.size.turned() } else { part.label.size }
}

pub fn Reading.sizes(self, job: Job) -> List<Extent> {
  claim if self == :clear_shapes { result == likeliest_sizes(job) }
  claim if self == :as_written { result == labeled_sizes(job) }

  job.parts.map(part => @size_of(part, job))
}

fn is_clearly_drawn_turned(part: Part, job: Job) -> Bool {
  claim result == box_contradicts_label(part, job)

  is_drawn_turned(part, job, clearly)
}

// People draw a tall part in a squat box to save lines, but nothing is saved by drawing a wide part
// tall. So a tall box is evidence whatever its share of the sheet.
pub fn is_grain_in_doubt(part: Part, job: Job) -> Bool {
  claim result == box_contradicts_grain(part, job)

  is_wide_in_a_tall_box = aspect(part.label.size).is_clearly_longest(:across)
    and on_screen(part.box.size()).is_clearly_longest(:down)
  part.label.grain is not none and (is_wide_in_a_tall_box or is_clearly_drawn_turned(part, job))
}

pub fn is_sheet_grain_in_doubt(job: Job) -> Bool {
  claim result == drawing_contradicts_sheet(job)

  grain = job.sheet.grain else return false
  drawing = job.drawing else return false
  job.has_a_marked_part()
    and aspect(job.sheet.size).is_clearly_longest(grain.other())
    and on_screen(drawing).is_clearly_longest(grain)
}

// Only an unmarked part is turned, and only if it's clearly drawn the other way round.
pub spec fn likeliest_size(part: Part, job: Job) -> Extent {
  if part.label.grain is none and box_contradicts_label(part, job) {
    part.label.size.turned()
  } else {
    part.label.size
  }
}

pub spec fn likeliest_sizes(job: Job) -> [Extent] {
  job.parts.map(part => likeliest_size(part, job))
}

pub spec fn labeled_sizes(job: Job) -> [Extent] { job.parts.map(part => part.label.size) }

// The label is wide and the box tall, or the reverse, each by more than 5 to 4. A rough sketch has
// no one scale, so the box has to be that shape both to the eye and as a share of the sheet.
spec fn box_contradicts_label(part: Part, job: Job) -> Bool {
  drawing = job.drawing else return false
  (columns, rows) = (part.box.right - part.box.left, part.box.bottom - part.box.top)

  // Its width and height on the sheet, each multiplied by the drawing's area.
  width = columns * job.sheet.size.width * drawing.height
  height = rows * job.sheet.size.height * drawing.width

  (is_clearly_more(part.label.size.width, part.label.size.height)
      and is_clearly_more(2 * rows, columns)
      and is_clearly_more(height, width))
    or (is_clearly_more(part.label.size.height, part.label.size.width)
      and is_clearly_more(columns, 2 * rows)
      and is_clearly_more(width, height))
}

// The part is marked, and its box contradicts its label. If the label is wide, it's enough that the
// box is tall to the eye.
pub spec fn box_contradicts_grain(part: Part, job: Job) -> Bool {
  (columns, rows) = (part.box.right - part.box.left, part.box.bottom - part.box.top)

  part.label.grain is not none
    and (box_contradicts_label(part, job)
      or (is_clearly_more(part.label.size.width, part.label.size.height)
        and is_clearly_more(2 * rows, columns)))
}

// A part is marked, and the sheet's grain is along its shorter side as it's written but along its
// longer side as it's drawn, each by more than 5 to 4.
pub spec fn drawing_contradicts_sheet(job: Job) -> Bool {
  drawing = job.drawing else return false
  (width, height) = (job.sheet.size.width, job.sheet.size.height)
  (columns, rows) = (drawing.width, drawing.height)
  is_marked = (any part in job.parts { part.label.grain is not none })
    or any need in job.needs { need.label.grain is not none }

  is_marked and match job.sheet.grain {
    some(:across) => is_clearly_more(height, width) and is_clearly_more(columns, 2 * rows)
    some(:down) => is_clearly_more(width, height) and is_clearly_more(2 * rows, columns)
    none => false
  }
}

pub spec fn is_clearly_more(a: Int, b: Int) -> Bool { 4 * a > 5 * b }

// These are compared as whole numbers, since floats would round an exact tie either way.
data Aspect { width: i128, height: i128 }

const clearly = Aspect { width: 5, height: 4 }
const slightly = Aspect { width: 1, height: 1 }
const character = Aspect { width: 1, height: 2 }

fn aspect(size: Extent) -> Aspect { Aspect { width: size.width, height: size.height } }

fn on_screen(characters: Extent) -> Aspect { aspect(characters).times(character) }

fn Aspect.turned(self) -> Aspect { Aspect { width: @height, height: @width } }

fn Aspect.times(self, other: Aspect) -> Aspect {
  Aspect { width: @width * other.width, height: @height * other.height }
}

fn Aspect.is_wider_than(self, other: Aspect) -> Bool {
  @width * other.height > other.width * @height
}

fn Aspect.is_clearly_longest(self, axis: Axis) -> Bool {
  match axis {
    :across => @is_wider_than(clearly)
    :down => @turned().is_wider_than(clearly)
  }
}

fn is_drawn_turned(part: Part, job: Job, margin: Aspect) -> Bool {
  drawing = job.drawing else panic("a box has lines around it")
  labeled = aspect(part.label.size)
  box = aspect(part.box.size())
  to_the_eye = on_screen(part.box.size())
  on_the_sheet = box.times(aspect(job.sheet.size)).times(aspect(drawing).turned())
  (labeled.is_wider_than(margin)
      and to_the_eye.turned().is_wider_than(margin)
      and on_the_sheet.turned().is_wider_than(margin))
    or (labeled.turned().is_wider_than(margin)
      and to_the_eye.is_wider_than(margin)
      and on_the_sheet.is_wider_than(margin))
}
