// Decides which way each part lies. A label should read across x down, but people often write the
// length first however a part is drawn, so the shape of its box is evidence too.
import ./geometry { Extent }
import ./job { Job, Part, may_lie_as }

// Ways to read a sketch, likeliest first.
pub type Reading = clear_shapes | as_written | all_shapes

// Returns the part's size as it lies on the sheet.
pub fn Reading.size_of(self, part: Part, job: Job) -> Extent {
  claim may_lie_as(part, result.width, result.height)

  is_turned = match self {
    :clear_shapes => is_clearly_drawn_turned(part, job)
    :as_written => false
    :all_shapes => is_drawn_turned(part, job, 1.0)
  }

  if is_turned and part.grain is none { part.size.turned() } else { part.size }
}

pub fn is_clearly_drawn_turned(part: Part, job: Job) -> Bool { is_drawn_turned(part, job, 1.25) }

// Whether the label is wide and the box tall, or the reverse, each by more than `ratio`. A rough
// sketch has no one scale, so the box has to be that shape both to the eye and as a share of the
// sheet.
fn is_drawn_turned(part: Part, job: Job, ratio: F64) -> Bool {
  labeled = aspect(part.size)
  to_the_eye = aspect(part.box.size()) * character_aspect
  on_the_sheet = aspect(part.box.size()) / aspect(job.drawing) * aspect(job.sheet.size)
  (labeled > ratio and max(to_the_eye, on_the_sheet) < 1.0 / ratio)
    or (labeled < 1.0 / ratio and min(to_the_eye, on_the_sheet) > ratio)
}

// A character is about half as wide as it's tall.
const character_aspect = 0.5

fn aspect(size: Extent) -> F64 { F64(size.width) / F64(size.height) }
