// Checks the grain from the maker's side. Each test starts from real wood, draws it to scale, and
// then writes a size in either order, as people do.
import ./geometry { Axis, Extent }
import ./planner { plan_cuts }
import ./report { describe_plan }
import ./samples { arrow_along, box_around, settings }
import ./sketch { read_sketch }

const mm_per_column = 20
const mm_per_row = 40

// A box's size in characters, from line to line. The smallest has room for a label.
type Columns = Int where 12 <= it <= 60
type Rows = Int where 3 <= it <= 30
data Shape { columns: Columns, rows: Rows }

fn Shape.true_size(self) -> Extent {
  Extent { width: @columns * mm_per_column, height: @rows * mm_per_row }
}

// Draws a box with these lines at its top left.
fn Shape.drawn(self, contents: [Text]) -> List<Text> {
  rule = "+{"-".repeat(@columns - 1)}+"
  inside = List.filled_by(@rows - 1, row => "|{(contents.get(row) else "").pad_end(@columns - 1)}|")
  [rule] + inside + [rule]
}

// Returns none if the sketch is refused.
fn plan_for(sheet: Extent, grain: Axis, drawing: [Text]) -> Text? {
  text = "sheet {sheet} {arrow_along(grain)}\nblade 3\n{drawing.join("\n")}"
  job = read_sketch(text).job catch _ { return none }
  describe_plan(plan_cuts(job)) catch _ { none }
}

test "a plan is for the sheet that's drawn, in whichever order its size is written" (
  outline: Shape,
) {
  sheet = outline.true_size()
  grain: Axis = if sheet.width >= sheet.height { :across } else { :down }
  label = "40x40 {arrow_along(grain)}"
  drawing = outline.drawn(["{label}|", "{"-".repeat(label.size)}+"])
  expect plan_for(sheet, grain, drawing) is some(plan) and plan.starts_with("Sheet {sheet},")

  // A sketch is too rough to show which way round a nearly square sheet is.
  is_nearly_square = 4 * sheet.along(grain) <= 5 * sheet.along(grain.other())
  expect (plan_for(sheet.turned(), grain, drawing) is not none) == is_nearly_square
}

// Another box may be drawn beside the part, or below it, which changes its share of the drawing.
type Neighbor = alone | beside(Shape) | below(Shape)

fn Neighbor.added_to(self, box: List<Text>) -> List<Text> {
  match self {
    :alone => box
    :below(shape) => box + shape.drawn([])
    :beside(shape) => {
      other = shape.drawn([])
      List.filled_by(
        max(box.size, other.size),
        row => (box.get(row) else "").pad_end(box[0].size + 1) + (other.get(row) else ""),
      )
    }
  }
}

test "a tall part is cut as it's drawn or not at all, whatever else is in the sketch" (
  box: Shape,
  neighbor: Neighbor,
  grain: Axis,
) {
  part = box.true_size()
  if 4 * part.height <= 5 * part.width { return }

  long_sheet = Extent { width: 2440, height: 1220 }
  sheet = if grain == :across { long_sheet } else { long_sheet.turned() }
  drawing = neighbor.added_to(box.drawn(["{part}", arrow_along(grain)]))
  expect plan_for(sheet, grain, drawing) is some(plan)
    and plan.contains("along {part.along(grain)}\n")

  length_first = neighbor.added_to(box.drawn(["{part.turned()}", arrow_along(grain)]))
  expect plan_for(sheet, grain, length_first) is none
}

test "no line of signs in a box leaves its part unmarked, apart from ordinary punctuation" {
  signs = `$%&-/:<=>@\^_|~`
  line = "{each(signs.char_list())}".repeat(each(3, 4, 7))
  label = each("{line} Door 720 x 560", "Door {line} 720 x 560", "Door 720 x 560 {line}")
  sketch = read_sketch(settings + box_around(" {label} ", each(0, 1))) catch _ { return }
  expect sketch.job.parts.all(part => part.label.grain is not none)
}
