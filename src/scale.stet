// Redraws a rough sketch to scale, by sliding the parts toward the top left corner. They slide
// along one axis until they meet their neighbors in the sketch, and then along the other until they
// meet whatever is really in the way. So a line that's drawn a little off doesn't hold a part back.
import ./drawing { Outline, have_same_parts }
import ./geometry { Axis, Extent, Rect }
import ./job { Length }

// Parts that lie end to end. The length includes the cuts between them.
pub data Row { axis: Axis, parts: List<Size>, length: Int }

pub fn Row.overruns(self, sheet: Extent) -> Bool { @length > sheet.along(@axis) }

pub data ScaleDrawing {
  // Each has the blade's width added to its right and bottom, so a line between two has room for a
  // cut.
  outlines: List<Outline>,
  first_row: Row,   // the longest on the first axis
  second_row: Row,  // the longest on the other
}

pub fn ScaleDrawing.row_along(self, axis: Axis) -> Row {
  if @first_row.axis == axis { @first_row } else { @second_row }
}

// `sizes` has the true size of each of the job's parts.
pub fn draw_to_scale(
  sketched: [Outline],
  sizes: [Extent],
  blade: Length,
  first_axis: Axis,
) -> ScaleDrawing {
  claim have_same_parts(result.outlines, sketched)

  second_axis = first_axis.other()
  firsts = slide(
    sketched,
    first_axis,
    part => sizes[part].along(first_axis) + blade,
    (a, b) => are_in_line(sketched[a].rect, sketched[b].rect, first_axis),
  )
  seconds = slide(
    sketched,
    second_axis,
    part => sizes[part].along(second_axis) + blade,
    (a, b) => firsts[a].start < firsts[b].end and firsts[b].start < firsts[a].end,
  )

  outlines = List.filled_by(sketched.size, at => {
    (x, y) = if first_axis == :across {
      (firsts[at], seconds[at])
    } else {
      (seconds[at], firsts[at])
    }

    Outline {
      part: sketched[at].part,
      rect: Rect { left: x.start, top: y.start, right: x.end, bottom: y.end },
    }
  })

  ScaleDrawing {
    outlines,
    first_row: longest_row(sketched, firsts, first_axis, blade),
    second_row: longest_row(sketched, seconds, second_axis, blade),
  }
}

// Where an outline comes to rest on one axis, and the outline that stopped it.
data Slot { start: Int = 0, end: Int = 0, stopped_by: Size? = none }

// Returns a slot for each outline. `length_of` takes a part, and `collide` takes two positions in
// `sketched`.
fn slide(
  sketched: [Outline],
  axis: Axis,
  length_of: fn(Size) -> Int,
  collide: fn(Size, Size) -> Bool,
) -> List<Slot> {
  order = List.filled_by(sketched.size, at => at).sorted_by(at => sketched[at].rect.start(axis))
  var slots = List.filled(sketched.size, Slot {})
  for done, at in order {
    var slot = Slot {}
    for earlier in order[..done] {
      if slots[earlier].end > slot.start and collide(earlier, at) {
        slot = Slot { start: slots[earlier].end, stopped_by: earlier }
      }
    }

    slots[at] = Slot { ..slot, end: slot.start + length_of(sketched[at].part) }
  }

  slots
}

// Whether one would run into the other if it slid along the axis.
fn are_in_line(a: Rect, b: Rect, axis: Axis) -> Bool {
  side = axis.other()
  a.start(side) < b.end(side) and b.start(side) < a.end(side)
}

fn longest_row(sketched: [Outline], slots: [Slot], axis: Axis, blade: Length) -> Row {
  last = slots.find_max_by(slot => slot.end) else panic("a drawing has at least one part")
  var parts = List<Size>(), next: Size? = last
  while next is some(at) {
    parts.push(sketched[at].part)
    next = slots[at].stopped_by
  }

  Row { axis, parts: parts.reversed(), length: slots[last].end - blade }
}
