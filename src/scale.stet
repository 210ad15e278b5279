// Redraws a rough sketch to scale, by sliding the parts toward the top left corner. They slide
// along one axis until they meet their neighbors in the sketch, and then along the other until they
// meet whatever is really in the way. So a line that's drawn a little off doesn't hold a part back.
import ./drawing { Outline, have_same_parts, is_numbered_in_order, none_overlap }
import ./geometry { Axis, Extent, Length, Rect, measures }

// Parts that lie end to end. The length includes the cuts between them.
pub data Row { axis: Axis, parts: List<Size>, length: Int }

pub fn Row.overruns(self, sheet: Extent) -> Bool { @length > sheet.along(@axis) }

// These are different parts, each is drawn after the one before, and the length is their total.
// `sketched` is the whole sketch, and `sizes` has each part's true size.
pub spec fn is_row_in(row: Row, sketched: [Outline], sizes: [Extent], blade: Int) -> Bool {
  row.parts.size > 0
    and (every part in row.parts { part < sketched.size })
    and (every later in 0..row.parts.size {
      every earlier in 0..later { row.parts[earlier] != row.parts[later] }
    })
    and (every at in 1..row.parts.size {
      follows(sketched[row.parts[at - 1]].rect, sketched[row.parts[at]].rect, row.axis)
    })
    and row.length + blade == row.parts.sum(part => room_for(part, sizes, row.axis, blade))
}

// The second box is level with the first and starts no sooner, or else is wholly beyond it.
pub spec fn follows(first: Rect, second: Rect, axis: Axis) -> Bool {
  is_level = first.start(axis.other()) < second.end(axis.other())
    and second.start(axis.other()) < first.end(axis.other())
  first.end(axis) <= second.start(axis) or (is_level and first.start(axis) <= second.start(axis))
}

// A part's length, with one cut.
pub spec fn room_for(part: Size, sizes: [Extent], axis: Axis, blade: Int) -> Int {
  (sizes.get(part)?.along(axis) else 0) + blade
}

pub spec fn are_to_scale(outlines: [Outline], sizes: [Extent], blade: Int) -> Bool {
  every outline in outlines {
    sizes.get(outline.part) is some(size)
      and measures(outline.rect, size.width + blade, size.height + blade)
  }
}

pub data ScaleDrawing {
  // Each has the blade's width added to its right and bottom, so a line between two has room for a
  // cut.
  outlines: List<Outline>,
  first_row: Row,   // the longest on the first axis
  second_row: Row,  // the longest on the other
}

pub fn ScaleDrawing.row_along(self, axis: Axis) -> Row {
  if @first_row.axis == axis { @first_row } else { @second_row }
}

// `sizes` has the true size of each of the job's parts.
pub fn draw_to_scale(
  sketched: [Outline],
  sizes: [Extent],
  blade: Length,
  first_axis: Axis,
) -> ScaleDrawing {
  claim have_same_parts(result.outlines, sketched)
  claim none_overlap(result.outlines) and are_to_scale(result.outlines, sizes, blade)
  claim every outline in result.outlines {
    outline.rect.end(first_axis) <= result.first_row.length + blade
      and outline.rect.end(first_axis.other()) <= result.second_row.length + blade
  }

  claim result.first_row.axis == first_axis and result.second_row.axis == first_axis.other()
  claim if is_numbered_in_order(sketched) {
    is_row_in(result.first_row, sketched, sizes, blade)
      and is_row_in(result.second_row, sketched, sizes, blade)
  }

  second_axis = first_axis.other()
  firsts = slide(
    sketched,
    first_axis,
    sizes,
    blade,
    (a, b) => are_in_line(sketched[a].rect, sketched[b].rect, first_axis),
  )
  seconds = slide(
    sketched,
    second_axis,
    sizes,
    blade,
    (a, b) => firsts[a].start < firsts[b].end and firsts[b].start < firsts[a].end,
  )

  outlines = List.filled_by(sketched.size, at => {
    (x, y) = if first_axis == :across {
      (firsts[at], seconds[at])
    } else {
      (seconds[at], firsts[at])
    }

    Outline {
      part: sketched[at].part,
      rect: Rect { left: x.start, top: y.start, right: x.end, bottom: y.end },
    }
  })

  ScaleDrawing {
    outlines,
    first_row: longest_row(sketched, firsts, first_axis, blade, proof_only(sizes)),
    second_row: longest_row(sketched, seconds, second_axis, blade, proof_only(sizes)),
  }
}

// Where an outline comes to rest on one axis, and the outline that stopped it.
data Slot { start: Int = 0, end: Int = 0, stopped_by: Size? = none }

// The slot is as long as its part and a cut, and begins at the edge or where another ends.
spec fn is_at_rest(
  at: Int,
  slots: [Slot],
  sketched: [Outline],
  sizes: [Extent],
  axis: Axis,
  blade: Int,
) -> Bool {
  0 <= at < slots.size
    and slots.size == sketched.size
    and sketched[at].part < sizes.size
    and slots[at].start >= 0
    and slots[at].end - slots[at].start == room_for(sketched[at].part, sizes, axis, blade)
    and match slots[at].stopped_by {
      some(other) => other < slots.size
        and slots[at].start == slots[other].end
        and sketched[other].rect.start(axis) <= sketched[at].rect.start(axis)
      none => slots[at].start == 0
    }
}

spec fn are_stacked(
  slots: [Slot],
  sketched: [Outline],
  sizes: [Extent],
  axis: Axis,
  blade: Int,
) -> Bool {
  slots.size == sketched.size and every at, slot in slots {
    is_at_rest(at, slots, sketched, sizes, axis, blade)
      and if slot.stopped_by is some(other) {
        follows(sketched[other].rect, sketched[at].rect, axis)
      }
  }
}

// Returns a slot for each outline. `collide` takes two positions in `sketched`.
fn slide(
  sketched: [Outline],
  axis: Axis,
  sizes: [Extent],
  blade: Length,
  collide: pure fn(Size, Size) -> Bool,
) -> List<Slot> {
  claim result.size == sketched.size
  claim every at in 0..result.size { is_at_rest(at, result, sketched, sizes, axis, blade) }
  claim every at, slot in result {
    if slot.stopped_by is some(other) { collide(other, at) }
  }

  claim every a in 0..result.size {
    every b in 0..result.size {
      if a != b and collide(a, b) and collide(b, a) {
        result[a].end <= result[b].start or result[b].end <= result[a].start
      }
    }
  }

  order = in_order_along(sketched, axis)
  var slots = List.filled(sketched.size, Slot {})
  for done, at in order {
    invariant slots.size == sketched.size
    invariant every i in 0..done { is_at_rest(order[i], slots, sketched, sizes, axis, blade) }
    invariant every i in 0..done {
      if slots[order[i]].stopped_by is some(other) {
        collide(other, order[i]) and any k in 0..i { order[k] == other }
      }
    }

    invariant every i in 0..done {
      every k in 0..i {
        if collide(order[k], order[i]) { slots[order[k]].end <= slots[order[i]].start }
      }
    }

    var slot = Slot {}
    for passed, earlier in order[..done] {
      invariant slot.start >= 0
      invariant match slot.stopped_by {
        some(other) => (any k in 0..passed { order[k] == other })
          and collide(other, at)
          and slot.start == slots[other].end
        none => slot.start == 0
      }

      invariant every k in 0..passed {
        if collide(order[k], at) { slots[order[k]].end <= slot.start }
      }

      if slots[earlier].end > slot.start and collide(earlier, at) {
        slot = Slot { start: slots[earlier].end, stopped_by: earlier }
      }
    }

    slots[at] = Slot { ..slot, end: slot.start + sizes[sketched[at].part].along(axis) + blade }
  }

  slots
}

// Returns each position in `sketched` once, by where its outline starts.
fn in_order_along(sketched: [Outline], axis: Axis) -> List<Size> {
  claim result.size == sketched.size and every at in result { at < sketched.size }
  claim every at in 0..sketched.size {
    any i in 0..result.size { result[i] == at }
  }

  claim every later in 0..result.size {
    every earlier in 0..later {
      result[earlier] != result[later]
        and sketched[result[earlier]].rect.start(axis) <= sketched[result[later]].rect.start(axis)
    }
  }

  List.filled_by(sketched.size, at => Size(at)).sorted_by(at => sketched[at].rect.start(axis))
}

// Whether one would run into the other if it slid along the axis.
fn are_in_line(a: Rect, b: Rect, axis: Axis) -> Bool {
  side = axis.other()
  a.start(side) < b.end(side) and b.start(side) < a.end(side)
}

fn longest_row(
  sketched: [Outline],
  slots: [Slot],
  axis: Axis,
  blade: Length,
  sizes: ProofOnly<List<Extent>>,
) -> Row {
  proved require are_stacked(slots, sketched, sizes, axis, blade)
  claim result.axis == axis
  claim every slot in slots { slot.end <= result.length + blade }
  claim if is_numbered_in_order(sketched) { is_row_in(result, sketched, sizes, blade) }

  last = slots.find_max_by(slot => slot.end) else panic("a drawing has at least one part")
  var chain: List<Size> = [last], at = last
  while slots[at].stopped_by is some(other) {
    invariant chain.size > 0 and chain[chain.size - 1] == at
    invariant every link in chain { link < slots.size }
    invariant every i in 1..chain.size { slots[chain[i - 1]].stopped_by == chain[i] }
    invariant every i in 0..chain.size { slots[chain[i]].end >= slots[at].end }
    invariant every i in 0..chain.size {
      every k in 0..i { chain[k] != chain[i] }
    }

    invariant slots[last].end
      == slots[at].start + chain.sum(link => slots[link].end - slots[link].start)

    chain.push(other)
    at = other
  }

  parts = chain.reversed().map(link => sketched[link].part)
  prove if is_numbered_in_order(sketched) { parts == chain.reversed() }
  prove if is_numbered_in_order(sketched) {
    chain.sum(link => slots[link].end - slots[link].start)
      == chain.sum(part => room_for(part, sizes, axis, blade))
  }

  Row { axis, parts, length: slots[last].end - blade }
}
