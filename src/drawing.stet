// Finds the straight lines through a drawing, which is a list of outlines that don't overlap.
import ./geometry { Axis, Rect }

pub data Outline {
  part: Size,  // its position in the job's list of parts
  rect: Rect,
}

// Whether a straight line, at this position on the axis, has outlines on both sides and crosses
// none.
pub spec fn separates(outlines: [Outline], axis: Axis, line: Int) -> Bool {
  (any outline in outlines { outline.rect.end(axis) <= line })
    and (any outline in outlines { outline.rect.start(axis) >= line })
    and not (any outline in outlines { outline.rect.start(axis) < line < outline.rect.end(axis) })
}

// Divides a drawing at every line that separates it on this axis, and returns the strips in order.
pub fn strips(outlines: [Outline], axis: Axis) -> List<List<Outline>> {
  claim if result.size < 2 {
    every line: Int { not separates(outlines, axis, line) }
  }

  sorted = outlines.sorted_by(outline => outline.rect.start(axis))
  [first, ..] = sorted else return []
  var found = List<List<Outline>>(), strip_start = 0, reach = first.rect.end(axis)
  for at, outline in sorted {
    invariant if found.is_empty() {
      every line: Int {
        if line < reach { not separates(outlines, axis, line) }
      }
    }

    if outline.rect.start(axis) >= reach {
      found.push(sorted[strip_start..at])
      strip_start = at
    }

    reach = max(reach, outline.rect.end(axis))
  }

  found.push(sorted[strip_start..])
  found
}
