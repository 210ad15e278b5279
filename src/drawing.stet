// Finds the straight lines through a drawing, which is a list of outlines that don't overlap.
import ./geometry { Axis, Extent, Rect, are_apart }
import ./job { Job, Part }
import ./layout { Layout, copies_in }

pub data Outline {
  part: Size,  // its position in the job's list of parts
  rect: Rect,
}

// Returns the parts' boxes, as they are in the sketch.
pub spec fn sketch_of(job: Job) -> [Outline] {
  claim result.size == job.parts.size and is_numbered_in_order(result)
  claim every at, outline in result { outline.rect == job.parts[at].box }

  range_list(0, job.parts.size).map(at => Outline { part: at, rect: job.parts[at].box })
}

pub spec fn is_numbered_in_order(outlines: [Outline]) -> Bool {
  every at, outline in outlines { outline.part == at }
}

pub spec fn copies_drawn(outlines: [Outline], job: Job, part: Part) -> Int {
  outlines.count(outline => job.parts.get(outline.part) == part)
}

// The layout has each of these outlines' parts once and no others, with the job's blade between
// them.
pub spec fn is_made_of(layout: Layout, outlines: [Outline], job: Job) -> Bool {
  layout.blade == job.blade
    and every part: Part { copies_in(layout, part) == copies_drawn(outlines, job, part) }
}

// Each outline is in just one of the groups.
pub spec fn share_out(groups: [List<Outline>], outlines: [Outline]) -> Bool {
  is_permutation(groups.flat_map(group => group), outlines)
}

pub proof fn groups_have_all_copies(groups: [List<Outline>], outlines: [Outline], job: Job) {
  require share_out(groups, outlines)
  claim every part: Part {
    groups.sum(group => copies_drawn(group, job, part)) == copies_drawn(outlines, job, part)
  } by {
    copies_in_groups(groups, job, part)
  }
}

proof fn copies_in_groups(groups: [List<Outline>], job: Job, part: Part) {
  claim groups.sum(group => copies_drawn(group, job, part))
    == copies_drawn(groups.flat_map(group => group), job, part)
}

// Moving outlines about doesn't change which parts they are.
pub spec fn have_same_parts(a: [Outline], b: [Outline]) -> Bool {
  a.size == b.size and every at, outline in a { outline.part == b[at].part }
}

pub proof fn same_parts_have_same_copies(a: [Outline], b: [Outline], job: Job) {
  require have_same_parts(a, b)
  claim every part: Part { copies_drawn(a, job, part) == copies_drawn(b, job, part) }
}

// Whether a straight line, at this position on the axis, has outlines on both sides and crosses
// none.
pub spec fn separates(outlines: [Outline], axis: Axis, line: Int) -> Bool {
  (any outline in outlines { outline.rect.end(axis) <= line })
    and (any outline in outlines { outline.rect.start(axis) >= line })
    and not (any outline in outlines { outline.rect.start(axis) < line < outline.rect.end(axis) })
}

// Each outline is that of a different one of the job's parts.
pub spec fn are_different_parts(outlines: [Outline], job: Job) -> Bool {
  (every outline in outlines { outline.part < job.parts.size }) and every i, a in outlines {
    every j, b in outlines { i == j or a.part != b.part }
  }
}

pub spec fn are_as_sketched(outlines: [Outline], job: Job) -> Bool {
  every outline in outlines { job.parts.get(outline.part)?.box == outline.rect }
}

pub spec fn none_overlap(outlines: [Outline]) -> Bool {
  every i, a in outlines {
    every j, b in outlines { i == j or are_apart(a.rect, b.rect) }
  }
}

// The group has some of these outlines, and none more than once.
pub spec fn is_among(group: [Outline], outlines: [Outline]) -> Bool {
  (every outline in group { outlines.has(outline) })
    and (has_repeats(outlines) or not has_repeats(group))
}

pub spec fn has_repeats(outlines: [Outline]) -> Bool {
  any i, a in outlines {
    any j, b in outlines { i != j and a == b }
  }
}

pub spec fn interlock(outlines: [Outline]) -> Bool {
  outlines.size >= 2 and every axis: Axis {
    every line: Int { not separates(outlines, axis, line) }
  }
}

pub proof fn it_takes_four_to_interlock(outlines: [Outline]) {
  require interlock(outlines), none_overlap(outlines)
  claim outlines.size >= 4

  prove every outline in outlines {
    not separates(outlines, :across, outline.rect.right)
      and not separates(outlines, :down, outline.rect.bottom)
  }
}

// Each strip ends before any later one starts.
pub spec fn are_in_order(groups: [List<Outline>], axis: Axis) -> Bool {
  every later in 0..groups.size {
    every earlier in 0..later {
      every a in groups[earlier] {
        every b in groups[later] { a.rect.end(axis) <= b.rect.start(axis) }
      }
    }
  }
}

// Divides a drawing at every line that separates it on this axis, and returns the strips in order.
pub fn strips(outlines: [Outline], axis: Axis) -> List<List<Outline>> {
  claim share_out(result, outlines)
  claim every strip in result { strip.size > 0 and is_among(strip, outlines) }
  claim are_in_order(result, axis)
  claim if result.size < 2 {
    every line: Int { not separates(outlines, axis, line) }
  }

  sorted = outlines.sorted_by(outline => outline.rect.start(axis))
  [first, ..] = sorted else return []
  var found = List<List<Outline>>(), strip_start = 0, reach = first.rect.end(axis)
  for at, outline in sorted {
    invariant strip_start <= at and found.flat_map(strip => strip) == sorted[..strip_start]
    invariant at == 0 or strip_start < at
    invariant if at == 0 { found.is_empty() and reach == first.rect.end(axis) }
    invariant every i in 0..at { sorted[i].rect.end(axis) <= reach }

    invariant if found.is_empty() {
      every line: Int {
        if line < reach { not separates(outlines, axis, line) }
      }
    }

    if outline.rect.start(axis) >= reach {
      found.push(sorted[strip_start..at])
      strip_start = at
    }

    reach = max(reach, outline.rect.end(axis))
  }

  found.push(sorted[strip_start..])
  found
}

// How far a box's edge may be drawn from its place. A row is as tall as two columns are wide.
const margin = Extent { width: 2, height: 1 }

// Shrinks each outline by that margin, or by a quarter from each side if that's less. The result is
// measured in quarters of a character.
pub fn without_margins(outlines: [Outline]) -> List<Outline> {
  claim have_same_parts(result, outlines)

  outlines.map(outline => {
    box = outline.rect
    across = min(4 * margin.width, box.size().width)
    down = min(4 * margin.height, box.size().height)
    rect = Rect {
      left: 4 * box.left + across,
      top: 4 * box.top + down,
      right: 4 * box.right - across,
      bottom: 4 * box.bottom - down,
    }

    Outline { ..outline, rect }
  })
}
