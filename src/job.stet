// What a sketch asks for.
import ./geometry { Axis, Extent, Length, Rect }
import ./label { Label }

// The size and grain of a sheet or an offcut.
pub data Plywood { size: Extent, grain: Axis? = none }

// Returns the axis on which the fence is set for a rip. That's a cut along the grain, or along the
// longer side of a board that has none.
pub fn Plywood.rip_axis(self) -> Axis {
  longer: Axis = if @size.width >= @size.height { :across } else { :down }
  (@grain else longer).other()
}

// A quarter turn takes the grain with it.
pub fn Plywood.turned(self) -> Plywood {
  Plywood { size: @size.turned(), grain: @grain.map(axis => axis.other()) }
}

// A part that's drawn. `box` is where it is in the sketch.
pub data Part { label: Label, box: Rect }

pub type Quantity = Int where 1 <= it <= 999

// A part that's listed on a `need` line.
pub data Need { count: Quantity, label: Label, line: Int }

// A board that's listed on a `have` line.
pub data Offcut { wood: Plywood, line: Int }

pub data Job {
  sheet: Plywood,  // a whole new one
  blade: Length,
  parts: List<Part>,  // those that are drawn
  drawing: Extent?,   // the size of the whole drawing, from line to line like a box
  needs: List<Need> = [],
  offcuts: List<Offcut> = [],
} where parts.size + needs.size > 0, parts.is_empty() or drawing is not none

pub fn Job.has_a_marked_part(self) -> Bool {
  @parts.any(part => part.label.grain is not none)
    or @needs.any(need => need.label.grain is not none)
}

// Returns the positions of the parts that match.
pub fn Job.find_parts(self, matches: pure fn(Part) -> Bool) -> List<Size> {
  claim result.is_empty() == not @parts.any(matches)
  claim every at in result { at < @parts.size }
  claim every at, part in @parts { result.has(at) == matches(part) }

  var found = List<Size>()
  for at, part in @parts {
    if matches(part) { found.push(at) }
  }

  found
}

// A drawn part that has a grain mark is never turned, and any other may lie either way round.
pub spec fn may_lie_as(part: Part, width: Int, height: Int) -> Bool {
  size = part.label.size
  (width == size.width and height == size.height)
    or (part.label.grain is none and width == size.height and height == size.width)
}

pub spec fn labeled_area(part: Part) -> Int { part.label.size.width * part.label.size.height }
