// One pass of the saw through one piece.
import ./geometry { Axis, Extent, Length, Rect, are_apart, area_of, is_inside }

// `fence` is the distance from the fence to the near side of the blade, measured along `axis`. So
// for `:across` the piece's left edge is against the fence, and for `:down` its top edge is.
pub data Cut { piece: Rect, axis: Axis, fence: Size, blade: Size }
  where 0 < fence < piece.end(axis) - piece.start(axis), blade > 0

// Returns the piece between the fence and the blade.
pub fn Cut.near(self) -> Rect { @piece.band(@axis, @piece.start(@axis), @blade_start()) }

// Returns the wood that becomes sawdust. It's narrower than the blade only if the blade hangs over
// the piece's far edge.
pub fn Cut.kerf(self) -> Rect {
  @piece.band(@axis, @blade_start(), min(@blade_end(), @piece.end(@axis)))
}

// Returns the piece beyond the blade, if any wood is left there.
pub fn Cut.far(self) -> Rect? {
  if @blade_end() >= @piece.end(@axis) { return none }
  @piece.band(@axis, @blade_end(), @piece.end(@axis))
}

fn Cut.blade_start(self) -> Int { @piece.start(@axis) + @fence }

fn Cut.blade_end(self) -> Int { @blade_start() + @blade }

// Returns which way to trim `room` first, so as to leave the larger leftover.
pub fn trim_axis(room: Extent, wanted: Extent, blade: Length) -> Axis? {
  if room == wanted { return none }
  if room.width == wanted.width { return :down }
  if room.height == wanted.height { return :across }

  area_beside = (room.width - wanted.width - blade) * room.height
  area_below = (room.height - wanted.height - blade) * room.width
  if area_beside > area_below { :across } else { :down }
}

pub proof fn goes_from_edge_to_edge(cut: Cut) {
  claim match cut.axis {
    :across => cut.kerf().top == cut.piece.top and cut.kerf().bottom == cut.piece.bottom
    :down => cut.kerf().left == cut.piece.left and cut.kerf().right == cut.piece.right
  }
}

pub proof fn uses_up_the_blade(cut: Cut) {
  claim cut.near().size().along(cut.axis) == cut.fence
  claim match cut.far() {
    some(far) => far.start(cut.axis) - cut.near().end(cut.axis) == cut.blade
      and cut.kerf().size().along(cut.axis) == cut.blade
    none => cut.piece.size().along(cut.axis) - cut.fence <= cut.blade
  }
}

pub proof fn divides_the_piece(cut: Cut) {
  claim is_inside(cut.near(), cut.piece) and is_inside(cut.kerf(), cut.piece)
  claim are_apart(cut.near(), cut.kerf())
  claim match cut.far() {
    some(far) => is_inside(far, cut.piece)
      and are_apart(far, cut.near())
      and are_apart(far, cut.kerf())
      and area_of(cut.near()) + area_of(cut.kerf()) + area_of(far) == area_of(cut.piece)
    none => area_of(cut.near()) + area_of(cut.kerf()) == area_of(cut.piece)
  }
}
