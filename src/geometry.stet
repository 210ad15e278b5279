// Rectangles, measured from the top left corner. The unit is a millimeter on the wood, and a
// character in the sketch.

// A length in millimeters. The limit keeps a board's areas within an Int.
pub type Length = Int where 1 <= it <= 1_000_000_000

pub type Axis = across | down

pub fn Axis.other(self) -> Axis {
  match self {
    :across => :down
    :down => :across
  }
}

pub data Extent { width: Int, height: Int } where width > 0, height > 0

pub Extent is Shown {
  fn text(self) -> Text { "{@width} x {@height}" }
}

pub fn Extent.along(self, axis: Axis) -> Int {
  match axis {
    :across => @width
    :down => @height
  }
}

pub fn Extent.area(self) -> Int { @width * @height }

pub fn Extent.turned(self) -> Extent { Extent { width: @height, height: @width } }

pub fn Extent.fits_in(self, room: Extent) -> Bool {
  @width <= room.width and @height <= room.height
}

// It includes its left and top edges, but not its right and bottom ones.
pub data Rect { left: Size, top: Size, right: Size, bottom: Size } where left < right, top < bottom

pub fn Rect.at(left: Size, top: Size, size: Extent) -> Rect {
  Rect { left, top, right: left + size.width, bottom: top + size.height }
}

pub fn Rect.size(self) -> Extent { Extent { width: @right - @left, height: @bottom - @top } }

pub fn Rect.start(self, axis: Axis) -> Size {
  match axis {
    :across => @left
    :down => @top
  }
}

pub fn Rect.end(self, axis: Axis) -> Size {
  match axis {
    :across => @right
    :down => @bottom
  }
}

// Returns the band from `start` to `end` on this axis, which goes from edge to edge on the other.
pub fn Rect.band(self, axis: Axis, start: Size, end: Size) -> Rect {
  require start < end

  match axis {
    :across => Rect { ..self, left: start, right: end }
    :down => Rect { ..self, top: start, bottom: end }
  }
}

pub fn Rect.holds(self, inner: Rect) -> Bool {
  @left <= inner.left and inner.right <= @right and @top <= inner.top and inner.bottom <= @bottom
}

// Returns the smallest rectangle that holds both.
pub fn Rect.union(self, other: Rect) -> Rect {
  Rect {
    left: min(@left, other.left),
    top: min(@top, other.top),
    right: max(@right, other.right),
    bottom: max(@bottom, other.bottom),
  }
}

// The claims use these terms, and the code doesn't, so that a slip can't change both.

pub spec fn area_of(rect: Rect) -> Int { (rect.right - rect.left) * (rect.bottom - rect.top) }

pub spec fn measures(rect: Rect, width: Int, height: Int) -> Bool {
  rect.right - rect.left == width and rect.bottom - rect.top == height
}

pub spec fn are_apart(a: Rect, b: Rect) -> Bool {
  a.right <= b.left or b.right <= a.left or a.bottom <= b.top or b.bottom <= a.top
}

pub spec fn is_inside(inner: Rect, outer: Rect) -> Bool {
  outer.left <= inner.left
    and inner.right <= outer.right
    and outer.top <= inner.top
    and inner.bottom <= outer.bottom
}
