// Parts packed together in a way that edge-to-edge cuts can take apart.
import ./geometry { Axis, Extent, Length }
import ./job { Part, may_lie_as }

// In a pair, `first` is to the left of `second` or above it. A search builds many layouts from the
// same smaller ones, so those are shared.
pub type Shape = single(Part) | pair(axis: Axis, first: Frozen<Layout>, second: Frozen<Layout>)

pub type Layout {
  pub readonly shape: Shape,
  pub readonly size: Extent,  // of the smallest piece that it can be cut from
  pub readonly blade: Length,
}
  claim match @shape {
    :single(part) => may_lie_as(part, @size.width, @size.height)
    :pair(axis, first, second) => first.blade == @blade
      and second.blade == @blade
      and @size.along(axis) == first.size.along(axis) + @blade + second.size.along(axis)
      and @size.along(axis.other())
        == max(first.size.along(axis.other()), second.size.along(axis.other()))
  }

// `size` is the part's size as it lies on the board.
pub fn Layout.single(take part: Part, size: Extent, blade: Length) -> Frozen<Layout> {
  proved require may_lie_as(part, size.width, size.height)

  Frozen.of(Layout { shape: :single(part), size, blade })
}

pub fn Layout.pair(
  axis: Axis,
  take first: Frozen<Layout>,
  take second: Frozen<Layout>,
) -> Frozen<Layout> {
  require first.blade == second.blade

  size = pair_size(axis, first.value, second.value)
  blade = first.blade
  Frozen.of(Layout { shape: :pair(axis, first, second), size, blade })
}

// Returns the room that two layouts need, with a cut between them.
pub fn pair_size(axis: Axis, first: Layout, second: Layout) -> Extent {
  (a, b) = (first.size, second.size)
  match axis {
    :across => Extent { width: a.width + first.blade + b.width, height: max(a.height, b.height) }
    :down => Extent { width: max(a.width, b.width), height: a.height + first.blade + b.height }
  }
}

pub spec fn copies_in(layout: Layout, wanted: Part) -> Int {
  claim result >= 0

  match layout.shape {
    :single(part) => if part == wanted { 1 } else { 0 }
    :pair(_, first, second) => copies_in(first.value, wanted) + copies_in(second.value, wanted)
  }
}
