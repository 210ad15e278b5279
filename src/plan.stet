// The cuts in one board, and the pieces that they leave. Other modules choose the cuts, but can
// only change a plan by the methods here, each of which keeps Plan's claims true.
import ./cut { Cut, divides_the_piece }
import ./geometry { Extent, Length, Rect, are_apart, area_of, is_inside }
import ./job { Need, Part }
import ./label { Label }
import ./layout { Layout }

pub type Contents =
  | drawn(Frozen<Layout>)
  | listed(Frozen<Need>)  // one copy, which is the whole piece

// A piece of plywood, and the parts that are to come out of it. A leftover has none.
pub data Piece { rect: Rect, contents: Contents? }

// Returns the drawn part that this piece is, if it needs no more cuts.
pub fn Piece.part(self) -> Part? {
  some(:drawn(layout)) = @contents else return none
  if layout.shape is :single(part) and layout.size == @rect.size() { part } else { none }
}

// Returns the label of a finished part, whether it was drawn or listed.
pub fn Piece.label(self) -> Label? {
  claim match @contents {
    some(:listed(need)) => result == need.label
    _ if @part() is some(part) => result == part.label
    else => result is none
  }

  if @contents is some(:listed(need)) { need.label } else { @part()?.label }
}

pub fn Piece.is_listed(self) -> Bool { @contents is some(:listed(_)) }

pub fn Piece.is_leftover(self) -> Bool { @contents is none }

pub type Plan {
  pub readonly whole: Rect,  // the board before any cut
  pub readonly blade: Length,
  pub readonly cuts: List<Cut>,      // in the order that they're made
  pub readonly pieces: List<Piece>,  // all the wood that there is after those cuts
}
  // The pieces and the sawdust add up to the board.
  claim @pieces.sum(piece => area_of(piece.rect)) + @cuts.sum(cut => area_of(cut.kerf()))
    == area_of(@whole)
  // Each cut is made in the board or in a piece that an earlier cut left, while it's still whole.
  claim every at, cut in @cuts {
    cut.piece == @whole or any earlier in 0..at { leaves(@cuts[earlier], cut.piece) }
  }
  claim every at, cut in @cuts {
    every earlier in 0..at { are_apart(cut.piece, @cuts[earlier].kerf()) }
  }

  // Wood that overlaps a piece that was cut earlier came out of that piece.
  claim every at, cut in @cuts {
    every earlier in 0..at { is_inside_or_apart(cut.piece, @cuts[earlier].piece) }
  }
  claim every piece in @pieces {
    every cut in @cuts { is_inside_or_apart(piece.rect, cut.piece) }
  }

  // No cut has passed through any of the pieces.
  claim every piece in @pieces {
    every cut in @cuts { are_apart(piece.rect, cut.kerf()) }
  }
  // No wood is used twice, or comes from outside the board.
  claim every i, a in @pieces {
    every j, b in @pieces { i == j or are_apart(a.rect, b.rect) }
  }
  claim every piece in @pieces { is_inside(piece.rect, @whole) }
  claim every piece in @pieces {
    piece.rect == @whole or any at in 0..@cuts.size { leaves(@cuts[at], piece.rect) }
  }
  claim every cut in @cuts { cut.blade == @blade }
  claim every piece in @pieces { has_room(piece, @blade) }

pub spec fn leaves(cut: Cut, rect: Rect) -> Bool { cut.near() == rect or cut.far() == rect }

pub spec fn is_inside_or_apart(inner: Rect, outer: Rect) -> Bool {
  is_inside(inner, outer) or are_apart(inner, outer)
}

pub spec fn has_room(piece: Piece, blade: Int) -> Bool {
  some(:drawn(layout)) = piece.contents else return true
  layout.blade == blade
    and layout.size.width <= piece.rect.right - piece.rect.left
    and layout.size.height <= piece.rect.bottom - piece.rect.top
}

pub spec fn is_drawn(piece: Piece) -> Bool { piece.contents is some(:drawn(_)) }

// Both plans have the same drawn parts, in the same places.
pub spec fn have_same_drawn_parts(a: Plan, b: Plan) -> Bool {
  (every piece in a.pieces {
    if is_drawn(piece) { b.pieces.has(piece) }
  })
    and every piece in b.pieces {
      if is_drawn(piece) { a.pieces.has(piece) }
    }
}

pub fn Plan.uncut(wood: Extent, blade: Length, take contents: Contents? = none) -> Plan {
  proved require if contents is some(:drawn(layout)) {
    layout.blade == blade and layout.size.fits_in(wood)
  }

  rect = Rect.at(0, 0, wood)
  Plan { whole: rect, blade, cuts: [], pieces: [Piece { rect, contents }] }
}

// Takes the contents of each side of the blade, and returns the position of the piece at the fence.
pub fn Plan.make_cut(
  edit self,
  index: Size,
  cut: Cut,
  take near: Contents?,
  take far: Contents?,
) -> Size {
  proved require index < @pieces.size and cut.piece == @pieces[index].rect and cut.blade == @blade
  proved require has_room(Piece { rect: cut.near(), contents: near }, @blade)
  proved require if cut.far() is some(rect) { has_room(Piece { rect, contents: far }, @blade) }

  proof divides_the_piece(cut)
  @cuts.push(cut)

  // The far piece keeps its place in line, so a board is all in strips before any strip is cut up.
  at_fence = Piece { rect: cut.near(), contents: near }
  if cut.far() is some(rect) {
    @pieces[index] = Piece { rect, contents: far }
    @pieces.push(at_fence)
    @pieces.size - 1
  } else {
    @pieces[index] = at_fence
    index
  }
}

// Makes a leftover a copy of a listed part. It goes last, which keeps those in the order placed.
pub fn Plan.mark_listed(edit self, leftover: Size, take need: Frozen<Need>) {
  proved require leftover < @pieces.size and @pieces[leftover].is_leftover()

  piece = @pieces.remove(leftover)
  @pieces.push(Piece { rect: piece.rect, contents: :listed(need) })
}

pub spec fn is_made_before(at: Int, rect: Rect, plan: Plan) -> Bool {
  rect == plan.whole or any earlier, cut in plan.cuts { earlier < at and leaves(cut, rect) }
}

pub fn Plan.bring_forward(edit self, from: Size, to: Size) {
  proved require to <= from < @cuts.size and is_made_before(to, @cuts[from].piece, self)
  claim @cuts.size == old @cuts.size
  claim every at in 0..to { @cuts[at] == (old @cuts)[at] }

  // The cuts that it overtakes are all in other wood.
  prove every at in to..from { are_apart(@cuts[at].piece, @cuts[from].piece) }

  move_earlier(edit @cuts, from, to)
  prove every at, moved in old @cuts {
    @cuts[if at == from { to } else if to <= at < from { at + 1 } else { at }] == moved
  }
}

// This shifts only the cuts in between. Removing and inserting would shift all the later ones too.
fn move_earlier(edit cuts: List<Cut>, from: Size, to: Size) {
  proved require to <= from < cuts.size
  claim cuts.size == (old cuts).size and is_permutation(cuts, old cuts)
  claim every at, cut in cuts {
    cut == (old cuts)[if at == to { from } else if to < at <= from { at - 1 } else { at }]
  }

  cuts[to..=from].rotate_right(1)
}

pub fn Plan.leftovers(self) -> List<Rect> {
  claim result.size == @pieces.count(piece => piece.contents is none)

  @pieces.filter(piece => piece.is_leftover()).map(piece => piece.rect)
}
