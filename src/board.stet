// A board, and where on it a listed part goes. A board is a sheet or an offcut. In the code, a
// sheet is always a whole new one, though the printed plan calls any uncut board "sheet".
import ./cut_order { group_cuts }
import ./geometry { Axis, Extent, Length, measures }
import ./job { Need, Plywood }
import ./label { Label }
import ./listed { copies_listed, cut_out }
import ./plan { Plan, have_same_drawn_parts }

pub type Source = sheet(number: Int) | offcut(line: Int, is_turned: Bool)

// Returns the number of an offcut's `have` line.
pub fn Source.line(self) -> Int? {
  if self is :offcut(line, _) { line } else { none }
}

pub type Board {
  pub readonly source: Source,
  pub readonly wood: Plywood,
  pub readonly plan: Plan,
  pub readonly drawn_cuts: Size,  // how many of the plan's cuts are for the drawn parts
}
  claim measures(@plan.whole, @wood.size.width, @wood.size.height)
  claim @drawn_cuts <= @plan.cuts.size
  // Each listed part has the size on its label, and the board's grain runs the way that it's
  // marked.
  claim every piece in @plan.pieces {
    if piece.contents is some(:listed(need)) {
      lies_right(
        need.label,
        piece.rect.right - piece.rect.left,
        piece.rect.bottom - piece.rect.top,
        @wood.grain,
      )
    }
  }

pub spec fn lies_right(part: Label, width: Int, height: Int, grain: Axis?) -> Bool {
  (first, second) = (part.size.width, part.size.height)
  ((width == first and height == second) or (width == second and height == first))
    and match (part.grain, grain) {
      (none, _) => true
      (some(_), none) => false
      (some(mark), some(:across)) => width == part.size.along(mark)
      (some(mark), some(:down)) => height == part.size.along(mark)
    }
}

// The part fits one way round or the other, with its grain right.
pub spec fn could_come_from(part: Label, wood: Extent, grain: Axis?) -> Bool {
  (first, second) = (part.size.width, part.size.height)
  (width, height) = (wood.width, wood.height)
  (first <= width and second <= height and lies_right(part, first, second, grain))
    or (second <= width and first <= height and lies_right(part, second, first, grain))
}

pub spec fn has_room_for(board: Board, part: Label) -> Bool {
  any piece in board.plan.pieces {
    piece.contents is none and could_come_from(part, piece.rect.size(), board.wood.grain)
  }
}

// It's the same board, with the same drawn parts and the same cuts to free them.
pub spec fn continues(later: Board, earlier: Board) -> Bool {
  later.source == earlier.source
    and later.wood == earlier.wood
    and later.plan.blade == earlier.plan.blade
    and later.drawn_cuts == earlier.drawn_cuts
    and have_same_drawn_parts(later.plan, earlier.plan)
    and every at in 0..earlier.drawn_cuts { later.plan.cuts.get(at) == earlier.plan.cuts.get(at) }
}

pub fn Board.new(source: Source, wood: Plywood, take drawn: Plan) -> Board {
  proved require measures(drawn.whole, wood.size.width, wood.size.height)
  proved require every piece in drawn.pieces { not piece.is_listed() }

  Board { source, wood, drawn_cuts: drawn.cuts.size, plan: drawn }
}

pub fn Board.uncut(source: Source, wood: Plywood, blade: Length) -> Board {
  Board(source, wood, Plan.uncut(wood.size, blade))
}

pub fn Board.is_used(self) -> Bool {
  claim result == any piece in @plan.pieces { piece.contents is not none }

  @plan.pieces.any(piece => not piece.is_leftover())
}

// Cuts out one copy. Returns false if no leftover holds it.
pub fn Board.place(edit self, need: Frozen<Need>) -> Bool {
  claim result == has_room_for(old self, need.label)
  claim continues(self, old self)
  claim every other: Need {
    copies_listed(@plan, other)
      == copies_listed(old @plan, other) + Int(result and other == need.value)
  }

  claim every part: Label {
    if has_room_for(self, part) { has_room_for(old self, part) }
  }

  spot = @best_spot(need.label) else return false
  cut_out(edit @plan, spot.leftover, spot.size, need)
  true
}

pub fn Board.group_cuts(edit self) {
  claim continues(self, old self) and identical(@plan.pieces, (old @plan).pieces)

  group_cuts(edit @plan, @drawn_cuts)
}

// A leftover's position among the plan's pieces, and the size of a part as it lies there.
data Spot { leftover: Size, size: Extent }

spec fn is_spot_for(spot: Spot, part: Label, board: Board) -> Bool {
  piece = board.plan.pieces.get(spot.leftover) else return false
  piece.contents is none
    and spot.size.fits_in(piece.rect.size())
    and lies_right(part, spot.size.width, spot.size.height, board.wood.grain)
}

// Chooses the leftover of least area that holds the part, then the topmost, then the leftmost.
fn Board.best_spot(self, part: Label) -> Spot? {
  claim (result is not none) == has_room_for(self, part)
  claim if result is some(spot) { is_spot_for(spot, part, self) }

  var spots = List<Spot>()
  for at, piece in @plan.pieces {
    invariant every spot in spots { is_spot_for(spot, part, self) }

    if piece.is_leftover() and size_as_laid(part, piece.rect.size(), @wood.grain) is some(size) {
      spots.push(Spot { leftover: at, size })
    }
  }

  spots.min_by(spot => {
    rect = @plan.pieces[spot.leftover].rect
    (rect.size().area(), rect.top, rect.left)
  })
}

// Returns none if the part can't be cut from wood of this size and grain.
fn size_as_laid(part: Label, room: Extent, grain: Axis?) -> Extent? {
  is_turned = if part.grain is some(mark) { mark != try grain } else { not part.size.fits_in(room) }
  size = if is_turned { part.size.turned() } else { part.size }
  if size.fits_in(room) { size } else { none }
}
