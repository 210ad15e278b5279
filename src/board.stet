// One sheet or offcut, and where on it a listed part goes.
import ./geometry { Axis, Extent, measures }
import ./job { Length, Need, Sheet }
import ./label { Label }
import ./plan { Plan }

pub type Source = sheet(number: Int) | offcut(line: Int)

pub type Board {
  pub readonly source: Source,
  pub readonly sheet: Sheet,
  pub readonly plan: Plan,
  drawn_cuts: Size,  // how many of the plan's cuts are for the drawn parts
}
  claim measures(@plan.sheet, @sheet.size.width, @sheet.size.height)

pub fn Board.new(source: Source, sheet: Sheet, take drawn: Plan) -> Board {
  proved require measures(drawn.sheet, sheet.size.width, sheet.size.height)

  Board { source, sheet, drawn_cuts: drawn.cuts.size, plan: drawn }
}

pub fn Board.uncut(source: Source, sheet: Sheet, blade: Length) -> Board {
  Board(source, sheet, Plan.uncut(sheet.size, blade))
}

pub fn Board.is_used(self) -> Bool { @plan.pieces.any(piece => not piece.is_leftover()) }

// Cuts out one copy. Returns false if no leftover holds it.
pub fn Board.place(edit self, need: Frozen<Need>) -> Bool {
  spot = @best_spot(need.label) else return false
  @plan.cut_out(spot.leftover, spot.size, need)
  true
}

pub fn Board.group_cuts(edit self) { @plan.group_cuts(@drawn_cuts) }

// A leftover's position among the plan's pieces, and the size of a part as it lies there.
data Spot { leftover: Size, size: Extent }

// Chooses the leftover of least area that holds the part, then the topmost, then the leftmost.
fn Board.best_spot(self, part: Label) -> Spot? {
  var spots = List<Spot>()
  for at, piece in @plan.pieces {
    if piece.is_leftover() and size_as_laid(part, piece.rect.size(), @sheet.grain) is some(size) {
      spots.push(Spot { leftover: at, size })
    }
  }

  spots.min_by(spot => {
    rect = @plan.pieces[spot.leftover].rect
    (rect.size().area(), rect.top, rect.left)
  })
}

// Returns none if the part can't be cut from wood of this size and grain.
fn size_as_laid(part: Label, room: Extent, grain: Axis?) -> Extent? {
  is_turned = if part.grain is some(mark) { mark != try grain } else { not part.size.fits_in(room) }
  size = if is_turned { part.size.turned() } else { part.size }
  if size.fits_in(room) { size } else { none }
}
