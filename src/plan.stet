// Saws a layout out of a sheet, one cut at a time. Plan's claims hold after every cut.
import ./cut { Cut, divides_the_piece }
import ./geometry { Axis, Extent, Rect, are_apart, area_of, is_inside, measures }
import ./job { Length, Part, labeled_area }
import ./layout { Layout, copies_in }

// A piece of plywood, and the parts that are to come out of it. A leftover has none.
pub data Piece { rect: Rect, contents: Frozen<Layout>? }

// Returns the part that this piece is, if it needs no more cuts.
pub fn Piece.part(self) -> Part? {
  layout = try @contents
  if layout.shape is :single(part) and layout.size == @rect.size() { part } else { none }
}

pub fn Piece.is_leftover(self) -> Bool { @contents is none }

pub type Plan {
  pub readonly sheet: Rect,
  pub readonly blade: Length,
  pub readonly cuts: List<Cut>,      // in the order that they're made
  pub readonly pieces: List<Piece>,  // all the wood that there is after those cuts
}
  // The pieces and the sawdust add up to the sheet.
  claim @pieces.sum(piece => area_of(piece.rect)) + @cuts.sum(cut => area_of(cut.kerf()))
    == area_of(@sheet)
  // Each cut is made in the sheet or in a piece that an earlier cut left, while it's still whole.
  claim every at, cut in @cuts {
    cut.piece == @sheet or any earlier in 0..at { leaves(@cuts[earlier], cut.piece) }
  }
  claim every at, cut in @cuts {
    every earlier in 0..at { are_apart(cut.piece, @cuts[earlier].kerf()) }
  }

  // No cut has passed through any of the pieces.
  claim every piece in @pieces {
    every cut in @cuts { are_apart(piece.rect, cut.kerf()) }
  }
  // No wood is used twice, or comes from outside the sheet.
  claim every i, a in @pieces {
    every j, b in @pieces { i == j or are_apart(a.rect, b.rect) }
  }
  claim every piece in @pieces { is_inside(piece.rect, @sheet) }
  claim every piece in @pieces {
    piece.rect == @sheet or any at in 0..@cuts.size { leaves(@cuts[at], piece.rect) }
  }
  claim every cut in @cuts { cut.blade == @blade }
  claim every piece in @pieces { has_room(piece, @blade) }

pub spec fn leaves(cut: Cut, rect: Rect) -> Bool { cut.near() == rect or cut.far() == rect }

pub spec fn has_room(piece: Piece, blade: Int) -> Bool {
  layout = piece.contents else return true
  layout.blade == blade
    and layout.size.width <= piece.rect.right - piece.rect.left
    and layout.size.height <= piece.rect.bottom - piece.rect.top
}

// Counts the times that a part is in the plan, whether or not it has been cut free yet.
pub spec fn copies_planned(plan: Plan, part: Part) -> Int {
  plan.pieces.sum(piece => if piece.contents is some(layout) {
    copies_in(layout.value, part)
  } else {
    0
  })
}

pub proof fn finished_parts_are_planned(plan: Plan) {
  claim every piece in plan.pieces {
    if piece.part() is some(part) { copies_planned(plan, part) > 0 }
  }
}

pub fn saw(sheet: Extent, layout: Frozen<Layout>) -> Plan {
  proved require layout.size.fits_in(sheet)
  claim measures(result.sheet, sheet.width, sheet.height) and result.blade == layout.blade
  claim every piece in result.pieces { piece.is_leftover() or piece.part() is not none }
  claim every part: Part {
    copies_planned(result, part) == copies_in(layout.value, part)
  }

  whole = Piece { rect: Rect.at(0, 0, sheet), contents: layout }
  var plan = Plan { sheet: whole.rect, blade: layout.blade, cuts: [], pieces: [whole] }
  while plan.next_piece() is some(index) { plan.cut_piece(index) }

  plan
}

// A cut to make, and the parts that end up on each side of the blade.
data Step { axis: Axis, near: Frozen<Layout>, far: Frozen<Layout>? }

fn Step.fence(self) -> Int { @near.size.along(@axis) }

// Returns none for a finished part or a leftover.
fn Piece.next_step(self) -> Step? {
  layout = try @contents
  room = @rect.size()

  // Waste beside a row of parts comes off first, in one piece. Waste at its end can wait.
  if layout.shape is :pair(axis, first, second)
      and layout.size.along(axis.other()) == room.along(axis.other()) {
    return Step { axis, near: first, far: second }
  }

  Step { axis: try trim_axis(room, layout.size, layout.blade), near: layout, far: none }
}

// Returns which way to trim `room` first, so as to leave the larger leftover.
fn trim_axis(room: Extent, wanted: Extent, blade: Length) -> Axis? {
  if room == wanted { return none }
  if room.width == wanted.width { return :down }
  if room.height == wanted.height { return :across }

  area_beside = (room.width - wanted.width - blade) * room.height
  area_below = (room.height - wanted.height - blade) * room.width
  if area_beside > area_below { :across } else { :down }
}

// Chooses a piece that can be cut without moving the fence, or else the first unfinished one.
fn Plan.next_piece(self) -> Size? {
  fence = @cuts.last()?.fence
  @pieces.find_where(piece => piece.next_step() is some(step) and step.fence() == fence)
    else @pieces.find_where(piece => piece.next_step() is not none)
}

fn Plan.cut_piece(edit self, index: Size) {
  claim every part: Part { copies_planned(self, part) == copies_planned(old self, part) }

  piece = @pieces[index]
  step = piece.next_step() else panic("only an unfinished piece is cut")
  cut = Cut { piece: piece.rect, axis: step.axis, fence: step.fence(), blade: @blade }
  proof divides_the_piece(cut)

  // The far piece keeps its place in line, so a sheet is all in strips before any strip is cut up.
  near = Piece { rect: cut.near(), contents: step.near }
  if cut.far() is some(rect) {
    @pieces[index] = Piece { rect, contents: step.far }
    @pieces.push(near)
  } else {
    @pieces[index] = near
  }

  @cuts.push(cut)
}

pub fn Plan.leftovers(self) -> List<Rect> {
  claim result.size == @pieces.count(piece => piece.contents is none)

  @pieces.filter(piece => piece.is_leftover()).map(piece => piece.rect)
}

pub spec fn area_for_parts(plan: Plan) -> Int {
  plan.pieces.sum(piece => if piece.contents is none { 0 } else { area_of(piece.rect) })
}

pub spec fn area_left_over(plan: Plan) -> Int {
  plan.pieces.sum(piece => if piece.contents is none { area_of(piece.rect) } else { 0 })
}

pub spec fn area_of_sawdust(plan: Plan) -> Int { plan.cuts.sum(cut => area_of(cut.kerf())) }

// Once the sawing is done, the wood that isn't left over has just the area of the labels.
pub proof fn parts_have_their_labeled_area(plan: Plan, wanted: [Part]) {
  require every piece in plan.pieces { piece.is_leftover() or piece.part() is not none }
  require every part: Part { copies_planned(plan, part) == wanted.count_of(part) }
  claim area_for_parts(plan) == wanted.sum(labeled_area)

  finished = plan.pieces.filter_map(piece => piece.part())
  prove every part: Part { finished.count_of(part) == copies_planned(plan, part) } by {
    copies_of_finished(plan.pieces, part)
  }

  prove is_permutation(finished, wanted)
  area_of_finished(plan.pieces)
}

proof fn copies_of_finished(pieces: [Piece], part: Part) {
  require every piece in pieces { piece.is_leftover() or piece.part() is not none }
  claim pieces.filter_map(piece => piece.part()).count_of(part)
    == pieces.sum(piece => if piece.contents is some(layout) {
      copies_in(layout.value, part)
    } else {
      0
    })

  if pieces.size > 0 { copies_of_finished(pieces[..pieces.size - 1], part) }
}

proof fn area_of_finished(pieces: [Piece]) {
  require every piece in pieces { piece.is_leftover() or piece.part() is not none }
  claim pieces.filter_map(piece => piece.part()).sum(labeled_area)
    == pieces.sum(piece => if piece.contents is none { 0 } else { area_of(piece.rect) })

  if pieces.last() is some(last) { area_of_finished(pieces[..pieces.size - 1]) }
}

// In square millimeters.
pub data Areas { parts: Int, leftovers: Int, sawdust: Int }

pub fn Plan.areas(self) -> Areas {
  claim result.parts + result.leftovers + result.sawdust == area_of(@sheet)
  claim result.parts == area_for_parts(self)
  claim result.leftovers == area_left_over(self)
  claim result.sawdust == area_of_sawdust(self)

  Areas {
    parts: @pieces.sum(piece => if piece.is_leftover() { 0 } else { piece.rect.size().area() }),
    leftovers: @pieces.sum(piece => if piece.is_leftover() { piece.rect.size().area() } else { 0 }),
    sawdust: @cuts.sum(cut => cut.kerf().size().area()),
  }
}
