// Checks the printed instructions from end to end. It draws sketches as text, and follows the
// instructions on a pretend saw that shares no code with the program. Each is sawn from the sheet,
// and then from an offcut.
import random
import ./cut { Cut }
import ./geometry { Axis, Rect }
import ./planner { plan_cuts }
import ./report { describe_plan }
import ./sketch { SketchError, read_sketch }

// Index 0 is across, and 1 is down.
pub type Pair = [Int; 2]

// `from` and `to` are the corners of its box, in characters.
data Panel { size: Pair, from: Pair, to: Pair }

const smallest_box: Pair = [12, 6]

// Saws a piece up at random, and draws each cut somewhere near its true place.
fn saw_at_random(piece: Panel, blade: Int, edit rng: random.Rng, edit panels: List<Panel>) {
  axis = rng.below(2)
  steps = (piece.to[axis] - piece.from[axis]) / smallest_box[axis]
  if steps < 2 or piece.size[axis] < 20 * steps {
    if panels.is_empty() or rng.chance(0.9) {
      var panel = piece
      for edit side in panel.size {
        side -= rng.choice([0, 0, 0, 1, blade, blade + 1]) else panic("there are choices")
      }

      panels.push(panel)
    }

    return
  }

  step = rng.between(1, steps - 1)
  var near = piece, far = piece
  near.size[axis] = piece.size[axis] * (100 * step + rng.between(-20, 20)) / (100 * steps)
  far.size[axis] = piece.size[axis] - near.size[axis] - blade
  near.to[axis] = piece.from[axis] + step * smallest_box[axis]
  far.from[axis] = near.to[axis]
  saw_at_random(near, blade, edit rng, edit panels)
  saw_at_random(far, blade, edit rng, edit panels)
}

table Grain     | mark: Str | heading: Str {
  left_to_right | "<->"     | ", grain left to right"
  top_to_bottom | "^v"      | ", grain top to bottom"
  plain         | ""        | ""
}

// A panel gets the sheet's grain mark if its box is the same way round as its label.
fn Panel.is_marked(self, grain: Grain) -> Bool {
  grain != :plain and (@size[0] > @size[1]) == (@to[0] - @from[0] > 2 * (@to[1] - @from[1]))
}

// If enough panels are left out, the rest can make a cross-grained sheet look the other way round.
fn needs_an_outline(sheet: Pair, grain: Grain, panels: [Panel]) -> Bool {
  if not panels.any(panel => panel.is_marked(grain)) { return false }
  on_screen: Pair = [span(panels, 0), 2 * span(panels, 1)]
  (along, across) = if grain == :left_to_right { (0, 1) } else { (1, 0) }
  4 * sheet[across] > 5 * sheet[along] and 4 * on_screen[along] > 5 * on_screen[across]
}

fn span(panels: [Panel], axis: Int) -> Int {
  edges = panels.flat_map(panel => [panel.from[axis], panel.to[axis]]).sorted()
  edges[edges.size - 1] - edges[0]
}

fn draw_box(edit rows: List<List<u8>>, from: Pair, to: Pair) {
  ([left, top], [right, bottom]) = (from, to)
  for x in left..=right {
    for y in [top, bottom] { rows[y][x] = '-' }
  }

  for y in top..=bottom {
    for x in [left, right] {
      rows[y][x] = if y == top or y == bottom { '+' } else { '|' }
    }
  }
}

fn draw(panels: [Panel], corner: Pair, grain: Grain, has_outline: Bool) -> Text {
  var rows = List.filled(corner[1] + 1, List.filled(corner[0] + 1, u8(' ')))
  if has_outline { draw_box(edit rows, [0, 0], corner) }
  for number, panel in panels {
    draw_box(edit rows, panel.from, panel.to)
    [left, top] = panel.from
    label: [Text; 3] = [
      "P{number}",
      "{panel.size[0]}x{panel.size[1]}",
      if panel.is_marked(grain) { grain.mark } else { "" },
    ]
    for line, text in label {
      for column, byte in text.bytes { rows[top + 1 + line][left + 1 + column] = byte }
    }
  }

  rows.map(row => row.utf8_lossy()).join("\n")
}

// Returns the cells of the printed table that has this first heading, or nothing if there's none.
pub fn table_rows(report: Str, heading: Str) -> List<List<Text>> {
  section = report.split_text("\n\n").first_where(text => text.starts_with(heading)) else return []
  section.lines()[1..]
    .map(line => line.split_text("  ").map(cell => "{cell.trim()}").filter(cell => cell != ""))
}

pub fn written(size: Pair) -> Text { "{size[0]} x {size[1]}" }

// `corner` is where its top left corner was on the sheet.
data Board { corner: Pair, size: Pair, is_leftover: Bool = false }

fn Board.area(self) -> Int { @size[0] * @size[1] }

// Returns the first four cells of its row in the table of parts or leftovers.
fn Board.listed_as(self, name: Str) -> List<Text> {
  [name, written(@size), "{@corner[0]}", "{@corner[1]}"]
}

data Workshop { blade: Int, rip_edge: Text, boards: Map<Text, Board>, sawdust: Int = 0 }

fn Workshop.new(sheet: Pair, grain: Grain, blade: Int) -> Workshop {
  rips_left_to_right = grain == :left_to_right or (grain == :plain and sheet[0] >= sheet[1])
  Workshop {
    blade,
    rip_edge: if rips_left_to_right { "top" } else { "left" },
    boards: Map.of_pairs([("sheet", Board { corner: [0, 0], size: sheet })]),
  }
}

fn Workshop.pick_up(edit self, name: Str) -> Board {
  @boards.swap_remove(name) else panic("there's no piece called {name}")
}

fn Workshop.put_down(edit self, description: Str, board: Board) {
  (name, remark) = description.cut_text(" ({written(board.size)})")
  expect remark is some("" | ", leftover") and not @boards.has(name)
  @boards[name] = Board { ..board, is_leftover: remark != "" }
}

fn Workshop.follow(edit self, instruction: [Text]) {
  [_, name, kind, setting, edge, at_fence, beyond] =
    instruction else panic("a cut has seven columns")
  expect edge is "left" | "top"
  expect kind == if edge == @rip_edge { "rip" } else { "crosscut" }
  axis = if edge == "left" { 0 } else { 1 }
  fence = setting.to_int() else panic("a fence setting is a number")
  board = @pick_up(name)
  expect 0 < fence < board.size[axis] and not board.is_leftover

  kerf = min(@blade, board.size[axis] - fence)
  @sawdust += kerf * board.size[1 - axis]
  var near = copy board, far = copy board
  near.size[axis] = fence
  far.size[axis] -= fence + @blade
  far.corner[axis] += fence + @blade
  @put_down(at_fence, near)
  if far.size[axis] > 0 {
    @put_down(beyond, far)
  } else {
    expect beyond == "nothing: {kerf} mm shaved off"
  }
}

// Checks that the workshop has every panel as it was drawn, and as the table of parts lists it.
fn Workshop.collect_parts(edit self, panels: [Panel], grain: Grain, report: Str) {
  var listed = List<(Pair, List<Text>)>()
  for number, panel in panels {
    // A part that fills the sheet is never named by a cut.
    board = @pick_up(if @boards.has("sheet") { "sheet" } else { "P{number}" })
    expect not board.is_leftover

    remark: Text = if panel.is_marked(grain) {
      expect board.size == panel.size
      "along {board.size[if grain == :left_to_right { 0 } else { 1 }]}"
    } else if board.size == panel.size {
      "not marked"
    } else {
      expect board.size == [panel.size[1], panel.size[0]]
      "not marked, turned to match its box"
    }

    listed.push((panel.from, board.listed_as("P{number}") + [remark]))
  }

  in_reading_order = listed.sorted_by(((from, _)) => (from[1], from[0]))
  expect table_rows(report, "Part") == in_reading_order.map(((_, row)) => row)
}

fn Workshop.collect_leftovers(edit self, report: Str) {
  var areas = List<Int>()
  for row in table_rows(report, "Leftover") {
    board = @pick_up(row[0])
    expect board.is_leftover and row == board.listed_as(row[0])
    areas.push(board.area())
  }

  expect areas.reversed().is_sorted()
}

fn draw_and_saw(size: Pair, grain: Grain, edit rng: random.Rng) {
  blade = rng.between(1, 6)
  corner: Pair = [max(size[0] / 20, smallest_box[0]), max(size[1] / 40, smallest_box[1])]
  var panels = List<Panel>()
  saw_at_random(Panel { size, from: [0, 0], to: corner }, blade, edit rng, edit panels)

  settings = "sheet {written(size)} {grain.mark}\nblade {blade}\n"
  has_outline = needs_an_outline(size, grain, panels)
  if has_outline {
    expect read_sketch(settings + draw(panels, corner, grain, false)) fails SketchError { .. }
  }

  sketch = settings + draw(panels, corner, grain, has_outline)
  on_sheet = plan_cuts(read_sketch(sketch).job)
  report = describe_plan(on_sheet)
  follow_plan(report, size, grain, blade, panels)

  // The offcut is the parts' block and a margin, which is often nothing or just a shaving.
  parts = on_sheet.plan.pieces.filter(piece => not piece.is_leftover()).map(piece => piece.rect)
  var offcut: Pair = [0, 0]
  for part in parts {
    offcut = [max(offcut[0], part.right), max(offcut[1], part.bottom)]
  }

  for edit side in offcut {
    side += rng.choice([0, 1, blade, blade + 1, 900]) else panic("there are choices")
  }

  on_offcut = plan_cuts(read_sketch("{sketch}\nhave {written(offcut)} {grain.mark}").job)
  offcut_report = describe_plan(on_offcut)
  follow_plan(offcut_report, offcut, grain, blade, panels)
  expect table_rows(offcut_report, "Part") == table_rows(report, "Part")
  expect dividing_lines(on_offcut.plan.cuts, parts) == dividing_lines(on_sheet.plan.cuts, parts)
}

// Returns the cuts that have parts on both sides, each as where it is and the parts that it
// divides.
fn dividing_lines(cuts: [Cut], parts: [Rect]) -> Set<(Axis, Int, List<Rect>)> {
  Set.of(
    cuts
      .filter(cut => cut.far() is some(far) and parts.any(part => far.holds(part)))
      .map(
        cut => (
          cut.axis,
          Int(cut.near().end(cut.axis)),
          parts.filter(part => cut.piece.holds(part)),
        )
      )
  )
}

fn follow_plan(report: Str, size: Pair, grain: Grain, blade: Int, panels: [Panel]) {
  expect report.starts_with("Sheet {written(size)}{grain.heading}, blade {blade}. ")

  var shop = Workshop(size, grain, blade)
  for at, instruction in table_rows(report, "Cut") {
    expect instruction[0] == "{at + 1}"
    shop.follow(instruction)
  }

  shop.collect_parts(panels, grain, report)

  part_area = panels.sum(panel => panel.size[0] * panel.size[1])
  leftover_area = shop.boards.values().sum(board => board.area())
  expect part_area + leftover_area + shop.sawdust == size[0] * size[1]
  expect table_rows(report, "Area") == [
    ["parts", part_area.with_commas()],
    ["leftovers", leftover_area.with_commas()],
    ["sawdust", shop.sawdust.with_commas()],
    ["sheet", (size[0] * size[1]).with_commas()],
  ]

  shop.collect_leftovers(report)
  expect shop.boards.is_empty()
}

test "a sheet that was sawn up can be sawn again from a rough sketch" (seed: u32, grain: Grain) {
  var rng = random.new(seed)
  size: Pair = each([2440, 1220], [1220, 2440], [1525, 1525])
  draw_and_saw(size, grain, edit rng)
}

fn draw_and_saw_any_size(seed: u32, grain: Grain) {
  var rng = random.new(seed)
  size: Pair = [rng.between(20, 3000), rng.between(20, 3000)]
  draw_and_saw(size, grain, edit rng)
}

test "so can a sheet of any other size" (seed: u32, grain: Grain) {
  draw_and_saw_any_size(seed, grain)
}

test "so can one that needs an outline, which few seeds draw" {
  draw_and_saw_any_size(1662, :left_to_right)
  draw_and_saw_any_size(2825, :top_to_bottom)
}
