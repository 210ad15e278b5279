// Checks the printed instructions from end to end. It draws sketches as text, and follows the
// instructions on a pretend saw that shares no code with the program.
import random
import ./planner { plan_cuts }
import ./report { describe_plan }
import ./sketch { read_sketch }

// Index 0 is across, and 1 is down.
type Pair = [Int; 2]

// `from` and `to` are the corners of its box, in characters.
data Panel { size: Pair, from: Pair, to: Pair }

const smallest_box: Pair = [12, 6]

// Saws a piece up at random, and draws each cut somewhere near its true place.
fn saw_at_random(piece: Panel, blade: Int, edit rng: random.Rng, edit panels: List<Panel>) {
  axis = rng.below(2)
  steps = (piece.to[axis] - piece.from[axis]) / smallest_box[axis]
  if steps < 2 or piece.size[axis] < 20 * steps {
    if panels.is_empty() or rng.chance(0.9) {
      trim = rng.choice([0, 0, 0, 1, blade, blade + 1]) else panic("there are choices")
      panels.push(Panel { ..piece, size: [piece.size[0] - trim, piece.size[1]] })
    }

    return
  }

  step = rng.between(1, steps - 1)
  var near = piece, far = piece
  near.size[axis] = piece.size[axis] * (100 * step + rng.between(-20, 20)) / (100 * steps)
  far.size[axis] = piece.size[axis] - near.size[axis] - blade
  near.to[axis] = piece.from[axis] + step * smallest_box[axis]
  far.from[axis] = near.to[axis]
  saw_at_random(near, blade, edit rng, edit panels)
  saw_at_random(far, blade, edit rng, edit panels)
}

// A panel gets a grain mark if its box is the same way round as its label.
fn Panel.is_marked(self) -> Bool {
  (@size[0] > @size[1]) == (@to[0] - @from[0] > 2 * (@to[1] - @from[1]))
}

fn draw(panels: [Panel], corner: Pair) -> Text {
  var rows = List.filled(corner[1] + 1, List.filled(corner[0] + 1, u8(' ')))
  for number, panel in panels {
    ([left, top], [right, bottom]) = (panel.from, panel.to)
    for x in left..=right {
      for y in [top, bottom] { rows[y][x] = '-' }
    }

    for y in top..=bottom {
      for x in [left, right] {
        rows[y][x] = if y == top or y == bottom { '+' } else { '|' }
      }
    }

    label: [Text; 3] = [
      "P{number}",
      "{panel.size[0]}x{panel.size[1]}",
      if panel.is_marked() { "<->" } else { "" },
    ]
    for line, text in label {
      for column, byte in text.bytes { rows[top + 1 + line][left + 1 + column] = byte }
    }
  }

  rows.map(row => row.utf8_lossy()).join("\n")
}

// Returns the cells of the printed table that has this first heading, or nothing if there's none.
fn table_rows(report: Str, heading: Str) -> List<List<Text>> {
  section = report.split_text("\n\n").first_where(text => text.starts_with(heading)) else return []
  section.lines()[1..]
    .map(line => line.split_text("  ").map(cell => "{cell.trim()}").filter(cell => cell != ""))
}

fn written(size: Pair) -> Text { "{size[0]} x {size[1]}" }

data Workshop { pieces: Map<Text, Pair>, sawdust: Int = 0 }

fn Workshop.pick_up(edit self, name: Str) -> Pair {
  @pieces.swap_remove(name) else panic("there's no piece called {name}")
}

fn Workshop.put_down(edit self, description: Str, size: Pair) {
  name = description.cut(' ').0
  expect description.starts_with("{name} ({written(size)})") and not @pieces.has(name)
  @pieces[name] = size
}

fn Workshop.follow(edit self, instruction: [Text], blade: Int) {
  [_, name, kind, setting, edge, at_fence, beyond] =
    instruction else panic("a cut has seven columns")
  expect (kind == "rip") == (edge == "top")  // The grain runs from left to right.
  axis = if edge == "left" { 0 } else { 1 }
  fence = setting.to_int() else panic("a fence setting is a number")
  var near = @pick_up(name)
  var far = copy near
  expect 0 < fence < near[axis]

  @sawdust += min(blade, near[axis] - fence) * near[1 - axis]
  near[axis] = fence
  far[axis] -= fence + blade
  @put_down(at_fence, near)
  if far[axis] > 0 { @put_down(beyond, far) } else { expect beyond.starts_with("nothing") }
}

test "a sheet that was sawn up can be sawn again from a rough sketch" (seed: u32) {
  var rng = random.new(seed), panels = List<Panel>()
  blade = rng.between(1, 4)
  sheet = Panel { size: [2440, 1220], from: [0, 0], to: [120, 30] }
  saw_at_random(sheet, blade, edit rng, edit panels)

  job = read_sketch("sheet 2440 x 1220 <->\nblade {blade}\n{draw(panels, sheet.to)}").job
  report = describe_plan(plan_cuts(job), job.sheet)

  var shop = Workshop { pieces: Map.of_pairs([("sheet", sheet.size)]) }
  for instruction in table_rows(report, "Cut") { shop.follow(instruction, blade) }
  for number, panel in panels {
    [width, height] = shop.pick_up("P{number}")
    expect [width, height] == panel.size
      or (not panel.is_marked() and [height, width] == panel.size)
  }

  part_area = panels.sum(panel => panel.size[0] * panel.size[1])
  leftover_area = shop.pieces.values().sum(size => size[0] * size[1])
  expect part_area + leftover_area + shop.sawdust == 2440 * 1220
  expect table_rows(report, "Area").map(row => row[1])
    == [part_area, leftover_area, shop.sawdust, 2440 * 1220].map(area => area.with_commas())

  for row in table_rows(report, "Leftover") { expect written(shop.pick_up(row[0])) == row[1] }
  expect shop.pieces.is_empty()
}
