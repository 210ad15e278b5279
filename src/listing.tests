// Checks whole jobs against a slow model, which follows the rules for listed parts and offcuts word
// for word. It takes only the drawn parts' plan for a sheet of a given size from the program.
import random
import ./geometry { Axis, Extent, Rect }
import ./job { Job, Plywood }
import ./model { Pair, table_rows, written }
import ./planner { plan_cuts }
import ./report { describe_job, describe_plan }
import ./sketch { SketchError, read_sketch }
import ./stock { place_listed }

// A board's or a part's size, and the index of the side that its grain is along.
data Blank { size: Pair, grain: Int? }

data Order { name: Text, count: Int, blank: Blank }
data Wood { corner: Pair, size: Pair }
data Pass { wood: Wood, axis: Int, fence: Int }

fn area(size: Pair) -> Int { size[0] * size[1] }

// Returns the pieces on each side of the blade.
fn Pass.halves(self, blade: Int) -> (Wood, Wood?) {
  var near = @wood, far = @wood
  near.size[@axis] = @fence
  far.size[@axis] -= @fence + blade
  far.corner[@axis] += @fence + blade
  (near, if far.size[@axis] > 0 { far } else { none })
}

data Bench {
  title: Text,
  blank: Blank,
  blade: Int,
  leftovers: List<Wood>,
  drawn_passes: List<Pass> = [],
  planned: List<Pass> = [],
  part_names: List<(Wood, Text)> = [],
  part_rows: List<List<Text>> = [],
}

fn Bench.new(title: Str, blank: Blank, blade: Int) -> Bench {
  Bench { title, blank, blade, leftovers: [Wood { corner: [0, 0], size: blank.size }] }
}

fn Bench.ways_to_lie(self) -> [Bench; 2] {
  turned = Blank {
    size: [@blank.size[1], @blank.size[0]],
    grain: @blank.grain.map(axis => 1 - axis),
  }

  [self, Bench("{@title}, turned", turned, @blade)]
}

fn wood_at(rect: Rect) -> Wood {
  Wood { corner: [rect.left, rect.top], size: [rect.right - rect.left, rect.bottom - rect.top] }
}

// Cuts the drawn parts as if this board were the job's sheet.
fn Bench.start_from(edit self, job: Job) {
  sheet = Plywood {
    size: Extent { width: @blank.size[0], height: @blank.size[1] },
    grain: @blank.grain.map(axis => Axis.all[axis]),
  }

  board = plan_cuts(Job { ..job, sheet })
  drawn = board.plan
  @leftovers = drawn.leftovers().map(wood_at)
  @drawn_passes = drawn.cuts.map(cut => Pass {
    wood: wood_at(cut.piece),
    axis: Int(cut.axis == :down),
    fence: cut.fence,
  })

  @part_names = drawn.pieces.filter_map(
    piece => piece.part().map(part => (wood_at(piece.rect), part.label.name))
  )
  @part_rows = table_rows(describe_plan(board), "Part")
}

fn Bench.place(edit self, order: Order) -> Bool {
  part = order.blank
  ways: [Pair; 2] = [part.size, [part.size[1], part.size[0]]]
  for wood in @leftovers.sorted_by(wood => (area(wood.size), wood.corner[1], wood.corner[0])) {
    for turns, size in ways {
      if part.grain is some(mark) and @blank.grain != (mark + turns) % 2 { continue }
      if size[0] > wood.size[0] or size[1] > wood.size[1] { continue }

      remark: Text = match part.grain {
        some(mark) => "along {part.size[mark]}"
        none => if turns == 0 { "not marked" } else { "not marked, turned to fit" }
      }

      @part_rows.push([order.name, written(size), "{wood.corner[0]}", "{wood.corner[1]}", remark])
      @part_names.push((Wood { ..wood, size }, order.name))
      @trim(wood, size)
      return true
    }
  }

  false
}

fn Bench.trim(edit self, leftover: Wood, size: Pair) {
  @leftovers.retain(other => other != leftover)
  spare = [0, 1].map(axis => (leftover.size[axis] - size[axis] - @blade) * leftover.size[1 - axis])
  var wood = leftover
  for axis in if spare[0] > spare[1] { [0, 1] } else { [1, 0] } {
    if wood.size[axis] == size[axis] { continue }
    pass = Pass { wood, axis, fence: size[axis] }
    (near, far) = pass.halves(@blade)
    @planned.push(pass)
    if far is some(rest) { @leftovers.push(rest) }
    wood = near
  }
}

fn Bench.passes_in_order(self) -> List<Pass> {
  var done = @drawn_passes, waiting = copy @planned
  while not waiting.is_empty() {
    at_hand = waiting.filter(pass => not waiting.any(other => {
      (near, far) = other.halves(@blade)
      near == pass.wood or far == pass.wood
    }))

    next = at_hand.first_where(pass => pass.fence == done.last()?.fence) else at_hand[0]
    done.push(next)
    waiting.retain(pass => pass != next)
  }

  done
}

fn Bench.cut_rows(self) -> List<List<Text>> {
  grain = @blank.grain else Int(@blank.size[0] < @blank.size[1])
  var names = Map.of_pairs(@part_names), rows = List<List<Text>>()
  for at, pass in @passes_in_order() {
    (near, far) = pass.halves(@blade)
    at_fence = "{names.get_or_insert(near, "{at + 1}a")} ({written(near.size)})"
    beyond = if far is some(rest) {
      remark = if @leftovers.has(rest) { ", leftover" } else { "" }
      "{names.get_or_insert(rest, "{at + 1}b")} ({written(rest.size)}){remark}"
    } else {
      "nothing: {pass.wood.size[pass.axis] - pass.fence} mm shaved off"
    }

    rows.push([
      "{at + 1}",
      names.get(pass.wood) else "sheet",
      if pass.axis == grain { "crosscut" } else { "rip" },
      "{pass.fence}",
      if pass.axis == 0 { "left" } else { "top" },
      at_fence,
      beyond,
    ])
  }

  rows
}

fn area_rows(benches: [Bench], total_heading: Str) -> List<List<Text>> {
  parts = benches.sum(bench => bench.part_names.sum(((wood, _)) => area(wood.size)))
  leftovers = benches.sum(bench => bench.leftovers.sum(wood => area(wood.size)))
  total = benches.sum(bench => area(bench.blank.size))
  [
    ["parts", parts.with_commas()],
    ["leftovers", leftovers.with_commas()],
    ["sawdust", (total - parts - leftovers).with_commas()],
    [total_heading, total.with_commas()],
  ]
}

fn Bench.check(self, report: Str) {
  expect report.starts_with("{@title} ==\n\nSheet {written(@blank.size)}, ")
  expect table_rows(report, "Cut") == @cut_rows()
  expect table_rows(report, "Part") == @part_rows
  expect table_rows(report, "Area") == area_rows([self], "sheet")
  expect table_rows(report, "Leftover").map(row => row[1..].join(" ")).sorted()
    == @leftovers.map(wood => "{written(wood.size)} {wood.corner[0]} {wood.corner[1]}").sorted()
}

data Shop { sheet: Blank, blade: Int, benches: List<Bench> = [], sheets: Int = 0 }

fn Shop.new_sheet(self) -> Bench { Bench("Sheet {@sheets + 1}", @sheet, @blade) }

fn Shop.add_sheet(edit self, take sheet: Bench) {
  @benches.push(sheet)
  @sheets += 1
}

// The benches are the offcuts, in file order. The job is the sketch with none of them.
fn Shop.cut_drawn_parts(edit self, job: Job) {
  var sheet = @new_sheet()
  sheet.start_from(job)
  block = [0, 1].map(axis => {
    edges = sheet.part_names
      .flat_map(((wood, _)) => [wood.corner[axis], wood.corner[axis] + wood.size[axis]])
      .sorted()
    edges[edges.size - 1] - edges[0]
  })

  is_marked = job.parts.any(part => part.label.grain is not none)
  for at in 0..@benches.size {
    for way in @benches[at].ways_to_lie() {
      if block[0] > way.blank.size[0] or block[1] > way.blank.size[1] { continue }
      if is_marked and way.blank.grain != @sheet.grain { continue }

      _ = @benches.remove(at)
      @benches.insert(0, way)
      return @benches[0].start_from(job)
    }
  }

  @benches.insert(0, sheet)
  @sheets += 1
}

fn Shop.place(edit self, order: Order) -> Bool {
  for edit bench in @benches {
    if bench.place(order) { return true }
  }

  var sheet = @new_sheet()
  if not sheet.place(order) { return false }
  @add_sheet(sheet)
  true
}

fn Shop.check(self, report: Str) {
  used = @benches.filter(bench => not bench.part_rows.is_empty())
  sections = "\n\n{report}".split_text("\n\n== ").map(section => "{section}")
  expect sections.size == used.size + 2 and sections[0] == ""
  for at, bench in used { bench.check(sections[at + 1]) }

  totals = sections[used.size + 1]
  expect totals.starts_with("Whole job ==\n\nSheets: {@sheets}. Offcuts: {used.size - @sheets}.\n")
  expect table_rows(totals, "Area") == area_rows(used, "wood")
}

// Sizes are tiny, so that ties, exact fits and shavings are common.
fn random_blank(least: Int, most: Int, may_be_marked: Bool, edit rng: random.Rng) -> Blank {
  Blank {
    size: [rng.between(least, most), rng.between(least, most)],
    grain: if may_be_marked and rng.chance(0.6) { rng.below(2) } else { none },
  }
}

fn arrow(grain: Int?) -> Text { grain.map(axis => ["<->", "^v"][axis]) else "" }

Blank is Shown {
  fn text(self) -> Text { "{written(@size)} {arrow(@grain)}" }
}

fn boxes(mark: Str) -> Text {
  """
    +-------+-----------+
    | A 4x3 | B 3x2 {mark.pad_end(3)} |
    +-------+-----------+
    """
}

test "a job's answer is the slow model's" (seed: u32, is_drawn: Bool) {
  var rng = random.new(seed)
  var shop = Shop { sheet: random_blank(10, 24, true, edit rng), blade: rng.between(1, 3) }
  var text = "sheet {shop.sheet}\nblade {shop.blade}\n"

  // The boxes are wide, which contradicts a tall sheet whose grain is across.
  is_contradicted =
    is_drawn and shop.sheet.grain == 0 and 4 * shop.sheet.size[1] > 5 * shop.sheet.size[0]
  if is_drawn {
    mark = if is_contradicted or rng.chance(0.4) { none } else { shop.sheet.grain }
    text.add("{boxes(arrow(mark))}\n")
  }

  drawing = copy text
  for _ in 0..rng.below(4) {
    offcut = random_blank(1, 20, true, edit rng)
    text.add("have {offcut}\n")
    shop.benches.push(Bench("Offcut on line {text.count("\n")}", offcut, shop.blade))
  }

  if is_drawn { shop.cut_drawn_parts(read_sketch(drawing).job) }

  var orders = List<Order>()
  for number in 0..rng.between(1, 6) {
    blank = random_blank(1, rng.between(3, 16), shop.sheet.grain is not none, edit rng)
    order = Order { name: "P{number}", count: rng.between(1, 9), blank }
    text.add("need {order.count} {order.name} {blank}\n")
    orders.push(order)
  }

  if is_contradicted and orders.any(order => order.blank.grain is not none) {
    expect read_sketch(text) fails SketchError { .. }
    return
  }

  var unplaced = Set<Text>()
  for order in orders.sorted_by(order => -area(order.blank.size)) {
    for _ in 0..order.count {
      if not shop.place(order) { unplaced.add(order.name) }
    }
  }

  job = read_sketch(text).job
  first = plan_cuts(job)
  answer = describe_job(place_listed(job, first)) catch no_room { no_room.explain() }
  if unplaced.is_empty() { return shop.check(answer) }

  expect answer.lines()[1..].map(line => "{line}")
    == orders
      .filter(order => unplaced.has(order.name))
      .map(order => "  {order.name} ({written(order.blank.size)})")
}
