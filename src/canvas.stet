// A sketch as a grid of characters, and the regions that its lines divide it into.
import unicode
import ./geometry { Extent, Rect }

// One column of one row. A wide character's second cell has no text.
data Cell { text: Text, is_line: Bool = false }

fn Cell.is_writing(self) -> Bool { not @is_line and @text != " " }

pub type Canvas { rows: List<List<Cell>> }

// Both count from 0.
pub data Position { row: Int, column: Int }

pub type Border = box(Rect) | irregular | open

// A region that has writing in it.
pub data Region { text: Text, text_start: Position, border: Border }

pub fn Canvas.new(lines: [Str]) -> Canvas {
  var canvas = Canvas { rows: lines.map(cells_of) }
  for row in 0..lines.size { canvas.mark_lines(row) }
  canvas
}

// Returns this text as it would be read inside a box, or none if any of it would be a wall.
pub fn as_writing(text: Str) -> Text? {
  canvas = Canvas([text])
  if canvas.rows[0].any(cell => cell.is_line) { return none }
  canvas.rows[0].map(cell => cell.text).join("")
}

fn cells_of(line: Str) -> List<Cell> {
  var cells = List<Cell>()
  for grapheme in unicode.graphemes(line) {
    width = unicode.display_width(grapheme)
    if width == 0 { continue }
    cells.push(Cell { text: if unicode.trim(grapheme).is_empty() { " " } else { grapheme } })
    cells.grow_by(width - 1, Cell { text: "" })
  }

  cells
}

// Dashes and pluses are also used in labels, so what they are depends on their neighbors.
type Stroke = dash | plus | solid

fn Canvas.cell_at(self, row: Int, column: Int) -> read Cell? { (try @rows.get(row)).get(column) }

fn Canvas.stroke_at(self, row: Int, column: Int) -> Stroke? {
  cell = try @cell_at(row, column)
  match try cell.text.chars.first() {
    '-' | '=' => :dash
    '+' => :plus
    '|' | '─'..='╿' => :solid
    else => none
  }
}

// Decides, for each run of strokes in a row, whether it's a line or writing.
fn Canvas.mark_lines(edit self, row: Size) {
  var start = 0
  while start < @rows[row].size {
    var run = List<Stroke>()
    while @stroke_at(row, start + run.size) is some(stroke) { run.push(stroke) }

    meets_upright = @stroke_at(row - 1, start) == :solid or @stroke_at(row + 1, start) == :solid
    if run.has(:solid) or (run.has(:plus) and (run.has(:dash) or meets_upright)) {
      for edit cell in @rows[row][start..start + run.size] { cell.is_line = true }
    }

    start += run.size + 1
  }
}

// Returns the regions that have writing in them, in reading order.
pub fn Canvas.regions(self) -> List<Region> {
  var is_done = @rows.map(cells => cells.map(cell => cell.is_line))
  var regions = List<Region>()
  for row, cells in @rows {
    for column in 0..cells.size {
      if is_done[row][column] { continue }
      filled = flood(Position { row, column }, edit is_done)
      text_start = filled.first_where(at => @rows[at.row][at.column].is_writing()) else continue
      regions.push(Region { text: @text_in(filled), text_start, border: @border_of(filled) })
    }
  }

  regions
}

fn Position.neighbors(self) -> [Position; 4] {
  [
    Position { ..self, row: @row - 1 },
    Position { ..self, row: @row + 1 },
    Position { ..self, column: @column - 1 },
    Position { ..self, column: @column + 1 },
  ]
}

// Marks every cell that can be reached from `start`, and returns them in reading order.
fn flood(start: Position, edit is_done: List<List<Bool>>) -> List<Position> {
  var filled = List<Position>(), waiting: List<Position> = [start]
  while waiting.pop() is some(at) {
    if is_done.get(at.row)?.get(at.column) is not some(false) { continue }
    is_done[at.row][at.column] = true
    filled.push(at)
    waiting.extend(at.neighbors())
  }

  filled.sorted_by(at => (at.row, at.column))
}

fn Canvas.text_in(self, filled: [Position]) -> Text {
  var text = ""
  for at in filled {
    text.add(@rows[at.row][at.column].text)
    if @cell_at(at.row, at.column + 1)?.is_line != false { text.add(" ") }
  }

  text.words().list().join(" ")
}

fn Canvas.border_of(self, filled: [Position]) -> Border {
  if filled.any(at => at.neighbors().any(next => @cell_at(next.row, next.column) is none)) {
    return :open
  }

  (first, last) = (filled[0], filled[filled.size - 1])
  is_rectangle = filled.all(at => first.column <= at.column <= last.column)
    and filled.size == (last.row - first.row + 1) * (last.column - first.column + 1)
  if not is_rectangle { return :irregular }

  // A box goes from line to line, so two boxes that share a line touch.
  :box(Rect {
    left: first.column - 1,
    top: first.row - 1,
    right: last.column + 1,
    bottom: last.row + 1,
  })
}

// Returns the drawing, with these boxes hatched around their labels.
pub fn Canvas.highlighted(self, boxes: [Rect]) -> Text {
  @marked(boxes).map(texts => texts.join("")).join("\n").trim_chars("\n") + "\n"
}

// Returns the text of each cell.
fn Canvas.marked(self, boxes: [Rect]) -> List<List<Text>> {
  claim has_the_shape_of(result, self)

  // Nothing changes but for marks on these boxes, and each box gets at least one.
  claim every row, texts in result {
    every column, text in texts {
      text == @rows[row][column].text
        or (text == "#" and any box in boxes { is_on(box, row, column) })
    }
  }

  claim every box in boxes {
    if has_an_inside(box) {
      any row, texts in result {
        any column, text in texts { text == "#" and is_on(box, row, column) }
      }
    }
  }

  var rows = @rows.map(cells => cells.map(cell => cell.text))
  marks = boxes.flat_map(box => @marks_for(box))

  prove every box in boxes {
    if has_an_inside(box) {
      any at in marks { is_on(box, at.row, at.column) }
    }
  }

  for done, at in marks {
    invariant every i in 0..done {
      0 <= marks[i].row < rows.size
        and 0 <= marks[i].column < rows[marks[i].row].size
        and rows[marks[i].row][marks[i].column] == "#"
    }

    rows[at.row][at.column] = "#"
  }

  rows
}

spec fn has_the_shape_of(rows: [List<Text>], canvas: Canvas) -> Bool {
  rows.size == canvas.rows.size and every at, row in rows { row.size == canvas.rows[at].size }
}

// A box that was read from a sketch has its label inside it.
spec fn has_an_inside(box: Rect) -> Bool { box.right - box.left >= 2 and box.bottom - box.top >= 2 }

spec fn is_on(box: Rect, row: Int, column: Int) -> Bool {
  box.top <= row <= box.bottom and box.left <= column <= box.right
}

// A label that fills its box leaves no room for hatching, so that box is outlined instead.
fn Canvas.marks_for(self, box: Rect) -> List<Position> {
  claim every at in result { is_on(box, at.row, at.column) }
  claim if has_an_inside(box) { result.size > 0 }

  var marks = List<Position>()
  for row in box.top + 1..box.bottom {
    for column in box.left + 1..box.right {
      if not @rows[row][column - 1..=column + 1].any(cell => cell.is_writing()) {
        marks.push(Position { row, column })
      }
    }
  }

  if marks.is_empty() { sides_of(box) } else { marks }
}

// The corners are left out, since a sketch needn't have them.
fn sides_of(box: Rect) -> List<Position> {
  var sides = List<Position>()
  for column in box.left + 1..box.right {
    sides.extend([Position { row: box.top, column }, Position { row: box.bottom, column }])
  }

  for row in box.top + 1..box.bottom {
    sides.extend([Position { row, column: box.left }, Position { row, column: box.right }])
  }

  sides
}

// Measures the drawing as a box is measured, from its first line to its last. Returns none if the
// lines have no width or no height.
pub fn Canvas.size_of_lines(self) -> Extent? {
  var bounds: Rect? = none
  for row, cells in @rows {
    left = cells.find_where(cell => cell.is_line) else continue
    right = cells.find_last_where(cell => cell.is_line) else continue
    span = Rect { left, top: row, right: right + 1, bottom: row + 1 }
    bounds = span.union(bounds else span)
  }

  characters = (try bounds).size()
  if characters.width == 1 or characters.height == 1 { return none }
  Extent { width: characters.width - 1, height: characters.height - 1 }
}
