// Shares the listed parts out among the boards. This is where the promises about them are stated.
import ./board { Board }
import ./geometry { measures }
import ./job { Job, Need }
import ./plan { Plan }

// The lines that have a copy which fits nowhere, in file order.
pub data NoRoom { needs: List<Need> }

pub fn NoRoom.explain(self) -> Text {
  list = @needs.map(need => "  {need.label.name} ({need.label.size})\n").join("")
  "There's no room for these parts, even on a new sheet.\n{list}"
}

// Returns the boards in the order that they're tried, including any offcuts that aren't used.
pub fn place_listed(job: Job, drawn: Plan) -> List<Board> {
  proved require measures(drawn.sheet, job.sheet.size.width, job.sheet.size.height)

  var boards = first_boards(job, drawn), unplaced = List<Need>()
  for need in job.needs.sorted_by(need => -need.label.size.area()) {
    if not place_copies(Frozen.of(need), job, edit boards) { unplaced.push(need) }
  }

  if not unplaced.is_empty() { fail NoRoom { needs: unplaced.sorted_by(need => need.line) } }

  for edit board in boards { board.group_cuts() }

  boards
}

fn first_boards(job: Job, drawn: Plan) -> List<Board> {
  proved require measures(drawn.sheet, job.sheet.size.width, job.sheet.size.height)

  var boards = List<Board>()
  if not job.parts.is_empty() { boards.push(Board(:sheet(1), job.sheet, drawn)) }
  boards + job.offcuts.map(offcut => Board.uncut(:offcut(offcut.line), offcut.sheet, job.blade))
}

// Returns false if a copy fits nowhere.
fn place_copies(need: Frozen<Need>, job: Job, edit boards: List<Board>) -> Bool {
  // A board that has no room for one copy has none for the next, so `at` never goes back.
  var placed = 0, at = 0
  while placed < need.count {
    if at == boards.size {
      var sheet = Board.uncut(:sheet(at - job.offcuts.size + 1), job.sheet, job.blade)
      if not sheet.place(need) { return false }
      boards.push(sheet)
      placed += 1
    } else if boards[at].place(need) {
      placed += 1
    } else {
      at += 1
    }
  }

  true
}
