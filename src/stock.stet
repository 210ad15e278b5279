// Shares the listed parts out among the boards. This is where the promises about them are stated.
import ./block { is_drawn_board_for }
import ./board { Board, could_come_from, has_room_for }
import ./job { Job, Need, Offcut }
import ./listed { copies_listed }
import ./plan { have_same_drawn_parts, is_drawn }

// The lines that have a copy which fits nowhere, in file order.
pub data NoRoom { needs: List<Need> }

pub fn NoRoom.explain(self) -> Text {
  list = @needs.map(need => "  {need.label.name} ({need.label.size})\n").join("")
  "There's no room for these parts, even on a new sheet.\n{list}"
}

// Returns the boards in the order that they're tried, including any offcuts that aren't used.
pub fn place_listed(job: Job, drawn: Board) -> List<Board> {
  proved require is_drawn_board_for(drawn, job)
  claim if succeeds { are_boards_for(result, job, drawn) }
  claim if succeeds { are_filled_in_order(result) }

  // No offcut is used twice. They're told apart by their lines.
  claim if succeeds and are_on_different_lines(job.offcuts) {
    every later, board in result {
      every earlier in 0..later {
        board.source is :sheet(_) or board.source.line() != result[earlier].source.line()
      }
    }
  }

  // There are as many of each listed part as were asked for, and no others.
  claim if succeeds {
    every need: Need { copies_on(result, need) == copies_wanted(job.needs, need) }
  }

  // A refusal names only listed parts that a new sheet doesn't hold.
  claim if fails no_room {
    no_room.needs.size > 0
      and every need in no_room.needs { job.needs.has(need) and is_too_large(need, job) }
  }

  var boards = first_boards(job, drawn), unplaced = List<Need>()
  largest_first = job.needs.sorted_by(need => -need.label.size.area())
  for at, need in largest_first {
    invariant are_boards_for(boards, job, drawn) and are_filled_in_order(boards)
    invariant every other in unplaced { job.needs.has(other) and is_too_large(other, job) }
    invariant if unplaced.is_empty() {
      every other: Need {
        copies_on(boards, other) == copies_wanted(largest_first[..at], other)
      }
    }

    if not place_copies(Frozen.of(need), job, edit boards) { unplaced.push(need) }
  }

  if not unplaced.is_empty() { fail NoRoom { needs: unplaced.sorted_by(need => need.line) } }

  for edit board in boards { board.group_cuts() }

  boards
}

fn first_boards(job: Job, drawn: Board) -> List<Board> {
  proved require is_drawn_board_for(drawn, job)
  claim are_boards_for(result, job, drawn)
  claim every board in result {
    every need: Need { copies_listed(board.plan, need) == 0 }
  }

  var boards = List<Board>(), spare = copy job.offcuts
  if not job.parts.is_empty() { boards.push(drawn) }
  if spare.find_where(offcut => drawn.source.line() == offcut.line) is some(taken) {
    _ = spare.remove(taken)
  }

  boards + spare.map(offcut => Board.uncut(:offcut(offcut.line, false), offcut.wood, job.blade))
}

// Returns false if a copy fits nowhere.
fn place_copies(need: Frozen<Need>, job: Job, edit boards: List<Board>) -> Bool {
  proved require are_filled_in_order(boards)
  claim are_filled_in_order(boards)
  claim every drawn: Board {
    if are_boards_for(old boards, job, drawn) { are_boards_for(boards, job, drawn) }
  }

  claim if result {
    every other: Need {
      copies_on(boards, other)
        == copies_on(old boards, other) + if other == need.value { need.count } else { 0 }
    }
  } else {
    is_too_large(need.value, job)
  }

  // A board that has no room for one copy has none for the next, so `at` never goes back.
  var placed = 0, at = 0
  while placed < need.count {
    invariant 0 <= at <= boards.size and placed <= need.count and are_filled_in_order(boards)
    invariant every earlier in 0..at { not has_room_for(boards[earlier], need.label) }
    invariant every drawn: Board {
      if are_boards_for(old boards, job, drawn) { are_boards_for(boards, job, drawn) }
    }

    invariant every other: Need {
      copies_on(boards, other)
        == copies_on(old boards, other) + if other == need.value { placed } else { 0 }
    }

    if at == boards.size {
      // Each offcut is among the boards exactly once, used or not, so all the others are sheets.
      sheets_so_far = boards.size - job.offcuts.size
      var sheet = Board.uncut(:sheet(sheets_so_far + 1), job.sheet, job.blade)
      if not sheet.place(need) { return false }
      boards.push(sheet)
      placed += 1
    } else if boards[at].place(need) {
      placed += 1
    } else {
      at += 1
    }
  }

  true
}

// All the offcuts but the one with the drawn parts.
pub spec fn spare_offcuts(job: Job, drawn: Board) -> [Offcut] {
  taken =
    job.offcuts.find_where(offcut => drawn.source.line() == offcut.line) else return job.offcuts
  job.offcuts[..taken] + job.offcuts[taken + 1..]
}

// The boards are the one with the drawn parts, if any, then each other offcut once, then new
// sheets.
pub spec fn are_boards_for(boards: [Board], job: Job, drawn: Board) -> Bool {
  boards.size >= min(job.parts.size, 1) + spare_offcuts(job, drawn).size
    and every at, board in boards { is_board_at(at, board, job, drawn) }
}

pub spec fn is_board_at(at: Int, board: Board, job: Job, drawn: Board) -> Bool {
  first_offcut = min(job.parts.size, 1)
  if board.plan.blade != job.blade { return false }

  // The drawn parts lie where they do with no list, and the cuts that free them come first.
  if at < first_offcut {
    return board.source == drawn.source
      and board.wood == drawn.wood
      and have_same_drawn_parts(board.plan, drawn.plan)
      and board.drawn_cuts == drawn.plan.cuts.size
      and every number, cut in drawn.plan.cuts { board.plan.cuts.get(number) == cut }
  }

  if any piece in board.plan.pieces { is_drawn(piece) } { return false }
  match spare_offcuts(job, drawn).get(at - first_offcut) {
    some(offcut) => board.source == :offcut(offcut.line, false) and board.wood == offcut.wood
    none => board.source is :sheet(number)
      and number == at + 1 - job.offcuts.size
      and board.wood == job.sheet
  }
}

pub spec fn are_on_different_lines(offcuts: [Offcut]) -> Bool {
  every later, offcut in offcuts {
    every earlier in 0..later { offcuts[earlier].line != offcut.line }
  }
}

// No listed part could have come from what's left of an earlier board.
pub spec fn are_filled_in_order(boards: [Board]) -> Bool {
  every later, board in boards {
    every earlier in 0..later { has_no_room_for_parts_of(boards[earlier], board) }
  }
}

pub spec fn has_no_room_for_parts_of(earlier: Board, later: Board) -> Bool {
  every need: Need {
    if copies_listed(later.plan, need) > 0 { not has_room_for(earlier, need.label) }
  }
}

pub spec fn copies_on(boards: [Board], need: Need) -> Int {
  boards.sum(board => copies_listed(board.plan, need))
}

pub spec fn copies_wanted(needs: [Need], need: Need) -> Int {
  needs.sum(other => if other == need { other.count } else { 0 })
}

pub spec fn is_too_large(need: Need, job: Job) -> Bool {
  not could_come_from(need.label, job.sheet.size, job.sheet.grain)
}
