// Chooses the board for the drawn parts' block, which is the smallest rectangle around them all.
import ./board { Board, Source }
import ./geometry { Axis, Extent }
import ./job { Job, Offcut, Plywood }
import ./layout { Layout }
import ./sawing { is_block_of, saw }

// Saws the block from the first offcut that takes it, or else from the sheet.
pub fn saw_block(block: Frozen<Layout>, job: Job) -> Board {
  proved require block.size.fits_in(job.sheet.size) and block.blade == job.blade
  proved require job.parts.size > 0
  proved require every part in job.parts {
    part.label.grain is none or part.label.grain == job.sheet.grain
  }

  claim is_drawn_board_for(result, job)
  claim is_block_of(block.size, result.plan) and is_first_choice(result.source, block.size, job)
  claim identical(result.plan, saw(result.wood.size, block))
  claim every part in job.parts {
    part.label.grain is none or part.label.grain == result.wood.grain
  }

  mark = job.parts.first_where(part => part.label.grain is not none)?.label.grain
  for offcut in job.offcuts {
    is_turned = not takes(offcut.wood, block.size, mark)
    wood = if is_turned { offcut.wood.turned() } else { offcut.wood }
    if takes(wood, block.size, mark) {
      return Board(:offcut(offcut.line, is_turned), wood, saw(wood.size, block))
    }
  }

  Board(:sheet(1), job.sheet, saw(job.sheet.size, block))
}

// The parts can't turn within the block, so if any is marked, the wood's grain has to run that way.
fn takes(wood: Plywood, block: Extent, mark: Axis?) -> Bool {
  block.fits_in(wood.size) and (mark is none or wood.grain == mark)
}

// It's the first sheet or one of the job's offcuts, and no listed part has been cut from it yet.
pub spec fn is_drawn_board_for(drawn: Board, job: Job) -> Bool {
  ((drawn.source == :sheet(1) and drawn.wood == job.sheet)
      or (job.parts.size > 0 and any offcut in job.offcuts { is_offcut(drawn, offcut) }))
    and drawn.plan.blade == job.blade
    and drawn.drawn_cuts == drawn.plan.cuts.size
    and every piece in drawn.plan.pieces { not piece.is_listed() }
}

// The board is this offcut, as it's written or with a quarter turn.
pub spec fn is_offcut(board: Board, offcut: Offcut) -> Bool {
  (lying, written) = (board.wood, offcut.wood)
  :offcut(line, is_turned) = board.source else return false
  if not is_turned { return line == offcut.line and lying == written }

  line == offcut.line
    and lying.size.width == written.size.height
    and lying.size.height == written.size.width
    and match written.grain {
      some(:across) => lying.grain == :down
      some(:down) => lying.grain == :across
      none => lying.grain is none
    }
}

// It's the first offcut that can take the block, turned only if it has to be, or else the sheet.
pub spec fn is_first_choice(source: Source, block: Extent, job: Job) -> Bool {
  :offcut(line, is_turned) = source else return none_can_take(job.offcuts, block, job)
  any at, offcut in job.offcuts {
    offcut.line == line
      and can_take(offcut, is_turned, block, job)
      and is_turned != can_take(offcut, false, block, job)
      and none_can_take(job.offcuts[..at], block, job)
  }
}

pub spec fn none_can_take(offcuts: [Offcut], block: Extent, job: Job) -> Bool {
  every offcut in offcuts {
    not can_take(offcut, false, block, job) and not can_take(offcut, true, block, job)
  }
}

// Lying this way round, the offcut is big enough, and its grain runs along every drawn part's mark.
pub spec fn can_take(offcut: Offcut, is_turned: Bool, block: Extent, job: Job) -> Bool {
  (first, second) = (offcut.wood.size.width, offcut.wood.size.height)
  (width, height) = if is_turned { (second, first) } else { (first, second) }
  block.width <= width and block.height <= height and every part in job.parts {
    if part.label.grain is some(mark) {
      offcut.wood.grain is some(grain) and (grain != mark) == is_turned
    }
  }
}
