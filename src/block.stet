// Chooses the board for the drawn parts' block, which is the smallest rectangle around them all.
import ./board { Board }
import ./geometry { Axis, Extent }
import ./job { Job, Sheet }
import ./layout { Layout }
import ./plan { saw }
import ./stock { is_drawn_board_for }

// Saws the block from the first offcut that takes it, or else from the sheet.
pub fn saw_block(block: Frozen<Layout>, job: Job) -> Board {
  proved require block.size.fits_in(job.sheet.size) and block.blade == job.blade
  proved require job.parts.size > 0
  proved require every part in job.parts { part.grain is none or part.grain == job.sheet.grain }
  claim is_drawn_board_for(result, job)
  claim identical(result.plan, saw(result.sheet.size, block))
  claim every part in job.parts { part.grain is none or part.grain == result.sheet.grain }

  mark = job.parts.first_where(part => part.grain is not none)?.grain
  for offcut in job.offcuts {
    is_turned = not takes(offcut.sheet, block.size, mark)
    wood = if is_turned { offcut.sheet.turned() } else { offcut.sheet }
    if takes(wood, block.size, mark) {
      return Board(:offcut(offcut.line, is_turned), wood, saw(wood.size, block))
    }
  }

  Board(:sheet(1), job.sheet, saw(job.sheet.size, block))
}

// The parts can't turn within the block, so if any is marked, the wood's grain has to run that way.
fn takes(wood: Sheet, block: Extent, mark: Axis?) -> Bool {
  block.fits_in(wood.size) and (mark is none or wood.grain == mark)
}
