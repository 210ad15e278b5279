// From a job to a plan of cuts. This is where the promises about the parts are stated.
import ./areas { area_for_parts, parts_have_their_labeled_area }
import ./arrange { arrange }
import ./block { is_drawn_board_for, is_first_choice, saw_block }
import ./board { Board }
import ./geometry { Extent }
import ./job { Job, Part, labeled_area, may_lie_as }
import ./layout { Layout, copies_in }
import ./obstacle {
  Obstacle, crosses_the_grain, is_too_long_as_labeled, is_true_of, is_true_refusal,
}
import ./orientation { Reading, box_contradicts_grain, is_clearly_more, is_grain_in_doubt }
import ./sawing { copies_planned, finished_parts_are_planned, is_block_of, saw }
import ./scale { Row }

// Returns the board that the drawn parts are cut from.
pub fn plan_cuts(job: Job) -> Board {
  claim if succeeds { is_drawn_board_for(result, job) }

  // Each part is cut out once, and every other piece is a leftover.
  claim if succeeds {
    every part: Part {
      copies_planned(result.plan, part) == job.parts.count_of(part)
    }
  }

  claim if succeeds {
    every piece in result.plan.pieces { piece.is_leftover() or piece.part() is not none }
  }

  // Each part has the size on its label.
  claim if succeeds {
    every piece in result.plan.pieces {
      if piece.part() is some(part) {
        may_lie_as(part, piece.rect.right - piece.rect.left, piece.rect.bottom - piece.rect.top)
      }
    }
  }

  // Whichever board it is, it's sawn to the layout that was found for the sheet.
  claim every find_layout(_) returned layout {
    succeeds and identical(result.plan, saw(result.wood.size, layout))
  }

  // The board is the first offcut that takes the parts' block with its grain right, if any does.
  claim if succeeds and job.parts.size > 0 {
    any block: Extent {
      is_block_of(block, result.plan) and is_first_choice(result.source, block, job)
    }
  }

  // The area that's counted for the parts is the sum of their labels' areas.
  claim if succeeds { area_for_parts(result.plan) == job.parts.sum(labeled_area) }

  // The board's grain runs along the side of each part that its mark is on.
  claim if succeeds {
    every piece in result.plan.pieces {
      if piece.part() is some(part) and part.label.grain is some(mark) {
        result.wood.grain is some(grain)
          and piece.rect.end(grain) - piece.rect.start(grain) == part.label.size.along(mark)
      }
    }
  }

  // A marked part that looks tall on screen never comes off the saw wide.
  claim if succeeds {
    every piece in result.plan.pieces {
      if piece.part() is some(part) and part.label.grain is not none {
        not (is_clearly_more(2 * (part.box.bottom - part.box.top), part.box.right - part.box.left)
          and is_clearly_more(
            piece.rect.right - piece.rect.left,
            piece.rect.bottom - piece.rect.top,
          ))
      }
    }
  }

  // The reason for a refusal is true, and a part that crosses the grain is always the reason.
  claim if fails obstacle { is_true_refusal(obstacle, job) }
  claim if any part in job.parts { crosses_the_grain(part, job) } { fails :against_grain(_) }
  claim if any part in job.parts { box_contradicts_grain(part, job) } { fails }

  // Parts that are said to be too long are too long at the sizes on their labels.
  claim if fails :too_long(row) { is_too_long_as_labeled(row, job) }

  if job.parts.is_empty() { return Board.uncut(:sheet(1), job.sheet, job.blade) }

  crossed =
    job.find_parts(part => part.label.grain is not none and part.label.grain != job.sheet.grain)
  if not crossed.is_empty() { fail Obstacle.against_grain(crossed) }

  // A wrong guess at which way these lie would spoil them.
  doubtful = job.find_parts(part => is_grain_in_doubt(part, job))
  if not doubtful.is_empty() { fail Obstacle.grain_in_doubt(doubtful) }

  board = saw_block(find_layout(job), job)
  proof finished_parts_are_planned(board.plan)
  proof parts_have_their_labeled_area(board.plan, job.parts)

  board
}

// Returns the layout for the likeliest reading of the sketch that fits.
fn find_layout(job: Job) -> Frozen<Layout> {
  proved require job.parts.size > 0
  claim if succeeds {
    result.size.fits_in(job.sheet.size) and result.blade == job.blade
  }

  claim if succeeds {
    every part: Part { copies_in(result.value, part) == job.parts.count_of(part) }
  }

  claim if fails obstacle { is_true_refusal(obstacle, job) }
  claim if fails :too_long(row) { is_too_long_as_labeled(row, job) }

  // Readings often agree, so a refusal is kept under the parts' sizes, and those are only tried
  // once.
  var refusals = Map<List<Extent>, Obstacle>()
  for reading in Reading.all {
    invariant every sizes, obstacle in refusals { is_true_of(obstacle, job, sizes) }

    sizes = reading.sizes(job)
    if refusals.has(sizes) { continue }

    blanks = job.parts.map(part => Layout.single(part, reading.size_of(part, job), job.blade))
    prove blanks.map(blank => blank.size) == sizes
    return arrange(job, blanks) catch obstacle {
      // Turning its parts could hide a pinwheel that was really meant.
      if reading is :clear_shapes and obstacle is :interlocked(_) { fail obstacle }

      refusals[sizes] = obstacle
      continue
    }
  }

  // The likeliest reading is reported, unless it blames parts that are only too long once turned.
  likeliest = refusal_of(:clear_shapes, refusals, job)
  if likeliest is :too_long(row) and fits_as_labeled(row, job) {
    fail refusal_of(:as_written, refusals, job)
  }

  fail likeliest
}

fn refusal_of(reading: Reading, refusals: Map<List<Extent>, Obstacle>, job: Job) -> Obstacle {
  refusals.get(reading.sizes(job)) else panic("every reading's sizes have been tried")
}

// Only the row's own direction is measured.
fn fits_as_labeled(row: Row, job: Job) -> Bool {
  claim result == not is_too_long_as_labeled(row, job)

  parts = row.parts.sum(at => job.parts[at].label.size.along(row.axis))
  parts + (row.parts.size - 1) * job.blade <= job.sheet.size.along(row.axis)
}
