import ./geometry { Extent }
import ./job { Offcut, Plywood }
import ./planner { plan_cuts }
import ./samples { job_of, need_of }

// The drawn part leaves 397 x 500 of the first sheet.
fn job_with(needs: [Need], offcuts: [(Int, Int)]) -> Job {
  var job = job_of((1000, 500), ["aa"], [(600, 500)])
  job.needs.extend(needs)
  for at, (width, height) in offcuts {
    job.offcuts.push(Offcut { wood: Plywood { size: Extent { width, height } }, line: at + 1 })
  }

  job
}

fn copies_on_each_board(job: Job) -> List<Int> {
  place_listed(job, plan_cuts(job))
    .map(board => board.plan.pieces.count(piece => piece.is_listed()))
}

test "the drawn sheet is filled first, then the offcuts in order, then new sheets" {
  job = job_with([need_of(6, 390, 490)], [(100, 100), (800, 499)])
  expect copies_on_each_board(job) == [1, 0, 2, 2, 1]
  expect place_listed(job, plan_cuts(job)).map(board => board.source)
    == [:sheet(1), :offcut(1, false), :offcut(2, false), :sheet(2), :sheet(3)]
}

test "an offcut with the drawn parts is filled first and only once, and sheets count from 1" {
  job = job_with([need_of(6, 390, 490)], [(400, 490), (1000, 500), (800, 500)])
  expect copies_on_each_board(job) == [1, 1, 2, 2]
  expect place_listed(job, plan_cuts(job)).map(board => board.source)
    == [:offcut(2, false), :offcut(1, false), :offcut(3, false), :sheet(1)]
}

test "an offcut isn't held back for a listed part that only it could hold" {
  plinth = need_of(1, 1100, 90)
  expect copies_on_each_board(job_with([plinth], [(1100, 499)])) == [0, 1]
  expect copies_on_each_board(job_with([plinth], [(1100, 500)])) fails NoRoom { .. }
  expect copies_on_each_board(
    job_with([plinth, need_of(1, 900, 450)], [(1100, 499)])
  ) fails NoRoom { .. }
}

test "a smaller part goes back to an earlier board" {
  expect copies_on_each_board(job_with([need_of(1, 50, 50), need_of(1, 900, 400)], [])) == [1, 1]
}

test "each line that runs out of room is named once, in file order" {
  (plinth, top) = (need_of(3, 1100, 90, line: 1), need_of(2, 600, 600, line: 3))
  job = job_with([plinth, need_of(1, 50, 50, line: 2), top], [(1100, 200)])
  expect copies_on_each_board(job) fails NoRoom {
    needs: [Need { line: 1, .. }, Need { line: 3, .. }],
  }
}

test "a part that's too long for a sheet may come from an offcut" {
  expect copies_on_each_board(job_with([need_of(2, 1100, 90)], [(1100, 200)])) == [0, 2]
}
