import cli
import io
import system
import ./block { is_drawn_board_for }
import ./board { Board }
import ./job { Job }
import ./obstacle { Obstacle }
import ./orientation { drawing_contradicts_sheet }
import ./planner { plan_cuts }
import ./report { describe_job, describe_plan }
import ./sketch { read_sketch }
import ./stock { NoRoom, place_listed }

// Finds an order of edge-to-edge cuts for parts that are sketched on a sheet of plywood.
// The sketch is a text file, or standard input, like this one:
//
//   sheet 2440 x 1220 <->
//   blade 3
//   need 4 Rail 764 x 100
//   have 900 x 600 ^v
//   +--------------------+-----------------+------+
//   | Side 900 x 560 <-> | Shelf 764 x 540 |      |
//   +--------------------+-----------------+------+
//
// Sizes are whole millimeters, across x down. The arrows <-> and ^v mark the grain.
// A need line lists copies of a part that may go anywhere, on more sheets if it takes them.
// A have line is an offcut, which is tried before a new sheet, for the drawn parts too.
data Options { sketch: cli.FileOrDash? }

Options is cli.Cli { sketch as "SKETCH" }

table Outcome    | exit_code: u8 {
  planned        | 0
  cannot_be_sawn | 1
  bad_input      | 2
  lost_output    | 3
}

fn stop(outcome: Outcome, message: Str) -> u8 {
  claim result == outcome.exit_code

  io.report(outcome.exit_code, "sawcuts: {system.unquoted_line(message)}")
}

fn finish(outcome: Outcome, output: Str) -> u8 {
  claim result == 3 or (result == outcome.exit_code and io.printed() == output.bytes)

  io.with_stdout(add => add(output)) catch e {
    return stop(:lost_output, "the output is incomplete: {e}")
  }

  outcome.exit_code
}

// Adds any listed parts to the drawn parts' plan, and describes the result.
fn complete_plan(job: Job, drawn: Board) -> Text {
  proved require is_drawn_board_for(drawn, job)
  claim if job.needs.is_empty() and drawn.source is :sheet(_) {
    succeeds and result == describe_plan(drawn)
  } else {
    place_listed(job, drawn) called
  }

  claim every place_listed(_, _) returned boards { succeeds and result == describe_job(boards) }
  claim every place_listed(_, _) failed no_room { fails reason and reason == no_room }

  if job.needs.is_empty() and drawn.source is :sheet(_) { return describe_plan(drawn) }

  describe_job(place_listed(job, drawn))
}

fn main() -> u8 {
  // What's planned is the sketch that was read, and what's described is that plan.
  claim before plan_cuts(job) {
    any read_sketch(_) returned sketch { job == sketch.job }
  }

  claim before complete_plan(same_job, drawn) {
    any plan_cuts(job) returned planned { identical(drawn, planned) and same_job == job }
  }

  // Nothing is planned for a sheet whose grain could follow either side.
  claim before plan_cuts(job) { not drawing_contradicts_sheet(job) }

  // Unless the output is lost, it's the whole plan or the whole refusal, and the exit code says
  // which.
  claim every complete_plan(_, _) returned text {
    result == 3 or (result == 0 and io.printed() == text.bytes)
  }

  claim every Obstacle.explain(_, _) returned text {
    result == 3 or (result == 1 and io.printed() == text.bytes)
  }

  claim every NoRoom.explain(_) returned text {
    result == 3 or (result == 1 and io.printed() == text.bytes)
  }

  // Once a sketch has been read, it gets a plan or else the planner's own refusal.
  claim after read_sketch(_) returned _ { plan_cuts called }
  claim after plan_cuts(_) returned _ { complete_plan called }
  claim after plan_cuts(_) failed obstacle { Obstacle.explain(obstacle, _) returned _ }
  claim after complete_plan(_, _) failed no_room { NoRoom.explain(no_room) returned _ }

  options = cli.read<Options>("sawcuts") catch e { return cli.report(e) }
  bytes = io.reader_or_stdin(options.sketch?.path()).read_all() catch e {
    return stop(:bad_input, "{e}")
  }

  text = bytes.utf8() else return stop(:bad_input, "a sketch has to be UTF-8 text")
  sketch = read_sketch(text) catch e { return stop(:bad_input, e.message) }
  drawn = plan_cuts(sketch.job) catch obstacle {
    return finish(:cannot_be_sawn, obstacle.explain(sketch))
  }

  answer = complete_plan(sketch.job, drawn) catch no_room {
    return finish(:cannot_be_sawn, no_room.explain())
  }

  finish(:planned, answer)
}
