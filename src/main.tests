// Runs the real main on a simulated machine. The tests here are about its input and output, and
// those in command/ use these helpers to check its answers.
import tasks
import server/scenarios { CommandResult, run_command, start_command, write_file }
import ./model { table_rows }

pub const cabinet: Str = embed "../examples/cabinet.txt"
pub const cabinet_plan: Str = embed "../test/cabinet.out"
const saved_plans = embed "../test/plans/"

pub fn with_tool(scene: fn()) {
  scenarios.run(main, autostart: false, files: [("cabinet.txt", cabinet)], scene)
}

pub fn answer_to(sketch: Str) -> CommandResult { run_command("", input: sketch) }

pub fn saved_plan(file: Str) -> Text {
  (_, bytes) =
    saved_plans.first_where(((name, _)) => name == file) else panic("test/plans has no {file}")
  bytes.utf8_lossy()
}

// Returns the title of each board in a whole job.
pub fn boards_in(answer: CommandResult) -> List<Text> {
  answer.stdout.lines()
    .filter(line => line.starts_with("== ") and line != "== Whole job ==")
    .map(line => "{line.trim_chars("=").trim()}")
}

// Returns each part that's cut from any board, as in "Side (720 x 560)".
pub fn parts_in(answer: CommandResult) -> List<Text> {
  answer.stdout.split_text("\n\n")
    .list()
    .flat_map(section => table_rows(section, "Part"))
    .map(row => "{row[0]} ({row[1]})")
}

test "a sketch comes from a file or from standard input" with scenarios {
  with_tool(() => {
    expect run_command("cabinet.txt") == CommandResult { stdout: cabinet_plan }
    expect run_command("", input: cabinet) == CommandResult { stdout: cabinet_plan }
    expect run_command("-", input: cabinet) == CommandResult { stdout: cabinet_plan }
    expect run_command("--help").stdout.contains("usage")
  })
}

test "input that can't be read exits with 2" with scenarios {
  with_tool(() => {
    expect run_command("x")
      == CommandResult { exit_code: 2, stderr: "sawcuts: \"x\": no such file or folder\n" }
    expect answer_to(cabinet + "blade 4")
      == CommandResult { exit_code: 2, stderr: "sawcuts: line 14: a sketch has only one blade\n" }
    write_file("photo.jpg", [0xff, 0xd8])
    expect run_command("photo.jpg")
      == CommandResult { exit_code: 2, stderr: "sawcuts: a sketch has to be UTF-8 text\n" }
  })
}

test "a reader that goes away ends the tool with 141" with scenarios {
  with_tool(() => {
    process = start_command("cabinet.txt")
    process.close_output()
    expect process.wait_for_exit(1m) == 141
  })
}

// Returns none if the sketch is refused.
fn count_parts_cut(text: Str) -> Int? {
  board = plan_cuts(read_sketch(text).job) catch _ { return none }
  board.plan.pieces.count(piece => not piece.is_leftover())
}

test "one wrong or missing character never hangs the program or loses a part" (
  position: u16,
  typo: Ascii?,
) {
  var input = copy cabinet.bytes
  index = Int(position) % input.size
  if typo is some(byte) { input[index] = byte } else { _ = input.remove(index) }
  count = tasks.isolated(
    limits: tasks.Limits { cpu: :total(1s), memory: 1 << 28 },
    () => count_parts_cut(input.utf8_lossy()),
  )
  expect count is none | some(7)
}
