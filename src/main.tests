// These tests run the real main on a simulated machine.
import tasks
import server/scenarios { CommandResult, run_command, start_command, write_file }
import ./model { table_rows }
import ./samples { box_around, settings }

pub const cabinet: Str = embed "../examples/cabinet.txt"
pub const cabinet_plan: Str = embed "../test/cabinet.out"
const pinwheel: Str = embed "../examples/pinwheel.txt"
const pinwheel_refusal: Str = embed "../test/pinwheel.out"
const saved_plans = embed "../test/plans/"

pub fn with_tool(scene: fn()) {
  scenarios.run(main, autostart: false, files: [("cabinet.txt", cabinet)], scene)
}

pub fn answer_to(sketch: Str) -> CommandResult { run_command("", input: sketch) }

pub fn saved_plan(file: Str) -> Text {
  (_, bytes) =
    saved_plans.first_where(((name, _)) => name == file) else panic("test/plans has no {file}")
  bytes.utf8_lossy()
}

// Returns the title of each board in a whole job.
pub fn boards_in(answer: CommandResult) -> List<Text> {
  answer.stdout.lines()
    .filter(line => line.starts_with("== ") and line != "== Whole job ==")
    .map(line => "{line.trim_chars("=").trim()}")
}

// Returns each part that's cut from any board, as in "Side (720 x 560)".
pub fn parts_in(answer: CommandResult) -> List<Text> {
  answer.stdout.split_text("\n\n")
    .list()
    .flat_map(section => table_rows(section, "Part"))
    .map(row => "{row[0]} ({row[1]})")
}

test "a sketch comes from a file or from standard input" with scenarios {
  with_tool(() => {
    expect run_command("cabinet.txt") == CommandResult { stdout: cabinet_plan }
    expect run_command("", input: cabinet) == CommandResult { stdout: cabinet_plan }
    expect run_command("-", input: cabinet) == CommandResult { stdout: cabinet_plan }
    expect run_command("--help").stdout.contains("usage")
  })
}

test "a part that fills the sheet, or nearly" with scenarios {
  with_tool(() => {
    box = "blade 3\n{box_around("600x400")}"
    expect answer_to("sheet 600x400\n{box}").stdout.contains("No cuts are needed.")
    shaved = answer_to("sheet 602x400\n{box}").stdout
    expect shaved.contains("nothing: 2 mm shaved off") and shaved.contains("Nothing is left over.")
  })
}

test "parts that interlock or cross the grain are highlighted" with scenarios {
  with_tool(() => {
    expect answer_to(pinwheel) == CommandResult { exit_code: 1, stdout: pinwheel_refusal }

    crossed = answer_to(cabinet.replace("180 <->", "180 ^v "))
    expect crossed.exit_code == 1
    expect crossed.stdout.contains("turn around.\n  Drawer front (760 x 180)\n\n")
    expect crossed.stdout.contains("| Shelf            | Drawer front ###| Back       |")
  })
}

test "parts that only fit if they interlock are highlighted, and no others" with scenarios {
  with_tool(() => {
    refusal = answer_to("""
      sheet 1206 x 1003
      blade 3
      +---------+---------+----------+
      | 600x400 | 400x600 | Post     |
      +---------+---------+ 200x1003 |
      | 400x600 | 600x400 |          |
      +---------+---------+----------+
      """)
    expect refusal == CommandResult {
      exit_code: 1,
      stdout: """
        At their true sizes, these parts interlock, and no other fit was found. Move one of them.
          Part 1 (600 x 400)
          Part 2 (400 x 600)
          Part 4 (400 x 600)
          Part 5 (600 x 400)

        +#########+#########+----------+
        # 600x400 # 400x600 # Post     |
        +#########+#########+ 200x1003 |
        # 400x600 # 600x400 #          |
        +#########+#########+----------+

        """,
    }
  })
}

test "a line that's drawn a little off is cut, if nothing else fits" with scenarios {
  with_tool(() => {
    plan = answer_to("""
      sheet 2440 x 1220
      blade 3
      +-----------------+-----------------+
      | Top 1233 x 614  | Back 1204 x 674 |
      +----------------++-----------------+
      | Lid 1016 x 603 | Shelf 1204 x 514 |
      +----------------+------------------+
      """)
    expect plan.exit_code == 0
    expect plan.stdout.contains("""
      Top    1233 x 614     0    0  not marked
      Back   1204 x 674  1236    0  not marked
      Lid    1016 x 603     0  617  not marked
      Shelf  1204 x 514  1236  677  not marked
      """)
  })
}

test "a row that's too long is named, with what it needs" with scenarios {
  with_tool(() => {
    refusal = answer_to(cabinet.replace("2440", "2245"))
    expect refusal.exit_code == 1
    expect refusal.stdout.starts_with("""
      With 2 cuts of 3 mm, these parts need 2246 mm across, but the sheet has 2245.
        Left side (720 x 560)
        Right side (720 x 560)
        Top (800 x 560)
      """)
  })
}

test "a part is never printed under the name of a piece that's to be cut" with scenarios {
  with_tool(() => {
    name = each("3a", "3B", "10b", "sheet", "Sheet")
    plan = answer_to(cabinet.replace("Shelf", name.pad_end(5))).stdout
    expect plan.contains("764  left  Part {name} (764 x 540)")
    expect plan.contains("\n" + "Part {name}".pad_end(14) + "764 x 540")
  })
}

test "boxes whose corners overlap in the sketch are each cut once, or are too long" with scenarios {
  with_tool(() => {
    boxes = """
      blade 3
      +-------+
      |600x100+------+
      +------+500x100|
             +-------+
      """
    plan = answer_to("sheet 1103 x 100\n{boxes}").stdout
    expect plan.contains(
      "1  sheet  crosscut    600  left  Part 1 (600 x 100)  Part 2 (500 x 100)\n\n"
    )

    refusal = answer_to("sheet 1103 x 99\n{boxes}").stdout
    expect refusal.starts_with("This part needs 100 mm down, but the sheet has 99.\n")
  })
}

test "input that can't be read exits with 2" with scenarios {
  with_tool(() => {
    expect run_command("x")
      == CommandResult { exit_code: 2, stderr: "sawcuts: \"x\": no such file or folder\n" }
    expect answer_to(cabinet + "blade 4")
      == CommandResult { exit_code: 2, stderr: "sawcuts: line 14: a sketch has only one blade\n" }
    write_file("photo.jpg", [0xff, 0xd8])
    expect run_command("photo.jpg")
      == CommandResult { exit_code: 2, stderr: "sawcuts: a sketch has to be UTF-8 text\n" }
  })
}

// Returns none if the sketch is refused.
fn count_parts_cut(text: Str) -> Int? {
  board = plan_cuts(read_sketch(text).job) catch _ { return none }
  board.plan.pieces.count(piece => not piece.is_leftover())
}

test "one wrong or missing character never hangs the program or loses a part" (
  position: u16,
  typo: Ascii?,
) {
  var input = copy cabinet.bytes
  index = Int(position) % input.size
  if typo is some(byte) { input[index] = byte } else { _ = input.remove(index) }
  count = tasks.isolated(
    limits: tasks.Limits { cpu: :total(1s), memory: 1 << 28 },
    () => count_parts_cut(input.utf8_lossy()),
  )
  expect count is none | some(7)
}

test "a reader that goes away ends the tool with 141" with scenarios {
  with_tool(() => {
    process = start_command("cabinet.txt")
    process.close_output()
    expect process.wait_for_exit(1m) == 141
  })
}

test "the largest lengths give exact areas" with scenarios {
  with_tool(() => {
    box = box_around("999999999x1")
    plan = answer_to("sheet 1000000000x1000000000\nblade 1000000000\n{box}")
    expect plan.stdout.ends_with("""
      parts                    999,999,999
      leftovers                          0
      sawdust      999,999,999,000,000,001
      sheet      1,000,000,000,000,000,000

      """)
  })
}

test "drawn parts are refused as they are with no list" with scenarios {
  with_tool(() => {
    expect answer_to(pinwheel + "need 1 Plinth 2500 x 100")
      == CommandResult { exit_code: 1, stdout: pinwheel_refusal }
  })
}

test "doors that fit as they're labeled aren't blamed for a top that's too long" with scenarios {
  with_tool(() => {
    sketch = settings + """
      +--------------+--------------+--------------+--------------+
      |Door 600 x 900|Door 600 x 900|Door 600 x 900|Door 600 x 900|
      +--------------+--------------+--------------+--------------+
      |Top 2500 x 300                                             |
      +-----------------------------------------------------------+
      |                                                           |
      |                                                           |
      |                                                           |
      +-----------------------------------------------------------+
      """
    answer = answer_to(sketch)
    expect answer == CommandResult {
      exit_code: 1,
      stdout: """
        This part needs 2500 mm across, but the sheet has 2440.
          Top (2500 x 300)

        +--------------+--------------+--------------+--------------+
        |Door 600 x 900|Door 600 x 900|Door 600 x 900|Door 600 x 900|
        +--------------+--------------+--------------+--------------+
        |Top 2500 x 300 ############################################|
        +-----------------------------------------------------------+
        |                                                           |
        |                                                           |
        |                                                           |
        +-----------------------------------------------------------+

        """,
    }
  })
}
