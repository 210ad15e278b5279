// The checks that a sketch's grain can be trusted: on a marked part, on the sheet and on bars.
import server/scenarios { CommandResult }
import ../main { answer_to, cabinet, cabinet_plan, parts_in, saved_plan, with_tool }
import ../samples { doors, settings }

test "a size that's the other way round is turned, or refused if it's marked" with scenarios {
  with_tool(() => {
    rail = answer_to(cabinet.replace("760 x 100", "100 x 760"))
    expect rail.stdout
      == cabinet_plan.replace("746  not marked", "746  not marked, turned to match its box")

    front = answer_to(cabinet.replace("760 x 180", "180 x 760"))
    expect front.exit_code == 1
    expect front.stdout.contains("closer to scale.\n  Drawer front (180 x 760)\n\n")
  })
}

test "a marked part that's drawn 4 to 3 the other way round is refused in a small sketch too"
    with scenarios {
  with_tool(() => {
    sketch = settings + """
      +--------+--------------+
      |Door    |              |
      |900x600 |              |
      |<->     |              |
      |        |              |
      |        |              |
      +--------+--------------+
      """
    refusal = answer_to(sketch)
    expect refusal.exit_code == 1
    expect refusal.stdout.contains("closer to scale.\n  Door (900 x 600)\n\n")
  })
}

test "a tall box with a wide, marked label is refused with no outline too" with scenarios {
  with_tool(() => {
    sketch = settings + """
      +-----------+
      | Door      |
      | 900 x 300 |
      | <->       |
      """
    bottom = "\n+-----------+\n"
    refusal = """
      These parts are drawn one way and labeled the other, so their grain could follow either side.
      Write each size as across x down, or redraw the box closer to scale.
        Door (900 x 300)

      +-----------+
      | Door #####|
      | 900 x 300 |
      | <-> ######|
      """
    expect answer_to(sketch + "\n|           |".repeat(8) + bottom)
      == CommandResult { exit_code: 1, stdout: refusal + "\n|###########|".repeat(8) + bottom }
  })
}

test "every marked part that's drawn the other way round is named" with scenarios {
  with_tool(() => {
    sketch = settings + """
      +-------+-------+
      |Door   |Back   |
      |900x300|900x300|
      |<->    |       |
      |       |       |
      |       |       |
      |       |       |
      +-------+-------+
      |Rail 90x700 <->|
      +---------------+
      """
    refusal = answer_to(sketch)
    expect refusal.exit_code == 1
    expect refusal.stdout.contains("closer to scale.\n  Door (900 x 300)\n  Rail (90 x 700)\n\n")
  })
}

test "a box that's exactly 5 to 4 on screen isn't clearly tall" with scenarios {
  with_tool(() => {
    sketch = settings + """
      +---------------+
      | Door          |
      | 900 x 300     |
      | <->           |
      """
    plan = saved_plan("one_door.out")
    (blank, bottom) = ("\n|               |", "\n+---------------+\n")
    expect answer_to(sketch + blank.repeat(6) + bottom) == CommandResult { stdout: plan }
    expect answer_to(sketch + blank.repeat(7) + bottom).exit_code == 1
  })
}

const wide_outline = """
  blade 3
  +---------------+-------------------------------+
  | Side          |                               |
  | 720 x 560     |                               |
  | <->           |                               |
  |               |                               |
  +---------------+                               |
  |                                               |
  |                                               |
  |                                               |
  |                                               |
  |                                               |
  |                                               |
  +-----------------------------------------------+
  """

// Returns the rest of a tall outline, below its parts.
fn tall_outline_end(blank_rows: Int) -> Text {
  "\n|                       |".repeat(blank_rows) + "\n+-----------------------+\n"
}

fn sheet_refusal(line: Int, swapped: Str) -> CommandResult {
  CommandResult {
    exit_code: 2,
    stderr: "sawcuts: line {line}: the sheet's size is across x down, so the drawing suggests "
      + "{swapped}. If the size is right as written, draw the sheet's outline to that shape\n",
  }
}

test "a sheet whose size would put its grain along the wrong side is refused" with scenarios {
  with_tool(() => {
    expect answer_to("sheet 1220 x 2440 <->\n{wide_outline}") == sheet_refusal(1, "2440 x 1220")
    expect answer_to("# A side\n{wide_outline}\n\nsheet 1220 x 2440 <->")
      == sheet_refusal(17, "2440 x 1220")

    tall = """
      sheet 2440 x 1220 ^v
      blade 3
      +-----------+-----------+
      | Side      |           |
      | 560 x 720 |           |
      | ^v        |           |
      |           |           |
      |           |           |
      |           |           |
      |           |           |
      +-----------+           |
      """
    expect answer_to(tall + tall_outline_end(15)) == sheet_refusal(1, "1220 x 2440")
  })
}

test "the sheet's refusal comes before any of the planner's" with scenarios {
  with_tool(() => {
    (from, to) = each(("<->", "^v "), ("720 x 560 ", "2000 x 560"), ("720 x 560", "300 x 900"))
    expect answer_to("sheet 1220 x 2440 <->\n{wide_outline.replace(from, to)}")
      == sheet_refusal(1, "2440 x 1220")
  })
}

test "a sheet is taken as written if no part is marked, or if it's drawn to that shape"
    with scenarios {
  with_tool(() => {
    plan = saved_plan("tall_sheet.out")
    expect answer_to("sheet 1220 x 2440 <->\n{wide_outline.replace("<->", "   ")}")
      == CommandResult { stdout: plan.replace("along 720", "not marked") }

    tall = """
      sheet 1220 x 2440 <->
      blade 3
      +--------------+--------+
      | Side         |        |
      | 720 x 560    |        |
      | <->          |        |
      |              |        |
      +--------------+        |
      """
    expect answer_to(tall + tall_outline_end(18)) == CommandResult { stdout: plan }
  })
}

test "a listed part's mark counts in the check on the sheet" with scenarios {
  with_tool(() => {
    sketch =
      "sheet 1220 x 2440 <->\nblade 3\nneed 2 Side 720 x 560 <->\n{doors.replace("<->", "   ")}"
    expect answer_to(sketch) == sheet_refusal(1, "2440 x 1220")
    expect answer_to(sketch.replace("560 <->", "560"))
      == answer_to(sketch.replace("need", "# need"))
  })
}

test "with no drawing the sheet is taken as written, but an empty outline is a drawing"
    with scenarios {
  with_tool(() => {
    list = "sheet 1220 x 2440 <->\nblade 3\nneed 2 Side 720 x 560 <->\n"
    rule = "+----------+\n"
    expect answer_to(list).stdout.starts_with("== Sheet 1 ==\n\nSheet 1220 x 2440, ")
    expect answer_to(list + rule) == answer_to(list)
    expect answer_to("{list}{rule}|          |\n{rule}") == sheet_refusal(1, "2440 x 1220")
  })
}

test "grain that's drawn as ||| in a box of one line isn't taken for walls" with scenarios {
  with_tool(() => {
    sketch = settings + """
      +--------------------------+
      | Door 720 x 560 |||       |
      +--------------------------+
      """
    refusal = answer_to(sketch)
    expect refusal == CommandResult {
      exit_code: 2,
      stderr: "sawcuts: line 4: ||| could be walls or grain. Grain is marked with ^v or <->\n",
    }
  })
}

test "two | side by side are walls, and a comment may have more" with scenarios {
  with_tool(() => {
    sketch = settings + """
      # ||| is only a comment here
      +---------------++-----------+
      | 2 Sides       || offcut    |
      | 720 x 560 <-> || 700 x 560 |
      +---------------++-----------+
      """
    answer = answer_to(sketch)
    expect parts_in(answer) == ["2 Sides (720 x 560)", "offcut (700 x 560)"]
    expect answer == CommandResult { stdout: saved_plan("double_wall.out") }
  })
}
