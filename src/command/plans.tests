// Plans for drawn parts on one sheet.
import server/scenarios { CommandResult }
import ../main { answer_to, cabinet, parts_in, saved_plan, with_tool }
import ../samples { box_around, settings }

test "a part that fills the sheet, or nearly" with scenarios {
  with_tool(() => {
    box = "blade 3\n{box_around("600x400")}"
    expect answer_to("sheet 600x400\n{box}").stdout.contains("No cuts are needed.")
    shaved = answer_to("sheet 602x400\n{box}").stdout
    expect shaved.contains("nothing: 2 mm shaved off") and shaved.contains("Nothing is left over.")
  })
}

test "a line that's drawn a little off is cut, if nothing else fits" with scenarios {
  with_tool(() => {
    plan = answer_to("""
      sheet 2440 x 1220
      blade 3
      +-----------------+-----------------+
      | Top 1233 x 614  | Back 1204 x 674 |
      +----------------++-----------------+
      | Lid 1016 x 603 | Shelf 1204 x 514 |
      +----------------+------------------+
      """)
    expect plan.exit_code == 0
    expect plan.stdout.contains("""
      Top    1233 x 614     0    0  not marked
      Back   1204 x 674  1236    0  not marked
      Lid    1016 x 603     0  617  not marked
      Shelf  1204 x 514  1236  677  not marked
      """)
  })
}

test "boxes whose corners overlap in the sketch are each cut once, or are too long" with scenarios {
  with_tool(() => {
    boxes = """
      blade 3
      +-------+
      |600x100+------+
      +------+500x100|
             +-------+
      """
    plan = answer_to("sheet 1103 x 100\n{boxes}").stdout
    expect plan.contains(
      "1  sheet  crosscut    600  left  Part 1 (600 x 100)  Part 2 (500 x 100)\n\n"
    )

    refusal = answer_to("sheet 1103 x 99\n{boxes}").stdout
    expect refusal.starts_with("This part needs 100 mm down, but the sheet has 99.\n")
  })
}

test "a part is never printed under the name of a piece that's to be cut" with scenarios {
  with_tool(() => {
    name = each("3a", "3B", "10b", "sheet", "Sheet")
    plan = answer_to(cabinet.replace("Shelf", name.pad_end(5))).stdout
    expect plan.contains("764  left  Part {name} (764 x 540)")
    expect plan.contains("\n" + "Part {name}".pad_end(14) + "764 x 540")
  })
}

test "the largest lengths give exact areas" with scenarios {
  with_tool(() => {
    box = box_around("999999999x1")
    plan = answer_to("sheet 1000000000x1000000000\nblade 1000000000\n{box}")
    expect plan.stdout.ends_with("""
      parts                    999,999,999
      leftovers                          0
      sawdust      999,999,999,000,000,001
      sheet      1,000,000,000,000,000,000

      """)
  })
}

test "a sketch may have box-drawing characters, a kerf, scrap and a part with no name"
    with scenarios {
  with_tool(() => {
    sketch = """
      sheet 1200 x 600 <->
      kerf 4
      ┌───────────────────┬──────────────┬───────┐
      │ 2a 300 x 700      │ 400 × 300 ↔  │ scrap │
      ├───────────────────┴──────────────┘       │
      │                                          │
      │                                          │
      │                                          │
      └──────────────────────────────────────────┘
      """
    answer = answer_to(sketch)
    expect parts_in(answer) == ["Part 2a (700 x 300)", "Part 2 (400 x 300)"]
    expect answer == CommandResult { stdout: saved_plan("box_drawing.out") }
  })
}

test "doors that are too long as they're drawn are cut as they're labeled" with scenarios {
  with_tool(() => {
    sketch = settings + """
      +--------------+--------------+--------------+--------------+
      |Door 600 x 900|Door 600 x 900|Door 600 x 900|Door 600 x 900|
      +--------------+--------------+--------------+--------------+
      |Top 2400 x 250                                             |
      +-----------------------------------------------------------+
      |                                                           |
      |                                                           |
      |                                                           |
      +-----------------------------------------------------------+
      """
    answer = answer_to(sketch)
    expect parts_in(answer).count(part => part == "Door (600 x 900)") == 4
    expect answer == CommandResult { stdout: saved_plan("doors_as_labeled.out") }
  })
}

test "a nearly square part is turned to match its box, if nothing else fits" with scenarios {
  with_tool(() => {
    sketch = """
      sheet 1000 x 900
      blade 3
      +----------------+
      | Lid 900 x 1000 |
      +----------------+
      """
    answer = answer_to(sketch)
    expect parts_in(answer) == ["Lid (1000 x 900)"]
    expect answer == CommandResult { stdout: saved_plan("turned_lid.out") }
  })
}
