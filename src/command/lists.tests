// Parts that are listed on `need` lines.
import server/scenarios { CommandResult }
import ../main { answer_to, boards_in, parts_in, saved_plan, with_tool }
import ../samples { doors, settings }

test "listed parts come from what the drawn ones leave" with scenarios {
  with_tool(() => {
    sketch = settings + """
      need 1 Rail 864 x 100
      need 2 Shelf 864 x 300 <->
      {doors}
      """
    answer = answer_to(sketch)
    expect boards_in(answer) == ["Sheet 1"]
    expect answer == CommandResult { stdout: saved_plan("listed_after_drawn.out") }
  })
}

test "a list with no drawing takes as many sheets as it needs" with scenarios {
  with_tool(() => {
    answer = answer_to("{settings}need 5 Panel 1200 x 608 <->")
    expect boards_in(answer) == ["Sheet 1", "Sheet 2"]
    expect answer == CommandResult { stdout: saved_plan("two_sheets.out") }
  })
}

test "the drawn sheet comes before an offcut" with scenarios {
  with_tool(() => {
    sketch = settings + """
      need 1 Back 600 x 400
      need 1 Top 500 x 1300 ^v
      have 600 x 400
      {doors}
      """
    answer = answer_to(sketch)
    expect boards_in(answer) == ["Sheet 1"]
    expect answer == CommandResult { stdout: saved_plan("drawn_sheet_first.out") }
  })
}

test "offcuts come before a new sheet, if their size and grain will do" with scenarios {
  with_tool(() => {
    sketch = settings + """
      have 800 x 700
      have 300 x 300 <->
      have 650 x 800 ^v
      need 1 Cleat 90 x 780
      need 2 Shelf 798 x 300 <->
      """
    answer = answer_to(sketch)
    expect boards_in(answer) == ["Offcut on line 3", "Offcut on line 5"]
    expect answer == CommandResult { stdout: saved_plan("listed_on_offcuts.out") }
  })
}

test "the whole job's areas are exact beyond 64 bits" with scenarios {
  with_tool(() => {
    list = "sheet 1000000000x1000000000\nblade 1\nneed 20 Slab 999999998x1000000000"
    expect answer_to(list).stdout.ends_with("""
      parts      19,999,999,960,000,000,000
      leftovers              20,000,000,000
      sawdust                20,000,000,000
      wood       20,000,000,000,000,000,000

      """)
  })
}

test "listed parts that fit nowhere are named" with scenarios {
  with_tool(() => {
    sketch = settings + """
      need 2 Plinth 2500 x 100
      need 1 Shelf 764 x 300 <->
      need 3 Top 600 x 1300 <->
      """
    answer = answer_to(sketch)
    expect answer == CommandResult {
      exit_code: 1,
      stdout: """
        There's no room for these parts, even on a new sheet.
          Plinth (2500 x 100)
          Top (600 x 1300)

        """,
    }
  })
}

test "a mistake in a need line exits with 2" with scenarios {
  with_tool(() => {
    sketch = settings + """
      need 2 Side 720 x 560 <->
      need Shelf 764 x 300 <->
      """
    answer = answer_to(sketch)
    expect answer == CommandResult {
      exit_code: 2,
      stderr: "sawcuts: line 4: give a count from 1 to 999 and then a label, such as: "
        + "need 4 Shelf 764 x 300\n",
    }
  })
}

test "an x after a listed count doesn't end up in the name" with scenarios {
  with_tool(() => {
    sketch = settings + """
      need 2 x Shelf 600 x 300
      need 1 X brace 640 x 80
      need 1 Shelf 2 - 720 x 560 <->
      need 1 Door #2 400 x 700
      """
    answer = answer_to(sketch)
    expect parts_in(answer).count(part => part == "Shelf (600 x 300)") == 2
    expect answer == CommandResult { stdout: saved_plan("x_after_count.out") }
  })
}

test "a listed name may have numbers, measures and a no in it" with scenarios {
  with_tool(() => {
    sketch = settings + """
      need 2 x 3 Shelf 600 x 300
      need 1 Back 6mm - 720 x 560
      need 1 60 cm drawer 564 x 140 <->
      need 1 Door 2 no handle 700 x 400 <->
      """
    answer = answer_to(sketch)
    expect parts_in(answer).count(part => part == "3 Shelf (600 x 300)") == 2
    expect answer == CommandResult { stdout: saved_plan("numbers_in_names.out") }
  })
}

test "a measure before a dash is a sum if it's larger than the width" with scenarios {
  with_tool(() => {
    sketch = settings + """
      need 1 Back 6mm - 720 x 560
      need 1 Drawer 60 cm - 560 x 400
      """
    expect answer_to(sketch) == CommandResult {
      exit_code: 2,
      stderr: "sawcuts: line 4: lengths are whole millimeters, from 1 to 1000000000\n",
    }
  })
}
