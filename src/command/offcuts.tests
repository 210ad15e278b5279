// When the drawn parts are cut from an offcut, and which way it lies.
import server/scenarios { CommandResult }
import ../main { answer_to, boards_in, saved_plan, with_tool }
import ../samples { doors, settings }

const back_and_base = """
  +---------------+-----------+---------------------+
  | Back          | Base      |                     |
  | 700 x 400     | 500 x 350 |                     |
  +---------------+-----------+                     |
  |                                                 |
  |                                                 |
  |                                                 |
  |                                                 |
  |                                                 |
  |                                                 |
  +-------------------------------------------------+
  """

test "the drawn parts come from an offcut that holds them" with scenarios {
  with_tool(() => {
    sketch = settings + """
      have 1500 x 500 <->
      {doors}
      """
    answer = answer_to(sketch)
    expect boards_in(answer) == ["Offcut on line 3"]
    expect answer == CommandResult { stdout: saved_plan("drawn_on_offcut.out") }
  })
}

test "with no need line, an offcut that's too small for the drawn parts adds nothing"
    with scenarios {
  with_tool(() => {
    sketch = settings + """
      have 900 x 600 <->
      {doors}
      """
    answer = answer_to(sketch)
    expect answer.stdout.starts_with("Sheet 2440 x 1220, ")
    expect answer == CommandResult { stdout: saved_plan("offcut_too_small.out") }
  })
}

test "an offcut that's an exact fit is taken, and one that's 1 mm short isn't" with scenarios {
  with_tool(() => {
    sketch = settings + """
      have 1202 x 900
      have 1203 x 400
      {back_and_base}
      """
    answer = answer_to(sketch)
    expect boards_in(answer) == ["Offcut on line 4"]
    expect answer == CommandResult { stdout: saved_plan("exact_offcut.out") }
  })
}

test "the first offcut that holds the drawn parts is taken, as written if it can be"
    with scenarios {
  with_tool(() => {
    sketch = settings + """
      have 1250 x 1400
      have 1210 x 410
      {back_and_base}
      """
    answer = answer_to(sketch)
    expect boards_in(answer) == ["Offcut on line 3"]
    expect answer == CommandResult { stdout: saved_plan("first_offcut.out") }
  })
}

test "the drawn parts are never split between offcuts" with scenarios {
  with_tool(() => {
    sketch = settings + """
      have 710 x 410
      have 510 x 360
      have 1300 x 399
      {back_and_base}
      """
    answer = answer_to(sketch)
    expect answer.stdout.starts_with("Sheet 2440 x 1220, ")
    expect answer == CommandResult { stdout: saved_plan("never_split.out") }
  })
}

test "the drawn parts are refused if the sheet is too small, though an offcut isn't"
    with scenarios {
  with_tool(() => {
    sketch = settings + """
      have 3000 x 500
      +---------------+---------------+-----------------+
      | Left door     | Right door    |                 |
      | 1300 x 446    | 1300 x 446    |                 |
      +---------------+---------------+                 |
      |                                                 |
      |                                                 |
      |                                                 |
      +-------------------------------------------------+
      """
    answer = answer_to(sketch)
    expect answer == CommandResult {
      exit_code: 1,
      stdout: """
        With 1 cut of 3 mm, these parts need 2603 mm across, but the sheet has 2440.
          Left door (1300 x 446)
          Right door (1300 x 446)

        +---------------+---------------+-----------------+
        | Left door ####| Right door ###|                 |
        | 1300 x 446 ###| 1300 x 446 ###|                 |
        +---------------+---------------+                 |
        |                                                 |
        |                                                 |
        |                                                 |
        +-------------------------------------------------+

        """,
    }
  })
}

test "the drawn parts' offcut is the first board for listed parts too" with scenarios {
  with_tool(() => {
    sketch = settings + """
      have 620 x 320
      have 1210 x 720
      need 4 Shelf 600 x 300
      {back_and_base}
      """
    answer = answer_to(sketch)
    expect boards_in(answer) == ["Offcut on line 4", "Offcut on line 3", "Sheet 1"]
    expect answer == CommandResult { stdout: saved_plan("drawn_offcut_first.out") }
  })
}

test "an offcut is turned if the drawn parts only fit that way" with scenarios {
  with_tool(() => {
    sketch = settings + """
      have 450 x 1300
      {back_and_base}
      """
    answer = answer_to(sketch)
    expect boards_in(answer) == ["Offcut on line 3, turned"]
    expect answer == CommandResult { stdout: saved_plan("turned_to_fit.out") }
  })
}

test "a turned offcut's plan gives its grain as it lies, and listed parts follow that"
    with scenarios {
  with_tool(() => {
    sketch = "{settings}have 1500 x 600 <->\nneed 1 Rail 90 x 500 ^v\n{doors}"
    as_written = answer_to(sketch).stdout
    expect as_written.contains("Rail        500 x 90      0  449  along 500")
    expect answer_to(sketch.replace("1500 x 600 <->", "600 x 1500 ^v"))
      == CommandResult { stdout: as_written.replace("line 3 ==", "line 3, turned ==") }
  })
}

test "marked doors stay on the sheet if an offcut would cross their grain, or has none"
    with scenarios {
  with_tool(() => {
    sketch = "{settings}{doors}\n"
    offcut = each("1500 x 500 ^v", "500 x 1500 <->", "1500 x 500", "500 x 1500")
    expect answer_to("{sketch}have {offcut}") == answer_to(sketch)
  })
}

test "an offcut is turned for its grain alone, after one that can't be is passed over"
    with scenarios {
  with_tool(() => {
    sketch = settings + """
      have 1500 x 500 ^v
      have 1500 x 1500 ^v
      +---------------+---------------+-----------------+
      | Left door     | Right door    |                 |
      | 700 x 400 <-> | 700 x 400 <-> |                 |
      +---------------+---------------+                 |
      |                                                 |
      |                                                 |
      |                                                 |
      +-------------------------------------------------+
      """
    answer = answer_to(sketch)
    expect boards_in(answer) == ["Offcut on line 4, turned"]
    expect answer == CommandResult { stdout: saved_plan("turned_for_grain.out") }
  })
}
