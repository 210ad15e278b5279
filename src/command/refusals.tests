// Drawn parts that can't be sawn, and how they're pointed out.
import server/scenarios { CommandResult }
import ../main { answer_to, cabinet, with_tool }
import ../samples { settings }

const pinwheel: Str = embed "../../examples/pinwheel.txt"
const pinwheel_refusal: Str = embed "../../test/pinwheel.out"

test "parts that interlock or cross the grain are highlighted" with scenarios {
  with_tool(() => {
    expect answer_to(pinwheel) == CommandResult { exit_code: 1, stdout: pinwheel_refusal }

    crossed = answer_to(cabinet.replace("180 <->", "180 ^v "))
    expect crossed.exit_code == 1
    expect crossed.stdout.contains("turn around.\n  Drawer front (760 x 180)\n\n")
    expect crossed.stdout.contains("| Shelf            | Drawer front ###| Back       |")
  })
}

test "parts that only fit if they interlock are highlighted, and no others" with scenarios {
  with_tool(() => {
    refusal = answer_to("""
      sheet 1206 x 1003
      blade 3
      +---------+---------+----------+
      | 600x400 | 400x600 | Post     |
      +---------+---------+ 200x1003 |
      | 400x600 | 600x400 |          |
      +---------+---------+----------+
      """)
    expect refusal == CommandResult {
      exit_code: 1,
      stdout: """
        At their true sizes, these parts interlock, and no other fit was found. Move one of them.
          Part 1 (600 x 400)
          Part 2 (400 x 600)
          Part 4 (400 x 600)
          Part 5 (600 x 400)

        +#########+#########+----------+
        # 600x400 # 400x600 # Post     |
        +#########+#########+ 200x1003 |
        # 400x600 # 600x400 #          |
        +#########+#########+----------+

        """,
    }
  })
}

test "a row that's too long is named, with what it needs" with scenarios {
  with_tool(() => {
    refusal = answer_to(cabinet.replace("2440", "2245"))
    expect refusal.exit_code == 1
    expect refusal.stdout.starts_with("""
      With 2 cuts of 3 mm, these parts need 2246 mm across, but the sheet has 2245.
        Left side (720 x 560)
        Right side (720 x 560)
        Top (800 x 560)
      """)
  })
}

test "doors that fit as they're labeled aren't blamed for a top that's too long" with scenarios {
  with_tool(() => {
    sketch = settings + """
      +--------------+--------------+--------------+--------------+
      |Door 600 x 900|Door 600 x 900|Door 600 x 900|Door 600 x 900|
      +--------------+--------------+--------------+--------------+
      |Top 2500 x 300                                             |
      +-----------------------------------------------------------+
      |                                                           |
      |                                                           |
      |                                                           |
      +-----------------------------------------------------------+
      """
    answer = answer_to(sketch)
    expect answer == CommandResult {
      exit_code: 1,
      stdout: """
        This part needs 2500 mm across, but the sheet has 2440.
          Top (2500 x 300)

        +--------------+--------------+--------------+--------------+
        |Door 600 x 900|Door 600 x 900|Door 600 x 900|Door 600 x 900|
        +--------------+--------------+--------------+--------------+
        |Top 2500 x 300 ############################################|
        +-----------------------------------------------------------+
        |                                                           |
        |                                                           |
        |                                                           |
        +-----------------------------------------------------------+

        """,
    }
  })
}

test "drawn parts are refused as they are with no list" with scenarios {
  with_tool(() => {
    expect answer_to(pinwheel + "need 1 Plinth 2500 x 100")
      == CommandResult { exit_code: 1, stdout: pinwheel_refusal }
  })
}

test "a part beside a pinwheel isn't blamed with it" with scenarios {
  with_tool(() => {
    sketch = settings + """
      +-----------------+-----------+----------+
      | A 700x400       | B         | Lid      |
      +-----------+-----+ 400x700   | 900x1100 |
      | C         |     |           |          |
      | 400x700   +-----+-----------+          |
      |           | D 700x400       |          |
      +-----------+-----------------+----------+
      """
    expect answer_to(sketch) == CommandResult {
      exit_code: 1,
      stdout: """
        These parts interlock, so no straight cut can separate them. Move one of them.
          A (700 x 400)
          B (400 x 700)
          C (400 x 700)
          D (700 x 400)

        +-----------------+-----------+----------+
        | A 700x400 ######| B ########| Lid      |
        +-----------+-----+ 400x700 ##| 900x1100 |
        | C ########|     |###########|          |
        | 400x700 ##+-----+-----------+          |
        |###########| D 700x400 ######|          |
        +-----------+-----------------+----------+

        """,
    }
  })
}

test "a part that follows the grain isn't blamed with one that crosses it" with scenarios {
  with_tool(() => {
    sketch = settings + """
      +---------------------+----------------------+
      | Side 720 x 560 <->  | Door 700 x 400 ^v    |
      +---------------------+----------------------+
      """
    expect answer_to(sketch) == CommandResult {
      exit_code: 1,
      stdout: """
        These parts are drawn against the sheet's grain. Redraw them a quarter turn around.
          Door (700 x 400)

        +---------------------+----------------------+
        | Side 720 x 560 <->  | Door 700 x 400 ^v ###|
        +---------------------+----------------------+

        """,
    }
  })
}

test "a grid that only fits as a pinwheel is refused" with scenarios {
  with_tool(() => {
    sketch = """
      sheet 803 x 803
      blade 3
      +-------------+-------------+
      | A 500x300   | B 300x500   |
      +-------------+-------------+
      | C 300x500   | D 500x300   |
      +-------------+-------------+
      """
    expect answer_to(sketch) == CommandResult {
      exit_code: 1,
      stdout: """
        At their true sizes, these parts interlock, and no other fit was found. Move one of them.
          A (500 x 300)
          B (300 x 500)
          C (300 x 500)
          D (500 x 300)

        +-------------+-------------+
        | A 500x300 ##| B 300x500 ##|
        +-------------+-------------+
        | C 300x500 ##| D 500x300 ##|
        +-------------+-------------+

        """,
    }
  })
}
