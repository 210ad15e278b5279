// The surprises that README.md lists under "Limits". If one is mended, change it there too.
import server/scenarios { CommandResult }
import ../main { answer_to, boards_in, parts_in, with_tool }
import ../samples { box_around, settings }

fn parts_for(lines: Str) -> List<Text> { parts_in(answer_to("{settings}{lines}")) }

test "some units, sums and third dimensions pass for part of the name" with scenarios {
  with_tool(() => {
    (label, part) = each(
      ("Shelf (in.) 30 x 12", "Shelf (in.) (30 x 12)"),
      ("30 x 12 <-> in.", "in. (30 x 12)"),
      ("800 minus 36 x 560", "800 minus (36 x 560)"),
      ("400 + 400 - 500 x 560", "400 + 400 - (500 x 560)"),
      ("720 by 560 x 18", "720 by (560 x 18)"),
    )
    expect parts_for("need 1 {label}") == [part]
  })
}

test "thickness is only part of a name, and can pass for a count" with scenarios {
  with_tool(() => {
    answer = answer_to("{settings}need 1 18 mm Side 720 x 560\nneed 1 6 mm Back 700 x 500")
    expect boards_in(answer) == ["Sheet 1"]
    expect parts_for("need 6 mm back 700 x 500").size == 6
  })
}

test "some harmless names are refused, as another unit or a sum" with scenarios {
  with_tool(() => {
    label = each("Side 720 x 560 in oak", "Cabinet 900 - 720 x 560", "Drawer 60 cm - 560 x 400")
    expect answer_to("{settings}need 1 {label}") == CommandResult {
      exit_code: 2,
      stderr: "sawcuts: line 3: lengths are whole millimeters, from 1 to 1000000000\n",
    }
  })
}

test "a + beside a box-drawing line is a wall" with scenarios {
  with_tool(() => {
    lines = each("│ Top + lip │\n│ 720 x 560 │", "│ 720 x 560 │\n│ Top + lip │")
    expect answer_to("{settings}┌───────────┐\n{lines}\n└───────────┘").stderr
      .contains("its box isn't a rectangle")
  })
}

test "a box that's drawn with # is all comment" with scenarios {
  with_tool(() => {
    hashed = "#################\n# Top 720 x 560 #\n#################\n"
    expect parts_for(hashed + box_around("Side 720 x 560")) == ["Side (720 x 560)"]
  })
}

test "the order of an unmarked size can cost a sheet" with scenarios {
  with_tool(() => {
    expect boards_in(answer_to("{settings}need 3 Panel 1220 x 800")) == ["Sheet 1", "Sheet 2"]
    expect boards_in(answer_to("{settings}need 3 Panel 800 x 1220")) == ["Sheet 1"]
  })
}
