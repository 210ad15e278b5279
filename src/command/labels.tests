// Labels that could be misread, in a box or on a `need` line. src/label/ tests each rule in full.
import server/scenarios { CommandResult }
import ../main { answer_to, with_tool }
import ../samples { box_around, settings }

fn expect_refused_in_a_box(label: Str, reason: Str) {
  expect answer_to("{settings}{box_around(" {label} ")}")
    == CommandResult { exit_code: 2, stderr: "sawcuts: line 4, column 3: \"{label}\": {reason}\n" }
}

fn expect_refused_in_a_list(label: Str, reason: Str) {
  expect answer_to("{settings}need 2 {label}\n")
    == CommandResult { exit_code: 2, stderr: "sawcuts: line 3: {reason}\n" }
}

test "a size of three dimensions isn't cut as its width by its thickness" with scenarios {
  with_tool(() => {
    size = each(
      "2400 x 600 x 18",
      "2.4m x 600mm x 18mm",
      "8ft x 600 x 18",
      "48\" x 600 x 18",
      "720mm * 560mm x 18mm",
      "720 <-> x 560 x 18",
    )
    reason = "there should be just one size, of two numbers"
    expect_refused_in_a_list("Top {size}", reason)
    expect_refused_in_a_box("Top {size}", reason)
  })
}

test "a sum isn't cut at its last term" with scenarios {
  with_tool(() => {
    label = "Shelf {each("800 - 36", "800 - 18 - 18", "700 + 20 - 36", "764.5 - 36")} x 560"
    reason = "lengths are whole millimeters, from 1 to 1000000000"
    expect_refused_in_a_list(label, reason)
    expect_refused_in_a_box(label, reason)
  })
}

test "a count in a box doesn't end up in the name" with scenarios {
  with_tool(() => {
    label = each(
      "Side 2 No 720 x 560",
      "Side 2 No 720 x 560 <->",
      "Side (2 No) 720 x 560",
      "Side \{2} 720 x 560",
    )
    expect_refused_in_a_box(label, "a box is one part, so draw a box for each copy")
  })
}

test "a label with a quantity or an unknown arrow is never cut as one unmarked part"
    with scenarios {
  with_tool(() => {
    (label, reason) = each(
      ("Side X2 720 x 560", "a box is one part, so draw a box for each copy"),
      ("2 x Side 720 x 560", "a box is one part, so draw a box for each copy"),
      ("Side 720 x 560 ➔", "mark the grain with <-> or ^v, or leave it out"),
    )
    expect answer_to("sheet 2440 x 1220 ^v\nblade 3\n{box_around(label)}") == CommandResult {
      exit_code: 2,
      stderr: "sawcuts: line 4, column 2: \"{label}\": {reason}\n",
    }
  })
}

test "a remark on a need line doesn't set the grain, and a box may still have a #" with scenarios {
  with_tool(() => {
    label = "Door 700 x 400 # kitchen -> left"
    expect answer_to("{settings}{box_around(" {label} ")}").stdout
      .contains("Door # kitchen left  700 x 400     0    0  along 700")
    expect_refused_in_a_list(
      "Door 400 x 700 # kitchen -> left",
      "a comment needs a line of its own",
    )
  })
}
