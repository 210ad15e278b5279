import ./samples { job_of, pinwheel }

// Returns the size of the layout, or what's in the way.
fn outcome(sheet: (Int, Int), rows: [Str], sizes: [(Int, Int)]) -> Text {
  job = job_of(sheet, rows, sizes)
  layout = arrange(
    job,
    job.parts.map(part => Layout.single(part, part.label.size, job.blade)),
  ) catch obstacle {
    kind: Text = match obstacle {
      :against_grain(_) | :grain_in_doubt(_) => panic("arrange doesn't look at the grain")
      :interlocked(_) => "interlocked"
      :only_fits_interlocked(_) => "only fits interlocked"
      :too_long(row) => "{row.length} {row.axis.name}"
    }

    return "{kind} {obstacle.culprits()}"
  }

  "{layout.size}"
}

test "the blade needs room between two parts" {
  expect outcome((1003, 400), ["ab"], [(600, 400), (400, 300)]) == "1003 x 400"
  expect outcome((1002, 400), ["ab"], [(600, 400), (400, 300)]) == "1003 across [[0, 1]]"
}

test "a grid is ripped first, unless only crosscutting first fits" {
  sizes = [(500, 400), (500, 200), (500, 200), (500, 400)]
  expect outcome((2000, 1000), ["ab", "cd"], sizes) == "1003 x 803"
  expect outcome((2000, 700), ["ab", "cd"], sizes) == "1003 x 603"
}

test "a pinwheel interlocks" {
  sizes = [(600, 400), (400, 600), (600, 400), (400, 600)]
  expect outcome((2440, 1220), pinwheel, sizes) == "interlocked [[0, 1, 2, 3]]"
}

test "every knot is reported, without the parts that can be cut free" {
  sizes = List.filled_by(9, part => if part % 2 == 0 { (200, 100) } else { (100, 200) })
  expect outcome((2440, 1220), ["aabieef", "d.bih.f", "dccihgg"], sizes)
    == "interlocked [[0, 1, 2, 3], [4, 5, 6, 7]]"
}

test "what only looks like a pinwheel is cut" {
  expect outcome((1003, 1003), pinwheel, [(500, 400), (500, 600), (500, 400), (500, 600)])
    == "1003 x 1003"
}

test "a line that's straight at the true sizes still needs room for the blade" {
  expect outcome((2440, 1220), pinwheel, [(501, 400), (500, 600), (500, 400), (500, 600)])
    == "interlocked [[0, 1, 2, 3]]"
}

test "a line that's only straight at the true sizes is used if the sketch's lines don't fit" {
  sizes = [(600, 500), (600, 400), (600, 400), (600, 500)]
  expect outcome((1203, 903), ["aab", "cdd"], sizes) == "1203 x 903"
}

test "what looks like a grid may only fit as a pinwheel" {
  sizes = [(600, 400), (400, 600), (400, 600), (600, 400)]
  expect outcome((1003, 1003), ["ab", "cd"], sizes) == "only fits interlocked [[0, 1, 2, 3]]"
  expect outcome((1203, 1003), ["ab", "cd"], sizes) == "1203 x 1003"
}

test "parts that are drawn corner to corner can be too long together" {
  sizes = [(500, 500), (100, 100), (100, 100), (500, 500)]
  expect outcome((900, 900), ["ab", "cd"], sizes) == "1003 down [[0, 3]]"
}

test "one grid may need its rip first while another needs its crosscut first" {
  sizes = [
    (400, 300),
    (200, 300),
    (200, 300),
    (400, 300),
    (100, 603),
    (300, 400),
    (300, 200),
    (300, 200),
    (300, 400),
  ]
  expect outcome((1312, 603), ["abefg", "cdehi"], sizes) == "1312 x 603"
}

test "a box that's drawn a little under its neighbor isn't counted in that one's column" {
  rows: [Str; 2] = ["aaaaaaaabbbbbbbb", "cccccccccddddddd"]
  sizes = [(600, 600), (577, 625), (630, 593), (577, 500)]
  expect outcome((1210, 1220), rows, sizes) == "1210 x 1196"
}

test "a small box that's plainly beside a large one is never moved above it" {
  rows = List.filled_by(20, row => if row < 2 { "aaaabbbb" } else { "aaaa...." })
  expect outcome((900, 2000), rows.map(row => row[..]), [(600, 900), (400, 90)])
    == "1003 across [[0, 1]]"
}
