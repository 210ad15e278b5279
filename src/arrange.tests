import ./samples { job_of, pinwheel }

// Returns the size of the layout, or what's in the way.
fn outcome(sheet: (Int, Int), rows: [Str], sizes: [(Int, Int)]) -> Text {
  job = job_of(sheet, rows, sizes)
  layout = arrange(
    job,
    job.parts.map(part => Layout.single(part, part.size, job.blade)),
  ) catch obstacle {
    return match obstacle {
      :interlocked(knots) => "interlocked {parts_of(knots)}"
      :too_large => "too large"
      else => panic("arrange doesn't look at the grain")
    }
  }

  "{layout.size}"
}

fn parts_of(knots: [Knot]) -> List<List<Size>> { knots.map(knot => knot.parts()) }

test "the blade needs room between two parts" {
  expect outcome((1003, 400), ["ab"], [(600, 400), (400, 300)]) == "1003 x 400"
  expect outcome((1002, 400), ["ab"], [(600, 400), (400, 300)]) == "too large"
}

test "a grid is ripped first, unless only crosscutting first fits" {
  sizes = [(500, 400), (500, 200), (500, 200), (500, 400)]
  expect outcome((2000, 1000), ["ab", "cd"], sizes) == "1003 x 803"
  expect outcome((2000, 700), ["ab", "cd"], sizes) == "1003 x 603"
}

test "a pinwheel interlocks" {
  sizes = [(600, 400), (400, 600), (600, 400), (400, 600)]
  expect outcome((2440, 1220), pinwheel, sizes) == "interlocked [[0, 1, 2, 3]]"
}

test "every knot is reported, without the parts that can be cut free" {
  sizes = List.filled_by(9, part => if part % 2 == 0 { (200, 100) } else { (100, 200) })
  expect outcome((2440, 1220), ["aabieef", "d.bih.f", "dccihgg"], sizes)
    == "interlocked [[0, 1, 2, 3], [4, 5, 6, 7]]"
}
