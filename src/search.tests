import ./arrange { arrange }
import ./samples { job_of, outlines_of }

// Returns the size that every order of cuts needs, by trying each line of a small sketch in turn.
fn sizes_by_brute_force(parts: [(Rect, (Int, Int))]) -> List<(Int, Int)> {
  if parts is [(_, size)] { return [size] }

  var found = List<(Int, Int)>()
  for line in 1..4 {
    for is_upright in [true, false] {
      before = parts.filter(((box, _)) => (if is_upright { box.right } else { box.bottom }) <= line)
      after = parts.filter(((box, _)) => (if is_upright { box.left } else { box.top }) >= line)
      if before.is_empty() or after.is_empty() or before.size + after.size < parts.size { continue }

      after_sizes = sizes_by_brute_force(after)
      for (w1, h1) in sizes_by_brute_force(before) {
        for (w2, h2) in after_sizes {
          found.push_unique(
            if is_upright { (w1 + 3 + w2, max(h1, h2)) } else { (max(w1, w2), h1 + 3 + h2) }
          )
        }
      }
    }
  }

  found
}

type Side = Int where 1 <= it <= 40

test "the search finds a layout exactly when some order of cuts fits" (sides: [(Side, Side); 9]) {
  rows: [Str; 3] = each(["abc", "def", "ghi"], ["abcd", "efcg", "hhii"])
  sizes = sides.map(((width, height)) => (Int(width), Int(height)))
  blanks = job_of((1, 1), rows, sizes).parts.map(part => Layout.single(part, part.label.size, 3))
  sketched = outlines_of(rows)
  possible = sizes_by_brute_force(sketched.map(outline => (outline.rect, sizes[outline.part])))
  tightest = possible.filter(
    ((width, height)) => possible.count(((w, h)) => w <= width and h <= height) == 1
  )
  for (width, height) in tightest {
    job = job_of((width, height), rows, sizes)
    expect arrange(job, blanks).size.fits_in(job.sheet.size)

    for (narrower, shorter) in [(0, 0), (1, 0), (0, 1)] {
      smaller = job_of((width - narrower, height - shorter), rows, sizes)
      layout =
        search(sketched, smaller, group => if group is [only] { [blanks[only.part]] } else { [] })
      expect (layout is not none) == (narrower + shorter == 0)
    }
  }
}
