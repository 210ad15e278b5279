// Short ways for tests to write sketches and jobs.
import ./drawing { Outline }
import ./geometry { Axis, Extent, Rect }
import ./job { Job, Need, Part, Plywood, Quantity }
import ./label { Label }

pub const settings = "sheet 2440 x 1220 <->\nblade 3\n"

pub const doors = """
  +---------------+---------------+-----------------+
  | Left door     | Right door    |                 |
  | 716 x 446 <-> | 716 x 446 <-> |                 |
  +---------------+---------------+                 |
  |                                                 |
  |                                                 |
  |                                                 |
  +-------------------------------------------------+
  """

pub fn arrow_along(grain: Axis?) -> Str {
  match grain {
    some(:across) => "<->"
    some(:down) => "^v"
    none => ""
  }
}

// The walls touch the text, so give it spaces for a margin.
pub fn box_around(text: Str, blank_lines: Size = 0) -> Text {
  rule = "+{"-".repeat(text.char_count())}+\n"
  blank = "|{" ".repeat(text.char_count())}|\n"
  "{rule}|{text}|\n{blank.repeat(blank_lines)}{rule}"
}

pub const pinwheel: [Str; 3] = ["aab", "d.b", "dcc"]

// In the rows, "a" fills the first part's box, "b" the second's, and so on.
pub fn outlines_of(rows: [Str]) -> List<Outline> {
  var outlines = List<Outline>()
  for letter in "abcdefghijklmnopqrstuvwxyz".bytes {
    top = rows.find_where(row => row.bytes.has(letter)) else break
    left = rows[top].bytes.find_or_end(letter)
    width = rows[top].bytes.count(byte => byte == letter)
    height = rows.count(row => row.bytes.has(letter))
    outlines.push(Outline {
      part: outlines.size,
      rect: Rect.at(left, top, Extent { width, height }),
    })
  }

  outlines
}

// The blade is 3 mm wide, and nothing has a grain mark.
pub fn job_of(sheet: (Int, Int), rows: [Str], sizes: [(Int, Int)]) -> Job {
  parts = outlines_of(rows).map(outline => {
    (width, height) = sizes[outline.part]
    Part {
      label: Label { name: "Part {outline.part}", size: Extent { width, height } },
      box: outline.rect,
    }
  })

  Job {
    sheet: Plywood { size: Extent { width: sheet.0, height: sheet.1 } },
    blade: 3,
    parts,
    drawing: Extent { width: rows[0].size, height: rows.size },
  }
}

pub fn need_of(
  count: Quantity,
  width: Int,
  height: Int,
  grain: Axis? = none,
  line: Int = 1,
) -> Need {
  Need { count, label: Label { name: "Shelf", size: Extent { width, height }, grain }, line }
}
