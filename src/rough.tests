// Checks that drawing a good layout badly doesn't make the program say that it won't fit.
import random
import ./arrange { arrange }
import ./geometry { Axis, Extent, Rect }
import ./job { Job, Part, Plywood }
import ./label { Label }
import ./layout { Layout }

const blade = 3
const sheet_size = Extent { width: 2440, height: 1220 }
const narrowest_piece = 280
const mm_per_column = 20
const mm_per_row = 40

// An edge is drawn up to this far from its place, which is under a quarter of any box.
const columns_off = 2
const rows_off = 1

// `place` is where it really lies on the sheet.
data Panel { place: Rect, box: Rect }

fn saw_at_random(piece: Rect, depth: Int, edit rng: random.Rng) -> List<Rect> {
  axis = Axis.all[rng.below(2)]
  (start, end) = (piece.start(axis), piece.end(axis))
  if depth == 0 or end - start < 3 * narrowest_piece {
    waste = if rng.chance(0.5) { rng.below((end - start) / 5) } else { 0 }
    return [piece.band(axis, start, end - waste)]
  }

  // Cuts near the middle of two neighboring pieces are the easiest to draw in the wrong order.
  line = (start + end) / 2 + rng.between(-40, 40)
  near = saw_at_random(piece.band(axis, start, line), depth - 1, edit rng)
  near + saw_at_random(piece.band(axis, line + blade, end), depth - 1, edit rng)
}

fn box_for(place: Rect) -> Rect {
  Rect {
    left: columns_off + place.left / mm_per_column,
    top: rows_off + place.top / mm_per_row,
    right: columns_off + place.right / mm_per_column,
    bottom: rows_off + place.bottom / mm_per_row,
  }
}

fn nudged(box: Rect, edit rng: random.Rng) -> Rect {
  Rect {
    left: box.left + rng.between(-columns_off, columns_off),
    top: box.top + rng.between(-rows_off, rows_off),
    right: box.right + rng.between(-columns_off, columns_off),
    bottom: box.bottom + rng.between(-rows_off, rows_off),
  }
}

fn overlap(a: Rect, b: Rect) -> Bool {
  Axis.all.all(axis => a.start(axis) < b.end(axis) and b.start(axis) < a.end(axis))
}

fn draw_roughly(places: [Rect], edit rng: random.Rng) -> List<Panel> {
  var panels = places.map(place => Panel { place, box: box_for(place) })
  for _ in 0..20 * places.size {
    at = rng.below(places.size)
    box = nudged(box_for(places[at]), edit rng)
    if panels.all(other => other.place == places[at] or not overlap(box, other.box)) {
      panels[at].box = box
    }
  }

  panels
}

test "a layout that can be sawn is only refused if its boxes interlock" (seed: u32) {
  var rng = random.new(seed)
  for _ in 0..20 {
    panels = draw_roughly(saw_at_random(Rect.at(0, 0, sheet_size), 4, edit rng), edit rng)
    parts = panels.map(panel => Part {
      label: Label { name: "Panel", size: panel.place.size() },
      box: panel.box,
    })

    drawing = box_for(Rect.at(0, 0, sheet_size)).size()
    job = Job { sheet: Plywood { size: sheet_size }, blade, parts, drawing }
    _ = arrange(
      job,
      parts.map(part => Layout.single(part, part.label.size, blade)),
    ) catch obstacle {
      expect obstacle is :interlocked(_)
      continue
    }
  }
}
