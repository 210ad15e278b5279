// Checks that drawing a good layout badly doesn't make the program say that it won't fit.
import random
import ./arrange { arrange }
import ./geometry { Axis, Extent, Rect }
import ./job { Job, Part, Sheet }
import ./layout { Layout }

const blade = 3
const sheet_size = Extent { width: 2440, height: 1220 }
const narrowest_piece = 280
const mm_per_character = 20

// An edge is drawn up to this many characters from its place, which is under a quarter of any box.
const most_off = 2

// `place` is where it really lies on the sheet.
data Panel { place: Rect, box: Rect }

fn saw_at_random(piece: Rect, depth: Int, edit rng: random.Rng) -> List<Rect> {
  axis = Axis.all[rng.below(2)]
  (start, end) = (piece.start(axis), piece.end(axis))
  if depth == 0 or end - start < 3 * narrowest_piece {
    waste = if rng.chance(0.5) { rng.below((end - start) / 5) } else { 0 }
    return [piece.band(axis, start, end - waste)]
  }

  // Cuts near the middle of two neighboring pieces are the easiest to draw in the wrong order.
  line = (start + end) / 2 + rng.between(-40, 40)
  near = saw_at_random(piece.band(axis, start, line), depth - 1, edit rng)
  near + saw_at_random(piece.band(axis, line + blade, end), depth - 1, edit rng)
}

fn character_at(mm: Int) -> Int { most_off + mm / mm_per_character }

fn box_for(place: Rect, errors: [Int; 4]) -> Rect {
  Rect {
    left: character_at(place.left) + errors[0],
    top: character_at(place.top) + errors[1],
    right: character_at(place.right) + errors[2],
    bottom: character_at(place.bottom) + errors[3],
  }
}

// Two boxes that are level with each other have to be apart, and in their parts' true order.
fn is_drawn_fairly(a: Panel, b: Panel) -> Bool {
  Axis.all.all(axis => {
    side = axis.other()
    are_level = a.box.start(side) < b.box.end(side) and b.box.start(side) < a.box.end(side)
    not are_level or comes_before(a, b, axis) or comes_before(b, a, axis)
  })
}

fn comes_before(a: Panel, b: Panel, axis: Axis) -> Bool {
  a.box.end(axis) <= b.box.start(axis) and a.place.end(axis) < b.place.start(axis)
}

fn draw_roughly(places: [Rect], edit rng: random.Rng) -> List<Panel> {
  var panels = places.map(place => Panel { place, box: box_for(place, [0; 4]) })
  for _ in 0..20 * places.size {
    at = rng.below(places.size)
    var errors = [0; 4]
    for edit error in errors { error = rng.between(-most_off, most_off) }

    redrawn = Panel { place: places[at], box: box_for(places[at], errors) }
    if panels.all(other => other.place == redrawn.place or is_drawn_fairly(redrawn, other)) {
      panels[at] = redrawn
    }
  }

  panels
}

test "a layout that can be sawn is only refused if its boxes interlock" (seed: u32) {
  var rng = random.new(seed)
  for _ in 0..20 {
    panels = draw_roughly(saw_at_random(Rect.at(0, 0, sheet_size), 4, edit rng), edit rng)
    parts = panels.map(panel => Part { name: "Panel", size: panel.place.size(), box: panel.box })
    drawing = box_for(Rect.at(0, 0, sheet_size), [0; 4]).size()
    job = Job { sheet: Sheet { size: sheet_size }, blade, parts, drawing }
    _ = arrange(job, parts.map(part => Layout.single(part, part.size, blade))) catch obstacle {
      expect obstacle is :interlocked(_)
      continue
    }
  }
}
