// Why a sketch can't be sawn. A part is named by its position in the job's list.
import ./arrange { Knot }
import ./sketch { Sketch }

pub type Obstacle = against_grain(parts: List<Size>) | interlocked(List<Knot>) | too_large

// Says what's wrong, and shows the sketch with the parts at fault highlighted.
pub fn Obstacle.explain(self, sketch: Sketch) -> Text {
  match self {
    :against_grain(parts) => point_out(
      "These parts are drawn with their grain across the sheet's. Redraw them a quarter turn around.",
      parts,
      sketch,
    )
    :interlocked(knots) => knots
      .map(
        knot => point_out(
          "These parts interlock, so no straight cut can separate them. Move one of them.",
          knot.parts(),
          sketch,
        )
      )
      .join("\n")
    :too_large => "The parts don't fit on the sheet.\n"
  }
}

fn point_out(problem: Str, positions: [Size], sketch: Sketch) -> Text {
  parts = positions.map(at => sketch.job.parts[at])
  list = parts.map(part => "  {part.name} ({part.size})\n").join("")
  "{problem}\n{list}\n{sketch.canvas.highlighted(parts.map(part => part.box))}"
}
