// Why a sketch can't be sawn. A part is named by its position in the job's list.
import ./arrange { Knot }

pub type Obstacle = against_grain(parts: List<Size>) | interlocked(List<Knot>) | too_large
