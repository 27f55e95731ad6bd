// The pixels that a piece of a cable may touch, so that only those are sampled.

import ./camera { Camera, Side, Vec3, max_side }
import ./curve { Piece, touching_distance }

// The number of a column or a row, or of the one after the last.
pub type Line = Int where 0 <= it <= max_side

// The columns or rows from `start` up to, but not including, `end`.
pub data Span { start: Line, end: Line }

// A line across the picture, as a column for each row. The piece is on one side of it, so it has an
// offset as a left edge or as a right one. The other is infinite, which spares each row a choice.
data Edge { slope: F64, left: F64, right: F64 }

// A box in the picture, and the two sides of a wedge that cuts it down to the piece.
pub type Outline { pub readonly rows: Span, pub readonly columns: Span, edges: [Edge; 2] }

const no_edge = Edge { slope: 0.0, left: -F64.infinity(), right: F64.infinity() }

pub fn Outline.new(piece: Piece, camera: Camera) -> Outline {
  claim result.fits(camera.width, camera.height)

  radius = touching_distance(piece.radius, max(piece.start.z, piece.end.z), camera)
  Outline {
    rows: span_of(piece, radius, camera, camera.height, point => point.y),
    columns: span_of(piece, radius, camera, camera.width, point => point.x),
    edges: wedge(piece, radius, camera),
  }
}

pub fn Outline.empty() -> Outline {
  nowhere = Span { start: 0, end: 0 }
  Outline { rows: nowhere, columns: nowhere, edges: [no_edge, no_edge] }
}

pub spec fn Outline.fits(self, width: Int, height: Int) -> Bool {
  @columns.end <= width and @rows.end <= height
}

// Returns the columns of a row that the piece may touch. If there are none, `end` may be the less.
pub inline fn Outline.columns_in(self, row: Int) -> Span {
  claim result.end <= @columns.end

  var left = F64(@columns.start), right = F64(@columns.end - 1)
  for edge in @edges {
    shift = edge.slope * F64(row)
    if shift + edge.left > left { left = shift + edge.left }
    if shift + edge.right < right { right = shift + edge.right }
  }

  whole_pixels(left, right, @columns.end)
}

pub inline fn Outline.has(self, column: Int, row: Int) -> Bool {
  claim never panics

  @rows.has(row) and @columns_in(row).has(column)
}

pub inline fn Span.has(self, number: Int) -> Bool { @start <= number < @end }

// Returns the pixels, out of `size`, whose numbers are from `low` to `high`.
inline fn whole_pixels(low: F64, high: F64, size: Line) -> Span {
  Span {
    start: low.ceil().to_int_clamped(0, size),
    end: (high.floor() + 1.0).to_int_clamped(0, size),
  }
}

// Returns the extent of a capsule along one of the picture's axes, which is `size` pixels long.
fn span_of(piece: Piece, radius: F64, camera: Camera, size: Side, part: fn(Vec3) -> F64) -> Span {
  claim result.end <= size

  // A ray can pass a surface that's just beyond the near plane while it's still short of it.
  cut = max(camera.near - (radius - piece.radius), camera.near * 1e-6)

  // The capsule lies between two cubes around its ends. Whatever is beyond the cut still does after
  // both are stretched to the same depths and cut off there.
  nearest = min(piece.start.z, piece.end.z) - radius
  farthest = max(piece.start.z, piece.end.z) + radius
  var low = F64.infinity(), high = -F64.infinity()
  for end in [piece.start, piece.end] {
    depths = if nearest >= cut {
      [end.z - radius, end.z + radius]
    } else {
      [cut, max(farthest, cut)]
    }

    for depth in depths {
      low = min(low, (part(end) - radius) / depth)
      high = max(high, (part(end) + radius) / depth)
    }
  }

  center = F64(size - 1) / 2.0
  whole_pixels(center + low * camera.focal_length, center + high * camera.focal_length, size)
}

// Returns the edges of an endless cylinder around the piece. They're where the picture meets the
// two planes that pass through the eye and touch the cylinder.
fn wedge(piece: Piece, radius: F64, camera: Camera) -> [Edge; 2] {
  axis = (piece.end - piece.start).normalize() else return [no_edge, no_edge]
  to_axis = piece.start - axis * piece.start.dot(axis)
  distance = to_axis.length()

  // From inside the cylinder, it's in every direction.
  if distance <= radius { return [no_edge, no_edge] }

  toward = to_axis / distance
  sine = radius / distance
  aside = toward.cross(axis) * (1.0 - sine * sine).sqrt()
  [edge_of(toward * sine + aside, camera), edge_of(toward * sine - aside, camera)]
}

// Returns the edge of the pixels whose rays are on the inner side of a plane through the eye.
fn edge_of(inward: Vec3, camera: Camera) -> Edge {
  // A level edge is given a tilt that's far too slight to move it by a pixel.
  x = if inward.x.abs() < 1e-12 { 1e-12 } else { inward.x }
  center_x = F64(camera.width - 1) / 2.0
  center_y = F64(camera.height - 1) / 2.0
  offset = center_x + (inward.y * center_y - inward.z * camera.focal_length) / x
  open = Edge { ..no_edge, slope: -inward.y / x }
  if x > 0.0 { Edge { ..open, left: offset } } else { Edge { ..open, right: offset } }
}
