// How much of a pixel a cable covers. Lengths here are in pixels.

// A cable that's narrower than this is drawn as a ribbon of this width.
pub const ribbon_width: F32 = 1.0

// The strip that stands for a cable at one point along it.
pub data Strip { width: F32, opacity: F32 }

// Returns the strip for a cable of the given true width: a solid tube, or a ribbon that's as much
// fainter as it is wider than the cable.
pub inline fn Strip.of(true_width: F32) -> Strip {
  claim if true_width >= 1.0 { result.width == true_width and result.opacity == 1.0 }
  claim if 0.0 <= true_width < 1.0 { result.width == 1.0 and result.opacity == true_width }

  if true_width < ribbon_width {
    Strip { width: ribbon_width, opacity: true_width / ribbon_width }
  } else {
    Strip { width: true_width, opacity: 1.0 }
  }
}

// Where a segment starts within its cable: how much of the cable is before that point, and after.
//
// A ribbon's round ends are as wide as it is, so together they add a pixel to its length, which
// would double a cable that's one pixel long. Fading the last pixel at each end takes as much away
// again.
pub type Taper { before: F32, after: F32, scale: F32 }

pub fn Taper.new(before: F32, after: F32) -> Taper {
  Taper { before, after, scale: 1.0 / (ribbon_width + smaller(before + after, ribbon_width)) }
}

// Fades the strip at a point that's `along` from the taper's. A tube's ends are real, so the nearer
// a ribbon is to being one, the less it fades.
pub inline fn Strip.tapered(self, taper: Taper, along: F32) -> Strip {
  nearby = smaller(taper.before + along, ribbon_width) + smaller(taper.after - along, ribbon_width)
  fade = (1.0 - nearby * taper.scale) * (1.0 - @opacity)
  Strip { width: @width, opacity: @opacity * (1.0 - fade) }
}

// Returns the share of a square pixel that the strip hides. Its center line is `distance` from the
// pixel's center, along the unit vector (normal_x, normal_y).
//
// This is the exact area, so the shares along a row or a column always add up to the same amount.
// A filter that ignored the slope would make a diagonal cable pulse like a rope.
pub inline fn Strip.coverage(self, distance: F32, normal_x: F32, normal_y: F32) -> F32 {
  long = larger(normal_x.abs(), normal_y.abs())
  short = smaller(normal_x.abs(), normal_y.abs())
  half = @width * 0.5
  area = area_beyond(distance - half, long, short) - area_beyond(distance + half, long, short)
  area * @opacity
}

// Returns the area of the pixel that lies beyond a line at `offset` from its center. `long` and
// `short` are the larger and the smaller component of the line's normal.
inline fn area_beyond(offset: F32, long: F32, short: F32) -> F32 {
  // The line first cuts a triangle off a corner, and then sweeps a parallelogram to the center.
  past_corner = larger((long + short) * 0.5 - offset.abs(), 0.0)
  in_triangle = smaller(past_corner, short)
  triangle = in_triangle * in_triangle * (0.5 / larger(short, 1e-12))
  smaller_side = (triangle + (past_corner - in_triangle)) * (1.0 / long)
  if offset < 0.0 { 1.0 - smaller_side } else { smaller_side }
}

// Unlike min and max, which pass on a NaN, each of these is a single vector instruction.
pub inline fn smaller(a: F32, b: F32) -> F32 {
  if a < b { a } else { b }
}

pub inline fn larger(a: F32, b: F32) -> F32 {
  if a > b { a } else { b }
}
