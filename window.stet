// How much of a cable's length a pixel sees, and where along the cable that is. Only bands need it.

import vectors
import ./capsule { Capsule, Vec3, half_chord, least_angle }
import ./coverage { larger, ribbon_width, smaller }
import ./segment { Segment }

// Bands crowd together inside a bend, and would meet at its center. They're kept at least this
// share of their length apart.
const least_spread = 0.25

// What a pixel sees along a cable, as if it were endless: `size` of it, around `middle`. On the
// same scale, the round ends would seem to add `start_cap` and `end_cap` to it.
pub data Window { middle: F64, size: F64, start_cap: F64 = 0.0, end_cap: F64 = 0.0 }

// Returns a pixel's window, measured from the segment's start. The cable carries on past both ends,
// with the given curvature.
pub fn Window.of(segment: Segment, column: F32, row: F32, curvature: vectors.Vec3<F64>) -> Window {
  through = segment.grid.through(column, row)
  (straight, outward) = if segment.capsule.contains(through * segment.near) {
    cut_face_window(segment, through)
  } else {
    surface_window(segment, through)
  }

  // Bands are square to the curve, so they fan out on the outside of a bend. If they were square to
  // each segment, they'd kink at joins, and jump whenever the cable was divided differently.
  scale = 1.0 / max(1.0 - outward.dot(curvature), least_spread)
  halfway = F64(segment.capsule.length) / 2.0
  Window {
    middle: halfway + (straight.middle - halfway) * scale,
    size: straight.size * scale,
    start_cap: straight.start_cap * scale,
    end_cap: straight.end_cap * scale,
  }
}

// Returns the window on a straight tube's cut face, and the way to the pixel from the axis.
inline fn cut_face_window(segment: Segment, through: Vec3) -> (Window, vectors.Vec3<F64>) {
  Capsule { start, axis, radius, .. } = segment.capsule
  along = (through * segment.near - start).dot(axis)
  (size, cap) = (F64(segment.near * segment.grid.pixel_size), F64(radius))
  outward = through * segment.near - start - axis * along
  (Window { middle: F64(along), size, start_cap: cap, end_cap: cap }, outward.to_f64())
}

// Returns the same for its surface.
inline fn surface_window(segment: Segment, through: Vec3) -> (Window, vectors.Vec3<F64>) {
  capsule = segment.capsule
  Capsule { start, axis, radius, .. } = capsule
  approach = capsule.approach(through)
  half_pixel = segment.appearance.pixel_at(capsule.closest_point(approach)) * 0.5
  half_width = larger(radius, half_pixel * ribbon_width)

  // These are the pixel's two sides, from -1 to 1 across the cable as it's drawn.
  center = -start.dot(approach.normal)
  low = smaller(larger((center - half_pixel) / half_width, -1.0), 1.0)
  high = smaller(larger((center + half_pixel) / half_width, -1.0), 1.0)

  // A slanting ray meets the surface before it passes the axis, the more so the higher the surface
  // rises toward the eye. That height is found for each half of the pixel.
  (lower, upper) = (low + (high - low) * 0.25, low + (high - low) * 0.75)
  first = F64(radius * half_chord(1.0, lower * lower))
  second = F64(radius * half_chord(1.0, upper * upper))

  // The pixel's size along the cable, and its size across, each add to the length that it sees.
  (height, slant) = ((first + second) / 2.0, F64(approach.slant))
  pixel = larger(capsule.depth_of(capsule.hit(approach)), segment.near) * segment.grid.pixel_size
  lengthwise = F64(pixel / larger((axis.xy() - through.xy() * axis.z).length(), least_angle))
  crosswise = 2.0 * (first - second) * slant
  per_sine = (1.0 + slant * slant).sqrt()
  window = Window {
    middle: F64(approach.closest) - height * slant,
    size: (lengthwise * lengthwise + crosswise * crosswise).sqrt(),
    start_cap: height * (per_sine + slant),
    end_cap: height * (per_sine - slant),
  }

  aside = approach.normal * (radius * (low + high) * 0.5)
  (window, (aside + approach.normal.cross(axis) * F32(height)).to_f64())
}
