// What a haze does to the things that a camera sees through it. Cables and backgrounds both get
// their haze from `Air.hazed`, so they can't disagree.
//
// It's all in F64. An exponent is a height times a falloff, so F32's rounding would show as steps.

import shading { Rgb }
import ./camera { Camera, Vec3 }
import ./haze { Haze, HazeColor, HazeLayer }
import ./lighting { mixed }

pub type Air {
  pub readonly camera: Camera,
  down: Vec3,
  level_rise: F64,  // A ray that climbs or falls by no more than this in each unit is level.
  profiles: List<Profile>,
  start: F64,
  color: HazeColor,
}
  claim if @color is :per_pixel(colors) { colors.size == @camera.width * @camera.height }

// A haze layer that has some density. It's kept as a logarithm, since the density at the eye can be
// too large or too small for a float, while that at the other end of a ray isn't.
data Profile { log_density_at_eye: F64, falloff: F64 }

// `down` is a unit vector.
pub fn Air.new(take haze: Haze, camera: Camera, down: Vec3) -> Air {
  require if haze.color is :per_pixel(colors) { colors.size == camera.width * camera.height }

  claim identical(result.camera, camera)
  claim result.is_clear() == (old haze).has_no_density()

  eye_height = -camera.eye.dot(down)
  profiles = haze.layers.filter(layer => layer.density > 0.0).map(layer => Profile {
    log_density_at_eye: layer.density.ln() - layer.falloff * (eye_height - layer.level),
    falloff: layer.falloff,
  })

  level_rise = camera.rounding_toward(down)
  Air { camera, down, level_rise, profiles, start: haze.start, color: haze.color }
}

pub spec fn Air.has(self, column: Int, row: Int) -> Bool {
  0 <= column < @camera.width and 0 <= row < @camera.height
}

pub inline fn Air.is_clear(self) -> Bool { @profiles.is_empty() }

// Returns how a point of the given color looks, if it's at that depth in that pixel.
pub fn Air.hazed(self, color: Rgb, column: Int, row: Int, depth: F32) -> Rgb {
  require 0 <= column < @camera.width, 0 <= row < @camera.height

  claim never panics
  claim if @is_clear() { identical(result, color) }

  if @is_clear() { return color }

  haze_color = match @color {
    :uniform(all) => all
    :per_pixel(colors) => colors[row * @camera.width + column]
  }

  mixed(color, haze_color, @transmittance(column, row, depth))
}

// Returns the share of its color that a point keeps, from 0 to 1.
fn Air.transmittance(self, column: Int, row: Int, depth: F32) -> F64 {
  ray = @camera.ray(F64(column) + 0.5, F64(row) + 0.5)
  length = ray.length()
  distance = F64(depth) * length
  if distance <= @start { return 1.0 }

  // A level ray never leaves a fog, and one that climbs at all does. Rounding mustn't pick which.
  rounded_rise = -ray.dot(@down) / length
  rise = if rounded_rise.abs() <= @level_rise { 0.0 } else { rounded_rise }
  var total = 0.0
  for profile in @profiles {
    total += profile.integral(rise, @start, distance)

    // This also keeps the loop from being vectorized, which slows a haze of just a few layers.
    if total == F64.infinity() { return 0.0 }
  }

  (-total).exp()
}

// Integrates the density between two distances along a ray, which climbs by `rise` in each unit.
// `to` is the greater, and may be infinite. So may the result, but it's never NaN.
inline fn Profile.integral(self, rise: F64, from: F64, to: F64) -> F64 {
  decay = @falloff * rise
  if decay <= 0.0 and to == F64.infinity() { return F64.infinity() }

  // Working from the denser end leaves just this factor to overflow or vanish.
  densest = (@log_density_at_eye - decay * if decay < 0.0 { to } else { from }).exp()

  // expm1 is accurate however nearly level the ray is, so the two formulas meet without a seam.
  thinning = decay.abs() * (to - from)
  if thinning < F64.epsilon() { return densest * (to - from) }
  densest * -(-thinning).expm1() / decay.abs()
}
