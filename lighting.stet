// How a round cable is lit.
//
// The falloff is a polynomial in the surface's normal, so its mean across a cable has an exact
// formula. A ribbon is lit by that mean, and is just as bright as the tube that it stands for.

import math { pi }
import shading { Rgb, gray, rgb }
import vectors { vec3 }
import ./camera { Vec3 }

// `to_sun` is a direction in the scene, of any length. A cable's color is multiplied by `ambient`
// everywhere, plus all of `sun` where it faces the sun, and less of it as it turns away.
pub data Light {
  to_sun: Vec3 = vec3(0.4, 0.8, 0.45),
  sun: Rgb = gray(0.8),
  ambient: Rgb = gray(0.2),
}

// Returns the share of the sun that a surface gets, from the cosine of the angle between them.
// This is "half Lambert" shading, whose light wraps softly around a tube.
pub inline fn exposure(cosine: F32) -> F32 {
  wrapped = (1.0 + cosine) * 0.5
  wrapped * wrapped
}

// Returns the mean of `exposure` across the width of a tube. The arguments are the parts of the
// unit vector to the sun that point to the tube's side, and out of its face toward the eye.
pub fn mean_exposure(side: F64, face: F64) -> F64 {
  // At u from -1 to 1 across the tube, the cosine is u * side + sqrt(1 - u^2) * face.
  mean_cosine = face * pi / 4.0
  mean_square = (side * side + 2.0 * face * face) / 3.0
  (1.0 + 2.0 * mean_cosine + mean_square) / 4.0
}

// Keeps a share of a color. The ends are exact, and an infinite color that's hidden leaves no NaN.
pub inline fn mixed(color: Rgb, other: Rgb, kept: F64) -> Rgb {
  if kept == 1.0 { return color }
  if kept == 0.0 { return other }

  rgb(
    F32(F64(color.r) * kept + F64(other.r) * (1.0 - kept)),
    F32(F64(color.g) * kept + F64(other.g) * (1.0 - kept)),
    F32(F64(color.b) * kept + F64(other.b) * (1.0 - kept)),
  )
}
