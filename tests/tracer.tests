// A slow renderer for the tests to compare with. It's written from the spec and NOTES.md, and
// shares nothing with the package: it has its own camera, and never divides a curve into segments.

import cables { Cable, Camera, Haze, HazeLayer, Vec3 }
import math { tau }
import random
import shading { Rgb }
import vectors { vec3 }

// `right`, `up` and `ahead` are unit vectors, and `focal_length` is in pixels. It looks through an
// even haze, which has the given density from `haze_start` on.
pub data Lens {
  eye: Vec3,
  right: Vec3,
  up: Vec3,
  ahead: Vec3,
  width: Int,
  height: Int,
  focal_length: F64,
  haze_density: F64 = 0.0,
  haze_start: F64 = 0.0,
}

// What one cable puts in one pixel, with nothing in front of it. `light` is the mean share of the
// sun on the part that's covered, whose points get from `darkest` to `brightest`. `kept` is the
// mean share of its color that the haze leaves, and `banded` the share that has its bands' color.
// What's covered is from `first_band` to `last_band`, counted in bands from the cable's start. The
// cable's depths in and around the pixel are from `nearest` to `farthest`. `is_inside` says that a
// tube fills the pixel, with a sixteenth of a pixel to spare.
pub data Trace {
  coverage: F64 = 0.0,
  light: F64 = 0.0,
  darkest: F64 = 1.0,
  brightest: F64 = 0.0,
  kept: F64 = 0.0,
  banded: F64 = 0.0,
  first_band: F64 = F64.infinity(),
  last_band: F64 = 0.0,
  nearest: F64 = F64.infinity(),
  farthest: F64 = 0.0,
  is_inside: Bool = false,
}

// `center` is from the eye, and `along` is from the cable's start.
data Ball { center: Vec3, along: F64 }

pub fn any_direction(edit rng: random.Rng) -> Vec3 {
  unit(vec3(rng.normal(), rng.normal(), rng.normal()))
}

// Returns a lens that looks at the origin from any side, and is rolled by any angle.
pub fn any_lens(edit rng: random.Rng, width: Int, height: Int, focal_length: F64) -> Lens {
  ahead = any_direction(edit rng)
  level = unit(ahead.cross(vec3(0.0, 1.0, 0.0)))
  roll = rng.float() * tau
  right = level * roll.cos() + level.cross(ahead) * roll.sin()

  // At the origin, a pixel is 1 unit across.
  Lens {
    eye: ahead * -focal_length,
    right,
    up: right.cross(ahead),
    ahead,
    width,
    height,
    focal_length,
  }
}

// Returns a lens that looks along -z at the origin, where a pixel is 1 unit across.
pub fn level_lens(width: Int, height: Int, focal_length: F64) -> Lens {
  (right, up, ahead) = (vec3(1.0, 0.0, 0.0), vec3(0.0, 1.0, 0.0), vec3(0.0, 0.0, -1.0))
  Lens { eye: ahead * -focal_length, right, up, ahead, width, height, focal_length }
}

pub fn Lens.camera(self) -> Camera {
  degrees = (2.0 * (F64(@height) / 2.0 / @focal_length).atan()).to_degrees()
  Camera(@eye, @eye + @ahead * 3.0, @width, @height, degrees, up: @up + @ahead)
}

pub fn Lens.haze(self, color: Rgb) -> Haze {
  Haze {
    layers: [HazeLayer { density: @haze_density }],
    color: :uniform(color),
    start: @haze_start,
  }
}

fn Lens.kept_at(self, distance: F64) -> F64 {
  (-@haze_density * max(distance - @haze_start, 0.0)).exp()
}

// Returns the ray through a place in a pixel, scaled to reach a depth of 1.
pub fn Lens.ray(self, pixel: Int, x: F64 = 0.5, y: F64 = 0.5) -> Vec3 {
  rightward = F64(pixel % @width) + x - F64(@width) / 2.0
  upward = F64(@height) / 2.0 - F64(pixel / @width) - y
  @ahead + (@right * rightward + @up * upward) / @focal_length
}

// Returns the depths of an endless deck, which passes through `point`.
pub fn Lens.deck(self, point: Vec3, normal: Vec3) -> List<F32> {
  List.filled_by(@width * @height, pixel => {
    depth = (point - @eye).dot(normal) / @ray(pixel).dot(normal)
    if depth > 0.0 { F32(depth) } else { F32.infinity() }
  })
}

pub fn point_on(cable: Cable, t: F64) -> Vec3 {
  cable.start + (cable.end - cable.start) * t - vec3(0.0, 4.0 * cable.sag * t * (1.0 - t), 0.0)
}

// Returns the distances along a cable to the ends of equal steps, found by walking them.
fn distances(cable: Cable, steps: Int) -> List<F64> {
  var all: List<F64> = [0.0]
  for step in 0..steps {
    (from, to) = (F64(step) / F64(steps), F64(step + 1) / F64(steps))
    all.push(all[step] + (point_on(cable, to) - point_on(cable, from)).length())
  }

  all
}

// Returns how far a point is from a cable's axis, and how far along the cable it is.
pub fn locate(cable: Cable, points: [Vec3], steps: Int = 2000) -> List<(F64, F64)> {
  along = distances(cable, steps)
  axis = List.filled_by(steps + 1, i => point_on(cable, F64(i) / F64(steps)))
  points.map(point => {
    at = axis.find_min_by(each => (each - point).length_squared()) else panic("it has steps")
    ((axis[at] - point).length(), along[at])
  })
}

fn in_bands(cable: Cable, distance: F64) -> F64 {
  distance / (cable.bands?.length else F64.infinity())
}

// Casts 25 rays through each pixel, at a row of balls along the cable.
pub fn Lens.trace_tube(self, cable: Cable, to_sun: Vec3, steps: Int = 120) -> List<Trace> {
  radius = cable.diameter / 2.0
  along = distances(cable, steps)
  balls = List.filled_by(steps + 1, i => Ball {
    center: point_on(cable, F64(i) / F64(steps)) - @eye,
    along: along[i],
  })

  List.filled_by(@width * @height, pixel => {
    middle = unit(@ray(pixel))
    close = balls.filter(ball => {
      ball.center.cross(middle).length() < radius + 0.9 * ball.center.dot(@ahead) / @focal_length
    })

    var found = Trace {}
    if close.is_empty() { return found }

    for ball in close {
      found.note_depth(ball.center.dot(@ahead), radius, @focal_length)
    }

    for k in 0..25 {
      // No two rays share a row or a column, so a level edge is measured to a 25th of a pixel.
      ray = unit(@ray(pixel, (F64(k) + 0.5) / 25.0, (F64(k * 7 % 25) + 0.5) / 25.0))
      if first_hit(ray, close, radius) is some((distance, ball)) {
        light = share_of_sun((ray * distance - ball.center) / radius, to_sun)
        found.cover(1.0 / 25.0, light, @kept_at(distance), in_bands(cable, ball.along))
      }
    }

    found.is_inside = [(-0.07, -0.07), (-0.07, 1.07), (1.07, -0.07), (1.07, 1.07)].all(((x, y)) => {
      first_hit(unit(@ray(pixel, x, y)), close, radius) is not none
    })

    found
  })
}

// Scatters the cable's area on screen over a strip that's one pixel wide, a point at a time.
pub fn Lens.trace_ribbon(self, cable: Cable, to_sun: Vec3) -> List<Trace> {
  var picture = List.filled(@width * @height, Trace {})
  along = distances(cable, 1000)
  for step in 0..1000 {
    (from, to) = (point_on(cable, F64(step) / 1000.0), point_on(cable, F64(step + 1) / 1000.0))
    middle = from.mix(to, 0.5)
    side = unit((middle - @eye).cross(to - from))
    face = unit(side.cross(to - from))
    light =
      mean_share_of_sun(side, if face.dot(@eye - middle) > 0.0 { face } else { -face }, to_sun)

    run = @place(to) - @place(from)
    across = run.perpendicular() / run.length()
    half_width = (@place(middle + side * (cable.diameter / 2.0)) - @place(middle)).dot(across).abs()
    depth = (middle - @eye).dot(@ahead)

    // The strip is the middle 16 of these. The others only note depths in the pixels beside it.
    for k in -20..20 {
      pixel = @pixel_at(@place(middle) + across * ((F64(k) + 0.5) / 16.0)) else continue
      edit found = picture[pixel]
      found.note_depth(depth, cable.diameter / 2.0, @focal_length)
      if -8 <= k < 8 {
        found.cover(
          run.length() * 2.0 * half_width / 16.0,
          light,
          @kept_at((middle - @eye).length()),
          in_bands(cable, (along[step] + along[step + 1]) / 2.0),
        )
      }
    }

    // Where a ribbon goes behind the deck, the part that's in front spills along it too.
    for offset in [-0.5, 0.5] {
      pixel = @pixel_at(@place(middle) + run * (offset / run.length())) else continue
      picture[pixel].note_depth(depth, cable.diameter / 2.0, @focal_length)
    }
  }

  picture
}

// Returns where a point appears, in pixels from the top left.
pub fn Lens.place(self, point: Vec3) -> vectors.Vec2<F64> {
  seen = (point - @eye) * (@focal_length / (point - @eye).dot(@ahead))
  vectors.vec2(F64(@width) / 2.0 + seen.dot(@right), F64(@height) / 2.0 - seen.dot(@up))
}

fn Lens.pixel_at(self, place: vectors.Vec2<F64>) -> Int? {
  if not (0.0 <= place.x < F64(@width) and 0.0 <= place.y < F64(@height)) { return none }
  place.y.to_int_clamped() * @width + place.x.to_int_clamped()
}

// Allows for a curve being drawn up to a sixteenth of a pixel from where it is.
fn Trace.note_depth(edit self, depth: F64, radius: F64, focal_length: F64) {
  margin = radius + depth / focal_length / 16.0
  @nearest = min(@nearest, depth - margin)
  @farthest = max(@farthest, depth + margin)
}

fn Trace.cover(edit self, area: F64, light: F64, kept: F64, band: F64) {
  @light = (@light * @coverage + light * area) / (@coverage + area)
  @kept = (@kept * @coverage + kept * area) / (@coverage + area)
  @banded = (@banded * @coverage + F64(band.to_int_clamped() % 2) * area) / (@coverage + area)
  @first_band = min(@first_band, band)
  @last_band = max(@last_band, band)
  @coverage += area
  @darkest = min(@darkest, light)
  @brightest = max(@brightest, light)
}

// Returns the first of the balls that a ray from the origin meets, and how far away that is.
fn first_hit(ray: Vec3, balls: [Ball], radius: F64) -> (F64, Ball)? {
  var nearest = F64.infinity(), met: Ball? = none
  for ball in balls {
    along = ball.center.dot(ray)
    inside = radius * radius - ball.center.length_squared() + along * along
    if inside > 0.0 and along - inside.sqrt() < nearest {
      nearest = along - inside.sqrt()
      met = ball
    }
  }

  (nearest, try met)
}

fn share_of_sun(normal: Vec3, to_sun: Vec3) -> F64 { ((1.0 + normal.dot(to_sun)) / 2.0).powi(2) }

fn mean_share_of_sun(side: Vec3, face: Vec3, to_sun: Vec3) -> F64 {
  var total = 0.0
  for k in 0..16 {
    u = (F64(k) - 7.5) / 8.0
    total += share_of_sun(side * u + face * (1.0 - u * u).sqrt(), to_sun)
  }

  total / 16.0
}

fn unit(vector: Vec3) -> Vec3 { vector / vector.length() }
