import random
import shading { black, gray, rgb, white }
import vectors { vec3 }
import ./tests/support { any_point, down, origin }

const bank = HazeLayer { density: 0.002, falloff: 0.01 }

// Returns the air in front of a picture of one pixel, whose ray climbs by `slope`.
fn looking(slope: F64, layers: [HazeLayer], start: F64 = 0.0, color: Rgb = white) -> Air {
  camera = Camera(origin, vec3(0.0, slope, -1.0), 1, 1)
  Air(Haze { layers, color: :uniform(color), start }, camera, down)
}

// The plain version: it adds up the densities at many points between two others.
fn summed_density(layers: [HazeLayer], up: Vec3, from: Vec3, to: Vec3) -> F64 {
  var total = 0.0
  for step in 0..1000 {
    height = from.mix(to, (F64(step) + 0.5) / 1000.0).dot(up)
    total += layers.sum(layer => layer.density * (-layer.falloff * (height - layer.level)).exp())
  }

  total * (to - from).length() / 1000.0
}

test "a point keeps what summing the density along its ray says, whichever way is up" (seed: u32) {
  var rng = random.new(seed)
  camera = Camera(any_point(edit rng, 99.0), any_point(edit rng, 99.0), 7, 5, 90.0)
  up = any_point(edit rng, 99.0).normalize() else panic("it isn't zero")
  layers = List.filled_by(rng.below(4), _ => HazeLayer {
    density: rng.float() * 0.003,
    level: rng.normal() * 50.0,
    falloff: max(rng.normal() * 0.01, 0.0),
  })

  start = max(rng.normal() * 200.0, 0.0)
  (column, row, depth) = (rng.below(7), rng.below(5), F32(rng.float() * 600.0))
  ray = camera.ray(F64(column) + 0.5, F64(row) + 0.5)
  from = camera.eye + ray * min(start / ray.length(), F64(depth))
  expected = (-summed_density(layers, up, from, camera.eye + ray * F64(depth))).exp()
  air = Air(Haze { layers, color: :uniform(white), start }, camera, -up)
  expect air.transmittance(column, row, depth).is_near(expected, 1e-4)
}

test "a nearly level ray gets nearly what a level one does" {
  slope = 0.1.powi(each(3..24)) * each(1.0, -1.0, 1e-300, -1e-300)
  kept = looking(slope, [bank]).transmittance(0, 0, 1000.0)
  expect kept.is_near((-2.0).exp(), 2.0 * slope.abs() + 1e-15)
}

test "an infinite depth gets the limit of the finite ones" {
  air = looking(each(-1.0, -1e-9, 0.0, 1e-9, 0.1, 9.0), [bank], start: each(0.0, 300.0))
  expect air.transmittance(0, 0, F32.infinity()).is_near(air.transmittance(0, 0, 1e30), 1e-12)
}

test "from far above a layer, the way down into it is still hazed" {
  // The density at the eye is e^-8,000, which no float holds.
  air = looking(-1.0, [HazeLayer { density: 1.0, level: -8000.0, falloff: 1.0 }])
  depth = F32(8000.0 * 2.0.sqrt())
  expect air.transmittance(0, 0, depth).is_near((-(2.0.sqrt())).exp(), 0.001)
  expect air.transmittance(0, 0, depth - 100.0) == 1.0
}

const sizes = [0.0, 5e-324, 1e-300, 1e-30, 1e-6, 1.0, 1e3, 1e12]
const depths: [F32; 7] = [1e-45, 1e-6, 1.0, 1e3, 1e12, F32.max_value(), F32.infinity()]

fn any_size(edit rng: random.Rng) -> F64 { sizes[rng.below(sizes.size)] }

fn any_offset(edit rng: random.Rng) -> F64 {
  any_size(edit rng) * if rng.chance(0.5) { 1.0 } else { -1.0 }
}

test "at the ends of every range, a point keeps from 0 to 1, and no more if it's farther" (
  seed: u32,
) {
  var rng = random.new(seed)
  eye = vec3(0.0, any_offset(edit rng), 0.0)
  camera = Camera(eye, eye + vec3(0.0, 0.0, -1.0), 3, 3, [0.1, 45.0, 179.0][rng.below(3)])
  for _ in 0..20 {
    layers = List.filled_by(rng.between(1, 3), _ => HazeLayer {
      density: any_size(edit rng),
      level: any_offset(edit rng),
      falloff: any_size(edit rng),
    })

    tilted = vec3(0.0, -1.0, any_offset(edit rng)).normalize() else panic("it isn't zero")
    air = Air(Haze { layers, color: :uniform(white), start: any_size(edit rng) }, camera, tilted)
    for row in 0..3 {
      var nearer = 1.0
      for depth in depths {
        kept = air.transmittance(0, row, depth)
        expect 0.0 <= kept <= min(nearer + 1e-9, 1.0)
        nearer = kept
      }
    }
  }
}

test "a color is kept exactly before the start, or if no layer has any density" {
  (air, depth) = each(
    (looking(0.0, [bank], start: 1000.0), F32(1000.0)),
    (looking(0.0, [HazeLayer { density: 0.0, level: 1e12, falloff: 1e12 }]), F32.infinity()),
    (looking(0.0, []), F32.infinity()),
  )

  seen = air.hazed(rgb(-0.0, 0.1, F32.infinity()), 0, 0, depth)
  expect seen == rgb(0.0, 0.1, F32.infinity()) and seen.r.bits() == F32(-0.0).bits()
}

test "an infinitely bright color stays so until it's hidden, and makes no NaN" {
  sun = gray(F32.infinity())
  expect looking(0.0, [bank]).hazed(sun, 0, 0, 1000.0) == sun
  expect looking(0.0, [bank]).hazed(sun, 0, 0, F32.infinity()) == white
}

test "the haze's own color isn't changed by it, however bright" (depth: u16) {
  color = gray(each(0.3, F32.max_value()))
  expect looking(0.0, [bank], color: color).hazed(color, 0, 0, F32(depth)) == color
}

test "each pixel fades to its own color" {
  colors = List.filled_by(6, pixel => gray(F32(pixel)))
  camera = Camera(origin, vec3(0.0, 0.0, -1.0), 3, 2)
  air = Air(Haze { layers: [HazeLayer { density: 1.0 }], color: :per_pixel(colors) }, camera, down)
  expect List.filled_by(6, pixel => air.hazed(black, pixel % 3, pixel / 3, 1000.0)) == colors
}
