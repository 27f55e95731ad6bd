// A suspension bridge, and a small ray caster that renders all of it but the cables. Lengths are in
// meters. The deck runs along x, and the water is at y = 0.

import cables { Cable, Camera, Haze, HazeLayer, Light, Vec3 }
import parallel
import shading { Rgb, rgb }
import vectors { vec3 }

pub const light = Light {
  to_sun: vec3(-0.6, 0.74, 0.3),
  sun: rgb(1.0, 0.92, 0.8),
  ambient: rgb(0.16, 0.2, 0.28),
}

const tower_x = 400.0
const anchor_x = 700.0
const tower_top = 170.0
const deck_top = 50.0
const cable_z = 14.0

const red = rgb(0.62, 0.09, 0.04)
const steel = rgb(0.1, 0.1, 0.11)
const sky = rgb(0.1, 0.3, 0.72)
const water = rgb(0.04, 0.2, 0.3)

// Thin air pales the sky toward the horizon. The fog bank hides the deck, and not the towers' tops.
const thin_air = HazeLayer { density: 0.00016, falloff: 0.002 }
const fog_bank = HazeLayer { density: 0.003, level: 75.0, falloff: 0.06 }

pub const haze = Haze { layers: [thin_air], color: :uniform(rgb(0.74, 0.8, 0.86)) }
pub const fog = Haze { layers: [thin_air, fog_bank], color: :uniform(rgb(0.84, 0.86, 0.89)) }

data Block { low: Vec3, high: Vec3, color: Rgb }

pub data Background { colors: List<Rgb>, depths: List<F32> }

// Returns the main cables, a hanger every `spacing` meters, and a fan of stays from each tower.
pub fn rigging(spacing: F64) -> List<Cable> {
  var all = List<Cable>()
  for z in [-cable_z, cable_z] {
    suspend(edit all, vec3(-tower_x, tower_top, z), vec3(tower_x, tower_top, z), 110.0, spacing)
    for side in [-1.0, 1.0] {
      top = vec3(side * tower_x, tower_top, z)
      suspend(edit all, top, vec3(side * anchor_x, deck_top, z), 14.0, spacing)
      for step in -8..=8 {
        if step == 0 { continue }
        foot = vec3(top.x + F64(step) * 22.0, deck_top, z)
        all.push(Cable { start: top, end: foot, sag: 1.5, diameter: 0.14, color: steel })
      }
    }
  }

  all
}

// Adds a main cable and its hangers.
fn suspend(edit all: List<Cable>, start: Vec3, end: Vec3, sag: F64, spacing: F64) {
  all.push(Cable { start, end, sag, diameter: 1.0, color: red })
  count = ((end.x - start.x).abs() / spacing).to_int() else panic("the spacing is positive")
  for step in 1..count {
    t = F64(step) / F64(count)
    top = start.mix(end, t) - vec3(0.0, 4.0 * sag * t * (1.0 - t), 0.0)
    foot = vec3(top.x, deck_top, top.z)
    all.push(Cable { start: top, end: foot, sag: 0.0, diameter: 0.09, color: steel })
  }
}

// Returns the camera at `progress` from 0 to 1 of a flight from far away up to a main cable.
pub fn flyover(progress: F64, width: Int, height: Int) -> Camera {
  remaining = (1.0 - progress).powi(2)
  eye = vec3(-130.0, 71.0, 18.0).mix(vec3(-1150.0, 170.0, 800.0), remaining)
  target = vec3(400.0, 55.0, -90.0).mix(vec3(-170.0, 70.0, 0.0), 1.0 - progress.powi(2))
  Camera(eye, target, width, height, field_of_view: 36.0)
}

// Returns a finished picture, in which the bridge and its cables have the same haze.
pub fn render(camera: Camera, all: [Cable], weather: Haze) -> List<Rgb> {
  var picture = render_background(camera)
  cables.haze_background(edit picture.colors, picture.depths, camera, weather)
  cables.draw(edit picture.colors, picture.depths, camera, all, light, haze: weather)
  picture.colors
}

// It has no haze yet.
pub fn render_background(camera: Camera) -> Background {
  solids = blocks()
  seen = parallel.filled_by(camera.width * camera.height, index => {
    ray = camera.ray(F64(index % camera.width) + 0.5, F64(index / camera.width) + 0.5)
    cast(camera.eye, ray, solids)
  })

  Background { colors: seen.map(pixel => pixel.0), depths: seen.map(pixel => F32(pixel.1)) }
}

fn blocks() -> List<Block> {
  var all: List<Block> = [
    block(0.0, deck_top - 5.0, 0.0, vec3(1e5, 5.0, 31.0), rgb(0.3, 0.29, 0.28)),
  ]
  for x in [-tower_x, tower_x] {
    for z in [-cable_z, cable_z] {
      all.push(block(x, 0.0, z, vec3(9.0, tower_top + 4.0, 6.0), red))
    }

    for y in [30.0, 90.0, 126.0, 160.0] { all.push(block(x, y, 0.0, vec3(6.0, 8.0, 24.0), red)) }
    all.push(block(x, 0.0, 0.0, vec3(24.0, 9.0, 48.0), rgb(0.55, 0.52, 0.47)))
  }

  for x in [-anchor_x, anchor_x] {
    all.push(block(x, 0.0, 0.0, vec3(30.0, deck_top - 1.0, 38.0), rgb(0.55, 0.52, 0.47)))
  }

  all
}

// Returns a block that stands on the given point.
fn block(x: F64, y: F64, z: F64, size: Vec3, color: Rgb) -> Block {
  low = vec3(x - size.x / 2.0, y, z - size.z / 2.0)
  Block { low, high: low + size, color }
}

// Returns the color and depth that a ray from `Camera.ray` sees.
fn cast(eye: Vec3, ray: Vec3, solids: [Block]) -> (Rgb, F64) {
  var depth = F64.infinity(), color = sky
  if ray.y < 0.0 { (color, depth) = (water, -eye.y / ray.y) }

  for solid in solids {
    (to_low, to_high) = ((solid.low - eye).over(ray), (solid.high - eye).over(ray))
    (enter, leave) = (to_low.min(to_high), to_low.max(to_high))
    entry = max(enter.x, max(enter.y, enter.z))
    if 0.0 < entry < min(depth, min(leave.x, min(leave.y, leave.z))) {
      axis = if entry == enter.x { 0 } else if entry == enter.y { 1 } else { 2 }
      facing = -ray.component(axis).sign() * light.to_sun.component(axis)
      lit = solid.color * (light.ambient + light.sun * F32(max(facing, 0.0)))
      (color, depth) = (lit, entry)
    }
  }

  (color, depth)
}
