// Draws the demo's bridge in 4K, as an optimized build on all cores does, and checks the pictures.

import cables { Bands, Cable, Camera, Haze }
import shading { black, gray }
import vectors { vec3 }
import ../demo/bridge

const width = 3840
const height = 2160

// The left half of the picture is given a wall that's nearer than any cable.
fn check(name: Str, camera: Camera, bands: Bands? = none) {
  rigging = bridge.rigging(3.0).map(cable => Cable { ..cable, bands })
  depths =
    List.filled_by(width * height, i => if i % width < width / 2 { 0.05 } else { F32.infinity() })
  var colors = List.filled(width * height, black)
  start = Clock.monotonic()
  cables.draw(edit colors, depths, camera, rigging, bridge.light)
  Console.print("{name}: {rigging.size} cables in {Clock.monotonic() - start}")

  var changed = 0
  for index, color in colors {
    if color == black { continue }
    if index % width < width / 2 { panic("a cable shows through the wall") }
    if not (0.0 < color.r <= 1.0) { panic("a pixel is brighter or darker than any cable") }
    changed += 1
  }

  if changed < 10_000 { panic("the cables are missing") }
}

// Each pixel has its own haze color, and is a wall of that color, so haze can't change it.
fn check_fog(camera: Camera) {
  sky = List.filled_by(width * height, i => gray(F32(i % 1000) / 1000.0))
  fog = Haze { ..bridge.fog, color: :per_pixel(sky) }
  depths = List.filled_by(width * height, i => if i % 2 == 0 { 5000.0 } else { F32.infinity() })
  var colors = copy sky
  start = Clock.monotonic()
  cables.haze_background(edit colors, depths, camera, fog)
  if colors != sky { panic("a pixel got another's haze") }

  cables.draw(edit colors, depths, camera, bridge.rigging(3.0), bridge.light, haze: fog)
  Console.print("fog: the background and the cables in {Clock.monotonic() - start}")
  if colors == sky { panic("the cables are missing") }
  if not colors.all(color => 0.0 <= color.r <= 1.0) { panic("a pixel in fog is out of range") }
}

// Each of the cables is close to all of the others, in every pixel that they touch.
fn check_bundle() {
  bundle = List.filled_by(100_000, i => Cable {
    start: vec3(-3.0, F64(i % 317) * 1e-4, F64(i % 311) * 1e-4),
    end: vec3(3.0, F64(i % 313) * 1e-4, F64(i % 307) * 1e-4),
    sag: 0.0,
    diameter: 0.1 + F64(i % 100) * 1e-3,
    color: gray(F32(i % 10) / 10.0),
  })

  var colors = List.filled(64, black)
  camera = Camera(vec3(0.0, 0.0, 20.0), vec3(0.0, 0.0, 0.0), 8, 8)
  start = Clock.monotonic()
  cables.draw(edit colors, List.filled(64, F32.infinity()), camera, bundle)
  Console.print("bundle: {bundle.size} cables in {Clock.monotonic() - start}")
  if not colors.all(color => 0.0 <= color.r <= 1.0) {
    panic("a pixel of the bundle is out of range")
  }

  if colors.all(color => color == black) { panic("the bundle is missing") }
}

fn main() {
  check_bundle()
  check("far", bridge.flyover(0.0, width, height))
  check("close", bridge.flyover(1.0, width, height))
  check_fog(bridge.flyover(1.0, width, height))
  inside = Camera(vec3(0.0, 60.0, 14.0), vec3(400.0, 60.0, 14.0), width, height)
  check("inside a main cable", inside)

  bands = Bands { color: gray(0.7), length: 2.0 }
  check("close, with bands", bridge.flyover(1.0, width, height), bands)
  check("inside a main cable, with bands", inside, bands)
}
