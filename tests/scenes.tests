// Compares whole pictures with the tracer's: under any sun, from a camera that's turned any way,
// and over a deck with any slope.

import cables { Bands, Cable, Haze, HazeLayer, Light, Vec3 }
import random
import shading { Rgb, black, rgb, white }
import vectors { vec3 }
import ./support { drawn }
import ./tracer { Lens, Trace, any_direction, any_lens, level_lens }

const background = rgb(0.3, 0.5, 0.7)
const haze_color = rgb(0.9, 0.7, 1.0)
const tints = [rgb(1.0, 0.2, 0.1), rgb(0.1, 0.9, 0.3)]

data Scene { lens: Lens, depths: List<F32>, light: Light }

// The picture is three tiles high. Its view is from 10 to 70 degrees, and the deck cuts through it.
// The haze starts among the cables.
fn any_scene(edit rng: random.Rng, haze_density: F64) -> Scene {
  clear = any_lens(edit rng, 24, 36, 26.0 * 8.0.pow(rng.float()))
  lens = Lens { ..clear, haze_density, haze_start: clear.focal_length - 8.0 }
  depths = lens.deck(lens.ahead * 6.0, any_direction(edit rng))
  light = Light {
    to_sun: any_direction(edit rng),
    sun: rgb(0.9, 0.8, 0.6),
    ambient: rgb(0.1, 0.15, 0.3),
  }

  Scene { lens, depths, light }
}

// Returns the scene's point that's at the given offsets from the origin, as the lens sees them.
fn Scene.point(self, rightward: F64, upward: F64, ahead: F64) -> Vec3 {
  @lens.right * rightward + @lens.up * upward + @lens.ahead * ahead
}

// Checks each pixel to within `tolerance`, which is given the nearest cable's trace there. Returns
// how many covered pixels that was, since a pixel is passed over if the depths in it overlap.
fn Scene.compare(self, all: [Cable], traces: [List<Trace>], tolerance: fn(Trace) -> F64) -> Int {
  var colors = List.filled(@depths.size, background), compared = 0
  long_sun = Light { ..@light, to_sun: @light.to_sun * 7.0 }
  cables.draw(edit colors, @depths, @lens.camera(), all, long_sun, haze: @lens.haze(haze_color))
  for pixel, color in colors {
    deck = F64(@depths[pixel])
    var shown = List<(Trace, Rgb)>()
    for number, cable in all {
      if traces[number][pixel].nearest < deck { shown.push((traces[number][pixel], cable.color)) }
    }

    shown.sort_by(((found, _)) => -found.nearest)
    var expected = background, behind = deck, is_clear = true
    for (found, tint) in shown {
      is_clear = is_clear and found.farthest < behind
      behind = found.nearest
      lit = tint * (@light.ambient + @light.sun * F32(found.light))
      expected = expected.mix(haze_color.mix(lit, F32(found.kept)), F32(found.coverage))
    }

    if shown.last() is some((top, _)) {
      if is_clear { expect difference(color, expected) <= tolerance(top) }
      compared += Int(is_clear and top.coverage > 0.0)
    } else {
      expect color == background
    }
  }

  compared
}

fn difference(a: Rgb, b: Rgb) -> F64 {
  F64(max((a.r - b.r).abs(), max((a.g - b.g).abs(), (a.b - b.b).abs())))
}

fn compare_tubes(seed: Int, haze_density: F64 = 0.0) -> Int {
  var rng = random.new(seed)
  scene = any_scene(edit rng, haze_density)
  all = List.filled_by(2, i => Cable {
    start: scene.point(rng.float() * 20.0 - 10.0, 16.0, rng.float() * 16.0 - 8.0),
    end: scene.point(rng.float() * 20.0 - 10.0, -16.0, rng.float() * 16.0 - 8.0),
    sag: rng.float() * 3.0,
    diameter: 6.0 + rng.float(),
    color: tints[i],
  })

  // Inside a tube only the light can differ, since both sides draw it with facets. At its edge,
  // the division can be out by a sixteenth of a pixel too, and the tracer's rays by as much.
  traces = all.map(cable => scene.lens.trace_tube(cable, scene.light.to_sun))
  scene.compare(all, traces, top => if top.is_inside { 0.05 } else { 0.15 })
}

fn compare_ribbons(seed: Int, haze_density: F64 = 0.0) -> Int {
  var rng = random.new(seed)
  scene = any_scene(edit rng, haze_density)
  diameter = 0.45 * 0.01.pow(rng.float())
  all = List.filled_by(2, i => Cable {
    start: scene.point(rng.float() * 30.0 - 15.0, 32.0, rng.float() * 16.0 - 8.0),
    end: scene.point(rng.float() * 30.0 - 15.0, -32.0, rng.float() * 16.0 - 8.0),
    sag: rng.float() * 4.0,
    diameter,
    color: tints[i],
  })

  // Each of the two can be a sixteenth of a pixel out of place.
  traces = all.map(cable => scene.lens.trace_ribbon(cable, scene.light.to_sun))
  scene.compare(all, traces, _ => diameter * 2.0 / 16.0)
}

test "tubes are lit, placed and hidden as the tracer finds" (seed: u32) { _ = compare_tubes(seed) }

test "ribbons are lit, placed and hidden as the tracer finds" (seed: u32) {
  _ = compare_ribbons(seed)
}

test "a ribbon is hidden as the tracer finds when it has a join just where it goes behind the deck" {
  _ = compare_ribbons(734643121)
}

test "tubes are hazed as the tracer finds" (seed: u32) { _ = compare_tubes(seed, 0.06) }

test "ribbons are hazed as the tracer finds" (seed: u32) { _ = compare_ribbons(seed, 0.06) }

test "the comparisons with the tracer check enough pixels to mean something" {
  seeds = [0, 1, 2, 3, 4, 5]
  expect seeds.sum(seed => compare_tubes(seed)) > 600
  expect seeds.sum(seed => compare_ribbons(seed)) > 300
}

test "no join of a tube is lit differently from the rest" (seed: u32) {
  // With the sun along a straight tube, all of its surface gets a quarter of the sun. The sun is
  // red and the ambient light is green, so a pixel's green is its coverage.
  var rng = random.new(seed)
  lens = any_lens(edit rng, 32, 32, 24.0)
  middle = lens.up * (rng.float() * 16.0 - 8.0)
  half = (lens.right + lens.up * (rng.float() - 0.5) + lens.ahead * (rng.float() * 0.8)) * 300.0
  diameter = 1.0 + rng.float() * 7.0
  tube = Cable { start: middle - half, end: middle + half, sag: 0.0, diameter, color: white }
  colors = lit_in_red(lens, tube, half)
  expect colors.any(color => color.g > 0.5)
  expect colors.all(color => (color.r - color.g / 4.0).abs() < 1e-4)
}

test "no background shows through the crook of a tightly folded tube" (seed: u32) {
  var rng = random.new(seed)
  lens = Lens { ..level_lens(20, 20, 30.0), eye: vec3(0.0, 0.0, 28.0) }
  tube = Cable {
    start: vec3(rng.float() * -2.0, 7.0, 0.0),
    end: vec3(rng.float() * 4.0, 7.0, rng.float() * -6.0),
    sag: 5.0 + rng.float() * 8.0,
    diameter: 1.2 + rng.float() * 3.0,
    color: white,
  }

  colors = drawn([tube], lens.camera())

  // The division can move each of the crook's two edges by a sixteenth of a pixel.
  for pixel, found in lens.trace_tube(tube, lens.up) {
    if found.is_inside and found.coverage > 0.99 { expect colors[pixel].r >= 1.0 - 2.0 / 16.0 }
  }
}

// Draws a white cable in a red sun and green ambient light, so that a pixel's green is its
// coverage, and its red is that times the share of the sun that it gets.
fn lit_in_red(lens: Lens, cable: Cable, to_sun: Vec3) -> List<Rgb> {
  light = Light { to_sun, sun: rgb(1.0, 0.0, 0.0), ambient: rgb(0.0, 1.0, 0.0) }
  drawn([cable], lens.camera(), light)
}

test "the bottom of a tube that's seen edge on doesn't glitter" {
  // All that shows is the underside of its nearer half, which gets at most a quarter of the sun.
  lens = level_lens(24, 24, 600.0)
  Lens { right, up, ahead, .. } = lens
  top = up * 120.0 + right * each(0.0, 0.5, 2.0, 4.0)
  (start, end) = (top - ahead * 200.0, top + ahead * 200.0)
  colors = lit_in_red(lens, Cable { start, end, sag: 120.0, diameter: 20.0, color: white }, up)
  expect colors.any(color => color.g == 1.0)

  // A pixel whose very corner touches just one segment isn't seen as a bend, but is all but empty.
  expect colors.all(color => color.r <= color.g / 4.0 + 0.001)
}

// Draws a thick, slack tube from any side, and returns each pixel's color and its trace.
fn any_folded_tube(seed: Int) -> (List<Rgb>, List<Trace>) {
  var rng = random.new(seed)
  lens = any_lens(edit rng, 20, 20, 60.0 * 20.0.pow(rng.float()))
  sag = 4.0 + rng.float() * 12.0
  (top, half) = (vec3(0.0, sag, 0.0), any_direction(edit rng) * (rng.float() * 10.0))
  diameter = 6.0 + rng.float() * 6.0
  tube = Cable { start: top - half, end: top + half, sag, diameter, color: white }
  to_sun = any_direction(edit rng)
  (lit_in_red(lens, tube, to_sun), lens.trace_tube(tube, to_sun))
}

test "a tube that folds over itself has no specks of the wrong light, from any side" (seed: u32) {
  // A layer has one depth in a pixel, so where two sides cut through each other there, it may get
  // the light of just one of them. It never gets a light that neither has.
  (colors, traces) = any_folded_tube(seed)
  for pixel, found in traces {
    (lit, covered) = (F64(colors[pixel].r), F64(colors[pixel].g))
    expect covered * found.darkest - 0.15 <= lit <= covered * found.brightest + 0.15
  }
}

test "a tube that looks straight, but bends toward the eye, hides its own far part" {
  (colors, traces) = any_folded_tube(2666537442)
  for pixel, found in traces {
    expect F64(colors[pixel].r).is_near(found.coverage * found.light, 0.15)
  }
}

test "a main cable that's seen along its length has no specks of its far side's haze" {
  lens = Lens { ..level_lens(24, 24, 600.0), haze_density: 0.004, haze_start: 400.0 }
  Lens { right, up, ahead, .. } = lens
  (top, half) = (up * 16.0, right * each(4.0, 7.0, 10.0) - ahead * 200.0)
  diameter = each(8.0, 12.0)
  tube = Cable { start: top - half, end: top + half, sag: 20.0, diameter, color: black }
  colors = drawn([tube], lens.camera(), Light {}, lens.haze(white))
  expect colors.count(color => color.r > 0.1) > 100
  for pixel, found in lens.trace_tube(tube, up) {
    expect F64(colors[pixel].r).is_near(found.coverage * (1.0 - found.kept), 0.08)
  }
}

// Draws tubes and ribbons that fold, cross and go behind the deck. They're all a full green.
fn any_tangle(seed: Int, haze: Haze, band_length: F64? = none) -> List<Rgb> {
  var rng = random.new(seed)
  scene = any_scene(edit rng, 0.0)
  all = List.filled_by(6, i => Cable {
    start: any_direction(edit rng) * 14.0,
    end: any_direction(edit rng) * 14.0,
    sag: rng.float() * 15.0,
    diameter: 6.0 * 0.02.pow(rng.float()),
    color: rgb(F32(i), 1.0, 0.0),
    bands: band_length.map(length => Bands { color: rgb(F32(i), 1.0, 1.0), length }),
  })

  light = Light { sun: rgb(1.0, 0.0, 0.0), ambient: white }
  drawn(all, scene.lens.camera(), light, haze, scene.depths)
}

test "haze changes no cable's coverage, and no pixel in which they're all hidden" (seed: u32) {
  // The haze is a full green too, so a pixel's green is its coverage. Only the haze has blue.
  layers = [HazeLayer { density: 0.01, falloff: 0.01 }]
  hazy = any_tangle(seed, Haze { layers, color: :uniform(white) })
  for pixel, clear in any_tangle(seed, Haze.clear()) {
    expect hazy[pixel].g == clear.g
    expect if clear.g == 0.0 { hazy[pixel] == black } else { hazy[pixel].b > 0.0 }
  }
}

test "a haze with no layers or no density leaves the picture exactly as it is with none" (
  seed: u32,
) {
  layers = List.filled(each(0, 2), HazeLayer { density: 0.0, level: 1e12, falloff: 1e12 })
  expect any_tangle(seed, Haze { layers, color: :uniform(white) }) == any_tangle(seed, Haze.clear())
}

test "bands change no cable's coverage or order, and no pixel in which they're all hidden" (
  seed: u32,
) {
  // Each cable's red is its own, so a pixel's red shows their order. Only the bands have blue.
  banded = any_tangle(seed, Haze.clear(), each(0.01, 3.0))
  for pixel, plain in any_tangle(seed, Haze.clear()) {
    expect banded[pixel].r == plain.r and banded[pixel].g == plain.g
    expect 0.0 <= banded[pixel].b <= plain.g
  }
}

test "a gently sagging tube has no specks of the wrong light, from any place in line with it" (
  seed: u32,
) {
  // The lens looks along the tube's underside, where its outline turns. It's from 8 to 40 pixels
  // wide there, and the eye is in its plane or beside it.
  var rng = random.new(seed)
  level = level_lens(20, 20, 1200.0)
  Lens { right, up, ahead, .. } = level
  distance = 30.0 + rng.float() * 120.0
  eye = ahead * -distance + right * (rng.normal() * 0.1.powi(rng.below(4)))
  lens = Lens { ..level, eye }
  sag = 0.1 + rng.float() * 0.9
  (top, half) = (up * (sag + 0.45 + rng.float() * 0.1), ahead * 25.0)
  tube = Cable { start: top - half, end: top + half, sag, diameter: 1.0, color: white }
  to_sun = any_direction(edit rng)
  colors = lit_in_red(lens, tube, to_sun)
  for pixel, found in lens.trace_tube(tube, to_sun, 200) {
    (lit, covered) = (F64(colors[pixel].r), F64(colors[pixel].g))
    expect covered * found.darkest - 0.15 <= lit <= covered * found.brightest + 0.15
  }
}
