// Compares banded cables with the tracer's, and with themselves as the camera moves. Cables are red
// with white bands, so a pixel's red is its coverage, and its green is how much of that is white.

import cables { Bands, Cable, Camera, Vec3 }
import random
import shading { Rgb, rgb, white }
import vectors { vec3 }
import ./support { drawn, main_cable }
import ./tracer { Lens, Trace, any_direction, any_lens, level_lens, locate, point_on }

const up: Vec3 = vec3(0.0, 1.0, 0.0)

fn banded(start: Vec3, end: Vec3, sag: F64, diameter: F64, length: F64) -> Cable {
  Cable {
    start,
    end,
    sag,
    diameter,
    color: rgb(1.0, 0.0, 0.0),
    bands: Bands { color: white, length },
  }
}

// Returns the most that a pixel's white is out by. Its coverage is tested elsewhere.
fn worst_error(colors: [Rgb], traces: [Trace]) -> F64 {
  expect colors.any(color => color.g > 0.0) and colors.any(color => color.g < color.r)
  var worst = 0.0
  for pixel, found in traces {
    share = F64(colors[pixel].g / max(colors[pixel].r, 1e-30))

    // A pixel that has over half of a band may have faded some or all of the way to an even mix.
    faded = if found.last_band - found.first_band > 0.5 { 0.5 } else { found.banded }
    nearest = share.clamp(min(found.banded, faded), max(found.banded, faded))
    worst = max(worst, (share - nearest).abs() * min(found.coverage, F64(colors[pixel].r)))
  }

  worst
}

// Returns a cable that crosses the view, leans by up to 45 degrees and may start far outside it.
fn any_crossing(edit rng: random.Rng, lens: Lens, diameter: F64) -> Cable {
  half = lens.up + lens.right * (rng.float() - 0.5) + lens.ahead * (rng.float() * 2.0 - 1.0)
  start = half * (7.0 + rng.float() * 20.0) + any_direction(edit rng)
  banded(start, half * -8.0, rng.float() * 2.0, diameter, 4.0 + rng.float() * 4.0)
}

fn compare_tube(seed: Int) {
  var rng = random.new(seed)
  lens = any_lens(edit rng, 16, 24, 60.0 * 20.0.pow(rng.float()))
  tube = any_crossing(edit rng, lens, 1.0 + rng.float() * 7.0)

  // Both sides estimate a pixel's area, and can have a band's edge a sixteenth of a pixel out.
  expect worst_error(drawn([tube], lens.camera()), lens.trace_tube(tube, up, 400)) <= 0.25
}

test "a tube's bands are where the tracer finds them, from any side" (seed: u32) {
  compare_tube(seed)
}

test "bands are where the tracer finds them on a thick tube that has few segments" {
  compare_tube(2639856969)
}

test "bands that fade at a slanting tube's rim are where the tracer finds them" {
  compare_tube(1142373707)
}

test "a ribbon's bands are where the tracer finds them, from any side" (seed: u32) {
  var rng = random.new(seed)
  lens = any_lens(edit rng, 16, 24, 60.0 * 20.0.pow(rng.float()))
  ribbon = any_crossing(edit rng, lens, 0.3 * 0.01.pow(rng.float()))
  expect worst_error(drawn([ribbon], lens.camera()), lens.trace_ribbon(ribbon, up))
    <= 0.25 * ribbon.diameter
}

test "a main cable that's seen along its length has no specks of its far side's bands" {
  lens = level_lens(20, 20, 1000.0)
  (top, half) = (up * 6.3, lens.right * each(0.5, 4.0, 7.0) + lens.ahead * 150.0)
  cable = banded(top - half, top + half, 10.0, each(0.05, 1.5, 9.0), each(47.0, 79.0))
  traces = if cable.diameter < 1.0 {
    lens.trace_ribbon(cable, up)
  } else {
    lens.trace_tube(cable, up, 400)
  }

  expect worst_error(drawn([cable], lens.camera()), traces) <= 0.25 * min(cable.diameter, 1.0)
}

// Its axis turns with a radius of a pixel or more. README.md has the limit for a tighter one.
fn compare_folded_tube(seed: Int, tolerance: F64) {
  var rng = random.new(seed)
  lens = any_lens(edit rng, 20, 20, 60.0 * 20.0.pow(rng.float()))
  sag = 4.0 + rng.float() * 8.0
  (top, half) = (up * (sag - 4.0), vec3(5.0 + rng.float() * 3.0, rng.float() * 5.0, 0.0))
  tube = banded(top - half, top + half, sag, 5.0 + rng.float() * 7.0, 3.0 + rng.float() * 6.0)
  (colors, traces) = (drawn([tube], lens.camera()), lens.trace_tube(tube, up, 400))
  for pixel in 21..379 {
    around = [-21, -20, -19, -1, 0, 1, 19, 20, 21].map(offset => traces[pixel + offset])
    for share in [0.0, 1.0] {
      if around.all(found => found.coverage > 0.0 and found.banded == share) {
        expect F64(colors[pixel].g).is_near(share * F64(colors[pixel].r), tolerance)
      }
    }
  }
}

test "a tube that folds over itself has the right color away from its bands' edges" (seed: u32) {
  // A layer has one color in a pixel. If the near side hides just a white half of the far side, the
  // half that shows is still half white.
  compare_folded_tube(seed, 0.25)
}

test "a band that's just hidden in a crook doesn't tint it" { compare_folded_tube(1186322774, 0.1) }

test "a band's edge is square to a thick, slack tube, however that's divided" {
  // The two bands meet at the bottom, where there's always a join. That's between columns 3 and 4.
  radius = each(20.0, 45.0, 70.0)
  (top, half) = (up * (8.0 * radius), vec3(8.0 * radius, 0.0, 0.0))
  tube = banded(top - half, top + half, 8.0 * radius, 2.0 * radius, 11.831543 * radius)
  for pixel, color in drawn([tube], level_lens(8, 150, 1e4).camera()) {
    expect color.g.is_near(if pixel % 8 < 4 { 0.0 } else { color.r }, 0.05)
  }
}

test "a band's edge glides across the pixels, with no step" {
  (lens, diameter) = (level_lens(12, 9, 1000.0), each(0.1, 1.0, 6.0))
  pixel_at_surface = 1.0 - diameter / 2000.0
  for sixteenths in 0..16 {
    shift = F64(sixteenths) / 16.0
    cable = banded(vec3(shift - 50.0, 0.0, 0.0), vec3(50.0, 0.0, 0.0), 0.0, diameter, 50.0)
    color = drawn([cable], lens.camera())[4 * 12 + 6]
    expect F64(color.g / color.r).is_near(1.0 - shift / pixel_at_surface, 0.002)
  }
}

test "bands that are too short to show don't sparkle, at any slope or width" (seed: u32) {
  // The cable leans away, so its bands are from 0.1 to 7 units long.
  var rng = random.new(seed)
  lens = any_lens(edit rng, 12, 12, 5000.0)
  lean = rng.float() * 10.0
  half = (lens.right + lens.ahead * lean) * 20.0
  length = (0.1 + rng.float() * 0.6) * lean.hypot(1.0)
  cable =
    banded(-half, half + any_direction(edit rng) * 0.1, 0.0, 6.0 * 0.01.pow(rng.float()), length)
  colors = drawn([cable], lens.camera())
  expect colors.any(color => color.r > 0.0)
  for color in colors { expect (color.g - color.r / 2.0).abs() <= color.r * 0.01 }
}

test "a distant cable keeps its color as it drifts, whatever the length of its bands" {
  (lens, length) = (level_lens(32, 32, 1000.0), each(0.3, 0.8, 1.0, 1.2, 2.0, 5.0))
  half = each(vec3(12.0, 0.0, 0.0), vec3(9.0, 9.0, 0.0), vec3(4.0, 11.0, 9.0))
  shares = List.filled_by(8, step => {
    drift = vec3(F64(step) / 8.0, F64(step) / 11.0, 0.0)
    colors = drawn([banded(drift - half, drift + half, 1.0, 0.05, length)], lens.camera())
    colors.sum(color => color.g) / colors.sum(color => color.r)
  })

  expect shares.all(share => share.is_near(shares[0], 0.02))
}

test "a tube that's seen end on has the color of its nearer end" {
  (near, far) = (vec3(each(0.0, 0.3), 0.0, 100.0), vec3(0.0, 0.0, -100.0))
  camera = level_lens(12, 12, 1000.0).camera()
  expect drawn([banded(near, far, 0.0, 8.0, 50.01)], camera).all(color => color.g <= 0.01)
  colors = drawn([banded(far, near, 0.0, 8.0, 50.01)], camera)
  expect colors[6 * 12 + 6] == white and colors.all(color => color.g >= color.r - 0.01)
}

test "a tube that the near plane cuts has the color of the band that's cut" {
  tube = banded(vec3(0.0, 0.0, 20.0), vec3(0.0, 0.0, -80.0), 0.0, 9.0, 10.0)
  (near, green) = each((5.0, F32(0.0)), (15.0, F32(1.0)))
  camera = Camera(vec3(0.0, 0.0, 0.0), vec3(0.0, 0.0, -1.0), 8, 8, 10.0, near: near)
  expect drawn([tube], camera).all(color => color == rgb(1.0, green, green))
}

test "a sagging cable's cut face has the color of the band that it's in" {
  (sag, length, eye, green) = each(
    (110.0, 2.0, vec3(6.7, 60.03, 0.0), F32(1.0)),
    (10.0, 10.0, vec3(19.8, 160.02, 0.0), F32(0.0)),
  )
  main = banded(main_cable.start, main_cable.end, sag, 1.0, length)
  camera = Camera(eye, eye + vec3(10.0, 0.0, 0.0), 101, 101)
  expect drawn([main], camera).all(color => color == rgb(1.0, green, green))
}

// Puts the eye in or near a tube, and returns how many pixels of the cut face it checked.
fn compare_cut_face(seed: Int) -> Int {
  var rng = random.new(seed)
  half = vec3(6.0, rng.normal(), 0.0)
  tube = banded(-half, half, 6.0 * 0.01.pow(rng.float()), 2.0, 0.3 + rng.float())
  at = 0.2 + rng.float() * 0.6
  (middle, step) = (point_on(tube, at), point_on(tube, at + 0.001) - point_on(tube, at))

  // The view is along the tube either way, or is turned from that by any angle.
  along = (if rng.chance(0.5) { step } else { -step }) / step.length()
  ahead = along + any_direction(edit rng) * (4.0 * 0.001.pow(rng.float()))
  near = 2.0 * 0.02.pow(rng.float())
  eye = middle
    + any_direction(edit rng) * 0.8.pow(rng.float() * 20.0)
    - ahead * (near / ahead.length())
  camera = Camera(eye, eye + ahead, 12, 12, 10.0 + rng.float() * 40.0, vec3(0.1, 0.2, 1.0), near)
  cuts = List.filled_by(144, i => eye + camera.ray(F64(i % 12) + 0.5, F64(i / 12) + 0.5) * near)

  // This leaves out the face's rim, and a pixel and a little more on each side of a band's edge.
  (colors, length) = (drawn([tube], camera), tube.bands?.length else 0.0)
  margin = near / camera.focal_length + 0.02
  var compared = 0
  for pixel, (from_axis, distance) in locate(tube, cuts) {
    if from_axis < 0.98 and margin < distance.floor_mod(length) < length - margin {
      is_white = distance.floor_mod(2.0 * length) > length
      expect colors[pixel].g.is_near(if is_white { colors[pixel].r } else { 0.0 }, 0.01)
      compared += 1
    }
  }

  compared
}

test "any cut face has the colors of the bands that it's in" (seed: u32) {
  _ = compare_cut_face(seed)
}

test "the comparison of cut faces checks enough pixels to mean something" {
  expect [0, 1, 2, 3, 4, 5, 6, 7].sum(seed => compare_cut_face(seed)) > 400
}
