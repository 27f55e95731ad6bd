// Tries the ends of every range that the package accepts.

import cables { Bands, Cable, Camera, Haze, HazeLayer, Light, Vec3 }
import random
import shading { black, gray, white }
import vectors { vec3 }
import ./support { ahead, column_sum, drawn, filled, level_view, origin, sky }

const lengths = [0.0, 0.0, 1e-300, 1e-30, 1e-6, 0.1, 1.0, 3.0, 1e3, 1e12]

fn any_length(edit rng: random.Rng) -> F64 { lengths[rng.below(lengths.size)] }

fn any_offset(edit rng: random.Rng) -> F64 {
  any_length(edit rng) * if rng.chance(0.5) { 1.0 } else { -1.0 }
}

fn any_extreme_point(edit rng: random.Rng) -> Vec3 {
  vec3(any_offset(edit rng), any_offset(edit rng), any_offset(edit rng))
}

test "any cable leaves each pixel between the background's color and its own" (seed: u32) {
  var rng = random.new(seed)
  field_of_view = [0.1, 45.0, 179.0][rng.below(3)]
  side = rng.between(1, 4)
  camera = Camera(origin, ahead, side, side, field_of_view, near: [1e-6, 0.1, 1e12][rng.below(3)])
  cable = Cable {
    start: any_extreme_point(edit rng),
    end: any_extreme_point(edit rng),
    sag: any_offset(edit rng),
    diameter: any_length(edit rng),
    color: white,
  }

  var colors = filled(camera, gray(0.1))
  cables.draw(edit colors, sky(camera), camera, [cable])
  expect colors.all(color => 0.0999 <= color.r <= 1.0001)

  // So does a wire that runs beside it, or in it.
  shift = vec3(0.0, any_length(edit rng) * -cable.start.y.sign(), 0.0)
  wire = Cable {
    ..cable,
    start: cable.start + shift,
    diameter: any_length(edit rng),
    color: gray(0.5),
  }

  cables.draw(edit colors, sky(camera), camera, [cable, wire])
  expect colors.all(color => 0.0999 <= color.r <= 1.0001)

  // So do any bands whose color is between them.
  bands = Bands { color: gray(0.5), length: max(any_length(edit rng), 5e-324) }
  banded = Cable { ..cable, bands }
  cables.draw(edit colors, sky(camera), camera, [banded])
  expect colors.all(color => 0.0999 <= color.r <= 1.0001)

  // So does any haze whose color is between them.
  layers = List.filled_by(2, _ => HazeLayer {
    density: any_length(edit rng),
    level: any_offset(edit rng),
    falloff: any_length(edit rng),
  })

  haze = Haze { layers, color: :uniform(gray(0.5)), start: any_length(edit rng) }
  cables.haze_background(edit colors, sky(camera), camera, haze)
  cables.draw(edit colors, sky(camera), camera, [cable], haze: haze)
  expect colors.all(color => 0.0999 <= color.r <= 1.0001)
}

test "the longest lens still shows a long cable at its true width" {
  set_time_limit(120s)

  height = 65_536
  camera = Camera(origin, ahead, 4, height, field_of_view: 0.1)
  pixel = 1000.0 / camera.focal_length
  middle = vec3(0.0, 20_000.0 * pixel, -1000.0)
  half = vec3(180.0, 135.0, 0.0)
  cable = Cable {
    start: middle - half,
    end: middle + half,
    sag: 0.0,
    diameter: 0.4 * pixel,
    color: white,
  }

  colors = drawn([cable], camera)
  for column in 0..4 {
    expect column_sum(colors[12_750 * 4..12_790 * 4], column, 4).r.is_near(0.4 * 1.25, 0.005)
  }
}

test "a scene looks the same at a surveyor's coordinates as at the origin" {
  pictures = [origin, vec3(5e8, 1e5, -5e9)].map(site => {
    camera = Camera(site + vec3(0.0, 0.0, 30.0), site, 16, 16)
    cable = Cable {
      start: site - vec3(9.0, 0.0, 0.0),
      end: site + vec3(9.0, 4.0, 3.0),
      sag: 5.0,
      diameter: 0.5,
      color: white,
    }

    drawn([cable], camera, Light {})
  })

  expect pictures[0] == pictures[1] and pictures[0].any(color => color != black)
}

test "from inside a tube, whichever way it runs, the whole picture is that tube" {
  half = each(vec3(9.0, 0.0, 0.0), vec3(0.0, 9.0, 0.0), vec3(0.0, 0.0, 9.0))
  tube = Cable { start: -half, end: half, sag: 0.0, diameter: 2.0, color: white }
  camera = Camera(origin, ahead, 8, 8)
  colors = drawn([tube], camera, Light {}, background: filled(camera, gray(5.0)))
  expect colors.all(color => 0.2 <= color.r <= 1.0)
}

test "bands keep their places at the far end of the longest cable" {
  (start, end) = (vec3(-1e12, 0.0, -100.0), vec3(1e3, 0.0, -100.0))
  bands = Bands { color: white, length: 4.0 }
  cable = Cable { start, end, sag: 0.0, diameter: 3.0, color: black, bands }
  camera = level_view(16, 1, 100.0)
  colors = drawn([cable], camera, background: filled(camera, gray(9.0)))
  for column in [1, 2, 5, 6, 9, 10, 13, 14] { expect colors[column] == gray(F32(column / 4 % 2)) }
}

test "the brightest and darkest colors mix without overflowing" {
  bands = Bands { color: gray(-F32.max_value()), length: 0.7 }
  half = vec3(9.0, 1.0, 0.0)
  cable = Cable {
    start: ahead * 9.0 - half,
    end: ahead * 9.0 + half,
    sag: 0.0,
    diameter: 9.0,
    color: gray(F32.max_value()),
    bands,
  }

  colors = drawn([cable], Camera(origin, ahead, 8, 8, 10.0))
  expect colors.all(color => color.r.is_finite()) and colors.any(color => color.r.abs() < 3e38)
}
