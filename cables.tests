import shading { black, gray, rgb, white }
import ./tests/support { bits, drawn, field_of_view, filled, is_near, level_view, origin, sky }

const size = 40

// At a depth of 100, a pixel is 1 unit across.
const view = level_view(size, size, 100.0)

// Returns a cable that runs through the centers of row 20's pixels, and is `width` pixels wide.
fn level(depth: F64, width: F64, color: Rgb) -> Cable {
  pixel = depth / 100.0
  Cable {
    start: vec3(-30.0 * pixel, -0.5 * pixel, -depth),
    end: vec3(30.0 * pixel, -0.5 * pixel, -depth),
    sag: 0.0,
    diameter: width * pixel,
    color,
  }
}

test "a cable a tenth of a pixel wide is an unbroken line at a tenth of its strength" {
  for index, color in drawn([level(each(1.0, 100.0, 1e7), 0.1, white)], view) {
    expect is_near(color, gray(if index / size == 20 { 0.1 } else { 0.0 }), 0.0003)
  }
}

test "a cable's middle hangs lower by its sag" {
  colors = drawn([Cable { ..level(100.0, 0.5, white), sag: 10.0 }], view)
  expect colors[30 * size + 20].r > 0.45
  expect colors[20 * size + 20] == black
}

test "a scene whose z is up looks the same" {
  cable = Cable { ..level(100.0, 0.5, white), sag: 10.0 }
  turned = Cable { ..cable, start: vec3(-30.0, 100.0, -0.5), end: vec3(30.0, 100.0, -0.5) }
  degrees = field_of_view(size, 100.0)
  z_up = Camera(origin, vec3(0.0, 1.0, 0.0), size, size, degrees, up: vec3(0.0, 0.0, 1.0))
  expect drawn([turned], z_up, sagging: vec3(0.0, 0.0, -9.8)) == drawn([cable], view)
}

test "a tower hides the cables behind it, and not those in front" {
  tower = List.filled_by(size * size, i => if 10 <= i % size < 20 { 80.0 } else { F32.infinity() })
  background = filled(view, rgb(0.1, -0.0, 7.0))
  width = each(0.2, 6.0)
  (behind, in_front) = (level(100.0, width, white), level(70.0, width, white))
  in_the_open = drawn([behind], view, background: background)
  for index, color in drawn([behind], view, depths: tower, background: background) {
    expected = if tower[index] == 80.0 { background[index] } else { in_the_open[index] }
    expect bits(color) == bits(expected)
  }

  expect drawn([in_front], view, depths: tower) == drawn([in_front], view)
}

test "two cables that pass each other swap places in the blend" {
  red = level(100.0, 0.5, rgb(1.0, 0.0, 0.0))
  green = Cable {
    ..level(100.0, 0.5, rgb(0.0, 1.0, 0.0)),
    start: level(90.0, 0.5, white).start,
    end: level(110.0, 0.5, white).end,
  }

  colors = drawn(each([red, green], [green, red]), view)
  expect colors[20 * size + 5].g > 0.5 and colors[20 * size + 5].r < 0.25
  expect colors[20 * size + 35].r > 0.49 and colors[20 * size + 35].g < 0.25
}

test "no cables, or one with no diameter, change nothing" {
  expect drawn([], view).all(color => color == black)
  expect drawn([level(100.0, 0.0, white)], view).all(color => color == black)
}

test "a call that's refused says why, and draws nothing" {
  (good, depths) = (level(100.0, 2.0, white), sky(view))
  var colors = filled(view, black)
  expect draw(edit colors, depths[1..], view, [good]) fails :picture_size
  expect draw(edit colors[1..], depths[1..], view, [good]) fails :picture_size
  expect draw(edit colors, depths, view, [good], Light { to_sun: origin }) fails :light
  expect draw(edit colors, depths, view, [good], Light { sun: white / 0.0 }) fails :light
  expect draw(edit colors, depths, view, [good], Light { ambient: white / 0.0 }) fails :light
  expect draw(edit colors, depths, view, [good], down: origin) fails :down
  expect draw(edit colors, depths, view, [good, level(9.0, -1.0, white)]) fails :cable(1, :diameter)
  expect colors.all(color => color == black)
}

expect "{DrawError.cable(3, :color)}" == "cable 3 can't be drawn: its color must be finite"
