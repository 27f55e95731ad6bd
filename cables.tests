import shading { black, gray, rgb, white }

const size = 40
const origin: Vec3 = vec3(0.0, 0.0, 0.0)
const sky = List.filled(size * size, F32.infinity())

// This leaves a cable its own color.
const flat = Light { sun: black, ambient: white }

// At a depth of 100, a pixel is 1 unit across.
fn view() -> Camera {
  field_of_view = (2.0 * 0.2.atan()).to_degrees()
  Camera(origin, vec3(0.0, 0.0, -1.0), size, size, field_of_view) catch _ { panic("it's valid") }
}

// Returns a cable that runs through the centers of row 20's pixels, and is `width` pixels wide.
fn level(depth: F64, width: F64, color: Rgb) -> Cable {
  pixel = depth / 100.0
  Cable {
    start: vec3(-30.0 * pixel, -0.5 * pixel, -depth),
    end: vec3(30.0 * pixel, -0.5 * pixel, -depth),
    sag: 0.0,
    diameter: width * pixel,
    color,
  }
}

fn drawn(cables: [Cable], depths: [F32] = sky, background: Rgb = black) -> List<Rgb> {
  var colors = List.filled(size * size, background)
  draw(edit colors, depths, view(), cables, flat)
  colors
}

fn bits(color: Rgb) -> [u32; 3] { [color.r.bits(), color.g.bits(), color.b.bits()] }

fn is_near(a: Rgb, b: Rgb) -> Bool {
  (a.r - b.r).abs() + (a.g - b.g).abs() + (a.b - b.b).abs() < 1e-3
}

test "a cable a tenth of a pixel wide is an unbroken line at a tenth of its strength" {
  for index, color in drawn([level(each(1.0, 100.0, 1e7), 0.1, white)]) {
    expect is_near(color, gray(if index / size == 20 { 0.1 } else { 0.0 }))
  }
}

test "a cable's middle hangs lower by its sag" {
  colors = drawn([Cable { ..level(100.0, 0.5, white), sag: 10.0 }])
  expect colors[30 * size + 20].r > 0.45
  expect colors[20 * size + 20] == black
}

test "a scene whose z is up looks the same" {
  cable = Cable { ..level(100.0, 0.5, white), sag: 10.0 }
  turned = Cable { ..cable, start: vec3(-30.0, 100.0, -0.5), end: vec3(30.0, 100.0, -0.5) }
  field_of_view = (2.0 * 0.2.atan()).to_degrees()
  z_up = Camera(origin, vec3(0.0, 1.0, 0.0), size, size, field_of_view, up: vec3(0.0, 0.0, 1.0))
  var colors = List.filled(size * size, black)
  draw(edit colors, sky, z_up, [turned], flat, down: vec3(0.0, 0.0, -9.8))
  expect colors == drawn([cable])
}

test "a tower hides the cables behind it, and not those in front" {
  tower = List.filled_by(size * size, i => if 10 <= i % size < 20 { 80.0 } else { F32.infinity() })
  background = rgb(0.1, -0.0, 7.0)
  width = each(0.2, 6.0)
  in_the_open = drawn([level(100.0, width, white)], sky, background)
  for index, color in drawn([level(100.0, width, white)], tower, background) {
    expect bits(color) == bits(if tower[index] == 80.0 { background } else { in_the_open[index] })
  }

  expect drawn([level(70.0, width, white)], tower) == drawn([level(70.0, width, white)])
}

test "two cables that pass each other swap places in the blend" {
  red = level(100.0, 0.5, rgb(1.0, 0.0, 0.0))
  green = Cable {
    ..level(100.0, 0.5, rgb(0.0, 1.0, 0.0)),
    start: level(90.0, 0.5, white).start,
    end: level(110.0, 0.5, white).end,
  }

  colors = drawn(each([red, green], [green, red]))
  expect colors[20 * size + 5].g > 0.5 and colors[20 * size + 5].r < 0.25
  expect colors[20 * size + 35].r > 0.49 and colors[20 * size + 35].g < 0.25
}

test "no cables, or one with no diameter, change nothing" {
  expect drawn([]).all(color => color == black)
  expect drawn([level(100.0, 0.0, white)]).all(color => color == black)
}

test "a call that's refused says why, and draws nothing" {
  good = level(100.0, 2.0, white)
  var colors = List.filled(size * size, black)
  expect draw(edit colors, sky[1..], view(), [good]) fails :picture_size
  expect draw(edit colors[1..], sky[1..], view(), [good]) fails :picture_size
  expect draw(edit colors, sky, view(), [good], Light { to_sun: origin }) fails :light
  expect draw(edit colors, sky, view(), [good], Light { sun: white / 0.0 }) fails :light
  expect draw(edit colors, sky, view(), [good], Light { ambient: white / 0.0 }) fails :light
  expect draw(edit colors, sky, view(), [good], down: origin) fails :down
  expect draw(edit colors, sky, view(), [good, level(9.0, -1.0, white)]) fails :cable(1, :diameter)
  expect colors.all(color => color == black)
}

expect "{DrawError.cable(3, :color)}" == "cable 3 can't be drawn: its color must be finite"
