// Worked examples of whole pictures. Unless one says otherwise, cables are white and in flat light,
// and the picture is the square view, black and infinitely deep.

import cables { Bands, Cable, Camera, Light, Vec3 }
import shading { Rgb, black, gray, rgb, white }
import vectors { vec3 }
import ./support {
  bar, column_sum, down, drawn, filled, is_near, level_view, lowest_point, main_cable, middle, side,
  square_view, with_z_up,
}

const view = square_view()
const red = rgb(1.0, 0.0, 0.0)
const blue = rgb(0.0, 0.0, 1.0)

// It's half a pixel wide.
const thin_bar = Cable { ..bar, diameter: 0.8662 }

fn moved(cable: Cable, offset: Vec3) -> Cable {
  Cable { ..cable, start: cable.start + offset, end: cable.end + offset }
}

test "a negative sag makes an arch" {
  colors = drawn([Cable { ..bar, sag: -40.0 }], view)
  expect is_near(colors[27 * side + 50], white)
  expect is_near(colors[50 * side + 50], black) and is_near(colors[73 * side + 50], black)
}

// Returns the middle of a picture of two copies of a cable.
fn twins(cable: Cable, first: Rgb, second: Rgb) -> Rgb {
  drawn([Cable { ..cable, color: first }, Cable { ..cable, color: second }], view)[middle]
}

test "of two cables in exactly the same place, the one that's listed first is in front" {
  expect is_near(twins(bar, red, blue), red) and is_near(twins(bar, blue, red), blue)
  expect is_near(twins(thin_bar, red, blue), rgb(0.5, 0.0, 0.25))
  expect is_near(twins(thin_bar, blue, red), rgb(0.25, 0.0, 0.5))
}

test "a tube shows if its surface is in front of the depth, even if its axis isn't" {
  expect is_near(drawn([bar], view, depths: filled(view, F32(996.0)))[middle], white)
}

test "a depth that's nearer than a cable, zero, negative or NaN hides it" {
  depth: F32 = each(994.0, 0.0, -5.0, F32.nan())
  expect drawn([bar], view, depths: filled(view, depth))[middle] == black
}

test "a cable casts no shadow on another" {
  between_it_and_the_sun = moved(bar, vec3(16.0, 32.0, 18.0))
  expect is_near(drawn([thin_bar], view, Light {})[middle], gray(0.305))
  expect is_near(drawn([thin_bar, between_it_and_the_sun], view, Light {})[middle], gray(0.305))
}

fn refusal(all: [Cable]) -> Text {
  _ = drawn(all, view) catch error { return "{error}" }
  "it was drawn"
}

test "a refusal names the first cable that can't be drawn, and that cable's fault" {
  (bad_diameter, bad_sag) = (Cable { ..bar, diameter: -1.0 }, Cable { ..bar, sag: F64.nan() })
  expect refusal([bar, bad_diameter, bad_sag])
    == "cable 1 can't be drawn: its diameter must be from 0 to 1e12"
  expect refusal([bar, bad_sag, bad_diameter])
    == "cable 1 can't be drawn: its sag must be within 1e12 of zero"
}

// `turned` takes each point and direction of a scene whose y is up to where it's wanted.
fn expect_bands_on_resting_wire(turned: fn(Vec3) -> Vec3) {
  (start, end) = (turned(main_cable.start), turned(main_cable.end))
  cable = Cable { ..main_cable, start, end, color: black }
  bands = Bands { color: white, length: 10.0 }
  wire = Cable { ..moved(cable, turned(-down * 0.52)), diameter: 0.04, color: red, bands }
  eye = turned(vec3(0.0, 260.0, 200.0))
  camera = Camera(eye, turned(lowest_point), 320, 180, 9.0, up: turned(-down))
  colors = drawn(each([cable, wire], [wire, cable]), camera, sagging: turned(down))
  expect is_near(column_sum(colors, 143, 320), gray(0.162))
  expect is_near(column_sum(colors, 182, 320), rgb(0.162, 0.0, 0.0))
}

test "a banded wire that rests on a cable keeps its bands and its strength" {
  expect_bands_on_resting_wire(point => point)
}

test "a banded wire on a cable looks the same in a scene whose z is up" {
  expect_bands_on_resting_wire(with_z_up)
}

// These two hold README.md's limits to their figures. At a depth of 1,000 a pixel is 1 unit across.

test "cables that are laid end to end are stronger where they meet, by up to a half" {
  (diameter, most) = each((0.2, 1.2), (0.6, 1.41), (1.0, 1.5))
  strengths = List.filled_by(64, step => {
    meeting = vec3(F64(step % 8) / 8.0, F64(step / 8) / 8.0, -1000.0)
    left = Cable { ..bar, start: meeting - vec3(80.0, 0.0, 0.0), end: meeting, diameter }
    colors = drawn([left, moved(left, left.end - left.start)], level_view(9, 9, 1000.0))
    F64(column_sum(colors, 4, 9).r) / diameter
  })

  expect strengths.all(strength => strength < most + 0.01)
  expect strengths.any(strength => strength > most - 0.01)
}

test "a row of hangers that's seen end on pulses from one pixel wide to two" {
  widths = [0.0, 0.25, 0.5].map(x => {
    hangers = List.filled_by(100, number => {
      scale = 1.0 + F64(number) / 1000.0
      (start, end) = (vec3(x, 20.0, -1000.0) * scale, vec3(x, -20.0, -1000.0) * scale)
      Cable { ..bar, start, end, diameter: 0.09 * scale }
    })

    drawn(hangers, level_view(5, 5, 1000.0))[..5].sum(color => color.r)
  })

  expect widths[0].is_near(1.0, 0.05) and widths[2].is_near(2.0, 0.05)
  expect widths[0] < widths[1] < widths[2]
}
