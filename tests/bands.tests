// Worked examples of bands. Unless one says otherwise, the picture is black and infinitely deep,
// the eye is at the origin and looks along -z, and cables are red with white bands.

import cables { Bands, Cable, CableFault, Haze, HazeLayer, Light, draw }
import shading { Rgb, black, gray, rgb, white }
import vectors { vec3 }
import ./support { ahead, bar, column_sum, drawn, filled, is_near, side, sky, square_view }

const red = rgb(1.0, 0.0, 0.0)
const view = square_view()

fn banded_bar(length: F64 = 40.0, diameter: F64 = 10.0, color: Rgb = white) -> Cable {
  Cable { ..bar, diameter, color: red, bands: Bands { color, length } }
}

// Says that each of these columns has the color in the middle row.
fn have(colors: [Rgb], columns: [Int], color: Rgb) -> Bool {
  columns.all(column => is_near(colors[50 * side + column], color))
}

test "bands take turns from the start, and each round end has its band's color" {
  colors = drawn([banded_bar()], view)
  expect have(colors, [2, 15, 62], red) and have(colors, [38, 85, 98], white)
  swapped =
    drawn([Cable { ..banded_bar(), start: banded_bar().end, end: banded_bar().start }], view)
  expect have(swapped, [2, 15, 62], white) and have(swapped, [38, 85, 98], red)
}

test "the last band is cut short" {
  colors = drawn([banded_bar(50.0)], view)
  expect have(colors, [15, 76], red) and have(colors, [47, 94], white)
}

test "one long band, or bands of the cable's own color, look like no bands" {
  plain = drawn([Cable { ..banded_bar(), bands: none }], view)
  for pixel, color in drawn([each(banded_bar(1000.0), banded_bar(color: red))], view) {
    expect is_near(color, plain[pixel], 0.00001)
  }
}

test "a ribbon has bands too" {
  colors = drawn([banded_bar(diameter: 0.2)], view)
  expect is_near(column_sum(colors, 15), rgb(0.115, 0.0, 0.0))
  expect is_near(column_sum(colors, 38), gray(0.115))
}

test "bands are measured along a cable as it hangs" {
  (start, end) = (vec3(-80.0, 40.0, -1000.0), vec3(80.0, 40.0, -1000.0))
  colors = drawn([Cable { ..banded_bar(50.0), start, end, sag: 80.0 }], view)
  expect is_near(colors[39 * side + 10], red) and is_near(colors[73 * side + 50], red)
  expect is_near(colors[61 * side + 26], white) and is_near(colors[56 * side + 78], white)
}

test "a receding cable's bands are measured in the scene" {
  (start, end) = (vec3(-8.0, 0.0, -100.0), vec3(24.0, 0.0, -400.0))
  colors = drawn([Cable { ..banded_bar(101.0, 2.0), start, end }], view)
  expect have(colors, [45, 81], red) and have(colors, [68], white)
}

test "bands are counted from a start that's out of the picture, wherever the eye is" {
  long = Cable { ..banded_bar(), start: vec3(-1080.0, 0.0, -1000.0) }
  expect have(drawn([long], view), [15], white) and have(drawn([long], view), [38], red)
  aside = vec3(40.0, 0.0, 0.0)
  moved = drawn([long], square_view(aside + ahead, eye: aside))
  expect have(moved, [15], red) and have(moved, [38], white)
}

test "both colors are lit and hazed, unless they're hidden" {
  dim = Light { sun: black, ambient: gray(0.5) }
  haze = Haze { layers: [HazeLayer { density: 0.001 }], color: :uniform(white) }
  colors = drawn([banded_bar()], view, dim, haze)
  expect have(colors, [38], gray(0.815)) and have(colors, [62], rgb(0.815, 0.630, 0.630))

  var depths = sky(view)
  for column in [38, 62] { depths[50 * side + column] = 900.0 }
  hidden = drawn([banded_bar()], view, dim, haze, depths)
  expect hidden[50 * side + 38] == black and hidden[50 * side + 62] == black
}

test "in the sun and in haze, a band is exactly what a cable of its color would be" {
  haze = Haze { layers: [HazeLayer { density: each(0.0, 0.001) }], color: :uniform(gray(0.7)) }
  (diameter, blue) = (each(0.2, 10.0), rgb(0.1, 0.2, 3.0))
  colors = drawn([banded_bar(40.0, diameter, blue)], view, Light {}, haze)
  for (column, color) in [(15, red), (38, blue)] {
    plain =
      drawn([Cable { ..banded_bar(40.0, diameter), color, bands: none }], view, Light {}, haze)
    for row in 0..side {
      expect colors[row * side + column] == plain[row * side + column]
    }
  }
}

test "bad bands are refused, with the cable's number, and no pixel changes" {
  (bad, fault) = each(
    (banded_bar(0.0), CableFault.band_length),
    (banded_bar(-1.0), CableFault.band_length),
    (banded_bar(F64.nan()), CableFault.band_length),
    (banded_bar(2e12), CableFault.band_length),
    (banded_bar(0.0, diameter: 0.0), CableFault.band_length),
    (banded_bar(color: rgb(1.0, F32.nan(), 1.0)), CableFault.band_color),
    (banded_bar(color: rgb(1.0, 1.0, F32.infinity())), CableFault.band_color),
  )

  var colors = filled(view, black)
  expect draw(edit colors, sky(view), view, [banded_bar(), bad]) fails :cable(1, found)
    and found == fault
  expect colors.all(color => color == black)
}

expect "{cables.DrawError.cable(1, :band_length)}"
  == "cable 1 can't be drawn: its band length must be above 0, and at most 1e12"
