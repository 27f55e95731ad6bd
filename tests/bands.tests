// Worked examples of bands. Unless one says otherwise, the picture is black and infinitely deep,
// the eye is at the origin and looks along -z, and cables are red with white bands.

import cables { Bands, Cable, CableFault, Camera, Vec3, draw }
import shading { Rgb, black, rgb, white }
import vectors { vec3 }

const side = 101
const origin: Vec3 = vec3(0.0, 0.0, 0.0)
const red = rgb(1.0, 0.0, 0.0)
const sky = List.filled(side * side, F32.infinity())

fn view(eye: Vec3 = origin) -> Camera {
  Camera(eye, eye - vec3(0.0, 0.0, 1.0), side, side, 10.0) catch _ { panic("it's valid") }
}

fn bar(length: F64 = 40.0, diameter: F64 = 10.0, color: Rgb = white) -> Cable {
  (start, end) = (vec3(-80.0, 0.0, -1000.0), vec3(80.0, 0.0, -1000.0))
  Cable { start, end, sag: 0.0, diameter, color: red, bands: Bands { color, length } }
}

test "bad bands are refused, with the cable's number, and no pixel changes" {
  (bad, fault) = each(
    (bar(0.0), CableFault.band_length),
    (bar(-1.0), CableFault.band_length),
    (bar(F64.nan()), CableFault.band_length),
    (bar(2e12), CableFault.band_length),
    (bar(0.0, diameter: 0.0), CableFault.band_length),
    (bar(color: rgb(1.0, F32.nan(), 1.0)), CableFault.band_color),
    (bar(color: rgb(1.0, 1.0, F32.infinity())), CableFault.band_color),
  )

  var colors = List.filled(side * side, black)
  expect draw(edit colors, sky, view(), [bar(), bad]) fails :cable(1, found) and found == fault
  expect colors.all(color => color == black)
}

expect "{cables.DrawError.cable(1, :band_length)}"
  == "cable 1 can't be drawn: its band length must be above 0, and at most 1e12"
