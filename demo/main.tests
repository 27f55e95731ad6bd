import codec
import shading { rgb }

test "cables show in each part of the flight, and leave the background's far corner alone" {
  camera = bridge.flyover(each(0.0, 0.5, 1.0), 64, 36)
  before = bridge.render_background(camera)
  var colors = copy before.colors
  cables.draw(edit colors, before.depths, camera, bridge.rigging(40.0), bridge.light)
  expect colors != before.colors
  expect colors[63] == before.colors[63]
}

test "a picture of one orange pixel is a PNG file" {
  expect codec.hex(png_file.encode([rgb(2.0, 0.2159, -1.0)], 1))
    == "89504e470d0a1a0a0000000d4948445200000001000000010802000000907753de"
      + "0000000f494441547801010400fbff00ff800004010180e3c24ac30000000049454e44ae426082"
}
