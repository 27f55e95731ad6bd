// Flies toward a suspension bridge, and saves four pictures of it in the current folder.

import cables
import io
import ./bridge
import ./png_file

const frames = 4

fn main() {
  rigging = bridge.rigging(8.0)
  for frame in 0..frames {
    camera = bridge.flyover(F64(frame) / F64(frames - 1), 1280, 720)
    var picture = bridge.render_background(camera)
    cables.draw(edit picture.colors, picture.depths, camera, rigging, bridge.light)

    io.save("flyover-{frame}.png", png_file.encode(picture.colors, camera.width))
    Console.print("flyover-{frame}.png: {rigging.size} cables")
  }
}
