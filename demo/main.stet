// Flies toward a suspension bridge, and saves four pictures of it in the current folder. A fifth
// has its towers rising out of a fog bank.

import cables { Haze }
import io
import ./bridge
import ./png_file

const frames = 4

fn main() {
  for frame in 0..frames {
    save("flyover-{frame}.png", F64(frame) / F64(frames - 1), bridge.haze)
  }

  save("fog.png", 0.2, bridge.fog)
}

fn save(file: Path, progress: F64, weather: Haze) {
  (camera, rigging) = (bridge.flyover(progress, 1280, 720), bridge.rigging(8.0))
  io.save(file, png_file.encode(bridge.render(camera, rigging, weather), camera.width))
  Console.print("{file}: {rigging.size} cables")
}
