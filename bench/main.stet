// Times `draw` on the demo's bridge, and on a thicket of long cables that fills the picture. Each
// is drawn in clear air, in one layer of haze and in two. It times `haze_background` too, and the
// bridge with bands on all of its cables.

import cables { Bands, Cable, Camera, Haze }
import random
import shading { gray }
import vectors { vec3 }
import ../demo/bridge

const rounds = 15
const bands = Bands { color: gray(0.9), length: 5.0 }
const weathers = [("clear", Haze.clear()), ("haze", bridge.haze), ("fog", bridge.fog)]

fn main() {
  for (width, height) in [(1920, 1080), (3840, 2160)] {
    for (name, progress) in [("far", 0.0), ("nearer", 0.4), ("close", 1.0)] {
      report("bridge, {name}", bridge.flyover(progress, width, height), bridge.rigging(4.0))
      banded = bridge.rigging(4.0).map(cable => Cable { ..cable, bands })
      report("banded bridge, {name}", bridge.flyover(progress, width, height), banded)
    }

    camera = Camera(vec3(0.0, 900.0, 500.0), vec3(0.0, 900.0, 0.0), width, height)
    report("thicket of ribbons", camera, thicket(1000, 0.05))
    report("thicket of tubes", camera, thicket(1000, 2.0))
    report_background(bridge.flyover(0.4, width, height))
  }
}

fn thicket(count: Size, diameter: F64) -> List<Cable> {
  var rng = random.new(1), all = List<Cable>()
  for _ in 0..count {
    start =
      vec3(-400.0, 700.0, -100.0) + vec3(rng.float() * 4.0, rng.float() * 2.0, rng.float()) * 200.0
    end = vec3(-400.0, 700.0, -100.0)
      + vec3(rng.float() * 4.0, rng.float() * 2.0, rng.float()) * 200.0
    all.push(Cable { start, end, sag: 30.0, diameter, color: gray(F32(rng.float())) })
  }

  all
}

// Prints the best time, and the picture's total green, which a change for speed shouldn't alter.
fn report(name: Str, camera: Camera, all: [Cable]) {
  background = bridge.render_background(camera)
  for (weather, haze) in weathers {
    var colors = copy background.colors, best = 1h
    for _ in 0..rounds {
      start = Clock.monotonic()
      cables.draw(edit colors, background.depths, camera, all, bridge.light, haze: haze)
      best = min(best, Clock.monotonic() - start)
    }

    green = colors.sum(color => F64(color.g))
    size = "{camera.width}x{camera.height}"
    Console.print("{size} {name}, {weather}: {all.size} cables in {best} ({green})")
  }
}

fn report_background(camera: Camera) {
  var picture = bridge.render_background(camera)
  for (weather, haze) in weathers {
    var best = 1h
    for _ in 0..rounds {
      start = Clock.monotonic()
      cables.haze_background(edit picture.colors, picture.depths, camera, haze)
      best = min(best, Clock.monotonic() - start)
    }

    Console.print("{camera.width}x{camera.height} background, {weather}: in {best}")
  }
}
