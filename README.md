# cables

Draws hanging cables over a picture that you've already rendered, such as a bridge without its
rigging. Where a cable is at least a pixel wide it's a shaded tube. Where it's thinner, it's a ribbon
one pixel wide and as faint as the cable is thin, so it fades with distance and never breaks into
dashes. Cables are hidden by whatever is in front of them, and are blended in depth order.

Add it to a program with `stet add PATH/TO/THIS/FOLDER bridge/cables`.

```stet
import shading { black, white }
import vectors { vec3 }
import bridge/cables { Cable, Camera }

fn main() {
  camera = Camera(eye: vec3(0.0, 20.0, 900.0), target: vec3(0.0, 20.0, 0.0), width: 640, height: 360)

  // Your renderer fills these. Here there's only a white sky.
  var colors = List.filled(640 * 360, white)
  depths = List.filled(640 * 360, F32.infinity())

  wire = Cable {
    start: vec3(-200.0, 60.0, 0.0),
    end: vec3(200.0, 60.0, 0.0),
    sag: 40.0,
    diameter: 0.2,
    color: black,
  }

  cables.draw(edit colors, depths, camera, [wire])

  // The wire is a tenth of a pixel wide, so a column that it crosses loses that much light.
  var lost: F32 = 0.0
  for row in 0..360 { lost += 1.0 - colors[row * 640 + 320].r }
  Console.print(lost.to_fixed(2))  // 0.10
}
```

| Call | What it does |
|-|-|
| `Camera(eye, target, width, height)` | Makes a perspective camera. `field_of_view` (45 degrees from top to bottom), `up` (+y) and `near` (0.1) are optional. |
| `camera.ray(x, y)`, `camera.project(point)` | Go between the picture and the scene, to render a background that lines up. |
| `cables.draw(edit colors, depths, camera, cables)` | Draws all of a picture's cables. `light` (a sun and ambient light) and `down` (-y) are optional. |

- The scene is right-handed, in any unit. If its z is up, pass both `up` and `down`.
- Pixels run in rows from the top left. Colors are in linear light, so convert to sRGB afterward.
- A depth is the distance along the camera's axis, and is infinite for the sky. Depths are only read.
- Bad input, such as a NaN or a negative diameter, fails with a `CameraError` or a `DrawError`.

## The demo
`stet build demo/main.stet -o tmp/demo`, and then run `./demo` in tmp/. It saves four PNG files of a
flight toward a suspension bridge with 412 cables.

bench/main.stet is built the same way. On four cores, it draws a bridge of 764 cables in 1 to 5 ms at
1920x1080, and in 2 to 20 ms at 3840x2160.

## What's proved
- `draw` fails exactly when its checks on the picture's size, the light, `down` or a cable do, and
  then it changes no pixel. That those checks accept the right numbers is only tested.
- Given a width on screen, a cable of a pixel or more is a solid strip of that width, and a thinner
  one is a strip one pixel wide whose opacity is that width.
- When a cable's segments are gathered, one that shares a pixel with the segment before it never adds
  a second layer there. A segment that's in view always leaves its pixel a layer that covers at least
  as much as it does, and one that isn't in front of the background is never kept.
- Blending changes only the pixels that were given a layer.

## What's only tested
Everything else, including each width, depth and coverage that those steps are given, the way the
steps are put together, the order of the blend, and that nothing panics.
- Pictures are compared with geometry: a cable has its true width at any slope and across its joins,
  keeps its brightness as it moves, passes smoothly from tube to ribbon, and leaves no trace from
  behind a wall.
- The fast painter gives exactly the picture of a plain one that samples every segment at every pixel.
- The ends of each range are tried, and so is the demo's bridge in 4K.
