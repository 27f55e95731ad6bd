# cables

Draws hanging cables over a picture that you've already rendered, such as a bridge without its
rigging. Where a cable is at least a pixel wide it's a shaded tube. Where it's thinner, it's a ribbon
one pixel wide and as faint as the cable is thin, so it fades with distance and never breaks into
dashes. Cables are hidden by whatever is in front of them, and are blended in depth order.

Add it to a program with `stet add PATH/TO/THIS/FOLDER bridge/cables`.

```stet
import shading { black, white }
import vectors { vec3 }
import bridge/cables { Cable, Camera }

fn main() {
  camera = Camera(eye: vec3(0.0, 20.0, 900.0), target: vec3(0.0, 20.0, 0.0), width: 640, height: 360)

  // Your renderer fills these. Here there's only a white sky.
  var colors = List.filled(640 * 360, white)
  depths = List.filled(640 * 360, F32.infinity())

  wire = Cable {
    start: vec3(-200.0, 60.0, 0.0),
    end: vec3(200.0, 60.0, 0.0),
    sag: 40.0,
    diameter: 0.2,
    color: black,
  }

  cables.draw(edit colors, depths, camera, [wire])

  // The wire is a tenth of a pixel wide, so a column that it crosses loses that much light.
  var lost: F32 = 0.0
  for row in 0..360 { lost += 1.0 - colors[row * 640 + 320].r }
  Console.print(lost.to_fixed(2))  // 0.10
}
```

| Call | What it does |
|-|-|
| `Camera(eye, target, width, height)` | Makes a perspective camera. `field_of_view` (45 degrees from top to bottom), `up` (+y) and `near` (0.1) are optional. |
| `camera.ray(x, y)`, `camera.project(point)` | Go between the picture and the scene, to render a background that lines up. |
| `cables.draw(edit colors, depths, camera, cables)` | Draws all of a picture's cables. `light` (a sun and ambient light) and `down` (-y) are optional. |

- The scene is right-handed, in any unit. If its z is up, pass both `up` and `down`.
- Pixels run in rows from the top left. Colors are in linear light, so convert to sRGB afterward.
- A depth is the distance along the camera's axis, and is infinite for the sky. Depths are only read.
- Bad input, such as a NaN or a negative diameter, fails with a `CameraError` or a `DrawError`.

## The demo
`stet build demo/main.stet -o tmp/demo`, and then run `./demo` in tmp/. It saves four PNG files of a
flight toward a suspension bridge with 412 cables.

bench/main.stet is built the same way. On four cores, it draws a bridge of 764 cables in 2 to 9 ms at
1920x1080, and in 4 to 40 ms at 3840x2160. Rays are cast wherever a tube meets itself, so one that's
seen exactly edge on takes 1 to 2 ms if it's as high as a 1080p picture. A tight fold that fills a 4K
picture takes seconds, and so does the view from inside a tube through the longest lens.

## What's proved
These hold for every call of `draw`. A *sample* is the coverage, depth and light that one pixel sees
of one straight segment of a cable.
- **It always ends, and nothing in the package panics,** short of running out of memory.
- **A refused call changes no pixel.** It's refused exactly when the picture's size is wrong, a
  cable's or the light's color isn't finite, a cable's numbers are out of range, or `down` or the way
  to the sun has no direction. The background's colors and depths aren't checked.
- **Each pixel gets exactly the color that picture.stet works out for it alone,** from its samples.
  So the bands, batches and cores change nothing, and the next three hold of whole pictures.
- **A hidden pixel stays exactly as it was,** where no sample is in front of its depth. Whatever the
  samples say, so does one whose depth is no farther than any cable could be: its nearer end, less its
  radius and any sag toward the camera.
- **No join is skipped or painted twice.** A cable has one layer for each pass through a pixel in which
  it's in view, however many segments meet there. The layer has one of their samples that's in view,
  and no other that's in view covers more. That the segments meet end to end is only tested.
- **Nearer layers are blended over farther ones,** and none is lost or repeated. The order in which a
  pixel gets them only matters for those at the same depth.

Given a width on screen, it's also proved that a cable of a pixel or more is a solid strip of that
width, and a thinner one a strip one pixel wide whose opacity is that width.

The proofs stop at the samples: they take the division of a curve, each segment's outline and its
samples from the code. Where a cable bends sharply or doubles back in a pixel, its layer's coverage
and light are worked out again by casting rays, and they take that from the code too. The prover
assumes that those functions return when a claim calls them.

## What's only tested
All of the geometry and lighting, and so that a cable is in the right place, is as wide as it should
be, never breaks into dashes, and has no step from tube to ribbon. So are the camera and its limits.
- Whole pictures are compared with a tracer that shares no code with the package, under any sun, from
  a camera that's turned any way and over a deck with any slope. Pixels in which the depths of two
  things overlap are left out.
- A cable has its true width at any slope and across its joins, keeps its brightness as it moves, and
  is lit evenly across its joins. A tightly folded tube lets no more than an eighth of the background
  through a pixel that it fills, and has no specks of the wrong light.
- A cable covers the same pixels whichever end is its start, and a tube's edge is smooth even a tenth
  of its radius from the eye.
- A cable that grazes the deck, is only a pixel long or doubles back keeps to the limits in NOTES.md.
  Those for a dot that recedes steeply, or is far off the view's axis, were only measured.
- The outlines leave nothing out: a plain painter that samples every segment at every pixel gives
  exactly the same picture.
- The ends of each range are tried, and so is the demo's bridge in 4K.
