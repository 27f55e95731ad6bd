# cables

Draws hanging cables over a picture that you've already rendered, such as a bridge without its
rigging. Where a cable is at least a pixel wide it's a shaded tube. Where it's thinner, it's a ribbon
one pixel wide and as faint as the cable is thin, so it fades with distance and never breaks into
dashes. Cables are hidden by whatever is in front of them, and are blended in depth order, even where
a thin wire lies on a thick one. They can be painted in warning bands, and fade into haze and fog
along with the rest of the picture.

Add it to a program with `stet add PATH/TO/THIS/FOLDER bridge/cables`.

```stet
import shading { black, white }
import vectors { vec3 }
import bridge/cables { Cable, Camera }

fn main() {
  camera = Camera(eye: vec3(0.0, 20.0, 900.0), target: vec3(0.0, 20.0, 0.0), width: 640, height: 360)

  // Your renderer fills these. Here there's only a white sky.
  var colors = List.filled(640 * 360, white)
  depths = List.filled(640 * 360, F32.infinity())

  wire = Cable {
    start: vec3(-200.0, 60.0, 0.0),
    end: vec3(200.0, 60.0, 0.0),
    sag: 40.0,
    diameter: 0.2,
    color: black,
  }

  cables.draw(edit colors, depths, camera, [wire])

  // The wire is a tenth of a pixel wide, so a column that it crosses loses that much light.
  var lost: F32 = 0.0
  for row in 0..360 { lost += 1.0 - colors[row * 640 + 320].r }
  Console.print(lost.to_fixed(2))  // 0.10
}
```

| Call | What it does |
|-|-|
| `Camera(eye, target, width, height)` | Makes a perspective camera. `field_of_view` (45 degrees from top to bottom), `up` (+y) and `near` (0.1) are optional. |
| `camera.ray(x, y)`, `camera.project(point)` | Go between the picture and the scene, to render a background that lines up. |
| `cables.draw(edit colors, depths, camera, cables)` | Draws all of a picture's cables. `light` (a sun and ambient light), `down` (-y) and `haze` (none) are optional. |
| `cables.haze_background(edit colors, depths, camera, haze)` | Puts haze on a background that has none. `down` (-y) is optional. |

- The scene is right-handed, in any unit. If its z is up, pass both `up` and `down`.
- A cable hangs in a parabola, whose middle is `sag` below the middle of the line between its ends.
- Pixels run in rows from the top left. Colors are in linear light, so convert to sRGB afterward.
- A depth is the distance along the camera's axis, and is infinite for the sky. Depths are only read.
- Bad input, such as a NaN or a negative diameter, fails with a `CameraError` or a `DrawError`.

## Warning bands
Give a cable `bands`, with a second color and a band length. This red and white stay uses the camera
and background from above, and also imports `Bands` and shading's `rgb`:

```stet
stay = Cable {
  start: vec3(0.0, 300.0, 0.0),
  end: vec3(250.0, -100.0, 0.0),
  sag: 10.0,
  diameter: 4.0,
  color: rgb(0.8, 0.02, 0.02),
  bands: Bands { color: white, length: 30.0 },
}

cables.draw(edit colors, depths, camera, [stay])
```

- From its `start`, the cable has its own color for one `length`, then the second color, and so on. The
  last band is cut short, and a round end has the color of the band that it closes.
- `length` is in the scene's units, along the cable as it hangs. It must be above 0, and at most 1e12.
- The second color is in linear light, and is lit and hazed as the cable's own is.
- A band's edges are smoothed. Bands under 1.5 pixels long on screen fade into the cable's mean color,
  so a distant red and white stay is pink, and doesn't sparkle.

A cable with bands takes about three times as long to draw in clear air, and twice as long in haze.
A cable with none does no work for them.

## Haze and fog
Give the same haze to both calls, background first. `draw` hazes only the cables, each at its own depth
in each pixel. This uses the camera, background and wire from above, and also imports `Haze`,
`HazeLayer` and shading's `rgb`:

```stet
thin_air = HazeLayer { density: 0.0002 }
fog_bank = HazeLayer { density: 0.003, level: 10.0, falloff: 0.06 }
haze = Haze { layers: [thin_air, fog_bank], color: :uniform(rgb(0.84, 0.86, 0.89)) }

cables.haze_background(edit colors, depths, camera, haze)
cables.draw(edit colors, depths, camera, [wire], haze: haze)
```

- A point keeps e^(−the density integrated along its pixel's ray) of its color, and the rest is the
  haze's. So at a density of 0.001, something 1,000 units away keeps 37%.
- A layer's density at height h is density × e^(−falloff × (h − level)), and the layers' densities add.
  `level` and `falloff` are 0 unless given. Height is from the scene's origin, opposite to `down`.
- The air within the haze's `start` of the eye is clear. That's 0 unless given.
- `color: :per_pixel(sky)` gives each pixel its own haze color, such as from a picture of the sky alone.
  It's only borrowed, so make a copy first if it's the picture that you're drawing on.
- A layer with no falloff hides the sky, while a fog bank leaves some of it overhead.
  `haze_background` leaves a pixel as it was if its depth is NaN, zero or negative.
- In both calls, a ray that's level to within rounding counts as level. The limit is a slope of
  1e-14 × (1 + s / d), and never over 1e-6. Here d is the distance from the eye to the target, and s
  is |x × down.x| + |y × down.y| + |z × down.z| at the eye, for a `down` of length 1.

Haze about doubles the time that `draw` takes, and a second layer adds about a fifth to that. Drawing
with no haze pays nothing for it. On four cores, `haze_background` takes about 30 ms at 1920x1080 and
120 ms at 3840x2160, and a third more with a second layer.

## Limits
A pixel has only one depth, and that decides what's hidden in it.
- A ribbon that clears the deck by 1.25 pixels keeps all of its strength. A lower one that runs across
  the picture keeps at least its clearance: at 0.4 of a pixel, from 0.4 to all of it. So it pulses as it
  crosses the rows, and one that lies on the deck breaks into dashes.
- A ribbon that's less than 1.25 pixels under a sloping deck can show through it.

Cables are blended as opacity, so two that each cover half of a pixel hide three quarters of it,
whichever halves those are. So do the two sides of a ribbon under half a pixel wide that doubles back.
- Cables that are in line add up. Looking exactly along a row of 100 hangers, each 0.09 of a pixel wide,
  gives a line that pulses from 1.0 to 2 pixels wide.
- Cables that are laid end to end are stronger where they meet. One measurement gave 1.12 times at 0.2
  of a pixel wide, and 1.24 at 0.6. It depends on where the ends fall among the pixels, and those two
  can be up to about 1.2 and 1.4. At a whole pixel wide it can be 1.5.
- A wire that's behind a cable or inside it shows in whatever share of a pixel that cable leaves. That
  happens within a pixel of a tube's outline, and anywhere on a ribbon.

Cables that touch can be in the wrong order.
- From within a degree or two of a sagging cable's plane, where its two sides overlap, a wire on it can
  be on the wrong side of one, and can jump between frames.
- Some pairs are ordered only by their depths at a pixel's center, so a wire can break into dashes
  there. That's so if both fill the pixel, if one passes through the inner half of the other at over 15
  degrees, if either bends anywhere more tightly than five of its radii, or if cables pass between them
  eight times in that pixel.

Ends and tight bends are estimated.
- A cable of a few pixels or less covers its area to within about a fifth, plus a quarter of its width
  squared. If it's under two pixels long and recedes steeply, it can cover over twice its area.
- A cable under a pixel long twinkles as it moves: by up to 1.4 times within 30 degrees of the view's
  axis, and twice at 45. At 60 it can blink out.
- A ribbon that doubles back within a pixel loses up to 1.5 pixels of length at the tip.
- Between frames, a pixel can jump by about a sixteenth of a cable's light when the curve is divided
  differently, or when a bend begins to count in it. Bands in a ribbon's bend can jump by a little more.
- If a thick tube's axis turns back within a pixel, and a band's edge is that close to the tip, any of
  the tip can get the other band's color. Where the two sides coincide, either one's bands can show.
- A band that a nearer edge of its own cable just hides can tint that pixel by up to a quarter.

## The demo
`stet build demo/main.stet -o tmp/demo`, and then run `./demo` in tmp/. It saves four PNG files of a
flight toward a suspension bridge with 412 cables, and fog.png, in which its towers rise out of a fog
bank.

bench/main.stet is built the same way. On four cores and with no haze, it draws a bridge of 764 cables
in 2 to 9 ms at 1920x1080, and in 4 to 40 ms at 3840x2160. Rays are cast wherever a tube meets itself,
so one that's seen exactly edge on takes 1 to 2 ms if it's as high as a 1080p picture. A tight fold that
fills a 4K picture takes seconds, and so does the view from inside a tube through the longest lens.
Where many cables share each pixel it's slower: 1,000 tubes that cross each other all over a 1080p
picture take about 0.1 s, and a bundle of 100,000 that all touch takes 1.5 s for a few pixels.

## What's proved
`draw` divides each cable into straight segments. A *sample* is the coverage, depth and light that one
pixel sees of one segment. Each time a cable passes through a pixel in view, its samples there make one
*layer*, and the pixel's layers are blended over the background.

**The proofs take the segments and their samples as given.** That those are right is only tested, and
so is that a cable shows up at all. The same goes for a pixel in which a cable turns, doubles back or
is seen along its length, where the layer's coverage, light and depth are worked out again from all of
its segments there. The prover assumes that this code returns an answer.

These hold for every call of `draw`:
- **It always ends, and nothing in the package panics,** short of running out of memory.
- **A refused call changes no pixel.** It's refused exactly when there's the wrong count of colors or
  depths, a color isn't finite, a number is out of range, or `down` or `to_sun` has no direction. That
  covers the cables, their bands, the light and the haze, but not the values in the background. That the
  error names the right cable and fault is only tested.
- **Sharing the rows among cores changes nothing.** Each pixel gets exactly the color that picture.stet
  works out for that pixel alone.
- **A hidden pixel stays exactly as it was.** A pixel is hidden if no sample is in front of its depth.
  Whatever the samples say, it's also hidden if every cable in the call is wholly behind that depth,
  going by the cable's nearer end, less its radius and any sag toward the camera.
- **No join is skipped or painted twice.** Neighboring segments that touch a pixel make just one layer,
  from the sample in view that covers the most. That a cable's segments meet end to end, and are kept as
  neighbors, is only tested.
- **Nearer layers are blended over farther ones,** and none is lost or repeated. The order of the
  cables only matters for layers at the same depth. If two layers are so close that the deeper could
  really be in front, it may be painted on the nearer, which changes only that one's color. Which layers
  are close, and how much is painted, are only tested.
- **Haze and bands change only the colors of a pixel's layers,** and not their number, coverage or
  order. A haze with no density changes nothing.
- **A cable and a background surface at the same depth in a pixel get the same haze,** if both calls
  are given the same camera, haze and `down`. How much haze they get is only tested.
- **A band is lit and hazed as a cable of its color is,** in a pixel that's found to see only one of the
  two colors. Finding which band a pixel sees is only tested. So is mixing the colors, at a band's edge
  and where distant bands fade.
- **A cable under a pixel wide becomes a strip one pixel wide, whose opacity is its true width.** A wider
  one becomes a solid strip of its own width. Measuring that width, fading a ribbon's ends and finding how
  much of each pixel the strip covers are only tested.

`haze_background` always ends too. It's refused exactly when the picture's size, `down` or the haze is
wrong, and then changes no pixel. It leaves a pixel exactly as it was if its depth is NaN, zero or
negative, or if the haze has no density.

## What's only tested
All of the geometry and lighting, and so that a cable is in the right place, is as wide as it should
be, never breaks into dashes, and has no step from tube to ribbon. So are the camera and its limits.
- Whole pictures are compared with a tracer that shares no code with the package, under any sun, from
  a camera that's turned any way and over a deck with any slope. Pixels in which the depths of two
  things overlap are left out.
- A cable has its true width at any slope and across its joins, keeps its brightness as it moves, and
  is lit evenly across its joins. A tightly folded tube lets no more than an eighth of the background
  through a pixel that it fills, and has no specks of the wrong light.
- A cable covers the same pixels whichever end is its start, and a tube's edge is smooth even a tenth
  of its radius from the eye.
- A cable that grazes the deck, is only a pixel long or doubles back keeps to the limits above.
  Those for a dot that recedes steeply, or is far off the view's axis, were only measured.
- As the view slides over a cable's turn in steps of 0.005 of a pixel, from in line with it and in any
  sun or an even haze, no pixel of a ribbon changes by over 0.04, nor one of a tube by over 0.07.
- A wire on, beside or across a cable is as strong as it is alone, from any side and in either order.
  One that's inside or behind it is hidden wherever the cable covers, and fades as it goes behind the
  rim. The limits for cables that touch, and for bands at a turn, were only measured.
- The outlines leave nothing out: a plain painter that samples every segment at every pixel gives
  exactly the same picture.
- The share of its color that a point keeps in haze is compared with a sum of densities along its ray.
  It's from 0 to 1 and never NaN, and has no seam at a level ray or at an infinite depth. The horizon
  is in the same row whichever way is down, up to 1e7 from the origin.
- Hazy tubes and ribbons are compared with the tracer, and a cable that's seen along its length has no
  specks of the wrong haze. Haze grows steadily along a cable that recedes from a tube to a ribbon.
- Bands are compared with the tracer's from any side, on tubes, ribbons and folded tubes, so they stay
  where they're painted. So are those on a face that `near` cuts. A cable's length is compared
  with many short steps along it.
- A band's edge glides across the pixels, bands that are too short to show don't sparkle, and a distant
  banded cable keeps its color as it drifts. The limit for a hairpin's tip was only observed.
- The ends of each range are tried, and so is the demo's bridge in 4K: plain, in fog and with bands.
