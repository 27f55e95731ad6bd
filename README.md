# cables

This package draws hanging cables over a picture that you've already rendered, such as a bridge without
its rigging. It's for cables so distant that an ordinary renderer makes them sparkle or vanish.

Where a cable is at least a pixel wide it's a shaded tube. Where it's thinner, it's a ribbon one pixel
wide and as faint as the cable is thin, so it fades with distance instead of breaking into dashes.
Cables are hidden by whatever is in front of them, and are blended in depth order, even where a thin
wire lies on a thick one. They can have warning bands, and can fade into haze and fog along with the
rest of the picture.

## Drawing cables
You give `draw` your picture's colors and depths, a camera and a list of cables, and it changes the colors.
To try it, make a project with `stet new flyover tool empty`, and in that folder run
`stet add PATH/TO/THIS/FOLDER bridge/cables`. Save this program as src/main.stet, and run it with
`stet run src/main.stet`. It prints 0.10.

```stet
import shading { black, white }
import vectors { vec3 }
import bridge/cables { Cable, Camera }

fn main() {
  camera = Camera(eye: vec3(0.0, 20.0, 900.0), target: vec3(0.0, 20.0, 0.0), width: 640, height: 360)

  // Your renderer fills these. Here there's only a white sky.
  var colors = List.filled(640 * 360, white)
  depths = List.filled(640 * 360, F32.infinity())

  wire = Cable {
    start: vec3(-200.0, 60.0, 0.0),
    end: vec3(200.0, 60.0, 0.0),
    sag: 40.0,
    diameter: 0.2,
    color: black,
  }

  cables.draw(edit colors, depths, camera, [wire])

  // The wire is a tenth of a pixel wide, so a column that it crosses loses that much light.
  var lost: F32 = 0.0
  for row in 0..360 { lost += 1.0 - colors[row * 640 + 320].r }
  Console.print(lost.to_fixed(2))  // 0.10
}
```

| Call | What it does |
|-|-|
| `Camera(eye, target, width, height)` | Makes a perspective camera. `field_of_view` (45 degrees from top to bottom), `up` (+y) and `near` (0.1) are optional. |
| `camera.ray(x, y)`, `camera.project(point)` | Go between the picture and the scene, to render a background that lines up. |
| `cables.draw(edit colors, depths, camera, cables)` | Draws all of a picture's cables. `light` (a sun and ambient light), `down` (-y) and `haze` (none) are optional. |
| `cables.haze_background(edit colors, depths, camera, haze)` | Puts haze on a background that has none. `down` (-y) is optional. |

- The scene is right-handed, in any unit. If its z is up, pass both `up` and `down`.
- A cable hangs in a parabola, whose middle is `sag` below the middle of the line between its ends.
- Pixels run in rows from the top left. Colors are in linear light, so convert to sRGB afterward.
- A depth is the distance along the camera's axis, and is infinite for the sky. Depths are only read.
- Bad input, such as a NaN or a negative diameter, fails with a `CameraError` or a `DrawError`.

## Warning bands
Give a cable `bands`, with a second color and a band length. This red and white stay uses the camera
and background from above, and also imports `Bands` and shading's `rgb`:

```stet
stay = Cable {
  start: vec3(0.0, 300.0, 0.0),
  end: vec3(250.0, -100.0, 0.0),
  sag: 10.0,
  diameter: 4.0,
  color: rgb(0.8, 0.02, 0.02),
  bands: Bands { color: white, length: 30.0 },
}

cables.draw(edit colors, depths, camera, [stay])
```

- From its `start`, the cable has its own color for one `length`, then the second color, and so on. The
  last band is cut short, and a round end has the color of the band that it closes.
- `length` is in the scene's units, along the cable as it hangs. It must be above 0, and at most 1e12.
- The second color is in linear light, and is lit and hazed as the cable's own is.
- A band's edges are smoothed. Bands under 1.5 pixels long on screen fade into the cable's mean color,
  so a distant red and white stay is pink, and doesn't sparkle.

A cable with bands takes about three times as long to draw in clear air, and twice as long in haze.
A cable with none does no work for them.

## Haze and fog
Give the same haze to both calls, background first. `draw` hazes only the cables, each at its own depth
in each pixel. This uses the camera, background and wire from above, and also imports `Haze`,
`HazeLayer` and shading's `rgb`:

```stet
thin_air = HazeLayer { density: 0.0002 }
fog_bank = HazeLayer { density: 0.003, level: 10.0, falloff: 0.06 }
haze = Haze { layers: [thin_air, fog_bank], color: :uniform(rgb(0.84, 0.86, 0.89)) }

cables.haze_background(edit colors, depths, camera, haze)
cables.draw(edit colors, depths, camera, [wire], haze: haze)
```

- A point keeps e^(−the density integrated along its pixel's ray) of its color, and the rest is the
  haze's. So at a density of 0.001, something 1,000 units away keeps 37%.
- A layer's density at height h is density × e^(−falloff × (h − level)), and the layers' densities add.
  `level` and `falloff` are 0 unless given. Height is from the scene's origin, opposite to `down`.
- The air within the haze's `start` of the eye is clear. That's 0 unless given.
- `color: :per_pixel(sky)` gives each pixel its own haze color, such as from a picture of the sky alone.
  It's only borrowed, so make a copy first if it's the picture that you're drawing on.
- A layer with no falloff hides the sky, while a fog bank leaves some of it overhead.
- In both calls, a ray that's level to within rounding counts as level. The limit is a slope of
  1e-14 × (1 + s / d), and never over 1e-6. Here d is the distance from the eye to the target, and s
  is |x × down.x| + |y × down.y| + |z × down.z| at the eye, for a `down` of length 1.

Haze about doubles the time that `draw` takes, and a second layer adds about a fifth to that. Drawing
with no haze pays nothing for it. On four cores, `haze_background` takes about 30 ms at 1920x1080 and
120 ms at 3840x2160, and a third more with a second layer.

## Limits
A pixel has only one depth, and that decides what's hidden in it.
- A ribbon that clears the deck by 1.25 pixels keeps all of its strength. A lower one that runs across
  the picture keeps at least its clearance: at 0.4 of a pixel, from 0.4 to all of it. So it pulses as it
  crosses the rows, and one that lies on the deck breaks into dashes.
- A ribbon that's less than 1.25 pixels under a sloping deck can show through it.

Cables are blended as opacity, so two that each cover half of a pixel hide three quarters of it,
whichever halves those are. So do the two sides of a ribbon under half a pixel wide that doubles back.
- Cables that are in line add up. Looking exactly along a row of 100 hangers, each 0.09 of a pixel wide,
  gives a line that pulses from 1.0 to 2 pixels wide.
- Cables that are laid end to end are stronger where they meet. One measurement gave 1.12 times at 0.2
  of a pixel wide, and 1.24 at 0.6. It depends on where the ends fall among the pixels, and those two
  can be up to about 1.2 and 1.4. At a whole pixel wide it can be 1.5.
- A wire that's behind a cable or inside it shows in whatever share of a pixel that cable leaves. That
  happens within a pixel of a tube's outline, and anywhere on a ribbon.

Cables that touch can be in the wrong order.
- From within a degree or two of a sagging cable's plane, where its two sides overlap, a wire on it can
  be on the wrong side of one, and can jump between frames.
- Some pairs are ordered only by their depths at a pixel's center, so a wire can break into dashes
  there. That's so if both fill the pixel, if one passes through the inner half of the other at over 15
  degrees, if either bends anywhere more tightly than five of its radii, or if cables pass between them
  eight times in that pixel.

Ends and tight bends are estimated.
- A cable of a few pixels or less covers its area to within about a fifth, plus a quarter of its width
  squared. If it's under two pixels long and recedes steeply, it can cover over twice its area.
- A cable under a pixel long twinkles as it moves: by up to 1.4 times within 30 degrees of the view's
  axis, and twice at 45. At 60 it can blink out.
- A ribbon that doubles back within a pixel loses up to 1.5 pixels of length at the tip.
- Between frames, a pixel can jump by about a sixteenth of a cable's light when the curve is divided
  differently, or when a bend begins to count in it. Bands in a ribbon's bend can jump by a little more.
- If a thick tube's axis turns back within a pixel, and a band's edge is that close to the tip, any of
  the tip can get the other band's color. Where the two sides coincide, either one's bands can show.
- A band that a nearer edge of its own cable just hides can tint that pixel by up to a quarter.

## The demo
`stet build demo/main.stet -o tmp/demo`, and then run `./demo` in tmp/. It saves four PNG files of a
flight toward a suspension bridge with 412 cables, and fog.png, in which its towers rise out of a fog
bank.

## Speed
These times are for four cores and no haze. bench/main.stet is built as the demo is, and measures your own.
- A bridge of 764 cables takes 2 to 9 ms at 1920x1080, and 4 to 40 ms at 3840x2160.
- A tube takes longer wherever it bends or hides itself. One that's seen exactly edge on takes 1 to 2 ms if
  it's as high as a 1080p picture, and a tight bend that fills a 4K picture takes seconds.
- Looking along a near cable through a long lens can take minutes. The demo's main cable alone, seen in 4K
  from (−40, 60, 0) toward (0, 60, 0), takes 0.7 s in a view 9 degrees high. At 1 degree it takes 33 s, or
  77 s with bands, and a longer lens takes longer still.
- It's slower where many cables share each pixel. 1,000 tubes that cross all over a 1080p picture take
  about 0.1 s, and a bundle of 100,000 that all touch takes 1.5 s for a few pixels.

## What's proved
`draw` divides each cable into straight pieces, measures what each pixel sees of them, and blends the
results. **The proofs take those measurements as given,** so they don't show that a cable is in the right
place, or appears at all. That includes the second look at a pixel in which a cable bends or hides itself,
which they assume gives an answer. Beyond that, these hold for every call:

- **Both calls always end, and never panic** unless memory runs out.
- **A refused call changes no pixel.** A call is refused exactly when a list has the wrong size, a color
  isn't finite, a number is out of range, or `down` or `to_sun` has no direction. The background's own values
  aren't checked. That the error names the right cable and fault is only tested.
- **The picture is the same on any number of cores.**
- **A pixel stays exactly as it was if the cables are hidden there.** That's so if nothing was measured to be
  in front of its depth. It's also so, whatever was measured, if every cable is wholly behind that depth,
  going by its nearer end, less its radius and any sag toward the camera.
- **No join between pieces is skipped or drawn twice.** Neighboring pieces count once in a pixel that they
  share. That the pieces meet end to end, and are kept as neighbors, is only tested.
- **Nearer cables are blended over farther ones,** and none is lost or repeated. Their order in the list
  only matters at equal depths. Where two nearly touch, the deeper may tint the nearer, and when and how much
  it does is only tested.
- **A cable under a pixel wide is drawn one pixel wide, with its true width as its opacity.** A wider one is
  solid, at its own width. Measuring that width, fading the ends and smoothing the edges are only tested.
- **Haze and bands change only a cable's color,** and not what it covers or its order in depth.
- **A band is lit and hazed as a cable of its color is,** in a pixel that's found to see just one of the two
  colors. Finding the band, and mixing the colors, are only tested.
- **A cable and the background get the same haze at the same depth in a pixel,** if both calls have the same
  camera, haze and `down`. How much they get is only tested. A haze with no layers or no density changes
  nothing, and `haze_background` leaves a pixel exactly as it was if its depth is NaN, zero or negative.

## What's only tested
How the cables look is tested, and not proved. That covers the camera, where a cable is, how wide and how
bright it is, where its bands are and how much haze it gets. It also covers the promises that a cable doesn't
break into dashes or sparkle, has no step from tube to ribbon, and shows on a cable that it lies on.

The tests compare random pictures with those of a separate ray tracer, except in pixels where the depths of
two things overlap. They also slide the view over a cable's bend by 0.005 of a pixel at a time, and allow no
pixel to change by over 0.04 on a ribbon or 0.07 on a tube. Others try the ends of each range, a horizon up
to 1e7 from the origin, and the demo's bridge in 4K.

Most of the limits above have tests. Those for the order of cables that touch, for bands in a tight bend, and
for a tiny cable that recedes steeply or is far off the view's axis were only measured.
