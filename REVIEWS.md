# Reviews

## 2027-01-09, at 9f94596
I called the package from a separate program, and compared some 20,000 random pictures with a ray
tracer of my own. They had tubes and ribbons, bands and haze, and were mostly seen along the cable,
including from inside it, through `near`, and far off the axis of a wide view. I also tried bands under
a pixel long, very short last bands, z up, other units, flights in tiny steps, 20,000 cables in 4K,
and README.md's examples. I found two bugs.

Below, the *main cable* is the demo's: from (−400, 170, 0) to (400, 170, 0), with sag 110 and diameter 1.
The background is black and infinitely deep, there's no haze, and columns and rows count from 0.

### Bug 1: a tube that's seen along its length sparkles where its outline turns
- **Input:** the main cable in white, with no bands and the default light. The camera is
  `Camera(vec3(-60.0, y, 0.0), vec3(0.0, 60.0, 0.0), 320, 180, field_of_view: 9.0)`, whose pixels are
  about the size of the demo's. Draw it with y = 61, 61.00001 and 61.00002.
- **Right answer:** the same picture three times, since the cable moves by about 0.0002 of a pixel.
  Its shaded underside stays at about 0.2. NOTES.md's rule 1 says that a cable never sparkles, and
  none of its limits applies.
- **What it did:** two pixels flash in the middle picture, and two more brighten. Their coverage is
  0.85 to 0.98. This is row 105:

  | y | Column 157 | 158 | 161 | 162 |
  |-|-|-|-|-|
  | 61 and 61.00002 | 0.17 | 0.20 | 0.21 | 0.18 |
  | 61.00001 | 0.62 | 0.87 | 0.45 | 0.27 |

  From y = 61, move the eye along x in 300 steps of 0.001. In 34 of those frames a pixel is over 0.2
  brighter than in both the frame before and the one after. From (−100, 64, 0) that happens in 3, and
  from four places that are beside the cable's plane in none.

### Bug 2: where `near` cuts a sagging tube, the cut face can have the wrong band's color
- **Input:** the main cable in red, with white bands of length 2, no sun and white ambient light. The
  camera is inside it: `Camera(vec3(6.7, 60.03, 0.0), vec3(16.7, 60.03, 0.0), 101, 101)`.
- **Right answer:** all white. The whole cut is 426.14 along the cable, in the white band from 426 to
  428. NOTES.md says that the cut face has the color of the band that it's in, and rule 12 that bands
  stay where they're painted.
- **What it did:** a hard-edged red disc of 9,825 of the 10,201 pixels, with only the corners white.
- With sag 10, bands of length 10, and the eye at (19.8, 160.02, 0) looking along +x, the cut is at
  420.07 and should be all red. It has a white disc of 196 pixels in the middle.

### For the owner to decide
README.md or NOTES.md names each of these gaps. I tried them, and they could hurt a user.
- **A long lens can take far more than the "seconds" that README.md gives.** Look from (−40, 60, 0) at
  the main cable's lowest point, at 3840x2160 on four cores. With bands of length 5, that one cable takes
  2 s in a view 5 degrees high, 15 s at 2 degrees, 49 s at 1 degree and 297 s at the limit of 0.1. With
  no bands, the first three take half as long.
- **A ribbon that lies on the deck breaks into dashes,** though SPEC.md says that cables never do. One
  of diameter 0.1, seen from 1,000 away and 17 degrees above, kept from 7% to 99% of its strength along
  its length.
- **Hangers in line pulse.** As a row of 100, each 0.09 of a pixel wide, moved across one pixel, it went
  from 1.0 to 2.0 pixels wide. NOTES.md says 1.3 to 2.
- **A cable under a pixel long twinkles.** One that's 0.2 of a pixel long, 60 degrees off the view's
  axis, changed in brightness by 5 times as it moved.

I tried the limit at a hairpin's tip too. In 96 tight folds, at most 5 pixels there had the wrong color.

## 2027-01-09, again, at b951f4c
The code is the same as above, so those two bugs are still open. I looked where that review didn't, from
a separate program. I found three more bugs, and go on with its numbers, its main cable and its defaults.

I tried cables that cross or touch each other, and that pass through a sloping deck, against a tracer of
my own. I also tried ribbons in slow flights, with sun, haze and bands. These showed nothing wrong:
- `haze_background` is within 0.0000001 of a 60-digit formula, on 600 random hazes with any way down.
- In 1,500 random scenes with no bands, every pixel is exactly as it was before bands were added, and is
  the same with the cables listed in reverse. A scene of 2,000 cables takes the same time as before.
- A ribbon that clears the deck by just over 1.25 pixels keeps its strength, in views up to 120 degrees.
- 100,000 cables in one pixel, a sag of 1e12, 1,000 layers of haze, a view of 178 degrees and a side of
  65,536 pixels each take under a second. `stet add` and `stet prove deps` work in a new project.

### Bug 3: a thin wire that lies on a thicker cable breaks into dashes
- **Input:** the main cable in black, and a white wire that rests on top of it, from (−400, 170.52, 0) to
  (400, 170.52, 0), with sag 110 and diameter 0.04. There's no sun, and the ambient light is white. The
  camera looks down on both: `Camera(vec3(0.0, 260.0, 200.0), vec3(0.0, 60.0, 0.0), 320, 180,
  field_of_view: 9.0)`.
- **Right answer:** each column sums to about 0.16, as it does for the wire alone, since nothing is in
  front of the wire. The tracer gives 0.15 to 0.17. SPEC.md and rule 1 say that a cable never breaks into
  dashes. The limit in README.md and NOTES.md is only for the deck, and here there's no background.
- **What it did:** the wire is a row of dashes, each of which starts abruptly. Columns 190, 193, 253 and
  256 sum to 0.162, 0.023, 0.162 and 0.019, and 120 of the 320 have under half of their light. The order
  of the two cables makes no difference.
- They needn't touch. With the wire's ends at a height of 170.7 and the eye at (0, 660, 600), it keeps
  from 57% to all of its strength.

### Bug 4: a ribbon that's seen along its length sparkles where it turns
Bug 1 is in a tube, with the eye in the cable's plane. This is in a ribbon, and from beside the plane too.
- **Input:** the main cable in white, with no bands and the default light. It's under half a pixel wide
  at its lowest point. The camera is `Camera(vec3(-2400.0, 60.0, 14.0), vec3(0.0, y, 0.0), 320, 180,
  field_of_view: 9.0)`. Draw it with y = 60.66, 60.67 and 60.68.
- **Right answer:** nearly the same picture three times, since each step moves it by 0.005 of a pixel.
  The tracer's light is steady there. Rule 1 says that a cable never sparkles. The limit for a ribbon
  that doubles back only lets it lose length, and here the coverage is steady.
- **What it did:** the pixel in column 159 and row 90 flashes to nearly three times its light.

  | y | 60.66 | 60.67 | 60.68 |
  |-|-|-|-|
  | Its color | 0.064 | 0.176 | 0.064 |
  | Its coverage | 0.221 | 0.222 | 0.223 |

  I tilted the camera through 300 such steps from each of eight places, 1,800 to 3,000 away and up to 28
  beside the plane. Each time, from 3 to 21 frames had a pixel that doubled or halved for just that frame.

### Bug 5: with a slanted `down`, a fog bank can leave dashes along the horizon
This is the least of them. It takes a `down` that's along no axis, as on a globe, an eye far above the
fog, and a row of pixels that's exactly level.
- **Input:** `haze_background` with `down: vec3(-1.0, -2.0, -2.0)`, and a white haze of one layer, with
  density 0.003, level 10 and falloff 0.06. The camera is level, at a height of 900:
  `Camera(vec3(300.0, 600.0, 600.0), vec3(2300.0, -400.0, 600.0), 101, 101, up: vec3(1.0, 2.0, 2.0))`.
- **Right answer:** row 50 is all white, as it is at that height with y up. NOTES.md says that a layer
  hides the sky at and below the horizon, however far above it the eye is, and rule 11 that a level ray
  gives no seam.
- **What it did:** 41 of that row's pixels stay black, scattered among 60 white ones.

I have nothing to add to the list above for the owner to decide.

Bugs 1 to 5 have since been fixed, and their inputs are in the tests.
