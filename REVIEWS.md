# Reviews

## 2027-01-09, at 9f94596
I called the package from a separate program, and compared some 20,000 random pictures with a ray
tracer of my own. They had tubes and ribbons, bands and haze, and were mostly seen along the cable,
including from inside it, through `near`, and far off the axis of a wide view. I also tried bands under
a pixel long, very short last bands, z up, other units, flights in tiny steps, 20,000 cables in 4K,
and README.md's examples. I found two bugs.

Below, the *main cable* is the demo's: from (−400, 170, 0) to (400, 170, 0), with sag 110 and diameter 1.
The background is black and infinitely deep, there's no haze, and columns and rows count from 0.

### Bug 1: a tube that's seen along its length sparkles where its outline turns
- **Input:** the main cable in white, with no bands and the default light. The camera is
  `Camera(vec3(-60.0, y, 0.0), vec3(0.0, 60.0, 0.0), 320, 180, field_of_view: 9.0)`, whose pixels are
  about the size of the demo's. Draw it with y = 61, 61.00001 and 61.00002.
- **Right answer:** the same picture three times, since the cable moves by about 0.0002 of a pixel.
  Its shaded underside stays at about 0.2. NOTES.md's rule 1 says that a cable never sparkles, and
  none of its limits applies.
- **What it did:** two pixels flash in the middle picture, and two more brighten. Their coverage is
  0.85 to 0.98. This is row 105:

  | y | Column 157 | 158 | 161 | 162 |
  |-|-|-|-|-|
  | 61 and 61.00002 | 0.17 | 0.20 | 0.21 | 0.18 |
  | 61.00001 | 0.62 | 0.87 | 0.45 | 0.27 |

  From y = 61, move the eye along x in 300 steps of 0.001. In 34 of those frames a pixel is over 0.2
  brighter than in both the frame before and the one after. From (−100, 64, 0) that happens in 3, and
  from four places that are beside the cable's plane in none.

### Bug 2: where `near` cuts a sagging tube, the cut face can have the wrong band's color
- **Input:** the main cable in red, with white bands of length 2, no sun and white ambient light. The
  camera is inside it: `Camera(vec3(6.7, 60.03, 0.0), vec3(16.7, 60.03, 0.0), 101, 101)`.
- **Right answer:** all white. The whole cut is 426.14 along the cable, in the white band from 426 to
  428. NOTES.md says that the cut face has the color of the band that it's in, and rule 12 that bands
  stay where they're painted.
- **What it did:** a hard-edged red disc of 9,825 of the 10,201 pixels, with only the corners white.
- With sag 10, bands of length 10, and the eye at (19.8, 160.02, 0) looking along +x, the cut is at
  420.07 and should be all red. It has a white disc of 196 pixels in the middle.

### For the owner to decide
README.md or NOTES.md names each of these gaps. I tried them, and they could hurt a user.
- **A long lens can take far more than the "seconds" that README.md gives.** Look from (−40, 60, 0) at
  the main cable's lowest point, at 3840x2160 on four cores. With bands of length 5, that one cable takes
  2 s in a view 5 degrees high, 15 s at 2 degrees, 49 s at 1 degree and 297 s at the limit of 0.1. With
  no bands, the first three take half as long.
- **A ribbon that lies on the deck breaks into dashes,** though SPEC.md says that cables never do. One
  of diameter 0.1, seen from 1,000 away and 17 degrees above, kept from 7% to 99% of its strength along
  its length.
- **Hangers in line pulse.** As a row of 100, each 0.09 of a pixel wide, moved across one pixel, it went
  from 1.0 to 2.0 pixels wide. NOTES.md says 1.3 to 2.
- **A cable under a pixel long twinkles.** One that's 0.2 of a pixel long, 60 degrees off the view's
  axis, changed in brightness by 5 times as it moved.

I tried the limit at a hairpin's tip too. In 96 tight folds, at most 5 pixels there had the wrong color.
