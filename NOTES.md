# Notes

## Open questions about the spec
None.

## Rules that must always hold
1. A cable never breaks into dashes or sparkles, however thin it is and however it crosses the pixels,
   even when it's seen along its length or lies on another cable.
2. A cable covers as much of the picture as its true width does.
3. The joins between a cable's segments don't show: none is skipped, and none is painted twice.
4. Each point of a cable is a tube or a ribbon by its own width on screen, with no step between them.
5. Where the tower or the deck is in front of the cables, the pixel stays exactly as it was.
6. Nearer cables are blended over farther ones, pixel by pixel, whatever order they're listed in.
   A wire with nothing in front of it is as strong on a cable as it is alone, and one that's behind
   a cable or inside it stays hidden.
7. A call that's refused changes no pixel.
8. A cable and a background surface at the same depth in a pixel get the same haze.
9. Haze changes only a cable's color: never how much of a pixel it covers, which cable is in front, or
   a pixel in which it's hidden. Drawing cables never hazes the background.
10. With no haze, no layers or no density, every pixel is exactly what it is in clear air.
11. However deep in a layer or far above it the eye is, a point keeps from none to all of its color,
    and haze makes no NaN. A level or nearly level ray gives no seam, whichever way is down.
12. Bands stay where they're painted on a cable, wherever the camera is.
13. Bands change only a cable's color: never how much of a pixel it covers, which cable is in front, or
    a pixel in which it's hidden.

Rules 1 and 2 are about what's in view. A pixel's one depth decides that, even where a cable grazes the
deck. They hold within these limits:
- A ribbon that clears the deck by 1.25 pixels keeps all of its strength. A lower one that runs
  across the picture keeps at least its clearance: at 0.4 of a pixel, from 0.4 to all of it. So it
  pulses as it crosses the rows, and one that lies on the deck breaks into dashes. One that's less than
  1.25 pixels under a sloping deck can show, in pixels whose depth is behind it.
- At a cable's ends a pixel can only estimate its area. So a cable of a few pixels or less is within
  about a fifth of its area, plus a quarter of its width squared. If it's under two pixels long and
  recedes steeply, it can cover over twice its area. If it's under one, it also twinkles as it moves:
  by up to 1.4 times within 30 degrees of the view's axis, and twice at 45. At 60 it can blink out.
- A ribbon that doubles back within a pixel loses up to 1.5 pixels of length at the tip.
- A pixel can step by about a sixteenth of a cable's light when the curve is divided differently, or
  when a turn begins to count in it. Bands at a ribbon's turn can step by a little more.

Rule 6, and rule 1 for cables that touch, hold within these limits:
- Coverage is blended as opacity, so a hidden wire shows in whatever share of a pixel its cable leaves.
  That's within a pixel of the cable's outline, and anywhere on a ribbon.
- Each pass of a cable has one depth in a pixel. So from within a degree or two of a sagging cable's
  plane, where its two sides overlap, a wire on it can be on the wrong side of one, and can step.
- These are ordered only by their depths at a pixel's center: two cables that both fill the pixel, one
  that passes through the inner half of another at over 15 degrees, one that anywhere bends more tightly
  than five of its radii, and two that have eight other layers between them.

## Other rules
- A cable hangs in a parabola, and its sag is how far its middle is below the middle of the chord.
- A depth is the distance along the camera's axis, in the scene's units.
- A cable's ends are round, so it reaches its radius past each endpoint. A ribbon fades out over the
  pixel on each side of an endpoint.
- A curve is drawn within a sixteenth of a pixel of where it is.
- A ribbon is lit by the mean of its tube. A tube's shading fades in from one pixel wide to four.
- Cables cast no shadows and get none.
- A cable has to be strictly nearer than a pixel's depth to show there. A depth of NaN hides it.
- Of two cables at exactly the same depth in a pixel, the one that's listed first is in front. If they
  differ in diameter and one doesn't fill the pixel, their shapes decide instead, as they do nearby.
- A wire that's beside a cable in the picture, and up to about a diameter behind it, is drawn over that
  cable's edge. One that's partly sunk into a cable, or partly behind it, fades by how much is hidden.
- Coverage is blended as opacity, so two cables that each cover half a pixel hide three quarters of
  it, whichever halves those are. So do the two sides of a ribbon under half a pixel wide that doubles
  back. A tube that meets itself covers what its two sides do between them.
- Cables that are in line add up as opacity too. Looking exactly along a row of 100 hangers, each 0.09
  of a pixel wide, gives a line that pulses from 1.3 to 2 pixels wide.
- Nothing is drawn nearer than the camera's `near`, and a tube that's cut there looks solid.
- Edges are smoothed, except where `near` cuts a tube, or one tube's surface cuts through another's.
- A negative sag makes an arch, and a cable with no diameter draws nothing.
- Pixels are worked out in 32-bit floats, so these are refused: a coordinate, sag or diameter beyond
  1e12, a `near` under 1e-6, a picture's side over 65,536 pixels, and a view that's under 0.1 degrees
  high, or over 179 high or wide.

Haze:
- A layer's density at height h is density × e^(−falloff × (h − level)), and the layers' densities add.
  Height is measured from the scene's origin, opposite to the way that cables sag.
- A point keeps e^(−the density integrated along the ray through its pixel's center, from the haze's
  start to the point) of its lit color, and the rest is the haze's color. The start is a distance along
  that ray, and not a depth.
- In each pixel, a cable is hazed at one depth. Where it turns or is seen along its length, that's the
  mean depth of what's seen there. The haze isn't smoothed across the rim of a tube that's seen end on.
- An infinite depth takes the limit along its ray. So a layer with no falloff hides all of the sky, and
  any other hides it at and below the horizon, however thin it is and however far above it the eye is.
- Hazing a background leaves a pixel as it was if its depth is NaN, zero or negative. The camera's
  `near` plays no part in it.
- Both calls refuse a negative density, falloff or start, any of those or a level that isn't finite or
  is beyond 1e12, a haze color that isn't finite, and the wrong count of colors. They do so even if the
  haze has no density.

Bands:
- From its start, a cable has its own color and the second one by turns, each for one band length. That
  is measured along the cable as it hangs, and the last band is cut short where the cable ends.
- A band goes all the way around, square to the cable. A round end has the color of the band that it
  closes. A last band that's no longer than the rounding of the cable's coordinates doesn't count.
- The second color is lit and hazed just as the cable's own is, on tubes and ribbons alike.
- A band's edges are smoothed, so a pixel that sees both colors gets a mix of them. It has one mix for
  each pass of a cable, so a band that a nearer edge just hides can tint that pixel by up to a quarter.
- Bands that are too short to show would sparkle, against rule 1. So from 1.5 pixels long on screen down
  to 0.75, they fade into the mean color of the whole cable. A tube's round ends keep their own colors.
- Rule 12 has a limit at the tip of a hairpin. If a thick tube's axis turns back within a pixel, and a
  band's edge is that close to the turn, any of the tip can get the other band's color. Where the two
  sides coincide, either one's bands can show.
- Where `near` cuts a tube, the cut face has the color of the band that it's in.
- `draw` refuses a band length that's zero, negative, not finite or beyond 1e12, and a second color that
  isn't finite. It does so even if the cable has no diameter or is out of the picture.
