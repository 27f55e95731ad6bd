# Notes

## Open questions about the spec
None.

## Rules that must always hold
README.md's "Limits" says where any of these stops holding.

1. A cable never breaks into dashes or sparkles, however thin it is and however it crosses the pixels,
   even when it's seen along its length or lies on another cable.
2. What's in view of a cable covers as much of the picture as its true width does.
3. The joins between a cable's segments don't show: none is skipped, and none is drawn twice.
4. Each point of a cable is a tube or a ribbon by its own width on screen, with no step between them.
5. Where the tower or the deck is in front of the cables, the pixel stays exactly as it was.
6. Nearer cables are blended over farther ones, pixel by pixel, whatever order they're listed in.
   A wire with nothing in front of it is as strong on a cable as it is alone, and one that's behind
   a cable or inside it stays hidden.
7. A call that's refused changes no pixel.
8. A cable and a background surface at the same depth in a pixel get the same haze.
9. Haze and bands change only a cable's color: never how much of a pixel it covers, which cable is in
   front, or the background.
10. However deep in a haze layer or far above it the eye is, a point keeps from none to all of its
    color, and haze makes no NaN. A level or nearly level ray gives no seam, whichever way is down.
11. Bands stay in their places on a cable, wherever the camera is.

## Other rules
- A negative sag makes an arch, and a cable with no diameter draws nothing.
- A cable's ends are round, so it extends its radius past each endpoint. A ribbon fades out over the
  pixel on each side of an endpoint.
- A curve is drawn within a sixteenth of a pixel of where it is.
- A ribbon is lit by the mean of its tube. A tube's shading fades in from one pixel wide to four.
- Cables cast no shadows and get none.
- A cable has to be strictly nearer than a pixel's depth to show there. A depth of NaN hides it.
- Of two cables at exactly the same depth in a pixel, the one that's listed first is in front. If they
  differ in diameter and one doesn't fill the pixel, their shapes decide instead, as they do nearby.
- A wire that's beside a cable in the picture, and up to about a diameter behind it, is drawn over that
  cable's edge. One that's partly sunk into a cable, or partly behind it, fades by how much is hidden.
- A tube that meets itself covers what its two sides do between them.
- Nothing is drawn nearer than the camera's `near`. A tube that's cut there looks solid, and the cut
  face has the color of the band that it's in.
- Edges are smoothed, except where `near` cuts a tube, or one tube's surface cuts through another's.
- Pixels are worked out in 32-bit floats, so these are refused: a coordinate, sag or diameter beyond
  1e12, a `near` under 1e-6, a picture's side over 65,536 pixels, and a view that's under 0.1 degrees
  high, or over 179 high or wide.

Haze:
- In each pixel, a cable is hazed at one depth, on the ray through the pixel's center. Where it bends or
  is seen along its length, that's the mean depth of what's seen there. The haze isn't smoothed across
  the rim of a tube that's seen end on.
- An infinite depth takes the limit along its ray. So any haze layer hides the sky at and below the
  horizon, however thin it is and however far above it the eye is.
- The camera's `near` plays no part in hazing a background.
- Both calls refuse a negative density, falloff or start, any of those or a level that isn't finite or
  is beyond 1e12, a haze color that isn't finite, and the wrong count of colors. They do so even if the
  haze has no density.

Bands:
- A band goes all the way around, square to the cable. A last band that's no longer than the rounding
  of the cable's coordinates doesn't count.
- Short bands have wholly faded into the cable's mean color when they're 0.75 of a pixel long. A tube's
  round ends keep their own colors.
- `draw` refuses a second color that isn't finite. It refuses bad bands even if the cable has no
  diameter or is out of the picture.
