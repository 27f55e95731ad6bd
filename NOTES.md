# Notes

## Open questions about the spec
- **Should a cable that grazes the deck keep its strength, or leave the deck's pixels alone?** With one
  depth for each pixel, it can't do both. A ribbon under a pixel above the deck spills into pixels
  whose depth is in front of it. Those stay as they were here, so the cable pulses as it crosses the
  rows, and one that lies on the deck breaks into dashes. One that's just under a sloping deck shows
  through it: at a tenth of a pixel under, with up to two thirds of its strength. Mending those needs
  more depths per pixel, or a guess at the deck's slope from the pixels around.
- **Should cables that are in line hide each other?** Ribbons are blended as opacity, as the spec
  says, so they add up. Looking exactly along a row of 100 hangers, each 0.09 of a pixel wide, gives a
  line that pulses from 1.3 to 2 pixels wide, where a photograph would show just one hanger. Mending
  that needs a record of which part of a pixel each cable covers.
- **Does a cable that's under a pixel long have to keep its brightness?** It's a faint dot, such as a
  wire that points at the eye, and it twinkles as the limits below say. Mending that needs ribbons to
  be measured in the picture, and summed along their length.
- **Which curve does a cable hang in?** The spec gives only endpoints and sag. It's a parabola here,
  as in bridge design, and the sag is how far its middle hangs below the middle of the chord. A slack
  chain's catenary would look a little rounder.
- **What is a depth?** Here it's the distance along the camera's axis, in the scene's units. It isn't
  the distance along the ray, or a GPU's 0 to 1.

## Rules that must always hold
1. A cable never breaks into dashes or sparkles, however thin it is and however it crosses the pixels.
2. A cable covers as much of the picture as its true width does.
3. The joins between a cable's segments don't show: none is skipped, and none is painted twice.
4. Each point of a cable is a tube or a ribbon by its own width on screen, with no step between them.
5. Where the tower or the deck is in front of the cables, the pixel stays exactly as it was.
6. Nearer cables are blended over farther ones, pixel by pixel, whatever order they're listed in.
7. A call that's refused changes no pixel.

Rules 1 and 2 are about what's in view, which rule 5 decides by each pixel's one depth:
- A ribbon that clears the deck by 1.25 pixels keeps all of its strength. A lower one that runs
  across the picture keeps at least its clearance: at 0.4 of a pixel, from 0.4 to all of it. One that's
  less than 1.25 pixels under a sloping deck can show, in pixels whose depth is behind it.
- At a cable's ends a pixel can only estimate its area. So a cable of a few pixels or less is within
  about a fifth of its area, plus a quarter of its width squared. If it's under two pixels long and
  recedes steeply, it can cover over twice its area. If it's under one, it also twinkles as it moves:
  by up to 1.4 times within 30 degrees of the view's axis, and twice at 45. At 60 it can blink out.
- A ribbon that doubles back within a pixel loses up to 1.5 pixels of length at the tip.

## Other rules
- A cable's ends are round, so it reaches its radius past each endpoint. A ribbon fades out over the
  pixel on each side of an endpoint.
- A curve is drawn within a sixteenth of a pixel of where it is.
- A ribbon is lit by the mean of its tube. A tube's shading fades in from one pixel wide to four.
- Cables cast no shadows and get none, and there's no haze.
- A cable has to be strictly nearer than a pixel's depth to show there. A depth of NaN hides it.
- Of two cables at exactly the same depth in a pixel, the one that's listed first is in front.
- Coverage is blended as opacity, so two cables that each cover half a pixel hide three quarters of
  it, whichever halves those are. So do the two sides of a ribbon under half a pixel wide that doubles
  back. A tube that meets itself covers what its two sides do between them.
- Nothing is drawn nearer than the camera's `near`, and a tube that's cut there looks solid.
- Edges are smoothed, except where `near` cuts a tube, or one tube's surface cuts through another's.
- A negative sag makes an arch, and a cable with no diameter draws nothing.
- Pixels are worked out in 32-bit floats, so these are refused: a coordinate, sag or diameter beyond
  1e12, a `near` under 1e-6, a picture's side over 65,536 pixels, and a view that's under 0.1 degrees
  high, or over 179 high or wide.
