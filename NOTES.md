# Notes

## Open questions about the spec
- **Which curve does a cable hang in?** The spec gives only endpoints and sag. It's a parabola here,
  as in bridge design, and the sag is how far its middle hangs below the middle of the chord. A slack
  chain's catenary would look a little rounder.
- **What is a depth?** Here it's the distance along the camera's axis, in the scene's units. It isn't
  the distance along the ray, or a GPU's 0 to 1.

## Rules that must always hold
1. A cable never breaks into dashes or sparkles, however thin it is and however it crosses the pixels.
2. A cable covers as much of the picture as its true width does.
3. The joins between a cable's segments don't show: none is skipped, and none is painted twice.
4. Each point of a cable is a tube or a ribbon by its own width on screen, with no step between them.
5. Where the tower or the deck is in front of the cables, the pixel stays exactly as it was.
6. Nearer cables are blended over farther ones, pixel by pixel, whatever order they're listed in.
7. A call that's refused changes no pixel.
