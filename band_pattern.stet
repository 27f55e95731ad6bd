// Which of a banded cable's two colors is where along it. A share here is that of the second color,
// from 0 to 1.
//
// It's all in F64, since a cable can be far longer than its bands.

import ./camera { Vec3 }
import ./curve { Cable }
import ./window { Window }

// Bands fade into their mean between these lengths, in pixels. Even smoothed, bands of a pixel or
// so would beat against the pixels, and sparkle as they moved.
const fully_shown_length = 1.5
const least_shown_length = 0.75

// No pixel is this small. It keeps a count of bands finite.
const least_size = 1e-30

// `length` is the whole cable's.
pub type BandPattern { band_length: F64, length: F64, last_share: F64, mean_share: F64 }

// Part of a cable, as distances along it from its start.
pub data Extent { from: F64, to: F64 }

// The camera plays no part in this, so it can't move a band. `down` is a unit vector.
pub fn BandPattern.new(cable: Cable, band_length: F64, down: Vec3) -> BandPattern {
  length = cable.length_to(1.0, down)
  left_over = length.floor_mod(2.0 * band_length)
  second = (length - left_over) / 2.0 + max(left_over - band_length, 0.0)

  // If the bands fit exactly, rounding mustn't start another, which would recolor the round end.
  rounding = 8.0 * F64.epsilon() * (cable.start.max_abs_component() + length)
  is_last_second = max(length - rounding, 0.0).floor_mod(2.0 * band_length) >= band_length
  BandPattern {
    band_length,
    length,
    last_share: if is_last_second { 1.0 } else { 0.0 },
    mean_share: if length > 0.0 { second / length } else { 0.0 },
  }
}

// Returns the share in a pixel that can see no more of the cable than `within`. One of several
// rays through the pixel takes just a `fraction` of its window.
pub fn BandPattern.share(self, window: Window, within: Extent, fraction: F64 = 1.0) -> F64 {
  low = if within.from > 0.0 { within.from } else { -window.start_cap }
  high = if within.to < @length { within.to } else { @length + window.end_cap }

  // A ribbon is drawn a little past its ends, and those pixels see the last of it.
  middle = min(max(window.middle, low), high)
  half = window.size * fraction / 2.0
  (from, to) = (max(middle - half, low), min(middle + half, high))
  if to <= 0.0 { return 0.0 }
  if from >= @length { return @last_share }

  body = Extent { from: max(from, 0.0), to: min(to, @length) }
  in_body = @faded_share(body, min(window.size, within.to - within.from))
  if 0.0 <= from and to <= @length { return in_body }
  (in_body * (body.to - body.from) + @last_share * (to - body.to)) / (to - from)
}

// `pixel` is how much of the cable's length one pixel has.
fn BandPattern.faded_share(self, seen: Extent, pixel: F64) -> F64 {
  in_pixels = @band_length / max(pixel, least_size)
  if in_pixels <= least_shown_length { return @mean_share }

  shown = min((in_pixels - least_shown_length) / (fully_shown_length - least_shown_length), 1.0)
  @exact_share(seen) * shown + @mean_share * (1.0 - shown)
}

fn BandPattern.exact_share(self, seen: Extent) -> F64 {
  // These are counts of bands, from the start of the pair that `seen` starts in.
  passed = seen.from / @band_length
  from = passed - 2.0 * (passed / 2.0).floor()
  to = from + (seen.to - seen.from) / @band_length
  if to <= from.floor() + 1.0 { return from.floor() }

  (second_bands_in(to) - second_bands_in(from)) / (to - from)
}

// Returns how many of the first `count` bands have the second color, with any fraction of one.
fn second_bands_in(count: F64) -> F64 {
  pairs = (count / 2.0).floor()
  pairs + max(count - 2.0 * pairs - 1.0, 0.0)
}
