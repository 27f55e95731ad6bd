// What a tube covers of a pixel in which it meets itself.
//
// A sample says how much of a pixel a segment covers, but not which part. That's enough along a
// tube, where neighbors cover the same part. In the crook of a bend, or where a tube passes behind
// itself, two edges may fill a pixel between them, or one may hide the other. Those pixels are
// rare, so they're worked out again by counting rays.

import ./segment { all_rays }
import ./strand { Part }
import ./stroke { Mark, Stroke }

// Neighbors that point within this cosine of each other, 15 degrees, cover about the same part.
const least_alignment: F32 = 0.966

// Rays are too coarse for a ribbon that's narrower than this. From here up to a pixel, the count
// gradually takes over, so that there's no step where a ribbon becomes a tube.
const least_counted_width: F32 = 0.5

// Returns whether the cable doubles back in the mark's pixel, and doesn't simply fill it.
pub inline fn is_folded(mark: Mark, parts: [Part]) -> Bool {
  proved require mark.first_segment <= mark.last_segment < parts.size

  mark.sample.coverage < 1.0 and (mark.is_shared or is_bent(mark, parts))
}

inline fn is_bent(mark: Mark, parts: [Part]) -> Bool {
  mark.first_segment != mark.last_segment
    and parts[mark.first_segment].segment.alignment(parts[mark.last_segment].segment)
      < least_alignment
}

// Returns the share that a mark covers of what the cable's nearer marks leave of the pixel.
pub fn counted_coverage(
  mark: Mark,
  parts: [Part],
  column: Int,
  row: Int,
  background_depth: F32,
) -> F32 {
  proved require mark.first_segment <= mark.last_segment < parts.size

  width = parts[mark.first_segment].segment.width_at(F32(column), F32(row))
  if not (width > least_counted_width) { return mark.sample.coverage }

  var left = all_rays
  if mark.is_shared {
    var stroke = Stroke(1)
    for number, part in parts {
      invariant stroke.pixel_count() == 1
      invariant every each in stroke.marks { each.last_segment < number }

      stroke.add(0, number, part.sample(column, row), background_depth)
    }

    for other in stroke.marks {
      if is_blended_over(other, mark) {
        left &= ~rays_met(other, parts, column, row, background_depth)
      }
    }
  }

  if left == 0 { return mark.sample.coverage }

  met = left & rays_met(mark, parts, column, row, background_depth)
  counted = F32(met.count_ones()) / F32(left.count_ones())
  weight = min((width - least_counted_width) / (1.0 - least_counted_width), 1.0)
  counted * weight + mark.sample.coverage * (1.0 - weight)
}

fn is_blended_over(mark: Mark, other: Mark) -> Bool {
  mark.sample.depth < other.sample.depth
    or (mark.sample.depth == other.sample.depth and mark.first_segment < other.first_segment)
}

// Returns the pixel's rays that meet those of a mark's segments that are in view.
fn rays_met(mark: Mark, parts: [Part], column: Int, row: Int, background_depth: F32) -> u64 {
  proved require mark.first_segment <= mark.last_segment < parts.size

  var met: u64 = 0
  for part in parts[mark.first_segment..mark.last_segment + 1] {
    if part.sample(column, row).depth < background_depth {
      met |= part.segment.rays_met(F32(column), F32(row))
    }
  }

  met
}
