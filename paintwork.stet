// Colors the runs of a banded cable. This comes after their coverage and depth are settled, and
// works out for itself where on the cable a pixel is. So a cable with no bands pays nothing for it.

import shading { Rgb }
import ./camera { Vec3 }
import ./curve { Bands, Cable }
import ./lighting { Light, mixed }
import ./run { Run, Spot }
import ./strand { Part }
import ./stripes { Extent, Stripes, Window }

// `shaded` and `sunlit` are as in a Strand, for the second color. Each part has an extent.
pub data Paintwork { stripes: Stripes, extents: List<Extent>, shaded: Rgb, sunlit: Rgb }

pub fn Paintwork.new(
  cable: Cable,
  bands: Bands,
  parts: [Part],
  light: Light,
  down: Vec3,
) -> Paintwork {
  claim result.extents.size == parts.size

  Paintwork {
    stripes: Stripes(cable, bands.length, down),
    extents: parts.map(part => Extent {
      from: cable.length_to(part.portion.from, down),
      to: cable.length_to(part.portion.to, down),
    }),
    shaded: bands.color * light.ambient,
    sunlit: bands.color * light.sun,
  }
}

// Returns a run's lit color, given what that would be with no bands.
pub fn Paintwork.color(self, own: Rgb, exposure: F32, run: Run, parts: [Part], spot: Spot) -> Rgb {
  proved require run.first_segment <= run.last_segment < parts.size == @extents.size

  mixed(@shaded + @sunlit * exposure, own, @share(run, parts, spot))
}

// Returns the share of a run that has the second color.
pub fn Paintwork.share(self, run: Run, parts: [Part], spot: Spot) -> F64 {
  proved require run.first_segment <= run.last_segment < parts.size == @extents.size

  within = Extent { from: @extents[run.first_segment].from, to: @extents[run.last_segment].to }
  @share_on(sampled_segment(run, parts, spot), within, parts, spot)
}

fn Paintwork.share_on(self, number: Size, within: Extent, parts: [Part], spot: Spot) -> F64 {
  proved require number < parts.size == @extents.size

  window = parts[number].segment.window(F32(spot.column), F32(spot.row))
  @stripes.share(Window { ..window, middle: @extents[number].from + window.middle }, within)
}

// Returns the segment whose sample the run kept.
fn sampled_segment(run: Run, parts: [Part], spot: Spot) -> Size {
  proved require run.first_segment <= run.last_segment < parts.size

  claim run.first_segment <= result <= run.last_segment

  for number in run.first_segment..run.last_segment {
    if parts[number].sample(spot.column, spot.row) == run.sample { return number }
  }

  run.last_segment
}
