// Colors the runs of a banded cable. This comes after their coverage and depth are settled, and
// works out for itself where on the cable a pixel is. So a cable with no bands pays nothing for it.

import shading { Rgb }
import ./camera { Camera, Vec3 }
import ./curve { Bands, Cable, Portion }
import ./lighting { Light, mixed }
import ./run { Run, Spot }
import ./strand { Part }
import ./stripes { Extent, Stripes, Window }

// `shaded` and `sunlit` are as in a Strand, for the second color. Each part has a place.
pub data Paintwork { stripes: Stripes, places: List<Place>, shaded: Rgb, sunlit: Rgb }

// Where a part is along its cable, and how the cable curves there, in the camera's space.
pub data Place { extent: Extent, curvature: Vec3 }

pub fn Paintwork.new(
  cable: Cable,
  bands: Bands,
  parts: [Part],
  camera: Camera,
  light: Light,
  down: Vec3,
) -> Paintwork {
  claim result.places.size == parts.size

  Paintwork {
    stripes: Stripes(cable, bands.length, down),
    places: parts.map(part => {
      Portion { from, to } = part.portion
      Place {
        extent: Extent { from: cable.length_to(from, down), to: cable.length_to(to, down) },
        curvature: camera.direction_to_view(cable.curvature((from + to) / 2.0, down)),
      }
    }),
    shaded: bands.color * light.ambient,
    sunlit: bands.color * light.sun,
  }
}

// Returns a run's lit color, given what that would be with no bands.
pub fn Paintwork.color(self, own: Rgb, exposure: F32, run: Run, parts: [Part], spot: Spot) -> Rgb {
  proved require run.first_segment <= run.last_segment < parts.size == @places.size

  mixed(@shaded + @sunlit * exposure, own, @share(run, parts, spot))
}

// Returns the share of a run that has the second color.
pub fn Paintwork.share(self, run: Run, parts: [Part], spot: Spot) -> F64 {
  proved require run.first_segment <= run.last_segment < parts.size == @places.size

  within = Extent {
    from: @places[run.first_segment].extent.from,
    to: @places[run.last_segment].extent.to,
  }

  @share_on(sampled_segment(run, parts, spot), within, parts, spot)
}

fn Paintwork.share_on(self, number: Size, within: Extent, parts: [Part], spot: Spot) -> F64 {
  proved require number < parts.size == @places.size

  place = @places[number]
  window = parts[number].segment.window(F32(spot.column), F32(spot.row), place.curvature)
  @stripes.share(Window { ..window, middle: place.extent.from + window.middle }, within)
}

// Returns the segment whose sample the run kept.
fn sampled_segment(run: Run, parts: [Part], spot: Spot) -> Size {
  proved require run.first_segment <= run.last_segment < parts.size

  claim run.first_segment <= result <= run.last_segment

  for number in run.first_segment..run.last_segment {
    if parts[number].sample(spot.column, spot.row) == run.sample { return number }
  }

  run.last_segment
}
