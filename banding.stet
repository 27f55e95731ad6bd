// Colors the runs of a banded cable. This comes after their coverage and depth are settled, and
// works out for itself where on the cable a pixel is. So a cable with no bands pays nothing for it.

import shading { Rgb }
import ./band_pattern { BandPattern, Extent }
import ./camera { Camera, Vec3 }
import ./curve { Bands, Cable, Portion }
import ./fold { mean_seen }
import ./lighting { Light, mixed }
import ./sighting { Look, Sighting }
import ./strand { Part }
import ./window { Window }

// `from_ambient` and `from_sun` are as in a Strand, for the second color. Each part has a course.
pub data Banding { pattern: BandPattern, courses: List<Course>, from_ambient: Rgb, from_sun: Rgb }

// Where a part is along its cable, and how the cable curves there, in the camera's space.
pub data Course { extent: Extent, curvature: Vec3 }

pub fn Banding.new(
  cable: Cable,
  bands: Bands,
  parts: [Part],
  camera: Camera,
  light: Light,
  down: Vec3,
) -> Banding {
  claim result.courses.size == parts.size

  Banding {
    pattern: BandPattern(cable, bands.length, down),
    courses: parts.map(part => {
      Portion { from, to } = part.portion
      Course {
        extent: Extent { from: cable.length_to(from, down), to: cable.length_to(to, down) },
        curvature: camera.direction_to_view(cable.curvature((from + to) / 2.0, down)),
      }
    }),
    from_ambient: bands.color * light.ambient,
    from_sun: bands.color * light.sun,
  }
}

// Returns a run's lit color, given what that would be with no bands.
pub fn Banding.color(self, own: Rgb, exposure: F32, sighting: Sighting) -> Rgb {
  proved require sighting.parts.size == @courses.size

  mixed(@from_ambient + @from_sun * exposure, own, @share(sighting))
}

// Returns the share of a run that has the second color.
pub fn Banding.share(self, sighting: Sighting) -> F64 {
  proved require sighting.parts.size == @courses.size

  mean_seen(sighting, look => @share_at(look, sighting.parts))
}

fn Banding.share_at(self, look: Look, parts: [Part]) -> F64 {
  proved require look.first <= look.segment <= look.last < parts.size == @courses.size

  course = @courses[look.segment]
  window = Window.of(parts[look.segment].segment, look.column, look.row, course.curvature)
  within = Extent { from: @courses[look.first].extent.from, to: @courses[look.last].extent.to }
  @pattern.share(Window { ..window, middle: course.extent.from + window.middle }, within, look.size)
}
