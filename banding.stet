// Colors the runs of a banded cable. This comes after their coverage and depth are settled, and
// works out for itself where on the cable a pixel is. So a cable with no bands pays nothing for it.

import shading { Rgb }
import ./band_pattern { BandPattern, Extent }
import ./camera { Camera, Vec3 }
import ./curve { Bands, Cable, Portion }
import ./fold { from_nearer_end, weight_of_rays }
import ./glimpse { glimpses }
import ./lighting { Light, mixed }
import ./probe { Probe, probe_rays }
import ./rays { cast_probe, ray_offset }
import ./run { Run }
import ./sighting { Sighting, cut_at }
import ./strand { Part }
import ./window { Window }

// About how far apart a probe's rays are, in pixels.
const ray_spacing = 1.0 / F64(probe_rays).sqrt()

// `from_ambient` and `from_sun` are as in a Strand, for the second color. Each part has a course.
pub data Banding { pattern: BandPattern, courses: List<Course>, from_ambient: Rgb, from_sun: Rgb }

// Where a part is along its cable, and how the cable curves there, in the camera's space.
pub data Course { extent: Extent, curvature: Vec3 }

pub fn Banding.new(
  cable: Cable,
  bands: Bands,
  parts: [Part],
  camera: Camera,
  light: Light,
  down: Vec3,
) -> Banding {
  claim result.courses.size == parts.size

  Banding {
    pattern: BandPattern(cable, bands.length, down),
    courses: parts.map(part => {
      Portion { from, to } = part.portion
      Course {
        extent: Extent { from: cable.length_to(from, down), to: cable.length_to(to, down) },
        curvature: camera.direction_to_view(cable.curvature((from + to) / 2.0, down)),
      }
    }),
    from_ambient: bands.color * light.ambient,
    from_sun: bands.color * light.sun,
  }
}

// Returns a run's lit color, given what that would be with no bands.
pub fn Banding.color(self, own: Rgb, exposure: F32, sighting: Sighting) -> Rgb {
  proved require sighting.parts.size == @courses.size

  mixed(@from_ambient + @from_sun * exposure, own, @share(sighting))
}

// Returns the share of a run that has the second color.
pub fn Banding.share(self, sighting: Sighting) -> F64 {
  proved require sighting.parts.size == @courses.size

  Sighting { run, parts, .. } = sighting
  (column, row) = (sighting.column(), sighting.row())
  cut = sighting.cut_segment(column, row)
  if cut is none and sighting.is_bent() and @share_in_bend(sighting) is some(share) { return share }

  // Along a gentle curve, any of the segments can stand for the rest.
  window = @window(cut else sighting.sampled_segment(), parts, column, row)
  @pattern.share(window, @extent(run.first_segment, run.last_segment))
}

// In a bend, a pixel can see parts of the cable that are far apart along it, and one can hide
// another. Returns none if it finds none of them.
fn Banding.share_in_bend(self, sighting: Sighting) -> F64? {
  proved require sighting.parts.size == @courses.size

  weight = F64(weight_of_rays(sighting))
  if weight == 0.0 { return @share_by_area(sighting) }

  by_rays = try @share_by_rays(sighting)
  if weight == 1.0 { return by_rays }
  by_rays * weight + (@share_by_area(sighting) else by_rays) * (1.0 - weight)
}

// Each of a thin ribbon's segments counts by how much of it shows, as it does for the light.
fn Banding.share_by_area(self, sighting: Sighting) -> F64? {
  proved require sighting.parts.size == @courses.size

  Sighting { run, parts, .. } = sighting
  var total = 0.0, whole_area = 0.0
  for glimpse in glimpses(sighting) {
    window = @window(glimpse.segment, parts, sighting.column(), sighting.row())
    total += glimpse.share * @pattern.share(window, @around(glimpse.segment, run))
    whole_area += glimpse.share
  }

  if whole_area > 0.0 { total / whole_area } else { none }
}

fn Banding.share_by_rays(self, sighting: Sighting) -> F64? {
  proved require sighting.parts.size == @courses.size

  Sighting { run, parts, spot } = sighting
  var probe = Probe(), met: [Size; probe_rays] = [run.first_segment; probe_rays]
  for step in 0..run.last_segment - run.first_segment + 1 {
    invariant every each in met { run.first_segment <= each <= run.last_segment }

    number = from_nearer_end(sighting, step)
    cast_probe(edit probe, parts[number].segment, sighting.column(), sighting.row(), spot.depth)
    for ray in 0..probe_rays {
      if probe.taken[ray] > 0.5 { met[ray] = number }
    }
  }

  var total = 0.0, count = 0.0
  for ray, number in met {
    (x, y) = ray_offset(ray, probe_rays)
    (column, row) = (sighting.column() + x, sighting.row() + y)
    is_cut = cut_at(parts[number].segment, column, row) is not none
    seen = if is_cut { sighting.cut_segment(column, row) else number } else { number }
    share = @pattern.share(@window(seen, parts, column, row), @around(seen, run), ray_spacing)
    total += share * F64(probe.covers[ray])
    count += F64(probe.covers[ray])
  }

  if count > 0.0 { total / count } else { none }
}

fn Banding.window(self, number: Size, parts: [Part], column: F32, row: F32) -> Window {
  proved require number < parts.size == @courses.size

  window = Window.of(parts[number].segment, column, row, @courses[number].curvature)
  Window { ..window, middle: @courses[number].extent.from + window.middle }
}

// In a bend a segment only stands for its neighbors, or one that's seen end on would stand for all.
fn Banding.around(self, number: Size, run: Run) -> Extent {
  proved require run.first_segment <= number <= run.last_segment < @courses.size

  @extent(max(number - 1, run.first_segment), min(number + 1, run.last_segment))
}

fn Banding.extent(self, first: Size, last: Size) -> Extent {
  proved require first <= last < @courses.size

  Extent { from: @courses[first].extent.from, to: @courses[last].extent.to }
}
