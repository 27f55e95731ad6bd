// Paints cables into the picture in bands of rows. A band's work stays in cache, and shares nothing
// with another's, so the bands run on all cores and the picture doesn't depend on how many.

import parallel
import shading { Rgb }
import ./batch { Batch, capacity }
import ./blend { Fragment }
import ./camera { Camera, Side, Vec3 }
import ./curve { Cable }
import ./fold { coverage_of }
import ./layers { Layers }
import ./lighting { Light }
import ./outline { Span }
import ./run { Spot }
import ./strand { Part, Strand }
import ./stroke { Stroke }

const band_height = 16

// The parts of one strand, from `first` to `last`, that may reach a band.
data Visit { strand: Size, first: Size, last: Size }

spec fn are_within(visits: [Visit], strands: [Strand]) -> Bool {
  every visit in visits {
    visit.strand < strands.size and visit.last < strands[visit.strand].parts.size
  }
}

// The cables have no faults, and `down` and `light.to_sun` are unit vectors.
pub fn paint(
  edit colors: [Rgb],
  depths: [F32],
  camera: Camera,
  cables: [Cable],
  light: Light,
  down: Vec3,
) {
  require colors.size == camera.width * camera.height, depths.size == colors.size

  strands = parallel.map(cables, cable => Strand(cable, camera, light, down))
  visits = visits_by_band(strands, camera.height)
  colors.parallel_chunks(band_height * camera.width, (start, edit band) => {
    rows = Span { start: start / camera.width, end: (start + band.size) / camera.width }
    behind = depths[start..start + band.size]
    paint_band(edit band, behind, rows, camera.width, strands, visits[rows.start / band_height])
  })
}

// Returns each band's visits, in the order of the strands, with at most one for each strand.
fn visits_by_band(strands: [Strand], height: Side) -> List<List<Visit>> {
  proved require every strand in strands {
    every part in strand.parts { part.outline.rows.end <= height }
  }

  claim result.size == height.ceil_div(band_height)
  claim every visits in result { are_within(visits, strands) }

  var bands = List.filled(height.ceil_div(band_height), List<Visit>())
  for strand, each in strands {
    for index, part in each.parts {
      rows = part.outline.rows
      for band in rows.start / band_height..rows.end.ceil_div(band_height) {
        edit visits = bands[band]
        if edit visits.last() is some(visit) and visit.strand == strand {
          visit.last = index
        } else {
          visits.push(Visit { strand, first: index, last: index })
        }
      }
    }
  }

  bands
}

spec fn is_band(rows: Span, width: Int, pixel_count: Int) -> Bool {
  rows.end - rows.start <= band_height and pixel_count == (rows.end - rows.start) * width
}

// `colors` and `depths` have just the band's rows.
simd fn paint_band(
  edit colors: [Rgb],
  depths: [F32],
  rows: Span,
  width: Side,
  strands: [Strand],
  visits: [Visit],
) {
  proved require is_band(rows, width, colors.size) and depths.size == colors.size
  proved require are_within(visits, strands)
  proved require every strand in strands {
    every part in strand.parts { part.outline.columns.end <= width }
  }

  if visits.is_empty() { return }

  var stroke = Stroke(colors.size), layers = Layers(colors), batch = Batch()
  for visit in visits {
    invariant batch.size == 0 and stroke.pixel_count() == colors.size
    invariant layers.have_painted(colors)

    strand = strands[visit.strand]
    stroke.clear()
    for number in visit.first..visit.last + 1 {
      invariant batch.size == 0 and stroke.pixel_count() == colors.size
      invariant every mark in stroke.marks { mark.run.last_segment < number }

      trace_part(edit stroke, edit batch, strand.parts[number], number, depths, rows, width)
    }

    for mark in stroke.marks {
      invariant layers.have_painted(colors)

      (column, row) = (mark.pixel % width, rows.start + mark.pixel / width)
      spot = Spot { column, row, depth: depths[mark.pixel] }
      layers.add(edit colors, Fragment {
        pixel: mark.pixel,
        depth: mark.run.sample.depth,
        coverage: coverage_of(mark.run, strand.parts, spot),
        color: strand.shaded + strand.sunlit * mark.run.sample.exposure,
      })
    }
  }

  layers.finish(edit colors)
}

// Adds a part's samples in the band's rows to the stroke. The batch is empty before and after.
inline fn trace_part(
  edit stroke: Stroke,
  edit batch: Batch,
  part: Part,
  number: Size,
  depths: [F32],
  rows: Span,
  width: Side,
) {
  proved require is_band(rows, width, depths.size) and stroke.pixel_count() == depths.size
  proved require batch.size == 0 and part.outline.columns.end <= width
  proved require every mark in stroke.marks { mark.run.last_segment <= number }

  claim batch.size == 0 and stroke.pixel_count() == depths.size
  claim every mark in stroke.marks { mark.run.last_segment <= number }

  for row in max(rows.start, part.outline.rows.start)..min(rows.end, part.outline.rows.end) {
    invariant stroke.pixel_count() == depths.size
    invariant every i in 0..batch.size { batch.pixels[i] < depths.size }
    invariant every mark in stroke.marks { mark.run.last_segment <= number }

    columns = part.outline.columns_in(row)
    for start in columns.start..columns.end by capacity {
      invariant stroke.pixel_count() == depths.size
      invariant every i in 0..batch.size { batch.pixels[i] < depths.size }
      invariant every mark in stroke.marks { mark.run.last_segment <= number }

      some_columns = Span { start, end: min(start + capacity, columns.end) }
      if not batch.has_room(some_columns) { drain(edit stroke, edit batch, part, number, depths) }
      batch.gather(row, (row - rows.start) * width, some_columns)
    }
  }

  drain(edit stroke, edit batch, part, number, depths)
}

fn drain(edit stroke: Stroke, edit batch: Batch, part: Part, number: Size, depths: [F32]) {
  proved require stroke.pixel_count() == depths.size
  proved require every i in 0..batch.size { batch.pixels[i] < depths.size }
  proved require every mark in stroke.marks { mark.run.last_segment <= number }

  claim batch.size == 0 and stroke.pixel_count() == depths.size
  claim every mark in stroke.marks { mark.run.last_segment <= number }

  batch.sample(part.segment)
  for index in 0..batch.size {
    pixel = batch.pixels[index]
    stroke.add(pixel, number, batch.get(index), depths[pixel])
  }

  batch.clear()
}
