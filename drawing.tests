import random
import shading { gray, rgb }
import vectors { vec3 }
import ./blend
import ./curve { Bands, Piece, divide }
import ./haze { Haze, HazeLayer }
import ./run { Run, Spot }
import ./segment { Sample, Segment }
import ./tests/support { any_point, down }

const light = Light { to_sun: vec3(0.6, 0.8, 0.0) }

// The plain version: every segment is sampled at every pixel, with no outlines, tiles or chains.
fn draw_plainly(edit colors: [Rgb], depths: [F32], camera: Camera, cables: [Cable], air: Air) {
  to_sun = camera.direction_to_view(light.to_sun)
  pieces = cables.map(cable => divide(cable, camera, down))
  strands = cables.map(cable => Strand(cable, camera, light, down))
  parts = strands.map(strand => strand.parts)
  segments = List.filled_by(cables.size, number => {
    nearest = parts[number].first()?.segment.least_depth else 0.0
    Segment.chain(pieces[number], nearest, camera, to_sun)
  })

  for index, edit color in colors {
    (column, row) = (index % camera.width, index / camera.width)
    var seen = List<Layer>()
    for number, cable in cables {
      samples = segments[number].map(segment => segment.sample(F32(column), F32(row)))
      for run in plain_runs(pieces[number], samples, depths[index]) {
        spot = Spot { column, row, depth: depths[index] }
        sighting = Sighting { run, parts: parts[number], spot }
        sample = if is_folded(sighting) { folded_sample(sighting) } else { run.sample }

        var lit = lit_plainly(cable.color, sample)
        if cable.bands is some(bands) and strands[number].banding is some(banding) {
          share = banding.share(sighting)
          lit = lighting.mixed(lit_plainly(bands.color, sample), lit, share)
        }

        body = parts[number][run.first_segment].body
        seen.push(Layer {
          depth: sample.depth,
          coverage: sample.coverage,
          color: air.hazed(lit, column, row, sample.depth),
          depth_margin: body.depth_margin,
          body,
        })
      }
    }

    color = blend_plainly(seen, Spot { column, row, depth: depths[index] }, color)
  }
}

// Only the nearest solid layer counts, and each layer is tinted by the 8 behind it.
fn blend_plainly(seen: [Layer], spot: Spot, background: Rgb) -> Rgb {
  var layers = List<Layer>(), color = background
  for layer in seen.sorted_by(layer => layer.depth) {
    if layer.coverage < 1.0 or layers.all(nearer => nearer.coverage < 1.0) { layers.push(layer) }
  }

  for at in reverse 0..layers.size {
    layers[at].color = blend.tinted(layers[at], layers[at + 1..].first_items(8), spot)
    color = color * (1.0 - layers[at].coverage) + layers[at].color * layers[at].coverage
  }

  color
}

fn lit_plainly(color: Rgb, sample: Sample) -> Rgb {
  color * light.ambient + color * light.sun * sample.exposure
}

// Each time that a cable passes through a pixel, it leaves a run of samples.
fn plain_runs(pieces: [Piece], samples: [Sample], depth: F32) -> List<Run> {
  var runs: List<List<(Size, Sample)>> = [[]], gaps = 0
  for at, sample in samples {
    is_apart = at > 0 and pieces[at - 1].end != pieces[at].start
    gaps += Int(is_apart)
    if is_apart or sample.coverage <= 0.0 { runs.push([]) }
    if sample.coverage > 0.0 { runs[runs.size - 1].push((at + gaps, sample)) }
  }

  runs.retain(run => run.any(each => each.1.depth < depth))
  runs.map(run => {
    in_view = run.filter(each => each.1.depth < depth)
    best = in_view.min_by(each => (-each.1.coverage, each.1.depth)) else panic("there's one")
    Run {
      first_segment: in_view[0].0,
      last_segment: run[run.size - 1].0,
      sample: best.1,
      has_overlap: runs.size > 1,
    }
  })
}

test "drawing by tiles gives exactly the plain version's picture" (seed: u32) {
  var rng = random.new(seed)
  (width, height) = (rng.between(6, 20), rng.between(10, 40))
  camera = Camera(any_point(edit rng, 10.0), vec3(0.0, 0.0, 0.0), width, height, 70.0, near: 2.0)
  cables = List.filled_by(6, i => Cable {
    start: any_point(edit rng, 10.0),
    end: any_point(edit rng, 10.0),
    sag: rng.normal() * 3.0,
    diameter: 5.0 * 0.01.pow(rng.float()),
    color: rgb(F32(i), 1.0, F32(rng.float())),
    bands: if i % 2 == 0 { none } else { Bands { color: gray(0.3), length: F64(i) } },
  })

  depths = List.filled_by(width * height, _ => F32(rng.float() * 80.0))
  var colors = List.filled_by(width * height, i => gray(F32(i) / 100.0))
  sky = List.filled_by(width * height, i => rgb(0.5, F32(i), 2.0))
  fog = Haze {
    layers: [HazeLayer { density: 0.05, falloff: 0.1 }],
    color: :per_pixel(sky),
    start: 3.0,
  }

  air = Air(each(Haze.clear(), fog), camera, down)
  var expected = copy colors
  draw_tiles(edit colors, depths, camera, cables, light, down, air)
  draw_plainly(edit expected, depths, camera, cables, air)
  expect colors == expected
}

test "hundreds of cables in the same pixels are blended as the plain version blends them" {
  var rng = random.new(1)
  camera = Camera(vec3(0.0, 0.0, 100.0), vec3(0.0, 0.0, 0.0), 5, 5)
  cables = List.filled_by(300, i => Cable {
    start: vec3(-9.0, 0.0, F64(rng.below(40))),
    end: vec3(9.0, 0.0, F64(rng.below(3))),
    sag: 0.0,
    diameter: 1.0,
    color: gray(F32(i)),
  })

  depths = List.filled(25, F32.infinity())
  var colors = List.filled(25, gray(0.0)), expected = List.filled(25, gray(0.0))
  air = Air(Haze.clear(), camera, down)
  draw_tiles(edit colors, depths, camera, cables, light, down, air)
  draw_plainly(edit expected, depths, camera, cables, air)
  expect colors == expected and colors[12].r > 1.0
}
