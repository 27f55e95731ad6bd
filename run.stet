// What a cable puts in one pixel each time that it passes through.
//
// Neighboring segments overlap at their join, so that none is skipped. Just one sample is kept from
// each run of neighbors that touch a pixel, so that none is drawn twice. A cable that leaves the
// pixel and comes back, as one that's seen edge on does, has another run there.

import ./segment { Sample }
import ./strand { Strand }

// A run is from its first segment that's in view to its last one so far. `has_overlap` says that
// the cable has another run in the pixel.
pub data Run { first_segment: Size, last_segment: Size, sample: Sample, has_overlap: Bool }

// A pixel of the picture, and the depth of the background there.
pub data Spot { column: Int, row: Int, depth: F32 }

// Returns a pixel's runs once one more segment has offered its sample there.
pub spec fn offered(runs: [Run], segment: Size, sample: Sample, background_depth: F32) -> [Run] {
  opaque

  if not (sample.coverage > 0.0) { return runs }

  is_in_front = sample.depth < background_depth
  new = Run { first_segment: segment, last_segment: segment, sample, has_overlap: runs.size > 0 }
  if runs.size == 0 {
    return if is_in_front { [new] } else { [] }
  }

  (earlier, last) = (runs[..runs.size - 1], runs[runs.size - 1])
  if segment <= last.last_segment + 1 {
    covers_more = sample.coverage > last.sample.coverage
    is_nearer = sample.coverage == last.sample.coverage and sample.depth < last.sample.depth
    kept = if is_in_front and (covers_more or is_nearer) { sample } else { last.sample }
    return earlier + [Run { ..last, last_segment: max(last.last_segment, segment), sample: kept }]
  }

  if is_in_front { earlier + [Run { ..last, has_overlap: true }, new] } else { runs }
}

// Returns the runs that a strand's first `count` parts have in a pixel.
pub spec fn runs_of(strand: Strand, count: Int, spot: Spot) -> [Run] {
  claim every run in result { run.first_segment <= run.last_segment < count }

  if not (0 < count <= strand.parts.size) { return [] }
  offered(runs_of(strand, count - 1, spot), count - 1, seen(strand, count - 1, spot), spot.depth)
}

// Returns what a pixel sees of one of a strand's parts.
pub spec fn seen(strand: Strand, part: Int, spot: Spot) -> Sample {
  opaque

  require 0 <= part < strand.parts.size

  strand.parts[part].sample(spot.column, spot.row)
}

pub spec fn touches(strand: Strand, part: Int, spot: Spot) -> Bool {
  0 <= part < strand.parts.size and seen(strand, part, spot).coverage > 0.0
}

pub spec fn is_in_view(strand: Strand, part: Int, spot: Spot) -> Bool {
  touches(strand, part, spot) and seen(strand, part, spot).depth < spot.depth
}

// Between any two runs, the cable leaves the pixel. So the segments at a join are never in two.
pub proof fn no_join_is_drawn_twice(strand: Strand, count: Int, spot: Spot) {
  require 0 <= count <= strand.parts.size

  spec runs = runs_of(strand, count, spot)
  claim every j in 0..runs.size {
    every i in 0..j { runs[i].last_segment + 1 < runs[j].first_segment }
  }

  claim every run in runs {
    run.last_segment + 1 == count or not touches(strand, run.last_segment + 1, spot)
  }

  if count > 0 { no_join_is_drawn_twice(strand, count - 1, spot) }
}

// A run never leaves the pixel, so two passes are never taken for one.
pub proof fn each_run_is_one_pass(strand: Strand, count: Int, spot: Spot) {
  require 0 <= count <= strand.parts.size

  claim every run in runs_of(strand, count, spot) {
    every part in run.first_segment..run.last_segment + 1 { touches(strand, part, spot) }
  }

  if count > 0 { each_run_is_one_pass(strand, count - 1, spot) }
}

// Each segment that's in view is in a run, whose sample covers at least as much as it does.
pub proof fn no_segment_is_skipped(strand: Strand, count: Int, spot: Spot, part: Int) {
  require part < count <= strand.parts.size, is_in_view(strand, part, spot)

  claim any run in runs_of(strand, count, spot) {
    run.first_segment <= part <= run.last_segment
      and run.sample.coverage >= seen(strand, part, spot).coverage
  }

  nothing_hidden_is_kept(strand, count - 1, spot)
  if part < count - 1 { no_segment_is_skipped(strand, count - 1, spot, part) }
}

// A run has just the sample of one of its own segments, which is in view.
pub proof fn nothing_hidden_is_kept(strand: Strand, count: Int, spot: Spot) {
  require 0 <= count <= strand.parts.size

  claim every run in runs_of(strand, count, spot) {
    any part in run.first_segment..run.last_segment + 1 {
      is_in_view(strand, part, spot) and identical(run.sample, seen(strand, part, spot))
    }
  }

  if count > 0 { nothing_hidden_is_kept(strand, count - 1, spot) }
}

pub proof fn runs_depend_only_on_parts(one: Strand, other: Strand, count: Int, spot: Spot) {
  require identical(one.parts, other.parts), 0 <= count <= one.parts.size

  claim identical(runs_of(one, count, spot), runs_of(other, count, spot))

  if count > 0 { runs_depend_only_on_parts(one, other, count - 1, spot) }
}
