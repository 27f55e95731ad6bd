// Finds how a pixel is lit and how deep it sees, from what a few rays through it meet of a cable.

import ./coverage { larger }

pub const probe_rays = 8

// What a ray finds of a segment. `cover` is the share of its beam that meets the surface.
pub data Finding { cover: F32, depth: F32, exposure: F32 }

// What each ray has found so far. `taken` is the share of that which the last offer gave it.
pub type Probe {
  pub readonly covers: [F32; probe_rays] = [0.0; probe_rays],
  depths: [F32; probe_rays] = [0.0; probe_rays],
  exposures: [F32; probe_rays] = [0.0; probe_rays],
  pub readonly taken: [F32; probe_rays] = [0.0; probe_rays],
}

pub fn Probe.new() -> Probe { Probe {} }

// Neighboring segments cover the same side of a beam, so the farther shows only what it has over
// the nearer. That's exact if they're offered nearest first.
//
// It only chooses between values, so that a loop over the rays can be vectorized.
pub inline fn Probe.offer(edit self, ray: Int, found: Finding, is_in_view: Bool) {
  require 0 <= ray < probe_rays

  cover = larger(found.cover, @covers[ray])
  shown = if found.depth < @depths[ray] { found.cover } else { cover - @covers[ray] }
  is_shown = is_in_view & (shown > 0.0)
  share = shown / cover
  depth = @depths[ray] * (1.0 - share) + found.depth * share
  exposure = @exposures[ray] * (1.0 - share) + found.exposure * share
  @covers[ray] = if is_shown { cover } else { @covers[ray] }
  @depths[ray] = if is_shown { depth } else { @depths[ray] }
  @exposures[ray] = if is_shown { exposure } else { @exposures[ray] }
  @taken[ray] = if is_shown { share } else { 0.0 }
}

// Returns the mean finding, with each ray counted by its cover, or none if nothing was in view.
pub fn Probe.mean(self) -> Finding? {
  var cover: F32 = 0.0, depth: F32 = 0.0, exposure: F32 = 0.0
  for ray, each in @covers {
    cover += each
    depth += @depths[ray] * each
    exposure += @exposures[ray] * each
  }

  if not (cover > 0.0) { return none }
  Finding { cover: cover / F32(probe_rays), depth: depth / cover, exposure: exposure / cover }
}
