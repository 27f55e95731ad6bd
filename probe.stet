// Finds how a pixel is lit and how deep it sees, from what a few rays through it meet of a cable.

pub const probe_rays = 8

// What a ray finds of a segment. `miss` is how far it passes from the surface, or 0 if it meets it.
pub data Finding { miss: F32, depth: F32, exposure: F32 }

// Each ray's best finding so far: the nearest surface that it meets, or else the one that it passes
// closest to. So even a pixel that's covered too little for any ray to be met has a light.
pub type Probe {
  misses: [F32; probe_rays] = [F32.infinity(); probe_rays],
  depths: [F32; probe_rays] = [F32.infinity(); probe_rays],
  exposures: [F32; probe_rays] = [0.0; probe_rays],
}

pub fn Probe.new() -> Probe { Probe {} }

// It only chooses between values, so that a loop over the rays can be vectorized.
pub inline fn Probe.offer(edit self, ray: Int, found: Finding, is_in_view: Bool) {
  require 0 <= ray < probe_rays

  is_nearer = (found.miss == @misses[ray]) & (found.depth < @depths[ray])
  is_kept = is_in_view & ((found.miss < @misses[ray]) | is_nearer)
  @misses[ray] = if is_kept { found.miss } else { @misses[ray] }
  @depths[ray] = if is_kept { found.depth } else { @depths[ray] }
  @exposures[ray] = if is_kept { found.exposure } else { @exposures[ray] }
}

// Returns the mean finding of the rays that met the cable, or else the closest miss. Returns none
// if nothing was in view. A ray that finds a tube cut open counts as finding it at `least_depth`.
pub fn Probe.mean(self, least_depth: F32) -> Finding? {
  var miss = F32.infinity(), depth: F32 = 0.0, exposure: F32 = 0.0, count: F32 = 0.0
  for each in @misses { miss = min(miss, each) }
  if not miss.is_finite() { return none }

  for ray, each in @misses {
    if each == miss {
      depth += max(@depths[ray], least_depth)
      exposure += @exposures[ray]
      count += 1.0
    }
  }

  Finding { miss, depth: depth / count, exposure: exposure / count }
}

// Says that a ray has a better finding than it had in an earlier copy of the probe.
pub inline fn Probe.has_improved(self, earlier: Probe, ray: Int) -> Bool {
  require 0 <= ray < probe_rays

  (@misses[ray] != earlier.misses[ray]) | (@depths[ray] != earlier.depths[ray])
}

// Says that a ray is one of those that `mean` counts.
pub fn Probe.counts(self, ray: Int) -> Bool {
  require 0 <= ray < probe_rays

  @misses[ray].is_finite() and @misses.all(miss => @misses[ray] <= miss)
}
