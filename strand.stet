// A cable as the camera sees it: a row of segments, each with the pixels that it may touch.

import shading { Rgb }
import ./banding { Banding }
import ./body { Body }
import ./camera { Camera, Vec3 }
import ./curve { Cable, Portion, divide }
import ./lighting { Light }
import ./outline { Outline }
import ./segment { Sample, Segment }

// Its color at a point is `from_ambient + from_sun * exposure`, except in its bands.
pub data Strand { parts: List<Part>, from_ambient: Rgb, from_sun: Rgb, banding: Banding? }

// Parts that are next to each other in a strand meet. Where some of the cable was left out, a part
// with an empty outline stands for it.
pub data Part { segment: Segment, outline: Outline, body: Box<Body>, portion: Portion = Portion {} }

// The cable has no fault, and `down` and `light.to_sun` are unit vectors.
pub fn Strand.new(cable: Cable, camera: Camera, light: Light, down: Vec3) -> Strand {
  claim result.fits(camera.width, camera.height) and result.has_all_courses()
  claim result.is_no_nearer_than(nearest_depth(cable, camera, down))

  // The bands are taken off first, so they can't affect the cable's shape.
  parts = parts_of(Cable { ..cable, bands: none }, camera, light, down)
  banding = cable.bands.map(bands => Banding(cable, bands, parts, camera, light, down))
  Strand {
    parts,
    from_ambient: cable.color * light.ambient,
    from_sun: cable.color * light.sun,
    banding,
  }
}

fn parts_of(cable: Cable, camera: Camera, light: Light, down: Vec3) -> List<Part> {
  claim every part in result {
    part.outline.fits(camera.width, camera.height)
      and not (part.segment.least_depth < nearest_depth(cable, camera, down))
  }

  ends = min(camera.point_to_view(cable.start).z, camera.point_to_view(cable.end).z)
  nearest = ends + min(cable.sag * camera.direction_to_view(down).z, 0.0) - cable.diameter / 2.0
  pieces = divide(cable, camera, down)
  segments = Segment.chain(pieces, F32(nearest), camera, camera.direction_to_view(light.to_sun))
  var parts = List<Part>()
  for index, piece in pieces {
    (segment, body) = (segments[index], Box.of(Body(piece, cable, camera, down)))
    is_apart = index > 0 and pieces[index - 1].end != piece.start
    if is_apart { parts.push(Part { segment, outline: Outline.empty(), body }) }
    parts.push(Part { segment, outline: Outline(piece, camera), body, portion: piece.portion })
  }

  parts
}

pub spec fn Strand.fits(self, width: Int, height: Int) -> Bool {
  every part in @parts { part.outline.fits(width, height) }
}

pub spec fn Strand.has_all_courses(self) -> Bool {
  if @banding is some(banding) { banding.courses.size == @parts.size } else { true }
}

// No point of a cable is nearer than its nearer end, less its radius, and less however far its sag
// brings its middle toward the camera.
pub spec fn nearest_depth(cable: Cable, camera: Camera, down: Vec3) -> F32 {
  nearer_end = min(camera.point_to_view(cable.start).z, camera.point_to_view(cable.end).z)
  sag_in_depth = cable.sag * camera.direction_to_view(down).z
  radius = cable.diameter / 2.0
  F32(nearer_end + min(sag_in_depth, 0.0) - radius)
}

pub spec fn Strand.is_no_nearer_than(self, depth: F32) -> Bool {
  every part in @parts { not (part.segment.least_depth < depth) }
}

// Returns what a pixel sees of the part, which is nothing if it's outside the outline.
pub inline fn Part.sample(self, column: Int, row: Int) -> Sample {
  claim never panics

  if not @outline.has(column, row) { return Sample { coverage: 0.0, depth: 0.0, exposure: 0.0 } }
  @segment.quick_sample(F32(column), F32(row))
}

// Bands don't touch a cable's segments or its own color, and their color is lit as a cable of that
// color is. A cable with no bands has no banding.
pub proof fn bands_leave_the_parts_alone(cable: Cable, camera: Camera, light: Light, down: Vec3) {
  spec strand = Strand(cable, camera, light, down)
  claim identical(Strand(Cable { ..cable, bands: none }, camera, light, down), Strand {
    ..strand,
    banding: none,
  })

  claim (strand.banding is none) == (cable.bands is none)
  claim if cable.bands is some(bands) and strand.banding is some(banding) {
    other = Strand(Cable { ..cable, color: bands.color }, camera, light, down)
    identical(banding.from_ambient, other.from_ambient)
      and identical(banding.from_sun, other.from_sun)
  }
}
