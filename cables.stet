// Draws hanging cables over a rendered background, fading them by their true width so that they
// never break into dashes.

pub module

must not panic

import shading { Rgb }
import vectors { vec3 }
import ./air { Air }
import ./camera
import ./curve { is_finite_color }
import ./drawing { draw_tiles, spot_in }
import ./haze
import ./lighting
import ./picture {
  are_hidden, color_at, haze_changes_only_colors, hidden_cables_change_nothing, seen_through,
}
import ./strand { Strand, nearest_depth }

pub type Vec3 = camera.Vec3
pub type Camera = camera.Camera
pub type CameraError = camera.CameraError
pub type Side = camera.Side
pub type Projection = camera.Projection
pub type Cable = curve.Cable
pub type Bands = curve.Bands
pub type CableFault = curve.CableFault
pub type Light = lighting.Light
pub type Haze = haze.Haze
pub type HazeLayer = haze.HazeLayer
pub type HazeColor = haze.HazeColor
pub type HazeFault = haze.HazeFault

// `cable` holds the index of the first cable that can't be drawn.
pub type DrawError = picture_size | light | down | cable(Int, CableFault) | haze(HazeFault)

DrawError is Shown {
  fn text(self) -> Text {
    match self {
      :picture_size => "there must be one color and one depth for each of the camera's pixels"
      :light => "the light must be finite, and have a direction to the sun"
      :down => "down must be finite, and not zero"
      :cable(index, fault) => "cable {index} can't be drawn: {fault.message}"
      :haze(fault) => "the haze can't be used: {fault}"
    }
  }
}

// Draws the cables over `colors`, wherever they're nearer than `depths`.
//
// Both lists have the picture's rows from top to bottom. Colors are in linear light. A depth is a
// distance along the camera's axis, and is infinite for the sky. Cables sag along `down`.
// `haze` only colors the cables. `haze_background` does the rest of the picture.
//
// Give all of a picture's cables to one call, so that they can be blended in order.
pub fn draw(
  edit colors: [Rgb],
  depths: [F32],
  view: Camera,
  cables: [Cable],
  light: Light = Light {},
  down: Vec3 = vec3(0.0, -1.0, 0.0),
  haze: Haze = Haze.clear(),
) fails DrawError {
  claim terminates
  claim if fails { identical(colors, old colors) }
  claim succeeds
    == (old colors.size == view.width * view.height
      and depths.size == old colors.size
      and is_finite_color(light.sun)
      and is_finite_color(light.ambient)
      and light.to_sun.normalize() is not none
      and down.normalize() is not none
      and cables.all(cable => cable.fault() is none)
      and haze.is_valid(depths.size))

  // Each pixel gets the blend of the cables' layers there, and one that they're hidden in stays
  // exactly as it was. A haze with no density changes nothing.
  claim if succeeds and light.to_sun.normalize() is some(sun) and down.normalize() is some(below) {
    strands = cables.map(cable => Strand(cable, view, Light { ..light, to_sun: sun }, below))
    air = Air(haze, view, below)
    every pixel, color in colors {
      (spot, background) = (spot_in(view, depths, pixel), (old colors)[pixel])
      identical(color, color_at(strands, air, spot, background))
        and (if are_hidden(strands, spot) { identical(color, background) })
        and if haze.has_no_density() { identical(color, color_at(strands, none, spot, background)) }
    }
  }

  // Whatever the samples say, a cable that's wholly behind a pixel's depth can't show there.
  claim if succeeds and down.normalize() is some(below) {
    every pixel, color in colors {
      if cables.all(cable => nearest_depth(cable, view, below) >= depths[pixel]) {
        identical(color, (old colors)[pixel])
      }
    }
  }

  if colors.size != view.width * view.height or depths.size != colors.size { fail :picture_size }
  if not is_finite_color(light.sun) or not is_finite_color(light.ambient) { fail :light }
  to_sun = light.to_sun.normalize() else fail :light
  unit_down = down.normalize() else fail :down
  for index, cable in cables {
    if cable.fault() is some(fault) { fail :cable(index, fault) }
  }

  if haze.fault(colors.size) is some(fault) { fail :haze(fault) }

  air = Air(haze, view, unit_down)
  draw_tiles(edit colors, depths, view, cables, Light { ..light, to_sun }, unit_down, air)

  spec strands = cables.map(cable => Strand(cable, view, Light { ..light, to_sun }, unit_down))
  prove every pixel, color in colors {
    if are_hidden(strands, spot_in(view, depths, pixel)) { identical(color, (old colors)[pixel]) }
  } by {
    hidden_cables_change_nothing(strands, air, spot_in(view, depths, pixel), (old colors)[pixel])
  }

  prove every pixel, color in colors {
    if haze.has_no_density() {
      identical(color, color_at(strands, none, spot_in(view, depths, pixel), (old colors)[pixel]))
    }
  } by {
    haze_changes_only_colors(strands, air, spot_in(view, depths, pixel))
  }

  prove every pixel, depth in depths {
    if cables.all(cable => nearest_depth(cable, view, unit_down) >= depth) {
      are_hidden(strands, spot_in(view, depths, pixel))
    }
  }
}

// Puts haze on a background that has none. Call it before `draw`, with the same arguments.
//
// An infinite depth takes the limit along its ray. A depth that's NaN, zero or negative leaves its
// pixel as it was.
pub fn haze_background(
  edit colors: [Rgb],
  depths: [F32],
  view: Camera,
  haze: Haze,
  down: Vec3 = vec3(0.0, -1.0, 0.0),
) fails DrawError {
  claim terminates
  claim if fails { identical(colors, old colors) }
  claim succeeds
    == (old colors.size == view.width * view.height
      and depths.size == old colors.size
      and down.normalize() is not none
      and haze.is_valid(depths.size))

  // A surface gets its haze from `seen_through`, as a cable's layer does.
  claim if succeeds and down.normalize() is some(below) {
    air = Air(haze, view, below)
    every pixel, color in colors {
      (spot, surface) = (spot_in(view, depths, pixel), (old colors)[pixel])
      is_hazed = spot.depth > 0.0 and not haze.has_no_density()
      identical(
        color,
        if is_hazed { seen_through(air, surface, spot, spot.depth) } else { surface },
      )
    }
  }

  if colors.size != view.width * view.height or depths.size != colors.size { fail :picture_size }
  unit_down = down.normalize() else fail :down
  if haze.fault(colors.size) is some(fault) { fail :haze(fault) }

  air = Air(haze, view, unit_down)
  colors.parallel_each((pixel, edit color) => {
    if depths[pixel] > 0.0 {
      color = air.hazed(color, pixel % view.width, pixel / view.width, depths[pixel])
    }
  })
}
