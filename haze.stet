// A haze, as a caller describes it. air.stet works out what it does to a picture.

import shading { Rgb, black }
import ./camera { max_length }
import ./curve { is_finite_color }

// These are rates for each unit of length, so the limit on lengths isn't theirs.
const max_density = 1e12
const max_falloff = 1e12

// The densities of the layers add. The air within `start` of the eye is clear.
pub data Haze { layers: List<HazeLayer>, color: HazeColor, start: F64 = 0.0 }

// Its density at height h is `density * e^(-falloff * (h - level))`. Height is measured from the
// scene's origin, opposite to the way that cables sag.
pub data HazeLayer { density: F64, level: F64 = 0.0, falloff: F64 = 0.0 }

// In linear light. `per_pixel` has the picture's rows from top to bottom, and only borrows them.
pub type HazeColor = uniform(Rgb) | per_pixel([Rgb])

// Returns no haze at all, which is what a drawing has unless it's given one.
pub fn Haze.clear() -> Haze { Haze { layers: [], color: :uniform(black) } }

// The first three hold the index of the layer.
pub type HazeFault = density(Int) | level(Int) | falloff(Int) | start | color | color_count

HazeFault is Shown {
  fn text(self) -> Text {
    match self {
      :density(index) => "the density of layer {index} must be from 0 to 1e12"
      :level(index) => "the level of layer {index} must be within 1e12 of zero"
      :falloff(index) => "the falloff of layer {index} must be from 0 to 1e12"
      :start => "its start must be from 0 to 1e12"
      :color => "its color must be finite"
      :color_count => "it must have a uniform color, or one for each of the camera's pixels"
    }
  }
}

// Returns what keeps the haze from being used in a picture of that many pixels, if anything does.
pub fn Haze.fault(self, pixel_count: Int) -> HazeFault? {
  claim (result is none) == @is_valid(pixel_count)

  for index, layer in @layers {
    if not (0.0 <= layer.density <= max_density) { return :density(index) }
    if not (layer.level.abs() <= max_length) { return :level(index) }
    if not (0.0 <= layer.falloff <= max_falloff) { return :falloff(index) }
  }

  if not (0.0 <= @start <= max_length) { return :start }

  match @color {
    :uniform(color) => if not is_finite_color(color) { return :color }
    :per_pixel(colors) => {
      if colors.size != pixel_count { return :color_count }
      if not colors.all(is_finite_color) { return :color }
    }
  }

  none
}

pub spec fn Haze.is_valid(self, pixel_count: Int) -> Bool {
  has_good_color = match @color {
    :uniform(color) => is_finite_color(color)
    :per_pixel(colors) => colors.size == pixel_count and colors.all(is_finite_color)
  }

  has_good_color and 0.0 <= @start <= 1e12 and every layer in @layers {
    0.0 <= layer.density <= 1e12 and -1e12 <= layer.level <= 1e12 and 0.0 <= layer.falloff <= 1e12
  }
}

pub spec fn Haze.has_no_density(self) -> Bool {
  every layer in @layers { not (layer.density > 0.0) }
}
