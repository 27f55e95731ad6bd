// Where a picture's pixels are, in the camera's space.

import vectors { Vec3, vec3 }
import ./camera { Camera }

// A pixel's center is at a whole column and row. `pixel_size` is at a depth of 1.
pub type Grid<T: Float> { center_column: T, center_row: T, pub readonly pixel_size: T }

pub fn Grid.new(camera: Camera) -> Grid<T> {
  Grid {
    center_column: T(F64(camera.width - 1) / 2.0),
    center_row: T(F64(camera.height - 1) / 2.0),
    pixel_size: T(1.0 / camera.focal_length),
  }
}

// Returns the point at a depth of 1 that appears at the given place.
pub inline fn Grid.through(self, column: T, row: T) -> Vec3<T> {
  vec3((column - @center_column) * @pixel_size, (row - @center_row) * @pixel_size, 1.0)
}
