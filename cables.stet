// Draws hanging cables over a rendered background, fading them by their true width so that they
// never break into dashes.

pub module

import ./camera

pub type Side = camera.Side

pub type Vec3 = camera.Vec3
pub type Camera = camera.Camera
pub type CameraError = camera.CameraError
pub type Projection = camera.Projection
