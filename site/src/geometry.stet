// Distances to simple outlines. Each is negative inside its shape.
import shading { Vec2, saturate }

pub fn box_distance(offset: Vec2, half_size: Vec2) -> F32 {
  beyond = offset.abs() - half_size
  beyond.max(Vec2.zero()).length() + min(max(beyond.x, beyond.y), 0)
}

// How far along a line its nearest point is, from 0 to 1.
pub fn share_along(point: Vec2, from: Vec2, to: Vec2) -> F32 {
  saturate((point - from).dot(to - from) / max((to - from).length_squared(), 1e-9))
}

pub fn line_distance(point: Vec2, from: Vec2, to: Vec2) -> F32 {
  (point - from.mix(to, share_along(point, from, to))).length()
}

// How much of a pixel of this size is inside an outline.
pub fn coverage(distance: F32, pixel_size: F32) -> F32 { saturate(0.5 - distance / pixel_size) }
