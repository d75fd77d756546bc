// What every shader needs to know about the frame that it's drawing.
import shading { Camera2d, Vec2, srgb }
import ../geometry

pub const printers_ink = srgb(0x17161d)

// `pixel_size` is in the table's units, and `time` is in seconds since dawn.
pub data Lens { area: Camera2d, pixel_size: F32, time: F32 }

pub fn Lens.coverage(self, distance: F32) -> F32 { geometry.coverage(distance, @pixel_size) }

pub fn Lens.sees(self, center: Vec2, radius: F32) -> Bool {
  geometry.box_distance(center - @area.top_left - @area.size / 2, @area.size / 2) < radius
}

// Colors are blended as amounts of light, which makes fine print look pale. Real ink spreads, and
// this does the same.
pub fn dot_gain(coverage: F32) -> F32 { coverage * (1.75 - 0.75 * coverage) }
