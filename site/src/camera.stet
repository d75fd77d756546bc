// Which part of the table the window shows.
import shading { Camera2d, Vec2, vec2 }

// A part of the table, all of which should be in view whatever the window's shape.
pub data Shot { center: Vec2, size: Vec2 }

pub const whole_table = Shot { center: vec2(0, 6), size: vec2(420, 345) }

// `window` is in CSS pixels, and `zoom` is how many of those there are to one of the table's units.
pub data Camera { center: Vec2, zoom: F32, window: Vec2 }

pub fn Camera.new(shot: Shot, window: Vec2) -> Camera {
  Camera { center: shot.center, zoom: min(window.x / shot.size.x, window.y / shot.size.y), window }
}

pub fn Camera.area(self) -> Camera2d {
  Camera2d { top_left: @to_table(Vec2.zero()), size: @window / @zoom }
}

pub fn Camera.to_table(self, point: Vec2) -> Vec2 { @center + (point - @window / 2) / @zoom }

pub fn Camera.to_window(self, point: Vec2) -> Vec2 { (point - @center) * @zoom + @window / 2 }
