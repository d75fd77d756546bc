// Which part of the table the window shows.
import shading { Camera2d, Vec2, mix, vec2 }

// A part of the table, all of which should be in view whatever the window's shape.
pub data Shot { center: Vec2, size: Vec2 }

pub const whole_table = Shot { center: vec2(0, 2), size: vec2(410, 330) }

const closest_zoom: F32 = 110
const farthest_center = vec2(260, 165)

// `window` is in CSS pixels, and `zoom` is how many of those there are to one of the table's units.
pub data Camera { center: Vec2, zoom: F32, window: Vec2 }

// A part of the window that's never covered by the help or a notice, in CSS pixels.
pub data Clearing { low: Vec2, high: Vec2 }

pub fn Shot.around(points: [Vec2]) -> Shot {
  (low, high) = extent_of(points)
  Shot { center: low.mix(high, 0.5), size: (high - low) * 1.25 + 30 }
}

// The shot of the whole window that has this one in the middle of the clearing.
pub fn Shot.within(self, clearing: Clearing, window: Vec2) -> Shot {
  zoom = Camera(self, clearing.high - clearing.low).zoom
  off_center = clearing.low.mix(clearing.high, 0.5) - window / 2
  Shot { center: @center - off_center / zoom, size: window / zoom }
}

fn extent_of(points: [Vec2]) -> (Vec2, Vec2) {
  var low = points[0], high = points[0]
  for point in points { (low, high) = (low.min(point), high.max(point)) }
  (low, high)
}

pub fn Camera.new(shot: Shot, window: Vec2) -> Camera {
  Camera { center: shot.center, zoom: min(window.x / shot.size.x, window.y / shot.size.y), window }
}

// Draws back and moves aside, no more than it must, until all of these points are in the clearing.
pub fn Camera.fitting(self, points: [Vec2], clearing: Clearing) -> Camera {
  (low, high) = extent_of(points)
  room = (clearing.high - clearing.low) / (high - low)
  zoom = min(@zoom, min(room.x, room.y))
  center = @center.min(low + (@window / 2 - clearing.low) / zoom)
    .max(high + (@window / 2 - clearing.high) / zoom)
  Camera { center, zoom, window: @window }
}

pub fn Camera.area(self) -> Camera2d {
  Camera2d { top_left: @to_table(Vec2.zero()), size: @window / @zoom }
}

pub fn Camera.to_table(self, point: Vec2) -> Vec2 { @center + (point - @window / 2) / @zoom }

pub fn Camera.to_window(self, point: Vec2) -> Vec2 { (point - @center) * @zoom + @window / 2 }

// What was under the pointer stays under it, as it moves by `shift` to `pointer` and zooms. A long
// trail can take the camera beyond its usual limits, and it isn't jerked back.
pub fn Camera.dragged(self, pointer: Vec2, shift: Vec2, scale: F32) -> Camera {
  farthest_zoom = min(Camera(whole_table, @window).zoom * 0.7, @zoom)
  zoom = max(min(@zoom * scale, closest_zoom), farthest_zoom)
  center = @to_table(pointer - shift) - (pointer - @window / 2) / zoom
  farthest = farthest_center.max(@center.abs())
  Camera { center: center.min(farthest).max(farthest * -1), zoom, window: @window }
}

// A pointer that's carrying something near the window's edge pushes the view along.
pub fn Camera.nudged_by(self, pointer: Vec2) -> Camera {
  border = vec2(30, 30)
  inside = pointer.max(Vec2.zero()).min(@window)
  @dragged(inside, (inside.max(border).min(@window - border) - inside) * 0.35, 1)
}

// Blending the widths of the views, and not their zooms, makes the camera fly in a straight line.
pub fn Camera.toward(self, goal: Camera, share: F32) -> Camera {
  Camera {
    center: @center.mix(goal.center, share),
    zoom: 1 / mix(1 / @zoom, 1 / goal.zoom, share),
    window: @window,
  }
}

pub fn Camera.sees(self, point: Vec2) -> Bool {
  (@to_window(point) / @window - 0.5).max_abs_component() < 0.5
}

pub fn Camera.shot(self) -> Shot { Shot { center: @center, size: @window / @zoom } }

pub fn Camera.can_zoom_in(self) -> Bool { @zoom < closest_zoom * 0.95 }

// This also enables Show all, so it's true whenever some of the table is out of sight. A flight
// never quite arrives, so it leaves a little slack.
pub fn Camera.can_zoom_out(self) -> Bool {
  reach = whole_table.size * 0.495
  not (@sees(whole_table.center - reach) and @sees(whole_table.center + reach))
}

test "a zoom keeps the same spot under the pointer, and no drag can lose the table" {
  camera = Camera(whole_table, vec2(800, 500))
  zoomed = camera.dragged(vec2(320, 100), vec2(20, 0), 3)
  expect (zoomed.to_table(vec2(320, 100)) - camera.to_table(vec2(300, 100))).length() < 0.001
  expect zoomed.zoom == camera.zoom * 3
  expect camera.dragged(Vec2.zero(), vec2(-9000, -9000), 1).center == farthest_center
}
