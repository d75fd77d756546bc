// Which part of the table the window shows.
import shading { Camera2d, Vec2, mix, vec2 }

// A part of the table, all of which should be in view whatever the window's shape.
pub data Shot { center: Vec2, size: Vec2 }

pub const whole_table = Shot { center: vec2(0, 2), size: vec2(410, 330) }

const closest_zoom: F32 = 110
const farthest_center = vec2(260, 165)

// `window` is in CSS pixels, and `zoom` is how many of those there are to one of the table's units.
pub data Camera { center: Vec2, zoom: F32, window: Vec2 }

// A part of the window that's never covered by the help or a notice, in CSS pixels.
pub data Clearing { low: Vec2, high: Vec2 }

// The window's size, and its clearings. A trail may run into any corner of its own, so that one is
// clear of the zoom buttons too.
pub data Viewport { size: Vec2, story_clearing: Clearing, trail_clearing: Clearing }

// One that nothing covers.
pub fn Viewport.new(size: Vec2) -> Viewport {
  whole = Clearing { low: Vec2.zero(), high: size }
  Viewport { size, story_clearing: whole, trail_clearing: whole }
}

pub fn Shot.around(points: [Vec2]) -> Shot {
  (low, high) = extent_of(points)
  Shot { center: low.mix(high, 0.5), size: (high - low) * 1.25 + 30 }
}

fn extent_of(points: [Vec2]) -> (Vec2, Vec2) {
  var low = points[0], high = points[0]
  for point in points { (low, high) = (low.min(point), high.max(point)) }
  (low, high)
}

pub fn Camera.new(shot: Shot, window: Vec2) -> Camera {
  Camera { center: shot.center, zoom: min(window.x / shot.size.x, window.y / shot.size.y), window }
}

pub fn Camera.area(self) -> Camera2d {
  Camera2d { top_left: @to_table(Vec2.zero()), size: @window / @zoom }
}

pub fn Camera.to_table(self, point: Vec2) -> Vec2 { @center + (point - @window / 2) / @zoom }

pub fn Camera.to_window(self, point: Vec2) -> Vec2 { (point - @center) * @zoom + @window / 2 }

// What was under the pointer stays under it, as it moves by `shift` to `pointer` and zooms. A long
// trail can take the camera beyond its usual limits, and it isn't jerked back.
pub fn Camera.dragged(self, pointer: Vec2, shift: Vec2, scale: F32) -> Camera {
  farthest_zoom = min(Camera(whole_table, @window).zoom * 0.7, @zoom)
  zoom = max(min(@zoom * scale, closest_zoom), farthest_zoom)
  center = @to_table(pointer - shift) - (pointer - @window / 2) / zoom
  farthest = farthest_center.max(@center.abs())
  Camera { center: center.min(farthest).max(farthest * -1), zoom, window: @window }
}

// A pointer that's carrying something near the window's edge pushes the view along.
pub fn Camera.nudged_by(self, pointer: Vec2) -> Camera {
  border = vec2(30, 30)
  inside = pointer.max(Vec2.zero()).min(@window)
  @dragged(inside, (inside.max(border).min(@window - border) - inside) * 0.35, 1)
}

// Blending the widths of the views, and not their zooms, makes the camera fly in a straight line.
pub fn Camera.toward(self, goal: Camera, share: F32) -> Camera {
  Camera {
    center: @center.mix(goal.center, share),
    zoom: 1 / mix(1 / @zoom, 1 / goal.zoom, share),
    window: @window,
  }
}

pub fn Camera.sees(self, point: Vec2) -> Bool {
  (@to_window(point) / @window - 0.5).max_abs_component() < 0.5
}

pub fn Camera.shot(self) -> Shot { Shot { center: @center, size: @window / @zoom } }

pub fn Camera.can_zoom_in(self) -> Bool { @zoom < closest_zoom * 0.95 }

// This also enables Show all, so it's true whenever some of the table is out of sight. A flight
// never quite arrives, so it leaves a little slack.
pub fn Camera.can_zoom_out(self) -> Bool {
  reach = whole_table.size * 0.495
  not (@sees(whole_table.center - reach) and @sees(whole_table.center + reach))
}

// ## Two ways to frame something in a clearing

// For a view that's already well composed, such as the opening one. It draws back and moves aside
// no more than it must to get these points in the clearing, so in a roomy window it doesn't move.
pub fn Camera.adjusted_for(self, points: [Vec2], clearing: Clearing) -> Camera {
  (low, high) = extent_of(points)
  room = (clearing.high - clearing.low) / (high - low)
  zoom = min(@zoom, min(room.x, room.y))
  center = @center.min(low + (@window / 2 - clearing.low) / zoom)
    .max(high + (@window / 2 - clearing.high) / zoom)
  Camera { center, zoom, window: @window }
}

// For a subject that could be anywhere and of any size, such as a trail. Wherever the camera was,
// it zooms in or out until the shot fills the middle of the clearing.
pub fn Camera.centered_on(self, shot: Shot, clearing: Clearing) -> Camera {
  zoom = Camera(shot, clearing.high - clearing.low).zoom
  off_center = clearing.low.mix(clearing.high, 0.5) - @window / 2
  Camera { center: shot.center - off_center / zoom, zoom, window: @window }
}

test "a zoom keeps the same spot under the pointer, and no drag can lose the table" {
  camera = Camera(whole_table, vec2(800, 500))
  zoomed = camera.dragged(vec2(320, 100), vec2(20, 0), 3)
  expect (zoomed.to_table(vec2(320, 100)) - camera.to_table(vec2(300, 100))).length() < 0.001
  expect zoomed.zoom == camera.zoom * 3
  expect camera.dragged(Vec2.zero(), vec2(-9000, -9000), 1).center == farthest_center
}
