// Where the commas of a photograph are, both in their rows and while they swarm.
import math { tau }
import shading { Vec2, direction, floor, fract, random, sin, smoothstep, sqrt, vec2 }
import ../print/layout { photo_size }

pub const columns = 144
pub const rows = 80
pub const dot_count = columns * rows
const school_count = 5

// `home` runs from (0, 0) to (1, 1) across the photograph, and `luck` is two random numbers.
pub data Dot { home: Vec2, luck: Vec2 }

// Odd rows are shifted by half a dot, so that each tail hangs between two heads.
pub fn Dot.new(index: Size) -> Dot {
  (column, row) = (index % columns, index / columns)
  Dot {
    home: vec2(F32(column) + F32(row % 2) * 0.5 + 0.25, F32(row) + 0.5) / vec2(columns, rows),
    luck: vec2(random(2 * index), random(2 * index + 1)),
  }
}

// How far this dot has gone into the swarm. Some set off sooner than others.
pub fn Dot.wildness(self, swarm: F32) -> F32 {
  delay = @home.y * 0.2 + @luck.x * 0.15
  smoothstep(delay, delay + 0.65, swarm)
}

// From the photograph's top left corner. `swarm` is 0 when it's settled, and 1 when it's all apart.
pub fn Dot.place(self, swarm: F32, time: F32) -> Vec2 {
  (@home * photo_size).mix(@place_in_school(time), @wildness(swarm))
}

// Each band of the photograph becomes a long school, which follows its leader around a loop.
fn Dot.place_in_school(self, time: F32) -> Vec2 {
  school = floor(fract(@home.y + @luck.y * 0.1) * school_count)
  lap = time * 0.8 - @home.x * 2.4 + school * 1.9
  route = vec2(sin(lap * (0.8 + school * 0.09)) * 0.43, sin(lap * 1.7 + school * 2) * 0.37)
  girth = sqrt(@home.x * (1 - @home.x) * @luck.x) * (11 + sin(lap * 5) * 3)
  (route + 0.5) * photo_size + direction(@luck.y * tau * 9) * girth
}

test "a settled dot is in its row, and a swarming one stays near the photograph" {
  dot = Dot(each(0, 145, dot_count - 1))
  expect dot.place(0, 12) == dot.home * photo_size
  expect dot.place(1, 12) != dot.place(0, 12)
  expect (dot.place(1, 12) / photo_size - 0.5).max_abs_component() < 0.52
}
