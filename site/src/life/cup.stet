// The coffee cup, and the rings that it leaves wherever it's set down.
import shading { Vec2, saturate, vec2 }
import ../geometry { line_distance }

pub const cup_radius: F32 = 14
pub const ring_radius: F32 = 15
pub const saucer = vec2(233, 38)

// The ends of the handle, from the middle of the cup.
pub const handle_root = vec2(8, -6)
pub const handle_tip = vec2(17, -13)
pub const handle_radius: F32 = 2.4

const drying_seconds: F32 = 30
const most_rings = 8
const farthest = vec2(270, 175)

pub data Ring { at: Vec2, wet_until: F32 }

// `lift` is 0 on the table, and 1 in the air.
pub type Cup {
  pub readonly at: Vec2 = saucer,
  pub readonly lift: F32 = 0,
  pub readonly rings: List<Ring> = [],
  goal: Vec2 = saucer,
  is_held: Bool = false,
}

pub fn Cup.new() -> Cup { Cup {} }

pub fn Cup.hold_over(edit self, point: Vec2) {
  (@goal, @is_held) = (point.min(farthest).max(farthest * -1), true)
}

pub fn Cup.let_go(edit self) {
  @is_held = false
  if (@goal - saucer).length() < 2 * cup_radius { @goal = saucer }
}

pub fn Cup.move_to(edit self, point: Vec2) {
  @hold_over(point)
  @let_go()
}

pub fn Cup.covers(self, point: Vec2) -> Bool {
  offset = point - @at
  offset.length() < cup_radius or line_distance(offset, handle_root, handle_tip) < handle_radius
}

pub fn Cup.stands_at(self, point: Vec2) -> Bool { @lift == 0 and @at == point }

pub fn Cup.tick(edit self, time: F32) {
  was_in_the_air = @lift > 0
  @at = if (@goal - @at).length() < 0.2 {
    @goal
  } else {
    @at.mix(@goal, if @is_held { 0.4 } else { 0.12 })
  }

  @lift = saturate(@lift + (if @is_held or @at != @goal { 0.1 } else { -0.1 }))
  if @lift > 0 or @at == saucer { return }

  // The newest ring is under the cup, which keeps it wet.
  if not was_in_the_air { _ = @rings.pop() }
  @rings.push(Ring { at: @at, wet_until: time + drying_seconds })
  if @rings.size > most_rings { @rings.remove_range(0, 1) }
}

pub fn Ring.wetness(self, time: F32) -> F32 { saturate((@wet_until - time) / drying_seconds) }
