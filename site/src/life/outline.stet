// The shape of a living mark, by which it's both drawn and touched. Lengths here are in head radii,
// measured from the middle of the head, with y running back along the tail.
import math { tau }
import shading { Vec2, fract, mix, saturate, sin, vec2 }
import ../rules/headline { Mark }

// `wag` is how hard the tail beats, and `stroke` is where it is in its beat. `tail`, `dot` and
// `bar` are 1 for the parts that it has, and 0 for those that it lacks.
pub data Outline { wag: F32 = 0, stroke: F32 = 0, tail: F32 = 1, dot: F32 = 0, bar: F32 = 0 }

pub fn Outline.swimming(mark: Mark, wag: F32, luck: F32, time: F32) -> Outline {
  Outline {
    wag,
    stroke: stroke_at(time, 2.5 + luck, luck * 40),
    dot: if mark == :semicolon { 1 } else { 0 },
    bar: if mark == :exclamation { 1 } else { 0 },
  }
}

pub fn stroke_at(time: F32, beats_a_second: F32, offset: F32) -> F32 {
  fract(time * beats_a_second + offset) * tau
}

pub fn Outline.distance(self, at: Vec2) -> F32 {
  head = at.length() - 1
  sway = sin(@stroke) * @wag * 0.4
  if @bar > 0.5 {
    along = saturate((-at.y - 2) / 3.5)
    return min(head, (at - vec2(sway * along, -2 - 3.5 * along)).length() - mix(0.35, 1.05, along))
  }

  comma = min(head, @tail_distance(at))
  if @dot > 0.5 { min(comma, (at - vec2(sway, -3)).length() - 0.95) } else { comma }
}

// The tail leaves the head on the right and curls left. It straightens and stretches to swim.
fn Outline.tail_distance(self, at: Vec2) -> F32 {
  along = min(saturate(at.y / @tail_length()), @tail)
  curl = (0.45 + along * (0.85 - along * 1.95)) * (1 - @wag * 0.45)
  wave = sin(@stroke - along * 4.5) * along * @wag * 0.9
  (at - vec2(curl + wave, along * @tail_length())).length() - mix(0.55, 0.16, along)
}

pub fn Outline.tail_length(self) -> F32 { 3 + @wag * @wag * 1.7 }
