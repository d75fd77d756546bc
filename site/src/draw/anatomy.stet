// The bodies of the living marks. Lengths here are in head radii, measured from the middle of the
// head, with y running back along the tail.
import gpu
import graphics { RenderPass }
import math { tau }
import shading { Quad, Rgb, Rgba, Vec2, fract, mix, saturate, sin, vec2, white }
import ./batch
import ./lens { Lens, dot_gain, printers_ink }

// `facing` is a direction. `wag` is how hard the tail beats, and `stroke` is where it is in its
// beat. `tail`, `dot` and `bar` are 1 for the parts that it has, and 0 for those that it lacks.
pub data Body {
  at: Vec2,
  facing: Vec2,
  radius: F32,
  color: Rgb = printers_ink,
  wag: F32 = 0,
  stroke: F32 = 0,
  tail: F32 = 1,
  dot: F32 = 0,
  bar: F32 = 0,
}

pub fn stroke_at(time: F32, beats_a_second: F32, offset: F32) -> F32 {
  fract(time * beats_a_second + offset) * tau
}

// Draws a body for each item.
pub inline fn draw<T: Plain>(
  edit pass: RenderPass,
  lens: Lens,
  items: gpu.Buffer<T>,
  body_of: pure fn(T) -> Body,
) {
  batch.draw(
    edit pass,
    lens,
    items,
    item => {
      body = body_of(item)
      (body.quad(lens), Body { ..body, at: Vec2.zero(), facing: vec2(0, -1) })
    },
    (_, uv, upright) => upright.color_at(batch.point_in(upright.quad(lens), uv), lens),
  )
}

fn Body.quad(self, lens: Lens) -> Quad {
  (ahead, behind) = (1 + @dot * 3 + @bar * 5.6, mix(1, @tail_length() + 0.2, @tail))
  Quad {
    center: @at + @facing * ((ahead - behind) / 2 * @radius),
    across: @facing.perpendicular() * ((1.1 + @wag * 0.6) * @radius + lens.pixel_size * 0.6),
    down: @facing * -((ahead + behind) / 2 * @radius + lens.pixel_size * 0.6),
  }
}

// Living ink is still wet, so close up there's a glint on the head.
fn Body.color_at(self, offset: Vec2, lens: Lens) -> Rgba {
  glint = lens.coverage((offset + @radius * 0.36).length() - @radius * 0.2)
  wetness = saturate(@radius / lens.pixel_size / 3 - 1) * @wag * 0.7
  @color.mix(white, glint * wetness).with_alpha(@ink(offset, lens))
}

// How much ink an upright body puts on a pixel this far from its head. One that's smaller than a
// pixel fades.
fn Body.ink(self, offset: Vec2, lens: Lens) -> F32 {
  distance = @distance(offset / max(@radius, 1e-4)) * @radius
  dot_gain(lens.coverage(distance) * saturate(@radius * 2.2 / lens.pixel_size))
}

fn Body.distance(self, at: Vec2) -> F32 {
  head = at.length() - 1
  sway = sin(@stroke) * @wag * 0.4
  if @bar > 0.5 {
    along = saturate((-at.y - 2) / 3.5)
    return min(head, (at - vec2(sway * along, -2 - 3.5 * along)).length() - mix(0.35, 1.05, along))
  }

  comma = min(head, @tail_distance(at))
  if @dot > 0.5 { min(comma, (at - vec2(sway, -3)).length() - 0.95) } else { comma }
}

// The tail leaves the head on the right and curls left. It straightens and stretches to swim.
fn Body.tail_distance(self, at: Vec2) -> F32 {
  along = min(saturate(at.y / @tail_length()), @tail)
  curl = (0.45 + along * (0.85 - along * 1.95)) * (1 - @wag * 0.45)
  wave = sin(@stroke - along * 4.5) * along * @wag * 0.9
  (at - vec2(curl + wave, along * @tail_length())).length() - mix(0.55, 0.16, along)
}

fn Body.tail_length(self) -> F32 { 3 + @wag * @wag * 1.7 }

test "a comma at rest has its tail below it, curling to the left" {
  comma = Body { at: Vec2.zero(), facing: vec2(0, -1), radius: 1 }
  lens = Lens {
    area: shading.Camera2d { top_left: Vec2.zero(), size: vec2(1, 1) },
    pixel_size: 0.01,
    time: 0,
  }

  expect comma.ink(vec2(-0.45, 2.9), lens) == 1
  expect comma.ink(vec2(0.45, 2.9), lens) == 0 and comma.ink(vec2(0, -3), lens) == 0
  expect Body { ..comma, dot: 1 }.ink(vec2(0, -3), lens) == 1
}
