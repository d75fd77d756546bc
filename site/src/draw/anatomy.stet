// Draws the bodies of the living marks.
import gpu
import graphics { RenderPass }
import shading { Quad, Rgb, Rgba, Vec2, mix, saturate, vec2, white }
import ../life/outline { Outline }
import ./batch
import ./lens { Lens, dot_gain, printers_ink }

// `facing` is a direction, and `radius` is that of the head.
pub data Body {
  at: Vec2,
  facing: Vec2,
  radius: F32,
  color: Rgb = printers_ink,
  outline: Outline = Outline {},
}

// Draws a body for each item.
pub inline fn draw<T: Plain>(
  edit pass: RenderPass,
  lens: Lens,
  items: gpu.Buffer<T>,
  body_of: pure fn(T) -> Body,
) {
  batch.draw(
    edit pass,
    lens,
    items,
    item => {
      body = body_of(item)
      (body.quad(lens), Body { ..body, at: Vec2.zero(), facing: vec2(0, -1) })
    },
    (_, uv, upright) => upright.color_at(batch.point_in(upright.quad(lens), uv), lens),
  )
}

fn Body.quad(self, lens: Lens) -> Quad {
  ahead = 1 + @outline.dot * 3 + @outline.bar * 5.6
  behind = mix(1, @outline.tail_length() + 0.2, @outline.tail)
  Quad {
    center: @at + @facing * ((ahead - behind) / 2 * @radius),
    across: @facing.perpendicular()
      * ((1.1 + @outline.wag * 0.6) * @radius + lens.pixel_size * 0.6),
    down: @facing * -((ahead + behind) / 2 * @radius + lens.pixel_size * 0.6),
  }
}

// Living ink is still wet, so close up there's a glint on the head.
fn Body.color_at(self, offset: Vec2, lens: Lens) -> Rgba {
  glint = lens.coverage((offset + @radius * 0.36).length() - @radius * 0.2)
  wetness = saturate(@radius / lens.pixel_size / 3 - 1) * @outline.wag * 0.7
  @color.mix(white, glint * wetness).with_alpha(@ink(offset, lens))
}

// How much ink an upright body puts on a pixel this far from its head. One that's smaller than a
// pixel fades.
fn Body.ink(self, offset: Vec2, lens: Lens) -> F32 {
  distance = @outline.distance(offset / max(@radius, 1e-4)) * @radius
  dot_gain(lens.coverage(distance) * saturate(@radius * 2.2 / lens.pixel_size))
}

test "a comma at rest has its tail below it, curling to the left" {
  comma = Body { at: Vec2.zero(), facing: vec2(0, -1), radius: 1 }
  lens = Lens {
    area: shading.Camera2d { top_left: Vec2.zero(), size: vec2(1, 1) },
    pixel_size: 0.01,
    time: 0,
  }

  expect comma.ink(vec2(-0.45, 2.9), lens) == 1
  expect comma.ink(vec2(0.45, 2.9), lens) == 0 and comma.ink(vec2(0, -3), lens) == 0
  expect Body { ..comma, outline: Outline { dot: 1 } }.ink(vec2(0, -3), lens) == 1
}
