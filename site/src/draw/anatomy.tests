// Helpers for the tests that touch what's drawn.

// Its pixels are finer than the closest zoom's.
pub const close_up = Lens {
  area: shading.Camera2d { top_left: Vec2.zero(), size: vec2(1, 1) },
  pixel_size: 0.001,
  time: 0,
}

// How much ink this body puts on a point of the table, by way of its quad as a shader would.
pub fn ink_on(body: Body, point: Vec2) -> F32 {
  (quad, upright) = (body.quad(close_up), Body { ..body, at: Vec2.zero(), facing: vec2(0, -1) })
  offset = point - quad.center
  sides = vec2(quad.across.length_squared(), quad.down.length_squared())
  uv = vec2(offset.dot(quad.across), offset.dot(quad.down)) / sides / 2 + 0.5
  upright.ink(batch.point_in(upright.quad(close_up), uv), close_up)
}

// Points of the table that are all over this body's ink.
pub fn inked_points(body: Body) -> List<Vec2> {
  List
    .filled_by(7 * 16, k => (vec2(F32(k % 7), F32(k / 7)) + 0.5) / vec2(7, 16))
    .map(uv => batch.point_in(body.quad(close_up), uv))
    .filter(point => ink_on(body, point) == 1)
}
