// Draws a great many small quads. Unlike draw_quads, this makes them one mesh and not an instance
// each, and it works out each item's look at its corners and not at every pixel.
import gpu
import graphics { Fragment, RenderPass }
import shading { Quad, Rgba, Vec2, vec2 }
import ./lens { Lens }

const corners: [Vec2; 6] = [vec2(0, 0), vec2(1, 0), vec2(0, 1), vec2(0, 1), vec2(1, 0), vec2(1, 1)]

// `place` gives an item's quad, and a record of floats for `color`, which also gets the pixel's uv.
pub inline fn draw<T: Plain, V: Plain>(
  edit pass: RenderPass,
  lens: Lens,
  items: gpu.Buffer<T>,
  place: pure fn(T) -> (Quad, V),
  color: pure fn(Fragment, Vec2, V) -> Rgba,
) {
  pass.draw(
    :triangles,
    items.size * 6,
    1,
    :alpha,
    (vertex, _) => {
      (quad, look) = place(try items.items().get(u32.wrap(vertex) / 6))
      uv = corners[u32.wrap(vertex) % 6]
      (lens.area.project(point_in(quad, uv)), (uv, look))
    },
    (pixel, (uv, look), _) => color(pixel, uv, look),
  )
}

pub fn point_in(quad: Quad, uv: Vec2) -> Vec2 {
  quad.center + quad.across * (uv.x * 2 - 1) + quad.down * (uv.y * 2 - 1)
}
