// Draws the art's shapes as things that lie on the table, with a little relief and a shadow.
import gpu
import graphics { RenderPass }
import shading { Quad, Rgba, Vec2, black, noise, smoothstep, vec2 }
import ../art/figure { Figure, moved }
import ../art/shapes { Shape }
import ./lens { Lens }

pub const away_from_window = vec2(0.75, 0.66)

// `height` sets the length of its shadow, and `crumb` is how rough it is.
pub data Piece { shape: Shape, height: F32, crumb: F32 }

pub fn pieces(figure: Figure, at: Vec2, height: F32, crumb: F32 = 0) -> List<Piece> {
  moved(figure, 1, at.x, at.y).map(shape => Piece { shape, height, crumb })
}

pub fn draw(edit pass: RenderPass, lens: Lens, things: gpu.Buffer<Piece>) {
  pass.draw_quads(
    things,
    :premultiplied,
    piece => piece.quad(),
    (pixel, piece) => piece.color_at(pixel.position_2d(), lens),
  )
}

fn Piece.quad(self) -> Quad {
  bounds = @shape.bounds()
  Quad.rectangle(
    bounds.center() + away_from_window * (@height / 2),
    bounds.size() + (@height * 2.5 + 2),
    0,
  )
}

// An edge that faces the window is bright, and one that faces away is dark.
fn Piece.color_at(self, at: Vec2, lens: Lens) -> Rgba {
  distance = @shape.distance(at)
  sunward = @shape.distance(at - away_from_window * @height)
  shadow = smoothstep(0.6, -0.6, sunward / (@height + 0.01)) * min(@height, 0.5)
  relief = (sunward - distance) / (@height + 0.01) * smoothstep(-2, 0, distance)
  color = @shape.color * (0.92 + relief * 0.25 + (noise(at.rotate(vec2(0.7, 0.5))) - 0.5) * @crumb)
  black.with_alpha(shadow).mix(color.opaque(), lens.coverage(distance))
}
