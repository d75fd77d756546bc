// The rest of breakfast, seen from above. These are the art's shapes, given a little relief.
import gpu
import graphics { RenderPass }
import shading { Quad, Rgba, Vec2, black, noise, smoothstep, vec2 }
import ../art/figure { Figure, moved, repeated }
import ../art/shapes { Paint, Shape, arc, block, disc, limb, oval }
import ../life/cup { saucer }
import ./lens { Lens }

pub const away_from_window = vec2(0.75, 0.66)

// `height` sets the length of its shadow, and `crumb` is how rough it is.
pub data Piece { shape: Shape, height: F32, crumb: F32 }

pub fn lay_table() -> List<Piece> {
  dish(saucer, 25)
    + pieces(spoon(), saucer, 0.8)
    + dish(vec2(-240, -78), 41)
    + toast(vec2(-240, -78))
    + dish(vec2(250, -92), 34, :slate)
    + egg(vec2(250, -92))
    + pieces(pencil(), vec2(-232, 30), 1.2)
    + pieces(spectacles(), vec2(-244, 112), 1.6)
}

pub fn pieces(figure: Figure, at: Vec2, height: F32, crumb: F32 = 0) -> List<Piece> {
  moved(figure, 1, at.x, at.y).map(shape => Piece { shape, height, crumb })
}

fn dish(at: Vec2, radius: F32, glaze: Paint = :white) -> List<Piece> {
  bands: Figure = [
    arc(:navy, 0, 0, radius - 2.6, 0.8, 0, 360),
    arc(:blue, 0, 0, radius - 4.8, 0.25, 0, 360),
    arc(:silver, 0, 0, radius * 0.68, 0.4, 0, 360),
  ]
  pieces([disc(glaze, 0, 0, radius)], at, 2.6) + pieces(bands, at, 0)
}

fn spoon() -> Figure {
  [limb(:silver, 20, -4, 0.8, 13, 32, 1.8), oval(:silver, 21, -9, 4, 6.4, 11)]
}

fn toast(at: Vec2) -> List<Piece> {
  crust: Figure = [limb(:brown, -13, -13, 11, 13, -13, 11), block(:brown, -21, -12, 21, 23)]
  bread: Figure = [
    limb(:tan, -13, -13, 9, 13, -13, 9), block(:tan, -19, -12, 19, 21),
    oval(:gold, 0, 0, 14, 12, 30),
  ]
  crumbs = repeated([disc(:tan, 26, 9, 0.7), disc(:brown, 24, 15, 0.5)], 3, 1.6, -8)
  pieces(crust + crumbs, at, 1.6, 0.3)
    + pieces(bread, at, 0, 0.5)
    + pieces([block(:lemon, -6, -5, 5, 4)], at, 1)
}

fn egg(at: Vec2) -> List<Piece> {
  pieces([oval(:tan, -1, 1, 21, 18, 25)], at, 0.6, 0.5)
    + pieces([oval(:white, -1, 1, 20, 17.4, 32)], at, 0.8)
    + pieces([disc(:gold, -4, -1, 7.5)], at, 1.6)
    + pieces([oval(:cream, -7, -4, 2, 1, -45)], at, 0)
}

fn pencil() -> Figure {
  [
    limb(:red, 11.4, -38, 0.2, 10.2, -34, 0.9),
    limb(:tan, 10.2, -34, 0.9, 8.4, -28, 2),
    limb(:red, 8.1, -27, 2.1, -10.5, 35, 2.1),
  ]
}

fn spectacles() -> Figure {
  [
    limb(:brown, -13, -22, 0.7, 3, 26, 0.9),
    arc(:ink, -4, -12, 9.5, 0.9, 0, 360),
    arc(:ink, 4, 12, 9.5, 0.9, 0, 360),
    arc(:ink, 0, 0, 3.2, 0.8, 100, 225),
  ]
}

pub fn draw(edit pass: RenderPass, lens: Lens, things: gpu.Buffer<Piece>) {
  pass.draw_quads(
    things,
    :premultiplied,
    piece => piece.quad(),
    (pixel, piece) => piece.color_at(pixel.position_2d(), lens),
  )
}

fn Piece.quad(self) -> Quad {
  bounds = @shape.bounds()
  Quad.rectangle(
    bounds.center() + away_from_window * (@height / 2),
    bounds.size() + (@height * 2.5 + 2),
    0,
  )
}

// An edge that faces the window is bright, and one that faces away is dark.
fn Piece.color_at(self, at: Vec2, lens: Lens) -> Rgba {
  distance = @shape.distance(at)
  sunward = @shape.distance(at - away_from_window * @height)
  shadow = smoothstep(0.6, -0.6, sunward / (@height + 0.01)) * min(@height, 0.5)
  relief = (sunward - distance) / (@height + 0.01) * smoothstep(-2, 0, distance)
  color = @shape.color * (0.92 + relief * 0.25 + (noise(at.rotate(vec2(0.7, 0.5))) - 0.5) * @crumb)
  black.with_alpha(shadow).mix(color.opaque(), lens.coverage(distance))
}
