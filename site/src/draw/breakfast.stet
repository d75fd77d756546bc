// What's on the table besides the papers and the cup, seen from above.
import shading { Vec2, vec2 }
import ../art/figure { Figure, repeated }
import ../art/shapes { Paint, arc, block, disc, limb, oval }
import ../life/cup { saucer }
import ./relief { Piece, pieces }

pub fn lay_table() -> List<Piece> {
  dish(saucer, 25)
    + pieces(spoon(), saucer, 0.8)
    + dish(vec2(-240, -78), 41)
    + toast(vec2(-240, -78))
    + dish(vec2(250, -92), 34, :slate)
    + egg(vec2(250, -92))
    + pieces(pencil(), vec2(-232, 30), 1.2)
    + pieces(spectacles(), vec2(-244, 112), 1.6)
}

fn dish(at: Vec2, radius: F32, glaze: Paint = :white) -> List<Piece> {
  bands: Figure = [
    arc(:navy, 0, 0, radius - 2.6, 0.8, 0, 360),
    arc(:blue, 0, 0, radius - 4.8, 0.25, 0, 360),
    arc(:silver, 0, 0, radius * 0.68, 0.4, 0, 360),
  ]
  pieces([disc(glaze, 0, 0, radius)], at, 2.6) + pieces(bands, at, 0)
}

fn spoon() -> Figure {
  [limb(:silver, 20, -4, 0.8, 13, 32, 1.8), oval(:silver, 21, -9, 4, 6.4, 11)]
}

fn toast(at: Vec2) -> List<Piece> {
  crust: Figure = [limb(:brown, -13, -13, 11, 13, -13, 11), block(:brown, -21, -12, 21, 23)]
  bread: Figure = [
    limb(:tan, -13, -13, 9, 13, -13, 9), block(:tan, -19, -12, 19, 21),
    oval(:gold, 0, 0, 14, 12, 30),
  ]
  crumbs = repeated([disc(:tan, 26, 9, 0.7), disc(:brown, 24, 15, 0.5)], 3, 1.6, -8)
  pieces(crust + crumbs, at, 1.6, 0.3)
    + pieces(bread, at, 0, 0.5)
    + pieces([block(:lemon, -6, -5, 5, 4)], at, 1)
}

fn egg(at: Vec2) -> List<Piece> {
  pieces([oval(:tan, -1, 1, 21, 18, 25)], at, 0.6, 0.5)
    + pieces([oval(:white, -1, 1, 20, 17.4, 32)], at, 0.8)
    + pieces([disc(:gold, -4, -1, 7.5)], at, 1.6)
    + pieces([oval(:cream, -7, -4, 2, 1, -45)], at, 0)
}

fn pencil() -> Figure {
  [
    limb(:red, 11.4, -38, 0.2, 10.2, -34, 0.9),
    limb(:tan, 10.2, -34, 0.9, 8.4, -28, 2),
    limb(:red, 8.1, -27, 2.1, -10.5, 35, 2.1),
  ]
}

fn spectacles() -> Figure {
  [
    limb(:brown, -13, -22, 0.7, 3, 26, 0.9),
    arc(:ink, -4, -12, 9.5, 0.9, 0, 360),
    arc(:ink, 4, 12, 9.5, 0.9, 0, 360),
    arc(:ink, 0, 0, 3.2, 0.8, 100, 225),
  ]
}
