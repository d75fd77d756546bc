// The pin that a held story wears.
import gpu
import graphics { RenderPass }
import ../art/figure { Figure }
import ../art/shapes { disc, limb, oval }
import ../life/holding
import ../life/outbreak { Outbreak }
import ../print/edition { sheet_count }
import ./breakfast { Piece, pieces }
import ./lens { Lens }

// It leans to the left, with its point in the paper.
fn pushpin() -> Figure {
  [
    limb(:slate, 2.5, 2.5, 0.15, 0.5, 0.5, 0.35),
    oval(:red, 0.4, 0.4, 2.5, 1.2, -45),
    limb(:red, 0.2, 0.2, 1.1, -1.6, -1.6, 0.9),
    oval(:red, -1.8, -1.8, 2, 1.2, -45),
    disc(:pink, -2.4, -1.6, 0.4),
  ]
}

pub fn draw(edit pass: RenderPass, lens: Lens, outbreak: Outbreak) {
  var all = List<Piece>()
  for sheet in 0..sheet_count {
    if holding.is_held(outbreak, sheet) {
      all.append(pieces(pushpin(), holding.pin_place(outbreak, sheet), 0.5))
    }
  }

  if not all.is_empty() { breakfast.draw(edit pass, lens, gpu.Buffer.of(all)) }
}

test "all of a pin is within its radius" {
  for turn in 0..72 {
    expect figure.distance(pushpin(), shapes.toward(F32(turn * 5)) * holding.pin_radius) > 0
  }
}
