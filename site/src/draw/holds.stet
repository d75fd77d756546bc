// The pin that a held story wears, and the slips of white card that its spares wait on.
import gpu
import graphics { RenderPass }
import shading { vec2 }
import ../art/figure { Figure }
import ../art/shapes { disc, limb, oval }
import ../life/holding
import ../life/outbreak { Outbreak }
import ../print/display
import ../print/edition { Sheet }
import ../rules/headline { Headline, Mark }
import ./lens { Lens }
import ./relief { Piece, pieces }

// It leans to the left, with its point in the paper.
fn pushpin() -> Figure {
  [
    limb(:slate, 2.5, 2.5, 0.15, 0.5, 0.5, 0.35),
    oval(:red, 0.4, 0.4, 2.5, 1.2, -45),
    limb(:red, 0.2, 0.2, 1.1, -1.6, -1.6, 0.9),
    oval(:red, -1.8, -1.8, 2, 1.2, -45),
    disc(:pink, -2.4, -1.6, 0.4),
  ]
}

// Without these, the spares would read as part of the headline.
fn slips(sheet: Sheet, headline: Headline) -> Figure {
  Mark.all.map(mark => {
    x = display.spare_place(sheet.layout, headline, mark).x
    top = sheet.placement.to_table(vec2(x, sheet.layout.feature_top + 0.9))
    foot = top - sheet.placement.up() * 4.9
    limb(:white, top.x, top.y, 2.1, foot.x, foot.y, 2.1)
  })
}

pub fn draw(edit pass: RenderPass, lens: Lens, outbreak: Outbreak) {
  var all = List<Piece>()
  for index, sheet in outbreak.edition.sheets {
    if not holding.is_held(outbreak, index) { continue }
    all.append(pieces(pushpin(), holding.pin_place(outbreak, index), 0.5))
    all.append(pieces(slips(sheet, outbreak.desks[index].story.headline), vec2(0, 0), 0.2))
  }

  if not all.is_empty() { relief.draw(edit pass, lens, gpu.Buffer.of(all)) }
}
