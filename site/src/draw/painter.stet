// Draws the world, from the table upward. All that's kept on the GPU is here, and can be made again
// from the world if the browser takes the GPU away.
import browser
import gpu
import graphics { Frame, RenderPass, Texture }
import shading { black }
import ../print/display
import ../print/edition { Edition, Sheet }
import ../rules/story { Story, full_swarm }
import ../world { World }
import ./lens { Lens }
import ./lettering { Sort }
import ./paper { Piles }
import ./room

pub type Painter { atlas: Texture, piles: Piles, standing_type: gpu.Buffer<Sort> }

pub fn Painter.new(edition: Edition) -> Painter {
  standing_type = edition.sheets.flat_map(
    sheet => lettering.place(
      sheet.print.letters + display.nameplate(sheet, edition.seed),
      sheet.placement,
    )
  )
  Painter {
    atlas: lettering.make_atlas(),
    piles: Piles(edition),
    standing_type: gpu.Buffer.of(standing_type),
  }
}

pub fn Painter.draw(edit self, world: World, canvas: HTMLCanvasElement) {
  var frame = Frame.new(canvas)
  area = world.camera.area()
  lens = Lens { area, pixel_size: area.size.y / F32(frame.height), time: world.time() }
  light = room.render_light(edit frame, lens)
  frame.render_to_screen(black, (edit pass) => {
    pass.camera = area
    room.draw_table(edit pass, lens)
    @piles.draw(edit pass, lens)
    lettering.draw(edit pass, lens, @atlas, @standing_type, 1)
    for index, sheet in world.edition.sheets {
      @draw_headline(edit pass, lens, sheet, world.stories[index])
    }

    pass.fill_with_alpha(:multiply, pixel => light.sample(pixel.uv))
  })
}

// The caption fades while the photograph swarms, and comes back with the new scene.
fn Painter.draw_headline(self, edit pass: RenderPass, lens: Lens, sheet: Sheet, story: Story) {
  headline =
    lettering.place(display.headline_letters(sheet.layout, story.headline), sheet.placement)
  caption = lettering.place(display.caption_letters(sheet.layout, story.pictured), sheet.placement)
  lettering.draw(edit pass, lens, @atlas, gpu.Buffer.of(headline), 1)
  lettering.draw(
    edit pass,
    lens,
    @atlas,
    gpu.Buffer.of(caption),
    1 - F32(story.unrest) / full_swarm,
  )
}
