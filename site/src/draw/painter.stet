// Draws the world, from the table upward. All that's kept on the GPU is here, and can be made again
// from the world if the browser takes the GPU away.
import browser
import gpu
import graphics { Frame, RenderPass, Texture }
import shading { black }
import ../print/display
import ../print/edition { Edition, Sheet }
import ../rules/story { Story }
import ../world { World }
import ./lens { Lens }
import ./lettering { Sort }
import ./paper { Piles }
import ./photograph { Exposure, Plate }
import ./room

pub type Painter {
  atlas: Texture,
  piles: Piles,
  standing_type: gpu.Buffer<Sort>,

  plates: List<Plate>,
}

pub fn Painter.new(world: World) -> Painter {
  edition = world.edition
  standing_type = edition.sheets.flat_map(
    sheet => lettering.place(
      sheet.print.letters + display.nameplate(sheet, edition.seed),
      sheet.placement,
    )
  )
  Painter {
    atlas: lettering.make_atlas(),
    piles: Piles(edition),
    standing_type: gpu.Buffer.of(standing_type),
    plates: world.stories.map(story => Plate(story.pictured)),
  }
}

pub fn Painter.draw(edit self, world: World, canvas: HTMLCanvasElement) {
  for index, story in world.stories {
    if @plates[index].scene != story.pictured { @plates[index] = Plate(story.pictured) }
  }

  var frame = Frame.new(canvas)
  area = world.camera.area()
  lens = Lens { area, pixel_size: area.size.y / F32(frame.height), time: world.time() }
  light = room.render_light(edit frame, lens)
  frame.render_to_screen(black, (edit pass) => {
    pass.camera = area
    room.draw_table(edit pass, lens)
    @piles.draw(edit pass, lens)
    lettering.draw(edit pass, lens, @atlas, @standing_type, 1)
    for index, sheet in world.edition.sheets {
      story = world.stories[index]
      @draw_headline(edit pass, lens, sheet, story)
      exposure = Exposure {
        placement: sheet.photo(),
        swarm: story.swarm(),
        swarm_ahead: story.swarm_ahead(),
        hatched: 1,
      }

      @plates[index].draw(edit pass, lens, exposure)
    }

    pass.fill_with_alpha(:multiply, pixel => light.sample(pixel.uv))
  })
}

// The caption fades while the photograph swarms, and comes back with the new scene.
fn Painter.draw_headline(self, edit pass: RenderPass, lens: Lens, sheet: Sheet, story: Story) {
  headline =
    lettering.place(display.headline_letters(sheet.layout, story.headline), sheet.placement)
  caption = lettering.place(display.caption_letters(sheet.layout, story.pictured), sheet.placement)
  lettering.draw(edit pass, lens, @atlas, gpu.Buffer.of(headline), 1)
  lettering.draw(edit pass, lens, @atlas, gpu.Buffer.of(caption), 1 - story.swarm())
}
