// A story as it's printed: the headline, the photograph and its caption.
import gpu
import graphics { RenderPass, Texture }
import ../print/display
import ../print/edition { Sheet }
import ../rules/headline { Headline }
import ../rules/story { Story }
import ./lens { Lens }
import ./lettering { Sort }
import ./photograph { Exposure, Plate }

pub type Feature {
  headline: Headline,
  banner: gpu.Buffer<Sort>,
  plate: Plate,
  caption: gpu.Buffer<Sort>,
}

pub fn Feature.new(sheet: Sheet, story: Story) -> Feature {
  Feature {
    headline: story.headline,
    banner: set_banner(sheet, story),
    plate: Plate(story.pictured),
    caption: set_caption(sheet, story),
  }
}

pub fn Feature.catch_up(edit self, sheet: Sheet, story: Story) {
  if @headline != story.headline {
    (@headline, @banner) = (story.headline, set_banner(sheet, story))
  }

  if @plate.scene != story.pictured {
    (@plate, @caption) = (Plate(story.pictured), set_caption(sheet, story))
  }
}

fn set_banner(sheet: Sheet, story: Story) -> gpu.Buffer<Sort> {
  gpu.Buffer.of(
    lettering.place(display.headline_letters(sheet.layout, story.headline), sheet.placement)
  )
}

fn set_caption(sheet: Sheet, story: Story) -> gpu.Buffer<Sort> {
  gpu.Buffer.of(
    lettering.place(display.caption_letters(sheet.layout, story.pictured), sheet.placement)
  )
}

// The caption fades while the photograph swarms, and comes back with the new scene.
pub fn Feature.draw(self, edit pass: RenderPass, lens: Lens, atlas: Texture, exposure: Exposure) {
  lettering.draw(edit pass, lens, atlas, @banner, 1)
  lettering.draw(edit pass, lens, atlas, @caption, 1 - exposure.swarm)
  @plate.draw(edit pass, lens, exposure)
}
