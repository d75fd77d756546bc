// A story as it's printed: the headline, the photograph and its caption.
import graphics { RenderPass, Texture }
import ../print/display
import ../print/edition { Sheet }
import ../print/layout { Layout, Placement }
import ../rules/headline { Headline, Scene }
import ../rules/story { Story }
import ./lens { Lens }
import ./lettering { Forme, Sort }
import ./photograph { Exposure, Plate }

pub type Feature {
  layout: Layout,
  placement: Placement,
  headline: Headline,
  banner: Forme,
  plate: Plate,
  caption: Forme,
}
  // The type that's kept on the GPU is never left over from an earlier headline or scene.
  claim identical(@banner.sent, set_banner(@layout, @placement, @headline))
  claim identical(@caption.sent, set_caption(@layout, @placement, @plate.scene))

pub spec fn Feature.shows(self, story: Story) -> Bool {
  @headline == story.headline and @plate.scene == story.pictured
}

pub fn Feature.new(sheet: Sheet, story: Story) -> Feature {
  claim result.shows(story)

  Feature {
    layout: sheet.layout,
    placement: sheet.placement,
    headline: story.headline,
    banner: Forme(set_banner(sheet.layout, sheet.placement, story.headline)),
    plate: Plate(story.pictured),
    caption: Forme(set_caption(sheet.layout, sheet.placement, story.pictured)),
  }
}

pub fn Feature.catch_up(edit self, story: Story) {
  claim @shows(story)

  if @headline != story.headline {
    @headline = story.headline
    @banner = Forme(set_banner(@layout, @placement, story.headline))
  }

  if @plate.scene != story.pictured {
    @plate = Plate(story.pictured)
    @caption = Forme(set_caption(@layout, @placement, story.pictured))
  }
}

fn set_banner(page: Layout, placement: Placement, headline: Headline) -> List<Sort> {
  lettering.place(display.headline_letters(page, headline), placement)
}

fn set_caption(page: Layout, placement: Placement, scene: Scene) -> List<Sort> {
  lettering.place(display.caption_letters(page, scene), placement)
}

// The caption fades while the photograph swarms, and comes back with the new scene.
pub fn Feature.draw(self, edit pass: RenderPass, lens: Lens, atlas: Texture, exposure: Exposure) {
  lettering.draw(edit pass, lens, atlas, @banner.sorts, 1)
  lettering.draw(edit pass, lens, atlas, @caption.sorts, 1 - exposure.swarm)
  @plate.draw(edit pass, lens, exposure)
}
