// Draws a photograph. Each comma takes its size and its ink from the scene's color at its home.
import gpu
import graphics { RenderPass }
import shading { Rgb, Vec2, mix, sin, smoothstep, sqrt, vec2, white }
import ../art/composition
import ../art/shapes { Shape }
import ../geometry
import ../life/halftone { Dot }
import ../life/lodging { Desk }
import ../life/outline { Outline, stroke_at }
import ../print/edition { Sheet }
import ../print/layout { Placement, photo_size }
import ../rules/headline { Scene }
import ./anatomy { Body }
import ./lens { Lens, printers_ink }

data InkedDot { dot: Dot, color: Rgb }

// A scene, broken into dots.
pub type Plate { pub readonly scene: Scene, dots: gpu.Buffer<InkedDot> }

// The state of one photograph in one frame. `swarm` and `hatched` run from 0 to 1, and
// `swarm_ahead` is what `swarm` will be in a moment. The dots that are above `hatched` have become
// commas.
pub data Exposure { placement: Placement, swarm: F32, swarm_ahead: F32, hatched: F32 }

pub fn Exposure.new(sheet: Sheet, desk: Desk) -> Exposure {
  Exposure {
    placement: sheet.photo(),
    swarm: desk.story.swarm(),
    swarm_ahead: desk.story.swarm_ahead(),
    hatched: desk.shoal.share_hatched(),
  }
}

pub fn Plate.new(scene: Scene) -> Plate {
  shapes = gpu.Buffer.of(composition.compose(scene))
  dots = gpu.Buffer.filled_by(halftone.dot_count, index => InkedDot {
    dot: Dot(index),
    color: color_under(Dot(index), shapes.items()),
  })

  Plate { scene, dots }
}

fn place_in_scene(dot: Dot) -> Vec2 { vec2(dot.home.x, 1 - dot.home.y) * photo_size }

fn color_under(dot: Dot, shapes: [Shape]) -> Rgb {
  at = place_in_scene(dot)
  var color = white
  for shape in shapes {
    color = color.mix(shape.color, geometry.coverage(shape.distance(at), 0.4))
  }

  color
}

// A photograph that lies square at the origin, worked out on the CPU. To be quick about it, each
// short run of dots only tries the shapes that are near it. The inks are mixed in sRGB, which
// is how a pen blends them.
pub fn settled_dots(scene: Scene, is_hatched: Bool, lens: Lens) -> List<Body> {
  exposure = Exposure {
    placement: Placement { origin: vec2(0, 0), across: vec2(1, 0) },
    swarm: 0,
    swarm_ahead: 0,
    hatched: if is_hatched { 1 } else { 0 },
  }

  shapes = composition.compose(scene).map(shape => (shape, shape.bounds()))
  var bodies = List<Body>()
  for first in 0..halftone.dot_count by 8 {
    middle = place_in_scene(Dot(first + 4))
    near =
      shapes.filter(((shape, box)) => box.distance(middle) < shape.swell + 4).map(pair => pair.0)
    for index in first..first + 8 {
      bodies.push(exposure.body_of(Dot(index), color_under(Dot(index), near).to_srgb(), lens))
    }
  }

  bodies
}

pub fn Plate.draw(self, edit pass: RenderPass, lens: Lens, exposure: Exposure) {
  if not lens.sees(exposure.placement.to_table(photo_size / 2), photo_size.length() / 2 + 4) {
    return
  }

  anatomy.draw(edit pass, lens, @dots, inked => exposure.body_of(inked.dot, inked.color, lens))
}

fn Exposure.body_of(self, dot: Dot, color: Rgb, lens: Lens) -> Body {
  wildness = dot.wildness(@swarm)
  life = smoothstep(0, 0.02, @hatched * 1.02 - dot.home.y)
  at = dot.place(@swarm, lens.time)
  motion = dot.place(@swarm_ahead, lens.time + 0.016) - at
  ripple = sin(lens.time * 1.3 - dot.home.x * 14 + dot.home.y * 5)

  // On white paper, a dot of this ink that covers `tone` of its cell gives the plate's color.
  tone = max(1 - min(color.r, min(color.g, color.b)), least_tone(lens))
  ink = (white - (white - color * 0.97) / (tone * 0.97 + 0.03)) * 0.88

  // All the commas look alike at the height of the swarm, which is when the plate is changed.
  disguise = smoothstep(0.55, 1, @swarm)
  Body {
    at: @placement.to_table(at),
    facing: (vec2(ripple * life * 0.16, -1) + motion * 25).normalize_or_zero()
      .rotate(@placement.across),
    radius: mix(radius_for(tone, lens), 0.15 + dot.luck.y * 0.08, disguise),
    color: ink.mix(printers_ink, max(disguise, (1 - life) * 0.3)),
    outline: Outline {
      wag: life * mix(0.25, 1, wildness),
      stroke: stroke_at(lens.time, 1.5, dot.luck.x * 0.3 + dot.home.x * 6),
      tail: life,
    },
  }
}

// From afar, tiny dark dots would beat against the screen's pixels, so larger and paler ones are
// used.
fn least_tone(lens: Lens) -> F32 { mix(0.04, 0.7, smoothstep(0.12, 0.6, lens.pixel_size)) }

// Close up, dark commas draw apart so that each can be seen. From afar, they swell until they
// touch.
fn radius_for(tone: F32, lens: Lens) -> F32 {
  sqrt(tone) * 0.29 + tone * tone * min(lens.pixel_size * 0.95 - 0.06, 0.17)
}
