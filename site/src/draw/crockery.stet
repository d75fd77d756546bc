// The cup of coffee, its steam, and the stains that it leaves.
import gpu
import graphics { RenderPass }
import shading { Quad, Rgb, Rgba, Vec2, abs, direction, exp, noise, smoothstep, srgb, vec2, white }
import ../art/figure { Figure, moved }
import ../art/shapes { arc, disc, limb }
import ../life/cup { Cup, Ring, cup_radius, handle_radius, handle_root, handle_tip, ring_radius }
import ./lens { Lens }
import ./relief { away_from_window, pieces }

const black_coffee = srgb(0x38190a)
const crema = srgb(0xc08a4a)
const stain = srgb(0xc88428)

pub fn draw_rings(edit pass: RenderPass, lens: Lens, rings: [Ring]) {
  pass.draw_quads(
    gpu.Buffer.of(rings),
    :multiply,
    ring => Quad.square(ring.at, ring_radius + 3),
    (pixel, ring) => { tint_of(ring, pixel.position_2d(), lens).opaque() },
  )
}

// Coffee dries darkest along its edges.
fn tint_of(ring: Ring, at: Vec2, lens: Lens) -> Rgb {
  half_width = 0.15 + noise(at * 0.13) * 1.2 + noise(at * 0.9) * 0.2
  distance = abs((at - ring.at).length() - ring_radius) - half_width
  depth = 0.45 + ring.wetness(lens.time) * 0.35 + exp(min(distance, 0) * 5) * 0.2
  white.mix(stain, lens.coverage(distance) * depth)
}

// The cup looks larger in the air, and its shadow slides away.
pub fn draw_cup(edit pass: RenderPass, lens: Lens, cup: Cup) {
  scale = 1 + cup.lift * 0.15
  china = moved(bowl_and_handle(), scale, 0, 0)
  bands = moved([disc(:silver, 0, 0, 12.2), arc(:navy, 0, 0, 12.6, 0.35, 0, 360)], scale, 0, 0)
  relief.draw(
    edit pass,
    lens,
    gpu.Buffer.of(pieces(china, cup.at, 4 + cup.lift * 7) + pieces(bands, cup.at, 0)),
  )

  radius = 11 * scale
  pass.draw_quads(
    gpu.Buffer.of([cup.at]),
    :premultiplied,
    at => Quad.square(at, radius * 2.6),
    (pixel, at) => {
      offset = (pixel.position_2d() - at) / radius
      coffee = coffee_at(offset, lens.time).opaque() * lens.coverage((offset.length() - 1) * radius)
      coffee.mix(white.opaque(), steam_at(offset, lens.time))
    },
  )
}

fn bowl_and_handle() -> Figure {
  [
    limb(:white, handle_root.x, handle_root.y, handle_radius, handle_tip.x, handle_tip.y, 2),
    disc(:white, 0, 0, cup_radius),
  ]
}

fn coffee_at(offset: Vec2, time: F32) -> Rgb {
  swirl = noise(offset.rotate(direction(offset.length() * 5 - time * 0.4)) * 2.5)
  foam = smoothstep(0.75, 1.3, offset.length() * 0.75 + swirl * 0.55)
  black_coffee.mix(crema, foam)
    * (1 - smoothstep(0.85, 1.1, (offset - away_from_window * 0.3).length()) * 0.55)
}

fn steam_at(offset: Vec2, time: F32) -> F32 {
  curl = noise(offset * 0.9 + vec2(0, time * 0.3)) * 2.5
  wisps = smoothstep(0.5, 0.95, noise(vec2(offset.x * 2.2 + curl, offset.y * 0.7 + time * 0.45)))
  wisps * smoothstep(1.6, 0.3, (offset - vec2(0.2, -0.95)).length()) * 0.3
}

test "the cup can be taken wherever its china is drawn, and hardly anywhere else" {
  for k in 0..60 * 60 {
    offset = vec2(F32(k % 60), F32(k / 60)) - 29.5
    outside = bowl_and_handle().map(shape => shape.distance(offset)).min() else panic("no china")
    expect if Cup().covers(cup.saucer + offset) { outside < 0.5 } else { outside > 0 }
  }
}
