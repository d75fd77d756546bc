// What's drawn for the viewer's benefit: the proofreader's ring, and the trail that leads to it.
import gpu
import graphics { RenderPass }
import math { tau }
import shading {
  Quad, Rgb, Rgba, Vec2, abs, exp, fract, saturate, sin, smoothstep, srgb, vec2, white,
}
import ../geometry { line_distance }
import ../life/trail { pieces_per_leg }
import ./anatomy { Body }
import ./lens { Lens }

const red_pencil = srgb(0xe0242c)
const amber = srgb(0xff9a10)
const candlelight = srgb(0xfff7cf)
const dusk = srgb(0xa4aad0)
const seconds_to_light: F32 = 1.2

// `age` is how many generations back it is.
data Thread { from: Vec2, to: Vec2, age: F32 }

// A loop in red pencil, which doesn't quite meet itself.
pub fn draw_rings(edit pass: RenderPass, lens: Lens, centers: [Vec2], radius: F32) {
  pass.draw_quads(
    gpu.Buffer.of(centers),
    :alpha,
    center => Quad.square(center, radius * 1.6),
    (pixel, center) => {
      offset = (pixel.position_2d() - center) * vec2(0.9, 1)
      turn = fract(offset.y.atan2(offset.x + 1e-6) / tau + 0.15)
      from_line = abs(offset.length() - radius * (0.9 + turn * 0.22))
      red_pencil.with_alpha(
        lens.coverage(from_line - max(radius * 0.07, lens.pixel_size * 0.7)) * 0.95
      )
    },
  )
}

// How much of the room's light is left while a trail has been lit for this long.
pub fn house_lights(seconds_lit: F32) -> Rgb {
  white.mix(dusk, smoothstep(0, 0.4, seconds_lit) - smoothstep(5, 9, seconds_lit) * 0.45)
}

// The light runs from the first point to the last, and leaves a ghost of each ancestor on its way.
pub fn draw_trail(edit pass: RenderPass, lens: Lens, points: [Vec2], seconds_lit: F32) {
  reached = seconds_lit / seconds_to_light * F32(points.size)
  width = (lens.area.size.x + lens.area.size.y) / 1300
  lit = gpu.Buffer.of(threads(points).filter(thread => thread.age < reached))
  pass.draw_quads(
    lit,
    :max,
    thread => Quad.stroke(thread.from, thread.to, width * 8),
    (pixel, thread) => {
      thread.glow(line_distance(pixel.position_2d(), thread.from, thread.to) / width, lens.time)
    },
  )

  ghosts = gpu.Buffer.of(points[1..reached.to_int_clamped(1, points.size)])
  for (color, radius) in [(red_pencil, width * 3.9), (candlelight, width * 2.8)] {
    anatomy.draw(edit pass, lens, ghosts, at => Body { at, facing: vec2(0, -1), radius, color })
  }
}

fn threads(points: [Vec2]) -> List<Thread> {
  curve = trail.curve_through(points)
  List.filled_by(curve.size - 1, k => Thread {
    from: curve[k],
    to: curve[k + 1],
    age: F32(k) / pieces_per_leg,
  })
}

fn Thread.glow(self, distance: F32, time: F32) -> Rgba {
  pulse = 0.85 + sin(@age * 3 - time * 5) * 0.15
  (amber * exp(-distance * distance / 30) * pulse * 1.2).mix(candlelight, saturate(1.5 - distance))
    .opaque()
}

// A pool of light, which shows the mark that was touched.
pub fn draw_spotlight(edit pass: RenderPass, center: Vec2, radius: F32) {
  pass.draw_quads(
    gpu.Buffer.of([center]),
    :alpha,
    at => Quad.square(at, radius),
    (pixel, at) => {
      distance = (pixel.position_2d() - at).length() / radius
      candlelight.mix(amber, smoothstep(0.55, 0.85, distance))
        .with_alpha(smoothstep(1, 0.7, distance))
    },
  )
}
