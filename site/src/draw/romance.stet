// A full stop that's being courted. It swells and blushes, and hearts rise from it.
import gpu
import graphics { RenderPass }
import shading { Quad, Rgba, Vec2, abs, fract, mix, sin, smoothstep, srgb, vec2 }
import ../geometry { line_distance, share_along }
import ../life/courtship { Stop, cooling_seconds, family_beats, wooing_beats }
import ../life/outbreak { Outbreak }
import ./lens { Lens, printers_ink }

const blush = srgb(0xfbdcd8)
const crimson = srgb(0xe0204c)
const blush_radius: F32 = 3

// The blushes all go first, or one would veil a neighboring stop.
pub fn draw(edit pass: RenderPass, lens: Lens, outbreak: Outbreak) {
  blushing = gpu.Buffer.of(blushing_stops(outbreak))
  for is_blush in [true, false] {
    pass.draw_quads(
      blushing,
      :alpha,
      stop => Quad.square(stop.at, blush_radius),
      (pixel, stop) => {
        (offset, seconds) = (pixel.position_2d() - stop.at, lens.time - stop.dance_began)
        ardor = ardor_of(stop, lens.time)
        if is_blush { blush_at(offset, ardor) } else { sweetheart_at(offset, ardor, seconds, lens) }
      },
    )
  }
}

fn blushing_stops(outbreak: Outbreak) -> List<Stop> {
  outbreak.stops.flat_map(stops => stops.filter(stop => outbreak.time() < stop.blushes_until))
}

// It wanes slowly at the end of a dance, and quickly if that's cut short.
fn ardor_of(stop: Stop, time: F32) -> F32 {
  seconds = time - stop.dance_began
  waning = smoothstep(family_beats, family_beats - 1.5, seconds)
  cooling = smoothstep(0, cooling_seconds, stop.blushes_until - time)
  smoothstep(0, 1, seconds) * min(waning, cooling)
}

// The blush veils the print around the stop, which gives the dance a clear floor.
fn blush_at(offset: Vec2, ardor: F32) -> Rgba {
  blush.with_alpha(smoothstep(blush_radius, 1.9, offset.length()) * ardor * 0.9)
}

fn sweetheart_at(offset: Vec2, ardor: F32, seconds: F32, lens: Lens) -> Rgba {
  radius = 0.09 + ardor * (0.24 + sin(seconds * 7) * 0.025)
  stop = lens.coverage(offset.length() - radius)
  if stop > 0 {
    return printers_ink.mix(crimson, ardor * 0.4).with_alpha(stop)
  }

  wooing = ardor * smoothstep(wooing_beats + 1, wooing_beats, seconds)
  crimson.with_alpha(hearts_ink(offset, seconds, lens) * wooing)
}

fn hearts_ink(offset: Vec2, seconds: F32, lens: Lens) -> F32 {
  var ink: F32 = 0
  for k in 0..3 {
    rise = fract(seconds * 0.45 + F32(k) / 3)
    tip = vec2(sin(F32(k) * 2.4 + rise * 4) * rise * 0.8, -0.3 - rise * 2.1)
    size = rise * (1 - rise) * 1.7 + 0.001
    ink = max(ink, lens.coverage(heart_distance((offset - tip) / size) * size))
  }

  ink
}

fn heart_distance(from_tip: Vec2) -> F32 {
  (at, lobe) = (vec2(abs(from_tip.x), from_tip.y), vec2(0.3, -0.7))
  line_distance(at, Vec2.zero(), lobe) - mix(0.02, 0.36, share_along(at, Vec2.zero(), lobe))
}
