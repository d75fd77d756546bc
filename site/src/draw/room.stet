// The oak table, and the light that falls on it from the kitchen window.
import graphics { Frame, RenderPass, Texture }
import shading {
  Rgb, Vec2, abs, floor, fract, noise, rgb, sin, smoothstep, srgb, transparent, vec2,
}
import ./lens { Lens }

const pale_oak = srgb(0xc08a50)
const dark_oak = srgb(0x86532b)
const plank_width: F32 = 68

const sunrise_seconds: F32 = 100

pub fn draw_table(edit pass: RenderPass, lens: Lens) {
  pass.fill(pixel => wood(pixel.position_2d(), lens))
}

// The light on each part of the window. It's soft, so a small picture of it is enough.
pub fn render_light(edit frame: Frame, lens: Lens) -> Texture {
  frame.render_to_texture(192, 128, transparent, (edit pass) => {
    pass.camera = lens.area
    pass.fill(pixel => {
      vignette = 1 - (pixel.uv - 0.5).length_squared() * 0.36
      daylight(pixel.position_2d(), lens.time) * vignette
    })
  })
}

fn wood(at: Vec2, lens: Lens) -> Rgb {
  plank = floor(at.y / plank_width + 0.3)
  along = at.x + plank * 371
  rings = noise(vec2(along * 0.006, at.y * 0.05)) * 9 + at.y * 0.16
  pores = noise(vec2(along * 0.12, at.y * 1.7)) * smoothstep(1.4, 0.3, lens.pixel_size)
  figure = abs(fract(rings) - 0.5) * 0.55 + pores * 0.3 + fract(plank * 0.618) * 0.35
  from_joint = (0.5 - abs(fract(at.y / plank_width + 0.3) - 0.5)) * plank_width
  pale_oak.mix(dark_oak, figure) * (0.35 + 0.65 * smoothstep(0.1, 0.7, from_joint))
}

// The shade turns from violet to white as the sun rises, and the sunlight from rose to gold.
fn daylight(at: Vec2, time: F32) -> Rgb {
  day = smoothstep(0, sunrise_seconds, time)
  shade = rgb(0.68, 0.63, 0.73).mix(rgb(0.79, 0.8, 0.86), day)
  sun = rgb(1, 0.86, 0.78).mix(rgb(1, 0.99, 0.95), day)
  shade.mix(sun, through_window(at + vec2(1 - day, 0.3) * 70, time))
}

// The window's bars throw slanting shadows, and a tree outside it stirs.
fn through_window(at: Vec2, time: F32) -> F32 {
  pane = vec2(at.x - at.y * 0.55 + 92, at.y + at.x * 0.16 - 28) / vec2(176, 150)
  from_bar = (pane + 0.5).map(fract) - 0.5
  bars = smoothstep(0.01, 0.06, abs(from_bar.x)) * smoothstep(0.01, 0.06, abs(from_bar.y))
  sway = vec2(sin(time * 0.5), sin(time * 0.37)) * 0.14
  leaves = noise(at * 0.022 + sway) * 0.6 + noise(at.rotate(vec2(0.05, 0.035)) - sway * 2) * 0.4
  bars * smoothstep(0.8, 0.55, leaves + at.length() * 0.0005)
}
