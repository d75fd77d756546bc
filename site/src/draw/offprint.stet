// Prints a settled photograph for the scrapbook. It has the same dots as the one on the table, but
// they're drawn with a pen, so it stays as it is with no GPU.
import browser
import math { tau }
import shading { Camera2d, Rgb, Vec2 }
import ../print/edition { newsprint }
import ../print/layout { photo_size }
import ../rules/headline { Scene }
import ./anatomy { Body }
import ./lens { Lens }
import ./photograph

// Beyond this, a photograph's commas are sharp enough.
const most_pixels_across = 900.0

// The table's inks are dimmed a little, which would look like twice as much in sRGB.
const brightening: F32 = 1.07

// The morning gets a chance to go on after this many.
const dots_at_a_time = 1440

pub fn print(canvas: HTMLCanvasElement, scene: Scene, is_hatched: Bool) {
  across = (F64(canvas.client_width) * window.device_pixel_ratio).clamp(1, most_pixels_across)
  scale = across / F64(photo_size.x)
  canvas.width = across.round().to_int_clamped(1, 9999)
  canvas.height = (scale * F64(photo_size.y)).round().to_int_clamped(1, 9999)

  // This keeps the canvas off the GPU, which is slow at so many small paths.
  pen = canvas.get_context("2d", will_read_frequently: true) else return
  pen.fill_style = css_color(newsprint.to_srgb())
  pen.fill_rect(0, 0, canvas.width, canvas.height)
  pen.scale(scale, scale)

  area = Camera2d { top_left: Vec2.zero(), size: photo_size }
  lens = Lens { area, pixel_size: F32(1 / scale), time: 0 }
  for band in photograph.settled_dots(scene, is_hatched, lens).chunks(dots_at_a_time) {
    await sleep(1ms)
    for body in band { stamp(pen, body) }
  }
}

// The head, and any tail, which leaves it on the right and curls left.
fn stamp(pen: CanvasRenderingContext2D, body: Body) {
  (x, y, radius) = (F64(body.at.x), F64(body.at.y), F64(body.radius))
  pen.fill_style = css_color(body.color * brightening)
  pen.begin_path()
  pen.arc(x, y, radius, 0, tau)
  if body.outline.tail > 0.5 {
    pen.quadratic_curve_to(x + radius * 1.2, y + radius * 2, x - radius * 0.6, y + radius * 3.1)
    pen.quadratic_curve_to(x + radius * 0.2, y + radius * 1.8, x - radius * 0.2, y)
  }

  pen.fill()
}

fn css_color(color: Rgb) -> Text {
  level = color * 255
  "rgb({level.r.round()} {level.g.round()} {level.b.round()})"
}
