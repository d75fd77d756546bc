// Helpers for the tests that look at the page. Its GPU is drawn in software, which is slow, so they
// draw only the frames that they look at.
import math
import shading { Vec2, vec2 }
import test_tabs { BoundingBox, BrowserTab, TestColor, css, open_blank_tab, wait }
import ../../camera { Camera, Clearing, Shot, Viewport }
import ../../life/holding
import ../../life/lodging
import ../../life/outbreak { Outbreak }
import ../../life/swimmer { Berth }
import ../../print/edition { Edition, page_three }
import ../../rules/headline { Gap }
import ../../tour

// This is just wide enough for the help to fit beside the opening story, which stays in the middle.
pub const canvas_size = vec2(980, 452)

// A table that has just been opened is this far into its morning.
const opening_time = 400ms

pub fn open_table(
  address: Str = "/",
  width: Int = 980,
  height: Int = 500,
  has_touch_screen: Bool = false,
  has_reduced_motion: Bool = false,
) -> BrowserTab {
  tab = open_blank_tab()
  if has_touch_screen { tab.add_touch_screen() }
  if has_reduced_motion { tab.set_reduced_motion(true) }
  tab.add_gpu()
  tab.resize(width, height)
  tab.set_gpu_drawing(false)
  tab.set_frame_rate(5)
  tab.visit(address)
  wait(opening_time)
  tab
}

// For a table that has just been opened. Waits until this long after its dawn.
pub fn wait_from_dawn(time: Duration) { wait(time - opening_time) }

pub fn size_of_canvas(tab: BrowserTab) -> Vec2 {
  box = tab.bounding_box(css("canvas"))
  vec2(F32(box.width), F32(box.height))
}

pub fn is_inside(part: BoundingBox, whole: BoundingBox) -> Bool {
  whole.x <= part.x
    and part.x + part.width <= whole.x + whole.width
    and whole.y <= part.y
    and part.y + part.height <= whole.y + whole.height
}

// Lets time pass, and draws the last frame of it.
pub fn look_after(tab: BrowserTab, time: Duration) {
  wait(time - 200ms)
  tab.set_gpu_drawing(true)
  wait(200ms)
  tab.set_gpu_drawing(false)
}

// The same, but until this long after the dawn of a table that has just been opened.
pub fn look_from_dawn(tab: BrowserTab, time: Duration) { look_after(tab, time - opening_time) }

pub fn in_shot(shot: Shot, point: Vec2) -> Vec2 { Camera(shot, canvas_size).to_window(point) }

pub fn first_view(model: Outbreak) -> Camera {
  Camera(tour.story_shot(model.edition.sheets[page_three]), canvas_size)
}

pub fn opening_view(tab: BrowserTab, model: Outbreak) -> Camera {
  box = tab.bounding_box(css(".story-clearing"))
  low = vec2(F32(box.x), F32(box.y))
  clearing = Clearing { low, high: low + vec2(F32(box.width), F32(box.height)) }
  tour.opening(model, Viewport { ..Viewport(size_of_canvas(tab)), story_clearing: clearing })
}

// Where a place on the table is on the first screen.
pub fn on_screen(point: Vec2) -> Vec2 { first_view(Outbreak(1)).to_window(point) }

pub fn gap_on_screen(gap: Gap) -> Vec2 {
  on_screen(lodging.place_of(Outbreak(1), Berth { sheet: page_three, gap }))
}

pub fn on_page_three(x: F32, y: F32) -> Vec2 {
  on_screen(Edition(1).sheets[page_three].placement.to_table(vec2(x, y)))
}

// The wood to the right of page three.
pub fn bare_table() -> Vec2 { on_page_three(129, 40) }

// In page three's right margin, beside the photograph.
pub fn bare_paper() -> Vec2 { on_page_three(116, 40) }

// Lower in that margin, where a mark can be dropped without joining the headline.
pub fn drop_spot() -> Vec2 { on_page_three(116, 50) }

// The corners on the table of page three's headline, photograph and caption.
pub fn story_corners(edition: Edition) -> List<Vec2> {
  [vec2(7, 13), vec2(113, 13), vec2(7, 88.5), vec2(113, 88.5)].map(
    at => edition.sheets[page_three].placement.to_table(at)
  )
}

pub fn in_photo(x: F32, y: F32) -> Vec2 {
  on_screen(Edition(1).sheets[page_three].photo().to_table(vec2(x, y)))
}

pub fn color_at(tab: BrowserTab, at: Vec2) -> TestColor {
  tab.color_at(css("canvas"), F64(at.x), F64(at.y))
}

pub fn colors_along(tab: BrowserTab, from: Vec2, to: Vec2, count: Size = 12) -> List<TestColor> {
  List.filled_by(count, k => color_at(tab, from.mix(to, F32(k) / F32(count - 1))))
}

pub fn colors_around(tab: BrowserTab, center: Vec2, radius: F32) -> List<TestColor> {
  List.filled_by(
    40,
    k => color_at(tab, center + shading.direction(F32(k) * math.tau / 40) * radius),
  )
}

// A short row of pixels, since any one of them may fall between a photograph's dots.
pub fn colors_near(tab: BrowserTab, at: Vec2) -> List<TestColor> {
  colors_along(tab, at - vec2(2, 1), at + vec2(2, 1), 5)
}

pub fn point_at(tab: BrowserTab, at: Vec2) { tab.point_at(css("canvas"), F64(at.x), F64(at.y)) }

pub fn touch(tab: BrowserTab, at: Vec2) {
  point_at(tab, at)
  tab.pointer_down()
  tab.pointer_up()
}

pub fn drag(tab: BrowserTab, from: Vec2, to: Vec2) {
  point_at(tab, from)
  tab.pointer_down()
  point_at(tab, to)
  tab.pointer_up()
}

// Presses arrow keys until a place is about in the middle. Each moves a tenth of the window.
pub fn steer_to(tab: BrowserTab, edit camera: Camera, place: Vec2) {
  step = camera.shot().size / 10
  presses = ((place - camera.center) / step).map(count => count.round())
  for (count, back, forth) in [(presses.x, "left", "right"), (presses.y, "up", "down")] {
    for _ in 0..count.abs().to_int_clamped(0, 99) {
      tab.press(if count < 0 { back } else { forth })
    }
  }

  camera.center += presses * step
}

// The number in the bar's count.
pub fn commas_in(census: Str) -> Int {
  if census == "One comma too many" { return 1 }
  figure = census.strip_suffix(" commas too many") else panic("that's no count")
  figure.replace(",", "").to_int() else panic("that's no number")
}

pub fn is_ink(color: TestColor) -> Bool { max(color.r, max(color.g, color.b)) < 110 }
pub fn is_paper(color: TestColor) -> Bool { min(color.r, min(color.g, color.b)) > 165 }

pub fn is_wood(color: TestColor) -> Bool {
  color.r > color.g + 20 and color.g > color.b + 20 and color.b < 100
}

pub fn is_orange(color: TestColor) -> Bool { color.r > 160 and 70 < color.g < 140 and color.b < 80 }
pub fn is_blue(color: TestColor) -> Bool { color.b > color.r + 40 }
pub fn is_red(color: TestColor) -> Bool { color.r > color.g + 80 and color.r > color.b + 70 }

pub fn is_yellow(color: TestColor) -> Bool { min(color.r, color.g) > color.b + 80 }

// Bare paper, even in the shade of the window.
pub fn is_pale(color: TestColor) -> Bool { min(color.r, min(color.g, color.b)) > 140 }

// On seed 1.
pub fn shows_pin(tab: BrowserTab, camera: Camera) -> Bool {
  is_red(color_at(tab, camera.to_window(holding.pin_place(Outbreak(1), page_three))))
}
