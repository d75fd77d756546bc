import shading { Vec2, vec2 }
import test_tabs { BrowserTab, css, wait }
import ./life/holding
import ./life/outbreak { Outbreak }
import ./print/display { headline_letters }
import ./print/edition { page_three }
import ./proofreader { Sighting }
import ./rules/headline { Headline, tiger_shark_tank }
import ./viewer { look_after, open_table, opening_view }

with test_tabs

const mayor = Headline { ..tiger_shark_tank, marks: [none, :comma, none] }

fn middle_of(tab: BrowserTab, target: Str) -> Vec2 {
  box = tab.bounding_box(target)
  vec2(F32(box.x + box.width / 2), F32(box.y + box.height / 2))
}

// On whatever is at that place in the window.
fn press_at(tab: BrowserTab, at: Vec2, is_by_touch: Bool, held_for: Duration = 0s) {
  target = if tab.is_visible(css(".book")) { css(".book") } else { css("main") }
  corner = tab.bounding_box(target)
  (x, y) = (F64(at.x) - corner.x, F64(at.y) - corner.y)
  if is_by_touch {
    tab.finger_down(target, x, y)
  } else {
    tab.point_at(target, x, y)
    tab.pointer_down()
  }

  wait(held_for)
  if is_by_touch { tab.finger_up() } else { tab.pointer_up() }
}

test "a double click on Put it back brings the camera to page three, and the table then works as usual" {
  set_time_limit(600s)
  (width, is_by_touch) = each((800, false), (320, true))
  (tab, model) = (open_table("/?seed=42", width, 600, is_by_touch), Outbreak(42))
  viewer.store_clipping(tab, mayor)
  wait(27600ms)
  tab.click(if is_by_touch { "Latest story" } else { css(".latest") })
  wait(2s)
  tab.click("Scrapbook")
  button = middle_of(tab, "Put it back")
  press_at(tab, button, is_by_touch)
  wait(150ms)
  press_at(tab, button, is_by_touch)

  look_after(tab, 3s)
  (camera, sheet) = (opening_view(tab, model), model.edition.sheets[page_three])
  seen = Sighting { tab, camera, sheet }
  pin = camera.to_window(holding.pin_place(model, page_three))
  expect not tab.is_visible("Show its whole trail") and viewer.is_red(viewer.color_at(tab, pin))
  expect seen.legibility(headline_letters(sheet.layout, mayor)) > 90
  expect seen.likeness(mayor.scene()) > 70

  press_at(tab, camera.to_window(sheet.photo().to_table(vec2(50, 25))), is_by_touch)
  wait(200ms)
  expect tab.is_visible("Show its whole trail")

  // A drag from the same spot, a second after a single click, moves the view.
  tab.click("Scrapbook")
  press_at(tab, button, is_by_touch)
  wait(1s)
  tab.press_in(css("canvas"), "escape")
  viewer.drag(tab, button, button + vec2(-30, 20))
  look_after(tab, 400ms)
  expect viewer.is_red(viewer.color_at(tab, pin + vec2(-30, 20)))
}
