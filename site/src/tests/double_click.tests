// A double click only closes the book, and its second half doesn't reach what lies under it.
import shading { Vec2, vec2 }
import test_tabs { BrowserTab, css, wait }
import ../life/holding
import ../life/outbreak { Outbreak }
import ../print/display { headline_letters }
import ../print/edition { page_three }
import ../rules/headline { mayors_headline }
import ./helpers/collector { store_clipping }
import ./helpers/proofreader { Sighting }
import ./helpers/viewer { look_after, open_table, opening_view, wait_from_dawn }

with test_tabs

fn middle_of(tab: BrowserTab, target: Str) -> Vec2 {
  box = tab.bounding_box(target)
  vec2(F32(box.x + box.width / 2), F32(box.y + box.height / 2))
}

// On whatever is at that place in the window.
fn press_at(tab: BrowserTab, at: Vec2, is_by_touch: Bool, held_for: Duration = 0s) {
  target = if tab.is_visible(css(".book")) { css(".book") } else { css("main") }
  corner = tab.bounding_box(target)
  (x, y) = (F64(at.x) - corner.x, F64(at.y) - corner.y)
  if is_by_touch {
    tab.finger_down(target, x, y)
  } else {
    tab.point_at(target, x, y)
    tab.pointer_down()
  }

  wait(held_for)
  if is_by_touch { tab.finger_up() } else { tab.pointer_up() }
}

// Opens the book, and scrolls to its one clipping's button.
fn open_at_button(tab: BrowserTab) -> Vec2 {
  tab.click("Scrapbook")
  tab.focus("Put it back")
  middle_of(tab, "Put it back")
}

test "a double click on Put it back brings the camera to page three, and the table then works as usual" {
  set_time_limit(600s)
  (width, is_by_touch) = each((800, false), (320, true))
  (tab, model) = (open_table("/?seed=42", width, 600, is_by_touch), Outbreak(42))
  mayor = mayors_headline(none, :comma)
  store_clipping(tab, mayor)
  wait_from_dawn(28s)
  tab.click(if is_by_touch { "Latest story" } else { css(".latest") })
  wait(2s)
  button = open_at_button(tab)
  press_at(tab, button, is_by_touch)
  wait(150ms)
  press_at(tab, button, is_by_touch)

  look_after(tab, 3s)
  (camera, sheet) = (opening_view(tab, model), model.edition.sheets[page_three])
  seen = Sighting { tab, camera, sheet }
  pin = camera.to_window(holding.pin_place(model, page_three))
  expect not tab.is_visible("Show its whole trail") and viewer.is_red(viewer.color_at(tab, pin))
  expect seen.legibility(headline_letters(sheet.layout, mayor)) > 90
  expect seen.likeness(mayor.scene()) > 70

  press_at(tab, camera.to_window(sheet.photo().to_table(vec2(50, 25))), is_by_touch)
  wait(200ms)
  expect tab.is_visible("Show its whole trail")

  // A drag from the pin, a second after a single click, moves the view.
  press_at(tab, open_at_button(tab), is_by_touch)
  wait(1s)
  tab.press_in(css("canvas"), "escape")
  viewer.drag(tab, pin, pin + vec2(-30, 20))
  look_after(tab, 400ms)
  expect viewer.is_red(viewer.color_at(tab, pin + vec2(-30, 20)))
}

// With the help open and the tour on. A press on the table or on a button would end one of those.
fn open_book(tab: BrowserTab) {
  for button in ["Tour", "Help"].map(name => css("footer [aria-label={name}]")) {
    if tab.attribute(button, "aria-pressed") != "true" { tab.press_in(button, "enter") }
  }

  wait(600ms)
  tab.press_in("Scrapbook", "enter")
}

// What a press on whatever lies under the book could change.
fn state_of(tab: BrowserTab) -> List<Text> {
  wait(200ms)
  tab.texts(css(".notice h2, .book h2")) + ["Tour", "Help", "Scrapbook"].map(name => {
    button = css("footer [aria-label={name}]")
    "{tab.attribute(button, "aria-pressed") else ""} {tab.is_focused(button)}"
  })
}

test "however a press closes the book, a second there does nothing, and any other press works" {
  set_time_limit(1200s)
  is_by_touch = each(false, true)
  tab = open_table("/", 1280, 800, is_by_touch)
  store_clipping(tab, mayors_headline(none, :comma))

  // By now, the help has put itself away for the only time.
  wait(25s)

  // Beside the book are the table, the bar and the zoom buttons.
  beside = [
    vec2(40, 400),
    middle_of(tab, css("footer [aria-label=Help]")),
    middle_of(tab, "Show all"),
  ]
  open_book(tab)
  inside = ["Close the scrapbook", "Edition 1", "Put it back"].map(name => middle_of(tab, name))
  tab.press("escape")
  for spot in beside + inside {
    open_book(tab)
    press_at(tab, spot, is_by_touch)
    after_one = state_of(tab)
    expect not after_one.has("Scrapbook")

    // The pause before the second press, how far off it is, and how long it's held.
    for (pause, offset, held_for, is_ignored) in [
      (20ms, vec2(0, 0), 0s, true),
      (450ms, vec2(-5, 4), 200ms, true),
      (550ms, vec2(0, 0), 0s, false),
      (150ms, vec2(640, 400) - spot, 0s, false),
    ] {
      open_book(tab)
      press_at(tab, spot, is_by_touch)
      wait(pause)
      press_at(tab, spot + offset, is_by_touch, held_for)
      expect (state_of(tab) == after_one) == is_ignored
    }
  }

  // This click in the book doesn't close it.
  open_book(tab)
  blank = middle_of(tab, css(".wanted:first-child"))
  press_at(tab, blank, is_by_touch)
  tab.press("escape")
  press_at(tab, blank, is_by_touch)
  expect not tab.is_visible("Advice to readers")
}
