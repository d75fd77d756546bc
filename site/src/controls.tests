// How the controls fit into windows of every size.
import test_tabs { BoundingBox, BrowserTab, css, wait }
import ./life/morning
import ./proofreader { Sighting }
import ./camera { Camera }
import ./print/display { headline_letters }
import ./tour
import ./viewer { look_after, open_table }

with test_tabs

fn is_inside(part: BoundingBox, whole: BoundingBox) -> Bool {
  whole.x <= part.x
    and part.x + part.width <= whole.x + whole.width
    and whole.y <= part.y
    and part.y + part.height <= whole.y + whole.height
}

fn expect_apart(boxes: [BoundingBox]) {
  for index, box in boxes { expect not boxes[..index].any(other => other.overlaps(box)) }
}

fn expect_bar_to_fit(tab: BrowserTab) {
  bar = tab.bounding_box(css("footer"))
  words = tab.bounding_boxes(css(".census > *"))
  buttons = tab.bounding_boxes(css("footer button"))
  expect is_inside(bar, tab.bounding_box(css("html")))
  expect words.size == 2 and words.all(box => is_inside(box, bar) and box.height < 28)
  expect buttons.size == 6
    and buttons.all(box => is_inside(box, bar) and box.width >= 24 and box.height >= 20)
  expect not tab.overflows_horizontally(css("footer, .census, .census > *, .actions button"))
  expect_apart(words + buttons)
}

test "on a small phone at breakfast, the bar has the whole count and a button for the latest story" {
  set_time_limit(600s)
  tab = open_table(width: 320, height: 600)
  wait(120s)
  expect tab.texts(css(".census time")) == ["8:00 am"]
  expect viewer.commas_in(tab.texts(css(".census span"))[0]) >= 20_000
  expect_bar_to_fit(tab)

  model = morning.outbreak_after(120)
  (sheet, headline) =
    (model.edition.sheets[model.latest_news], model.desks[model.latest_news].story.headline)
  tab.click("Latest story")
  look_after(tab, 2s)
  seen = Sighting { tab, camera: Camera(tour.story_shot(sheet), viewer.size_of_canvas(tab)), sheet }
  expect seen.legibility(headline_letters(sheet.layout, headline)) > 90
}

test "from 320 pixels up, the bar holds the clock, the whole count and all six buttons" {
  set_time_limit(600s)
  tab = open_table(has_touch_screen: each(false, true))
  wait(120s)

  // The layout is tightest just above each width at which it changes.
  for width in [320, 360, 390, 430, 480, 481, 560, 640, 700, 701, 800, 1050, 1051, 1280, 1920] {
    tab.resize(width, 600)
    expect_bar_to_fit(tab)
  }
}
