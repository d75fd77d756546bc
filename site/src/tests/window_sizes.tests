// The controls fit windows of every size. Larger text is tested in test/large_text.mjs.
import shading { vec2 }
import test_tabs { BrowserTab, css, wait }
import ../camera { Camera }
import ../life/morning
import ../life/outbreak { Outbreak }
import ../print/display { headline_letters }
import ../print/edition { page_three }
import ../tour
import ./helpers/plain_view { box_around, expect_apart, expect_story_in_plain_view }
import ./helpers/proofreader { Sighting }
import ./helpers/viewer {
  is_inside, look_after, look_from_dawn, open_table, opening_view, story_corners,
}

with test_tabs

fn expect_bar_to_fit(tab: BrowserTab) {
  bar = tab.bounding_box(css("footer"))
  words = tab.bounding_boxes(css(".census > *"))
  buttons = tab.bounding_boxes(css("footer button"))
  expect is_inside(bar, tab.bounding_box(css("html")))
  expect words.size == 2 and words.all(box => is_inside(box, bar) and box.height < 28)
  expect buttons.size == 7
    and buttons.all(box => is_inside(box, bar) and box.width >= 24 and box.height >= 20)
  expect not tab.overflows_horizontally(css("footer, .census, .census > *, .actions button"))
  expect_apart(words + buttons)
}

test "on a small phone at breakfast, the bar has the whole count and a button for the latest story" {
  set_time_limit(600s)
  tab = open_table(width: 320, height: 600)
  wait(120s)
  expect tab.texts(css(".census time")) == ["8:00 am"]
  expect viewer.commas_in(tab.texts(css(".census span"))[0]) >= 20_000
  expect_bar_to_fit(tab)

  model = morning.outbreak_after(120)
  (sheet, headline) =
    (model.edition.sheets[model.latest_news], model.desks[model.latest_news].story.headline)
  tab.click("Latest story")
  look_after(tab, 2s)
  seen = Sighting { tab, camera: Camera(tour.story_shot(sheet), viewer.size_of_canvas(tab)), sheet }
  expect seen.legibility(headline_letters(sheet.layout, headline)) > 90
}

test "from 320 pixels up, the bar holds the clock, the whole count and all seven buttons" {
  set_time_limit(600s)
  tab = open_table(has_touch_screen: each(false, true))
  wait(120s)

  // The layout is tightest just above each width at which it changes.
  for width in [320, 360, 390, 430, 480, 481, 560, 640, 700, 701, 800, 1160, 1161, 1280, 1920] {
    tab.resize(width, 600)
    expect_bar_to_fit(tab)
  }
}

// Checks that the canvas really has the story where the tests take it to be.
fn expect_story_drawn(tab: BrowserTab, model: Outbreak) {
  (camera, sheet) = (opening_view(tab, model), model.edition.sheets[page_three])
  letters = headline_letters(sheet.layout, model.edition.news[page_three])
  expect Sighting { tab, camera, sheet }.legibility(letters) > 90
}

test "at 800 by 600, the help leaves the bishop and the misprint in plain view" {
  set_time_limit(600s)
  tab = open_table("/?seed=13", 800, 600)
  look_from_dawn(tab, 2s)
  expect tab.is_visible("Advice to readers") and tab.is_visible("BISHOP SERENADES STAR FISH TREE")
  expect_story_in_plain_view(tab, Outbreak(13))
  expect_story_drawn(tab, Outbreak(13))
}

test "the help and a bad seed's notice leave each other and page three's story in plain view" {
  set_time_limit(600s)
  (width, height) = each((320, 600), (640, 390), (1000, 700), (1280, 800))
  tab = open_table("/?seed=abc", width, height)
  look_from_dawn(tab, 2s)
  expect tab.count(css(".notice")) == 2
  expect_story_in_plain_view(tab, Outbreak(1))
  expect_story_drawn(tab, Outbreak(1))
}

test "in any window, the help and the notice can be read in full, and so can the opening story" {
  set_time_limit(600s)
  (tab, model) = (open_table("/?seed=abc", has_touch_screen: each(false, true)), Outbreak(1))

  // The help is at its longest while the keys have the focus.
  tab.press("tab")
  expect tab.is_visible(css(".keys"))
  for width in [320, 390, 481, 600, 640, 720, 844, 1024, 1920] {
    for height in [390, 500, 501, 600, 640, 720, 844, 1200] {
      if width < 640 and height < 600 { continue }
      tab.resize(width, height)
      notices = tab.bounding_boxes(css(".notice"))
      expect notices.size == 2
      expect tab.bounding_boxes(css(".notice > *"))
        .all(line => notices.any(box => is_inside(line, box)))
      expect_story_in_plain_view(tab, model)
    }
  }

  // The view has followed the window.
  tab.resize(390, 700)
  look_after(tab, 400ms)
  expect_story_drawn(tab, model)
}

test "the news of a clipping covers no control, and none of the opening story" {
  set_time_limit(600s)
  (width, height) = each((320, 600), (640, 390))
  (is_full, news) = each((false, "Pasted in: 1 of 18"), (true, "Clipping not saved"))
  (tab, model) = (open_table("/", width, height, has_touch_screen: true), Outbreak(1))
  tab.set_storage_full(is_full)
  (camera, page) = (opening_view(tab, model), model.edition.sheets[page_three].placement)
  for (finger, place) in [(true, model.edition.misprint()), (false, page.to_table(vec2(60, 25)))] {
    (x, y) = (F64(camera.to_window(place).x), F64(camera.to_window(place).y))
    if finger { tab.finger_down(css("canvas"), x, y) } else { tab.finger_move(css("canvas"), x, y) }
  }

  tab.finger_up()
  wait(3s)
  expect tab.has_text(css(".toast"), news)
  toast = tab.bounding_box(css(".toast"))
  story = box_around(camera, story_corners(model.edition))
  expect is_inside(toast, tab.bounding_box(css("canvas"))) and not toast.overlaps(story)
  expect not tab.bounding_boxes(css(".stage button")).any(button => button.overlaps(toast))
}
