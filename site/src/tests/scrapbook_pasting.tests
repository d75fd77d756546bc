// The scrapbook keeps each reading that settled while the viewer held its story.
import shading { Vec2, vec2 }
import test_tabs { BrowserTab, TestColor, css, role, wait }
import ../life/holding
import ../life/lodging
import ../life/morning
import ../life/outbreak
import ../life/spares
import ../life/swimmer { Berth }
import ../print/edition { page_three }
import ../rules/headline { Mark, mayors_headline }
import ../rules/scrapbook { all_readings }
import ./helpers/collector {
  color_in_photo, clippings_in, lift_out, make_mayors_clipping, mayors_clipping, pages_in,
  store_clipping, toasts_in,
}
import ./helpers/proofreader
import ./helpers/viewer { drag, drop_spot, gap_on_screen, open_table, wait_from_dawn }

with test_tabs

test "the empty book says how to fill it, and the morning goes on until Escape closes it" {
  set_time_limit(600s)
  tab = open_table()
  tab.press_in("Scrapbook", "enter")
  wait(30s)
  expect tab.has_text(role(:dialog, "Scrapbook"), "Set a mark in a headline, or lift one out")
  expect pages_in(tab) == [] and tab.texts(css(".census time")) == ["6:07 am"]

  tab.press("escape")
  expect not tab.is_visible(role(:dialog, "Scrapbook")) and tab.is_focused("Scrapbook")
}

test "a reading is pasted in once it settles, and outlasts a reload and a new edition" {
  set_time_limit(600s)
  tab = open_table()
  wait_from_dawn(25s)
  lift_out(tab, 0)
  wait(2s)
  expect toasts_in(tab) == []
  wait(1s)
  expect toasts_in(tab) == ["Pasted in: 1 of 18"]
  expect tab.has_text(css("[aria-live], [role=status]"), "Pasted in: 1 of 18")
  wait(5s)
  expect toasts_in(tab) == []

  for step in 0..3 {
    if step == 1 { tab.reload() }
    if step == 2 { tab.click("New edition") }
    wait(1s)
    tab.click("Scrapbook")
    expect pages_in(tab) == ["MAYOR BUYS TIGER SHARK TANK", "1 of 18"]
    expect clippings_in(tab) == [mayors_clipping] and tab.count(css(".wanted")) == 17
    expect tab.count(css(".page canvas")) == 1 and not tab.is_visible("Read all about it!")
    expect tab.texts(css(".page li"))[2..5] == [
      "Wanted MAYOR BUYS TIGER; SHARK TANK",
      "{mayors_clipping} Put it back",
      "Wanted MAYOR BUYS TIGER, SHARK, TANK",
    ]
    tab.click("Close the scrapbook")
  }

  // Its link leads back to that edition.
  tab.click("Scrapbook")
  tab.click("Edition 1")
  wait(600ms)
  expect tab.address() == "/?seed=1" and not tab.is_visible(role(:dialog, "Scrapbook"))
  expect tab.texts(css(".latest")) == ["MAYOR BUYS TIGER SHARK TANK"]
}

test "only a new reading that settles while its story is held is pasted in" {
  set_time_limit(600s)
  (tab, model) = (open_table(), outbreak.Outbreak(1))
  spare = viewer.on_screen(spares.place_of(model, page_three, :comma))
  wait_from_dawn(25s)
  lift_out(tab, 0)
  wait(600ms)
  lift_out(tab, 1)
  wait(3s)
  expect toasts_in(tab) == ["Pasted in: 1 of 18"]

  wait(10s)
  drag(tab, spare, gap_on_screen(0))
  wait(3s)
  expect toasts_in(tab) == ["Pasted in: 2 of 18"]

  wait(10s)
  lift_out(tab, 0)
  wait(3s)
  expect toasts_in(tab) == []
  drag(tab, spare, gap_on_screen(0))
  wait(3s)
  expect toasts_in(tab) == []

  wait(10s)
  drag(tab, spare, gap_on_screen(1))
  wait(200ms)
  expect tab.texts(css(".latest")) == ["MAYOR BUYS TIGER, SHARK, TANK"]
  viewer.touch(tab, viewer.on_screen(holding.pin_place(model, page_three)))
  wait(5s)
  tab.click("Scrapbook")
  expect clippings_in(tab) == [
    "MAYOR BUYS TIGER SHARK TANK The mayor now owns a tiger shark tank. Edition 1",
    "MAYOR BUYS TIGER, SHARK TANK The mayor now owns a tiger and a shark tank. Edition 1",
  ]
}

test "a reading whose page was torn out is pasted in again, with the edition where it's made now" {
  set_time_limit(600s)
  tab = open_table()
  store_clipping(tab, mayors_headline(none, :comma), 42)
  tab.click("Scrapbook")
  tab.click("Tear out MAYOR BUYS TIGER SHARK TANK")
  tab.click("Tear it out")
  expect clippings_in(tab) == []
  tab.click("Close the scrapbook")

  make_mayors_clipping(tab)
  expect toasts_in(tab) == ["Pasted in: 1 of 18"]
  tab.click("Scrapbook")
  expect clippings_in(tab) == [mayors_clipping]
}

test "a clipping's link to the edition that's on the table closes the book, and the morning goes on" {
  set_time_limit(600s)
  tab = open_table("/?seed=42")
  store_clipping(tab, mayors_headline(none, :comma), 42)
  wait_from_dawn(60s)
  expect tab.texts(css(".census time")) == ["6:45 am"]
  tab.click("Scrapbook")
  tab.click("Edition 42")
  expect not tab.is_visible(role(:dialog, "Scrapbook"))
  wait(4s)
  expect tab.texts(css(".census time")) == ["6:50 am"]
}

// A color in the photograph in one of the first page's places.
fn color_in(tab: BrowserTab, place: Int, at: Vec2) -> TestColor {
  color_in_photo(tab, css(".page li:nth-child({place + 1}) canvas"), at)
}

test "the judge's 18 readings are made from spares, by keys and pointer, and fill his page" {
  set_time_limit(2400s)
  (tab, model) = (open_table(), morning.outbreak_after(195))
  gaps = [0, 1, 2].map(gap => lodging.place_of(model, Berth { sheet: page_three, gap }))
  slips = Mark.all.map(mark => spares.place_of(model, page_three, mark))
  var view = viewer.first_view(model)
  tab.click("Tour")
  wait_from_dawn(195s)
  drag(tab, view.to_window(gaps[1]), drop_spot())
  wait(20s)

  drag(tab, view.to_window(slips[2]), view.to_window(gaps[2]))
  wait(3s)
  expect toasts_in(tab) == ["Pasted in: 2 of 18"]

  // The keys take the semicolon, and set it down in the only gap that's free.
  viewer.steer_to(tab, edit view, slips[1])
  for key in ["space", "space"] { tab.press(key) }
  wait(200ms)
  expect tab.texts(css(".latest")) == ["JUDGE SERENADES SEA; HORSE; TANK!"]
  wait(3s)
  expect toasts_in(tab) == ["Pasted in: 3 of 18"]

  story = scrapbook.story_of(model.desks[page_three].story.headline)
  readings = all_readings(story)
  var marks: [Mark?; 3] = [:semicolon, :semicolon, :exclamation]
  for wanted in readings {
    for gap in 0..3 {
      if marks[gap] == wanted.marks[gap] { continue }
      if marks[gap] is not none {
        drag(tab, view.to_window(gaps[gap]), view.to_window(gaps[2] + 30))
      }

      if wanted.marks[gap] is some(mark) {
        wait(3s)
        drag(tab, view.to_window(slips[Int(mark)]), view.to_window(gaps[gap]))
      }
    }

    marks = wanted.marks
    wait(3s)
  }

  tab.click("Scrapbook")
  wait(1s)
  expect pages_in(tab) == ["JUDGE SERENADES SEA HORSE TANK", "18 of 18"]
  expect tab.is_visible("Read all about it!") and tab.count(css(".wanted")) == 0
  expect clippings_in(tab) == readings.map(one => "{one.text()} {one.scene().caption()} Edition 1")
  expect clippings_in(tab)[11]
    == "JUDGE SERENADES SEA; HORSE TANK! The judge is playing to the sea. Elsewhere: a horse tank. The town is agog. Edition 1"

  // That one has a rule between its two panels, and a sunburst.
  expect viewer.is_ink(color_in(tab, 11, vec2(66, 40)))
  for (place, has_sunburst) in [(11, true), (2, false)] {
    sky = List.filled_by(20, k => color_in(tab, place, vec2(26 + F32(k) * 2, 49)))
    expect sky.any(viewer.is_yellow) == has_sunburst
  }

  for place in [0, 4, 8, 11, 15] {
    expect proofreader.likeness(readings[place].scene(), at => color_in(tab, place, at)) > 80
  }

  expect proofreader.likeness(readings[0].scene(), at => color_in(tab, 4, at)) < 60
}
