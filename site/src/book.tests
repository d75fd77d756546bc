import shading { vec2 }
import test_tabs { BrowserTab, css, role, wait }
import ./life/outbreak
import ./life/spares
import ./viewer { drag, gap_on_screen, on_page_three, open_table }

with test_tabs

const mayors_clipping =
  "MAYOR BUYS TIGER SHARK, TANK The mayor now owns a tiger shark and a tank. Edition 1"

fn toasts_in(tab: BrowserTab) -> List<Text> {
  tab.texts(css(".toast")).map(text => text.replace(" ×", ""))
}

fn cuttings_in(tab: BrowserTab) -> List<Text> { tab.texts(css(".cutting")) }

fn pages_in(tab: BrowserTab) -> List<Text> { tab.texts(css(".leaf h3, .tally")) }

fn lift_out(tab: BrowserTab, gap: Int) { drag(tab, gap_on_screen(gap), on_page_three(116, 50)) }

// On seed 1, which has just been opened.
fn make_mayors_clipping(tab: BrowserTab) {
  wait(24600ms)
  lift_out(tab, 0)
  wait(3s)
}

test "the empty book says how to fill it, and the morning goes on until Escape closes it" {
  set_time_limit(600s)
  tab = open_table()
  tab.press_in("Scrapbook", "enter")
  wait(30s)
  expect tab.has_text(role(:dialog, "Scrapbook"), "Set a mark in a headline, or lift one out")
  expect pages_in(tab) == [] and tab.texts(css(".census time")) == ["6:07 am"]

  tab.press("escape")
  expect not tab.is_visible(role(:dialog, "Scrapbook")) and tab.is_focused("Scrapbook")
}

test "a reading is pasted in once it settles, and outlasts a reload and a new edition" {
  set_time_limit(600s)
  tab = open_table()
  wait(24600ms)
  lift_out(tab, 0)
  wait(2s)
  expect toasts_in(tab) == []
  wait(1s)
  expect toasts_in(tab) == ["Pasted in: 1 of 18"]
  expect tab.has_text(css("[aria-live], [role=status]"), "Pasted in: 1 of 18")
  wait(5s)
  expect toasts_in(tab) == []

  for step in 0..3 {
    if step == 1 { tab.reload() }
    if step == 2 { tab.click("New edition") }
    wait(1s)
    tab.click("Scrapbook")
    expect pages_in(tab) == ["MAYOR BUYS TIGER SHARK TANK", "1 of 18"]
    expect cuttings_in(tab) == [mayors_clipping] and tab.count(css(".wanted")) == 17
    expect tab.texts(css(".leaf li"))[2..5] == [
      "Wanted MAYOR BUYS TIGER; SHARK TANK",
      mayors_clipping,
      "Wanted MAYOR BUYS TIGER, SHARK, TANK",
    ]
    tab.click("Close the scrapbook")
  }

  // Its link leads back to that edition.
  tab.click("Scrapbook")
  tab.click("Edition 1")
  wait(600ms)
  expect tab.address() == "/?seed=1" and not tab.is_visible(role(:dialog, "Scrapbook"))
  expect tab.texts(css(".latest")) == ["MAYOR BUYS TIGER SHARK TANK"]
}

test "only a new reading that settles while its story is held is pasted in" {
  set_time_limit(600s)
  (tab, model) = (open_table(), outbreak.Outbreak(1))
  spare = viewer.on_screen(spares.place_of(model, 1, :comma))
  wait(24600ms)
  lift_out(tab, 0)
  wait(600ms)
  lift_out(tab, 1)
  wait(3s)
  expect toasts_in(tab) == ["Pasted in: 1 of 18"]

  wait(10s)
  drag(tab, spare, gap_on_screen(0))
  wait(3s)
  expect toasts_in(tab) == ["Pasted in: 2 of 18"]

  wait(10s)
  lift_out(tab, 0)
  wait(3s)
  expect toasts_in(tab) == []
  drag(tab, spare, gap_on_screen(0))
  wait(3s)
  expect toasts_in(tab) == []

  wait(10s)
  drag(tab, spare, gap_on_screen(1))
  wait(200ms)
  expect tab.texts(css(".latest")) == ["MAYOR BUYS TIGER, SHARK, TANK"]
  viewer.touch(tab, viewer.on_screen(holding.pin_place(model, 1)))
  wait(5s)
  tab.click("Scrapbook")
  expect cuttings_in(tab) == [
    "MAYOR BUYS TIGER SHARK TANK The mayor now owns a tiger shark tank. Edition 1",
    "MAYOR BUYS TIGER, SHARK TANK The mayor now owns a tiger and a shark tank. Edition 1",
  ]
}
