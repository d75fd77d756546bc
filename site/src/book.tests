import random
import shading { Vec2, vec2 }
import test_tabs { BrowserTab, TestColor, css, role, wait }
import ./life/holding
import ./life/lodging
import ./life/morning
import ./life/outbreak
import ./life/spares
import ./life/swimmer { Berth }
import ./print/edition { page_three }
import ./rules/headline { Mark, tiger_shark_tank }
import ./rules/scrapbook { all_readings }
import ./rules/words { Holder, Pair, Person, Verb }
import ./tests/helpers/collector {
  color_in_photo, cuttings_in, lift_out, make_mayors_clipping, mayors_clipping, open_book_of,
  pages_in, set_comma_in, toasts_in,
}
import ./tests/helpers/proofreader
import ./tests/helpers/viewer { drag, drop_spot, gap_on_screen, open_table, wait_from_dawn }

with test_tabs

test "the empty book says how to fill it, and the morning goes on until Escape closes it" {
  set_time_limit(600s)
  tab = open_table()
  tab.press_in("Scrapbook", "enter")
  wait(30s)
  expect tab.has_text(role(:dialog, "Scrapbook"), "Set a mark in a headline, or lift one out")
  expect pages_in(tab) == [] and tab.texts(css(".census time")) == ["6:07 am"]

  tab.press("escape")
  expect not tab.is_visible(role(:dialog, "Scrapbook")) and tab.is_focused("Scrapbook")
}

test "a reading is pasted in once it settles, and outlasts a reload and a new edition" {
  set_time_limit(600s)
  tab = open_table()
  wait_from_dawn(25s)
  lift_out(tab, 0)
  wait(2s)
  expect toasts_in(tab) == []
  wait(1s)
  expect toasts_in(tab) == ["Pasted in: 1 of 18"]
  expect tab.has_text(css("[aria-live], [role=status]"), "Pasted in: 1 of 18")
  wait(5s)
  expect toasts_in(tab) == []

  for step in 0..3 {
    if step == 1 { tab.reload() }
    if step == 2 { tab.click("New edition") }
    wait(1s)
    tab.click("Scrapbook")
    expect pages_in(tab) == ["MAYOR BUYS TIGER SHARK TANK", "1 of 18"]
    expect cuttings_in(tab) == [mayors_clipping] and tab.count(css(".wanted")) == 17
    expect tab.count(css(".leaf canvas")) == 1 and not tab.is_visible("Read all about it!")
    expect tab.texts(css(".leaf li"))[2..5] == [
      "Wanted MAYOR BUYS TIGER; SHARK TANK",
      "{mayors_clipping} Put it back",
      "Wanted MAYOR BUYS TIGER, SHARK, TANK",
    ]
    tab.click("Close the scrapbook")
  }

  // Its link leads back to that edition.
  tab.click("Scrapbook")
  tab.click("Edition 1")
  wait(600ms)
  expect tab.address() == "/?seed=1" and not tab.is_visible(role(:dialog, "Scrapbook"))
  expect tab.texts(css(".latest")) == ["MAYOR BUYS TIGER SHARK TANK"]
}

test "only a new reading that settles while its story is held is pasted in" {
  set_time_limit(600s)
  (tab, model) = (open_table(), outbreak.Outbreak(1))
  spare = viewer.on_screen(spares.place_of(model, page_three, :comma))
  wait_from_dawn(25s)
  lift_out(tab, 0)
  wait(600ms)
  lift_out(tab, 1)
  wait(3s)
  expect toasts_in(tab) == ["Pasted in: 1 of 18"]

  wait(10s)
  drag(tab, spare, gap_on_screen(0))
  wait(3s)
  expect toasts_in(tab) == ["Pasted in: 2 of 18"]

  wait(10s)
  lift_out(tab, 0)
  wait(3s)
  expect toasts_in(tab) == []
  drag(tab, spare, gap_on_screen(0))
  wait(3s)
  expect toasts_in(tab) == []

  wait(10s)
  drag(tab, spare, gap_on_screen(1))
  wait(200ms)
  expect tab.texts(css(".latest")) == ["MAYOR BUYS TIGER, SHARK, TANK"]
  viewer.touch(tab, viewer.on_screen(holding.pin_place(model, page_three)))
  wait(5s)
  tab.click("Scrapbook")
  expect cuttings_in(tab) == [
    "MAYOR BUYS TIGER SHARK TANK The mayor now owns a tiger shark tank. Edition 1",
    "MAYOR BUYS TIGER, SHARK TANK The mayor now owns a tiger and a shark tank. Edition 1",
  ]
}

// A color in the photograph in one of the first page's places.
fn color_in(tab: BrowserTab, place: Int, at: Vec2) -> TestColor {
  color_in_photo(tab, css(".leaf li:nth-child({place + 1}) canvas"), at)
}

test "the judge's 18 readings are made from spares, by keys and pointer, and fill his page" {
  set_time_limit(2400s)
  (tab, model) = (open_table(), morning.outbreak_after(195))
  gaps = [0, 1, 2].map(gap => lodging.place_of(model, Berth { sheet: page_three, gap }))
  slips = Mark.all.map(mark => spares.place_of(model, page_three, mark))
  var view = viewer.first_view(model)
  tab.click("Tour")
  wait_from_dawn(195s)
  drag(tab, view.to_window(gaps[1]), drop_spot())
  wait(20s)

  drag(tab, view.to_window(slips[2]), view.to_window(gaps[2]))
  wait(3s)
  expect toasts_in(tab) == ["Pasted in: 2 of 18"]

  // The keys take the semicolon, and set it down in the only gap that's free.
  viewer.steer_to(tab, edit view, slips[1])
  for key in ["space", "space"] { tab.press(key) }
  wait(200ms)
  expect tab.texts(css(".latest")) == ["JUDGE SERENADES SEA; HORSE; TANK!"]
  wait(3s)
  expect toasts_in(tab) == ["Pasted in: 3 of 18"]

  story = scrapbook.story_of(model.desks[page_three].story.headline)
  readings = all_readings(story)
  var marks: [Mark?; 3] = [:semicolon, :semicolon, :exclamation]
  for wanted in readings {
    for gap in 0..3 {
      if marks[gap] == wanted.marks[gap] { continue }
      if marks[gap] is not none {
        drag(tab, view.to_window(gaps[gap]), view.to_window(gaps[2] + 30))
      }

      if wanted.marks[gap] is some(mark) {
        wait(3s)
        drag(tab, view.to_window(slips[Int(mark)]), view.to_window(gaps[gap]))
      }
    }

    marks = wanted.marks
    wait(3s)
  }

  tab.click("Scrapbook")
  wait(1s)
  expect pages_in(tab) == ["JUDGE SERENADES SEA HORSE TANK", "18 of 18"]
  expect tab.is_visible("Read all about it!") and tab.count(css(".wanted")) == 0
  expect cuttings_in(tab) == readings.map(one => "{one.text()} {one.scene().caption()} Edition 1")
  expect cuttings_in(tab)[11]
    == "JUDGE SERENADES SEA; HORSE TANK! The judge is playing to the sea. Elsewhere: a horse tank. The town is agog. Edition 1"

  // That one has a rule between its two panels, and a sunburst.
  expect viewer.is_ink(color_in(tab, 11, vec2(66, 40)))
  for (place, has_sunburst) in [(11, true), (2, false)] {
    sky = List.filled_by(20, k => color_in(tab, place, vec2(26 + F32(k) * 2, 49)))
    expect sky.any(viewer.is_yellow) == has_sunburst
  }

  for place in [0, 4, 8, 11, 15] {
    expect proofreader.likeness(readings[place].scene(), at => color_in(tab, place, at)) > 80
  }

  expect proofreader.likeness(readings[0].scene(), at => color_in(tab, 4, at)) < 60
}

test "two tabs add to one book, and a page that's torn out is gone from both" {
  set_time_limit(600s)
  first = open_table()
  make_mayors_clipping(first)
  first.reload()
  second = open_table("/?seed=2775")
  wait_from_dawn(15s)
  set_comma_in(second, 2775, 0)
  wait(200ms)
  set_comma_in(first, 1, 5)
  wait(3s)
  expect toasts_in(second) == ["Pasted in: 2 of 18"] and toasts_in(first) == ["Pasted in: 1 of 18"]

  chefs_page: List<Text> = ["CHEF WALKS SWORD FISH HAT", "1 of 18"]
  chefs = "CHEF WALKS SWORD, FISH HAT The chef is out walking a sword and a fish hat. Edition 1"
  for tab in [first, second] {
    tab.click("Scrapbook")
    expect pages_in(tab) == chefs_page + ["MAYOR BUYS TIGER SHARK TANK", "2 of 18"]
    expect cuttings_in(tab) == [
      chefs,
      "MAYOR BUYS TIGER, SHARK TANK The mayor now owns a tiger and a shark tank. Edition 2775",
      mayors_clipping,
    ]
  }

  first.click("Tear out MAYOR BUYS TIGER SHARK TANK")
  first.click("Keep it")
  first.click("Tear out MAYOR BUYS TIGER SHARK TANK")
  first.press("escape")
  wait(1s)
  expect cuttings_in(first).size == cuttings_in(second).size == 3

  first.press_in("Tear out MAYOR BUYS TIGER SHARK TANK", "enter")
  first.press_in("Tear it out", "enter")
  wait(1s)
  expect first.is_focused(css(".pages"))
  for tab in [first, second] {
    expect pages_in(tab) == chefs_page and cuttings_in(tab) == [chefs]
    tab.reload()
    wait(1s)
    tab.click("Scrapbook")
    expect pages_in(tab) == chefs_page and cuttings_in(tab) == [chefs]
  }
}

test "two tabs that paste in at the same moment lose neither clipping" {
  set_time_limit(600s)
  tabs = [open_table("/?seed=2775"), open_table()]
  set_comma_in(tabs[0], 2775, 0)
  set_comma_in(tabs[1], 1, 5)
  wait(4s)
  for tab in tabs {
    tab.reload()
    wait(1s)
    tab.click("Scrapbook")
    expect tab.texts(css(".cutting .banner")).sorted()
      == ["CHEF WALKS SWORD, FISH HAT", "MAYOR BUYS TIGER, SHARK TANK"]
  }
}

const not_saved = "Clipping not saved"

const couldnt_save =
  "The scrapbook couldn't be saved in this browser. Its latest changes will last until you leave."

const couldnt_read = "What this browser had saved couldn't be read, so clippings may be missing."

fn troubles_in(tab: BrowserTab) -> List<Text> { tab.texts(css(".book [role=alert]")) }

test "with storage full, the book says so, and keeps a clipping through any change of edition" {
  set_time_limit(600s)
  tab = open_table()
  tab.set_storage_full(true)
  make_mayors_clipping(tab)
  expect toasts_in(tab) == [not_saved]
  tab.click("Scrapbook")
  expect cuttings_in(tab) == [mayors_clipping] and troubles_in(tab) == [couldnt_save]

  tab.press("escape")
  tab.click("New edition")
  wait(1s)
  tab.click("Scrapbook")
  expect cuttings_in(tab) == [mayors_clipping] and troubles_in(tab) == [couldnt_save]

  tab.click("Edition 1")
  wait(1s)
  tab.click("Scrapbook")
  expect cuttings_in(tab) == [mayors_clipping] and tab.browser_messages() == []

  // Once there's room, it's saved with the next one.
  tab.press("escape")
  tab.set_storage_full(false)
  set_comma_in(tab, 1, 5)
  wait(3s)
  tab.click("Scrapbook")
  expect troubles_in(tab) == []
  tab.reload()
  wait(1s)
  tab.click("Scrapbook")
  expect cuttings_in(tab).size == 2 and cuttings_in(tab)[1] == mayors_clipping
}

test "with storage full, each new clipping's toast says that it wasn't saved" {
  set_time_limit(600s)
  (tab, is_full) = (open_table(), each(true, false))
  tab.set_storage_full(is_full)
  wait_from_dawn(25s)
  for gap in 0..2 {
    // The picture takes under three seconds to settle.
    lift_out(tab, gap)
    wait(4600ms)
    news: Text = if is_full { not_saved } else { "Pasted in: {gap + 1} of 18" }
    expect toasts_in(tab) == [news] and tab.has_text(css("[aria-live]"), news)
    wait(5400ms)
  }

  tab.click("Scrapbook")
  expect cuttings_in(tab).size == 2
  expect troubles_in(tab) == if is_full { [couldnt_save] } else { [] }
}

test "whenever storage fills or empties, a toast says Pasted in just if that clipping is on disk" {
  set_time_limit(600s)
  (tab, misprint) = (open_table(), viewer.on_screen(outbreak.Outbreak(1).edition.misprint()))
  moves = [
    (misprint, gap_on_screen(0), "MAYOR BUYS TIGER, SHARK TANK"),
    (gap_on_screen(0), gap_on_screen(1), "MAYOR BUYS TIGER SHARK, TANK"),
    (gap_on_screen(1), drop_spot(), "MAYOR BUYS TIGER SHARK TANK"),
  ]

  is_full = each([true, true, false], [true, false, true], [false, false, true])
  for index, (from, to, reading) in moves {
    tab.set_storage_full(is_full[index])
    drag(tab, from, to)
    wait(3s)

    // Starting another morning mustn't lose the last one's news.
    if index == 2 { tab.click("New edition") }
    wait(1600ms)
    is_on_disk = tab.stored_file("scrapbook/{reading} 1") is not none
    expect is_on_disk != is_full[index]
    expect toasts_in(tab) == if is_on_disk { ["Pasted in: {index + 1} of 18"] } else { [not_saved] }
    wait(5s)
  }
}

test "with rubbish in place of a clipping, the morning starts, and the book says so and takes more" {
  set_time_limit(600s)
  tab = open_table()
  set_comma_in(tab, 1, 5)
  wait(3s)
  key = "scrapbook/CHEF WALKS SWORD, FISH HAT 1"
  record = tab.stored_file(key)?.text() else panic("it wasn't saved")
  rubbish = each("rubbish", record.replace("comma", "exclamation"))
  tab.store_file(key, rubbish.bytes)
  tab.reload()
  wait(400ms)
  expect tab.texts(css(".census > *")) == ["5:30 am", "One comma too many"]
  tab.click("Scrapbook")
  expect cuttings_in(tab) == [] and troubles_in(tab) == [couldnt_read]

  tab.press("escape")
  make_mayors_clipping(tab)
  tab.click("Scrapbook")
  expect cuttings_in(tab) == [mayors_clipping] and troubles_in(tab) == [couldnt_read]
  expect tab.stored_file(key)?.text() == rubbish
}

fn expect_focus_in_view(tab: BrowserTab) {
  expect viewer.is_inside(tab.bounding_box(css(":focus")), tab.bounding_box(css(".pages")))
}

test "Tab reaches all five pages' buttons, and Enter on the last puts its clipping back" {
  set_time_limit(600s)
  (width, height) = each((320, 600), (640, 390), (1280, 800))
  headlines = [
    Headline { person: :queen, verb: :loves, pair: :butter_fly, holder: :balloon },
    tiger_shark_tank,
    Headline { person: :judge, verb: :buys, pair: :snow_man, holder: :truck },
    Headline { person: :bishop, verb: :wins, pair: :spider_crab, holder: :house },
    Headline { person: :mayor, verb: :serenades, pair: :cat_fish, holder: :tree },
  ].map(story => Headline { ..story, marks: [:comma, none, none] })
  tab = open_book_of(headlines, width, height)
  for headline in reverse headlines {
    for _ in 0..3 { tab.press("tab") }
    expect tab.texts(css(".cutting:has(button:focus) .banner")) == [headline.text()]
    expect_focus_in_view(tab)
  }

  // A narrow bar has no room for the headline.
  tab.press("enter")
  tab.resize(1280, 800)
  wait(200ms)
  expect tab.texts(css(".latest")) == ["QUEEN LOVES BUTTER, FLY BALLOON"]
}

// Each number has a story of its own.
fn numbered_story(number: Size) -> Headline {
  Headline {
    person: Person.all[number % 6],
    verb: Verb.all[number / 6 % 6],
    pair: Pair.all[number / 36],
    holder: Holder.all[number % 8],
  }
}

// The name of the control that has the focus, after the headline of any clipping that it's on.
fn stop_in(tab: BrowserTab) -> Text {
  (tab.texts(css(".cutting:has(:focus) .banner")) + [tab.name_of(css(":focus"))]).join(": ")
}

test "in a book of any shape, Tab visits every control in order and in view, and Shift+Tab goes back" {
  set_time_limit(1200s)

  // A page has from one clipping to the most, in places that are drawn at random.
  (page_count, most_clippings, width, height) = each(
    (40, 1, 320, 600),
    (1, 3, 320, 600),
    (5, 9, 320, 600),
    (6, 3, 640, 390),
    (8, 2, 1280, 800),
    (10, 1, 1920, 1200),
  )
  var rng = random.new(page_count), headlines = List<Headline>(), stops = List<Text>()
  for number in 0..page_count {
    story = numbered_story(number)
    readings = all_readings(story)
    var made = copy readings
    rng.shuffle(edit made)
    made.truncate(1 + rng.below(most_clippings))
    headlines = made + headlines
    stops.push("Tear out {story.text()}")
    for reading in readings.filter(one => made.has(one)) {
      stops.append(["{reading.text()}: Edition 1", "{reading.text()}: Put it back"])
    }
  }

  tab = open_book_of(headlines, width, height)
  for (key, route) in [("tab", stops), ("shift+tab", stops[..stops.size - 1].reversed())] {
    for stop in route {
      tab.press(key)
      expect stop_in(tab) == stop
      expect_focus_in_view(tab)

      // The keys may come faster than the frames, or there may be time for the pages to shift.
      if rng.chance(0.05) {
        wait(200ms)
        expect_focus_in_view(tab)
      }
    }
  }
}

test "a long book fills in only the pages that are wanted, and a scroll brings others and their pictures" {
  set_time_limit(600s)
  stories = List.filled_by(60, numbered_story)
  tab = open_book_of(stories.reversed(), 1280, 800)
  wait(1s)
  expect tab.texts(css(".leaf h3")) == stories.map(story => story.text())
  expect tab.count(css(".cutting")) <= 5

  tab.scroll_by(css(".pages"), 0, 20_000)
  wait(2s)
  pages = tab.bounding_box(css(".pages"))
  index = tab.bounding_boxes(css(".leaf")).find_where(leaf => leaf.overlaps(pages))
    else panic("no page is in view")
  canvas = css(".leaf[aria-label='{stories[index].text()}'] canvas")
  expect 15 < index < 45 and tab.count(css(".cutting")) <= 8
  expect proofreader.likeness(stories[index].scene(), at => color_in_photo(tab, canvas, at)) > 80
}

test "Shift+Tab from the top of a long book comes round to its last button" {
  set_time_limit(600s)
  tab = open_book_of(List.filled_by(12, numbered_story), 320, 600)
  tab.press("shift+tab")
  expect tab.is_focused("Close the scrapbook")

  // On the way, the browser's own controls get the focus.
  for _ in 0..2 { tab.press("shift+tab") }
  expect stop_in(tab) == "{numbered_story(0).text()}: Put it back"
  wait(400ms)
  expect_focus_in_view(tab)
}
