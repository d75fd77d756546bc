// However long the scrapbook is, each of its pages can be reached, read and torn out.
import random
import test_tabs { BrowserTab, css, wait }
import ../rules/headline { Headline, tiger_shark_tank }
import ../rules/scrapbook { all_readings }
import ../rules/words { Holder, Pair, Person, Verb }
import ./helpers/collector { color_in_photo, open_book_of, store_clipping }
import ./helpers/proofreader
import ./helpers/viewer { is_inside, open_table }

with test_tabs

fn expect_focus_in_view(tab: BrowserTab) {
  expect viewer.is_inside(tab.bounding_box(css(":focus")), tab.bounding_box(css(".pages")))
}

test "Tab reaches all five pages' buttons, and Enter on the last puts its clipping back" {
  set_time_limit(600s)
  (width, height) = each((320, 600), (640, 390), (1280, 800))
  headlines = [
    Headline { person: :queen, verb: :loves, pair: :butter_fly, holder: :balloon },
    tiger_shark_tank,
    Headline { person: :judge, verb: :buys, pair: :snow_man, holder: :truck },
    Headline { person: :bishop, verb: :wins, pair: :spider_crab, holder: :house },
    Headline { person: :mayor, verb: :serenades, pair: :cat_fish, holder: :tree },
  ].map(story => Headline { ..story, marks: [:comma, none, none] })
  tab = open_book_of(headlines, width, height)
  for headline in reverse headlines {
    for _ in 0..3 { tab.press("tab") }
    expect tab.texts(css(".clipping:has(button:focus) .banner")) == [headline.text()]
    expect_focus_in_view(tab)
  }

  // A narrow bar has no room for the headline.
  tab.press("enter")
  tab.resize(1280, 800)
  wait(200ms)
  expect tab.texts(css(".latest")) == ["QUEEN LOVES BUTTER, FLY BALLOON"]
}

// Each number has a story of its own.
fn numbered_story(number: Size) -> Headline {
  Headline {
    person: Person.all[number % 6],
    verb: Verb.all[number / 6 % 6],
    pair: Pair.all[number / 36],
    holder: Holder.all[number % 8],
  }
}

// The name of the control that has the focus, after the headline of any clipping that it's on.
fn stop_in(tab: BrowserTab) -> Text {
  (tab.texts(css(".clipping:has(:focus) .banner")) + [tab.name_of(css(":focus"))]).join(": ")
}

test "in a book of any shape, Tab visits every control in order and in view, and Shift+Tab goes back" {
  set_time_limit(1200s)

  // A page has from one clipping to the most, in places that are drawn at random.
  (page_count, most_clippings, width, height) = each(
    (40, 1, 320, 600),
    (1, 3, 320, 600),
    (5, 9, 320, 600),
    (6, 3, 640, 390),
    (8, 2, 1280, 800),
    (10, 1, 1920, 1200),
  )
  var rng = random.new(page_count), headlines = List<Headline>(), stops = List<Text>()
  for number in 0..page_count {
    story = numbered_story(number)
    readings = all_readings(story)
    var made = copy readings
    rng.shuffle(edit made)
    made.truncate(1 + rng.below(most_clippings))
    headlines = made + headlines
    stops.push("Tear out {story.text()}")
    for reading in readings.filter(one => made.has(one)) {
      stops.append(["{reading.text()}: Edition 1", "{reading.text()}: Put it back"])
    }
  }

  tab = open_book_of(headlines, width, height)
  for (key, route) in [("tab", stops), ("shift+tab", stops[..stops.size - 1].reversed())] {
    for stop in route {
      tab.press(key)
      expect stop_in(tab) == stop
      expect_focus_in_view(tab)

      // The keys may come faster than the frames, or there may be time for the pages to shift.
      if rng.chance(0.05) {
        wait(200ms)
        expect_focus_in_view(tab)
      }
    }
  }
}

test "Shift+Tab from the top of a long book comes round to its last button" {
  set_time_limit(600s)
  tab = open_book_of(List.filled_by(12, numbered_story), 320, 600)
  tab.press("shift+tab")
  expect tab.is_focused("Close the scrapbook")

  // On the way, the browser's own controls get the focus.
  for _ in 0..2 { tab.press("shift+tab") }
  expect stop_in(tab) == "{numbered_story(0).text()}: Put it back"
  wait(400ms)
  expect_focus_in_view(tab)
}

test "a long book fills in only the pages that are wanted, and a scroll brings others and their pictures" {
  set_time_limit(600s)
  stories = List.filled_by(60, numbered_story)
  tab = open_book_of(stories.reversed(), 1280, 800)
  wait(1s)
  expect tab.texts(css(".page h3")) == stories.map(story => story.text())
  expect tab.count(css(".clipping")) <= 5

  tab.scroll_by(css(".pages"), 0, 20_000)
  wait(2s)
  pages = tab.bounding_box(css(".pages"))
  index = tab.bounding_boxes(css(".page")).find_where(page => page.overlaps(pages))
    else panic("no page is in view")
  canvas = css(".page[aria-label='{stories[index].text()}'] canvas")
  expect 15 < index < 45 and tab.count(css(".clipping")) <= 8
  expect proofreader.likeness(stories[index].scene(), at => color_in_photo(tab, canvas, at)) > 80
}

// Saves all of a story's readings, as another tab would.
fn store_page(tab: BrowserTab, story: Headline, seconds: Int) {
  for reading in all_readings(story) { store_clipping(tab, reading, 999_999, seconds) }
}

test "on a small phone, every clipping can be reached and read without scrolling sideways" {
  set_time_limit(600s)
  (width, height) = each((320, 600), (640, 390))
  tab = open_table("/", width, height, has_touch_screen: true)
  longest = Headline { person: :pirate, verb: :serenades, pair: :king_penguin, holder: :balloon }
  store_page(tab, longest, 2)
  store_page(tab, tiger_shark_tank, 1)
  tab.tap("Scrapbook")
  wait(1s)
  window = tab.bounding_box(css("html"))
  expect is_inside(tab.bounding_box("Close the scrapbook"), window)

  // Tab goes to each page's button, and then to each clipping's link and button.
  for story in [longest, tiger_shark_tank] {
    tab.press("tab")
    expect tab.is_focused("Tear out {story.text()}")
    for reading in all_readings(story) {
      tab.press("tab")
      expect tab.texts(css(".clipping:has(:focus) .banner")) == [reading.text()]
      (clipping, pages) =
        (tab.bounding_box(css(".clipping:has(:focus)")), tab.bounding_box(css(".pages")))
      expect is_inside(tab.bounding_box(css(":focus")), window)
      expect pages.x <= clipping.x and clipping.x + clipping.width <= pages.x + pages.width
      expect clipping.height < pages.height and clipping.width > 240

      tab.press("tab")
      expect tab.texts(css(".clipping:has(button:focus) .banner")) == [reading.text()]
      expect is_inside(tab.bounding_box(css(":focus")), window)
    }

    expect not tab.overflows_horizontally(css(".book, .pages, .page, .clipping, .banner"))
  }
}

test "the last of five pages is scrolled to and torn out, and the other four stay in their order" {
  set_time_limit(600s)
  stories = [
    tiger_shark_tank,
    Headline { ..tiger_shark_tank, person: :queen },
    Headline { ..tiger_shark_tank, verb: :wins },
    Headline { ..tiger_shark_tank, pair: :cat_fish },
    Headline { ..tiger_shark_tank, holder: :hat },
  ]
  tab = open_book_of(stories, 980, 500)
  tab.scroll_by(css(".pages"), 0, 20_000)
  wait(2s)
  tab.click("Tear out MAYOR BUYS TIGER SHARK TANK")
  tab.click("Tear it out")
  wait(1s)
  others: List<Text> = [
    "MAYOR BUYS TIGER SHARK HAT",
    "MAYOR BUYS CAT FISH TANK",
    "MAYOR WINS TIGER SHARK TANK",
    "QUEEN BUYS TIGER SHARK TANK",
  ]
  expect tab.texts(css(".page h3")) == others

  tab.reload()
  wait(1s)
  tab.click("Scrapbook")
  expect tab.texts(css(".page h3")) == others
}
