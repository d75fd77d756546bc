// A settled picture matches its headline, on the screen. What it should show is tested in art/.
import shading { vec2 }
import test_tabs { css }
import ../camera { Camera, whole_table }
import ../life/cup
import ../life/lodging
import ../life/morning
import ../life/outbreak { Outbreak }
import ../life/swimmer { Berth }
import ../print/display { caption_letters, headline_letters }
import ../print/edition { Edition, page_three }
import ../rules/headline { Headline }
import ./helpers/proofreader { Sighting }
import ./helpers/viewer {
  bare_paper, bare_table, color_at, colors_along, colors_near, gap_on_screen, in_photo, in_shot,
  is_blue, is_ink, is_orange, is_paper, is_red, is_wood, is_yellow, look_after, look_from_dawn,
  on_page_three, on_screen, open_table,
}

with test_tabs

test "at dawn page three lies on the table, with the mayor, a tiger shark tank and one comma" {
  set_time_limit(600s)
  tab = open_table()
  look_after(tab, 200ms)
  expect tab.texts(css(".census > *")) == ["5:30 am", "One comma too many"]
  expect tab.texts(css(".latest")) == ["MAYOR BUYS TIGER SHARK TANK"]

  expect is_wood(color_at(tab, bare_table())) and is_paper(color_at(tab, bare_paper()))
  expect is_ink(color_at(tab, on_screen(Edition(1).misprint())))
  ring = on_screen(Edition(1).misprint() + vec2(0, 1.7))
  expect colors_along(tab, ring - vec2(0, 2), ring + vec2(0, 2), 5).any(is_red)
  expect is_paper(color_at(tab, gap_on_screen(0)))

  // These lines cross the headline, the caption and the small print.
  for start in [vec2(10, 26), vec2(40, 87), vec2(10, 103.2)] {
    line =
      colors_along(tab, on_page_three(start.x, start.y), on_page_three(start.x + 19, start.y), 24)
    expect line.count(color => not is_paper(color)) >= 4 and line.count(is_paper) >= 4
  }

  expect colors_near(tab, in_photo(11, 35)).any(is_red)
  expect colors_near(tab, in_photo(78, 14)).any(is_blue)
  expect colors_near(tab, in_photo(68, 16)).any(is_orange)
}

test "commas settle in the headline, and the picture swarms apart and follows them" {
  set_time_limit(600s)
  tab = open_table()
  expect test_tabs.becomes_true(15s, () => tab.is_visible("MAYOR BUYS TIGER, SHARK TANK"))
  look_after(tab, 1200ms)
  expect colors_near(tab, in_photo(1, 50)).all(is_paper)
  expect colors_along(tab, in_photo(8, 25), in_photo(98, 25), 40).any(is_ink)

  look_after(tab, 2s)
  expect is_ink(color_at(tab, gap_on_screen(0))) and is_paper(color_at(tab, gap_on_screen(1)))
  expect colors_near(tab, in_photo(40, 42)).any(is_orange)
  expect colors_near(tab, in_photo(80, 28)).any(is_blue)

  // The army's tank has black tracks, where the aquarium had sand.
  look_after(tab, 14s)
  expect tab.is_visible("MAYOR BUYS TIGER, SHARK, TANK") and is_ink(color_at(tab, gap_on_screen(1)))
  expect colors_near(tab, in_photo(62, 15)).any(is_blue)
  expect colors_near(tab, in_photo(88, 40)).any(color => color.g > color.b + 40 and color.r < 110)
}

// Runs a morning with no page, until an exclamation mark has been in a headline for a few seconds.
fn first_sensation() -> (Outbreak, Berth) {
  var model = Outbreak(1)
  for _ in 0..400 {
    morning.run(edit model, 1)
    for mark in model.colony.swimmers {
      :lodged(berth) = mark.errand else continue
      if berth.gap == 2 and model.desks[berth.sheet].story.unrest == 0 { return (model, berth) }
    }
  }

  panic("no exclamation mark has reached a headline")
}

test "after breakfast the gutters are dark with commas, and an exclamation mark makes a sensation" {
  set_time_limit(600s)
  (model, berth) = first_sensation()
  tab = open_table()
  tab.click("Show all")
  look_after(tab, Duration.from_ms(model.ticks * 1000 / 60))
  expect tab.has_text(css(".census time"), "8:0")
  expect 23_000 < viewer.commas_in(tab.texts(css(".census span"))[0]) <= 24_000

  sheet = model.edition.sheets[berth.sheet]
  bar = lodging.place_of(model, berth) + sheet.placement.up() * 6
  expect is_red(color_at(tab, in_shot(whole_table, bar)))
  (left, right) = (sheet.photo().to_table(vec2(25, 1.5)), sheet.photo().to_table(vec2(100, 1.5)))
  expect colors_along(tab, in_shot(whole_table, left), in_shot(whole_table, right)).count(is_yellow)
    >= 3

  margins = model.edition.sheets.flat_map(
    page => [20, 60, 100].map(x => page.placement.to_table(vec2(F32(x), 144.5)))
  )
  expect margins.count(at => not is_paper(color_at(tab, in_shot(whole_table, at)))) >= 6
  expect is_ink(color_at(tab, in_shot(whole_table, cup.saucer + vec2(0, 3))))

  // The butter on the toast.
  expect is_yellow(color_at(tab, in_shot(whole_table, vec2(-240, -78))))
}

test "a later story replaces the first one's headline, picture and caption, on every sheet" {
  set_time_limit(2400s)
  var model = Outbreak(42)
  tab = open_table("/?seed=42")
  tab.click("Tour")
  morning.run(edit model, 100)
  look_from_dawn(tab, 100s)
  (story, first) = (model.desks[page_three].story, model.edition.news[page_three])
  expect story.headline.text() == "PIRATE WINS SUN FLOWER HOUSE" and story.unrest == 0

  close = Sighting {
    tab,
    camera: viewer.first_view(model),
    sheet: model.edition.sheets[page_three],
  }

  expect_story(close, story.headline, first)
  expect close.legibility(caption_letters(:page_three, story.pictured)) > 90
  expect close.legibility(caption_letters(:page_three, first.scene())) < 70

  // The others take longer, and there's seldom a moment when they've all settled.
  while model.desks.any(desk => desk.reprints == 0 or desk.story.unrest > 0) {
    morning.run(edit model, 1)
  }

  tab.click("Show all")
  look_after(tab, Duration.from_ms(model.ticks * 1000 / 60) - 100s)
  for index, sheet in model.edition.sheets {
    expect_story(
      Sighting { tab, camera: Camera(whole_table, viewer.canvas_size), sheet },
      model.desks[index].story.headline,
      model.edition.news[index],
    )
  }
}

fn expect_story(seen: Sighting, shown: Headline, replaced: Headline) {
  expect seen.legibility(headline_letters(seen.sheet.layout, shown)) > 90
  expect seen.likeness(shown.scene()) > 70

  // Some of another story's strokes and colors will match by chance.
  expect seen.legibility(headline_letters(seen.sheet.layout, replaced)) < 70
  expect seen.likeness(replaced.scene()) < 60
}
