import shading { vec2 }
import test_tabs { BrowserTab, css, open_tab, wait }
import ./art/composition
import ./art/figure
import ./camera { Camera, Shot, whole_table }
import ./life/cup
import ./life/lodging
import ./life/morning
import ./life/outbreak { Outbreak }
import ./life/swimmer { Berth }
import ./print/display { caption_letters, headline_letters }
import ./print/edition { Edition, page_three }
import ./rules/headline { Headline, Scene }
import ./tests/helpers/proofreader { Sighting }
import ./tests/helpers/viewer {
  bare_paper, bare_table, color_at, colors_along, colors_near, gap_on_screen, in_photo, in_shot,
  is_blue, is_ink, is_orange, is_pale, is_paper, is_red, is_wood, is_yellow, look_after,
  look_from_dawn, on_page_three, on_screen, open_table, point_at,
}
import ./tour

with test_tabs

test "a browser with no GPU is told so" {
  expect open_tab("/").is_visible("This page needs WebGPU.")
}

test "at dawn page three lies on the table, with the mayor, a tiger shark tank and one comma" {
  set_time_limit(600s)
  tab = open_table()
  look_after(tab, 200ms)
  expect tab.texts(css(".census > *")) == ["5:30 am", "One comma too many"]
  expect tab.texts(css(".latest")) == ["MAYOR BUYS TIGER SHARK TANK"]

  expect is_wood(color_at(tab, bare_table())) and is_paper(color_at(tab, bare_paper()))
  expect is_ink(color_at(tab, on_screen(Edition(1).misprint())))
  ring = on_screen(Edition(1).misprint() + vec2(0, 1.7))
  expect colors_along(tab, ring - vec2(0, 2), ring + vec2(0, 2), 5).any(is_red)
  expect is_paper(color_at(tab, gap_on_screen(0)))

  // These lines cross the headline, the caption and the small print.
  for start in [vec2(10, 26), vec2(40, 87), vec2(10, 103.2)] {
    line =
      colors_along(tab, on_page_three(start.x, start.y), on_page_three(start.x + 19, start.y), 24)
    expect line.count(color => not is_paper(color)) >= 4 and line.count(is_paper) >= 4
  }

  expect colors_near(tab, in_photo(11, 35)).any(is_red)
  expect colors_near(tab, in_photo(78, 14)).any(is_blue)
  expect colors_near(tab, in_photo(68, 16)).any(is_orange)
}

test "commas settle in the headline, and the picture swarms apart and follows them" {
  set_time_limit(600s)
  tab = open_table()
  expect test_tabs.becomes_true(15s, () => tab.is_visible("MAYOR BUYS TIGER, SHARK TANK"))
  look_after(tab, 1200ms)
  expect colors_near(tab, in_photo(1, 50)).all(is_paper)
  expect colors_along(tab, in_photo(8, 25), in_photo(98, 25), 40).any(is_ink)

  look_after(tab, 2s)
  expect is_ink(color_at(tab, gap_on_screen(0))) and is_paper(color_at(tab, gap_on_screen(1)))
  expect colors_near(tab, in_photo(40, 42)).any(is_orange)
  expect colors_near(tab, in_photo(80, 28)).any(is_blue)

  // The army's tank has black tracks, where the aquarium had sand.
  look_after(tab, 14s)
  expect tab.is_visible("MAYOR BUYS TIGER, SHARK, TANK") and is_ink(color_at(tab, gap_on_screen(1)))
  expect colors_near(tab, in_photo(62, 15)).any(is_blue)
  expect colors_near(tab, in_photo(88, 40)).any(color => color.g > color.b + 40 and color.r < 110)
}

test "the table can be dragged, and shown whole" {
  set_time_limit(600s)
  tab = open_table()
  expect tab.attribute("Tour", "aria-pressed") == "true"
  point_at(tab, vec2(400, 200))
  tab.pointer_down()
  point_at(tab, vec2(100, 200))
  tab.pointer_up()
  look_after(tab, 200ms)
  expect is_wood(color_at(tab, bare_table() - vec2(300, 0)))
  expect tab.attribute("Tour", "aria-pressed") == "false"

  tab.click("Show all")
  look_after(tab, 2s)
  for sheet in Edition(1).sheets {
    grass = color_at(tab, in_shot(whole_table, sheet.photo().to_table(vec2(24, 47))))
    expect grass.g > grass.b + 15 and grass.g >= grass.r - 10
  }
}

test "Show all brings back a table that was shown whole and then dragged aside" {
  set_time_limit(600s)
  tab = open_table()
  tab.click("Show all")
  wait(2s)
  expect tab.attribute("Show all", "aria-disabled") == "true"
  point_at(tab, vec2(830, 380))
  tab.pointer_down()
  point_at(tab, vec2(230, 10))
  tab.pointer_up()
  wait(400ms)
  expect tab.attribute("Show all", "aria-disabled") != "true"

  tab.click("Show all")
  look_after(tab, 2s)
  corner = Edition(1).sheets[page_three].placement.to_table(vec2(116, 40))
  expect is_paper(color_at(tab, in_shot(whole_table, corner)))
}

test "the seed in the address prints the edition, and a new edition starts again at dawn" {
  set_time_limit(600s)
  tab = open_table("/?seed=42")
  expect tab.texts(css(".latest")) == [Edition(42).news[page_three].text()]
  wait(3s)
  expect not tab.is_visible("One comma too many")

  tab.click("New edition")
  wait(600ms)
  printed = parse_seed(tab.address().strip_prefix("/?seed=")) else panic("the address has no seed")
  expect printed != 42 and tab.texts(css(".latest")) == [Edition(printed).news[page_three].text()]
  expect tab.is_visible("One comma too many")
}

// A test's random numbers are the same on every run, and the first would choose this edition.
test "a new edition isn't the one that's already on the table" {
  set_time_limit(600s)
  tab = open_table("/?seed=8514")
  tab.click("New edition")
  expect tab.address() != "/?seed=8514"
}

const no_such_edition = "There's no such edition. They run from 1 to 999,999, so here is no. 1."

// What a screen reader announces.
fn alerts(tab: BrowserTab) -> List<Text> { tab.texts(css("main [role=alert]")) }

test "a bad seed's notice lets the morning go on, and stays until it's closed" {
  set_time_limit(600s)
  tab = open_table("/?seed=abc")
  expect alerts(tab) == [no_such_edition] and tab.is_visible("MAYOR BUYS TIGER SHARK TANK")

  // It outlasts a touch, a birth notice and the help.
  wait(13s)
  tab.press_in(css("canvas"), "enter")
  wait(13s)
  expect alerts(tab) == [no_such_edition] and tab.has_text(css(".clipping h2"), "Comma no.")

  tab.click("Close this notice")
  wait(400ms)
  expect alerts(tab) == [] and tab.texts(css(".census time")) == ["6:02 am"]
}

test "a new edition takes a bad seed's notice away, and going back to that seed brings it back" {
  set_time_limit(600s)
  tab = open_table("/?seed=0")
  for is_closed in [false, true, false] {
    expect alerts(tab) == [no_such_edition]
    if is_closed { tab.click("Close this notice") }
    tab.click("New edition")
    wait(600ms)
    expect alerts(tab) == []
    tab.back()
    wait(600ms)
  }
}

test "every address prints the edition that it names, or else says that it hasn't" {
  set_time_limit(600s)
  tab = open_table()
  good = [
    ("", 1), ("?from=a-friend", 1), ("?seed=1", 1), ("?seed=042", 42), ("?seed=999999", 999_999),
  ]
  for (query, seed) in good {
    tab.visit("/{query}")
    wait(400ms)
    expect alerts(tab) == [] and tab.is_visible(Edition(seed).news[page_three].text())
  }

  bad = [
    "=0",
    "=1000000",
    "=-3",
    "=4.5",
    "=abc",
    "=",
    "",
    "=42x",
    "=4,200",
    "=%20",
    "={"9".repeat(30)}",
  ]
  for seed in bad {
    tab.visit("/?seed{seed}")
    wait(400ms)
    expect alerts(tab) == [no_such_edition] and tab.is_visible("MAYOR BUYS TIGER SHARK TANK")
  }
}

expect parse_seed(each("0", "-3", "tea", "1000000", "")) is none

test "the morning carries on after the browser takes the GPU away" {
  set_time_limit(600s)
  tab = open_table()
  wait(13s)
  tab.lose_gpu(1s)
  look_after(tab, 4s)
  expect is_ink(color_at(tab, gap_on_screen(0))) and is_paper(color_at(tab, gap_on_screen(1)))
}

test "the morning carries on if the GPU went and came back while the tab was hidden" {
  set_time_limit(600s)
  tab = open_table()
  tab.hide()
  tab.lose_gpu(1s)
  wait(8s)
  tab.show()
  look_after(tab, 13s)
  expect is_ink(color_at(tab, gap_on_screen(0))) and is_paper(color_at(tab, gap_on_screen(1)))
}

test "the table is drawn again after any loss of the GPU, whenever the tab was hidden or shown" {
  set_time_limit(600s)
  tab = open_table()
  tab.click("Tour")

  // The bits say whether it's hidden as the GPU goes, while there's none, and as one is found.
  for hidden in 0..8 {
    for stage in 0..3 {
      if (hidden >> stage) % 2 == 1 { tab.hide() } else { tab.show() }
      if stage == 0 { tab.lose_gpu(3s) }
      wait(1600ms)
    }

    tab.show()
    clock = tab.texts(css(".census time"))
    look_after(tab, 2s)
    expect tab.texts(css(".census time")) != clock
    expect is_wood(color_at(tab, bare_table()))
  }
}

test "the advice makes way for a birth notice, which the keyboard can open and close" {
  set_time_limit(600s)
  tab = open_table()
  expect tab.texts(css(".clipping h2")) == ["Advice to readers"]
  wait(13s)
  tab.press_in(css("canvas"), "enter")
  wait(400ms)
  expect tab.has_text(css(".clipping h2"), "Comma no.")
  tab.press("escape")
  wait(400ms)
  expect tab.count(css(".clipping")) == 0
  tab.click("Help")
  expect tab.is_visible("Advice to readers")
}

// Runs a morning with no page, until an exclamation mark has been in a headline for a few seconds.
fn first_sensation() -> (Outbreak, Berth) {
  var model = Outbreak(1)
  for _ in 0..400 {
    morning.run(edit model, 1)
    for mark in model.colony.swimmers {
      :lodged(berth) = mark.errand else continue
      if berth.gap == 2 and model.desks[berth.sheet].story.unrest == 0 { return (model, berth) }
    }
  }

  panic("no exclamation mark has reached a headline")
}

test "after breakfast the gutters are dark with commas, and an exclamation mark makes a sensation" {
  set_time_limit(600s)
  (model, berth) = first_sensation()
  tab = open_table()
  tab.click("Show all")
  look_after(tab, Duration.from_ms(model.ticks * 1000 / 60))
  expect tab.has_text(css(".census time"), "8:0")
  expect 23_000 < viewer.commas_in(tab.texts(css(".census span"))[0]) <= 24_000

  sheet = model.edition.sheets[berth.sheet]
  bar = lodging.place_of(model, berth) + sheet.placement.up() * 6
  expect is_red(color_at(tab, in_shot(whole_table, bar)))
  (left, right) = (sheet.photo().to_table(vec2(25, 1.5)), sheet.photo().to_table(vec2(100, 1.5)))
  expect colors_along(tab, in_shot(whole_table, left), in_shot(whole_table, right)).count(is_yellow)
    >= 3

  margins = model.edition.sheets.flat_map(
    page => [20, 60, 100].map(x => page.placement.to_table(vec2(F32(x), 144.5)))
  )
  expect margins.count(at => not is_paper(color_at(tab, in_shot(whole_table, at)))) >= 6
  expect is_ink(color_at(tab, in_shot(whole_table, cup.saucer + vec2(0, 3))))

  // The butter on the toast.
  expect is_yellow(color_at(tab, in_shot(whole_table, vec2(-240, -78))))
}

test "a later story replaces the first one's headline, picture and caption, on every sheet" {
  set_time_limit(2400s)
  var model = Outbreak(42)
  tab = open_table("/?seed=42")
  tab.click("Tour")
  morning.run(edit model, 100)
  look_from_dawn(tab, 100s)
  (story, first) = (model.desks[page_three].story, model.edition.news[page_three])
  expect story.headline.text() == "PIRATE WINS SUN FLOWER HOUSE" and story.unrest == 0

  close = Sighting {
    tab,
    camera: viewer.first_view(model),
    sheet: model.edition.sheets[page_three],
  }

  expect_story(close, story.headline, first)
  expect close.legibility(caption_letters(:page_three, story.pictured)) > 90
  expect close.legibility(caption_letters(:page_three, first.scene())) < 70

  // The others take longer, and there's seldom a moment when they've all settled.
  while model.desks.any(desk => desk.reprints == 0 or desk.story.unrest > 0) {
    morning.run(edit model, 1)
  }

  tab.click("Show all")
  look_after(tab, Duration.from_ms(model.ticks * 1000 / 60) - 100s)
  for index, sheet in model.edition.sheets {
    expect_story(
      Sighting { tab, camera: Camera(whole_table, viewer.canvas_size), sheet },
      model.desks[index].story.headline,
      model.edition.news[index],
    )
  }
}

fn expect_story(seen: Sighting, shown: Headline, replaced: Headline) {
  expect seen.legibility(headline_letters(seen.sheet.layout, shown)) > 90
  expect seen.likeness(shown.scene()) > 70

  // Some of another story's strokes and colors will match by chance.
  expect seen.legibility(headline_letters(seen.sheet.layout, replaced)) < 70
  expect seen.likeness(replaced.scene()) < 60
}

// Looks at a story that has settled by this time, and gives its scene.
fn look_at_story(
  tab: BrowserTab,
  seed: Seed,
  seconds: Int,
  headline: Str,
  shot: Shot? = none,
) -> (Sighting, Scene) {
  var model = Outbreak(seed)
  morning.run(edit model, seconds)
  index = model.desks.find_where(
    desk => desk.story.headline.text() == headline and desk.story.unrest == 0
  ) else panic("no paper has that story")
  look_from_dawn(tab, 1s * seconds)
  sheet = model.edition.sheets[index]
  camera = Camera(shot else tour.story_shot(sheet), viewer.size_of_canvas(tab))
  (Sighting { tab, camera, sheet }, model.desks[index].story.pictured)
}

test "the mayor's three notes are each in ink, with paper beside them" {
  set_time_limit(600s)
  (seen, scene) =
    look_at_story(open_table("/?seed=122"), 122, 27, "MAYOR SERENADES FIRE, MAN, TANK")
  heads = composition.compose(scene).filter(shape => shape.swell > 1 and shape.form == :oval)
  expect heads.size == 3
  for head in heads {
    expect is_ink(seen.color_in_photo(head.a))
      and is_ink(seen.color_in_photo(head.a + vec2(1.2, 5)))
    expect [-0.3, 0, 0.3].any(y => is_pale(seen.color_in_photo(head.a + vec2(-2.3, F32(y)))))
  }
}

test "the queen's three hearts can be seen with the whole table shown" {
  set_time_limit(600s)
  tab = open_table("/?seed=42", 1280, 800)
  tab.click("Show all")
  (seen, scene) = look_at_story(tab, 42, 48, "QUEEN LOVES SWORD, FISH, CAKE", whole_table)
  lobes = composition.compose(scene).filter(shape => shape.swell > 1)
  expect lobes.size == 6
  for lobe in lobes {
    outward = vec2(if lobe.a.x < lobe.b.x { -1 } else { 1 }, 0)
    expect is_red(seen.color_in_photo(lobe.a))
    expect [2.8, 3.1, 3.4].any(reach => is_pale(seen.color_in_photo(lobe.a + outward * F32(reach))))
  }
}

test "the queen's two leads show, and the sun's face is clear" {
  set_time_limit(600s)
  (seen, scene) = look_at_story(open_table("/?seed=73"), 73, 13, "QUEEN WALKS SUN, FLOWER HOUSE")
  (sun, house) = (composition.pose(scene, 0), composition.pose(scene, 1))
  middle = figure.bounds(sun).center()
  for y in -8..=8 {
    expect not is_red(seen.color_in_photo(middle + vec2(0, F32(y))))
  }

  in_the_open = composition.compose(scene)
    .filter(shape => shape.radii == vec2(0.6, 0.6))
    .flat_map(piece => List.filled_by(8, k => piece.a.mix(piece.b, F32(k) / 8)))
    .filter(at => at.x > 24.5 and figure.distance(sun + house, at) > 0.7)
  reds = in_the_open.filter(at => is_red(seen.color_in_photo(at)))
  expect reds.size * 10 > in_the_open.size * 8
  for thing in [sun, house] { expect reds.any(at => figure.distance(thing, at) < 3) }
}

test "the wheel zooms out, and a pinch zooms in without picking anything up" {
  set_time_limit(600s)
  tab = open_table()
  point_at(tab, viewer.canvas_size / 2)
  for _ in 0..2 { tab.scroll_by(css("canvas"), 0, 500) }
  look_after(tab, 200ms)
  expect is_wood(color_at(tab, vec2(490, 40)))

  tab.finger_down(css("canvas"), 470, 226)
  tab.finger_down(css("canvas"), 510, 226, finger: 2)
  tab.finger_move(css("canvas"), 570, 226, finger: 2)
  tab.finger_up()
  tab.finger_up(finger: 2)
  look_after(tab, 200ms)
  expect not is_wood(color_at(tab, vec2(490, 40))) and tab.count(css(".clipping")) == 0
}
