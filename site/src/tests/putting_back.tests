// A clipping goes back on page three, and changes no other headline. Which marks it takes, and what
// follows it, are tested in life/putting_back.tests.
import random
import shading { Vec2, vec2 }
import test_tabs { BrowserTab, TestColor, css, role, wait }
import ../camera
import ../life/holding
import ../life/lodging
import ../life/morning { expect_headlines_match_lodgers }
import ../life/outbreak { Outbreak }
import ../life/spares
import ../life/swimmer { Berth }
import ../print/display { caption_letters, headline_letters }
import ../print/edition { Seed, page_three }
import ../rules/headline {
  Headline, judges_headline, judges_story, mayors_headline, tiger_shark_tank,
}
import ../rules/scrapbook { all_readings, story_of }
import ../world { Shortfall, World }
import ./helpers/collector { clippings_in, mayors_clipping, pages_in, store_clipping, toasts_in }
import ./helpers/plain_view { expect_story_in_plain_view }
import ./helpers/player { dawn, drag_to, gap_of, is_held, meddle, move_between, pass_ticks, tap_at }
import ./helpers/proofreader { Sighting }
import ./helpers/viewer { drag, is_inside, look_after, open_table, opening_view, wait_from_dawn }

fn page_three_of(world: World) -> Text { morning.headline_on(world.outbreak, page_three) }

fn expect_opening_view(world: World) {
  opening = dawn(world.outbreak.edition.seed).camera
  expect (world.camera.center - opening.center).length() < 0.1
  expect (world.camera.zoom / opening.zoom - 1).abs() < 0.01
}

test "a clipping that's put back ends the tour at page three, and its spares make the next reading" {
  set_time_limit(120s)
  var world = dawn(42)
  pass_ticks(edit world, 100 * 60)
  world.obey(:put_back(mayors_headline(none, :comma)))
  expect page_three_of(world) == "MAYOR BUYS TIGER SHARK, TANK" and is_held(world)
  pass_ticks(edit world, 25 * 60)
  expect_opening_view(world)

  spare = spares.place_of(world.outbreak, page_three, :semicolon)
  move_between(edit world, spare, gap_of(world, page_three, 0))
  pass_ticks(edit world, 3 * 60)
  expect world.take_readings().map(reading => reading.headline.text())
    == ["MAYOR BUYS TIGER SHARK, TANK", "MAYOR BUYS TIGER; SHARK, TANK"]
}

test "if page three already reads as a clipping does, only the camera moves" {
  var world = dawn()
  world.obey(:show_table)
  pass_ticks(edit world, 11 * 60)
  tap_at(edit world, gap_of(world, page_three, 0))
  var left_alone = copy world
  world.obey(:put_back(mayors_headline(:comma, none)))
  expect not is_held(world) and world.trail is not none

  pass_ticks(edit world, 9 * 60)
  pass_ticks(edit left_alone, 9 * 60)
  expect_opening_view(world)
  expect page_three_of(world) == "MAYOR BUYS TIGER, SHARK, TANK"
  expect world.outbreak.colony == left_alone.outbreak.colony
}

test "a clipping that's put back puts a trail out, unless the keys are carrying its mark" {
  var world = dawn()
  tap_at(edit world, world.outbreak.edition.misprint())
  world.obey(:put_back(judges_story))
  expect world.trail is none

  // It's over another headline, and doesn't fall into it.
  world.obey(:lift_or_set_down)
  drag_to(edit world, gap_of(world, 5, 0))
  world.obey(:put_back(mayors_headline(:comma, none)))
  expect page_three_of(world) == "MAYOR BUYS TIGER SHARK TANK" and not is_held(world, 5)
  expect world.grip is :swimmer(0, _) and world.trail is not none
}

test "each clipping that goes back short of a mark is reported once, even if nothing changes" {
  var world = dawn()
  short = mayors_headline(:comma, :semicolon, :exclamation)
  for wanted in [short, short, mayors_headline(:comma, none)] { world.obey(:put_back(wanted)) }
  missing = Shortfall { marks: [:semicolon, :exclamation] }
  expect world.take_shortfalls() == [missing, missing]
  expect world.take_shortfalls() == []
}

test "a busy viewer's clippings go back as nearly as they can, and change no other headline" {
  set_time_limit(300s)
  seed = each(2, 42, 999_999)
  var world = dawn(seed), rng = random.new(seed), exact = 0, short = 0
  for _ in 0..500 {
    meddle(edit world, edit rng)
    story = [judges_story, tiger_shark_tank][rng.below(2)]
    wanted = all_readings(story)[rng.below(18)]
    before = world.outbreak.desks.map(desk => desk.story.headline)
    world.obey(:put_back(wanted))
    expect_headlines_match_lodgers(world.outbreak)
    for sheet, desk in world.outbreak.desks {
      expect sheet == page_three or desk.story.headline == before[sheet]
    }

    made = world.outbreak.desks[page_three].story.headline
    expect scrapbook.story_of(made) == story
    for gap, mark in made.marks {
      if mark == wanted.marks[gap] { continue }
      expect mark is none
      expect world.outbreak.colony.swimmers.all(
        one => some(one.mark) != wanted.marks[gap] or one.errand is :lodged(_) | :carried | :gone
      )
    }

    if made == wanted { exact += 1 } else { short += 1 }
    pass_ticks(edit world, rng.below(40))
  }

  expect exact > 100 and short > 20
}

// ## From the scrapbook

// Opens an edition with only this clipping in the book, which is from edition 1.
fn open_with(headline: Headline, seed: Seed) -> BrowserTab {
  tab = open_table("/?seed={seed}")
  store_clipping(tab, headline)
  tab
}

// This only tells where the gaps and the spares' places are.
fn model_with(headline: Headline, seed: Seed) -> outbreak.Outbreak {
  var model = outbreak.Outbreak(seed)
  model.desks[page_three].story.reprint(story_of(headline))
  model
}

fn put_it_back(tab: BrowserTab) {
  tab.click("Scrapbook")
  tab.click("Put it back")
  expect not tab.is_visible(role(:dialog, "Scrapbook"))
}

fn page_three_in(tab: BrowserTab, model: outbreak.Outbreak) -> Sighting {
  Sighting { tab, camera: viewer.first_view(model), sheet: model.edition.sheets[page_three] }
}

fn color_on_table(seen: Sighting, place: Vec2) -> TestColor {
  viewer.color_at(seen.tab, seen.camera.to_window(place))
}

test "a clipping goes back in another edition and keeps its own, and the next reading gets the new one"
    with test_tabs {
  set_time_limit(600s)
  mayor = mayors_headline(none, :comma)
  (tab, model) = (open_with(mayor, 42), model_with(mayor, 42))
  seen = page_three_in(tab, model)
  wait_from_dawn(100s)
  put_it_back(tab)
  look_after(tab, 3s)
  expect seen.legibility(headline_letters(:page_three, mayor)) > 90
  expect seen.legibility(caption_letters(:page_three, mayor.scene())) > 90
  expect seen.likeness(mayor.scene()) > 70
  expect viewer.is_red(color_on_table(seen, holding.pin_place(model, page_three)))
  expect tab.address() == "/?seed=42" and tab.texts(css(".census time")) == ["7:38 am"]
  expect toasts_in(tab) == []

  tab.click("Scrapbook")
  expect pages_in(tab) == ["MAYOR BUYS TIGER SHARK TANK", "1 of 18"]
  expect clippings_in(tab) == [mayors_clipping] and tab.count("Put it back") == 1
  tab.press("escape")

  wait(22s)
  spare = spares.place_of(model, page_three, :semicolon)
  gap = lodging.place_of(model, Berth { sheet: page_three, gap: 0 })
  drag(tab, seen.camera.to_window(spare), seen.camera.to_window(gap))
  wait(3s)
  expect toasts_in(tab) == ["Pasted in: 2 of 18"]
  tab.click("Scrapbook")
  expect clippings_in(tab) == [
    mayors_clipping,
    "MAYOR BUYS TIGER; SHARK, TANK The mayor now owns a tiger. Elsewhere: a shark and a tank. Edition 42",
  ]
}

test "a clipping's marks are drawn in its headline at once, and its picture has panels and a sunburst"
    with test_tabs {
  set_time_limit(2400s)
  judge = judges_headline(:semicolon, none, :exclamation)
  (tab, model) = (open_with(judge, 42), model_with(judge, 42))
  seen = page_three_in(tab, model)
  gaps = [0, 2].map(gap => lodging.place_of(model, Berth { sheet: page_three, gap }))
  tab.click("Tour")
  wait_from_dawn(225s)
  put_it_back(tab)
  look_after(tab, 200ms)
  expect viewer.is_blue(color_on_table(seen, gaps[0]))
  expect viewer.is_red(color_on_table(seen, gaps[1]))

  look_after(tab, 3s)
  expect seen.legibility(caption_letters(:page_three, judge.scene())) > 90
  expect viewer.is_ink(seen.color_in_photo(vec2(66, 40)))
  expect List
    .filled_by(20, k => seen.color_in_photo(vec2(26 + F32(k) * 2, 49)))
    .any(viewer.is_yellow)
}

test "a clipping that page three already has brings the camera there, with no pin and no news"
    with test_tabs {
  set_time_limit(600s)
  mayor = mayors_headline(:comma, none)
  (tab, model) = (open_with(mayor, 1), outbreak.Outbreak(1))
  seen = page_three_in(tab, model)
  tab.click("Show all")
  wait_from_dawn(11s)
  put_it_back(tab)
  look_after(tab, 2s)
  expect seen.legibility(headline_letters(:page_three, mayor)) > 90 and toasts_in(tab) == []
  expect viewer.is_paper(color_on_table(seen, holding.pin_place(model, page_three)))
  wait(7s)
  expect tab.texts(css(".latest")) == ["MAYOR BUYS TIGER, SHARK, TANK"]
}

test "at dawn a clipping goes back without the marks that haven't been born, and the page says so"
    with test_tabs {
  set_time_limit(600s)
  tab = open_with(judges_headline(:semicolon, :comma, :exclamation), 42)
  put_it_back(tab)
  wait(200ms)
  expect tab.texts(css(".latest")) == ["JUDGE SERENADES SEA HORSE, TANK"]
  expect toasts_in(tab) == ["Put back, but no semicolon or exclamation mark was free."]

  wait(3s)
  tab.click("Scrapbook")
  expect clippings_in(tab) == [
    "JUDGE SERENADES SEA HORSE, TANK The judge is playing to a sea horse and a tank. Edition 42",
    "JUDGE SERENADES SEA; HORSE, TANK! The judge is playing to the sea. Elsewhere: a horse and a tank. The town is agog. Edition 1",
  ]
}

test "a clipping that's put back while the GPU is away is on page three when it returns"
    with test_tabs {
  set_time_limit(600s)
  tab = open_with(judges_story, 42)
  tab.lose_gpu(3s)
  wait(1s)
  put_it_back(tab)
  wait(5s)
  expect tab.texts(css(".latest")) == ["JUDGE SERENADES SEA HORSE TANK"]
}

test "each button puts back its own clipping, and the book is left as it was" with test_tabs {
  set_time_limit(600s)
  tab = open_with(judges_story, 42)
  store_clipping(tab, tiger_shark_tank, 7, seconds: 2)
  store_clipping(tab, mayors_headline(:comma, none), 8, 3)
  tab.click("Scrapbook")
  (pages, clippings) = (pages_in(tab), clippings_in(tab))
  expect clippings.size == tab.count("Put it back") == 3
  for headline in ["MAYOR BUYS TIGER, SHARK TANK", judges_story.text(), tiger_shark_tank.text()] {
    wait(1s)
    tab.click(css(".clipping button[aria-description='{headline}']"))
    wait(200ms)
    expect tab.texts(css(".latest")) == [headline]
    wait(3s)
    tab.click("Scrapbook")
    expect pages_in(tab) == pages and clippings_in(tab) == clippings
  }
}

test "on a small phone, a clipping is put back by touch or by keys, and its story is in plain view"
    with test_tabs {
  set_time_limit(600s)

  // After five seconds the help is still open, and after 100 the tour has moved on.
  (width, height, is_by_touch, time) = each(
    (320, 600, true, 100s),
    (320, 600, false, 5s),
    (640, 390, true, 5s),
    (640, 390, false, 100s),
  )
  (tab, model) = (open_table("/?seed=42", width, height, is_by_touch), Outbreak(42))
  mayor = mayors_headline(none, :comma)
  store_clipping(tab, mayor)
  wait_from_dawn(time - 1s)
  if is_by_touch { tab.tap("Scrapbook") } else { tab.press_in("Scrapbook", "enter") }
  wait(1s)
  button = tab.bounding_box("Put it back")
  expect tab.count("Put it back") == 1 and button.height >= 24
  expect is_inside(button, tab.bounding_box(css(".clipping")))
  expect not tab.overflows_horizontally(css("html, .book, .pages, .page, .clipping"))
  if is_by_touch {
    tab.tap("Put it back")
  } else {
    for key in ["tab", "tab", "tab", "enter"] { tab.press(key) }
    expect tab.is_focused("Scrapbook")
  }

  look_after(tab, 3s)
  (camera, sheet) = (opening_view(tab, model), model.edition.sheets[page_three])
  expect tab.count(css(".book")) == 0
  expect_story_in_plain_view(tab, model)
  expect Sighting { tab, camera, sheet }.legibility(headline_letters(sheet.layout, mayor)) > 90
  expect viewer.is_red(viewer.color_at(tab, camera.to_window(holding.pin_place(model, page_three))))
}
