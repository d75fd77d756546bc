// A headline's marks are the swimmers that sit in it, however the viewer carries them in and out.
import random
import shading { Vec2, vec2 }
import test_tabs { css, wait }
import ../life/morning { expect_headlines_match_lodgers }
import ../life/swimmer
import ../print/edition { Edition, page_three, sheet_count }
import ../rules/headline { Mark, tiger_shark_tank }
import ../rules/scrapbook { all_readings }
import ../world { World }
import ./helpers/player { dawn, drag_to, gap_of, meddle, move_between, pass_ticks, press_at }
import ./helpers/viewer {
  color_at, colors_along, colors_near, drag, drop_spot, gap_on_screen, in_photo, is_ink, is_orange,
  is_red, look_after, on_screen, open_table, point_at,
}

test "a comma is ferried into a headline, and from there to another paper, which it then infests" {
  var world = dawn()
  move_between(
    edit world,
    world.outbreak.edition.misprint(),
    gap_of(world, page_three, 1) + vec2(9, -5),
  )
  expect world.outbreak.desks[page_three].story.headline.text() == "MAYOR BUYS TIGER SHARK, TANK"

  move_between(edit world, gap_of(world, page_three, 1), gap_of(world, 5, 0))
  pass_ticks(edit world, 170)
  expect world.outbreak.desks[page_three].story.pictured.caption()
    == "The mayor now owns a tiger shark tank."
  expect world.outbreak.desks[5].story.headline.marks == [some(:comma), none, none]
  expect world.outbreak.colony.census.by_sheet[5] > 1
}

test "a comma that's let go anywhere else swims off, with its trail still lit" {
  var world = dawn()
  move_between(edit world, world.outbreak.edition.misprint(), vec2(0, -90))
  expect world.outbreak.colony.swimmers[0].errand is :straying and world.trail is not none
  pass_ticks(edit world, 120)
  expect 3 < (world.outbreak.colony.swimmers[0].at_next_beat() - vec2(0, -90)).length() < 20
}

type Meddling = press(spot: u8) | drag(spot: u8) | release(is_tap: Bool) | space | wait(ticks: u8)

// Mostly the gaps of two headlines, so that steps get in each other's way.
fn spot_of(world: World, spot: u8) -> Vec2 {
  if spot % 7 == 0 { world.outbreak.edition.misprint() } else { gap_of(world, spot % 2, spot % 3) }
}

test "whatever the viewer does, headlines match their marks and none is left in the air" (
  steps: List<Meddling>,
) {
  set_time_limit(120s)
  var world = dawn()
  move_between(edit world, world.outbreak.edition.misprint(), gap_of(world, 1, 1))
  for step in steps {
    match step {
      :press(spot) => press_at(edit world, spot_of(world, spot))
      :drag(spot) => drag_to(edit world, spot_of(world, spot))
      :release(is_tap) => world.obey(:release(is_tap))
      :space => world.obey(:lift_or_set_down)
      :wait(ticks) => pass_ticks(edit world, ticks)
    }

    expect_headlines_match_lodgers(world.outbreak)
  }

  world.obey(:release(false))
  expect world.outbreak.colony.swimmers.all(swimmer => swimmer.errand is not :carried)
}

fn punctuation(world: World) -> List<(Size, Mark)> {
  var marks = List<(Size, Mark)>()
  for sheet, desk in world.outbreak.desks {
    marks.append(desk.story.headline.marks.filter_map(mark => some((sheet, try mark))))
  }

  marks
}

// A world that ignored its viewer would keep World's claims, and they don't say where marks stand.
test "in a busy morning, the viewer ferries every kind of mark to every paper, and out again" {
  set_time_limit(300s)
  seed = each(2, 42, 999_999)
  var world = dawn(seed), rng = random.new(seed)
  var brought = Set<(Size, Mark)>(), removed = Set<(Size, Mark)>()
  for round in 0..6 {
    for _ in 0..600 {
      before = punctuation(world)
      meddle(edit world, edit rng)
      after = punctuation(world)
      for mark in after.filter(one => not before.has(one)) { brought.add(mark) }
      for mark in before.filter(one => not after.has(one)) { removed.add(mark) }
      expect_headlines_match_lodgers(world.outbreak)
      pass_ticks(edit world, rng.below(4))
    }

    // This lets old stories be replaced, perhaps while the viewer has hold of something. One
    // rest is long enough for the holds to run out first.
    pass_ticks(edit world, (if round == 3 { 280 } else { 40 }) * 60)
  }

  expect brought.size == removed.size == 3 * sheet_count
  expect world.outbreak.desks.any(desk => desk.reprints > 0)
}

test "the painter is told of every swimmer that the viewer moves between its beats" {
  set_time_limit(120s)
  var world = dawn(), rng = random.new(1), singly = 0, together = 0
  pass_ticks(edit world, 30 * 60)
  for _ in 0..400 {
    _ = world.take_moved()
    before = world.outbreak.colony.swimmers.map(one => one.glide)
    for _ in 0..=rng.below(2) { meddle(edit world, edit rng) }
    if rng.chance(0.1) {
      world.obey(:put_back(all_readings(tiger_shark_tank)[rng.below(18)]))
    }

    moved = world.take_moved()
    for slot, swimmer in world.outbreak.colony.swimmers {
      if swimmer.glide == before[slot] { continue }
      expect moved == :one(slot) or moved is :several
      if moved is :several { together += 1 } else { singly += 1 }
    }

    pass_ticks(edit world, rng.below(4))
  }

  expect singly > 50 and together > 50
}

// ## On the screen

test "the misprint is ferried to the headline, and the tiger shark leaves its tank" with test_tabs {
  set_time_limit(600s)
  tab = open_table()
  point_at(tab, on_screen(Edition(1).misprint()))
  tab.pointer_down()
  point_at(tab, drop_spot())
  look_after(tab, 400ms)
  expect tab.texts(css(".notice h2, .notice p"))
    == ["Comma no. 1", "The first misprint. All the others descend from it."]
  expect is_ink(color_at(tab, drop_spot()))
  expect colors_along(tab, gap_on_screen(1), gap_on_screen(1) + vec2(0, 15), 16).any(is_red)

  point_at(tab, gap_on_screen(1) + vec2(20, -10))
  tab.pointer_up()
  look_after(tab, 200ms)
  expect tab.is_visible("MAYOR BUYS TIGER SHARK, TANK") and is_ink(color_at(tab, gap_on_screen(1)))
  look_after(tab, 3s)
  flank = colors_along(tab, in_photo(39, 37), in_photo(51, 37), 24)
  expect flank.count(is_orange) >= 3 and flank.count(is_ink) >= 3
  expect colors_near(tab, in_photo(88, 38)).any(color => color.g > color.b + 40 and color.r < 110)
}
