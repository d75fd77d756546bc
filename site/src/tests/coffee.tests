// The cup, and its ring. How marks drink there is tested in life/coffee.tests.
import shading { vec2 }
import test_tabs { wait }
import ../life/cup { saucer }
import ../print/layout { page_size }
import ../world { World }
import ./helpers/player { dawn, move_between, pass_ticks, press_at, tap_at }
import ./helpers/viewer {
  color_at, colors_along, colors_around, is_ink, is_paper, look_after, on_page_three, open_table,
  point_at,
}

test "the cup can be picked up by its handle" {
  var world = dawn()
  press_at(edit world, saucer + vec2(16, -12))
  expect world.grip is :cup
}

// What the cup is standing on at this time since dawn.
fn under_cup_at(edit world: World, seconds: Int) -> Text {
  pass_ticks(edit world, seconds * 60 - world.outbreak.ticks)
  (cup, edition) = (world.outbreak.cup, world.outbreak.edition)
  if cup.stands_at(saucer) { return "its saucer" }

  sheet = edition.sheets[edition.nearest_sheet(cup.at)]
  on_sheet = sheet.placement.from_table(cup.at)
  expect cup.lift == 0 and 0 < on_sheet.x < page_size.x and 0 < on_sheet.y < page_size.y
  sheet.name()
}

const cup_rounds = [
  (99, "its saucer"),
  (105, "The Early Colon"),
  (129, "The Early Colon"),
  (135, "its saucer"),
  (239, "its saucer"),
  (245, "The Royal Proof"),
]

test "left alone, an unseen reader leaves the cup on a paper for a while, and later on another" {
  set_time_limit(120s)
  var world = dawn()
  for (seconds, place) in cup_rounds { expect under_cup_at(edit world, seconds) == place }
}

test "once the viewer has tapped the cup, it stays on its saucer and leaves no ring" {
  set_time_limit(120s)
  var world = dawn()
  pass_ticks(edit world, 60 * 60)
  tap_at(edit world, saucer)
  for (seconds, _) in cup_rounds { expect under_cup_at(edit world, seconds) == "its saucer" }
  expect world.outbreak.cup.rings.is_empty()
}

test "the misprint stays in sight while it jostles at the coffee" {
  var world = dawn()
  pass_ticks(edit world, 10 * 60)
  move_between(edit world, world.outbreak.edition.misprint(), vec2(0, -70))
  world.obey(:move_cup)
  for _ in 0..90 {
    pass_ticks(edit world, 60)
    misprint = world.outbreak.colony.swimmers[0]

    // A body is drawn along the way that it faces, so one that faces nowhere has no size.
    expect misprint.pose_at(world.outbreak.time()).facing.length() > 0.99
    if misprint.stain > 0 { return }
  }

  panic("it never drank")
}

test "the cup leaves a ring, which commas crowd while others stream down the gutters"
    with test_tabs {
  set_time_limit(600s)
  tab = open_table()
  tab.click("Coffee")
  look_after(tab, 3s)
  (middle, unit) = (viewer.canvas_size / 2, viewer.canvas_size.y / 106)
  expect is_ink(color_at(tab, middle + vec2(0, 3 * unit)))

  // It's dragged to where its ring will reach the margin, and then sent home.
  spot = on_page_three(100, 75.8)
  point_at(tab, middle)
  tab.pointer_down()
  point_at(tab, spot)
  wait(600ms)
  tab.pointer_up()
  wait(600ms)
  tab.click("Coffee")
  look_after(tab, 1s)
  stain = color_at(tab, spot + vec2(15 * unit, 0))
  expect stain.r > stain.b + 50 and is_paper(color_at(tab, spot + vec2(18 * unit, 0)))

  wait(75s)
  tab.click("Coffee")
  look_after(tab, 14s)

  // The top half of the ring is over the photograph's pale sky.
  expect colors_around(tab, middle, 16.6 * unit)[20..].count(color => color.b < 130) >= 8
  under_caption = colors_along(tab, on_page_three(5, 90.8), on_page_three(115, 90.8), 40)
  expect under_caption.count(color => not is_paper(color)) > 3
}
