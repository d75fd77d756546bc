// The cup, and its ring. How marks drink there is tested in life/coffee.tests.
import shading { vec2 }
import test_tabs { wait }
import ../life/cup { saucer }
import ../world
import ./helpers/player { dawn, move_between, pass_ticks, press_at }
import ./helpers/viewer {
  color_at, colors_along, colors_around, is_ink, is_paper, look_after, on_page_three, open_table,
  point_at,
}

test "the cup can be picked up by its handle" {
  var world = dawn()
  press_at(edit world, saucer + vec2(16, -12))
  expect world.grip is :cup
}

test "the misprint stays in sight while it jostles at the coffee" {
  var world = dawn()
  pass_ticks(edit world, 10 * 60)
  move_between(edit world, world.outbreak.edition.misprint(), vec2(0, -70))
  world.obey(:move_cup)
  for _ in 0..90 {
    pass_ticks(edit world, 60)
    misprint = world.outbreak.colony.swimmers[0]

    // A body is drawn along the way that it faces, so one that faces nowhere has no size.
    expect misprint.glide.pose_at(world.outbreak.time()).facing.length() > 0.99
    if misprint.stain > 0 { return }
  }

  panic("it never drank")
}

test "the cup leaves a ring, which commas crowd while others stream down the gutters"
    with test_tabs {
  set_time_limit(600s)
  tab = open_table()
  tab.click("Coffee")
  look_after(tab, 3s)
  (middle, unit) = (viewer.canvas_size / 2, viewer.canvas_size.y / 106)
  expect is_ink(color_at(tab, middle + vec2(0, 3 * unit)))

  // It's dragged to where its ring will reach the margin, and then sent home.
  spot = on_page_three(100, 75.8)
  point_at(tab, middle)
  tab.pointer_down()
  point_at(tab, spot)
  wait(600ms)
  tab.pointer_up()
  wait(600ms)
  tab.click("Coffee")
  look_after(tab, 1s)
  stain = color_at(tab, spot + vec2(15 * unit, 0))
  expect stain.r > stain.b + 50 and is_paper(color_at(tab, spot + vec2(18 * unit, 0)))

  wait(75s)
  tab.click("Coffee")
  look_after(tab, 14s)

  // The top half of the ring is over the photograph's pale sky.
  expect colors_around(tab, middle, 16.6 * unit)[20..].count(color => color.b < 130) >= 8
  under_caption = colors_along(tab, on_page_three(5, 90.8), on_page_three(115, 90.8), 40)
  expect under_caption.count(color => not is_paper(color)) > 3
}
