// A held headline changes only by the viewer's hand, and wears a pin. How long a hold lasts is
// tested in life/holding.tests.
import shading { vec2 }
import test_tabs { css }
import ../life/holding
import ../life/morning
import ../life/outbreak { Outbreak }
import ../print/edition { page_three }
import ../world { World }
import ./helpers/player {
  dawn, gap_of, in_gutter, is_held, move_between, pass_ticks, place_of, press_at, tap_at,
}
import ./helpers/viewer {
  color_at, drop_spot, gap_on_screen, is_pale, look_after, open_table, shows_pin, steer_to,
}

// Seed 1 after this many seconds, once this gap's mark has been dropped on page three's small
// print.
fn held_at(seconds: Int, gap: Int) -> World {
  var world = dawn()
  pass_ticks(edit world, seconds * 60)
  move_between(edit world, gap_of(world, page_three, gap), world.outbreak.edition.misprint())
  expect is_held(world)
  world
}

test "a touch on a headline's comma holds nothing, and nor does a third that's dropped on it" {
  var world = dawn()
  pass_ticks(edit world, 25 * 60)
  tap_at(edit world, gap_of(world, page_three, each(0, 1)))
  expect world.trail is not none and not is_held(world)

  move_between(edit world, world.outbreak.edition.misprint(), gap_of(world, page_three, 2))
  expect world.take_moved() == :one(0) and not is_held(world)
}

test "a touch on the pin ends its own story's hold, but a drag from it only moves the view" {
  var world = held_at(25, 0)
  move_between(edit world, place_of(world, in_gutter(world)), gap_of(world, 5, 1))
  (pin, before) = (holding.pin_place(world.outbreak, page_three), copy world.camera)
  press_at(edit world, pin)
  world.obey(:drag(world.camera.to_window(pin) + 30, vec2(30, 30)))
  world.obey(:release(false))
  expect is_held(world) and world.camera != before

  tap_at(edit world, pin + vec2(0, 10))
  expect is_held(world)
  tap_at(edit world, pin + vec2(each(0, 3, -5), 0))
  expect not is_held(world) and is_held(world, 5)
}

test "however brief a hold was, the headline's marks have their whole stay after it" {
  var world = held_at(40, 1)
  slot = morning.lodger(world.outbreak, page_three, 0)
  expect world.outbreak.colony.swimmers[slot].beats > 25
  pass_ticks(edit world, each(0, 1, 59, 60, 61, 600))
  tap_at(edit world, holding.pin_place(world.outbreak, page_three))
  pass_ticks(edit world, 25 * 60)
  expect morning.lodger(world.outbreak, page_three, 0) == slot
  pass_ticks(edit world, 11 * 60)
  expect world.outbreak.colony.swimmers[slot].errand is not :lodged(_)
}

test "Enter sets down what the keys hold, and doesn't touch the pin that this brings" {
  var world = dawn()
  world.obey(:lift_or_set_down)
  pin = holding.pin_place(world.outbreak, page_three)
  world.obey(
    :pan(world.camera.window / 2, world.camera.window / 2 - world.camera.to_window(pin), 1)
  )
  world.tick()
  tap_at(edit world, pin)
  expect is_held(world)
}

// ## On the screen

test "a held story wears a pin until that's touched, by mouse, finger or Enter" with test_tabs {
  set_time_limit(600s)
  way = each("mouse", "finger", "keys")
  tab = open_table(has_touch_screen: way == "finger")
  var view = viewer.first_view(Outbreak(1))
  look_after(tab, 13s)
  expect not shows_pin(tab, view)
  viewer.drag(tab, gap_on_screen(0), drop_spot())
  tab.press("escape")
  look_after(tab, 1s)
  expect shows_pin(tab, view)

  pin = holding.pin_place(Outbreak(1), page_three)
  if way == "mouse" {
    viewer.touch(tab, view.to_window(pin))
  } else if way == "finger" {
    tab.finger_down(css("canvas"), F64(view.to_window(pin).x), F64(view.to_window(pin).y))
    tab.finger_up()
  } else {
    steer_to(tab, edit view, pin)
    tab.press("enter")
  }

  look_after(tab, 400ms)
  expect is_pale(color_at(tab, view.to_window(pin)))
}
