// The table can be played by the keys alone.
import shading { vec2 }
import test_tabs { css, wait }
import ../camera { Clearing }
import ../life/lodging
import ../life/outbreak { Outbreak }
import ../life/swimmer { Berth }
import ../rules/headline { Headline }
import ../world
import ./helpers/player { dawn, pass_ticks, resize }
import ./helpers/viewer { color_at, is_ink, look_after, open_table, steer_to }

test "Space lifts only what's in sight, and holds it in the middle even if the window shrinks" {
  var world = dawn()
  world.obey(:pan(vec2(400, 250), vec2(0, 200), 1))
  world.obey(:lift_or_set_down)
  expect world.grip is :nothing

  world.obey(:pan(vec2(400, 250), vec2(0, -200), 1))
  world.obey(:lift_or_set_down)
  middle = world.camera.center
  resize(edit world, vec2(300, 200), Clearing { low: vec2(135, 0), high: vec2(300, 200) })
  pass_ticks(edit world, 30)
  expect (world.outbreak.colony.swimmers[0].at_next_beat() - middle).length() < 0.01
}

test "the keyboard takes the comma out of a headline, and the tiger shark is whole again"
    with test_tabs {
  set_time_limit(600s)
  tab = open_table()
  wait(13s)
  expect tab.is_visible("MAYOR BUYS TIGER, SHARK TANK")
  for key in ["up", "up", "left", "space", "down", "down", "down", "space"] {
    tab.press_in(css("canvas"), key)
  }

  wait(400ms)
  expect tab.is_visible("MAYOR BUYS TIGER SHARK TANK")
}

test "by keys alone, the viewer ferries a comma to every paper, traces it and sets the cup down"
    with test_tabs {
  set_time_limit(600s)
  (tab, model) = (open_table(), Outbreak(1))
  var view = viewer.first_view(model)
  tab.press("tab")
  for sheet, desk in model.desks {
    tab.press("space")
    steer_to(tab, edit view, lodging.place_of(model, Berth { sheet, gap: 1 }))
    tab.press("space")
    wait(200ms)
    expect tab.is_visible(Headline { ..desk.story.headline, marks: [none, :comma, none] }.text())
  }

  // It's set down on bare paper, where it's in the middle to be touched.
  tab.press("space")
  steer_to(tab, edit view, model.edition.sheets[5].center())
  for key in ["space", "escape", "enter"] { tab.press(key) }
  wait(200ms)
  expect tab.has_text(css(".notice h2"), "Comma no.")

  tab.press("escape")
  tab.press_in("Coffee", "enter")
  look_after(tab, 3s)
  expect is_ink(color_at(tab, view.to_window(view.center + vec2(0, 3))))
}
