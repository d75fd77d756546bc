// Where the camera goes, by itself and when it's steered.
import shading { Vec2, vec2 }
import test_tabs { css, wait }
import ../camera { Camera, Clearing, whole_table }
import ../life/morning
import ../print/display { headline_letters }
import ../print/edition { Edition, page_three }
import ../world
import ./helpers/player { dawn, pass_ticks, press_at, resize }
import ./helpers/proofreader { Sighting }
import ./helpers/viewer {
  bare_table, color_at, in_shot, is_paper, is_wood, look_after, look_from_dawn, open_table,
  opening_view, point_at, story_corners,
}

test "on any seed, the opening view has page three's story and the misprint in the clearing" {
  set_time_limit(120s)
  var world = dawn(each(1..=60))
  places = story_corners(world.outbreak.edition) + [world.outbreak.edition.misprint() + vec2(0, 2)]

  // As it does for a viewer who has asked for less motion.
  world.obey(:toggle_tour)
  for width in 320..=2000 by 40 {
    for height in 340..=1400 by 40 {
      window = vec2(F32(width), F32(height))
      clearing = if width > height {
        Clearing { low: vec2(248, 0), high: window }
      } else {
        Clearing { low: vec2(0, 256), high: window - vec2(0, 40) }
      }

      resize(edit world, window, clearing)
      for at in places.map(place => world.camera.to_window(place)) {
        expect at.max(clearing.low).min(clearing.high) == at
      }
    }
  }
}

test "once the viewer has moved the camera, a resize doesn't take it back to the opening view" {
  var world = dawn()
  world.obey(:pan(vec2(400, 250), vec2(90, 0), 2))
  steered = copy world.camera
  resize(edit world, vec2(640, 342), Clearing { low: vec2(248, 0), high: vec2(640, 342) })
  expect world.camera == Camera { ..steered, window: vec2(640, 342) }
}

test "the tour pulls back to show every paper, unless the viewer has taken over" {
  var toured = dawn(), steered = dawn()
  press_at(edit steered, vec2(0, -90))
  pass_ticks(edit toured, 45 * 60)
  pass_ticks(edit steered, 45 * 60)
  expect toured.outbreak.edition.sheets.all(sheet => toured.camera.sees(sheet.center()))
  expect steered.camera == dawn().camera
}

test "carrying a comma to the edge of the window moves the camera along" {
  var world = dawn()
  start = world.camera.center
  press_at(edit world, world.outbreak.edition.misprint())
  world.obey(:drag(vec2(795, 250), Vec2.zero()))
  pass_ticks(edit world, 30)
  expect world.camera.center.x > start.x + 10 and (world.camera.center.y - start.y).abs() < 0.01
}

// ## On the screen

test "the table can be dragged, and shown whole" with test_tabs {
  set_time_limit(600s)
  tab = open_table()
  expect tab.attribute("Tour", "aria-pressed") == "true"
  point_at(tab, vec2(400, 200))
  tab.pointer_down()
  point_at(tab, vec2(100, 200))
  tab.pointer_up()
  look_after(tab, 200ms)
  expect is_wood(color_at(tab, bare_table() - vec2(300, 0)))
  expect tab.attribute("Tour", "aria-pressed") == "false"

  tab.click("Show all")
  look_after(tab, 2s)
  for sheet in Edition(1).sheets {
    grass = color_at(tab, in_shot(whole_table, sheet.photo().to_table(vec2(24, 47))))
    expect grass.g > grass.b + 15 and grass.g >= grass.r - 10
  }
}

test "Show all brings back a table that was shown whole and then dragged aside" with test_tabs {
  set_time_limit(600s)
  tab = open_table()
  tab.click("Show all")
  wait(2s)
  expect tab.attribute("Show all", "aria-disabled") == "true"
  point_at(tab, vec2(830, 380))
  tab.pointer_down()
  point_at(tab, vec2(230, 10))
  tab.pointer_up()
  wait(400ms)
  expect tab.attribute("Show all", "aria-disabled") != "true"

  tab.click("Show all")
  look_after(tab, 2s)
  corner = Edition(1).sheets[page_three].placement.to_table(vec2(116, 40))
  expect is_paper(color_at(tab, in_shot(whole_table, corner)))
}

test "the wheel zooms out, and a pinch zooms in without picking anything up" with test_tabs {
  set_time_limit(600s)
  tab = open_table()
  point_at(tab, viewer.canvas_size / 2)
  for _ in 0..2 { tab.scroll_by(css("canvas"), 0, 500) }
  look_after(tab, 200ms)
  expect is_wood(color_at(tab, vec2(490, 40)))

  tab.finger_down(css("canvas"), 470, 226)
  tab.finger_down(css("canvas"), 510, 226, finger: 2)
  tab.finger_move(css("canvas"), 570, 226, finger: 2)
  tab.finger_up()
  tab.finger_up(finger: 2)
  look_after(tab, 200ms)
  expect not is_wood(color_at(tab, vec2(490, 40))) and tab.count(css(".notice")) == 0
}

test "in a browser that asks for reduced motion, there's no tour until Tour is pressed"
    with test_tabs {
  set_time_limit(600s)
  (tab, model) = (open_table(has_reduced_motion: true), morning.outbreak_after(45))
  expect tab.attribute("Tour", "aria-pressed") == "false"
  look_from_dawn(tab, 45s)
  (sheet, headline) = (model.edition.sheets[page_three], model.desks[page_three].story.headline)
  seen = Sighting { tab, camera: opening_view(tab, model), sheet }
  expect seen.legibility(headline_letters(sheet.layout, headline)) > 90
  expect is_wood(color_at(tab, bare_table())) and tab.attribute("Tour", "aria-pressed") == "false"

  tab.click("Tour")
  wait(200ms)
  expect tab.attribute("Tour", "aria-pressed") == "true"
}
