import shading { vec2 }
import ./tests/helpers/player { dawn, pass_ticks, press_at }
import ./tests/helpers/viewer { story_corners }

test "carrying a comma to the edge of the window moves the camera along" {
  var world = dawn()
  start = world.camera.center
  press_at(edit world, world.outbreak.edition.misprint())
  world.obey(:drag(vec2(795, 250), Vec2.zero()))
  pass_ticks(edit world, 30)
  expect world.camera.center.x > start.x + 10 and (world.camera.center.y - start.y).abs() < 0.01
}

test "the tour pulls back to show every paper, unless the viewer has taken over" {
  var toured = dawn(), steered = dawn()
  press_at(edit steered, vec2(0, -90))
  pass_ticks(edit toured, 45 * 60)
  pass_ticks(edit steered, 45 * 60)
  expect toured.outbreak.edition.sheets.all(sheet => toured.camera.sees(sheet.center()))
  expect steered.camera == dawn().camera
}

test "on any seed, the opening view has page three's story and the misprint in the clearing" {
  set_time_limit(120s)
  var world = dawn(each(1..=60))
  places = story_corners(world.outbreak.edition) + [world.outbreak.edition.misprint() + vec2(0, 2)]

  // As it does for a viewer who has asked for less motion.
  world.obey(:toggle_tour)
  for width in 320..=2000 by 40 {
    for height in 340..=1400 by 40 {
      window = vec2(F32(width), F32(height))
      clearing = if width > height {
        Clearing { low: vec2(248, 0), high: window }
      } else {
        Clearing { low: vec2(0, 256), high: window - vec2(0, 40) }
      }

      world.resize(window, clearing)
      for at in places.map(place => world.camera.to_window(place)) {
        expect at.max(clearing.low).min(clearing.high) == at
      }
    }
  }
}

test "once the viewer has moved the camera, a resize doesn't take it back to the opening view" {
  var world = dawn()
  world.obey(:pan(vec2(400, 250), vec2(90, 0), 2))
  steered = copy world.camera
  world.resize(vec2(640, 342), Clearing { low: vec2(248, 0), high: vec2(640, 342) })
  expect world.camera == Camera { ..steered, window: vec2(640, 342) }
}
