import shading { vec2 }
import ./life/colony { Birth }
import ./life/morning { add_mark }
import ./print/edition { page_three }
import ./tests/helpers/viewer { commas_in }

test "a birth notice gives the mark's own parent, time and paper, however full the register is" {
  var outbreak = Outbreak(1)
  elsewhere = Birth { at: outbreak.edition.sheets[4].center(), time: 10 }
  for _ in 1..90_000 { _ = outbreak.colony.register(0, elsewhere) }
  parent = add_mark(edit outbreak, :comma, elsewhere.at, time: elsewhere.time)
  on_page_two = outbreak.edition.sheets[0].center()
  child = add_mark(edit outbreak, :semicolon, on_page_two, parent: parent, time: 60)
  expect BirthNotice(outbreak, Trail(outbreak, :swimmer(child))) == BirthNotice {
    title: "Semicolon no. 90,002",
    details: "Born to no. 90,001 at 6:45 am on page two, 2 generations from the misprint.",
  }
}

test "the bar shows whichever headline changed last" {
  set_time_limit(120s)
  var world = World(42, vec2(800, 500)), changes = 0
  for _ in 0..150 * 60 {
    before = world.outbreak.desks.map(desk => desk.story.headline)
    world.tick()
    changed = world.outbreak.desks
      .map(desk => desk.story.headline)
      .filter(headline => not before.has(headline))
    if changed.is_empty() { continue }
    changes += 1
    expect changed.any(headline => headline.text() == Bulletin(world).headline)
  }

  expect changes > 30
}

test "the count doesn't leap when page three's photograph hatches" {
  var world = World(1, vec2(800, 500))
  expect Bulletin(world).census == "One comma too many"
  while Bulletin(world).clock != "5:47 am" {
    expect commas_in(Bulletin(world).census) < 100
    world.tick()
  }

  expect world.outbreak.desks[page_three].shoal.members.size == 11_520
  while Bulletin(world).clock != "8:00 am" { world.tick() }
  expect 20_000 <= commas_in(Bulletin(world).census) <= 24_000
}

test "at 5:46 am a dot that isn't counted still has its number, and a trail to the misprint" {
  var world = World(1, vec2(800, 500))
  while Bulletin(world).clock != "5:46 am" { world.tick() }
  corner = world.outbreak.edition.sheets[page_three].photo().to_table(vec2(100, 45))
  world.obey(:press(world.camera.to_window(corner)))
  world.obey(:release(true))
  expect world.trail is some(lit) and lit.subject is :dot(_, _) and lit.ancestry.last() == 0
  expect Bulletin(world).notice is some(notice) and notice.title.starts_with("Comma no. 10,2")
}

test "all morning, the count is of the commas that are swimming, in a headline or being carried" {
  set_time_limit(120s)
  var world = World(each(1, 42, 999_999), vec2(800, 500))
  for second in 0..150 {
    if second % 20 == 15 { world.obey(:lift_or_set_down) }

    // One that has dried up is struck off at the next census, within a second.
    drying =
      world.outbreak.colony.swimmers.count(one => one.mark == :comma and one.errand is :drying)
    for _ in 0..60 { world.tick() }
    living =
      world.outbreak.colony.swimmers.count(one => one.mark == :comma and one.errand is not :gone)
    expect living <= commas_in(Bulletin(world).census) <= living + drying
    if second == 15 { expect world.grip is :swimmer(_, _) }
  }
}
