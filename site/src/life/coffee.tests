import ./cup { Cup }
import ./morning { outbreak_after, run }

fn crowd_at(outbreak: Outbreak, center: Vec2) -> Int {
  outbreak.colony.swimmers.count(swimmer => 15 < (swimmer.at_next_beat() - center).length() < 24)
}

test "commas crowd a ring, raise exclamation marks afterward, and leave it once it's dry" {
  set_time_limit(120s)
  var outbreak = outbreak_after(70)
  outbreak.is_cup_the_viewers = true
  on_photo = outbreak.edition.sheets[1].placement.to_table(vec2(60, 58))
  expect crowd_at(outbreak, on_photo) < 20 and outbreak.colony.census.count(:exclamation) == 0

  outbreak.cup.move_to(on_photo)
  run(edit outbreak, 15)
  expect crowd_at(outbreak, on_photo) > 500

  outbreak.cup.move_to(saucer)
  run(edit outbreak, 70)
  expect crowd_at(outbreak, on_photo) < 20 and outbreak.colony.census.count(:exclamation) > 0
}

test "the cup leaves one ring where it's set down, and none in the air or on its saucer" {
  var held = Cup()
  held.hold_over(vec2(10, 20))
  for _ in 0..99 { held.tick(0) }
  expect held.rings.is_empty()

  held.let_go()
  for _ in 0..99 { held.tick(0) }
  held.move_to(saucer + vec2(5, 5))
  for _ in 0..99 { held.tick(0) }
  expect held.rings.map(ring => ring.at) == [vec2(10, 20)] and held.stands_at(saucer)
}
