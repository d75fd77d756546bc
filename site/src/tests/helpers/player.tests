// Helpers for the tests that play a World with no page, which is much quicker.
import random { Rng }
import shading { Vec2, vec2 }
import ../../camera { Clearing, Viewport }
import ../../life/holding
import ../../life/lodging
import ../../life/swimmer { Berth }
import ../../print/edition { Seed, page_three, sheet_count }
import ../../rules/headline { Mark, gap_count }
import ../../world { Command, World }

pub fn dawn(seed: Seed = 1) -> World {
  var world = World(seed, vec2(800, 500))
  trail_clearing = Clearing { low: vec2(248, 0), high: vec2(800, 460) }
  world.resize(Viewport { ..Viewport(world.camera.window), trail_clearing })
  world
}

// To a window that has the same clearing for a story and for a trail.
pub fn resize(edit world: World, size: Vec2, clearing: Clearing) {
  world.resize(Viewport { size, story_clearing: clearing, trail_clearing: clearing })
}

pub fn pass_ticks(edit world: World, ticks: Int) {
  for _ in 0..ticks { world.tick() }
}

// These take places on the table.
pub fn press_at(edit world: World, point: Vec2) {
  world.obey(:press(world.camera.to_window(point)))
}

pub fn drag_to(edit world: World, point: Vec2) {
  world.obey(:drag(world.camera.to_window(point), Vec2.zero()))
}

pub fn tap_at(edit world: World, point: Vec2) {
  press_at(edit world, point)
  world.obey(:release(true))
}

pub fn move_between(edit world: World, from: Vec2, to: Vec2) {
  press_at(edit world, from)
  drag_to(edit world, to)
  world.obey(:release(false))
}

pub fn carry_off(edit world: World, slot: Size, is_by_key: Bool = false) {
  if is_by_key {
    from = world.camera.to_window(place_of(world, slot))
    world.obey(:pan(world.camera.window / 2, world.camera.window / 2 - from, 1))
    world.obey(:lift_or_set_down)
  } else {
    press_at(edit world, place_of(world, slot))
    drag_to(edit world, world.camera.center)
  }

  expect world.grip is :swimmer(held, _) and held == slot
}

pub fn gap_of(world: World, sheet: Size, gap: Int) -> Vec2 {
  lodging.place_of(world.outbreak, Berth { sheet, gap })
}

pub fn place_of(world: World, slot: Size) -> Vec2 {
  world.outbreak.colony.swimmers[slot].at(world.outbreak.time())
}

// The slot of a comma that's swimming down a gutter.
pub fn in_gutter(world: World) -> Size {
  world.outbreak.colony.swimmers.find_where(
    one => one.mark == :comma and one.errand is :cruising(_)
  ) else panic("the gutters are empty")
}

pub fn is_held(world: World, sheet: Size = page_three) -> Bool {
  holding.is_held(world.outbreak, sheet)
}

// ## A viewer who acts at random

pub fn meddle(edit world: World, edit rng: Rng) {
  (here, there) = (somewhere(world, edit rng), somewhere(world, edit rng))
  match rng.below(8) {
    0 => press_at(edit world, here)
    1 => drag_to(edit world, there)
    2 => world.obey(:release(rng.chance(0.5)))
    3 => world.obey(buttons[rng.below(buttons.size)])
    else => move_between(edit world, here, there)
  }
}

// A place to press or drag to: mostly a gap in any headline, or a swimmer of any kind.
fn somewhere(world: World, edit rng: Rng) -> Vec2 {
  swimmers = world.outbreak.colony.swimmers
  match rng.below(11) {
    0 => world.outbreak.cup.at
    1 => vec2(F32(rng.between(-400, 400)), F32(rng.between(-300, 300)))
    2..=5 => gap_of(world, rng.below(sheet_count), rng.below(gap_count))
    6 => holding.pin_place(world.outbreak, rng.below(sheet_count))
    else => {
      (mark, from) = (Mark.all[rng.below(3)], rng.below(swimmers.size))
      found = swimmers[from..].first_where(swimmer => swimmer.mark == mark) else swimmers[from]
      found.at(world.outbreak.time())
    }
  }
}

const buttons: [Command; _] = [
  :zoom(0.5),
  :zoom(2),
  :show_table,
  :show_latest_news,
  :show_courtship,
  :show_trail,
  :put_out_trail,
  :move_cup,
  :toggle_tour,
]
