// A comma courts a full stop, but only while it's there. The dance itself is tested in
// life/courtship.tests.
import math
import random
import shading { Vec2, vec2 }
import test_tabs { wait }
import ../life/courtship { Stop }
import ../life/swimmer
import ../life/trail { Trail }
import ../tour
import ../world { World }
import ./helpers/player { carry_off, dawn, move_between, pass_ticks, place_of, press_at }
import ./helpers/viewer {
  color_at, colors_around, is_blue, is_ink, is_red, look_after, open_table, point_at,
}

// Seed 42 after 25 seconds, as soon as a comma has made this many quarter turns around its stop.
// Gives that comma's slot, and where the stop is.
fn mid_dance(beats: Int) -> (World, Size, Vec2) {
  var world = dawn(42)
  pass_ticks(edit world, 25 * 60)
  loop {
    world.tick()
    for slot, swimmer in world.outbreak.colony.swimmers {
      if swimmer.errand is :courting(stop)
          and swimmer.beats == beats
          and swimmer.glide.start == world.outbreak.time() {
        return (world, slot, world.outbreak.stops[swimmer.sheet][stop].at)
      }
    }
  }
}

fn children_of(world: World, stop: Vec2) -> Int {
  world.outbreak.colony.births.count(birth => birth.at == stop)
}

test "once its suitor is carried off, a stop isn't shown as a courtship, and has no child" {
  var (world, slot, stop) = mid_dance(each(1, 2, 4))
  carry_off(edit world, slot, is_by_key: each(false, true))
  for _ in 0..7 * 60 {
    expect tour.courtship_shot(world.outbreak)?.center != some(stop)
    world.tick()
  }

  expect children_of(world, stop) == 0
}

fn stop_at(world: World, at: Vec2) -> Stop {
  world.outbreak.stops.flat_map(stops => stops).first_where(stop => stop.at == at)
    else panic("there's no stop there")
}

test "a jilted stop loses its blush within a second, and can be courted again" {
  var (world, slot, stop) = mid_dance(each(1, 2, 6, 11))
  carry_off(edit world, slot)
  expect stop_at(world, stop).promised_until <= world.outbreak.time()
  pass_ticks(edit world, 59)
  expect stop_at(world, stop).blushes_until < world.outbreak.time()

  world.obey(:release(false))
  for _ in 0..600 {
    pass_ticks(edit world, 60)
    if stop_at(world, stop).is_courted { return }
  }

  panic("nobody came")
}

test "a suitor that's only touched lights its trail, dances on and has its child" {
  var (world, slot, stop) = mid_dance(2)
  press_at(edit world, place_of(world, slot))
  world.obey(:release(true))
  expect world.trail is some(lit) and lit.subject == :swimmer(slot)
  pass_ticks(edit world, 8 * 60)
  expect stop_at(world, stop).is_courted and children_of(world, stop) == 1
}

fn child_at(world: World, stop: Vec2) -> Size {
  world.outbreak.colony.swimmers.find_where(one => one.errand == :growing_up(stop))
    else panic("there's no child")
}

test "a child whose parent is carried off grows up as usual, with its trail through that parent" {
  var (world, slot, stop) = mid_dance(5)
  var undisturbed = copy world
  (parent, child) = (world.outbreak.colony.swimmers[slot].id, child_at(world, stop))
  carry_off(edit world, slot)
  expect not stop_at(world, stop).is_courted
  pass_ticks(edit world, 7 * 60)
  pass_ticks(edit undisturbed, 7 * 60)
  grown = world.outbreak.colony.swimmers[child]
  expect grown == undisturbed.outbreak.colony.swimmers[child] and grown.errand is :straying

  trail = Trail(world.outbreak, :swimmer(child))
  points = trail.points(world.outbreak)
  expect points[1..3] == [stop, world.outbreak.colony.births[parent].at]
  expect points.last() == world.outbreak.edition.misprint()
}

test "lifting the child ends nothing" {
  var (world, slot, stop) = mid_dance(8)
  carry_off(edit world, child_at(world, stop))
  pass_ticks(edit world, 2 * 60)
  expect stop_at(world, stop).is_courted
    and stop_at(world, stop).blushes_until > world.outbreak.time() + 1
  expect world.outbreak.colony.swimmers[slot].errand is :courting(_)
}

// World's claim doesn't say where a suitor is, or that Courtship finds a dance whenever there is
// one.
test "however many suitors are carried off, Courtship goes to the newest dance that's left" {
  set_time_limit(120s)
  seed = each(2, 42, 999_999)
  var world = dawn(seed), rng = random.new(seed), lifted = Set<Int>()
  pass_ticks(edit world, 20 * 60)
  for _ in 0..600 {
    beats = rng.below(12)
    found = world.outbreak.colony.swimmers.find_where(
      one => one.errand is :courting(_) and one.beats == beats
    )
    if found is some(slot) and rng.chance(0.25) {
      move_between(edit world, place_of(world, slot), place_of(world, slot) + vec2(0, 30))
      if world.take_moved() == :one(slot) { lifted.add(beats) }
    }

    expect_newest_dance(world)
    pass_ticks(edit world, rng.below(20))
  }

  // They were lifted on their way, and at every beat of the dance.
  expect lifted.size == 12
}

fn expect_newest_dance(world: World) {
  dancers =
    world.outbreak.colony.swimmers.filter(one => one.errand is :courting(_) and one.beats > 0)
  shot = tour.courtship_shot(world.outbreak)
  expect (shot is none) == dancers.is_empty()
  began = dancers.map(one => one.glide.start - F32(one.beats)).max() else return
  expect dancers.any(
    one => one.glide.start - F32(one.beats) > began - 0.01
      and shot is some(seen)
      and (one.at_next_beat() - seen.center).length() < 2.1
  )
}

// ## On the screen

test "close up, a comma dances around a blushing stop, and they raise a blue semicolon"
    with test_tabs {
  set_time_limit(600s)
  tab = open_table()
  expect tab.is_disabled("Courtship")
  expect test_tabs.becomes_true(40s, () => tab.is_enabled("Courtship"))
  tab.click("Courtship")
  look_after(tab, 3s)
  (stop, unit) = (viewer.canvas_size / 2, viewer.canvas_size.y / 14)
  expect is_red(color_at(tab, stop))
  expect colors_around(tab, stop, 1.1 * unit).any(is_red)
  expect not colors_around(tab, stop, 1.05 * unit).any(is_blue)

  look_after(tab, 6s)
  expect colors_around(tab, stop, 1.05 * unit).any(is_blue)
  expect colors_around(tab, stop, 2 * unit).any(is_red)
}

test "a second after a dancing comma is dragged away, its stop is plain print" with test_tabs {
  set_time_limit(600s)
  tab = open_table("/?seed=42")
  wait(25s)
  tab.click("Courtship")
  look_after(tab, 1400ms)
  (stop, unit) = (viewer.canvas_size / 2, viewer.canvas_size.y / 14)
  expect is_red(color_at(tab, stop))
  expect colors_around(tab, stop, 1.6 * unit).count(is_blushing) > 20

  // The suitor is the one that's flushed.
  turn = colors_around(tab, stop, 1.1 * unit).find_where(color => is_red(color) and color.r < 180)
    else panic("nobody is dancing")
  point_at(tab, stop + shading.direction(F32(turn) * math.tau / 40) * (1.1 * unit))
  tab.pointer_down()
  point_at(tab, vec2(600, 100))
  tab.pointer_up()
  tab.press("escape")
  look_after(tab, 1s)
  expect is_ink(color_at(tab, stop))
  for radius in [0.25, 0.8, 1.6] {
    expect not colors_around(tab, stop, F32(radius) * unit).any(is_blushing)
  }
}

fn is_blushing(color: test_tabs.TestColor) -> Bool {
  color.r - color.g > 25 and color.g - color.b < 15
}
