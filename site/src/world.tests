import random { Rng }
import shading { vec2 }
import ./life/courtship { Stop }
import ./life/morning { expect_headlines_match_lodgers }
import ./print/edition { page_three, sheet_count }
import ./rules/headline { Mark }
import ./tests/helpers/player {
  carry_off, dawn, drag_to, gap_of, is_held, meddle, move_between, pass_ticks, place_of, press_at,
  tap_at,
}
import ./tests/helpers/viewer { drag, story_corners }

test "a comma is ferried into a headline, and from there to another paper, which it then infests" {
  var world = dawn()
  move_between(
    edit world,
    world.outbreak.edition.misprint(),
    gap_of(world, page_three, 1) + vec2(9, -5),
  )
  expect world.outbreak.desks[page_three].story.headline.text() == "MAYOR BUYS TIGER SHARK, TANK"

  move_between(edit world, gap_of(world, page_three, 1), gap_of(world, 5, 0))
  pass_ticks(edit world, 170)
  expect world.outbreak.desks[page_three].story.pictured.caption()
    == "The mayor now owns a tiger shark tank."
  expect world.outbreak.desks[5].story.headline.marks == [some(:comma), none, none]
  expect world.outbreak.colony.census.by_sheet[5] > 1
}

test "a comma that's let go anywhere else swims off, with its trail still lit" {
  var world = dawn()
  move_between(edit world, world.outbreak.edition.misprint(), vec2(0, -90))
  expect world.outbreak.colony.swimmers[0].errand is :straying and world.trail is not none
  pass_ticks(edit world, 120)
  expect 3 < (world.outbreak.colony.swimmers[0].at() - vec2(0, -90)).length() < 20
}

test "a trail goes out when a headline's mark is dropped, but not when a gutter's is" {
  var world = dawn()
  pass_ticks(edit world, 25 * 60)
  (small_print, is_by_key) = (world.outbreak.edition.misprint() + vec2(0, 8), each(false, true))
  in_gutter = world.outbreak.colony.swimmers.find_where(one => one.errand is :cruising(_))
    else panic("the gutters are empty")

  // The second time, the headline's mark is as loose as any other.
  in_headline = morning.lodger(world.outbreak, page_three, 0)
  for (slot, stays_lit) in [(in_headline, false), (in_gutter, true), (in_headline, true)] {
    carry_off(edit world, slot, is_by_key)
    drag_to(edit world, small_print)
    expect world.trail is some(lit) and lit.subject == :swimmer(slot)
    world.obey(if is_by_key { :lift_or_set_down } else { :release(false) })
    expect (world.trail is not none) == stays_lit
    pass_ticks(edit world, 3 * 60)
  }
}

test "the misprint stays in sight while it jostles at the coffee" {
  var world = dawn()
  pass_ticks(edit world, 10 * 60)
  move_between(edit world, world.outbreak.edition.misprint(), vec2(0, -70))
  world.obey(:move_cup)
  for _ in 0..90 {
    pass_ticks(edit world, 60)
    misprint = world.outbreak.colony.swimmers[0]

    // A body is drawn along the way that it faces, so one that faces nowhere has no size.
    expect misprint.glide.pose_at(world.outbreak.time()).facing.length() > 0.99
    if misprint.stain > 0 { return }
  }

  panic("it never drank")
}

test "carrying a comma to the edge of the window moves the camera along" {
  var world = dawn()
  start = world.camera.center
  press_at(edit world, world.outbreak.edition.misprint())
  world.obey(:drag(vec2(795, 250), Vec2.zero()))
  pass_ticks(edit world, 30)
  expect world.camera.center.x > start.x + 10 and (world.camera.center.y - start.y).abs() < 0.01
}

test "Space lifts only what's in sight, and holds it in the middle even if the window shrinks" {
  var world = dawn()
  world.obey(:pan(vec2(400, 250), vec2(0, 200), 1))
  world.obey(:lift_or_set_down)
  expect world.grip is :nothing

  world.obey(:pan(vec2(400, 250), vec2(0, -200), 1))
  world.obey(:lift_or_set_down)
  middle = world.camera.center
  world.resize(vec2(300, 200), Clearing { low: vec2(135, 0), high: vec2(300, 200) })
  pass_ticks(edit world, 30)
  expect (world.outbreak.colony.swimmers[0].at() - middle).length() < 0.01
}

test "a mark that dries up under the finger lights no trail from the stranger who takes its slot" {
  var world = dawn()
  pass_ticks(edit world, 75 * 60)
  swimmers = copy world.outbreak.colony.swimmers
  var later = copy world.outbreak
  morning.run(edit later, 10)
  slot = List
      .filled_by(swimmers.size, k => k)
      .first_where(
        k => swimmers[k].errand is not :drying | :gone
          and later.colony.swimmers[k].id != swimmers[k].id
      )
    else panic("nobody dries up")

  press_at(edit world, swimmers[slot].glide.pose_at(world.outbreak.time()).at)
  expect world.grip is :touching(touched) and touched.ancestry[0] == swimmers[slot].id
  pass_ticks(edit world, 10 * 60)
  world.obey(:release(true))
  expect world.trail is none
}

test "a tap on a mark that's drying up lights its trail, for long enough to reach the misprint" {
  var world = dawn()
  pass_ticks(edit world, 75 * 60)
  slot = next_to_dry_up(edit world)
  (ticks_drying, ticks_pressed) = each((0, 0), (0, 110), (110, 20))
  pass_ticks(edit world, ticks_drying)
  drying = copy world.outbreak.colony.swimmers[slot]
  press_at(edit world, drying.glide.pose_at(world.outbreak.time()).at)
  pass_ticks(edit world, ticks_pressed)
  world.obey(:release(true))
  pass_ticks(edit world, 90)
  expect world.trail is some(lit) and lit.ancestry[0] == drying.id
}

// Waits until a swimmer begins to dry up, and returns its slot.
fn next_to_dry_up(edit world: World) -> Size {
  loop {
    world.tick()
    found = world.outbreak.colony.swimmers.find_where(
      one => one.errand is :drying
        and one.glide.start == world.outbreak.time()
        and one.glide.to.radius > 0
    )
    if found is some(slot) { return slot }
  }
}

test "the cup can be picked up by its handle" {
  var world = dawn()
  press_at(edit world, saucer + vec2(16, -12))
  expect world.grip is :cup
}

type Meddling = press(spot: u8) | drag(spot: u8) | release(is_tap: Bool) | space | wait(ticks: u8)

// Mostly the gaps of two headlines, so that steps get in each other's way.
fn spot_of(world: World, spot: u8) -> Vec2 {
  if spot % 7 == 0 { world.outbreak.edition.misprint() } else { gap_of(world, spot % 2, spot % 3) }
}

test "whatever the viewer does, headlines match their marks and none is left in the air" (
  steps: List<Meddling>,
) {
  set_time_limit(120s)
  var world = dawn()
  move_between(edit world, world.outbreak.edition.misprint(), gap_of(world, 1, 1))
  for step in steps {
    match step {
      :press(spot) => press_at(edit world, spot_of(world, spot))
      :drag(spot) => drag_to(edit world, spot_of(world, spot))
      :release(is_tap) => world.obey(:release(is_tap))
      :space => world.obey(:lift_or_set_down)
      :wait(ticks) => pass_ticks(edit world, ticks)
    }

    expect_headlines_match_lodgers(world.outbreak)
  }

  world.obey(:release(false))
  expect world.outbreak.colony.swimmers.all(swimmer => swimmer.errand is not :carried)
}

fn punctuation(world: World) -> List<(Size, Mark)> {
  var marks = List<(Size, Mark)>()
  for sheet, desk in world.outbreak.desks {
    marks.append(desk.story.headline.marks.filter_map(mark => some((sheet, try mark))))
  }

  marks
}

// A world that ignored its viewer would keep World's claims, and they don't say where marks stand.
test "in a busy morning, the viewer ferries every kind of mark to every paper, and out again" {
  set_time_limit(300s)
  seed = each(2, 42, 999_999)
  var world = dawn(seed), rng = random.new(seed)
  var brought = Set<(Size, Mark)>(), removed = Set<(Size, Mark)>()
  for round in 0..6 {
    for _ in 0..600 {
      before = punctuation(world)
      meddle(edit world, edit rng)
      after = punctuation(world)
      for mark in after.filter(one => not before.has(one)) { brought.add(mark) }
      for mark in before.filter(one => not after.has(one)) { removed.add(mark) }
      expect_headlines_match_lodgers(world.outbreak)
      pass_ticks(edit world, rng.below(4))
    }

    // This lets old stories be replaced, perhaps while the viewer has hold of something. One
    // rest is long enough for the holds to run out first.
    pass_ticks(edit world, (if round == 3 { 280 } else { 40 }) * 60)
  }

  expect brought.size == removed.size == 3 * sheet_count
  expect world.outbreak.desks.any(desk => desk.reprints > 0)
}

test "the tour pulls back to show every paper, unless the viewer has taken over" {
  var toured = dawn(), steered = dawn()
  press_at(edit steered, vec2(0, -90))
  pass_ticks(edit toured, 45 * 60)
  pass_ticks(edit steered, 45 * 60)
  expect toured.outbreak.edition.sheets.all(sheet => toured.camera.sees(sheet.center()))
  expect steered.camera == dawn().camera
}

// Seed 42 after 25 seconds, as soon as a comma has made this many quarter turns around its stop.
// Gives that comma's slot, and where the stop is.
fn mid_dance(beats: Int) -> (World, Size, Vec2) {
  var world = dawn(42)
  pass_ticks(edit world, 25 * 60)
  loop {
    world.tick()
    for slot, swimmer in world.outbreak.colony.swimmers {
      if swimmer.errand is :courting(stop)
          and swimmer.beats == beats
          and swimmer.glide.start == world.outbreak.time() {
        return (world, slot, world.outbreak.stops[swimmer.sheet][stop].at)
      }
    }
  }
}

fn children_of(world: World, stop: Vec2) -> Int {
  world.outbreak.colony.births.count(birth => birth.at == stop)
}

test "once its suitor is carried off, a stop isn't shown as a courtship, and has no child" {
  var (world, slot, stop) = mid_dance(each(1, 2, 4))
  carry_off(edit world, slot, is_by_key: each(false, true))
  for _ in 0..7 * 60 {
    expect tour.courtship_shot(world.outbreak)?.center != some(stop)
    world.tick()
  }

  expect children_of(world, stop) == 0
}

fn stop_at(world: World, at: Vec2) -> Stop {
  world.outbreak.stops.flat_map(stops => stops).first_where(stop => stop.at == at)
    else panic("there's no stop there")
}

test "a jilted stop loses its blush within a second, and can be courted again" {
  var (world, slot, stop) = mid_dance(each(1, 2, 6, 11))
  carry_off(edit world, slot)
  expect stop_at(world, stop).promised_until <= world.outbreak.time()
  pass_ticks(edit world, 59)
  expect stop_at(world, stop).blushes_until < world.outbreak.time()

  world.obey(:release(false))
  for _ in 0..600 {
    pass_ticks(edit world, 60)
    if stop_at(world, stop).is_courted { return }
  }

  panic("nobody came")
}

test "a suitor that's only touched lights its trail, dances on and has its child" {
  var (world, slot, stop) = mid_dance(2)
  press_at(edit world, place_of(world, slot))
  world.obey(:release(true))
  expect world.trail is some(lit) and lit.subject == :swimmer(slot)
  pass_ticks(edit world, 8 * 60)
  expect stop_at(world, stop).is_courted and children_of(world, stop) == 1
}

fn child_at(world: World, stop: Vec2) -> Size {
  world.outbreak.colony.swimmers.find_where(one => one.errand == :growing_up(stop))
    else panic("there's no child")
}

test "a child whose parent is carried off grows up as usual, with its trail through that parent" {
  var (world, slot, stop) = mid_dance(5)
  var undisturbed = copy world
  (parent, child) = (world.outbreak.colony.swimmers[slot].id, child_at(world, stop))
  carry_off(edit world, slot)
  expect not stop_at(world, stop).is_courted
  pass_ticks(edit world, 7 * 60)
  pass_ticks(edit undisturbed, 7 * 60)
  grown = world.outbreak.colony.swimmers[child]
  expect grown == undisturbed.outbreak.colony.swimmers[child] and grown.errand is :straying

  trail = Trail(world.outbreak, :swimmer(child))
  points = trail.points(world.outbreak)
  expect points[1..3] == [stop, world.outbreak.colony.births[parent].at]
  expect points.last() == world.outbreak.edition.misprint()
}

test "lifting the child ends nothing" {
  var (world, slot, stop) = mid_dance(8)
  carry_off(edit world, child_at(world, stop))
  pass_ticks(edit world, 2 * 60)
  expect stop_at(world, stop).is_courted
    and stop_at(world, stop).blushes_until > world.outbreak.time() + 1
  expect world.outbreak.colony.swimmers[slot].errand is :courting(_)
}

// World's claim doesn't say where a suitor is, or that Courtship finds a dance whenever there is
// one.
test "however many suitors are carried off, Courtship goes to the newest dance that's left" {
  set_time_limit(120s)
  seed = each(2, 42, 999_999)
  var world = dawn(seed), rng = random.new(seed), lifted = Set<Int>()
  pass_ticks(edit world, 20 * 60)
  for _ in 0..600 {
    beats = rng.below(12)
    found = world.outbreak.colony.swimmers.find_where(
      one => one.errand is :courting(_) and one.beats == beats
    )
    if found is some(slot) and rng.chance(0.25) {
      move_between(edit world, place_of(world, slot), place_of(world, slot) + vec2(0, 30))
      if world.last_carried == slot { lifted.add(beats) }
    }

    expect_newest_dance(world)
    pass_ticks(edit world, rng.below(20))
  }

  // They were lifted on their way, and at every beat of the dance.
  expect lifted.size == 12
}

fn expect_newest_dance(world: World) {
  dancers =
    world.outbreak.colony.swimmers.filter(one => one.errand is :courting(_) and one.beats > 0)
  shot = tour.courtship_shot(world.outbreak)
  expect (shot is none) == dancers.is_empty()
  began = dancers.map(one => one.glide.start - F32(one.beats)).max() else return
  expect dancers.any(
    one => one.glide.start - F32(one.beats) > began - 0.01
      and shot is some(seen)
      and (one.at() - seen.center).length() < 2.1
  )
}

test "on any seed, the opening view has page three's story and the misprint in the clearing" {
  set_time_limit(120s)
  var world = dawn(each(1..=60))
  places = story_corners(world.outbreak.edition) + [world.outbreak.edition.misprint() + vec2(0, 2)]

  // As it does for a viewer who has asked for less motion.
  world.obey(:toggle_tour)
  for width in 320..=2000 by 40 {
    for height in 340..=1400 by 40 {
      window = vec2(F32(width), F32(height))
      clearing = if width > height {
        Clearing { low: vec2(248, 0), high: window }
      } else {
        Clearing { low: vec2(0, 256), high: window - vec2(0, 40) }
      }

      world.resize(window, clearing)
      for at in places.map(place => world.camera.to_window(place)) {
        expect at.max(clearing.low).min(clearing.high) == at
      }
    }
  }
}

// Two seconds after "Show its whole trail", the trail as it lay and the misprint's ring are in the
// clearing, with room for their glow. A touch on the table then moves nothing.
fn expect_whole_trail(edit world: World, clearing: Clearing) {
  lit = world.trail else panic("no trail is lit")
  ring = [world.outbreak.edition.misprint() - 2.8, world.outbreak.edition.misprint() + 2.8]
  places = course_through(lit.points(world.outbreak)) + ring
  world.obey(:show_trail(clearing))
  pass_ticks(edit world, 120)
  for at in places.map(place => world.camera.to_window(place)) {
    expect at.max(clearing.low + 12).min(clearing.high - 12) == at
  }

  arrived = copy world.camera
  world.obey(:pan(clearing.low, Vec2.zero(), 1))
  expect (world.camera.to_window(places[0]) - arrived.to_window(places[0])).length() < 0.1
}

// Moves the view by up to this many windows each way.
fn pan_at_random(edit world: World, edit rng: Rng, reach: F32) {
  way = vec2(F32(rng.float()), F32(rng.float())) * 2 - 1
  world.obey(:pan(world.camera.window / 2, way * world.camera.window * reach, 1))
}

test "in any window, the whole trail is shown of a mark that's swimming, in hand or far from home" {
  set_time_limit(240s)
  seed: Seed = each(1, 42)
  var world = dawn(seed), rng = random.new(seed), shown = 0
  pass_ticks(edit world, 45 * 60)
  for round in 0..60 {
    spare = vec2(F32(rng.below(25).pow(2)), F32(rng.below(25).pow(2)))
    (window, low) = if round % 2 == 0 {
      (vec2(320, 528) + spare, vec2(0, 256))
    } else {
      (vec2(640, 342) + spare, vec2(248, 0))
    }

    clearing = Clearing { low, high: window - vec2(0, 40) }
    world.resize(window, clearing)
    world.obey(:show_table)
    pass_ticks(edit world, 30)
    pan_at_random(edit world, edit rng, 0.3)
    world.obey(:lift_or_set_down)
    if rng.chance(0.5) { pan_at_random(edit world, edit rng, 1) }
    pass_ticks(edit world, 1)
    if rng.chance(0.5) { world.obey(:lift_or_set_down) }

    // A mark that was set in a headline, or taken from one, has put its trail out.
    if world.trail is none { continue }
    expect_whole_trail(edit world, clearing)
    world.obey(:release(false))
    shown += 1
  }

  expect shown > 50
}

test "once the viewer has moved the camera, a resize doesn't take it back to the opening view" {
  var world = dawn()
  world.obey(:pan(vec2(400, 250), vec2(90, 0), 2))
  steered = copy world.camera
  world.resize(vec2(640, 342), Clearing { low: vec2(248, 0), high: vec2(640, 342) })
  expect world.camera == Camera { ..steered, window: vec2(640, 342) }
}

// Seed 1 after this many seconds, once this gap's mark has been dropped on page three's small
// print.
fn held_at(seconds: Int, gap: Int) -> World {
  var world = dawn()
  pass_ticks(edit world, seconds * 60)
  move_between(edit world, gap_of(world, page_three, gap), world.outbreak.edition.misprint())
  expect is_held(world)
  world
}

test "a touch on a headline's comma holds nothing, and nor does a third that's dropped on it" {
  var world = dawn()
  pass_ticks(edit world, 25 * 60)
  tap_at(edit world, gap_of(world, page_three, each(0, 1)))
  expect world.trail is not none and not is_held(world)

  move_between(edit world, world.outbreak.edition.misprint(), gap_of(world, page_three, 2))
  expect world.last_carried == 0 and not is_held(world)
}

test "a touch on the pin ends its own story's hold, but a drag from it only moves the view" {
  var world = held_at(25, 0)
  morning.set_in(edit world.outbreak, :comma, 5, 1)
  (pin, before) = (holding.pin_place(world.outbreak, page_three), copy world.camera)
  press_at(edit world, pin)
  world.obey(:drag(world.camera.to_window(pin) + 30, vec2(30, 30)))
  world.obey(:release(false))
  expect is_held(world) and world.camera != before

  tap_at(edit world, pin + vec2(0, 10))
  expect is_held(world)
  tap_at(edit world, pin + vec2(each(0, 3, -5), 0))
  expect not is_held(world) and is_held(world, 5)
}

test "however brief a hold was, the headline's marks have their whole stay after it" {
  var world = held_at(40, 1)
  slot = morning.lodger(world.outbreak, page_three, 0)
  expect world.outbreak.colony.swimmers[slot].beats > 25
  pass_ticks(edit world, each(0, 1, 59, 60, 61, 600))
  tap_at(edit world, holding.pin_place(world.outbreak, page_three))
  pass_ticks(edit world, 25 * 60)
  expect morning.lodger(world.outbreak, page_three, 0) == slot
  pass_ticks(edit world, 11 * 60)
  expect world.outbreak.colony.swimmers[slot].errand is not :lodged(_)
}

test "Enter sets down what the keys hold, and doesn't touch the pin that this brings" {
  var world = dawn()
  world.obey(:lift_or_set_down)
  pin = holding.pin_place(world.outbreak, page_three)
  world.obey(
    :pan(world.camera.window / 2, world.camera.window / 2 - world.camera.to_window(pin), 1)
  )
  world.tick()
  tap_at(edit world, pin)
  expect is_held(world)
}
