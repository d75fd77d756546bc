import random { Rng }
import shading { vec2 }
import ./life/morning { expect_headlines_match_lodgers }
import ./print/edition { page_three, sheet_count }
import ./rules/headline { Mark }
import ./tests/helpers/player {
  carry_off, dawn, drag_to, gap_of, in_gutter, meddle, move_between, pass_ticks, press_at,
}
import ./tests/helpers/viewer { drag, story_corners }

test "a comma is ferried into a headline, and from there to another paper, which it then infests" {
  var world = dawn()
  move_between(
    edit world,
    world.outbreak.edition.misprint(),
    gap_of(world, page_three, 1) + vec2(9, -5),
  )
  expect world.outbreak.desks[page_three].story.headline.text() == "MAYOR BUYS TIGER SHARK, TANK"

  move_between(edit world, gap_of(world, page_three, 1), gap_of(world, 5, 0))
  pass_ticks(edit world, 170)
  expect world.outbreak.desks[page_three].story.pictured.caption()
    == "The mayor now owns a tiger shark tank."
  expect world.outbreak.desks[5].story.headline.marks == [some(:comma), none, none]
  expect world.outbreak.colony.census.by_sheet[5] > 1
}

test "a comma that's let go anywhere else swims off, with its trail still lit" {
  var world = dawn()
  move_between(edit world, world.outbreak.edition.misprint(), vec2(0, -90))
  expect world.outbreak.colony.swimmers[0].errand is :straying and world.trail is not none
  pass_ticks(edit world, 120)
  expect 3 < (world.outbreak.colony.swimmers[0].at() - vec2(0, -90)).length() < 20
}

test "a trail goes out when a headline's mark is dropped, but not when a gutter's is" {
  var world = dawn()
  pass_ticks(edit world, 25 * 60)
  (small_print, is_by_key) = (world.outbreak.edition.misprint() + vec2(0, 8), each(false, true))

  // The second time, the headline's mark is as loose as any other.
  in_headline = morning.lodger(world.outbreak, page_three, 0)
  for (slot, stays_lit) in [(in_headline, false), (in_gutter(world), true), (in_headline, true)] {
    carry_off(edit world, slot, is_by_key)
    drag_to(edit world, small_print)
    expect world.trail is some(lit) and lit.subject == :swimmer(slot)
    world.obey(if is_by_key { :lift_or_set_down } else { :release(false) })
    expect (world.trail is not none) == stays_lit
    pass_ticks(edit world, 3 * 60)
  }
}

test "carrying a comma to the edge of the window moves the camera along" {
  var world = dawn()
  start = world.camera.center
  press_at(edit world, world.outbreak.edition.misprint())
  world.obey(:drag(vec2(795, 250), Vec2.zero()))
  pass_ticks(edit world, 30)
  expect world.camera.center.x > start.x + 10 and (world.camera.center.y - start.y).abs() < 0.01
}

test "Space lifts only what's in sight, and holds it in the middle even if the window shrinks" {
  var world = dawn()
  world.obey(:pan(vec2(400, 250), vec2(0, 200), 1))
  world.obey(:lift_or_set_down)
  expect world.grip is :nothing

  world.obey(:pan(vec2(400, 250), vec2(0, -200), 1))
  world.obey(:lift_or_set_down)
  middle = world.camera.center
  world.resize(vec2(300, 200), Clearing { low: vec2(135, 0), high: vec2(300, 200) })
  pass_ticks(edit world, 30)
  expect (world.outbreak.colony.swimmers[0].at() - middle).length() < 0.01
}

test "a mark that dries up under the finger lights no trail from the stranger who takes its slot" {
  var world = dawn()
  pass_ticks(edit world, 75 * 60)
  swimmers = copy world.outbreak.colony.swimmers
  var later = copy world.outbreak
  morning.run(edit later, 10)
  slot = List
      .filled_by(swimmers.size, k => k)
      .first_where(
        k => swimmers[k].errand is not :drying | :gone
          and later.colony.swimmers[k].id != swimmers[k].id
      )
    else panic("nobody dries up")

  press_at(edit world, swimmers[slot].glide.pose_at(world.outbreak.time()).at)
  expect world.grip is :touching(touched) and touched.ancestry[0] == swimmers[slot].id
  pass_ticks(edit world, 10 * 60)
  world.obey(:release(true))
  expect world.trail is none
}

test "a tap on a mark that's drying up lights its trail, for long enough to reach the misprint" {
  var world = dawn()
  pass_ticks(edit world, 75 * 60)
  slot = next_to_dry_up(edit world)
  (ticks_drying, ticks_pressed) = each((0, 0), (0, 110), (110, 20))
  pass_ticks(edit world, ticks_drying)
  drying = copy world.outbreak.colony.swimmers[slot]
  press_at(edit world, drying.glide.pose_at(world.outbreak.time()).at)
  pass_ticks(edit world, ticks_pressed)
  world.obey(:release(true))
  pass_ticks(edit world, 90)
  expect world.trail is some(lit) and lit.ancestry[0] == drying.id
}

// Waits until a swimmer begins to dry up, and returns its slot.
fn next_to_dry_up(edit world: World) -> Size {
  loop {
    world.tick()
    found = world.outbreak.colony.swimmers.find_where(
      one => one.errand is :drying
        and one.glide.start == world.outbreak.time()
        and one.glide.to.radius > 0
    )
    if found is some(slot) { return slot }
  }
}

type Meddling = press(spot: u8) | drag(spot: u8) | release(is_tap: Bool) | space | wait(ticks: u8)

// Mostly the gaps of two headlines, so that steps get in each other's way.
fn spot_of(world: World, spot: u8) -> Vec2 {
  if spot % 7 == 0 { world.outbreak.edition.misprint() } else { gap_of(world, spot % 2, spot % 3) }
}

test "whatever the viewer does, headlines match their marks and none is left in the air" (
  steps: List<Meddling>,
) {
  set_time_limit(120s)
  var world = dawn()
  move_between(edit world, world.outbreak.edition.misprint(), gap_of(world, 1, 1))
  for step in steps {
    match step {
      :press(spot) => press_at(edit world, spot_of(world, spot))
      :drag(spot) => drag_to(edit world, spot_of(world, spot))
      :release(is_tap) => world.obey(:release(is_tap))
      :space => world.obey(:lift_or_set_down)
      :wait(ticks) => pass_ticks(edit world, ticks)
    }

    expect_headlines_match_lodgers(world.outbreak)
  }

  world.obey(:release(false))
  expect world.outbreak.colony.swimmers.all(swimmer => swimmer.errand is not :carried)
}

fn punctuation(world: World) -> List<(Size, Mark)> {
  var marks = List<(Size, Mark)>()
  for sheet, desk in world.outbreak.desks {
    marks.append(desk.story.headline.marks.filter_map(mark => some((sheet, try mark))))
  }

  marks
}

// A world that ignored its viewer would keep World's claims, and they don't say where marks stand.
test "in a busy morning, the viewer ferries every kind of mark to every paper, and out again" {
  set_time_limit(300s)
  seed = each(2, 42, 999_999)
  var world = dawn(seed), rng = random.new(seed)
  var brought = Set<(Size, Mark)>(), removed = Set<(Size, Mark)>()
  for round in 0..6 {
    for _ in 0..600 {
      before = punctuation(world)
      meddle(edit world, edit rng)
      after = punctuation(world)
      for mark in after.filter(one => not before.has(one)) { brought.add(mark) }
      for mark in before.filter(one => not after.has(one)) { removed.add(mark) }
      expect_headlines_match_lodgers(world.outbreak)
      pass_ticks(edit world, rng.below(4))
    }

    // This lets old stories be replaced, perhaps while the viewer has hold of something. One
    // rest is long enough for the holds to run out first.
    pass_ticks(edit world, (if round == 3 { 280 } else { 40 }) * 60)
  }

  expect brought.size == removed.size == 3 * sheet_count
  expect world.outbreak.desks.any(desk => desk.reprints > 0)
}

test "the tour pulls back to show every paper, unless the viewer has taken over" {
  var toured = dawn(), steered = dawn()
  press_at(edit steered, vec2(0, -90))
  pass_ticks(edit toured, 45 * 60)
  pass_ticks(edit steered, 45 * 60)
  expect toured.outbreak.edition.sheets.all(sheet => toured.camera.sees(sheet.center()))
  expect steered.camera == dawn().camera
}

test "on any seed, the opening view has page three's story and the misprint in the clearing" {
  set_time_limit(120s)
  var world = dawn(each(1..=60))
  places = story_corners(world.outbreak.edition) + [world.outbreak.edition.misprint() + vec2(0, 2)]

  // As it does for a viewer who has asked for less motion.
  world.obey(:toggle_tour)
  for width in 320..=2000 by 40 {
    for height in 340..=1400 by 40 {
      window = vec2(F32(width), F32(height))
      clearing = if width > height {
        Clearing { low: vec2(248, 0), high: window }
      } else {
        Clearing { low: vec2(0, 256), high: window - vec2(0, 40) }
      }

      world.resize(window, clearing)
      for at in places.map(place => world.camera.to_window(place)) {
        expect at.max(clearing.low).min(clearing.high) == at
      }
    }
  }
}

// Two seconds after "Show its whole trail", the trail as it lay and the misprint's ring are in the
// clearing, with room for their glow. A touch on the table then moves nothing.
fn expect_whole_trail(edit world: World, clearing: Clearing) {
  lit = world.trail else panic("no trail is lit")
  ring = [world.outbreak.edition.misprint() - 2.8, world.outbreak.edition.misprint() + 2.8]
  places = course_through(lit.points(world.outbreak)) + ring
  world.obey(:show_trail(clearing))
  pass_ticks(edit world, 120)
  for at in places.map(place => world.camera.to_window(place)) {
    expect at.max(clearing.low + 12).min(clearing.high - 12) == at
  }

  arrived = copy world.camera
  world.obey(:pan(clearing.low, Vec2.zero(), 1))
  expect (world.camera.to_window(places[0]) - arrived.to_window(places[0])).length() < 0.1
}

// Moves the view by up to this many windows each way.
fn pan_at_random(edit world: World, edit rng: Rng, reach: F32) {
  way = vec2(F32(rng.float()), F32(rng.float())) * 2 - 1
  world.obey(:pan(world.camera.window / 2, way * world.camera.window * reach, 1))
}

test "in any window, the whole trail is shown of a mark that's swimming, in hand or far from home" {
  set_time_limit(240s)
  seed: Seed = each(1, 42)
  var world = dawn(seed), rng = random.new(seed), shown = 0
  pass_ticks(edit world, 45 * 60)
  for round in 0..60 {
    spare = vec2(F32(rng.below(25).pow(2)), F32(rng.below(25).pow(2)))
    (window, low) = if round % 2 == 0 {
      (vec2(320, 528) + spare, vec2(0, 256))
    } else {
      (vec2(640, 342) + spare, vec2(248, 0))
    }

    clearing = Clearing { low, high: window - vec2(0, 40) }
    world.resize(window, clearing)
    world.obey(:show_table)
    pass_ticks(edit world, 30)
    pan_at_random(edit world, edit rng, 0.3)
    world.obey(:lift_or_set_down)
    if rng.chance(0.5) { pan_at_random(edit world, edit rng, 1) }
    pass_ticks(edit world, 1)
    if rng.chance(0.5) { world.obey(:lift_or_set_down) }

    // A mark that was set in a headline, or taken from one, has put its trail out.
    if world.trail is none { continue }
    expect_whole_trail(edit world, clearing)
    world.obey(:release(false))
    shown += 1
  }

  expect shown > 50
}

test "once the viewer has moved the camera, a resize doesn't take it back to the opening view" {
  var world = dawn()
  world.obey(:pan(vec2(400, 250), vec2(90, 0), 2))
  steered = copy world.camera
  world.resize(vec2(640, 342), Clearing { low: vec2(248, 0), high: vec2(640, 342) })
  expect world.camera == Camera { ..steered, window: vec2(640, 342) }
}
