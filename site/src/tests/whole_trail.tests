// "Show its whole trail" brings all of a trail into view, clear of the notices and the zoom
// buttons.
import random { Rng }
import shading { Vec2, vec2 }
import test_tabs { BoundingBox, BrowserTab, css, wait }
import ../camera { Camera, Clearing, whole_table }
import ../life/trail { curve_through }
import ../print/edition { Edition, Seed, page_three }
import ../print/layout { page_size, photo_size }
import ../world { World }
import ./helpers/player { dawn, pass_ticks, resize }
import ./helpers/viewer { color_at, look_after, open_table, wait_from_dawn }

// Two seconds after "Show its whole trail", the trail as it lay and the misprint's ring are in the
// clearing, with room for their glow. A touch on the table then moves nothing.
fn expect_trail_in_clearing(edit world: World, clearing: Clearing) {
  lit = world.trail else panic("no trail is lit")
  ring = [world.outbreak.edition.misprint() - 2.8, world.outbreak.edition.misprint() + 2.8]
  places = curve_through(lit.points(world.outbreak)) + ring
  world.obey(:show_trail)
  pass_ticks(edit world, 120)
  for at in places.map(place => world.camera.to_window(place)) {
    expect at.max(clearing.low + 12).min(clearing.high - 12) == at
  }

  arrived = copy world.camera
  world.obey(:pan(clearing.low, Vec2.zero(), 1))
  expect (world.camera.to_window(places[0]) - arrived.to_window(places[0])).length() < 0.1
}

// Moves the view by up to this many windows each way.
fn pan_at_random(edit world: World, edit rng: Rng, reach: F32) {
  way = vec2(F32(rng.float()), F32(rng.float())) * 2 - 1
  world.obey(:pan(world.camera.window / 2, way * world.camera.window * reach, 1))
}

test "in any window, the whole trail is shown of a mark that's swimming, in hand or far from home" {
  set_time_limit(240s)
  seed: Seed = each(1, 42)
  var world = dawn(seed), rng = random.new(seed), shown = 0
  pass_ticks(edit world, 45 * 60)
  for round in 0..60 {
    spare = vec2(F32(rng.below(25).pow(2)), F32(rng.below(25).pow(2)))
    (window, low) = if round % 2 == 0 {
      (vec2(320, 528) + spare, vec2(0, 256))
    } else {
      (vec2(640, 342) + spare, vec2(248, 0))
    }

    clearing = Clearing { low, high: window - vec2(0, 40) }
    resize(edit world, window, clearing)
    world.obey(:show_table)
    pass_ticks(edit world, 30)
    pan_at_random(edit world, edit rng, 0.3)
    world.obey(:lift_or_set_down)
    if rng.chance(0.5) { pan_at_random(edit world, edit rng, 1) }
    pass_ticks(edit world, 1)
    if rng.chance(0.5) { world.obey(:lift_or_set_down) }

    // A mark that was set in a headline, or taken from one, has put its trail out.
    if world.trail is none { continue }
    expect_trail_in_clearing(edit world, clearing)
    world.obey(:release(false))
    shown += 1
  }

  expect shown > 50
}

// ## Going only by what's on the screen

// The room is dim around a trail that has just been lit, so nothing else is this bright.
fn is_lit(tab: BrowserTab, at: Vec2) -> Bool { color_at(tab, at).r > 200 }

// The places in a box that are this many pixels apart.
fn places_in(box: BoundingBox, spacing: Int) -> List<Vec2> {
  (width, height) = (box.width.to_int_clamped(0, 9999), box.height.to_int_clamped(0, 9999))
  var places = List<Vec2>()
  for y in 0..height by spacing {
    for x in 0..width by spacing { places.push(vec2(F32(box.x) + F32(x), F32(box.y) + F32(y))) }
  }

  places
}

fn edges_of(box: BoundingBox) -> List<BoundingBox> {
  [
    BoundingBox { ..box, height: 1 },
    BoundingBox { ..box, width: 1 },
    BoundingBox { ..box, y: box.y + box.height - 1, height: 1 },
    BoundingBox { ..box, x: box.x + box.width - 1, width: 1 },
  ]
}

// A trail is all of a piece. So if some is in the open, and it crosses no edge, then all of it is.
fn expect_whole_trail(tab: BrowserTab) {
  tab.click("Show its whole trail")
  look_after(tab, 2s)
  expect tab.is_visible(css("[aria-label='Birth notice']"))

  canvas = tab.bounding_box(css("canvas"))
  covers = tab.bounding_boxes(css(".notice, .zoomable-buttons"))
  edges = (covers + [canvas]).flat_map(edges_of).flat_map(edge => places_in(edge, 3))
  expect edges.filter(at => is_lit(tab, at)) == []

  // Each pixel takes a while to read, so the search begins where the trail is likeliest to be.
  likeliest = viewer.size_of_canvas(tab) * 0.6
  lit = places_in(canvas, 10)
      .sorted_by(at => (at - likeliest).length())
      .first_where(at => is_lit(tab, at))
    else panic("no trail is lit")
  spot = BoundingBox { x: F64(lit.x), y: F64(lit.y), width: 1, height: 1 }
  expect not covers.any(cover => cover.overlaps(spot))
}

test "on a small phone, the trail of comma no. 58,716 is clear of its birth notice" with test_tabs {
  set_time_limit(600s)
  tab = open_table(width: 320, height: 600)
  wait_from_dawn(40s)
  tab.click("Show all")
  wait(20s)
  for key in ["down", "down", "space", "space"] { tab.press_in(css("canvas"), key) }
  wait(200ms)
  expect tab.texts(css(".notice h2")) == ["Comma no. 58,716"]
  expect_whole_trail(tab)
}

// From the view of the whole table. A gutter may have nobody in that spot for a moment.
fn light_mark_at(tab: BrowserTab, place: Vec2) {
  tab.press_in(css("canvas"), "escape")
  tab.press("0")
  wait(1s)
  for _ in 0..5 {
    viewer.touch(tab, Camera(whole_table, viewer.size_of_canvas(tab)).to_window(place))
    wait(200ms)
    if tab.is_visible("Show its whole trail") { return }
  }
}

test "after breakfast, the trail of a mark on any sheet is clear of the notices and the zoom buttons"
    with test_tabs {
  set_time_limit(1200s)
  (tab, sheets) = (open_table(each("/", "/?seed=abc")), Edition(1).sheets)
  gutters = sheets.map(
    sheet => sheet.placement.to_table(vec2(page_size.x / 2, sheet.layout.text_bottom - 4))
  )
  dot = sheets[page_three].photo().to_table(photo_size / 2)
  wait_from_dawn(125s)
  for (width, height) in [(320, 600), (640, 390), (800, 600)] {
    tab.resize(width, height)
    for place in gutters + [dot] {
      light_mark_at(tab, place)
      expect_whole_trail(tab)
    }
  }
}
