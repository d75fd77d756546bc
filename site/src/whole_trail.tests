// Whether "Show its whole trail" shows all of it, going only by what's on the screen.
import shading { Vec2, vec2 }
import test_tabs { BoundingBox, BrowserTab, css, wait }
import ./camera { Camera, whole_table }
import ./print/edition { Edition, page_three }
import ./print/layout { page_size, photo_size }
import ./tests/helpers/viewer { color_at, look_after, open_table, wait_from_dawn }

with test_tabs

// The room is dim around a trail that has just been lit, so nothing else is this bright.
fn is_lit(tab: BrowserTab, at: Vec2) -> Bool { color_at(tab, at).r > 200 }

// The places in a box that are this many pixels apart.
fn places_in(box: BoundingBox, spacing: Int) -> List<Vec2> {
  (width, height) = (box.width.to_int_clamped(0, 9999), box.height.to_int_clamped(0, 9999))
  var places = List<Vec2>()
  for y in 0..height by spacing {
    for x in 0..width by spacing { places.push(vec2(F32(box.x) + F32(x), F32(box.y) + F32(y))) }
  }

  places
}

fn edges_of(box: BoundingBox) -> List<BoundingBox> {
  [
    BoundingBox { ..box, height: 1 },
    BoundingBox { ..box, width: 1 },
    BoundingBox { ..box, y: box.y + box.height - 1, height: 1 },
    BoundingBox { ..box, x: box.x + box.width - 1, width: 1 },
  ]
}

// A trail is all of a piece. So if some is in the open, and it crosses no edge, then all of it is.
fn expect_whole_trail(tab: BrowserTab) {
  tab.click("Show its whole trail")
  look_after(tab, 2s)
  expect tab.is_visible(css("[aria-label='Birth notice']"))

  canvas = tab.bounding_box(css("canvas"))
  covers = tab.bounding_boxes(css(".clipping, .zoomable-buttons"))
  edges = (covers + [canvas]).flat_map(edges_of).flat_map(edge => places_in(edge, 3))
  expect edges.filter(at => is_lit(tab, at)) == []

  // Each pixel takes a while to read, so the search begins where the trail is likeliest to be.
  likeliest = viewer.size_of_canvas(tab) * 0.6
  lit = places_in(canvas, 10)
      .sorted_by(at => (at - likeliest).length())
      .first_where(at => is_lit(tab, at))
    else panic("no trail is lit")
  spot = BoundingBox { x: F64(lit.x), y: F64(lit.y), width: 1, height: 1 }
  expect not covers.any(cover => cover.overlaps(spot))
}

test "on a small phone, the trail of comma no. 58,716 is clear of its birth notice" {
  set_time_limit(600s)
  tab = open_table(width: 320, height: 600)
  wait_from_dawn(40s)
  tab.click("Show all")
  wait(20s)
  for key in ["down", "down", "space", "space"] { tab.press_in(css("canvas"), key) }
  wait(200ms)
  expect tab.texts(css(".clipping h2")) == ["Comma no. 58,716"]
  expect_whole_trail(tab)
}

// From the view of the whole table. A gutter may have nobody in that spot for a moment.
fn light_mark_at(tab: BrowserTab, place: Vec2) {
  tab.press_in(css("canvas"), "escape")
  tab.press("0")
  wait(1s)
  for _ in 0..5 {
    viewer.touch(tab, Camera(whole_table, viewer.size_of_canvas(tab)).to_window(place))
    wait(200ms)
    if tab.is_visible("Show its whole trail") { return }
  }
}

test "after breakfast, the trail of a mark on any sheet is clear of the notices and the zoom buttons" {
  set_time_limit(1200s)
  (tab, sheets) = (open_table(each("/", "/?seed=abc")), Edition(1).sheets)
  gutters = sheets.map(
    sheet => sheet.placement.to_table(vec2(page_size.x / 2, sheet.layout.text_bottom - 4))
  )
  dot = sheets[page_three].photo().to_table(photo_size / 2)
  wait_from_dawn(125s)
  for (width, height) in [(320, 600), (640, 390), (800, 600)] {
    tab.resize(width, height)
    for place in gutters + [dot] {
      light_mark_at(tab, place)
      expect_whole_trail(tab)
    }
  }
}
