// A touch lights a mark's trail back to the misprint. Where a trail runs is tested in
// life/trail.tests.
import shading { vec2 }
import test_tabs { css, wait }
import ../life/morning
import ../print/edition { Edition, page_three }
import ../world { World }
import ./helpers/player { carry_off, dawn, drag_to, in_gutter, pass_ticks, press_at }
import ./helpers/viewer {
  bare_paper, color_at, colors_along, gap_on_screen, in_photo, is_ink, is_paper, look_after,
  on_page_three, on_screen, open_table, point_at, wait_from_dawn,
}

test "a trail goes out when a headline's mark is dropped, but not when a gutter's is" {
  var world = dawn()
  pass_ticks(edit world, 25 * 60)
  (small_print, is_by_key) = (world.outbreak.edition.misprint() + vec2(0, 8), each(false, true))

  // The second time, the headline's mark is as loose as any other.
  in_headline = morning.lodger(world.outbreak, page_three, 0)
  for (slot, stays_lit) in [(in_headline, false), (in_gutter(world), true), (in_headline, true)] {
    carry_off(edit world, slot, is_by_key)
    drag_to(edit world, small_print)
    expect world.trail is some(lit) and lit.subject == :swimmer(slot)
    world.obey(if is_by_key { :lift_or_set_down } else { :release(false) })
    expect (world.trail is not none) == stays_lit
    pass_ticks(edit world, 3 * 60)
  }
}

test "a mark that dries up under the finger lights no trail from the stranger who takes its slot" {
  var world = dawn()
  pass_ticks(edit world, 75 * 60)
  swimmers = copy world.outbreak.colony.swimmers
  var later = copy world.outbreak
  morning.run(edit later, 10)
  slot = List
      .filled_by(swimmers.size, k => k)
      .first_where(
        k => swimmers[k].errand is not :drying | :gone
          and later.colony.swimmers[k].id != swimmers[k].id
      )
    else panic("nobody dries up")

  press_at(edit world, swimmers[slot].at(world.outbreak.time()))
  expect world.grip is :touching(touched) and touched.ancestry[0] == swimmers[slot].id
  pass_ticks(edit world, 10 * 60)
  world.obey(:release(true))
  expect world.trail is none
}

test "a tap on a mark that's drying up lights its trail, for long enough to reach the misprint" {
  var world = dawn()
  pass_ticks(edit world, 75 * 60)
  slot = next_to_dry_up(edit world)
  (ticks_drying, ticks_pressed) = each((0, 0), (0, 110), (110, 20))
  pass_ticks(edit world, ticks_drying)
  drying = copy world.outbreak.colony.swimmers[slot]
  press_at(edit world, drying.at(world.outbreak.time()))
  pass_ticks(edit world, ticks_pressed)
  world.obey(:release(true))
  pass_ticks(edit world, 90)
  expect world.trail is some(lit) and lit.ancestry[0] == drying.id
}

// Waits until a swimmer begins to dry up, and returns its slot.
fn next_to_dry_up(edit world: World) -> Size {
  loop {
    world.tick()
    found = world.outbreak.colony.swimmers.find_where(
      one => one.errand is :drying
        and one.glide.start == world.outbreak.time()
        and one.glide.to.radius > 0
    )
    if found is some(slot) { return slot }
  }
}

// ## On the screen

test "touching a comma of the photograph lights its trail, by way of the headline, to the misprint"
    with test_tabs {
  set_time_limit(600s)
  tab = open_table()
  wait(13s)
  point_at(tab, in_photo(100, 45))
  tab.pointer_down()
  tab.pointer_up()
  look_after(tab, 2s)

  // The dot is in row 70, and its ancestors are in rows 35, 17, 8, 4, 2, 1 and 0, then the
  // headline.
  expect tab.has_text(css(".notice h2"), "Comma no. 10,2")
  expect tab.has_text(css(".notice p"), "Born to no. 5,1")
  expect tab.has_text(css(".notice p"), "am on page three, 9 generations from the misprint.")
  for lit in [gap_on_screen(0), on_screen(Edition(1).misprint())] {
    expect color_at(tab, lit).g > 225
  }

  // This line crosses the photograph, between the headline and the misprint.
  between = colors_along(tab, on_page_three(36, 70), on_page_three(52, 70), 70)
  expect between.any(color => color.r > 240) and color_at(tab, bare_paper()).r < 170

  tab.click("Close")
  look_after(tab, 200ms)
  expect is_ink(color_at(tab, gap_on_screen(0))) and not tab.is_visible("Close")
}

test "a comma's trail is lit as it's carried out of a headline, and goes out when it's dropped"
    with test_tabs {
  set_time_limit(600s)
  tab = open_table()
  wait_from_dawn(25s)
  point_at(tab, gap_on_screen(0))
  tab.pointer_down()
  small_print = on_page_three(70, 94)
  point_at(tab, small_print)
  look_after(tab, 1s)
  expect tab.has_text(css(".notice h2"), "Comma no.")
  expect color_at(tab, bare_paper()).r < 170

  tab.pointer_up()
  look_after(tab, 200ms)
  expect tab.count(css(".notice")) == 0 and is_paper(color_at(tab, bare_paper()))
}
