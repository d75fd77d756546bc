// Spare marks wait beside a held headline. Which ones come is tested in life/spares.tests.
import shading { vec2 }
import test_tabs { css, wait }
import ../camera { Camera, whole_table }
import ../life/lodging
import ../life/morning
import ../life/spares
import ../life/swimmer { Berth }
import ../print/edition { page_three }
import ../rules/headline { Mark }
import ./helpers/viewer {
  color_at, is_blue, is_ink, is_red, look_after, open_table, shows_pin, wait_from_dawn,
}

with test_tabs

test "with the whole table shown, each spare has its own ink, and a touch near it finds its trail" {
  set_time_limit(2400s)
  (tab, model) = (open_table("/", 1280, 800), morning.outbreak_after(195))
  view = Camera(whole_table, viewer.size_of_canvas(tab))
  tab.click("Show all")
  wait_from_dawn(195s)
  comma = lodging.place_of(model, Berth { sheet: page_three, gap: 1 })
  viewer.drag(tab, view.to_window(comma), vec2(100, 400))
  tab.press("escape")
  look_after(tab, 20s)
  heads = Mark.all.map(mark => view.to_window(spares.place_of(model, page_three, mark)))
  inks = heads.map(head => color_at(tab, head))
  expect is_ink(inks[0]) and is_blue(inks[1]) and is_red(inks[2]) and shows_pin(tab, view)

  for index, mark in Mark.all {
    for miss in [vec2(0, 0), vec2(-5, 0), vec2(5, 0)] {
      viewer.touch(tab, heads[index] + miss)
      wait(200ms)
      expect tab.has_text(css(".notice h2"), "{mark.title} no.")
      expect tab.has_text(css(".notice p"), "generations from the misprint.")
      tab.press("escape")
    }
  }
}
