// A browser may have no GPU, or take it away for a while.
import test_tabs { css, open_tab, wait }
import ./helpers/viewer {
  bare_table, color_at, gap_on_screen, is_ink, is_paper, is_wood, look_after, open_table,
}

with test_tabs

test "a browser with no GPU is told so" {
  expect open_tab("/").is_visible("This page needs WebGPU.")
}

test "the morning carries on after the browser takes the GPU away" {
  set_time_limit(600s)
  tab = open_table()
  wait(13s)
  tab.lose_gpu(1s)
  look_after(tab, 4s)
  expect is_ink(color_at(tab, gap_on_screen(0))) and is_paper(color_at(tab, gap_on_screen(1)))
}

test "the morning carries on if the GPU went and came back while the tab was hidden" {
  set_time_limit(600s)
  tab = open_table()
  tab.hide()
  tab.lose_gpu(1s)
  wait(8s)
  tab.show()
  look_after(tab, 13s)
  expect is_ink(color_at(tab, gap_on_screen(0))) and is_paper(color_at(tab, gap_on_screen(1)))
}

test "the table is drawn again after any loss of the GPU, whenever the tab was hidden or shown" {
  set_time_limit(600s)
  tab = open_table()
  tab.click("Tour")

  // The bits say whether it's hidden as the GPU goes, while there's none, and as one is found.
  for hidden in 0..8 {
    for stage in 0..3 {
      if (hidden >> stage) % 2 == 1 { tab.hide() } else { tab.show() }
      if stage == 0 { tab.lose_gpu(3s) }
      wait(1600ms)
    }

    tab.show()
    clock = tab.texts(css(".census time"))
    look_after(tab, 2s)
    expect tab.texts(css(".census time")) != clock
    expect is_wood(color_at(tab, bare_table()))
  }
}

test "a button that's pressed while the GPU is away does nothing when it returns" {
  set_time_limit(600s)
  tab = open_table()
  tab.lose_gpu(3s)
  wait(1s)
  tab.click("Tour")
  wait(5s)
  expect tab.attribute("Tour", "aria-pressed") == "true"

  tab.click("Tour")
  wait(200ms)
  expect tab.attribute("Tour", "aria-pressed") == "false"
}
