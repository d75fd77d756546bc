// These open the page on a GPU that's drawn in software, which is slow. So they draw only the
// frames that they look at.
import shading { Vec2 }
import test_tabs { BrowserTab, TestColor, css, open_blank_tab, open_tab, wait }
import ./camera { Camera, whole_table }
import ./life/lodging
import ./life/outbreak { Outbreak }
import ./life/swimmer { Berth }
import ./print/edition { Edition, page_three }

with test_tabs

const window_size = vec2(800, 500)

fn open_table() -> BrowserTab {
  tab = open_blank_tab()
  tab.add_gpu()
  tab.resize(800, 500)
  tab.set_gpu_drawing(false)
  tab.set_frame_rate(5)
  tab.visit("/")
  tab
}

fn develop(tab: BrowserTab) {
  tab.set_gpu_drawing(true)
  wait(400ms)
}

fn color_at(tab: BrowserTab, at: Vec2) -> TestColor {
  tab.color_at(css("canvas"), F64(at.x), F64(at.y))
}

test "a browser with no GPU is told so" {
  expect open_tab("/").is_visible("This page needs WebGPU.")
}

test "the papers lie on a wooden table, and page three has a tank of water" {
  set_time_limit(120s)
  tab = open_table()
  develop(tab)
  view = Camera(whole_table, window_size)
  wood = color_at(tab, vec2(20, 250))
  paper =
    color_at(tab, view.to_window(Edition(1).sheets[page_three].placement.to_table(vec2(60, 3))))
  expect wood.r > wood.b + 60 and wood.b < 110
  expect paper.r > 190 and paper.b > 170
  water =
    color_at(tab, view.to_window(Edition(1).sheets[page_three].photo().to_table(vec2(78, 14))))
  expect water.b > water.r + 30
}

test "a comma settles in the mayor's headline" {
  set_time_limit(120s)
  tab = open_table()
  wait(14s)
  develop(tab)
  gap = lodging.place_of(Outbreak(1), Berth { sheet: page_three, gap: 0 })
  expect color_at(tab, Camera(whole_table, window_size).to_window(gap)).r < 90
}
