// Helpers for the tests that fill the scrapbook and read it back.
import json
import shading { Vec2 }
import test_tabs { BrowserTab, TestColor, css, wait }
import ../../life/lodging
import ../../life/outbreak
import ../../life/swimmer { Berth }
import ../../print/edition { Seed }
import ../../print/layout { photo_size }
import ../../rules/headline { Headline }
import ../../rules/scrapbook { Clipping }
import ./viewer { drag, drop_spot, gap_on_screen, open_table, wait_from_dawn }

pub const mayors_clipping =
  "MAYOR BUYS TIGER SHARK, TANK The mayor now owns a tiger shark and a tank. Edition 1"

pub fn toasts_in(tab: BrowserTab) -> List<Text> {
  tab.texts(css(".toast")).map(text => text.replace(" ×", ""))
}

// What each clipping says, apart from the button that they all end with.
pub fn clippings_in(tab: BrowserTab) -> List<Text> {
  tab.texts(css(".clipping"))
    .map(text => "{text.strip_suffix(" Put it back") else panic("it has no button")}")
}

pub fn pages_in(tab: BrowserTab) -> List<Text> { tab.texts(css(".page h3, .tally")) }

pub fn lift_out(tab: BrowserTab, gap: Int) { drag(tab, gap_on_screen(gap), drop_spot()) }

// On seed 1, which has just been opened.
pub fn make_mayors_clipping(tab: BrowserTab) {
  wait_from_dawn(25s)
  lift_out(tab, 0)
  wait(3s)
}

// By the keys, from the opening view. Space takes whichever comma is nearest.
pub fn set_comma_in(tab: BrowserTab, seed: Seed, sheet: Size) {
  model = outbreak.Outbreak(seed)
  var view = viewer.first_view(model)
  tab.press_in(css("canvas"), "space")
  viewer.steer_to(tab, edit view, lodging.place_of(model, Berth { sheet, gap: 0 }))
  tab.press("space")
}

// Saves these clippings, from the earliest to the latest, and opens the book by the keys.
pub fn open_book_of(headlines: [Headline], width: Int, height: Int) -> BrowserTab {
  tab = open_table("/", width, height)
  for index, headline in headlines { store_clipping(tab, headline, seconds: index + 1) }
  wait(1s)
  tab.press_in("Scrapbook", "enter")
  tab
}

// In the art's terms, y runs up.
pub fn color_in_photo(tab: BrowserTab, canvas: Str, at: Vec2) -> TestColor {
  scale = (tab.attribute(canvas, "width")?.to_float() else panic("it has no size")) / 106
  tab.color_at(canvas, F64(at.x) * scale, F64(photo_size.y - at.y) * scale)
}

// Saves a clipping, as another tab would.
pub fn store_clipping(tab: BrowserTab, headline: Headline, edition: Seed = 1, seconds: Int = 1) {
  pasted_at = Moment.from_ms(seconds * 1000)
  clipping = Clipping { headline, is_hatched: true, edition, pasted_at }
  tab.store_file("scrapbook/{headline.text()} {edition}", json.encode(clipping).bytes)
}
