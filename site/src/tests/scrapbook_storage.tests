// The scrapbook is shared by a browser's tabs, and says so when it can't be saved or read. There
// are more ways for storage to go wrong in test/storage_trouble.mjs.
import test_tabs { BrowserTab, css, wait }
import ../life/outbreak
import ./helpers/collector {
  clippings_in, lift_out, make_mayors_clipping, mayors_clipping, pages_in, set_comma_in, toasts_in,
}
import ./helpers/viewer { drag, drop_spot, gap_on_screen, open_table, wait_from_dawn }

with test_tabs

test "two tabs add to one book, and a page that's torn out is gone from both" {
  set_time_limit(600s)
  first = open_table()
  make_mayors_clipping(first)
  first.reload()
  second = open_table("/?seed=2775")
  wait_from_dawn(15s)
  set_comma_in(second, 2775, 0)
  wait(200ms)
  set_comma_in(first, 1, 5)
  wait(3s)
  expect toasts_in(second) == ["Pasted in: 2 of 18"] and toasts_in(first) == ["Pasted in: 1 of 18"]

  chefs_page: List<Text> = ["CHEF WALKS SWORD FISH HAT", "1 of 18"]
  chefs = "CHEF WALKS SWORD, FISH HAT The chef is out walking a sword and a fish hat. Edition 1"
  for tab in [first, second] {
    tab.click("Scrapbook")
    expect pages_in(tab) == chefs_page + ["MAYOR BUYS TIGER SHARK TANK", "2 of 18"]
    expect clippings_in(tab) == [
      chefs,
      "MAYOR BUYS TIGER, SHARK TANK The mayor now owns a tiger and a shark tank. Edition 2775",
      mayors_clipping,
    ]
  }

  first.click("Tear out MAYOR BUYS TIGER SHARK TANK")
  first.click("Keep it")
  first.click("Tear out MAYOR BUYS TIGER SHARK TANK")
  first.press("escape")
  wait(1s)
  expect clippings_in(first).size == clippings_in(second).size == 3

  first.press_in("Tear out MAYOR BUYS TIGER SHARK TANK", "enter")
  first.press_in("Tear it out", "enter")
  wait(1s)
  expect first.is_focused(css(".pages"))
  for tab in [first, second] {
    expect pages_in(tab) == chefs_page and clippings_in(tab) == [chefs]
    tab.reload()
    wait(1s)
    tab.click("Scrapbook")
    expect pages_in(tab) == chefs_page and clippings_in(tab) == [chefs]
  }
}

test "two tabs that paste in at the same moment lose neither clipping" {
  set_time_limit(600s)
  tabs = [open_table("/?seed=2775"), open_table()]
  set_comma_in(tabs[0], 2775, 0)
  set_comma_in(tabs[1], 1, 5)
  wait(4s)
  for tab in tabs {
    tab.reload()
    wait(1s)
    tab.click("Scrapbook")
    expect tab.texts(css(".clipping .banner")).sorted()
      == ["CHEF WALKS SWORD, FISH HAT", "MAYOR BUYS TIGER, SHARK TANK"]
  }
}

const not_saved = "Clipping not saved"

const couldnt_save =
  "The scrapbook couldn't be saved in this browser. Its latest changes will last until you leave."

const couldnt_read = "What this browser had saved couldn't be read, so clippings may be missing."

fn troubles_in(tab: BrowserTab) -> List<Text> { tab.texts(css(".book [role=alert]")) }

test "with storage full, the book says so, and keeps a clipping through any change of edition" {
  set_time_limit(600s)
  tab = open_table()
  tab.set_storage_full(true)
  make_mayors_clipping(tab)
  expect toasts_in(tab) == [not_saved]
  tab.click("Scrapbook")
  expect clippings_in(tab) == [mayors_clipping] and troubles_in(tab) == [couldnt_save]

  tab.press("escape")
  tab.click("New edition")
  wait(1s)
  tab.click("Scrapbook")
  expect clippings_in(tab) == [mayors_clipping] and troubles_in(tab) == [couldnt_save]

  tab.click("Edition 1")
  wait(1s)
  tab.click("Scrapbook")
  expect clippings_in(tab) == [mayors_clipping] and tab.browser_messages() == []

  // Once there's room, it's saved with the next one.
  tab.press("escape")
  tab.set_storage_full(false)
  set_comma_in(tab, 1, 5)
  wait(3s)
  tab.click("Scrapbook")
  expect troubles_in(tab) == []
  tab.reload()
  wait(1s)
  tab.click("Scrapbook")
  expect clippings_in(tab).size == 2 and clippings_in(tab)[1] == mayors_clipping
}

test "with storage full, each new clipping's toast says that it wasn't saved" {
  set_time_limit(600s)
  (tab, is_full) = (open_table(), each(true, false))
  tab.set_storage_full(is_full)
  wait_from_dawn(25s)
  for gap in 0..2 {
    // The picture takes under three seconds to settle.
    lift_out(tab, gap)
    wait(4600ms)
    news: Text = if is_full { not_saved } else { "Pasted in: {gap + 1} of 18" }
    expect toasts_in(tab) == [news] and tab.has_text(css("[aria-live]"), news)
    wait(5400ms)
  }

  tab.click("Scrapbook")
  expect clippings_in(tab).size == 2
  expect troubles_in(tab) == if is_full { [couldnt_save] } else { [] }
}

test "whenever storage fills or empties, a toast says Pasted in just if that clipping is on disk" {
  set_time_limit(600s)
  (tab, misprint) = (open_table(), viewer.on_screen(outbreak.Outbreak(1).edition.misprint()))
  moves = [
    (misprint, gap_on_screen(0), "MAYOR BUYS TIGER, SHARK TANK"),
    (gap_on_screen(0), gap_on_screen(1), "MAYOR BUYS TIGER SHARK, TANK"),
    (gap_on_screen(1), drop_spot(), "MAYOR BUYS TIGER SHARK TANK"),
  ]

  is_full = each([true, true, false], [true, false, true], [false, false, true])
  for index, (from, to, reading) in moves {
    tab.set_storage_full(is_full[index])
    drag(tab, from, to)
    wait(3s)

    // Starting another morning mustn't lose the last one's news.
    if index == 2 { tab.click("New edition") }
    wait(1600ms)
    is_on_disk = tab.stored_file("scrapbook/{reading} 1") is not none
    expect is_on_disk != is_full[index]
    expect toasts_in(tab) == if is_on_disk { ["Pasted in: {index + 1} of 18"] } else { [not_saved] }
    wait(5s)
  }
}

test "with rubbish in place of a clipping, the morning starts, and the book says so and takes more" {
  set_time_limit(600s)
  tab = open_table()
  set_comma_in(tab, 1, 5)
  wait(3s)
  key = "scrapbook/CHEF WALKS SWORD, FISH HAT 1"
  record = tab.stored_file(key)?.text() else panic("it wasn't saved")
  rubbish = each("rubbish", record.replace("comma", "exclamation"))
  tab.store_file(key, rubbish.bytes)
  tab.reload()
  wait(400ms)
  expect tab.texts(css(".census > *")) == ["5:30 am", "One comma too many"]
  tab.click("Scrapbook")
  expect clippings_in(tab) == [] and troubles_in(tab) == [couldnt_read]

  tab.press("escape")
  make_mayors_clipping(tab)
  tab.click("Scrapbook")
  expect clippings_in(tab) == [mayors_clipping] and troubles_in(tab) == [couldnt_read]
  expect tab.stored_file(key)?.text() == rubbish
}

test "making a reading again in the same edition replaces its rubbish, and the warning goes" {
  set_time_limit(600s)
  tab = open_table()
  tab.store_file("scrapbook/MAYOR BUYS TIGER SHARK, TANK 1", "rubbish".bytes)
  tab.click("Scrapbook")
  expect troubles_in(tab) == [couldnt_read]
  tab.press("escape")

  make_mayors_clipping(tab)
  expect toasts_in(tab) == ["Pasted in: 1 of 18"]
  tab.click("Scrapbook")
  expect clippings_in(tab) == [mayors_clipping] and troubles_in(tab) == []

  tab.reload()
  wait(1s)
  tab.click("Scrapbook")
  expect clippings_in(tab) == [mayors_clipping] and troubles_in(tab) == []
}
