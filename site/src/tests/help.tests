// What the help says, and when it's shown.
import test_tabs { css, wait }
import ./helpers/viewer { open_table, wait_from_dawn }

with test_tabs

test "the help tells of holds, the scrapbook and where the other marks come from" {
  set_time_limit(600s)
  tab = open_table()
  for words in ["its pin", "Scrapbook", "raise semicolons, or exclamation marks after coffee"] {
    expect tab.has_text(css("[aria-label=Help].notice"), words)
  }
}

test "the advice makes way for a birth notice, which the keyboard can open and close" {
  set_time_limit(600s)
  tab = open_table()
  expect tab.texts(css(".notice h2")) == ["Advice to readers"]
  wait(13s)
  tab.press_in(css("canvas"), "enter")
  wait(400ms)
  expect tab.has_text(css(".notice h2"), "Comma no.")
  tab.press("escape")
  wait(400ms)
  expect tab.count(css(".notice")) == 0
  tab.click("Help")
  expect tab.is_visible("Advice to readers")
}

test "left alone, the help is open at 24 seconds, and gone at 26" {
  set_time_limit(600s)
  tab = open_table()
  wait_from_dawn(24s)
  expect tab.is_visible("Advice to readers")
  wait(2s)
  expect not tab.is_visible("Advice to readers")
}
