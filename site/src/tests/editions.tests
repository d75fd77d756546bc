// The address chooses the edition. A new edition has another seed, and a bad seed is reported.
import test_tabs { BrowserTab, css, wait }
import ../print/edition { Edition, page_three, parse_seed }
import ./helpers/viewer { open_table }

with test_tabs

test "the seed in the address prints the edition, and a new edition starts again at dawn" {
  set_time_limit(600s)
  tab = open_table("/?seed=42")
  expect tab.texts(css(".latest")) == [Edition(42).news[page_three].text()]
  wait(3s)
  expect not tab.is_visible("One comma too many")

  tab.click("New edition")
  wait(600ms)
  printed = parse_seed(tab.address().strip_prefix("/?seed=")) else panic("the address has no seed")
  expect printed != 42 and tab.texts(css(".latest")) == [Edition(printed).news[page_three].text()]
  expect tab.is_visible("One comma too many")
}

// A test's random numbers are the same on every run, and the first would choose this edition.
test "a new edition isn't the one that's already on the table" {
  set_time_limit(600s)
  tab = open_table("/?seed=8514")
  tab.click("New edition")
  expect tab.address() != "/?seed=8514"
}

const no_such_edition = "There's no such edition. They run from 1 to 999,999, so here is no. 1."

// What a screen reader announces.
fn alerts(tab: BrowserTab) -> List<Text> { tab.texts(css("main [role=alert]")) }

test "a bad seed's notice lets the morning go on, and stays until it's closed" {
  set_time_limit(600s)
  tab = open_table("/?seed=abc")
  expect alerts(tab) == [no_such_edition] and tab.is_visible("MAYOR BUYS TIGER SHARK TANK")

  // It outlasts a touch, a birth notice and the help.
  wait(13s)
  tab.press_in(css("canvas"), "enter")
  wait(13s)
  expect alerts(tab) == [no_such_edition] and tab.has_text(css(".notice h2"), "Comma no.")

  tab.click("Close this notice")
  wait(400ms)
  expect alerts(tab) == [] and tab.texts(css(".census time")) == ["6:02 am"]
}

test "a new edition takes a bad seed's notice away, and going back to that seed brings it back" {
  set_time_limit(600s)
  tab = open_table("/?seed=0")
  for is_closed in [false, true, false] {
    expect alerts(tab) == [no_such_edition]
    if is_closed { tab.click("Close this notice") }
    tab.click("New edition")
    wait(600ms)
    expect alerts(tab) == []
    tab.back()
    wait(600ms)
  }
}

test "every address prints the edition that it names, or else says that it hasn't" {
  set_time_limit(600s)
  tab = open_table()
  good = [
    ("", 1), ("?from=a-friend", 1), ("?seed=1", 1), ("?seed=042", 42), ("?seed=999999", 999_999),
  ]
  for (query, seed) in good {
    tab.visit("/{query}")
    wait(400ms)
    expect alerts(tab) == [] and tab.is_visible(Edition(seed).news[page_three].text())
  }

  bad = [
    "=0",
    "=1000000",
    "=-3",
    "=4.5",
    "=abc",
    "=",
    "",
    "=42x",
    "=4,200",
    "=%20",
    "={"9".repeat(30)}",
  ]
  for seed in bad {
    tab.visit("/?seed{seed}")
    wait(400ms)
    expect alerts(tab) == [no_such_edition] and tab.is_visible("MAYOR BUYS TIGER SHARK TANK")
  }
}
