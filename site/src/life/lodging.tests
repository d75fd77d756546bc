import ../rules/lineage { misprint }
import ./ferry
import ./halftone { dot_count }
import ./morning { add_mark, headline_on, outbreak_after, run }

test "left alone, page three tells the mayor's story a comma at a time" {
  var outbreak = Outbreak(1), told = List<Text>()
  for _ in 0..30 {
    story = outbreak.desks[page_three].story
    if story.unrest == 0 and not told.has(story.pictured.caption()) {
      told.push(story.pictured.caption())
    }

    run(edit outbreak, 1)
  }

  expect told == [
    "The mayor now owns a tiger shark tank.",
    "The mayor now owns a tiger and a shark tank.",
    "The mayor now owns a tiger and a shark and a tank.",
  ]
}

test "a headline's marks are just the swimmers that sit in it, and every story is replaced in time" {
  set_time_limit(120s)
  var outbreak = Outbreak(each(1, 2))
  for _ in 0..200 {
    run(edit outbreak, 1)
    morning.expect_headlines_match_lodgers(outbreak)
  }

  for sheet, desk in outbreak.desks {
    expect desk.story.headline.pair != outbreak.edition.news[sheet].pair
  }
}

test "a photograph hatches once a comma is in its headline, and all its commas descend from that one" {
  outbreak = outbreak_after(15)
  lodger = outbreak.colony.swimmers.first_where(swimmer => swimmer.errand is :lodged(_))
    else panic("no comma has settled")
  expect outbreak.desks.map(desk => desk.shoal.members.size) == [0, dot_count, 0, 0, 0, 0]
  for member in outbreak.desks[page_three].shoal.members {
    trail = outbreak.colony.lineage.trail(member)
    expect trail.has(lodger.id) and trail.last() == misprint
  }
}

test "on every sheet, a picture has settled within 160 ticks of its headline's last change" {
  set_time_limit(120s)
  var outbreak = Outbreak(42), changed_at = [0; sheet_count]
  for _ in 0..200 * ticks_per_beat {
    before = outbreak.desks.map(desk => desk.story.headline)
    outbreak.tick()
    for sheet, desk in outbreak.desks {
      if desk.story.headline != before[sheet] { changed_at[sheet] = outbreak.ticks }
      expect desk.story.unrest == 0 or outbreak.ticks < changed_at[sheet] + 160
    }
  }

  expect changed_at.all(tick => tick > 100 * ticks_per_beat)
}

test "as the next story is printed, its picture swarms, changes at the height, and settles" {
  var outbreak = outbreak_after(95, seed: 42)
  while headline_on(outbreak, page_three) != "PIRATE WINS SUN FLOWER HOUSE" {
    expect outbreak.desks[page_three].story.unrest == 0 and outbreak.time() < 96
    outbreak.tick()
  }

  expect outbreak.time() > 95
  for ticks in 0..=160 {
    story = outbreak.desks[page_three].story
    expect (story.swarm() > 0) == (ticks < 160)
    if ticks == 80 { expect story.swarm() == 1 }
    expect story.pictured.caption()
      == if ticks < 80 {
        "The chef is out walking a cat fish balloon."
      } else {
        "The pirate has won a sun flower house."
      }

    outbreak.tick()
  }
}

test "a mark that isn't a comma neither breeds in a headline nor hatches its photograph" {
  (mark, gap) = each((Mark.semicolon, 0), (Mark.exclamation, 2))
  var outbreak = Outbreak(1)
  slot = add_mark(edit outbreak, mark, place_of(outbreak, Berth { sheet: 5, gap }))
  ferry.lift(edit outbreak, slot)
  expect ferry.set_down(edit outbreak, slot)

  run(edit outbreak, 5)
  expect outbreak.desks[5].story.headline.marks[gap] == mark
  expect outbreak.desks[5].shoal.members.is_empty() and outbreak.colony.census.by_sheet[5] == 0
}
