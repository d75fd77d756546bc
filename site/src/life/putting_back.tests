import shading { vec2 }
import ../rules/headline { judges_headline, judges_story, mayors_headline, tiger_shark_tank }
import ../rules/scrapbook { all_readings }
import ./ferry
import ./morning {
  add_mark, expect_headlines_match_lodgers, headline_on, lodger, outbreak_after, run, set_in,
}

fn captions_read(outbreak: Outbreak) -> List<Text> {
  outbreak.readings.map(reading => reading.headline.scene().caption())
}

// Runs until page three has other words, and gives them.
fn next_story(edit outbreak: Outbreak) -> Text {
  story = story_of(outbreak.desks[page_three].story.headline)
  for _ in 0..600 * 60 {
    outbreak.tick()
    if story_of(outbreak.desks[page_three].story.headline) != story { break }
  }

  headline_on(outbreak, page_three)
}

test "the mayor takes the pirate's place at once, and is held while his picture reforms" {
  set_time_limit(120s)
  var outbreak = outbreak_after(100, seed: 42)
  expect headline_on(outbreak, page_three) == "PIRATE WINS SUN FLOWER HOUSE"
  expect put_back(edit outbreak, mayors_headline(none, :comma))
  expect headline_on(outbreak, page_three) == "MAYOR BUYS TIGER SHARK, TANK"
  expect holding.is_held(outbreak, page_three) and outbreak.latest_news == page_three

  for _ in 0..79 { outbreak.tick() }
  expect outbreak.desks[page_three].story.swarm() == 1
  run(edit outbreak, 2)
  expect captions_read(outbreak) == ["The mayor now owns a tiger shark and a tank."]
}

test "the judge is held for two minutes, has a new story's calls, and gives way to what was due" {
  set_time_limit(120s)
  var outbreak = outbreak_after(225, seed: 42)
  expect headline_on(outbreak, page_three) == "CHEF BUYS KING PENGUIN TANK"
  expect put_back(edit outbreak, judges_headline(:semicolon, none, :exclamation))
  for _ in 225..345 {
    expect headline_on(outbreak, page_three) == "JUDGE SERENADES SEA; HORSE TANK!"
    expect holding.is_held(outbreak, page_three)
    run(edit outbreak, 1)
  }

  expect not holding.is_held(outbreak, page_three)
  expect captions_read(outbreak)
    == ["The judge is playing to the sea. Elsewhere: a horse tank. The town is agog."]

  // Seven calls and a reprint come at least ten seconds apart.
  expect next_story(edit outbreak) == "JUDGE LOVES CAT FISH CAKE"
  expect outbreak.time() > 345 + 80
}

test "a story that's put back in the first seconds takes the place of the first story only" {
  set_time_limit(120s)
  var outbreak = outbreak_after(5, seed: 42)
  expect headline_on(outbreak, page_three) == "CHEF WALKS CAT FISH BALLOON"
  expect put_back(edit outbreak, judges_story)
  for _ in 5..=120 {
    expect headline_on(outbreak, page_three) == "JUDGE SERENADES SEA HORSE TANK"
    run(edit outbreak, 1)
  }

  // After the hold it gets a comma in each gap in turn, as any new story does.
  var told = List<Text>()
  while told.size < 3 {
    run(edit outbreak, 1)
    if not told.has(headline_on(outbreak, page_three)) {
      told.push(headline_on(outbreak, page_three))
    }
  }

  expect told[1..] == ["JUDGE SERENADES SEA, HORSE TANK", "JUDGE SERENADES SEA, HORSE, TANK"]
  expect next_story(edit outbreak) == "PIRATE WINS SUN FLOWER HOUSE"
}

test "the old headline's marks shrink at once, and swim off" {
  var outbreak = outbreak_after(25)
  slots = [0, 1].map(gap => lodger(outbreak, page_three, gap))
  expect put_back(edit outbreak, judges_story)
  left = slots.map(slot => outbreak.colony.swimmers[slot].pose_at(outbreak.time()))
  expect left.all(pose => 0 < pose.radius < 0.5)

  run(edit outbreak, 3)
  for gap, slot in slots {
    expect (outbreak.colony.swimmers[slot].at_next_beat() - left[gap].at).length() > 3
  }
}

test "nothing at all changes if page three already reads just so, or as nearly as it can" {
  var outbreak = outbreak_after(11)
  expect headline_on(outbreak, page_three) == "MAYOR BUYS TIGER, SHARK TANK"
  if each(false, true) { holding.hold(edit outbreak, page_three) }
  run(edit outbreak, 1)
  var before = copy outbreak
  expect not put_back(
    edit outbreak,
    mayors_headline(:comma, none, each(none, some(Mark.exclamation))),
  )
  expect outbreak.desks == before.desks and outbreak.colony == before.colony
  expect outbreak.rng.float() == before.rng.float()
}

test "any reading can follow any other, with real marks, and no other story is touched" {
  set_time_limit(120s)
  var outbreak = outbreak_after(195)
  (desks, born) = (copy outbreak.desks, outbreak.colony.births.size)
  other_story = each(judges_story, tiger_shark_tank)
  for first in all_readings(judges_story) {
    for second in all_readings(other_story) {
      for wanted in [first, second] {
        _ = put_back(edit outbreak, wanted)
        expect outbreak.desks[page_three].story.headline == wanted
      }

      expect_headlines_match_lodgers(outbreak)
    }
  }

  for sheet, desk in desks { expect sheet == page_three or outbreak.desks[sheet] == desk }
  expect outbreak.colony.births.size == born
}

test "at dawn the words go back, with the misprint for a comma, and the other gaps stay empty" {
  set_time_limit(120s)
  var outbreak = Outbreak(42)
  (first, made) = each(
    (Mark.comma, judges_headline(:comma, none)),
    (Mark.semicolon, judges_headline(none, :comma)),
  )
  expect put_back(edit outbreak, judges_headline(first, :comma, :exclamation))
  expect outbreak.desks[page_three].story.headline == made
  expect outbreak.colony.swimmers.size == 1
  expect_headlines_match_lodgers(outbreak)

  run(edit outbreak, 60)
  expect outbreak.readings.map(reading => (reading.headline, reading.is_hatched)) == [(made, true)]
  expect outbreak.desks[page_three].story.headline == made
}

test "if a story is put back at dawn, there are 20,000 commas within half a minute of breakfast" {
  set_time_limit(120s)
  var outbreak = Outbreak(each(1, 2, 42))
  expect put_back(edit outbreak, judges_story)
  run(edit outbreak, 150)
  expect outbreak.colony.census.count(:comma) >= 20_000
}

// Adds a semicolon that's this far below page three's first gap, and gives its slot.
fn add_semicolon(edit outbreak: Outbreak, below: F32) -> Size {
  at = lodging.place_of(outbreak, Berth { sheet: page_three, gap: 0 }) + vec2(0, below)
  add_mark(edit outbreak, :semicolon, at)
}

test "the only semicolon stays in a gap where it's wanted, and moves from one where it isn't" {
  var outbreak = Outbreak(1)
  slot = add_semicolon(edit outbreak, 30)
  expect put_back(edit outbreak, mayors_headline(none, :semicolon))
  expect not put_back(edit outbreak, mayors_headline(:semicolon, :semicolon))
  expect lodger(outbreak, page_three, 1) == slot

  expect put_back(edit outbreak, mayors_headline(:semicolon, none))
  expect lodger(outbreak, page_three, 0) == slot
}

test "a busy mark is only taken if there's no other" {
  var outbreak = Outbreak(1)
  busy = add_semicolon(edit outbreak, 5)
  far = add_semicolon(edit outbreak, 90)
  own_spare = add_semicolon(edit outbreak, 40)
  outbreak.colony.swimmers[own_spare].begin(:spare(page_three))
  outbreak.colony.swimmers[busy].begin(match each(0..3) {
    0 => :spare(4)
    1 => :applying(Berth { sheet: 4, gap: 0 })
    else => :growing_up(vec2(0, 0))
  })

  expect put_back(edit outbreak, mayors_headline(:semicolon, :semicolon))
  expect [0, 1].map(gap => lodger(outbreak, page_three, gap)) == [own_spare, far]

  ferry.lift(edit outbreak, far)
  expect put_back(edit outbreak, mayors_headline(:semicolon, :semicolon))
  expect lodger(outbreak, page_three, 1) == busy
}

test "a mark that's in another headline, in the viewer's hand or dried up is never taken" {
  var outbreak = Outbreak(1)
  _ = add_semicolon(edit outbreak, 5)
  run(edit outbreak, 2)
  set_in(edit outbreak, :semicolon, 4, 0)
  (carried, gone) = (add_semicolon(edit outbreak, 5), add_semicolon(edit outbreak, 5))
  ferry.lift(edit outbreak, carried)
  outbreak.colony.swimmers[gone].begin(:gone)
  before = copy outbreak.colony

  expect put_back(edit outbreak, judges_headline(:semicolon, none))
  expect headline_on(outbreak, page_three) == "JUDGE SERENADES SEA HORSE TANK"
  expect outbreak.colony == before and outbreak.desks[4].story.headline.marks[0] == :semicolon
}
