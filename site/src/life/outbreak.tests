import ../print/edition { page_three }
import ./ferry
import ./morning { outbreak_after, run }
import ./swimmer { Berth }

test "at dawn there's one comma, on page three" {
  census = Outbreak(each(1, 2, 77)).colony.census
  expect census.by_mark == [1, 0, 0] and census.by_sheet == [0, 1, 0, 0, 0, 0]
}

test "by breakfast tens of thousands are on every page, and then their number holds steady" {
  set_time_limit(120s)
  var outbreak = Outbreak(each(1, 2, 77))
  run(edit outbreak, 120)
  expect outbreak.colony.census.count(:comma) >= 20_000
  expect outbreak.colony.census.by_sheet.all(count => count > 2000)

  run(edit outbreak, 50)
  born = outbreak.colony.births.size
  run(edit outbreak, 10)
  expect 23_000 < outbreak.colony.census.count(:comma) <= 24_000
  expect outbreak.colony.births.size > born + 50
  expect outbreak.colony.swimmers.all(swimmer => swimmer.at_next_beat().max_abs_component() < 260)
}

test "if the misprint is moved at dawn, there are 20,000 commas within half a minute of breakfast" {
  set_time_limit(120s)
  var outbreak = Outbreak(each(1, 2, 42))
  in_headline = lodging.place_of(outbreak, Berth { sheet: page_three, gap: 1 })
  ferry.lift(edit outbreak, 0)
  ferry.carry(edit outbreak, 0, each(in_headline, shading.vec2(-250, 160)))
  _ = ferry.set_down(edit outbreak, 0)
  run(edit outbreak, 150)
  expect outbreak.colony.census.count(:comma) >= 20_000
}

test "every swimmer has its own entry in the register of births" {
  living = outbreak_after(50).colony
  expect living.births.size == living.lineage.parents.size
  expect living.swimmers.all(swimmer => swimmer.id < living.births.size)
  expect Set.of(living.swimmers.map(swimmer => swimmer.id)).size == living.swimmers.size > 300
}

test "a swimmer is born beside the comma that the register calls its parent" {
  var outbreak = Outbreak(1)
  for _ in 0..40 * 60 {
    known = outbreak.colony.births.size
    outbreak.tick()
    living = outbreak.colony
    for child in living.swimmers.filter(swimmer => swimmer.id >= known) {
      parent = living.swimmers.first_where(other => other.id == living.lineage.parents[child.id])
        else panic("an orphan")
      expect parent.mark == :comma
        and (parent.at_next_beat() - living.births[child.id].at).length() < 2
    }
  }
}

test "the same seed has the same morning" {
  expect outbreak_after(30).colony == outbreak_after(30).colony
}

// A link to an edition has to go on showing the morning that it did when it was shared.
test "left alone, a seed has the news, births and punctuation that it has always had" {
  set_time_limit(120s)
  expect digest_of_morning(1) == (93_820, 15475360626951770883)
  expect digest_of_morning(42) == (93_756, 16486810051782702109)
  expect digest_of_morning(999_999) == (93_772, 5263751463427792157)
}

// Sums up who was born to whom, when and where, and what every headline said on every tick.
fn digest_of_morning(seed: Seed) -> (Int, u64) {
  var outbreak = Outbreak(seed), digest: u64 = 0
  for _ in 0..150 * 60 {
    outbreak.tick()
    for desk in outbreak.desks { digest = stirred(digest, desk.story.headline.text()) }
  }

  for id, birth in outbreak.colony.births {
    place = "{birth.at.x.to_fixed(1)} {birth.at.y.to_fixed(1)}"
    digest = stirred(digest, "{outbreak.colony.lineage.parents[id]} {birth.time} {place}")
  }

  (outbreak.colony.births.size, digest)
}

fn stirred(digest: u64, text: Str) -> u64 {
  var mixed = digest
  for byte in text.bytes { mixed = mixed *% 1_000_003 +% u64(byte) }
  mixed
}

// The steps that time takes in one second's ticks, as shares of what they should be.
fn steps_after(hours: Int) -> List<F32> {
  var outbreak = Outbreak(1)
  outbreak.ticks = hours * 3600 * 60
  List.filled_by(60, _ => {
    before = outbreak.time()
    outbreak.ticks += 1
    (outbreak.time() - before) * 60
  })
}

// README.md gives these figures.
test "time runs evenly for 18 hours, and first stands still for a tick after three days" {
  expect steps_after(each(0, 1, 5, 10, 18)).all(step => 0.8 < step < 1.2)
  expect steps_after(19).any(step => step > 1.4)
  expect not steps_after(72).has(0) and steps_after(73).has(0)
}
