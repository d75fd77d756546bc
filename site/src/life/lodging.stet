// How marks come to settle in headlines, and leave them again.
import random { Rng }
import shading { Vec2 }
import ../print/display
import ../print/edition { page_three, sheet_count }
import ../rules/headline { Gap, Headline, Mark, gap_count }
import ../rules/story { Story }
import ./breeding
import ./holding { Reading, is_held }
import ./order { has_its_suitors, has_settled, is_carried, is_in_order, keeps_holds, remembers }
import ./outbreak { Outbreak }
import ./shoal { Shoal }
import ./swimmer { Berth, Glide, Swimmer, ticks_per_beat }

pub const headline_radius: F32 = 1.15
pub const hurry: F32 = 13
const calls_per_story = 7

// One sheet's news. Now and then a gap calls to the nearest mark that would suit it. `calls` counts
// those since the story was printed, and `reprints` counts the stories before it. The viewer holds
// the story until the tick `held_until`.
pub data Desk {
  story: Story,
  shoal: Shoal = Shoal(),
  next_call: Int,
  calls: Int = 0,
  reprints: Int = 0,
  held_until: Int = 0,
}

// Page three calls first, and the others follow as there get to be commas to spare.
pub fn Desk.new(sheet: Size, headline: Headline) -> Desk {
  seconds = if sheet == page_three { 3 } else { 16 + 2 * sheet }
  Desk { story: Story(headline), next_call: seconds * ticks_per_beat }
}

pub fn place_of(outbreak: Outbreak, berth: Berth) -> Vec2 {
  sheet = outbreak.edition.sheets[berth.sheet]
  sheet.placement.to_table(
    display.gap_place(sheet.layout, outbreak.desks[berth.sheet].story.headline, berth.gap)
  )
}

pub fn tend_desk(edit outbreak: Outbreak, sheet: Size) {
  proved require is_in_order(outbreak)
  claim is_in_order(outbreak)
  claim if has_its_suitors(old outbreak) { has_its_suitors(outbreak) }
  claim remembers(outbreak, old outbreak)
  claim every slot: Size { is_carried(outbreak, slot) == is_carried(old outbreak, slot) }
  claim outbreak.ticks == old outbreak.ticks and keeps_holds(outbreak, old outbreak)
  claim every other, was in old outbreak.desks {
    other == sheet or identical(outbreak.desks[other], was)
  }

  claim if has_settled(outbreak, old outbreak, sheet) {
    outbreak.readings.size == old outbreak.readings.size + 1
      and outbreak.readings[..old outbreak.readings.size] == old outbreak.readings
      and outbreak.readings[old outbreak.readings.size].headline
        == outbreak.desks[sheet].story.headline
  } else {
    outbreak.readings == old outbreak.readings
  }

  tend_picture(edit outbreak, sheet)
  outbreak.desks[sheet].shoal.hatch_row(
    edit outbreak.colony,
    outbreak.edition.sheets[sheet],
    outbreak.time(),
  )
  if is_held(outbreak, sheet) or outbreak.ticks < outbreak.desks[sheet].next_call { return }

  outbreak.desks[sheet].next_call += ticks_between_calls(edit outbreak.rng)
  if outbreak.desks[sheet].calls < calls_per_story {
    call_for_mark(edit outbreak, sheet)
  } else if outbreak.desks[sheet].story.headline.marks.all(mark => mark is none) {
    reprint(edit outbreak, sheet)
  }
}

fn tend_picture(edit outbreak: Outbreak, sheet: Size) {
  was_settled = outbreak.desks[sheet].story.unrest == 0
  outbreak.desks[sheet].story.tick()
  desk = outbreak.desks[sheet]
  if is_held(outbreak, sheet) and not was_settled and desk.story.unrest == 0 {
    outbreak.readings.push(Reading {
      headline: desk.story.headline,
      is_hatched: not desk.shoal.members.is_empty(),
    })
  }
}

pub fn ticks_between_calls(edit rng: Rng) -> Int { rng.between(10, 15) * ticks_per_beat + 7 }

fn reprint(edit outbreak: Outbreak, sheet: Size) {
  edit desk = outbreak.desks[sheet]
  (desk.calls, desk.reprints) = (0, desk.reprints + 1)
  news = outbreak.edition.news
  desk.story.reprint(news[(desk.reprints * sheet_count + sheet) % news.size])
  outbreak.latest_news = sheet
}

// A story begins with a comma in each gap in turn, and after that anything may happen.
fn call_for_mark(edit outbreak: Outbreak, sheet: Size) {
  calls = outbreak.desks[sheet].calls
  gap: Gap = if calls < 2 { calls } else { outbreak.rng.below(gap_count) }
  mark: Mark = if gap == 2 {
    :exclamation
  } else if calls >= 2 and outbreak.rng.chance(0.45) {
    :semicolon
  } else {
    :comma
  }

  outbreak.desks[sheet].calls += 1
  if not outbreak.desks[sheet].story.has_room(gap, mark) { return }

  berth = Berth { sheet, gap }
  place = place_of(outbreak, berth)
  slot = outbreak.nearest_mark(mark, place, one => one.errand is :cruising(_)) else return

  outbreak.colony.swimmers[slot].begin(:applying(berth))
}

// It swells toward the headline's size on the way. If the gap is taken when it arrives, it leaves.
pub fn apply(edit outbreak: Outbreak, edit swimmer: Swimmer, berth: Berth) {
  if is_held(outbreak, berth.sheet) {
    swimmer.begin(:straying)
    return
  }

  swell(edit swimmer)
  if swimmer.reach(place_of(outbreak, berth), hurry) { settle(edit outbreak, edit swimmer, berth) }
}

// Grows a beat's worth toward the size of a headline's type.
pub fn swell(edit swimmer: Swimmer) {
  swimmer.glide.to.radius = min(swimmer.glide.from.radius + 0.2, headline_radius)
}

// It's in its gap at once, without swimming there.
pub fn set_in(edit outbreak: Outbreak, edit swimmer: Swimmer, berth: Berth) {
  swimmer.glide.to.at = place_of(outbreak, berth)
  settle(edit outbreak, edit swimmer, berth)
  swimmer.glide = Glide.still(swimmer.glide.to, outbreak.time())
}

fn settle(edit outbreak: Outbreak, edit swimmer: Swimmer, berth: Berth) {
  if not outbreak.desks[berth.sheet].story.punctuate(berth.gap, swimmer.mark) {
    swimmer.begin(:straying)
    return
  }

  swimmer.begin(:lodged(berth))
  swimmer.sheet = berth.sheet
  swimmer.stand(outbreak.up(berth.sheet), headline_radius)
  outbreak.latest_news = berth.sheet
  if swimmer.mark == :comma { outbreak.desks[berth.sheet].shoal.infect(swimmer) }
}

pub fn stay(edit outbreak: Outbreak, edit swimmer: Swimmer, berth: Berth) {
  // Its stay begins afresh if its story has been held at any time since its last beat.
  was_held = outbreak.ticks - ticks_per_beat < outbreak.desks[berth.sheet].held_until
  swimmer.beats = if was_held { 1 } else { swimmer.beats + 1 }
  if was_held or F32(swimmer.beats) < 26 + swimmer.luck.x * 10 {
    swimmer.stand(outbreak.up(berth.sheet), headline_radius)
    breeding.colonize(edit outbreak, swimmer)
  } else {
    leave(edit outbreak, edit swimmer, berth)
    down = outbreak.up(berth.sheet) * -1
    swimmer.swim_to(swimmer.at_next_beat() + down * 5, down, swimmer.pace())
  }
}

pub fn leave(edit outbreak: Outbreak, edit swimmer: Swimmer, berth: Berth) {
  outbreak.desks[berth.sheet].story.vacate(berth.gap)
  outbreak.latest_news = berth.sheet
  swimmer.begin(:straying)
}
