// Marks crowd a wet ring to drink. They come away stained and quick, and a stained comma that
// courts a full stop raises an exclamation mark.
import shading { Vec2, direction, sin, vec2 }
import ../print/edition { sheet_count }
import ../print/layout { page_size }
import ./cup { ring_radius, saucer }
import ./outbreak { Outbreak }
import ./swimmer { Errand, Swimmer, ticks_per_beat }

const scent_range: F32 = 68
const jostling_beats = 7
const drinking_beats = 26

pub fn thirst(edit outbreak: Outbreak, swimmer: Swimmer) -> Errand? {
  if swimmer.stain > 0.3 { return none }
  time = outbreak.time()
  for ring in outbreak.cup.rings {
    nearness = 1 - ((swimmer.at_next_beat() - ring.at).length() - ring_radius) / scent_range
    if nearness > 0 and outbreak.rng.chance(F64(min(nearness, 0.4) * ring.wetness(time)) * 0.8) {
      return :drinking(ring.at)
    }
  }

  none
}

// A newcomer circles the ring to find a place, and then turns to face it.
pub fn drink(outbreak: Outbreak, edit swimmer: Swimmer, center: Vec2) {
  offset = swimmer.at_next_beat() - center
  outward = offset.normalize() else vec2(1, 0)
  side: F32 = if swimmer.id % 3 == 0 and not outbreak.cup.stands_at(center) { -1 } else { 1 }
  radius = ring_radius + side * (1 + swimmer.luck.y.powi(3) * 5)
  if (offset.length() - radius).abs() > 1 {
    _ = swimmer.reach(center + outward * radius, swimmer.pace() * 2.6)
    return
  }

  swimmer.beats += 1
  if swimmer.beats < jostling_beats {
    turn = (swimmer.luck.x - 0.5) * 0.4
    around = outward.rotate(direction(turn))
    swimmer.swim_to(
      center + around * radius,
      around.perpendicular() * (if turn < 0 { -1 } else { 1 }),
      turn.abs() * radius,
    )
  } else {
    nudge = sin(F32(swimmer.beats) * 2 + swimmer.luck.x * 9) * 0.4
    swimmer.swim_to(center + outward * (radius + nudge), outward * -side, 0)
    swimmer.stain = min(swimmer.stain + 0.08, 1)
  }

  if swimmer.beats > drinking_beats { swimmer.begin(:straying) }
}

// Until the viewer takes the cup, an unseen reader now and then leaves it on a paper for a while.
pub fn tend_cup(edit outbreak: Outbreak) {
  outbreak.cup.tick(outbreak.time())
  if outbreak.is_cup_the_viewers { return }

  round = 140 * ticks_per_beat
  if outbreak.ticks % round == 100 * ticks_per_beat {
    sheet = outbreak.edition.sheets[(4 + outbreak.ticks / round) % sheet_count]
    outbreak.cup.move_to(
      sheet.placement.to_table(vec2(page_size.x * 0.62, sheet.layout.text_top + 22))
    )
  } else if outbreak.ticks % round == 130 * ticks_per_beat {
    outbreak.cup.move_to(saucer)
  }
}
