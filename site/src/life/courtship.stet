// A comma dances around a full stop, and they raise a semicolon. The stop stays where it's printed.
import math { tau }
import shading { Vec2, direction }
import ../print/edition { Sheet }
import ../rules/headline { Mark }
import ./colony { Birth }
import ./outbreak { Outbreak }
import ./swimmer { Errand, Swimmer }

// These count from the start of the dance. The child is born at the first, and leaves at the
// second.
pub const wooing_beats = 5
pub const family_beats = 12

// How long a stop takes to lose its blush when its suitor is carried off.
pub const cooling_seconds: F32 = 0.6

const farthest_sweetheart: F32 = 14

// `promised_until` keeps rivals away, and a stop `is_courted` while its suitor dances around it.
// The times are in seconds.
pub data Stop {
  at: Vec2,
  promised_until: F32 = 0,
  is_courted: Bool = false,
  dance_began: F32 = -99,
  blushes_until: F32 = 0,
}

pub fn stops_on(sheet: Sheet) -> List<Stop> {
  sheet.print.stops.map(at => Stop { at: sheet.placement.to_table(at) })
}

pub fn fancy(edit outbreak: Outbreak, swimmer: Swimmer) -> Errand? {
  crowd = F64(outbreak.colony.census.by_sheet[swimmer.sheet])
  if swimmer.mark != :comma or crowd < 8 or not outbreak.rng.chance(26 / (crowd + 60)) {
    return none
  }

  (time, index) = (outbreak.time(), outbreak.rng.below(outbreak.stops[swimmer.sheet].size))
  edit stop = outbreak.stops[swimmer.sheet][index]
  if stop.promised_until > time
      or (stop.at - swimmer.at_next_beat()).length() > farthest_sweetheart {
    return none
  }

  stop.promised_until = time + family_beats + 8
  :courting(index)
}

pub fn court(edit outbreak: Outbreak, edit swimmer: Swimmer, index: Size) {
  stop = outbreak.stops[swimmer.sheet][index].at
  if swimmer.beats == 0 {
    if not swimmer.reach(stop + bearing(swimmer) * 1.1, swimmer.pace()) { return }
    time = outbreak.time()
    edit wooed = outbreak.stops[swimmer.sheet][index]
    (wooed.is_courted, wooed.dance_began, wooed.blushes_until) = (true, time, time + family_beats)
  }

  swimmer.glide.to.radius = 0.27
  circle(edit swimmer, stop, if swimmer.beats < wooing_beats { 1.1 } else { 2 })
  if swimmer.beats == wooing_beats {
    child: Mark = if swimmer.stain > 0.3 { :exclamation } else { :semicolon }
    outbreak.colony.bear(
      swimmer,
      child,
      Birth { at: stop, time: outbreak.time() },
      :growing_up(stop),
    )
  }

  if swimmer.beats == family_beats {
    outbreak.stops[swimmer.sheet][index].is_courted = false
    swimmer.begin(:straying)
  }
}

// This swimmer is being taken away, so any stop that it was courting is free for another.
pub fn break_off(edit outbreak: Outbreak, swimmer: Swimmer) {
  :courting(index) = swimmer.errand else return
  time = outbreak.time()
  edit stop = outbreak.stops[swimmer.sheet][index]
  (stop.is_courted, stop.promised_until) = (false, time)
  stop.blushes_until = min(stop.blushes_until, time + cooling_seconds)
}

// The child swims between its parents until it's grown.
pub fn grow_up(edit swimmer: Swimmer, stop: Vec2) {
  childhood = family_beats - wooing_beats
  circle(edit swimmer, stop, 1.05)
  swimmer.glide.to.radius = swimmer.grown_radius() * F32(swimmer.beats + 3) / F32(childhood + 4)
  if swimmer.beats == childhood { swimmer.begin(:straying) }
}

fn circle(edit swimmer: Swimmer, center: Vec2, radius: F32) {
  swimmer.beats += 1
  outward = bearing(swimmer)
  swimmer.swim_to(center + outward * radius, outward.perpendicular(), radius * tau / 4)
}

// A dancer goes a quarter of the way round on each beat.
fn bearing(swimmer: Swimmer) -> Vec2 { direction((swimmer.luck.x + F32(swimmer.beats) / 4) * tau) }

// The dance that began last, which has the most left to see.
pub fn newest(outbreak: Outbreak) -> Vec2? {
  outbreak.stops
    .flat_map(stops => stops.filter(stop => stop.is_courted))
    .max_by(stop => stop.dance_began)?.at
}
