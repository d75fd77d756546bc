// How commas multiply in the gaps between words, and how old marks dry up to make room.
import shading { Vec2, direction }
import ./colony { Birth, most_commas }
import ./outbreak { Outbreak }
import ./swimmer { Errand, Swimmer }

const litter = 3
const farthest_nest: F32 = 26

// A comma is keenest to breed where there are fewest.
pub fn urge(edit outbreak: Outbreak, swimmer: Swimmer) -> Errand? {
  crowd = F64(outbreak.colony.census.by_sheet[swimmer.sheet])
  keenness = if outbreak.colony.census.has_room(swimmer.sheet) {
    0.7 / (1 + crowd / 75)
  } else {
    0.0
  }

  if swimmer.mark != :comma or not outbreak.rng.chance(keenness + 0.006) { return none }
  nook = nearby_nook(edit outbreak, swimmer)
  if (nook - swimmer.at_next_beat()).length() < farthest_nest { :nesting(nook) } else { none }
}

// The nearest of a few that are picked at random, so that neighbors don't all choose the same one.
fn nearby_nook(edit outbreak: Outbreak, swimmer: Swimmer) -> Vec2 {
  sheet = outbreak.edition.sheets[swimmer.sheet]
  here = sheet.placement.from_table(swimmer.at_next_beat())
  var best = sheet.print.nooks[outbreak.rng.below(sheet.print.nooks.size)]
  for _ in 0..14 {
    nook = sheet.print.nooks[outbreak.rng.below(sheet.print.nooks.size)]
    if (nook - here).length() < (best - here).length() { best = nook }
  }

  sheet.placement.to_table(best)
}

// It sits in the gap and swells, has its litter, and stays until they've hatched.
pub fn nest(edit outbreak: Outbreak, edit swimmer: Swimmer, nook: Vec2) {
  if not swimmer.reach(nook, swimmer.pace() * 1.5) { return }
  swimmer.beats += 1
  match swimmer.beats {
    1 => swimmer.stand(outbreak.up(swimmer.sheet), 0.3)
    2 => for _ in 0..litter { spawn(edit outbreak, swimmer) }
    else => swimmer.begin(:straying)
  }
}

// A comma that's set in type on a nearly empty page breeds where it is.
pub fn colonize(edit outbreak: Outbreak, swimmer: Swimmer) {
  if swimmer.mark == :comma and outbreak.colony.census.by_sheet[swimmer.sheet] < 80 {
    spawn(edit outbreak, swimmer)
  }
}

fn spawn(edit outbreak: Outbreak, parent: Swimmer) {
  if not outbreak.colony.census.has_room(parent.sheet) { return }
  at = parent.at_next_beat() + direction(F32(outbreak.rng.float()) * 99) * 0.4
  outbreak.colony.bear(parent, :comma, Birth { at, time: outbreak.time() })
}

// Commas only dry up when the table is nearly full, so they never die out.
pub fn old_age(edit outbreak: Outbreak, swimmer: Swimmer) -> Errand? {
  is_spared = swimmer.mark == :comma and outbreak.colony.census.count(:comma) < most_commas - 500
  lifespan = if swimmer.mark == :comma { 1500.0 } else { 110.0 }
  if not is_spared and outbreak.rng.chance(1 / lifespan) { :drying } else { none }
}
