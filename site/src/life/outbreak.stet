// Everything that lives on the table. It needs no GPU, and the same seed always runs the same way.
import random { Rng }
import shading { Vec2 }
import ../print/edition { Edition, Seed, page_three, sheet_count }
import ../rules/headline { Mark }
import ./breeding
import ./coffee
import ./colony { Colony }
import ./courtship { Stop }
import ./cup { Cup }
import ./gutters { Course, Gutters }
import ./holding { Reading }
import ./lodging { Desk }
import ./order {
  has_its_suitors, has_its_suitors_with, is_carried, is_in_order, is_in_order_with, keeps_holds,
  leaves_holds_alone, reads_what_settled, remembers,
}
import ./spares
import ./swimmer { Errand, Swimmer, ticks_per_beat }

// For this long, most commas take the same turning at a junction, which gathers them into shoals.
const fashion_ticks = 5 * ticks_per_beat

// `stops` and `desks` have an entry for each sheet. `latest_news` is the sheet whose headline
// changed last, and `readings` are those that have yet to be taken for the scrapbook.
pub data Outbreak {
  edition: Edition,
  gutters: Gutters,
  colony: Colony,
  stops: List<List<Stop>>,
  desks: List<Desk>,
  latest_news: Size = page_three,
  readings: List<Reading> = [],
  cup: Cup = Cup(),
  is_cup_the_viewers: Bool = false,
  rng: Rng,
  ticks: Size = 0,
}

pub fn Outbreak.new(seed: Seed) -> Outbreak {
  claim is_in_order(result) and has_its_suitors(result)
  claim every slot: Size { not is_carried(result, slot) }
  claim result.readings.is_empty() and every desk in result.desks { desk.held_until == 0 }

  edition = Edition(seed)
  Outbreak {
    gutters: Gutters(edition),
    colony: Colony(edition),
    stops: edition.sheets.map(sheet => courtship.stops_on(sheet)),
    desks: List.filled_by(sheet_count, sheet => Desk(sheet, edition.news[sheet])),
    rng: random.stream(seed, 1),
    edition,
  }
}

// Seconds since dawn.
pub fn Outbreak.time(self) -> F32 { F32(@ticks) / ticks_per_beat }

pub fn Outbreak.up(self, sheet: Size) -> Vec2 { @edition.sheets[sheet].placement.up() }

// The slot of the nearest mark of this kind, of those that the caller `may_take`.
pub fn Outbreak.nearest_mark(
  self,
  mark: Mark,
  place: Vec2,
  may_take: fn(Swimmer) -> Bool,
) -> Size? {
  @colony.nearest(place, swimmer => {
    if swimmer.mark != mark or not may_take(swimmer) { return none }
    swimmer.pose_at(@time()).rough_distance(place)
  })
}

// The swimmers take turns by their slots, so a sixtieth of them have their beat on each tick.
pub fn Outbreak.tick(edit self) {
  proved require is_in_order(self) and has_its_suitors(self)
  claim is_in_order(self) and has_its_suitors(self)
  claim remembers(self, old self)
  claim every slot: Size { is_carried(self, slot) == is_carried(old self, slot) }
  claim @ticks == old @ticks + 1
  claim keeps_holds(self, old self) and reads_what_settled(self, old self)

  @ticks += 1
  cohort = @ticks % ticks_per_beat
  if cohort == 0 { @colony.take_census() }
  for sheet in 0..sheet_count {
    invariant @ticks == old @ticks + 1
    invariant keeps_holds(self, old self) and reads_what_settled(self, old self)
    invariant every later in sheet..@desks.size { identical(@desks[later], (old @desks)[later]) }

    lodging.tend_desk(edit self, sheet)
    spares.tend(edit self, sheet)
  }

  coffee.tend_cup(edit self)

  // An errand changes both its swimmer and the rest, so each swimmer is swapped out for its turn.
  // What stands in for it has gone, so that nobody is in the colony twice.
  spec tended = self
  var swimmer = Swimmer { ..@colony.swimmers[0], errand: :gone }
  for slot in cohort..@colony.swimmers.size by ticks_per_beat {
    invariant is_in_order(self) and swimmer.errand is :gone and swimmer.id < @colony.births.size
    invariant has_its_suitors(self) and remembers(self, old self)
    invariant every other: Size { is_carried(self, other) == is_carried(old self, other) }
    invariant leaves_holds_alone(self, tended)

    swap(edit swimmer, edit @colony.swimmers[slot])
    swimmer.wake(@time())
    @run_errand(edit swimmer)
    swap(edit swimmer, edit @colony.swimmers[slot])
  }
}

fn Outbreak.run_errand(edit self, edit swimmer: Swimmer) {
  proved require is_in_order_with(self, swimmer)
  claim is_in_order_with(self, swimmer)
  claim if has_its_suitors_with(old self, old swimmer) { has_its_suitors_with(self, swimmer) }
  claim @colony.has_only_bred_since(old @colony) and remembers(self, old self)
  claim leaves_holds_alone(self, old self)
  claim swimmer.id == old swimmer.id and swimmer.mark == old swimmer.mark
  claim (swimmer.errand is :carried) == (old swimmer.errand is :carried)
  claim if old swimmer.errand is :gone { swimmer.errand is :gone and identical(self, old self) }

  match swimmer.errand {
    :misprinted => {
      swimmer.stand(@up(swimmer.sheet), 0.32)
      breeding.colonize(edit self, swimmer)
    }
    :straying => @cruise(edit swimmer, @way_back(swimmer))
    :cruising(course) => {
      @cruise(edit swimmer, course)
      if @temptation(swimmer) is some(errand) { swimmer.begin(errand) }
    }
    :nesting(nook) => breeding.nest(edit self, edit swimmer, nook)
    :applying(berth) => lodging.apply(edit self, edit swimmer, berth)
    :lodged(berth) => lodging.stay(edit self, edit swimmer, berth)
    :spare(sheet) => spares.wait(edit self, edit swimmer, sheet)
    :courting(stop) => courtship.court(edit self, edit swimmer, stop)
    :growing_up(stop) => courtship.grow_up(edit swimmer, stop)
    :drinking(ring) => coffee.drink(self, edit swimmer, ring)
    :carried => {}
    :drying | :gone => fade(edit swimmer)
  }
}

// What, if anything, draws a swimmer out of the gutter on this beat. Breeding comes before coffee,
// or a cup that was set down at dawn would hold the whole outbreak back.
fn Outbreak.temptation(edit self, swimmer: Swimmer) -> Errand? {
  courtship.fancy(edit self, swimmer)
    else breeding.urge(edit self, swimmer)
    else coffee.thirst(edit self, swimmer)
    else breeding.old_age(edit self, swimmer)
}

fn Outbreak.way_back(self, swimmer: Swimmer) -> Course {
  @gutters.nearest(
    @edition.nearest_sheet(swimmer.at_next_beat()),
    swimmer.at_next_beat(),
    swimmer.glide.to.facing,
  )
}

fn Outbreak.cruise(self, edit swimmer: Swimmer, course: Course) {
  is_loner = swimmer.id % 5 == 0
  whim = @ticks / fashion_ticks + (if is_loner { swimmer.id } else { 0 })
  next = @gutters.advance(course, swimmer.pace(), whim)
  goal = @gutters.place(next, swimmer.luck.x * 2 - 1, @time())
  swimmer.sheet = @gutters.all[next.gutter].sheet

  // One that's still far from its gutter has to get there before it can move along it.
  if (goal - swimmer.at_next_beat()).length() > swimmer.pace() * 2 {
    _ = swimmer.reach(goal, swimmer.pace() * 1.3)
    swimmer.errand = :cruising(course)
  } else {
    swimmer.swim_to(goal, @gutters.all[next.gutter].heading, swimmer.pace())
    swimmer.errand = :cruising(next)
  }
}

fn fade(edit swimmer: Swimmer) {
  swimmer.glide.to.radius = 0
  if swimmer.glide.from.radius == 0 { swimmer.errand = :gone }
}
