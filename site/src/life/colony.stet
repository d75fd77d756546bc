// All the marks that are loose on the table, and the record of where each was born.
import shading { Vec2, direction, random, vec2 }
import ../print/edition { Edition, page_three, sheet_count }
import ../rules/headline { Mark }
import ../rules/lineage { Lineage, misprint }
import ./swimmer { Berth, Errand, Glide, Pose, Swimmer }

pub const most_commas = 24_000

// No part of a swimmer is farther than this from the end of its glide, unless it's a spare. Those
// may have the whole table to cross.
const longest_reach: F32 = 25

pub data Birth { at: Vec2, time: F32 }

// `by_sheet` counts only commas.
pub data Census { by_mark: [Int; 3] = [0; 3], by_sheet: [Int; sheet_count] = [0; sheet_count] }

// A swimmer keeps its slot in `swimmers` for life, and `free_slots` has the slots of those that
// have gone. `births` is in the order of the lineage.
pub type Colony {
  pub swimmers: List<Swimmer>,
  pub readonly lineage: Lineage = Lineage(),
  pub readonly births: List<Birth>,
  pub readonly census: Census = Census {},
  free_slots: List<Size> = [],
}
  claim @births.size == @lineage.parents.size

pub fn Colony.new(edition: Edition) -> Colony {
  // At dawn there's one comma, which is the misprint.
  claim result.swimmers.size == 1 and result.births.size == 1
  claim result.swimmers[0].id == misprint and result.swimmers[0].mark == :comma
  claim identical(result.births[misprint].at, edition.misprint())
  claim result.swimmers[0].errand is :misprinted and result.is_sound()

  pose = Pose {
    at: edition.misprint(),
    facing: edition.sheets[page_three].placement.up(),
    radius: 0.32,
    wag: 0,
  }

  first = Swimmer {
    id: misprint,
    mark: :comma,
    sheet: page_three,
    luck: vec2(0.5, 1),
    glide: Glide.still(pose, 0),
    errand: :misprinted,
  }

  var colony = Colony { swimmers: [first], births: [Birth { at: pose.at, time: 0 }] }
  colony.take_census()
  colony
}

pub fn Colony.register(edit self, parent: Size, birth: Birth) -> Size {
  claim result == old @births.size
  claim identical(@births, old @births + [birth])
  claim @lineage.parents == old @lineage.parents + [parent]
  claim identical(self, Colony { ..old self, births: @births, lineage: @lineage })

  @births.push(birth)
  @lineage.register(parent)
}

// The child has no size until its first beat.
pub fn Colony.bear(
  edit self,
  parent: Swimmer,
  mark: Mark,
  birth: Birth,
  errand: Errand = :straying,
) {
  proved require errand is :straying | :growing_up(_)

  // The child gets the next number, under which the register has its parent and its birth.
  claim identical(@births, old @births + [birth])
  claim @lineage.parents == old @lineage.parents + [parent.id]
  claim any child in @swimmers { child.id == old @births.size and child.mark == mark }

  // It takes nobody's place.
  claim if old @is_sound() { @is_sound() and @has_only_bred_since(old self) }
  claim if old @is_sound() {
    every berth: Berth {
      every kind: Mark { @lodgers(berth, kind) == old @lodgers(berth, kind) }
    }
  }

  claim if old @is_sound() {
    every sheet: Size {
      every stop: Size { @dancers(sheet, stop) == old @dancers(sheet, stop) }
    }
  }

  id = @register(parent.id, birth)
  luck = vec2(random(2 * id), random(2 * id + 1))
  glide = Glide.still(Pose { at: birth.at, facing: direction(luck.x * 99) }, birth.time)
  child = Swimmer { id, mark, sheet: parent.sheet, luck, glide, errand }
  @census.include(child)
  if @free_slots.pop() is some(slot) { @swimmers[slot] = child } else { @swimmers.push(child) }
}

// The slot of the swimmer that's nearest to a point. `distance_to` gives none for those that won't
// do.
pub fn Colony.nearest(self, point: Vec2, distance_to: fn(Swimmer) -> F32?) -> Size? {
  var nearest: Size? = none, least: F32 = 1e9
  for slot, swimmer in @swimmers {
    is_far = (swimmer.at_next_beat() - point).length() > least + longest_reach
    if is_far and swimmer.errand is not :spare(_) { continue }
    distance = distance_to(swimmer) else continue
    if distance < least { (nearest, least) = (slot, distance) }
  }

  nearest
}

// Births are counted as they happen. This catches up with those who have moved or gone.
pub fn Colony.take_census(edit self) {
  claim @has_true_free_slots()
  claim identical(self, Colony { ..old self, census: @census, free_slots: @free_slots })

  var census = Census {}, free_slots = List<Size>()
  for slot, swimmer in @swimmers {
    if swimmer.errand is :gone { free_slots.push(slot) } else { census.include(swimmer) }
  }

  (@census, @free_slots) = (census, free_slots)
}

fn Census.include(edit self, swimmer: Swimmer) {
  @by_mark[Int(swimmer.mark)] += 1
  if swimmer.mark == :comma { @by_sheet[swimmer.sheet] += 1 }
}

pub fn Census.count(self, mark: Mark) -> Int { @by_mark[Int(mark)] }

pub fn Census.has_room(self, sheet: Size) -> Bool {
  @count(:comma) < most_commas and @by_sheet[sheet] < most_commas / sheet_count
}

// ## What's claimed of a colony

// Every swimmer is in the register, so it has a birthplace and a parent.
pub spec fn Colony.is_sound(self) -> Bool {
  @has_true_free_slots() and every swimmer in @swimmers { swimmer.id < @births.size }
}

// Only the slots of those that have gone are offered to newborns, and none is offered twice.
pub spec fn Colony.has_true_free_slots(self) -> Bool {
  every k, slot in @free_slots {
    slot < @swimmers.size
      and @swimmers[slot].errand is :gone
      and every earlier in 0..k { @free_slots[earlier] < slot }
  }
}

// The register has only been added to, and each slot has the same mark as it did, or a newborn.
pub spec fn Colony.remembers(self, earlier: Colony) -> Bool {
  @births.size >= earlier.births.size
    and @swimmers.size >= earlier.swimmers.size
    and (every id in 0..earlier.births.size {
      identical(@births[id], earlier.births[id])
        and @lineage.parents[id] == earlier.lineage.parents[id]
    })
    and every slot, was in earlier.swimmers {
      (@swimmers[slot].id == was.id and @swimmers[slot].mark == was.mark)
        or @swimmers[slot].id >= earlier.births.size
    }
}

// Newborns may have taken free slots or new ones, but everyone else is as they were.
pub spec fn Colony.has_only_bred_since(self, earlier: Colony) -> Bool {
  @remembers(earlier)
    and (every slot in @free_slots { earlier.free_slots.has(slot) })
    and every slot, swimmer in @swimmers {
      (slot < earlier.swimmers.size and identical(swimmer, earlier.swimmers[slot]))
        or (swimmer.errand is not :carried
          and (slot >= earlier.swimmers.size or earlier.free_slots.has(slot)))
    }
}

// How many swimmers of this kind sit in this gap.
pub spec fn Colony.lodgers(self, berth: Berth, mark: Mark) -> Int {
  @swimmers.count(swimmer => swimmer.sits_in(berth, mark))
}

// How many swimmers are dancing around this stop.
pub spec fn Colony.dancers(self, sheet: Size, stop: Size) -> Int {
  @swimmers.count(swimmer => swimmer.dances_around(sheet, stop))
}
