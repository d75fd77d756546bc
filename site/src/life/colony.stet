// All the marks that are loose on the table, and the record of where each was born.
import shading { Vec2, direction, random, vec2 }
import ../print/edition { Edition, page_three, sheet_count }
import ../rules/headline { Mark }
import ../rules/lineage { Lineage, misprint }
import ./swimmer { Errand, Glide, Pose, Swimmer }

pub const most_commas = 24_000

const longest_glide: F32 = 20

pub data Birth { at: Vec2, time: F32 }

// `by_sheet` counts only commas.
pub data Census { by_mark: [Int; 3] = [0; 3], by_sheet: [Int; sheet_count] = [0; sheet_count] }

// A swimmer keeps its slot in `swimmers` for life, and `vacancies` has the slots of those that have
// gone. `births` is in the order of the lineage.
pub type Colony {
  pub swimmers: List<Swimmer>,
  pub readonly lineage: Lineage = Lineage(),
  pub readonly births: List<Birth>,
  pub readonly census: Census = Census {},
  vacancies: List<Size> = [],
}
  claim @births.size == @lineage.parents.size

pub fn Colony.new(edition: Edition) -> Colony {
  // At dawn there's one comma, which is the misprint.
  claim result.swimmers.size == 1 and result.births.size == 1
  claim result.swimmers[0].id == misprint and result.swimmers[0].mark == :comma
  claim identical(result.births[misprint].at, edition.misprint())

  pose = Pose {
    at: edition.misprint(),
    facing: edition.sheets[page_three].placement.up(),
    radius: 0.32,
    wag: 0,
  }

  first = Swimmer {
    id: misprint,
    mark: :comma,
    sheet: page_three,
    luck: vec2(0.5, 1),
    glide: Glide.still(pose, 0),
    errand: :misprinted,
  }

  var colony = Colony { swimmers: [first], births: [Birth { at: pose.at, time: 0 }] }
  colony.take_census()
  colony
}

pub fn Colony.register(edit self, parent: Size, birth: Birth) -> Size {
  claim result == old @births.size
  claim identical(@births, old @births + [birth])
  claim @lineage.parents == old @lineage.parents + [parent]

  @births.push(birth)
  @lineage.register(parent)
}

// The child has no size until its first beat.
pub fn Colony.bear(
  edit self,
  parent: Swimmer,
  mark: Mark,
  birth: Birth,
  errand: Errand = :straying,
) {
  // The child gets the next number, under which the register has its parent and its birth.
  claim identical(@births, old @births + [birth])
  claim @lineage.parents == old @lineage.parents + [parent.id]
  claim any child in @swimmers { child.id == old @births.size and child.mark == mark }

  id = @register(parent.id, birth)
  luck = vec2(random(2 * id), random(2 * id + 1))
  glide = Glide.still(Pose { at: birth.at, facing: direction(luck.x * 99) }, birth.time)
  child = Swimmer { id, mark, sheet: parent.sheet, luck, glide, errand }
  @census.include(child)
  if @vacancies.pop() is some(slot) { @swimmers[slot] = child } else { @swimmers.push(child) }
}

// The slot of the nearest swimmer that passes the test.
pub fn Colony.nearest(self, point: Vec2, time: F32, is_wanted: fn(Swimmer) -> Bool) -> Size? {
  var nearest: Size? = none, least: F32 = 1e9
  for slot, swimmer in @swimmers {
    if not is_wanted(swimmer) or (swimmer.at() - point).length() > least + longest_glide {
      continue
    }

    distance = swimmer.glide.pose_at(time).distance(point)
    if distance < least { (nearest, least) = (slot, distance) }
  }

  nearest
}

// Births are counted as they happen. This catches up with those who have moved or gone.
pub fn Colony.take_census(edit self) {
  var census = Census {}, vacancies = List<Size>()
  for slot, swimmer in @swimmers {
    if swimmer.errand is :gone { vacancies.push(slot) } else { census.include(swimmer) }
  }

  (@census, @vacancies) = (census, vacancies)
}

fn Census.include(edit self, swimmer: Swimmer) {
  @by_mark[Int(swimmer.mark)] += 1
  if swimmer.mark == :comma { @by_sheet[swimmer.sheet] += 1 }
}

pub fn Census.count(self, mark: Mark) -> Int { @by_mark[Int(mark)] }

pub fn Census.has_room(self, sheet: Size) -> Bool {
  @count(:comma) < most_commas and @by_sheet[sheet] < most_commas / sheet_count
}
