// The channels that commas swim along: margins, the gutters between columns, and the crossings
// where one paper lies near another.
import shading { Vec2, sin, vec2 }
import ../print/edition { Edition, Sheet }
import ../print/layout { column_count, gutter_x, margin, page_size }

const longest_crossing: F32 = 26

// A gutter runs one way. `exits` are the gutters that lead on from its end, without turning back.
// A downspout runs between two columns. Commas like those best, so one is listed several times.
pub data Gutter {
  from: Vec2,
  to: Vec2,
  heading: Vec2,
  length: F32,
  sheet: Size,
  is_downspout: Bool = false,
  exits: List<Size> = [],
}

// A place along a gutter.
pub data Course { gutter: Size, distance: F32 }

pub type Gutters { pub readonly all: List<Gutter> }

pub fn Gutters.new(edition: Edition) -> Gutters {
  var all = List<Gutter>()
  for index, sheet in edition.sheets {
    all.append(gutters_on(sheet, index))
    for other, neighbor in edition.sheets {
      if other != index { all.append(crossings(neighbor, sheet, index)) }
    }
  }

  Gutters { all: all.map(gutter => Gutter { ..gutter, exits: exits_from(gutter, all) }) }
}

fn Gutter.new(from: Vec2, to: Vec2, sheet: Size) -> Gutter {
  Gutter { from, to, heading: (to - from).normalize_or_zero(), length: (to - from).length(), sheet }
}

// Gutters meet on three levels: along the top of the page, its divide and its bottom.
fn junction(sheet: Sheet, column: Int, level: Int) -> Vec2 {
  heights = [margin / 2, sheet.layout.divide, page_size.y - margin / 2]
  sheet.placement.to_table(vec2(gutter_x(column), heights[level]))
}

// The gutters between columns only run down. All the others run both ways.
fn gutters_on(sheet: Sheet, index: Size) -> List<Gutter> {
  text_level = if sheet.layout == :page_two { 0 } else { 1 }
  var gutters = List<Gutter>()
  for column in 0..=column_count {
    for level in 0..3 {
      here = junction(sheet, column, level)
      if column > 0 {
        gutters.append(both_ways(junction(sheet, column - 1, level), here, index))
      }

      if level < 2 and column % column_count == 0 {
        gutters.append(both_ways(here, junction(sheet, column, level + 1), index))
      } else if level == text_level {
        gutters.push(Gutter {
          ..Gutter(here, junction(sheet, column, level + 1), index),
          is_downspout: true,
        })
      }
    }
  }

  gutters
}

fn both_ways(a: Vec2, b: Vec2, sheet: Size) -> List<Gutter> {
  [Gutter(a, b, sheet), Gutter(b, a, sheet)]
}

fn crossings(source: Sheet, destination: Sheet, index: Size) -> List<Gutter> {
  landings(source)
    .flat_map(from => landings(destination).map(to => Gutter(from, to, index)))
    .filter(gutter => gutter.length < longest_crossing)
}

// The junctions where a comma may leave a page.
fn landings(sheet: Sheet) -> List<Vec2> {
  [(0, 0), (2, 0), (4, 0), (0, 1), (4, 1), (0, 2), (2, 2), (4, 2)].map(
    ((column, level)) => junction(sheet, column, level)
  )
}

fn exits_from(gutter: Gutter, all: [Gutter]) -> List<Size> {
  var exits = List<Size>()
  for index, next in all {
    if next.from == gutter.to and next.to != gutter.from {
      exits.grow_by(if next.is_downspout { 3 } else { 1 }, index)
    }
  }

  exits
}

// The nearest place to join this sheet's gutters. Of two that run side by side, it's the one that
// goes the way the swimmer faces.
pub fn Gutters.nearest(self, sheet: Size, point: Vec2, facing: Vec2) -> Course {
  var best = Course { gutter: 0, distance: 0 }, least: F32 = 1e9
  for index, gutter in @all {
    if gutter.sheet != sheet { continue }
    distance = (point - gutter.from).dot(gutter.heading).clamp(0, gutter.length)
    effort = (gutter.from + gutter.heading * distance - point).length() - gutter.heading.dot(facing)
    if effort < least { (best, least) = (Course { gutter: index, distance }, effort) }
  }

  best
}

// Moves along a gutter, and into the next. Swimmers with the same `whim` take the same turnings.
pub fn Gutters.advance(self, course: Course, step: F32, whim: Int) -> Course {
  gutter = @all[course.gutter]
  beyond = course.distance + step - gutter.length
  if beyond < 0 { return Course { ..course, distance: course.distance + step } }
  choice = shading.random(whim * @all.size + course.gutter) * F32(gutter.exits.size)
  Course {
    gutter: gutter.exits[choice.floor().to_int_clamped(0, gutter.exits.size - 1)],
    distance: beyond,
  }
}

// `lane` runs from -1 to 1 across the stream, which snakes from side to side, and swells and
// narrows.
pub fn Gutters.place(self, course: Course, lane: F32, time: F32) -> Vec2 {
  gutter = @all[course.gutter]
  phase = course.distance * 0.27 + F32(course.gutter) - time * 0.4
  aside = lane * (1.05 + sin(phase * 0.6) * 0.4) + sin(phase) * 0.85
  gutter.from + gutter.heading * course.distance + gutter.heading.perpendicular() * aside
}
