// Picking a swimmer up, and setting it down somewhere else.
import shading { Vec2, vec2 }
import ../geometry { box_distance }
import ../print/layout { page_size }
import ../rules/headline { Mark, gap_count }
import ./courtship
import ./holding
import ./lodging
import ./order { holds_what_changed }
import ./outbreak { Outbreak }
import ./swimmer { Berth }

// A fingertip is damp enough to save a mark that's drying up, which gives its trail time to light.
pub fn moisten(edit outbreak: Outbreak, slot: Size) {
  if outbreak.colony.swimmers[slot].errand is :drying {
    outbreak.colony.swimmers[slot].begin(:straying)
  }
}

// A mark that's lifted out of a headline stops punctuating it at once, and a suitor stops courting.
pub fn lift(edit outbreak: Outbreak, slot: Size) {
  var swimmer = outbreak.colony.swimmers[slot]
  if swimmer.errand is :lodged(berth) {
    lodging.leave(edit outbreak, edit swimmer, berth)
    holding.hold(edit outbreak, berth.sheet)
  }

  courtship.break_off(edit outbreak, swimmer)
  swimmer.begin(:carried)
  outbreak.colony.swimmers[slot] = swimmer
}

pub fn carry(edit outbreak: Outbreak, slot: Size, to: Vec2) {
  time = outbreak.time()
  outbreak.colony.swimmers[slot].put_at(to, time)
}

// Returns true if it was over a headline that had a gap for it.
pub fn set_down(edit outbreak: Outbreak, slot: Size) -> Bool {
  claim holds_what_changed(outbreak, old outbreak)

  var swimmer = outbreak.colony.swimmers[slot]
  swimmer.begin(:straying)
  if berth_under(outbreak, swimmer.mark, swimmer.at_next_beat()) is some(berth) {
    lodging.set_in(edit outbreak, edit swimmer, berth)
  }

  if swimmer.errand is :lodged(berth) { holding.hold(edit outbreak, berth.sheet) }
  outbreak.colony.swimmers[slot] = swimmer
  swimmer.errand is :lodged(_)
}

// All the gaps on the table that would take this mark.
pub fn free_gaps(outbreak: Outbreak, mark: Mark) -> List<Berth> {
  var berths = List<Berth>()
  for sheet, desk in outbreak.desks {
    for gap in 0..gap_count {
      if desk.story.has_room(gap, mark) { berths.push(Berth { sheet, gap }) }
    }
  }

  berths
}

// Anywhere on a headline will do, and the mark goes to the nearest of its free gaps.
fn berth_under(outbreak: Outbreak, mark: Mark, point: Vec2) -> Berth? {
  index = outbreak.edition.nearest_sheet(point)
  sheet = outbreak.edition.sheets[index]
  offset = sheet.placement.from_table(point) - vec2(page_size.x / 2, sheet.layout.feature_top + 12)
  if box_distance(offset, vec2(page_size.x / 2 - 2, 12)) > 0 { return none }

  free_gaps(outbreak, mark)
    .filter(berth => berth.sheet == index)
    .min_by(berth => (lodging.place_of(outbreak, berth) - point).length())
}
