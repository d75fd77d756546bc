// A story is held for a while once the viewer has changed its headline, and its news waits.
import shading { Vec2 }
import ../print/display
import ../rules/headline { Headline }
import ./lodging
import ./outbreak { Outbreak }
import ./swimmer { ticks_per_beat }
import ./trail

const hold_ticks = 120 * ticks_per_beat
pub const pin_radius: F32 = 4

// A headline whose picture settled while it was held. That `is_hatched` if its dots were commas.
pub data Reading { headline: Headline, is_hatched: Bool }

pub fn is_held(outbreak: Outbreak, sheet: Size) -> Bool {
  outbreak.ticks < outbreak.desks[sheet].held_until
}

// How long ago a held story's hold began, or began afresh.
pub fn ticks_held(outbreak: Outbreak, sheet: Size) -> Int {
  hold_ticks - (outbreak.desks[sheet].held_until - outbreak.ticks)
}

// Holds a story, or begins its hold afresh.
pub fn hold(edit outbreak: Outbreak, sheet: Size) {
  end_hold_at(edit outbreak, sheet, outbreak.ticks + hold_ticks)
}

pub fn unpin(edit outbreak: Outbreak, sheet: Size) {
  if is_held(outbreak, sheet) { end_hold_at(edit outbreak, sheet, outbreak.ticks) }
}

// The calls that fall due meanwhile are never made, so there's nothing to catch up on.
fn end_hold_at(edit outbreak: Outbreak, sheet: Size, tick: Int) {
  outbreak.desks[sheet].held_until = tick
  outbreak.desks[sheet].next_call = tick + lodging.ticks_between_calls(edit outbreak.rng)
}

pub fn pin_place(outbreak: Outbreak, sheet: Size) -> Vec2 {
  page = outbreak.edition.sheets[sheet]
  page.placement.to_table(display.pin_place(page.layout))
}

// The sheet whose pin is under a finger. That may miss by as much as `slack`, unless it's on a
// swimmer.
pub fn pin_at(outbreak: Outbreak, point: Vec2, slack: F32) -> Size? {
  sheet = outbreak.edition.nearest_sheet(point)
  miss = (point - pin_place(outbreak, sheet)).length() - pin_radius
  if not is_held(outbreak, sheet) or miss >= slack { return none }
  if miss > 0 and trail.swimmer_at(outbreak, point, 0) is not none { none } else { sheet }
}
