// A story is held for a while once the viewer has changed its headline, and its news waits.
import ./lodging
import ./outbreak { Outbreak }
import ./swimmer { ticks_per_beat }

const hold_ticks = 120 * ticks_per_beat

pub fn is_held(outbreak: Outbreak, sheet: Size) -> Bool {
  outbreak.ticks < outbreak.desks[sheet].held_until
}

// Holds a story, or begins its hold afresh.
pub fn hold(edit outbreak: Outbreak, sheet: Size) {
  end_hold_at(edit outbreak, sheet, outbreak.ticks + hold_ticks)
}

// The calls that fall due meanwhile are never made, so there's nothing to catch up on.
fn end_hold_at(edit outbreak: Outbreak, sheet: Size, tick: Int) {
  outbreak.desks[sheet].held_until = tick
  outbreak.desks[sheet].next_call = tick + lodging.ticks_between_calls(edit outbreak.rng)
}
