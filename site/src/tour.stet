// Where the camera goes while nobody is steering it.
import shading { vec2 }
import ./camera { Camera, Shot, Viewport, whole_table }
import ./life/courtship
import ./life/outbreak { Outbreak }
import ./life/swimmer { ticks_per_beat }
import ./print/edition { Sheet, page_three, sheet_count }
import ./print/layout { margin, page_size }

pub const ring_view = vec2(70, 66)

const opening_seconds = 32
const round_seconds = 70

// Page three's story, with all from its headline down to the misprint in the clearing.
pub fn opening(outbreak: Outbreak, viewport: Viewport) -> Camera {
  sheet = outbreak.edition.sheets[page_three]
  (left, right) = (margin - 1, page_size.x - margin + 1)
  top = sheet.layout.feature_top - 1
  bottom = sheet.placement.from_table(outbreak.edition.misprint()).y + 3
  corners = [vec2(left, top), vec2(right, top), vec2(left, bottom), vec2(right, bottom)]
  Camera(story_shot(sheet), viewport.size)
    .adjusted_for(corners.map(at => sheet.placement.to_table(at)), viewport.story_clearing)
}

// The shot that begins on this tick, if one does. Each round shows the table, any wet ring,
// a story and a dance.
pub fn cut(outbreak: Outbreak) -> Shot? {
  seconds = outbreak.ticks / ticks_per_beat - opening_seconds
  if outbreak.ticks % ticks_per_beat != 0 or seconds < 0 { return none }

  sheet = (page_three + 1 + seconds / round_seconds) % sheet_count
  match seconds % round_seconds {
    0 => whole_table
    18 => ring_shot(outbreak)
    38 => story_shot(outbreak.edition.sheets[sheet])
    56 => courtship_shot(outbreak)
    else => none
  }
}

// A headline and its photograph, with the first lines of whatever is under them.
pub fn story_shot(sheet: Sheet) -> Shot {
  Shot {
    center: sheet.placement.to_table(vec2(page_size.x / 2, sheet.layout.feature_top + 43)),
    size: vec2(126, 106),
  }
}

pub fn courtship_shot(outbreak: Outbreak) -> Shot? {
  Shot { center: try courtship.newest(outbreak), size: vec2(16, 14) }
}

fn ring_shot(outbreak: Outbreak) -> Shot? {
  ring = try outbreak.cup.rings.last()
  if ring.wetness(outbreak.time()) > 0 { Shot { center: ring.at, size: ring_view } } else { none }
}
