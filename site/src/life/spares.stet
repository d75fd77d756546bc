// The comma, semicolon and exclamation mark that wait beside a held headline.
import shading { Vec2 }
import ../print/display
import ../rules/headline { Mark }
import ./breeding
import ./holding { is_held }
import ./lodging { headline_radius, hurry }
import ./order { has_its_suitors, is_carried, is_in_order, remembers }
import ./outbreak { Outbreak }
import ./swimmer { Swimmer, ticks_per_beat }

// However far away a spare is, it gets there in this many beats.
const longest_swim = 8

pub fn place_of(outbreak: Outbreak, sheet: Size, mark: Mark) -> Vec2 {
  page = outbreak.edition.sheets[sheet]
  page.placement.to_table(
    display.spare_place(page.layout, outbreak.desks[sheet].story.headline, mark)
  )
}

// A held story calls for the spares that it lacks as soon as it's changed, and then once a beat.
pub fn tend(edit outbreak: Outbreak, sheet: Size) {
  proved require is_in_order(outbreak) and has_its_suitors(outbreak)

  if not is_held(outbreak, sheet) { return }

  // The viewer acts between ticks, so a hold is one tick old when it's first seen here.
  if holding.ticks_held(outbreak, sheet) % ticks_per_beat != 1 { return }
  call_for(edit outbreak, sheet, :comma)
  call_for(edit outbreak, sheet, :semicolon)
  call_for(edit outbreak, sheet, :exclamation)
}

fn call_for(edit outbreak: Outbreak, sheet: Size, mark: Mark) {
  proved require is_in_order(outbreak) and has_its_suitors(outbreak)
  claim is_in_order(outbreak) and has_its_suitors(outbreak)
  claim remembers(outbreak, old outbreak)
  claim every slot: Size { is_carried(outbreak, slot) == is_carried(old outbreak, slot) }
  claim identical(outbreak, Outbreak { ..old outbreak, colony: outbreak.colony })

  // No mark is made for the purpose, and none that's busy is called away.
  claim outbreak.colony.births.size == old outbreak.colony.births.size
  claim outbreak.colony.swimmers.size == old outbreak.colony.swimmers.size
  claim every slot, was in old outbreak.colony.swimmers {
    if was.errand is :lodged(_)
        | :applying(_)
        | :carried
        | :courting(_)
        | :growing_up(_)
        | :spare(_)
        | :gone {
      identical(outbreak.colony.swimmers[slot], was)
    }
  }

  if outbreak.colony.swimmers.any(swimmer => swimmer.is_spare_of(sheet, mark)) { return }

  place = place_of(outbreak, sheet, mark)
  slot = outbreak.nearest_mark(mark, place, is_free) else return

  outbreak.colony.swimmers[slot].begin(:spare(sheet))
}

pub fn is_free(swimmer: Swimmer) -> Bool {
  swimmer.errand is :misprinted | :straying | :cruising(_) | :nesting(_) | :drinking(_) | :drying
}

// It swells to the headline's size on the way, and stands in its place until the hold ends.
pub fn wait(edit outbreak: Outbreak, edit swimmer: Swimmer, sheet: Size) {
  if not is_held(outbreak, sheet) {
    swimmer.begin(:straying)
    return
  }

  place = place_of(outbreak, sheet, swimmer.mark)
  beats_left = max(longest_swim - swimmer.beats, 1)
  swimmer.beats += 1
  lodging.swell(edit swimmer)
  is_there =
    swimmer.reach(place, max((place - swimmer.at_next_beat()).length() / F32(beats_left), hurry))
  if not is_there and swimmer.at_next_beat() != place { return }

  swimmer.sheet = sheet
  swimmer.stand(outbreak.up(sheet), headline_radius)

  // At dawn it may be the only comma, and the whole outbreak would otherwise wait with it.
  if is_there { breeding.colonize(edit outbreak, swimmer) }
}
