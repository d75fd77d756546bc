// What stays true on the table all morning. World claims it, so whatever changes an outbreak has to
// keep it. None of this runs.
import ../rules/headline { Mark }
import ./outbreak { Outbreak }
import ./swimmer { Berth, Swimmer }

// A gap that's punctuated has exactly one swimmer in it, of that kind, and any other gap has none.
pub spec fn is_in_order(outbreak: Outbreak) -> Bool {
  has_sound_parts(outbreak) and every berth: Berth {
    every mark: Mark {
      printed(outbreak, berth, mark) == outbreak.colony.lodgers(berth, mark)
    }
  }
}

// The same, while one swimmer is out of the colony for its turn.
pub spec fn is_in_order_with(outbreak: Outbreak, swimmer: Swimmer) -> Bool {
  has_sound_parts(outbreak) and every berth: Berth {
    every mark: Mark {
      printed(outbreak, berth, mark)
        == outbreak.colony.lodgers(berth, mark) + (if swimmer.sits_in(berth, mark) { 1 } else { 0 })
    }
  }
}

spec fn has_sound_parts(outbreak: Outbreak) -> Bool {
  outbreak.colony.is_sound()
    and outbreak.edition.is_unpunctuated()
    and every desk in outbreak.desks { desk.shoal.is_registered_in(outbreak.colony) }
}

// How many marks of this kind the headline has in this gap.
spec fn printed(outbreak: Outbreak, berth: Berth, mark: Mark) -> Int {
  desk = outbreak.desks.get(berth.sheet) else return 0
  if desk.story.headline.marks[berth.gap] == some(mark) { 1 } else { 0 }
}

// A stop is only being courted while a suitor is dancing around it.
pub spec fn has_its_suitors(outbreak: Outbreak) -> Bool {
  every sheet: Size {
    every stop: Size {
      if is_courted(outbreak, sheet, stop) { outbreak.colony.dancers(sheet, stop) > 0 }
    }
  }
}

// The same, while one swimmer is out of the colony for its turn.
pub spec fn has_its_suitors_with(outbreak: Outbreak, swimmer: Swimmer) -> Bool {
  every sheet: Size {
    every stop: Size {
      if is_courted(outbreak, sheet, stop) {
        outbreak.colony.dancers(sheet, stop) > 0 or swimmer.dances_around(sheet, stop)
      }
    }
  }
}

spec fn is_courted(outbreak: Outbreak, sheet: Size, stop: Size) -> Bool {
  sheet < outbreak.stops.size
    and stop < outbreak.stops[sheet].size
    and outbreak.stops[sheet][stop].is_courted
}

pub spec fn is_carried(outbreak: Outbreak, slot: Size) -> Bool {
  slot < outbreak.colony.swimmers.size and outbreak.colony.swimmers[slot].errand is :carried
}

// Nobody's number, parent or birthplace has changed.
pub spec fn remembers(outbreak: Outbreak, earlier: Outbreak) -> Bool {
  outbreak.colony.remembers(earlier.colony)
    and outbreak.desks.size == earlier.desks.size
    and every sheet, desk in earlier.desks { outbreak.desks[sheet].shoal.remembers(desk.shoal) }
}
