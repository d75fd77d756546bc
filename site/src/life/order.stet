// What stays true on the table all morning. World claims it, so whatever changes an outbreak has to
// keep it. None of this runs.
import ../print/edition { page_three }
import ../rules/headline { Gap, Headline, Mark }
import ./outbreak { Outbreak }
import ./swimmer { Berth, Swimmer }

// A gap that's punctuated has exactly one swimmer in it, of that kind, and any other gap has none.
pub spec fn is_in_order(outbreak: Outbreak) -> Bool {
  has_sound_parts(outbreak) and every berth: Berth {
    every mark: Mark {
      printed(outbreak, berth, mark) == outbreak.colony.lodgers(berth, mark)
    }
  }
}

// The same, while one swimmer is out of the colony for its turn.
pub spec fn is_in_order_with(outbreak: Outbreak, swimmer: Swimmer) -> Bool {
  has_sound_parts(outbreak) and every berth: Berth {
    every mark: Mark {
      printed(outbreak, berth, mark)
        == outbreak.colony.lodgers(berth, mark) + (if swimmer.sits_in(berth, mark) { 1 } else { 0 })
    }
  }
}

spec fn has_sound_parts(outbreak: Outbreak) -> Bool {
  outbreak.colony.is_sound()
    and outbreak.edition.is_unpunctuated()
    and every desk in outbreak.desks { desk.shoal.is_registered_in(outbreak.colony) }
}

// How many marks of this kind the headline has in this gap.
spec fn printed(outbreak: Outbreak, berth: Berth, mark: Mark) -> Int {
  desk = outbreak.desks.get(berth.sheet) else return 0
  if desk.story.headline.marks[berth.gap] == some(mark) { 1 } else { 0 }
}

// A stop is only being courted while a suitor is dancing around it.
pub spec fn has_its_suitors(outbreak: Outbreak) -> Bool {
  every sheet: Size {
    every stop: Size {
      if is_courted(outbreak, sheet, stop) { outbreak.colony.dancers(sheet, stop) > 0 }
    }
  }
}

// The same, while one swimmer is out of the colony for its turn.
pub spec fn has_its_suitors_with(outbreak: Outbreak, swimmer: Swimmer) -> Bool {
  every sheet: Size {
    every stop: Size {
      if is_courted(outbreak, sheet, stop) {
        outbreak.colony.dancers(sheet, stop) > 0 or swimmer.dances_around(sheet, stop)
      }
    }
  }
}

spec fn is_courted(outbreak: Outbreak, sheet: Size, stop: Size) -> Bool {
  sheet < outbreak.stops.size
    and stop < outbreak.stops[sheet].size
    and outbreak.stops[sheet][stop].is_courted
}

pub spec fn is_carried(outbreak: Outbreak, slot: Size) -> Bool {
  slot < outbreak.colony.swimmers.size and outbreak.colony.swimmers[slot].errand is :carried
}

// Nobody's number, parent or birthplace has changed.
pub spec fn remembers(outbreak: Outbreak, earlier: Outbreak) -> Bool {
  outbreak.colony.remembers(earlier.colony)
    and outbreak.desks.size == earlier.desks.size
    and every sheet, desk in earlier.desks { outbreak.desks[sheet].shoal.remembers(desk.shoal) }
}

// ## Holds

// No hold has begun or been cut short, and each story that's still held has the headline it had.
pub spec fn keeps_holds(outbreak: Outbreak, earlier: Outbreak) -> Bool {
  outbreak.desks.size == earlier.desks.size and every sheet, was in earlier.desks {
    outbreak.desks[sheet].held_until == was.held_until
      and if outbreak.ticks < was.held_until {
        outbreak.desks[sheet].story.headline == was.story.headline
      }
  }
}

// The new readings are just those of the held stories whose pictures have now settled.
pub spec fn reads_what_settled(outbreak: Outbreak, earlier: Outbreak) -> Bool {
  outbreak.readings.size >= earlier.readings.size
    and (every index, reading in outbreak.readings {
      if index < earlier.readings.size {
        reading == earlier.readings[index]
      } else {
        any sheet, desk in outbreak.desks {
          has_settled(outbreak, earlier, sheet) and reading.headline == desk.story.headline
        }
      }
    })
    and every sheet, desk in outbreak.desks {
      if has_settled(outbreak, earlier, sheet) {
        any reading in outbreak.readings { reading.headline == desk.story.headline }
      }
    }
}

pub spec fn has_settled(outbreak: Outbreak, earlier: Outbreak, sheet: Int) -> Bool {
  0 <= sheet < min(outbreak.desks.size, earlier.desks.size)
    and outbreak.ticks < outbreak.desks[sheet].held_until
    and earlier.desks[sheet].story.unrest > 0
    and outbreak.desks[sheet].story.unrest == 0
}

// No time has passed and no reading has been made, and held stories are just as they were.
pub spec fn leaves_holds_alone(outbreak: Outbreak, earlier: Outbreak) -> Bool {
  outbreak.ticks == earlier.ticks
    and outbreak.readings == earlier.readings
    and keeps_holds(outbreak, earlier)
    and every sheet, was in earlier.desks {
      if outbreak.ticks < was.held_until { outbreak.desks[sheet].story.unrest == was.story.unrest }
    }
}

// Each headline that has changed is held for two minutes, and no other is held any longer.
pub spec fn holds_what_changed(outbreak: Outbreak, earlier: Outbreak) -> Bool {
  outbreak.ticks == earlier.ticks
    and outbreak.readings == earlier.readings
    and outbreak.desks.size == earlier.desks.size
    and every sheet, was in earlier.desks {
      if outbreak.desks[sheet].story.headline == was.story.headline {
        outbreak.desks[sheet].held_until <= was.held_until
      } else {
        outbreak.desks[sheet].held_until == outbreak.ticks + 120 * 60
      }
    }
}

// ## Putting a clipping back

// No other story is touched, and no mark is made. The same story is still due next on page three.
pub spec fn changes_only_page_three(outbreak: Outbreak, earlier: Outbreak) -> Bool {
  outbreak.desks.size == earlier.desks.size
    and outbreak.colony.births.size == earlier.colony.births.size
    and every sheet, was in earlier.desks {
      outbreak.desks[sheet].reprints == was.reprints
        and (sheet == page_three or identical(outbreak.desks[sheet], was))
    }
}

// Page three has the clipping's words, and no mark but the clipping's.
pub spec fn reads_as_nearly_as_it_can(outbreak: Outbreak, wanted: Headline) -> Bool {
  page_three < outbreak.desks.size
    and outbreak.desks[page_three].story.headline.has_words_of(wanted)
    and every gap: Gap { is_set_if_it_can_be(outbreak, wanted, gap) }
}

// A gap only lacks its mark if all of that kind are in headlines or in the viewer's hand.
pub spec fn is_set_if_it_can_be(outbreak: Outbreak, wanted: Headline, gap: Gap) -> Bool {
  made = outbreak.desks[page_three].story.headline.marks[gap]
  mark = wanted.marks[gap] else return made is none
  made == some(mark) or (made is none and (not mark.fits(gap) or has_none_loose(outbreak, mark)))
}

pub spec fn has_none_loose(outbreak: Outbreak, mark: Mark) -> Bool {
  every swimmer in outbreak.colony.swimmers {
    swimmer.mark != mark or swimmer.errand is :lodged(_) | :carried | :gone
  }
}
