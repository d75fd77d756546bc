// Putting a clipping's headline back on page three. Its marks have to be swimmers that are already
// on the table, since every mark has a parent.
import ../print/edition { page_three }
import ../rules/headline { Gap, Headline, Mark, gap_count }
import ../rules/scrapbook { story_of }
import ./courtship
import ./holding
import ./lodging
import ./order {
  changes_only_page_three, has_its_suitors, has_none_loose, holds_what_changed, is_carried,
  is_in_order, is_set_if_it_can_be, reads_as_nearly_as_it_can, remembers,
}
import ./outbreak { Outbreak }
import ./spares
import ./swimmer { Berth, Swimmer }

// A gap is left empty if there's no mark to be had for it. Returns true if the headline changed.
pub fn put_back(edit outbreak: Outbreak, wanted: Headline) -> Bool {
  proved require is_in_order(outbreak) and has_its_suitors(outbreak)
  claim is_in_order(outbreak) and has_its_suitors(outbreak) and remembers(outbreak, old outbreak)
  claim every slot: Size { is_carried(outbreak, slot) == is_carried(old outbreak, slot) }
  claim changes_only_page_three(outbreak, old outbreak)
  claim reads_as_nearly_as_it_can(outbreak, wanted)
  claim holds_what_changed(outbreak, old outbreak)
  claim result == (headline_of(outbreak) != headline_of(old outbreak))
  claim if result { outbreak.desks[page_three].calls == 0 }
  claim if headline_of(old outbreak) == wanted { identical(outbreak, old outbreak) }

  before = headline_of(outbreak)
  is_same_story = story_of(before) == story_of(wanted)

  // All the gaps are cleared first, so that a mark can move from one to another.
  for gap in 0..gap_count {
    invariant every other: Gap {
      is_kept = other >= gap or (is_same_story and before.marks[other] == wanted.marks[other])
      headline_of(outbreak).marks[other] == (if is_kept { before.marks[other] } else { none })
    }

    if not is_same_story or before.marks[gap] != wanted.marks[gap] { clear(edit outbreak, gap) }
  }

  if not is_same_story { outbreak.desks[page_three].story.reprint(story_of(wanted)) }
  for gap in 0..gap_count {
    invariant is_in_order_so_far(outbreak, old outbreak)
    invariant every other: Gap {
      made = headline_of(outbreak).marks[other]
      (made is none or made == wanted.marks[other])
        and (other >= gap or is_set_if_it_can_be(outbreak, wanted, other))
    }

    if wanted.marks[gap] is some(mark) { fill(edit outbreak, gap, mark) }
  }

  if headline_of(outbreak) == before { return false }

  // It isn't counted among the reprints, so the story that was due next still is.
  outbreak.desks[page_three].calls = 0
  outbreak.latest_news = page_three
  holding.hold(edit outbreak, page_three)
  true
}

fn headline_of(outbreak: Outbreak) -> Headline { outbreak.desks[page_three].story.headline }

fn clear(edit outbreak: Outbreak, gap: Gap) {
  proved require is_in_order(outbreak) and has_its_suitors(outbreak)
  proved require page_three < outbreak.desks.size
  claim is_in_order_so_far(outbreak, old outbreak)
  claim has_only_changed_gap(outbreak, old outbreak, gap)
  claim headline_of(outbreak).marks[gap] is none

  berth = Berth { sheet: page_three, gap }
  slot = outbreak.colony.swimmers.find_where(one => one.errand == :lodged(berth)) else return
  var swimmer = outbreak.colony.swimmers[slot]
  lodging.leave(edit outbreak, edit swimmer, berth)

  // It shrinks at once, or it would read as part of the headline until it swam off.
  swimmer.put_at(swimmer.at_next_beat(), outbreak.time())
  outbreak.colony.swimmers[slot] = swimmer
}

fn fill(edit outbreak: Outbreak, gap: Gap, mark: Mark) {
  proved require is_in_order(outbreak) and has_its_suitors(outbreak)
  proved require page_three < outbreak.desks.size
  claim is_in_order_so_far(outbreak, old outbreak)
  claim has_only_changed_gap(outbreak, old outbreak, gap)
  claim every kind: Mark {
    if has_none_loose(old outbreak, kind) { has_none_loose(outbreak, kind) }
  }

  claim if (old outbreak).desks[page_three].story.has_room(gap, mark)
      and not has_none_loose(old outbreak, mark) {
    headline_of(outbreak).marks[gap] == some(mark)
  } else {
    identical(outbreak, old outbreak)
  }

  if not outbreak.desks[page_three].story.has_room(gap, mark) { return }

  berth = Berth { sheet: page_three, gap }
  slot = choose(outbreak, berth, mark) else return
  var swimmer = outbreak.colony.swimmers[slot]
  courtship.break_off(edit outbreak, swimmer)
  lodging.set_in(edit outbreak, edit swimmer, berth)
  prove swimmer.sits_in(berth, mark)
  outbreak.colony.swimmers[slot] = swimmer
}

// The slot of the nearest idle mark of this kind, or else of one that's busy.
fn choose(outbreak: Outbreak, berth: Berth, mark: Mark) -> Size? {
  claim (result is none) == has_none_loose(outbreak, mark)
  claim if result is some(slot) {
    outbreak.colony.swimmers.get(slot) is some(one) and one.mark == mark and is_loose(one)
  }

  place = lodging.place_of(outbreak, berth)
  outbreak.nearest_mark(mark, place, is_idle)
    else outbreak.colony.swimmers.find_where(one => one.mark == mark and is_loose(one))
}

// It can be taken without upsetting a courtship, a childhood or another story.
fn is_idle(swimmer: Swimmer) -> Bool {
  match swimmer.errand {
    :spare(sheet) => sheet == page_three
    :applying(berth) => berth.sheet == page_three
    else => spares.is_free(swimmer)
  }
}

fn is_loose(swimmer: Swimmer) -> Bool { swimmer.errand is not :lodged(_) | :carried | :gone }

// ## What each step keeps

// All is still in order, and no hold has changed yet.
spec fn is_in_order_so_far(outbreak: Outbreak, earlier: Outbreak) -> Bool {
  is_in_order(outbreak)
    and has_its_suitors(outbreak)
    and remembers(outbreak, earlier)
    and changes_only_page_three(outbreak, earlier)
    and outbreak.ticks == earlier.ticks
    and outbreak.readings == earlier.readings
    and page_three < earlier.desks.size
    and outbreak.desks[page_three].held_until == earlier.desks[page_three].held_until
    and every slot: Size { is_carried(outbreak, slot) == is_carried(earlier, slot) }
}

spec fn has_only_changed_gap(outbreak: Outbreak, earlier: Outbreak, gap: Gap) -> Bool {
  headline_of(outbreak).has_words_of(headline_of(earlier)) and every other: Gap {
    other == gap or headline_of(outbreak).marks[other] == headline_of(earlier).marks[other]
  }
}
