// Putting a clipping's headline back on page three. Its marks have to be swimmers that are already
// on the table, since every mark has a parent.
import ../print/edition { page_three }
import ../rules/headline { Gap, Headline, Mark, gap_count }
import ../rules/scrapbook { story_of }
import ./ferry
import ./holding
import ./lodging
import ./outbreak { Outbreak }
import ./spares
import ./swimmer { Berth, Swimmer }

// A gap is left empty if there's no mark to be had for it. Returns true if the headline changed.
pub fn put_back(edit outbreak: Outbreak, wanted: Headline) -> Bool {
  before = outbreak.desks[page_three].story.headline
  is_same_story = story_of(before) == story_of(wanted)

  // All the gaps are cleared first, so that a mark can move from one to another.
  for gap in 0..gap_count {
    if not is_same_story or before.marks[gap] != wanted.marks[gap] { clear(edit outbreak, gap) }
  }

  if not is_same_story { outbreak.desks[page_three].story.reprint(story_of(wanted)) }
  for gap in 0..gap_count {
    if wanted.marks[gap] is some(mark) { fill(edit outbreak, gap, mark) }
  }

  if outbreak.desks[page_three].story.headline == before { return false }

  // It isn't counted among the reprints, so the story that was due next still is.
  outbreak.desks[page_three].calls = 0
  outbreak.latest_news = page_three
  holding.hold(edit outbreak, page_three)
  true
}

fn clear(edit outbreak: Outbreak, gap: Gap) {
  berth = Berth { sheet: page_three, gap }
  slot = outbreak.colony.swimmers.find_where(one => one.errand == :lodged(berth)) else return
  var swimmer = outbreak.colony.swimmers[slot]
  lodging.leave(edit outbreak, edit swimmer, berth)
  outbreak.colony.swimmers[slot] = swimmer

  // It shrinks as a lifted one does, or it would read as part of the headline until it swam off.
  ferry.carry(edit outbreak, slot, swimmer.at())
}

fn fill(edit outbreak: Outbreak, gap: Gap, mark: Mark) {
  if not outbreak.desks[page_three].story.has_room(gap, mark) { return }

  berth = Berth { sheet: page_three, gap }
  slot = nearest(outbreak, berth, one => one.mark == mark and is_idle(one))
    else nearest(outbreak, berth, one => one.mark == mark and is_loose(one))
    else return

  ferry.lift(edit outbreak, slot)
  var swimmer = outbreak.colony.swimmers[slot]
  ferry.set_in(edit outbreak, edit swimmer, berth)
  outbreak.colony.swimmers[slot] = swimmer
}

fn nearest(outbreak: Outbreak, berth: Berth, will_do: fn(Swimmer) -> Bool) -> Size? {
  place = lodging.place_of(outbreak, berth)
  outbreak.colony.nearest(place, swimmer => {
    if not will_do(swimmer) { return none }
    swimmer.glide.pose_at(outbreak.time()).rough_distance(place)
  })
}

// It can be taken without upsetting a courtship, a childhood or another story.
fn is_idle(swimmer: Swimmer) -> Bool {
  match swimmer.errand {
    :spare(sheet) => sheet == page_three
    :applying(berth) => berth.sheet == page_three
    else => spares.is_free(swimmer)
  }
}

fn is_loose(swimmer: Swimmer) -> Bool { swimmer.errand is not :lodged(_) | :carried | :gone }
