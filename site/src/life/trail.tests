import ../print/edition { page_three }
import ./ferry
import ./lodging
import ./morning { add_mark, outbreak_after, run }
import ./swimmer { Berth }

test "a touch on any swimmer, or on a photograph, finds a trail from there to the misprint" {
  outbreak = outbreak_after(28)
  in_photo = outbreak.edition.sheets[page_three].photo().to_table(photo_size * 0.9)
  expect subject_at(outbreak, in_photo, 0.1) is some(:dot(edition.page_three, _))

  grown = outbreak.colony.swimmers.filter(swimmer => swimmer.glide.from.radius > 0)
  expect grown.size > 100
  for touch in grown.map(swimmer => swimmer.at(outbreak.time())) + [in_photo] {
    points = Trail(outbreak, subject_at(outbreak, touch, 0.1) else panic("nothing was there"))
      .points(outbreak)
    expect (points[0] - touch).length() < 2.5 and points.last() == outbreak.edition.misprint()
  }
}

test "at dawn there's nothing to touch but the misprint" {
  outbreak = Outbreak(1)
  expect subject_at(outbreak, outbreak.edition.misprint(), 1) == Subject.swimmer(0)
  expect subject_at(
    outbreak,
    outbreak.edition.sheets[page_three].photo().to_table(photo_size / 2),
    1,
  ) is none
}

test "an exclamation mark in a headline can be touched by its bar" {
  var outbreak = Outbreak(1)
  head = lodging.place_of(outbreak, Berth { sheet: page_three, gap: 2 })
  slot = add_mark(edit outbreak, :exclamation, head)
  ferry.lift(edit outbreak, slot)
  expect ferry.set_down(edit outbreak, slot)
  expect subject_at(outbreak, head + outbreak.up(page_three) * 6, 2.5) == Subject.swimmer(slot)
}

// Notes where each new swimmer first appeared, by watching the table and not from the register.
// It looks once a beat, so a newborn's glide still starts there, and its parent's ends beside it.
fn witness_births(outbreak: Outbreak, edit birthplaces: Map<Size, Vec2>) {
  var slots = Map<Size, Size>()
  for slot, swimmer in outbreak.colony.swimmers { slots[swimmer.id] = slot }
  expect slots.size == outbreak.colony.swimmers.size

  for child in outbreak.colony.swimmers {
    if birthplaces.has(child.id) { continue }
    birthplaces[child.id] = child.glide.from.at
    slot = slots.get(outbreak.colony.lineage.parents[child.id]) else panic("an orphan")
    parent = outbreak.colony.swimmers[slot]
    expect parent.mark == :comma and (parent.at_next_beat() - child.glide.from.at).length() < 2
  }
}

// The top row was born in the headline, and the rest where they stand.
fn note_dots(outbreak: Outbreak, edit birthplaces: Map<Size, Vec2>) {
  for sheet, desk in outbreak.desks {
    for index, id in desk.shoal.members {
      if birthplaces.has(id) { continue }
      birthplaces[id] = if index < halftone.columns {
        parent = outbreak.colony.lineage.parents[id]
        founder = outbreak.colony.swimmers.first_where(swimmer => swimmer.id == parent)
          else panic("an orphan")
        expect founder.mark == :comma and founder.errand is :lodged(berth) and berth.sheet == sheet
        founder.at_next_beat()
      } else {
        outbreak.edition.sheets[sheet].photo().to_table(Dot(index).home * photo_size)
      }
    }
  }
}

test "after breakfast, trails run through the places where the ancestors were seen to be born" {
  set_time_limit(300s)
  var outbreak = Outbreak(42), birthplaces = Map<Size, Vec2>()
  birthplaces[misprint] = outbreak.edition.misprint()
  for _ in 0..170 {
    run(edit outbreak, 1)
    witness_births(outbreak, edit birthplaces)
    note_dots(outbreak, edit birthplaces)
  }

  // Every photograph has hatched, and newborns have taken the slots of some that dried up.
  var subjects = List.filled_by(outbreak.colony.swimmers.size, slot => Subject.swimmer(slot))
  for sheet in 0..outbreak.desks.size {
    subjects.append(List.filled_by(halftone.dot_count, index => Subject.dot(sheet, index)))
  }

  expect outbreak.colony.births.size == birthplaces.size > subjects.size > 90_000
  for subject in subjects {
    trail = Trail(outbreak, subject)
    points = trail.points(outbreak)
    expect points[1..] == trail.ancestry.filter_map(id => birthplaces.get(id))
    expect points.last() == outbreak.edition.misprint()
  }
}

test "in the crowd at breakfast, a touch finds the nearest swimmer, or the dot that's under it" {
  set_time_limit(300s)
  outbreak = outbreak_after(120)
  time = outbreak.time()
  seen = outbreak.colony.swimmers.filter(swimmer => swimmer.pose_at(time).radius > 0)
  for index in 0..seen.size by 199 {
    touch = seen[index].at(time)
    found = subject_at(outbreak, touch, 0.1) else panic("nothing was there")
    nearest = seen.min_by(swimmer => swimmer.distance(touch, time) else panic("it has no ink"))
    expect place_of(outbreak, found) == nearest.map(swimmer => swimmer.at(time))
  }

  for sheet, desk in outbreak.desks {
    for index in 0..halftone.dot_count by 1151 {
      at = Dot(index).place(desk.story.swarm(), outbreak.time())
      touch = outbreak.edition.sheets[sheet].photo().to_table(at)
      expect dot_at(outbreak, touch, 0.1) == Subject.dot(sheet, index)
    }
  }
}
