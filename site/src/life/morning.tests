// Helpers for the tests of life on the table.
import shading { Vec2 }
import ../print/edition { Seed }
import ../rules/headline { Gap, Mark }
import ./colony { Birth }
import ./ferry
import ./lodging
import ./outbreak { Outbreak }
import ./spares
import ./swimmer { Berth }

pub fn run(edit outbreak: Outbreak, seconds: Int) {
  for _ in 0..seconds * 60 { outbreak.tick() }
}

pub fn outbreak_after(seconds: Int, seed: Seed = 1) -> Outbreak {
  var outbreak = Outbreak(seed)
  run(edit outbreak, seconds)
  outbreak
}

pub fn headline_on(outbreak: Outbreak, sheet: Size) -> Text {
  outbreak.desks[sheet].story.headline.text()
}

// Has a mark born here, and gives its slot. `parent` is a slot too, and 0 is the misprint's.
pub fn add_mark(
  edit outbreak: Outbreak,
  mark: Mark,
  at: Vec2,
  parent: Size = 0,
  time: F32 = 0,
) -> ignorable Size {
  id = outbreak.colony.births.size
  outbreak.colony.bear(copy outbreak.colony.swimmers[parent], mark, Birth { at, time })
  outbreak.colony.swimmers.find_where(one => one.id == id) else panic("it wasn't born")
}

// The slot of the mark that's in this gap.
pub fn lodger(outbreak: Outbreak, sheet: Size, gap: Gap) -> Size {
  outbreak.colony.swimmers.find_where(one => one.errand == :lodged(Berth { sheet, gap }))
    else panic("that gap is empty")
}

// Takes a mark out of a headline, and drops it on the small print.
pub fn lift_out(edit outbreak: Outbreak, sheet: Size, gap: Gap) {
  slot = lodger(outbreak, sheet, gap)
  ferry.lift(edit outbreak, slot)
  ferry.carry(edit outbreak, slot, outbreak.edition.misprint())
  expect not ferry.set_down(edit outbreak, slot)
}

// Drops a mark from the gutters on this gap. Returns false if the headline refuses it.
pub fn offer(edit outbreak: Outbreak, mark: Mark, sheet: Size, gap: Gap) -> Bool {
  slot = outbreak.colony.swimmers.find_where(one => one.mark == mark and one.errand is :cruising(_))
    else panic("there's no such mark in the gutters")
  ferry.lift(edit outbreak, slot)
  ferry.carry(edit outbreak, slot, lodging.place_of(outbreak, Berth { sheet, gap }))
  ferry.set_down(edit outbreak, slot)
}

pub fn set_in(edit outbreak: Outbreak, mark: Mark, sheet: Size, gap: Gap) {
  expect offer(edit outbreak, mark, sheet, gap)
}

// The slot of the mark of this kind that stands in its place beside a headline, if one does.
pub fn spare_waiting(outbreak: Outbreak, sheet: Size, mark: Mark) -> Size? {
  place = spares.place_of(outbreak, sheet, mark)
  outbreak.colony.swimmers.find_where(one => {
    one.mark == mark
      and one.errand == :spare(sheet)
      and (one.glide.from.at - place).length() < 0.02
      and one.glide.from.radius == lodging.headline_radius
  })
}

pub fn expect_headlines_match_lodgers(outbreak: Outbreak) {
  var seated: List<[Mark?; 3]> = List.filled(outbreak.desks.size, [none, none, none])
  for swimmer in outbreak.colony.swimmers {
    :lodged(berth) = swimmer.errand else continue
    expect seated[berth.sheet][berth.gap] is none
    expect (swimmer.at_next_beat() - lodging.place_of(outbreak, berth)).length() < 0.02
    seated[berth.sheet][berth.gap] = swimmer.mark
  }

  expect seated == outbreak.desks.map(desk => desk.story.headline.marks)
}
