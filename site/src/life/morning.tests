// Helpers for the tests of life on the table.
import ../rules/headline { Mark }
import ./lodging
import ./outbreak { Outbreak }

pub fn run(edit outbreak: Outbreak, seconds: Int) {
  for _ in 0..seconds * 60 { outbreak.tick() }
}

pub fn outbreak_after(seconds: Int) -> Outbreak {
  var outbreak = Outbreak(1)
  run(edit outbreak, seconds)
  outbreak
}

pub fn expect_headlines_match_lodgers(outbreak: Outbreak) {
  var seated: List<[Mark?; 3]> = List.filled(outbreak.desks.size, [none, none, none])
  for swimmer in outbreak.colony.swimmers {
    :lodged(berth) = swimmer.errand else continue
    expect seated[berth.sheet][berth.gap] is none
    expect (swimmer.at() - lodging.place_of(outbreak, berth)).length() < 0.02
    seated[berth.sheet][berth.gap] = swimmer.mark
  }

  expect seated == outbreak.desks.map(desk => desk.story.headline.marks)
}
