import ./morning { outbreak_after, run }

test "at dawn there's one comma, on page three" {
  census = Outbreak(each(1, 2, 77)).colony.census
  expect census.by_mark == [1, 0, 0] and census.by_sheet == [0, 1, 0, 0, 0, 0]
}

test "by breakfast tens of thousands are on every page, and then their number holds steady" {
  set_time_limit(120s)
  var outbreak = Outbreak(each(1, 2, 77))
  run(edit outbreak, 120)
  expect outbreak.colony.census.count(:comma) >= 20_000
  expect outbreak.colony.census.by_sheet.all(count => count > 2000)

  run(edit outbreak, 50)
  born = outbreak.colony.births.size
  run(edit outbreak, 10)
  expect 23_000 < outbreak.colony.census.count(:comma) <= 24_000
  expect outbreak.colony.births.size > born + 50
  expect outbreak.colony.swimmers.all(swimmer => swimmer.at().max_abs_component() < 260)
}

test "every swimmer has its own entry in the register of births" {
  living = outbreak_after(50).colony
  expect living.births.size == living.lineage.parents.size
  expect living.swimmers.all(swimmer => swimmer.id < living.births.size)
  expect Set.of(living.swimmers.map(swimmer => swimmer.id)).size == living.swimmers.size > 300
}

test "a swimmer is born beside the comma that the register calls its parent" {
  var outbreak = Outbreak(1)
  for _ in 0..40 * 60 {
    known = outbreak.colony.births.size
    outbreak.tick()
    living = outbreak.colony
    for child in living.swimmers.filter(swimmer => swimmer.id >= known) {
      parent = living.swimmers.first_where(other => other.id == living.lineage.parents[child.id])
        else panic("an orphan")
      expect parent.mark == :comma and (parent.at() - living.births[child.id].at).length() < 2
    }
  }
}

test "the same seed has the same morning" {
  expect outbreak_after(30).colony == outbreak_after(30).colony
}
