test "a trail passes through ancestors, and not through aunts" {
  var lineage = Lineage()
  mother = lineage.register(misprint)
  aunt = lineage.register(misprint)
  child = lineage.register(mother)
  expect lineage.trail(child) == [3, 1, 0]
  expect lineage.trail(aunt) == [2, 0]
  expect lineage.trail(misprint) == [0]
}
