test "the gutters have no dead end, and lead from the misprint to every sheet" {
  printed = Edition(each(1..12))
  gutters = Gutters(printed)
  expect gutters.all.all(gutter => not gutter.exits.is_empty())

  var reached = Set<Size>()
  var waiting: List<Size> = [
    gutters.nearest(edition.page_three, printed.misprint(), vec2(0, 1)).gutter,
  ]
  while waiting.pop() is some(index) {
    if reached.has(index) { continue }
    reached.add(index)
    waiting.extend(gutters.all[index].exits)
  }

  expect reached.size == gutters.all.size
}

test "a course carries on into a gutter that begins where the last one ended" (whim: u16) {
  gutters = Gutters(Edition(1))
  next = gutters.advance(Course { gutter: 0, distance: gutters.all[0].length - 1 }, 3, whim)
  expect gutters.all[next.gutter].from == gutters.all[0].to and (next.distance - 2).abs() < 0.01
}
