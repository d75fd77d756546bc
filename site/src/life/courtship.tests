import ./morning { outbreak_after, run }

test "there's no courtship at dawn" { expect newest(Outbreak(1)) is none }

test "a dance ends in a semicolon, which is the suitor's child and stays home until it's grown" {
  var outbreak = outbreak_after(40)
  stop = newest(outbreak) else panic("nobody is courting")
  run(edit outbreak, 7)
  swimmers = copy outbreak.colony.swimmers
  slot = swimmers.find_where(swimmer => swimmer.errand == :growing_up(stop))
    else panic("there's no child")
  parent = swimmers.first_where(
    swimmer => swimmer.id == outbreak.colony.lineage.parents[swimmers[slot].id]
  ) else panic("there's no parent")
  expect swimmers[slot].mark == :semicolon and parent.mark == :comma
  expect (swimmers[slot].at_next_beat() - stop).length()
    < (parent.at_next_beat() - stop).length()
    < 2.1

  run(edit outbreak, 7)
  expect outbreak.colony.swimmers[slot].errand is :cruising(_)
}

test "no stop has two suitors at once" {
  var outbreak = outbreak_after(40)
  for _ in 0..30 {
    run(edit outbreak, 1)
    courted = outbreak.colony.swimmers.filter_map(swimmer => if swimmer.errand is :courting(stop) {
      some((swimmer.sheet, stop))
    } else {
      none
    })

    expect Set.of(courted).size == courted.size > 0
  }
}

test "the child is an exclamation mark just when the suitor has been at the coffee" {
  set_time_limit(120s)
  var outbreak = outbreak_after(100), born = List<Mark>()
  for _ in 0..60 {
    known = outbreak.colony.births.size
    run(edit outbreak, 1)
    living = outbreak.colony
    for child in living.swimmers.filter(one => one.id >= known and one.mark != :comma) {
      parent = living.swimmers.first_where(one => one.id == living.lineage.parents[child.id])
        else panic("there's no parent")
      expect parent.errand is :courting(_) and (child.mark == :exclamation) == (parent.stain > 0.3)
      born.push(child.mark)
    }
  }

  expect born.has(:semicolon) and born.has(:exclamation)
}
