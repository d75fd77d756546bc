import shading { vec2 }
import ../print/edition { page_three, sheet_count }
import ./ferry
import ./morning { add_mark, headline_on, lift_out, outbreak_after, run, spare_waiting }
import ./trail { Subject, subject_at }

// The marks that README.md says aren't free. This checks is_free, so the two mustn't be merged.
fn is_taken(swimmer: Swimmer) -> Bool {
  swimmer.errand is :lodged(_) | :applying(_) | :carried | :courting(_) | :growing_up(_) | :spare(_)
}

fn free_marks(outbreak: Outbreak, mark: Mark) -> List<Swimmer> {
  outbreak.colony.swimmers.filter(
    one => one.mark == mark and one.errand is not :gone and not is_taken(one)
  )
}

fn spares_of(outbreak: Outbreak, sheet: Size, mark: Mark) -> List<Swimmer> {
  outbreak.colony.swimmers.filter(one => one.mark == mark and one.errand == :spare(sheet))
}

fn waiting(outbreak: Outbreak, sheet: Size) -> List<Mark> {
  Mark.all.filter(mark => spare_waiting(outbreak, sheet, mark) is not none)
}

test "each spare is the nearest free mark of its kind, and none is made for the purpose" {
  set_time_limit(120s)
  var outbreak = outbreak_after(each(8, 25, 60, 125, 195))
  sheet = each(0..sheet_count)
  holding.hold(edit outbreak, sheet)
  outbreak.ticks += 1
  before = copy outbreak
  tend(edit outbreak, sheet)
  expect outbreak.colony.births.size == before.colony.births.size
  for mark in Mark.all {
    place = place_of(before, sheet, mark)
    nearest =
      free_marks(before, mark).min_by(one => one.pose_at(before.time()).rough_distance(place))
    called = spares_of(outbreak, sheet, mark)
    expect called.size <= 1 and called.first()?.id == nearest?.id
  }
}

test "a place stays empty until a mark of its kind is free" {
  var outbreak = outbreak_after(15)
  lift_out(edit outbreak, page_three, 0)
  while free_marks(outbreak, :semicolon).is_empty() {
    expect spares_of(outbreak, page_three, :semicolon).is_empty()
    outbreak.tick()
  }

  run(edit outbreak, 20)
  expect waiting(outbreak, page_three) == [:comma, :semicolon]
  expect outbreak.colony.census.count(:exclamation) == 0
}

test "another spare comes for each that's taken, and they all swim off when the hold ends" {
  set_time_limit(120s)
  var outbreak = outbreak_after(195)
  expect headline_on(outbreak, page_three) == "JUDGE SERENADES SEA; HORSE, TANK"
  lift_out(edit outbreak, page_three, 1)
  run(edit outbreak, 20)
  for mark in Mark.all {
    taken = spare_waiting(outbreak, page_three, mark) else panic("none came")
    ferry.lift(edit outbreak, taken)
    run(edit outbreak, 20)
    expect spare_waiting(outbreak, page_three, mark) is some(next) and next != taken
  }

  holding.unpin(edit outbreak, page_three)
  places = Mark.all.map(mark => place_of(outbreak, page_three, mark))
  slots = Mark.all.filter_map(mark => spare_waiting(outbreak, page_three, mark))
  run(edit outbreak, 4)
  for index, slot in slots {
    swimmer = outbreak.colony.swimmers[slot]
    expect not is_taken(swimmer) and (swimmer.at_next_beat() - places[index]).length() > 2
  }
}

test "a spare arrives within 20 seconds from anywhere, and can be touched all the way" {
  var outbreak = Outbreak(1)
  slot =
    add_mark(edit outbreak, :exclamation, each(vec2(-190, 150), vec2(700, 650), vec2(-9000, 0)))
  holding.hold(edit outbreak, 2)
  run(edit outbreak, 2)
  for _ in 0..18 * 60 {
    outbreak.tick()
    head = outbreak.colony.swimmers[slot].at(outbreak.time())
    expect subject_at(outbreak, head, 0.1) == Subject.swimmer(slot)
  }

  expect spare_waiting(outbreak, 2, :exclamation) == slot
}

test "six held stories each have their own spares, stay as they are, and don't stop the outbreak" {
  set_time_limit(120s)
  var outbreak = Outbreak(42), ends = List<Int>()
  run(edit outbreak, 50)
  for sheet in 0..sheet_count {
    if not morning.offer(edit outbreak, :comma, sheet, 0) { lift_out(edit outbreak, sheet, 0) }
    ends.push(outbreak.ticks + 120 * 60)
    run(edit outbreak, 1)
  }

  headlines = outbreak.desks.map(desk => desk.story.headline)
  var were_free = List<Size>()
  for second in 56..176 {
    for sheet, desk in outbreak.desks {
      if outbreak.ticks >= ends[sheet] { continue }
      expect desk.story.headline == headlines[sheet]
      expect Mark.all.all(mark => spares_of(outbreak, sheet, mark).size <= 1)
      if second == 80 { expect waiting(outbreak, sheet) == [:comma, :semicolon] }

      // Exclamation marks are scarce, so each that's grown up is called within a second.
      if spares_of(outbreak, sheet, :exclamation).is_empty() {
        expect free_marks(outbreak, :exclamation).all(one => not were_free.has(one.id))
      }
    }

    were_free = free_marks(outbreak, :exclamation).map(one => one.id)
    if second == 168 {
      expect outbreak.colony.swimmers.count(
        one => one.mark == :exclamation and one.errand is :spare(_)
      ) == 6
    }

    if second == 120 { expect outbreak.colony.census.count(:comma) >= 20_000 }
    run(edit outbreak, 1)
  }
}

test "the outbreak isn't held back when the only comma at dawn becomes a spare" {
  set_time_limit(120s)
  var outbreak = Outbreak(each(1, 2, 42))
  ferry.lift(edit outbreak, 0)
  ferry.carry(edit outbreak, 0, place_of(outbreak, page_three, :comma))
  expect ferry.set_down(edit outbreak, 0)

  // It's nearly as quick as if the misprint had been left in the headline.
  var left_in = copy outbreak
  lift_out(edit outbreak, page_three, 1)
  run(edit outbreak, 119)
  run(edit left_in, 119)
  expect spare_waiting(outbreak, page_three, :comma) == 0
  expect outbreak.colony.census.count(:comma) * 10 > left_in.colony.census.count(:comma) * 9
  expect outbreak.colony.census.count(:comma) > 15_000
}

test "on every sheet, in the crowd after breakfast, a touch on a spare finds it" {
  set_time_limit(120s)
  var outbreak = outbreak_after(195)
  for sheet in 0..sheet_count { holding.hold(edit outbreak, sheet) }
  run(edit outbreak, 20)
  for _ in 0..30 {
    for sheet in 0..sheet_count {
      for mark in Mark.all {
        slot = spare_waiting(outbreak, sheet, mark) else panic("none came")
        expect subject_at(outbreak, place_of(outbreak, sheet, mark), 2.5) == Subject.swimmer(slot)
      }
    }

    run(edit outbreak, 1)
  }
}
