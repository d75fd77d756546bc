import ../print/edition { page_three, sheet_count }
import ./morning { add_mark, headline_on, lift_out, outbreak_after, run, set_in }
import ./swimmer { Berth, Errand }

fn held_sheets(outbreak: Outbreak) -> List<Int> {
  List.filled_by(sheet_count, sheet => sheet).filter(sheet => is_held(outbreak, sheet))
}

test "a headline that a comma is lifted out of stays as it's left for two minutes" {
  set_time_limit(120s)
  var outbreak = outbreak_after(25)
  expect headline_on(outbreak, page_three) == "MAYOR BUYS TIGER, SHARK, TANK"
  lift_out(edit outbreak, page_three, 0)
  for _ in 0..120 * 60 {
    expect held_sheets(outbreak) == [page_three]
    expect headline_on(outbreak, page_three) == "MAYOR BUYS TIGER SHARK, TANK"
    outbreak.tick()
  }

  expect held_sheets(outbreak) == []
  expect headline_on(outbreak_after(115), page_three) == "JUDGE SERENADES SEA HORSE TANK"

  // The other comma is still there at 165 seconds, and has left by 185.
  run(edit outbreak, 20)
  other = morning.lodger(outbreak, page_three, 1)
  expect other == morning.lodger(outbreak_after(25), page_three, 1)
  run(edit outbreak, 20)
  expect outbreak.colony.swimmers[other].errand is not :lodged(_)
}

test "a mark that's refused holds nothing" {
  var outbreak = outbreak_after(25)
  expect not morning.offer(edit outbreak, :comma, page_three, each(0, 1, 2))
  expect held_sheets(outbreak) == []
}

test "a comma that was on its way to a headline never settles there once it's held" {
  var outbreak = outbreak_after(15)
  expect headline_on(outbreak, page_three) == "MAYOR BUYS TIGER, SHARK TANK"
  on_its_way = Errand.applying(Berth { sheet: page_three, gap: 1 })
  second = outbreak.colony.swimmers.find_where(one => one.errand == on_its_way)
    else panic("no comma is on its way")

  lift_out(edit outbreak, page_three, 0)
  for _ in 0..30 {
    run(edit outbreak, 1)
    expect headline_on(outbreak, page_three) == "MAYOR BUYS TIGER SHARK TANK"
    expect outbreak.colony.swimmers[second].errand != on_its_way
  }
}

test "each change begins a hold afresh, and each story has its own" {
  set_time_limit(120s)
  var outbreak = outbreak_after(10)
  set_in(edit outbreak, :comma, 4, 0)
  set_in(edit outbreak, :comma, 5, 0)
  run(edit outbreak, 30)
  set_in(edit outbreak, :comma, 5, 1)
  run(edit outbreak, 89)
  expect held_sheets(outbreak) == [4, 5]
  run(edit outbreak, 30)
  expect held_sheets(outbreak) == [5]
  run(edit outbreak, 1)
  expect held_sheets(outbreak) == []
}

test "after a hold, the news goes on from where it was, at the usual pace" {
  set_time_limit(120s)
  var outbreak = outbreak_after(15)
  lift_out(edit outbreak, page_three, 0)
  calls = outbreak.desks[page_three].calls
  run(edit outbreak, 120)
  expect outbreak.desks[page_three].calls == calls

  var last_call = outbreak.ticks
  for later in 1..=3 {
    while outbreak.desks[page_three].calls < calls + later { outbreak.tick() }
    expect 10 * 60 <= outbreak.ticks - last_call <= 16 * 60
    last_call = outbreak.ticks
  }
}

fn readings_of(outbreak: Outbreak) -> List<Text> {
  outbreak.readings.map(reading => reading.headline.text())
}

test "left alone, no story is held and no reading is made" {
  set_time_limit(120s)
  var outbreak = Outbreak(each(1, 42, 999_999))
  run(edit outbreak, 150)
  expect outbreak.desks.all(desk => desk.held_until == 0) and outbreak.readings.is_empty()
}

test "a reading is made as its picture settles, and none after the hold has run out" {
  set_time_limit(120s)
  var outbreak = outbreak_after(25)
  lift_out(edit outbreak, page_three, 0)
  while outbreak.desks[page_three].story.unrest > 0 {
    expect outbreak.readings.is_empty()
    outbreak.tick()
  }

  expect readings_of(outbreak) == ["MAYOR BUYS TIGER SHARK, TANK"]
  run(edit outbreak, 170)
  expect outbreak.readings.size == 1 and outbreak.readings[0].is_hatched
}

test "a headline makes no reading if it's changed again or let go before its picture settles" {
  var outbreak = outbreak_after(25)
  lift_out(edit outbreak, page_three, 0)
  for _ in 0..30 { outbreak.tick() }
  lift_out(edit outbreak, page_three, 1)
  run(edit outbreak, 3)
  expect readings_of(outbreak) == ["MAYOR BUYS TIGER SHARK TANK"]

  set_in(edit outbreak, :comma, page_three, 1)
  for _ in 0..50 { outbreak.tick() }
  unpin(edit outbreak, page_three)
  run(edit outbreak, 3)
  expect outbreak.desks[page_three].story.unrest == 0 and outbreak.readings.size == 1
}

test "a reading's photograph is plain dots if no comma has reached its headline" {
  var outbreak = Outbreak(1)
  add_mark(edit outbreak, :semicolon, outbreak.edition.misprint())
  run(edit outbreak, 2)
  set_in(edit outbreak, :semicolon, 5, 0)
  run(edit outbreak, 3)
  expect outbreak.readings.map(reading => reading.is_hatched) == [false]
}
