import ../print/edition { page_three, sheet_count }
import ./morning { headline_on, lift_out, outbreak_after, run, set_in }
import ./swimmer { Berth, Errand }

fn held_sheets(outbreak: Outbreak) -> List<Int> {
  List.filled_by(sheet_count, sheet => sheet).filter(sheet => is_held(outbreak, sheet))
}

test "a headline that a comma is lifted out of stays as it's left for two minutes" {
  set_time_limit(120s)
  var outbreak = outbreak_after(25)
  expect headline_on(outbreak, page_three) == "MAYOR BUYS TIGER, SHARK, TANK"
  lift_out(edit outbreak, page_three, 0)
  for _ in 0..120 * 60 {
    expect held_sheets(outbreak) == [page_three]
    expect headline_on(outbreak, page_three) == "MAYOR BUYS TIGER SHARK, TANK"
    outbreak.tick()
  }

  expect held_sheets(outbreak) == []
  expect headline_on(outbreak_after(115), page_three) == "JUDGE SERENADES SEA HORSE TANK"

  // The other comma is still there at 165 seconds, and has left by 185.
  run(edit outbreak, 20)
  other = morning.lodger(outbreak, page_three, 1)
  expect other == morning.lodger(outbreak_after(25), page_three, 1)
  run(edit outbreak, 20)
  expect outbreak.colony.swimmers[other].errand is not :lodged(_)
}

test "a mark that's refused holds nothing" {
  var outbreak = outbreak_after(25)
  expect not morning.offer(edit outbreak, :comma, page_three, each(0, 1, 2))
  expect held_sheets(outbreak) == []
}

test "a comma that was on its way to a headline never settles there once it's held" {
  var outbreak = outbreak_after(15)
  expect headline_on(outbreak, page_three) == "MAYOR BUYS TIGER, SHARK TANK"
  on_its_way = Errand.applying(Berth { sheet: page_three, gap: 1 })
  second = outbreak.colony.swimmers.find_where(one => one.errand == on_its_way)
    else panic("no comma is on its way")

  lift_out(edit outbreak, page_three, 0)
  for _ in 0..30 {
    run(edit outbreak, 1)
    expect headline_on(outbreak, page_three) == "MAYOR BUYS TIGER SHARK TANK"
    expect outbreak.colony.swimmers[second].errand != on_its_way
  }
}

test "each change begins a hold afresh, and each story has its own" {
  set_time_limit(120s)
  var outbreak = outbreak_after(10)
  set_in(edit outbreak, :comma, 4, 0)
  set_in(edit outbreak, :comma, 5, 0)
  run(edit outbreak, 30)
  set_in(edit outbreak, :comma, 5, 1)
  run(edit outbreak, 89)
  expect held_sheets(outbreak) == [4, 5]
  run(edit outbreak, 30)
  expect held_sheets(outbreak) == [5]
  run(edit outbreak, 1)
  expect held_sheets(outbreak) == []
}

test "after a hold, the news goes on from where it was, at the usual pace" {
  set_time_limit(120s)
  var outbreak = outbreak_after(15)
  lift_out(edit outbreak, page_three, 0)
  calls = outbreak.desks[page_three].calls
  run(edit outbreak, 120)
  expect outbreak.desks[page_three].calls == calls

  var last_call = outbreak.ticks
  for later in 1..=3 {
    while outbreak.desks[page_three].calls < calls + later { outbreak.tick() }
    expect 10 * 60 <= outbreak.ticks - last_call <= 16 * 60
    last_call = outbreak.ticks
  }
}
