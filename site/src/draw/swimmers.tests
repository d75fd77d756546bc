import ../life/morning { outbreak_after }
import ../life/trail { subject_at }

test "a touch on any part of any swimmer finds one whose ink is under the finger" {
  set_time_limit(300s)
  outbreak = outbreak_after(each(20, 150, 200))
  bodies = outbreak.colony.swimmers.map(swimmer => Sprite(swimmer).body(outbreak.time()))
  var touches = 0
  for slot, swimmer in outbreak.colony.swimmers {
    is_rare = swimmer.errand is :misprinted | :applying(_) | :lodged(_) | :drying
    if not is_rare and slot % (bodies.size / 200 + 1) != 0 { continue }
    for touch in anatomy.inked_points(bodies[slot]) {
      expect subject_at(outbreak, touch, 0.1) is some(:swimmer(found))
        and anatomy.ink_on(bodies[found], touch) > 0
      touches += 1
    }
  }

  expect touches > 1000
}
