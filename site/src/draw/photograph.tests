import ../life/morning { outbreak_after }
import ../life/trail { subject_at }
import ../print/edition { page_three }

test "a photograph's commas can be touched where they stick out of it, settled or swarming" {
  set_time_limit(300s)
  var outbreak = outbreak_after(13), swarms = List<F32>()
  for _ in 0..30 {
    for _ in 0..25 { outbreak.tick() }
    exposure = Exposure(outbreak.edition.sheets[page_three], outbreak.desks[page_three])
    lens = Lens { ..anatomy.close_up, time: outbreak.time() }
    outermost = List
      .filled_by(halftone.dot_count, index => exposure.body_of(Dot(index), printers_ink, lens))
      .sorted_by(body => -beyond(exposure.placement, body.at - body.facing * body.radius * 3))
    for touch in outermost[..2].flat_map(body => anatomy.inked_points(body)) {
      expect subject_at(outbreak, touch, 0.1) is not none
    }

    swarms.push(exposure.swarm)
  }

  expect swarms.has(0) and swarms.any(swarm => swarm > 0.8)
}

fn beyond(photo: Placement, point: shading.Vec2) -> F32 {
  geometry.box_distance(photo.from_table(point) - photo_size / 2, photo_size / 2)
}
