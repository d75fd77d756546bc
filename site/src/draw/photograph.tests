import ../life/morning { outbreak_after }
import ../life/trail { subject_at }
import ../print/edition { page_three }
import ../rules/headline { Headline, Mark }
import ../rules/words { Pair, Verb }

test "a photograph's commas can be touched where they stick out of it, settled or swarming" {
  set_time_limit(300s)
  var outbreak = outbreak_after(13), swarms = List<F32>()
  for _ in 0..30 {
    for _ in 0..25 { outbreak.tick() }
    exposure = Exposure(outbreak.edition.sheets[page_three], outbreak.desks[page_three])
    lens = Lens { ..anatomy.close_up, time: outbreak.time() }
    outermost = List
      .filled_by(halftone.dot_count, index => exposure.body_of(Dot(index), printers_ink, lens))
      .sorted_by(body => -beyond(exposure.placement, body.at - body.facing * body.radius * 3))
    for touch in outermost[..2].flat_map(body => anatomy.inked_points(body)) {
      expect subject_at(outbreak, touch, 0.1) is not none
    }

    swarms.push(exposure.swarm)
  }

  expect swarms.has(0) and swarms.any(swarm => swarm > 0.8)
}

fn beyond(photo: Placement, point: shading.Vec2) -> F32 {
  geometry.box_distance(photo.from_table(point) - photo_size / 2, photo_size / 2)
}

test "a clipping's dots are those of the plate, with none of its shapes left out" {
  set_time_limit(120s)
  headline = Headline {
    person: :pirate,
    verb: each(Verb.all),
    pair: each(Pair.tiger_shark, Pair.sun_flower),
    holder: :balloon,
    marks: each(
      [none, none, none],
      [some(Mark.comma), some(Mark.semicolon), some(Mark.exclamation)],
    ),
  }

  (scene, lens) = (headline.scene(), anatomy.close_up)
  shapes = composition.compose(scene)
  square = Placement { origin: vec2(0, 0), across: vec2(1, 0) }
  exposure = Exposure { placement: square, swarm: 0, swarm_ahead: 0, hatched: 1 }
  printed = settled_dots(scene, true, lens)
  expect printed.size == halftone.dot_count
  for index, body in printed {
    expect body == exposure.body_of(Dot(index), color_under(Dot(index), shapes).to_srgb(), lens)
  }
}

test "a clipping's dots have tails just if they had hatched" {
  is_hatched = each(false, true)
  expect settled_dots(headline.tiger_shark_tank.scene(), is_hatched, anatomy.close_up)
    .all(body => (body.outline.tail > 0.5) == is_hatched)
}
