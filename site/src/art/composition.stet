// Arranges a scene as a photograph: the person on the left, and then each thing in its order.
import shading { Vec2, mix, smoothstep, vec2 }
import ../print/layout { photo_size }
import ../rules/headline { Scene }
import ../rules/words { Verb }
import ./figure { Figure, bordered, both_sides, moved, outlined, path, stood }
import ./people
import ./shapes { Bounds, Paint, block, disc, limb, oval, toward, wedge }
import ./things

const person_at = vec2(11.5, 3)
const person_scale: F32 = 0.43
const hand = person_at + vec2(24, 48) * person_scale
const stage_left: F32 = 26
const horizon: F32 = 11
const skies: [Paint; _] = [:sky, :cream, :blush]

const hillside: [Bounds; 3] = [
  Bounds { low: vec2(26.5, 2), high: vec2(59.5, 23.5) },
  Bounds { low: vec2(45, 27), high: vec2(85, 50) },
  Bounds { low: vec2(71.5, 2), high: vec2(104.5, 23.5) },
]

// Leads go behind all the things, and tokens in front.
pub fn compose(scene: Scene) -> Figure {
  posed = List.filled_by(scene.sitters.size, index => pose(scene, index))
  var leads = Figure(), tokens = Figure()
  for index, sitter in scene.sitters {
    if sitter.starts_panel { break }
    if scene.verb == :walks { leads.append(lead_to(scene, posed, index)) }
    tokens.append(token(scene, posed, index))
  }

  person = outlined(people.portrait(scene.person, scene.verb))
  backdrop(scene)
    + leads
    + posed.flat_map(thing => thing)
    + tokens
    + moved(person, person_scale, person_at.x, person_at.y)
}

// One of the scene's things, in its place in the picture.
pub fn pose(scene: Scene, index: Size) -> Figure {
  (thing, room) = (things.figure_of(scene.sitters[index].thing), stall(scene, index))
  stood(thing, room.center().x, room.low.y, room.size().x, room.size().y)
}

// The part of the picture that one of the scene's things has to itself.
fn stall(scene: Scene, index: Size) -> Bounds {
  if has_hill(scene) { return hillside[index] }
  Bounds {
    low: vec2(strip_left(scene, index) + 1.75, 3),
    high: vec2(strip_left(scene, index + 1) - 1.75, 48),
  }
}

pub proof fn parted_things_have_room(scene: Scene, index: Size, other: Size) {
  require index < scene.sitters.size <= 3 and other < scene.sitters.size

  // Each stall is inside the frame, and large enough for its thing to be made out.
  spec own = stall(scene, index)
  claim 0 < own.low.x and own.low.x + 20 < own.high.x < photo_size.x
  claim 0 < own.low.y and own.low.y + 20 < own.high.y < photo_size.y

  // There's clear space between any two.
  spec next = stall(scene, other)
  claim if index < other {
    own.high.x + 3 < next.low.x or own.high.y + 3 < next.low.y or next.high.y + 3 < own.low.y
  }
}

// Three things in one panel would be small side by side, so the middle one stands behind on a hill.
fn has_hill(scene: Scene) -> Bool { scene.sitters.count(sitter => not sitter.starts_panel) == 3 }

// The stage is cut into an upright strip for each thing, and this is where one begins.
fn strip_left(scene: Scene, index: Int) -> F32 {
  stage_left + (photo_size.x - stage_left) * F32(index) / F32(scene.sitters.size)
}

fn backdrop(scene: Scene) -> Figure {
  var sky: Figure = [block(skies[0], 0, 0, photo_size.x, photo_size.y)], dividers = Figure()
  for index, sitter in scene.sitters {
    if not sitter.starts_panel { continue }
    left = strip_left(scene, index)
    sky.push(block(skies[sky.size], left, 0, photo_size.x, photo_size.y))
    dividers.push(block(:ink, left - 0.7, 0, left + 0.7, photo_size.y))
  }

  if scene.is_sensational { sky.append(sunburst()) }
  if has_hill(scene) { sky.push(oval(:meadow, 65, 4, 36, 25)) }
  sky + [block(:meadow, 0, 0, photo_size.x, horizon)] + dividers
}

fn sunburst() -> Figure {
  List.filled_by(9, k => {
    center = vec2(62, horizon)
    (from, to) = (center + toward(F32(k) * 20 + 5) * 99, center + toward(F32(k) * 20 + 15) * 99)
    wedge(:lemon, center.x, center.y, from.x, from.y, to.x, to.y)
  })
}

fn lead_to(scene: Scene, posed: [Figure], index: Size) -> Figure {
  end = hitch(posed[index])
  if index == 0 or has_hill(scene) {
    // The first of three hangs slack, which keeps it apart from the third.
    bend = hand.mix(end, 0.5) + vec2(0, if index == 0 and has_hill(scene) { -2 } else { 7 })
    return path(:red, 0.6, 0.6, [(hand.x, hand.y), (bend.x, bend.y), (end.x, end.y)])
  }

  // It arches over the nearer thing, which would otherwise hide nearly all of it.
  crest = min(max(figure.bounds(posed[0]).high.y, hand.y + 6) + 7, photo_size.y - 1.5)
  arch = List.filled_by(17, k => {
    along = F32(k) / 16
    at = hand.mix(end, smoothstep(0, 1, along))
    (at.x, mix(at.y, crest, 4 * along * (1 - along)))
  })

  path(:red, 0.6, 0.6, arch)
}

// Where a lead is tied. That's near the thing's middle, but well inside its ink even if it's
// hollow.
fn hitch(thing: Figure) -> Vec2 {
  extent = figure.bounds(thing)
  best_place(
    extent,
    at => (at - extent.center()).length() + max(figure.distance(thing, at) + 1, 0) * 99,
  )
}

// The point that costs least, of a grid that covers the box.
fn best_place(box: Bounds, cost: fn(Vec2) -> F32) -> Vec2 {
  var best = box.center(), least = cost(best)
  for row in 0..=16 {
    for column in 0..=16 {
      at = box.low + box.size() * vec2(F32(column), F32(row)) / 16
      price = cost(at)
      if price < least { (best, least) = (at, price) }
    }
  }

  best
}

// Each thing that the verb applies to gets its own tag, rosette, heart or note, so they can be
// counted.
fn token(scene: Scene, posed: [Figure], index: Size) -> Figure {
  drawn = emblem(scene.verb)
  if drawn.is_empty() { return [] }

  extent = figure.bounds(drawn)
  offset = place_beside(posed, index, stall(scene, index), extent.size() / 2) - extent.center()
  moved(bordered(drawn), 1, offset.x, offset.y)
}

// Where in a thing's stall to put the middle of a token. Above all it should touch the thing and
// hide little of it. Then it should keep away from the person and the other things, and out of the
// thing's own hollows.
fn place_beside(posed: [Figure], index: Size, room: Bounds, half_size: Vec2) -> Vec2 {
  middle = figure.bounds(posed[index]).center()
  others = (posed[..index] + posed[index + 1..]).map(other => figure.bounds(other))
  best_place(Bounds { low: room.low + half_size + 0.5, high: room.high - half_size - 0.5 }, at => {
    gap = figure.distance(posed[index], at) - min(half_size.x, half_size.y)
    var elbow_room = min(at.x - stage_left, 14)
    for other in others { elbow_room = min(elbow_room, other.distance(at)) }
    max(gap * 6, gap * -1.5) - elbow_room * 0.4 - (at - middle).length() * 0.12 - at.y * 0.02
  })
}

fn emblem(verb: Verb) -> Figure {
  match verb {
    :buys => [
      wedge(:red, -4, 0, -1.6, 2, -1.6, -2),
      block(:red, -1.7, -2, 3.4, 2),
      disc(:white, -1.5, 0, 0.8),
      block(:white, 0.2, -0.6, 2.4, 0.6),
    ]
    :wins => both_sides([limb(:blue, 0, 0, 0.9, 1.8, -5, 0.9)])
      + [disc(:blue, 0, 0, 2.8), disc(:yellow, 0, 0, 1.6)]
    :loves => both_sides([limb(:red, 1.6, 1, 1.9, 0, -2.8, 0.2)])
    :serenades => [
      disc(:ink, -1, -2.4, 1.2), limb(:ink, 0.2, -2.4, 0, 0.2, 3, 0),
      limb(:ink, 0.2, 3, 0.2, 2.6, 1.4, 0),
    ]
    :walks | :flees => []
  }
}
