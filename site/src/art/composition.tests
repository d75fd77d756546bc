import ../rules/headline { Headline, Mark, tiger_shark_tank }
import ../rules/words { Holder, Pair }

fn scene_with(verb: Verb, first: Mark?, second: Mark?, last: Mark? = none) -> Scene {
  Headline { ..tiger_shark_tank, verb, marks: [first, second, last] }.scene()
}

test "each way to punctuate a headline has a picture of its own" {
  pauses: [Mark?; 3] = [none, :comma, :semicolon]
  endings: [Mark?; 2] = [none, :exclamation]
  var seen = List<Figure>()
  for first in pauses {
    for second in pauses {
      for last in endings {
        picture = compose(scene_with(:flees, first, second, last))
        expect not seen.has(picture)
        seen.push(picture)
      }
    }
  }
}

test "every thing is in the picture, inside its frame and in the headline's order" (
  headline: Headline,
) {
  scene = headline.scene()
  picture = compose(scene)
  var previous_x = person_at.x
  for index in 0..scene.sitters.size {
    posed = pose(scene, index)
    extent = figure.bounds(posed)
    expect picture.has(posed[0]) and picture.has(posed[posed.size - 1])
    expect extent.low.y > 0 and extent.high.y < photo_size.y and extent.high.x < photo_size.x
    expect extent.center().x > previous_x + 20
    previous_x = extent.center().x
  }
}

test "the mayor loves only what comes before a semicolon" {
  expect hearts_in(scene_with(:loves, :comma, :comma)) == 3
  expect hearts_in(scene_with(:loves, :comma, :semicolon)) == 2
  expect hearts_in(scene_with(:loves, :semicolon, :comma)) == 1
}

fn hearts_in(scene: Scene) -> Int {
  compose(scene).count(shape => shape.radii == vec2(1.9, 0.2) and shape.swell == 0) / 2
}

// The clear space between two figures' boxes, which is negative if they overlap.
fn space_between(one: Figure, other: Figure) -> F32 {
  (a, b) = (figure.bounds(one), figure.bounds(other))
  gap = (a.low - b.high).max(b.low - a.high)
  outline = (one + other).map(shape => shape.swell).max() else 0
  max(gap.x, gap.y) - 2 * outline
}

// A dot is about 0.7 across.
test "in every headline, things that a mark has parted are drawn at least three dots apart" {
  set_time_limit(120s)
  pauses: [Mark?; 3] = [none, :comma, :semicolon]
  marks = [pauses[each(0..3)], pauses[each(0..3)], none]
  for pair in Pair.all {
    for holder in Holder.all {
      scene = Headline { ..tiger_shark_tank, pair, holder, marks }.scene()
      posed = List.filled_by(scene.sitters.size, index => pose(scene, index))
      for index, one in posed {
        tokens = Verb.all.flat_map(verb => token(verb, figure.bounds(one)))
        for other in posed[..index] + posed[index + 1..] {
          expect space_between(one, other) > 2.2 and space_between(tokens, other) > 0
        }
      }
    }
  }
}

test "the queen's sword doesn't run into her fish" {
  marks: [Mark?; 3] = [:comma, :comma, none]
  scene = Headline { person: :queen, verb: :loves, pair: :sword_fish, holder: :cake, marks }.scene()
  (sword, fish) = (pose(scene, 0), pose(scene, 1))
  for x in 0..106 {
    for y in 0..51 {
      at = vec2(F32(x), F32(y))
      expect [sword, fish].any(thing => thing.all(shape => shape.distance(at) > 1))
    }
  }
}
