import ../rules/headline { Headline, Mark, tiger_shark_tank }

fn scene_with(verb: Verb, first: Mark?, second: Mark?, last: Mark? = none) -> Scene {
  Headline { ..tiger_shark_tank, verb, marks: [first, second, last] }.scene()
}

test "each way to punctuate a headline has a picture of its own" {
  pauses: [Mark?; 3] = [none, :comma, :semicolon]
  endings: [Mark?; 2] = [none, :exclamation]
  var seen = List<Figure>()
  for first in pauses {
    for second in pauses {
      for last in endings {
        picture = compose(scene_with(:flees, first, second, last))
        expect not seen.has(picture)
        seen.push(picture)
      }
    }
  }
}

test "every thing is in the picture, inside its frame and in the headline's order" (
  headline: Headline,
) {
  scene = headline.scene()
  picture = compose(scene)
  var previous_x = person_at.x
  for index in 0..scene.sitters.size {
    posed = pose(scene, index)
    extent = figure.bounds(posed)
    expect picture.has(posed[0]) and picture.has(posed[posed.size - 1])
    expect extent.low.y > 0 and extent.high.y < photo_size.y and extent.high.x < photo_size.x
    expect extent.center().x > previous_x + 20
    previous_x = extent.center().x
  }
}

test "the mayor loves only what comes before a semicolon" {
  expect hearts_in(scene_with(:loves, :comma, :comma)) == 3
  expect hearts_in(scene_with(:loves, :comma, :semicolon)) == 2
  expect hearts_in(scene_with(:loves, :semicolon, :comma)) == 1
}

fn hearts_in(scene: Scene) -> Int {
  compose(scene).count(shape => shape.radii == vec2(1.9, 0.2) and shape.swell == 0) / 2
}
