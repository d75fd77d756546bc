// The screen shows which things the verb applies to. Every way to place a token or a lead is tested
// in art/composition.tests.
import shading { vec2 }
import test_tabs { BrowserTab }
import ../art/composition
import ../art/figure
import ../camera { Camera, Shot, whole_table }
import ../life/morning
import ../life/outbreak { Outbreak }
import ../print/edition { Seed }
import ../rules/headline { Scene }
import ../tour
import ./helpers/proofreader { Sighting }
import ./helpers/viewer { is_ink, is_pale, is_red, look_from_dawn, open_table }

with test_tabs

// Looks at a story that has settled by this time, and gives its scene.
fn look_at_story(
  tab: BrowserTab,
  seed: Seed,
  seconds: Int,
  headline: Str,
  shot: Shot? = none,
) -> (Sighting, Scene) {
  var model = Outbreak(seed)
  morning.run(edit model, seconds)
  index = model.desks.find_where(
    desk => desk.story.headline.text() == headline and desk.story.unrest == 0
  ) else panic("no paper has that story")
  look_from_dawn(tab, 1s * seconds)
  sheet = model.edition.sheets[index]
  camera = Camera(shot else tour.story_shot(sheet), viewer.size_of_canvas(tab))
  (Sighting { tab, camera, sheet }, model.desks[index].story.pictured)
}

test "the mayor's three notes are each in ink, with paper beside them" {
  set_time_limit(600s)
  (seen, scene) =
    look_at_story(open_table("/?seed=122"), 122, 27, "MAYOR SERENADES FIRE, MAN, TANK")
  heads = composition.compose(scene).filter(shape => shape.swell > 1 and shape.form == :oval)
  expect heads.size == 3
  for head in heads {
    expect is_ink(seen.color_in_photo(head.a))
      and is_ink(seen.color_in_photo(head.a + vec2(1.2, 5)))
    expect [-0.3, 0, 0.3].any(y => is_pale(seen.color_in_photo(head.a + vec2(-2.3, F32(y)))))
  }
}

test "the queen's three hearts can be seen with the whole table shown" {
  set_time_limit(600s)
  tab = open_table("/?seed=42", 1280, 800)
  tab.click("Show all")
  (seen, scene) = look_at_story(tab, 42, 48, "QUEEN LOVES SWORD, FISH, CAKE", whole_table)
  lobes = composition.compose(scene).filter(shape => shape.swell > 1)
  expect lobes.size == 6
  for lobe in lobes {
    outward = vec2(if lobe.a.x < lobe.b.x { -1 } else { 1 }, 0)
    expect is_red(seen.color_in_photo(lobe.a))
    expect [2.8, 3.1, 3.4].any(reach => is_pale(seen.color_in_photo(lobe.a + outward * F32(reach))))
  }
}

test "the queen's two leads show, and the sun's face is clear" {
  set_time_limit(600s)
  (seen, scene) = look_at_story(open_table("/?seed=73"), 73, 13, "QUEEN WALKS SUN, FLOWER HOUSE")
  (sun, house) = (composition.pose(scene, 0), composition.pose(scene, 1))
  middle = figure.bounds(sun).center()
  for y in -8..=8 {
    expect not is_red(seen.color_in_photo(middle + vec2(0, F32(y))))
  }

  in_the_open = composition.compose(scene)
    .filter(shape => shape.radii == vec2(0.6, 0.6))
    .flat_map(piece => List.filled_by(8, k => piece.a.mix(piece.b, F32(k) / 8)))
    .filter(at => at.x > 24.5 and figure.distance(sun + house, at) > 0.7)
  reds = in_the_open.filter(at => is_red(seen.color_in_photo(at)))
  expect reds.size * 10 > in_the_open.size * 8
  for thing in [sun, house] { expect reds.any(at => figure.distance(thing, at) < 3) }
}
