import ../rules/headline { Headline, Mark, mayors_headline, tiger_shark_tank }
import ../rules/words { Holder, Pair, Person }
import ./field_guide { shows, spot }
import ./shapes { Shape }

fn scene_with(verb: Verb, first: Mark?, second: Mark?, last: Mark? = none) -> Scene {
  Headline { ..mayors_headline(first, second, last), verb }.scene()
}

test "each way to punctuate a headline has a picture of its own" {
  pauses: [Mark?; 3] = [none, :comma, :semicolon]
  endings: [Mark?; 2] = [none, :exclamation]
  var seen = List<Figure>()
  for first in pauses {
    for second in pauses {
      for last in endings {
        picture = compose(scene_with(:flees, first, second, last))
        expect not seen.has(picture)
        seen.push(picture)
      }
    }
  }
}

test "every thing is in the picture, inside its frame and in the headline's order" (
  headline: Headline,
) {
  scene = headline.scene()
  picture = compose(scene)
  var previous_x = person_at.x
  for index in 0..scene.sitters.size {
    posed = pose(scene, index)
    extent = figure.bounds(posed)
    expect picture.has(posed[0]) and picture.has(posed[posed.size - 1])
    expect extent.low.y > 0 and extent.high.y < photo_size.y and extent.high.x < photo_size.x
    expect extent.center().x > previous_x + 20
    previous_x = extent.center().x
  }
}

test "the mayor loves only what comes before a semicolon" {
  expect hearts_in(scene_with(:loves, :comma, :comma)) == 3
  expect hearts_in(scene_with(:loves, :comma, :semicolon)) == 2
  expect hearts_in(scene_with(:loves, :semicolon, :comma)) == 1
}

fn hearts_in(scene: Scene) -> Int {
  compose(scene).count(shape => shape.radii == vec2(1.9, 0.2) and shape.swell == 0) / 2
}

// The clear space between two figures' boxes, which is negative if they overlap.
fn space_between(one: Figure, other: Figure) -> F32 {
  (a, b) = (figure.bounds(one), figure.bounds(other))
  gap = (a.low - b.high).max(b.low - a.high)
  outline = (one + other).map(shape => shape.swell).max() else 0
  max(gap.x, gap.y) - 2 * outline
}

// A dot is about 0.7 across.
test "in every headline, things that a mark has parted are drawn at least three dots apart" {
  set_time_limit(120s)
  pauses: [Mark?; 3] = [none, :comma, :semicolon]
  marks = [pauses[each(0..3)], pauses[each(0..3)], none]
  for pair in Pair.all {
    for holder in Holder.all {
      scene = Headline { ..tiger_shark_tank, pair, holder, marks }.scene()
      posed = List.filled_by(scene.sitters.size, index => pose(scene, index))
      for index, one in posed {
        tokens = Verb.all.flat_map(verb => token(Scene { ..scene, verb }, posed, index))
        for other in posed[..index] + posed[index + 1..] {
          expect space_between(one, other) > 2.2 and space_between(tokens, other) > 0
        }
      }
    }
  }
}

test "the queen's sword doesn't run into her fish" {
  marks: [Mark?; 3] = [:comma, :comma, none]
  scene = Headline { person: :queen, verb: :loves, pair: :sword_fish, holder: :cake, marks }.scene()
  (sword, fish) = (pose(scene, 0), pose(scene, 1))
  for x in 0..106 {
    for y in 0..51 {
      at = vec2(F32(x), F32(y))
      expect [sword, fish].any(thing => thing.all(shape => shape.distance(at) > 1))
    }
  }
}

// Where the person and then each thing can be seen in a picture.
fn cast_in(picture: Figure, scene: Scene) -> List<Bounds> {
  cast = [people.portrait(scene.person, scene.verb)]
    + scene.sitters.map(sitter => things.figure_of(sitter.thing))
  cast.map(wanted => figure.bounds(spot(picture, wanted) else panic("someone can't be seen")))
}

test "the picture shows whoever the headline names, doing what it says" {
  scene = Headline { ..tiger_shark_tank, person: each(Person.all), verb: each(Verb.all) }.scene()
  picture = compose(scene)
  for person in Person.all {
    for verb in Verb.all {
      // Without its outline, a walker's portrait is a part of a buyer's.
      portrait = outlined(people.portrait(person, verb))
      expect (spot(picture, portrait) is not none)
        == (person == scene.person and verb == scene.verb)
    }
  }
}

test "every thing is in plain view, with a rule at each semicolon and a sunburst for a sensation" (
  headline: Headline,
) {
  scene = headline.scene()
  picture = compose(scene)
  cast = cast_in(picture, scene)
  rules = picture
    .filter(shape => shape.form == :block and shape.color == shading.srgb(Paint.ink.hex))
    .map(shape => shape.bounds())
    .filter(extent => extent.size().y == photo_size.y)
  expect rules.size == headline.marks[..2].count(mark => mark == some(Mark.semicolon))
  for index, sitter in scene.sitters {
    (left, right) = (cast[index], cast[index + 1])
    expect left.center().x < right.center().x and right.size().max_abs_component() > 20
    expect rules.any(rule => left.high.x < rule.low.x and rule.high.x < right.low.x)
      == sitter.starts_panel
  }

  rays = List.filled_by(100, x => vec2(F32(x), 50.9)).count(at => shows(picture, :lemon, at))
  expect if headline.marks[2] is none { rays == 0 } else { rays > 30 }
}

// The paint just above the middle of a price tag, a rosette and a heart, and on the stem of a note.
table token_paint(verb: Verb) -> Paint? {
  :buys            => :red
  :wins            => :yellow
  :loves           => :red
  :serenades       => :ink
  :walks or :flees => none
}

test "each thing before a semicolon wears the verb's token, or is on a lead" {
  (verb, first, second) =
    (each(Verb.all), each(Mark.comma, Mark.semicolon), each(Mark.comma, Mark.semicolon))
  scene = scene_with(verb, first, second)
  picture = compose(scene)

  added = added_for_verb(picture, scene)
  are_involved = [true, first == :comma, first == :comma and second == :comma]
  posed = things_in(scene)
  for index, thing in posed {
    is_involved = are_involved[index]
    (leads, tokens) = if verb == :walks { (added, Figure()) } else { (Figure(), added) }
    expect leads.any(piece => covers(thing, piece.b) and not leads.any(next => next.a == piece.b))
      == (is_involved and verb == :walks)

    // This leaves out the token's white border.
    worn = tokens.filter(
      shape => shape.swell < 1 and posed.min_by(one => outside_by(one, shape.a)) == thing
    )
    middle = if worn.is_empty() { Vec2.zero() } else { figure.bounds(worn).center() }
    expect worn.is_empty() == (not is_involved or token_paint(verb) is none)
    expect shows(worn, if is_involved { token_paint(verb) } else { none }, middle + vec2(0, 1.3))
    expect shows(worn, :white, middle + vec2(1.5, 0)) == (is_involved and verb == :buys)
  }
}

// What a picture has for its verb, apart from the person. Someone who flees has nothing.
fn added_for_verb(picture: Figure, scene: Scene) -> Figure {
  plain = compose(Scene { ..scene, verb: :flees }) + person_in(scene)
  picture.filter(shape => not plain.has(shape))
}

fn person_in(scene: Scene) -> Figure {
  moved(outlined(people.portrait(scene.person, scene.verb)), person_scale, person_at.x, person_at.y)
}

fn things_in(scene: Scene) -> List<Figure> {
  List.filled_by(scene.sitters.size, index => pose(scene, index))
}

fn count_involved(headline: Headline) -> Size {
  var count: Size = 1
  for mark in headline.marks[..2] {
    if mark == some(Mark.semicolon) { break }
    if mark is not none { count += 1 }
  }

  count
}

fn covers(drawn: [Shape], at: Vec2) -> Bool { drawn.any(shape => shape.distance(at) < 0) }

// The middle of each lead, from the hand outward, in steps of a quarter of a unit.
fn leads_in(picture: Figure, scene: Scene) -> List<List<Vec2>> {
  var leads = List<List<Vec2>>()
  for piece in added_for_verb(picture, scene) {
    if piece.a == hand { leads.push([]) }
    steps = ((piece.b - piece.a).length() * 4).to_int_clamped(1, 999)
    for step in 1..=steps {
      leads[leads.size - 1].push(piece.a.mix(piece.b, F32(step) / F32(steps)))
    }
  }

  leads
}

fn expect_sound_leads(headline: Headline) {
  scene = headline.scene()
  (picture, posed) = (compose(scene), things_in(scene))
  (leads, cast) = (leads_in(picture, scene), posed.flat_map(thing => thing) + person_in(scene))
  expect leads.size == count_involved(headline)
  for index, lead in leads {
    for at in lead {
      top = picture.last_where(shape => shape.distance(at) < 0) else panic("it leaves the frame")
      expect if covers(cast, at) { cast.has(top) } else { shows([top], :red, at) }
    }

    // Its last three dots' worth is in plain view and apart from the other leads, as is most of it.
    arrival =
      lead.find_where(at => covers(posed[index], at)) else panic("it doesn't reach its thing")
    others = (leads[..index] + leads[index + 1..]).flat_map(other => other)
    expect lead[arrival - 8..arrival].all(at => not covers(cast, at))
    expect others.all(at => (at - lead[arrival]).length() > 1.5)
    expect lead[..arrival].count(at => covers(cast, at)) * 2 < arrival

    // It's tied to its thing, and doesn't hang in the air beyond it.
    expect covers(posed[index], lead[lead.size - 1])
  }
}

test "the lead of the queen's flower house doesn't cross the sun's face" {
  marks: [Mark?; 3] = [:comma, none, none]
  expect_sound_leads(Headline {
    person: :queen,
    verb: :walks,
    pair: :sun_flower,
    holder: :house,
    marks,
  })
}

// Every pair and holder with these marks. The people take turns, as do sensations.
fn readings(verb: Verb, first: Mark?, second: Mark?) -> List<Headline> {
  var all = List<Headline>()
  for row, pair in Pair.all {
    for column, holder in Holder.all {
      person = Person.all[(row + column) % Person.all.size]
      last: Mark? = if (row / 2 + column) % 3 == 0 { :exclamation } else { none }
      all.push(Headline { person, verb, pair, holder, marks: [first, second, last] })
    }
  }

  all
}

test "in every reading, each walked thing has a lead that passes behind all and is seen to reach it" {
  set_time_limit(300s)
  pauses: [Mark?; 3] = [none, :comma, :semicolon]
  for headline in readings(:walks, pauses[each(0..3)], pauses[each(0..3)]) {
    expect_sound_leads(headline)
  }
}

// Points about half a dot apart, all over a figure and a little beyond it.
fn points_around(drawn: [Shape]) -> List<Vec2> {
  extent = figure.bounds(drawn)
  (low, size) = (extent.low - 1.5, extent.size() + 3)
  List.filled_by(26 * 26, k => low + size * vec2(F32(k % 26), F32(k / 26)) / 25)
}

fn outside_by(drawn: [Shape], at: Vec2) -> F32 {
  drawn.map(shape => shape.distance(at)).min() else 99
}

// The shapes that come within a few units of these points.
fn near(drawn: [Shape], points: [Vec2]) -> Figure {
  (low, high) = (points[0] - 4, points[points.size - 1] + 4)
  drawn.filter(
    shape => (shape.bounds().low - high).max(low - shape.bounds().high).max(Vec2.zero())
      == Vec2.zero()
  )
}

fn brightness(shape: Shape) -> F32 {
  shape.color.r * 0.21 + shape.color.g * 0.72 + shape.color.b * 0.07
}

fn expect_sound_tokens(headline: Headline) {
  scene = headline.scene()
  (picture, posed) = (compose(scene), things_in(scene))
  added = added_for_verb(picture, scene)
  tokens = added.chunks(added.size / count_involved(headline))
  for index, whole in tokens {
    // A token's own shape ends at its dark outline.
    ink = whole[
      whole.find_where(shape => brightness(shape) < 0.1) else panic("it has no outline")..
    ]
    points = points_around(ink)
    (local, own) = (near(picture, points), near(posed[index], points))
    others = near(
      (posed[..index] + posed[index + 1..]).flat_map(thing => thing) + person_in(scene),
      points,
    )
    var to_own: F32 = 99, to_others: F32 = 99
    for at in points {
      (beyond, top) = (outside_by(ink, at), local.last_where(shape => shape.distance(at) < 0))
      if beyond < 0 {
        expect top is some(seen) and ink.has(seen)
        expect at.max(Vec2.zero()).min(photo_size) == at
        (to_own, to_others) =
          (min(to_own, outside_by(own, at)), min(to_others, outside_by(others, at)))
      } else if beyond < 0.75 {
        // For a dot's width all around it, the picture is pale.
        expect top is none or (top is some(seen) and brightness(seen) > 0.6)
      }
    }

    // It's within two dots of its own thing, and at least four from anything else.
    expect to_own < 1.5 and to_others > 3
    expect share_hidden(posed[index], whole) < 0.2
  }
}

fn share_hidden(thing: Figure, cover: [Shape]) -> F32 {
  inked = points_around(thing).filter(at => covers(thing, at))
  F32(inked.count(at => covers(cover, at))) / F32(inked.size)
}

test "the queen's three hearts and the mayor's three notes can all be made out" {
  marks: [Mark?; 3] = [:comma, :comma, none]
  expect_sound_tokens(
    each(
      Headline { person: :queen, verb: :loves, pair: :sword_fish, holder: :cake, marks },
      Headline { person: :mayor, verb: :serenades, pair: :fire_man, holder: :tank, marks },
    )
  )
}

test "in every reading, each token is whole, stands out, and is beside its own thing and no other" {
  set_time_limit(600s)
  pauses: [Mark?; 3] = [none, :comma, :semicolon]
  verb: Verb = each(:buys, :wins, :loves, :serenades)
  for headline in readings(verb, pauses[each(0..3)], pauses[each(0..3)]) {
    expect_sound_tokens(headline)
  }
}
