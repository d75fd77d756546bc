import ./headline { mayors_headline, tiger_shark_tank }

const dawn = Moment.from_ms(1_800_000_000_000)
const sea_horse_tank = Headline { ..tiger_shark_tank, pair: :sea_horse }

// In the order of their places on its page.
pub fn all_readings(story: Headline) -> List<Headline> {
  Page(story, []).places.map(place => place.wanted)
}

fn clipping_of(story: Headline, place: Int, seconds: Int, edition: Seed = 1) -> Clipping {
  headline = reading(story, place)
  Clipping { headline, is_hatched: true, edition, pasted_at: dawn + 1s * seconds }
}

test "a page has a place for each of the 18 readings, in a fixed order" {
  page = Page(tiger_shark_tank, [])
  plain = [
    "TIGER SHARK TANK", "TIGER, SHARK TANK", "TIGER; SHARK TANK",
    "TIGER SHARK, TANK", "TIGER, SHARK, TANK", "TIGER; SHARK, TANK",
    "TIGER SHARK; TANK", "TIGER, SHARK; TANK", "TIGER; SHARK; TANK",
  ].map(nouns => "MAYOR BUYS {nouns}")
  expect page.places.map(place => place.wanted.text()) == plain + plain.map(text => "{text}!")
  expect page.filled() == 0
}

test "a reading that two tabs both pasted in counts once, with the edition where it was first made" {
  clippings = [
    clipping_of(tiger_shark_tank, 3, 9, edition: 7),
    clipping_of(tiger_shark_tank, 3, 2, edition: 2775),
    clipping_of(sea_horse_tank, 3, 1),
    clipping_of(tiger_shark_tank, 17, 5),
  ]
  page = Page(tiger_shark_tank, clippings)
  expect page.filled() == 2 and page.places[3].clipping?.edition == 2775
}

test "the page that was last added to comes first, even if the clock has been put back" (
  steps: List<(Bool, u8, i8)>,
) {
  var clippings = List<Clipping>(), order = List<Headline>()
  for (is_mayors, place, seconds) in steps {
    story = if is_mayors { tiger_shark_tank } else { reading(sea_horse_tank, 0) }
    made = clipping_of(story, place % 18, seconds)
    clippings.insert(0, Clipping { ..made, pasted_at: time_to_paste(clippings, made.pasted_at) })
    order.retain(other => other != story)
    order.insert(0, story)
    expect stories_in(clippings) == order
  }
}

test "a saved clipping reads back, unless its marks or its edition couldn't be" {
  saved = json.encode(clipping_of(tiger_shark_tank, 10, 0, edition: 42))
  expect json.try_decode<Clipping>(saved) == clipping_of(tiger_shark_tank, 10, 0, edition: 42)
  (good, bad) = each(("comma", "exclamation"), ("exclamation", "comma"), (":42", ":0"))
  expect saved.contains(good) and json.try_decode<Clipping>(saved.replace(good, bad)) is none
}

test "each kind of mark that a headline lacks is named once" {
  wanted = mayors_headline(:comma, :comma, :exclamation)
  expect missing_marks(wanted, wanted) == []
  expect missing_marks(wanted, tiger_shark_tank) == [:comma, :exclamation]
  expect missing_marks(wanted, mayors_headline(:comma, none, :exclamation)) == [:comma]
}
