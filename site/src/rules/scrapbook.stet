// The clippings that the viewer has kept, and the pages that they make up.
import json { Json }
import ../print/edition { Seed }
import ./headline { Headline, Mark }

const reading_count = 18

// Its picture and its caption are its headline's scene, so they aren't kept. That picture
// `is_hatched` if its dots were commas.
pub data Clipping { headline: Headline, is_hatched: Bool, edition: Seed, pasted_at: Moment }
  where is_a_reading(headline)

pub Clipping is Json

pub data Place { wanted: Headline, clipping: Clipping? }

pub data Page { places: List<Place> }

fn is_a_reading(headline: Headline) -> Bool {
  headline.marks[0] != some(Mark.exclamation)
    and headline.marks[1] != some(Mark.exclamation)
    and headline.marks[2] is none | some(:exclamation)
}

// The five words, which are the same story in any edition.
pub fn story_of(headline: Headline) -> Headline {
  Headline { ..headline, marks: [none, none, none] }
}

// The plain readings come first, and then the same nine as sensations.
fn reading(story: Headline, place: Int) -> Headline {
  pauses: [Mark?; 3] = [none, :comma, :semicolon]
  end: Mark? = if place < 9 { none } else { :exclamation }
  Headline { ..story, marks: [pauses[place % 3], pauses[place / 3 % 3], end] }
}

// Two tabs may each have pasted in a reading before hearing of the other's. The first one counts.
pub fn Page.new(story: Headline, clippings: [Clipping]) -> Page {
  claim result.places.size == 18
  claim every place in result.places {
    place.wanted.has_words_of(story) and is_a_reading(place.wanted)
  }

  // A place shows the first clipping of its own reading, and is only empty if there's none.
  claim every place in result.places {
    if place.clipping is some(shown) { clippings.has(shown) and shown.headline == place.wanted }
  }

  claim every place in result.places {
    every made in clippings {
      if made.headline == place.wanted {
        place.clipping is some(shown) and shown.pasted_at <= made.pasted_at
      }
    }
  }

  // No clipping of this story is left without a place.
  claim every made in clippings {
    if made.headline.has_words_of(story) {
      any place in result.places { place.wanted == made.headline }
    }
  }

  Page {
    places: List.filled_by(reading_count, place => {
      wanted = reading(story, place)
      made = clippings.filter(clipping => clipping.headline == wanted)
      Place { wanted, clipping: made.min_by(clipping => clipping.pasted_at) }
    }),
  }
}

pub fn Page.filled(self) -> Int { @places.count(place => place.clipping is not none) }

pub fn Page.is_full(self) -> Bool { @filled() == reading_count }

pub fn Page.tally(self) -> Text { "{@filled()} of {reading_count}" }

// The stories that have pages, from the one that was last added to.
pub fn stories_in(clippings: [Clipping]) -> List<Headline> {
  claim every clipping in clippings { result.has(story_of(clipping.headline)) }

  var stories = List<Headline>(), seen = Set<Headline>()
  in_order = clippings.sorted_by(clipping => clipping.pasted_at)
  for clipping in reverse in_order {
    invariant every known in seen { stories.has(known) }

    story = story_of(clipping.headline)
    if seen.has(story) { continue }
    seen.add(story)
    stories.push(story)
  }

  stories
}

// The kinds of mark that one headline has in a gap where the other hasn't.
pub fn missing_marks(wanted: Headline, made: Headline) -> List<Mark> {
  Mark.all.filter(
    mark => [0, 1, 2].any(gap => wanted.marks[gap] == mark and made.marks[gap] != mark)
  )
}

// The time for a new clipping, which comes after all the rest even if the clock has been put back.
pub fn time_to_paste(clippings: [Clipping], now: Moment) -> Moment {
  latest = clippings.map(clipping => clipping.pasted_at).max() else return now
  max(now, latest + 1ms)
}
