import ../geometry
import ../life/holding { pin_radius }
import ../life/lodging { headline_radius }
import ../life/outline { Outline }
import ../rules/words { Holder, Pair, Person, Verb }
import ./alphabet

// Reads letters as a reader would: a line at a time, from left to right.
fn spelling(letters: [Letter]) -> Text {
  letters
    .sorted_by(letter => (letter.at.y, letter.at.x))
    .map(letter => "{alphabet.paths[letter.glyph].0}")
    .join("")
}

fn right_edge(letter: Letter) -> F32 {
  width = letter.face.advance(alphabet.paths[letter.glyph].0) - letter.face.spacing
  letter.at.x + width * letter.scale.x
}

fn is_inside_margins(letter: Letter) -> Bool {
  letter.at.x >= margin and right_edge(letter) <= page_size.x - margin
}

test "the type spells the headline and the caption, and keeps inside the margins" (
  page: Layout,
  headline: Headline,
) {
  (banner, small) = (headline_letters(page, headline), caption_letters(page, headline.scene()))
  expect spelling(banner)
    == Headline { ..headline, marks: [none, none, none] }.text().replace(" ", "")
  expect spelling(small) == headline.scene().caption().replace(" ", "")
  expect banner.all(is_inside_margins) and small.all(is_inside_margins)
}

test "in every headline, each gap is just after its own noun and before the next" {
  for pair in Pair.all {
    for holder in Holder.all {
      headline = Headline { person: :chef, verb: :wins, pair, holder }
      nouns = [pair.first.name, pair.second.name, holder.name]
      for gap in 0..3 {
        place = gap_place(:front, headline, gap)
        before = headline_letters(:front, headline)
          .filter(letter => (letter.at.y - place.y).abs() < 2 and letter.at.x < place.x)
        expect spelling(before).lower_ascii() == nouns[..=gap].join("")
        expect 1 < place.x - right_edge(before[before.size - 1]) < 4
      }
    }
  }
}

test "nothing can be printed with a mark in it, since that would have no parent" {
  for (character, _) in alphabet.paths { expect Mark.all.all(mark => mark.symbol != "{character}") }
}

// How far a point is from the nearest of these letters' boxes, which allow for their serifs.
pub fn distance_to(letters: [Letter], point: Vec2) -> F32 {
  var least: F32 = 1e9
  for letter in letters {
    low = letter.at - vec2(3, alphabet.cap_height + 1) * letter.scale
    high = vec2(right_edge(letter), letter.at.y) + vec2(3, 1) * letter.scale
    least = min(least, geometry.box_distance(point - low.mix(high, 0.5), (high - low) / 2))
  }

  least
}

// Points all over a mark that stands with its head here.
fn ink_of(mark: Mark, head: Vec2) -> List<Vec2> {
  List
    .filled_by(17 * 45, k => vec2(F32(k % 17 - 8), F32(k / 17 - 28)) / 4)
    .filter(at => Outline.swimming(mark, 0.14, 0, 0).distance(at) < 0.15)
    .map(at => head + at * headline_radius)
}

test "the pin and the spares are clear of a story's print, of its marks and of each other" {
  set_time_limit(120s)
  (page, person, verb) = (each(Layout.all), each(Person.all), each(Verb.all))

  // These nouns fill their line, so a mark in the last gap is right under the spares.
  headline = Headline { person, verb, pair: :king_penguin, holder: :balloon }
  letters = headline_letters(page, headline)
  photo_top = page.photo_corner().y
  expect distance_to(letters, pin_place(page)) > pin_radius
  expect pin_place(page).y + pin_radius < photo_top

  tallest = ink_of(:exclamation, gap_place(page, headline, 2)).map(at => at.y).min()
    else panic("it has no ink")
  var left_edge = middle
  for mark in Mark.all {
    ink = ink_of(mark, spare_place(page, headline, mark))
    expect ink.all(at => distance_to(letters, at) > 0 and left_edge < at.x < margin + measure)
    expect ink.all(at => page.feature_top - 1.1 < at.y < min(tallest, photo_top))
    left_edge = (ink.map(at => at.x).max() else panic("it has no ink")) + 2
  }
}
