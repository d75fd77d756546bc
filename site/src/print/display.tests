import ../rules/headline { Mark }
import ../rules/words { Holder, Pair, Person, Verb }
import ./alphabet

// Reads letters as a reader would: a line at a time, from left to right.
fn spelling(letters: [Letter]) -> Text {
  letters
    .sorted_by(letter => (letter.at.y, letter.at.x))
    .map(letter => "{alphabet.paths[letter.glyph].0}")
    .join("")
}

fn right_edge(letter: Letter) -> F32 {
  width = letter.face.advance(alphabet.paths[letter.glyph].0) - letter.face.spacing
  letter.at.x + width * letter.scale.x
}

fn is_inside_margins(letter: Letter) -> Bool {
  letter.at.x >= margin and right_edge(letter) <= page_size.x - margin
}

test "the type spells the headline and the caption, and keeps inside the margins" (
  page: Layout,
  headline: Headline,
) {
  (banner, small) = (headline_letters(page, headline), caption_letters(page, headline.scene()))
  expect spelling(banner)
    == Headline { ..headline, marks: [none, none, none] }.text().replace(" ", "")
  expect spelling(small) == headline.scene().caption().replace(" ", "")
  expect banner.all(is_inside_margins) and small.all(is_inside_margins)
}

test "in every headline, each gap is just after its own noun and before the next" {
  for pair in Pair.all {
    for holder in Holder.all {
      headline = Headline { person: :chef, verb: :wins, pair, holder }
      nouns = [pair.first.name, pair.second.name, holder.name]
      for gap in 0..3 {
        place = gap_place(:front, headline, gap)
        before = headline_letters(:front, headline)
          .filter(letter => (letter.at.y - place.y).abs() < 2 and letter.at.x < place.x)
        expect spelling(before).lower_ascii() == nouns[..=gap].join("")
        expect 1 < place.x - right_edge(before[before.size - 1]) < 4
      }
    }
  }
}

test "nothing can be printed with a mark in it, since that would have no parent" {
  for (character, _) in alphabet.paths { expect Mark.all.all(mark => mark.symbol != "{character}") }
}
