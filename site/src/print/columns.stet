// Fills a page's columns with small print, and notes the places in it that commas care about.
import random { Rng }
import shading { Vec2, vec2 }
import ./copy_desk
import ./layout { Layout, column_count, column_left, column_width }
import ./typesetting { Letter, Style }

const body = Style { face: :text, size: 1.36, squeeze: 0.92 }
const crosshead = Style { face: :bold, size: 1.5, squeeze: 0.9 }
const line_height: F32 = 2.2
const widest_space: F32 = 2.4

// Page three's second column begins with this, and the misprint is in its third gap.
const correction = "There are no errors in this edition."

// `nooks` are the gaps between words, and `stops` are the full stops.
pub data SmallPrint {
  letters: List<Letter> = [],
  nooks: List<Vec2> = [],
  stops: List<Vec2> = [],
  misprint: Vec2? = none,
}

pub fn SmallPrint.new(edit rng: Rng, layout: Layout) -> SmallPrint {
  var print = SmallPrint {}
  for column, heading in copy_desk.headings(edit rng, column_count) {
    top = vec2(column_left(column), layout.text_top + line_height)
    if layout == :page_three and column == 1 {
      first_nook = print.nooks.size
      print.set_column(edit rng, "CORRECTIONS", correction, top, layout.text_bottom)
      print.misprint = print.nooks[first_nook + 2]
    } else {
      print.set_column(edit rng, heading, "", top, layout.text_bottom)
    }
  }

  print
}

fn SmallPrint.set_column(
  edit self,
  edit rng: Rng,
  heading: Str,
  opening: Str,
  top: Vec2,
  bottom: F32,
) {
  @letters.append(crosshead.set_centered(heading, top + vec2(column_width / 2, -0.3)))
  var words = words_of(opening), baseline = top.y + line_height
  while baseline < bottom {
    while words.size < 12 { words.append(words_of(copy_desk.sentence(edit rng))) }
    count = words_that_fit(words)
    @set_line(words[..count], vec2(top.x, baseline))
    words.remove_range(0, count)
    baseline += line_height
  }
}

fn words_of(text: Str) -> List<Text> { text.words().list().map(word => "{word}") }

fn words_that_fit(words: [Text]) -> Size {
  var count: Size = 2
  while count < words.size and body.width(words[..count + 1].join(" ")) <= column_width {
    count += 1
  }

  count
}

// Spreads the words across the column.
fn SmallPrint.set_line(edit self, words: [Text], start: Vec2) {
  space = min((column_width - body.width(words.join(""))) / F32(words.size - 1), widest_space)
  var pen = start
  for index, word in words {
    @letters.append(body.set(word, pen))
    pen.x += body.width(word)
    if word.ends_with(".") { @stops.push(pen - vec2(body.width(".") / 2, 0.06)) }
    if index < words.size - 1 { @nooks.push(pen + vec2(space / 2, -0.1)) }
    pen.x += space
  }
}
