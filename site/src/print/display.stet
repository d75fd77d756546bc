// The large type on a page: its masthead, its headline and the caption that goes with that.
import shading { Vec2, vec2 }
import ../rules/headline { Gap, Headline, Mark, Scene }
import ./edition { Seed, Sheet }
import ./layout { Layout, margin, measure, page_size }
import ./typesetting { Letter, Style }

const middle = page_size.x / 2
const masthead = Style { face: :gothic, size: 8.2, squeeze: 0.92 }
const folio = Style { face: :gothic, size: 2.9 }
const dateline = Style { face: :text, size: 1.4, squeeze: 1.1 }
const opening = Style { face: :bold, size: 5.2, squeeze: 0.95 }
const caption = Style { face: :text, size: 1.9 }

// The room that's left after each noun, for a mark to settle in.
const gap_width: F32 = 5.2

pub fn nameplate(sheet: Sheet, seed: Seed) -> List<Letter> {
  match sheet.layout {
    :front => masthead.fitted(sheet.title, measure).set_centered(sheet.title, vec2(middle, 15.6))
      + dateline.set_centered("ALL THE NEWS WITHOUT A PAUSE", vec2(middle, 21.7))
      + corners("EDITION No. {seed}", "PRICE ONE PENNY", 21.7)
    :page_two =>
      folio.set_centered(sheet.title, vec2(middle, 9.8)) + corners("PAGE 2", "No. {seed}", 9.8)
    :page_three =>
      folio.set_centered(sheet.title, vec2(middle, 9.8)) + corners("HOME NEWS", "PAGE 3", 9.8)
  }
}

fn corners(left: Str, right: Str, baseline: F32) -> List<Letter> {
  dateline.set(left, vec2(margin, baseline))
    + dateline.set(right, vec2(margin + measure - dateline.width(right), baseline))
}

pub fn headline_letters(page: Layout, headline: Headline) -> List<Letter> {
  var letters = opening.set_centered(
    headline.opening(),
    vec2(middle, page.feature_top + layout.opening_baseline),
  )
  style = noun_style(headline)
  for gap, noun in headline.nouns() {
    letters.append(style.set(noun, noun_end(page, headline, gap) - vec2(style.width(noun), 0)))
  }

  letters
}

pub fn caption_letters(page: Layout, scene: Scene) -> List<Letter> {
  text = scene.caption()
  caption.fitted(text, measure)
    .set_centered(text, vec2(middle, page.feature_top + layout.caption_baseline))
}

// Where a mark's head rests when it has settled in this gap.
pub fn gap_place(page: Layout, headline: Headline, gap: Gap) -> Vec2 {
  noun_end(page, headline, gap) + vec2(1.6, -0.85)
}

// A pin goes in the bare paper to the left of a headline's first line.
pub fn pin_place(page: Layout) -> Vec2 { vec2(margin + 6, page.feature_top + 3.6) }

// Where a spare's head rests. The three share the bare paper to the right of that line, and an
// exclamation mark's head is at its foot.
pub fn spare_place(page: Layout, headline: Headline, mark: Mark) -> Vec2 {
  line_end = middle + opening.width(headline.opening()) / 2
  spacing = min((margin + measure - line_end) / 3, 8)
  vec2(
    margin + measure - 1.8 - spacing * F32(2 - Int(mark)),
    page.feature_top + (if mark == :exclamation { 6.7 } else { 4 }),
  )
}

fn noun_style(headline: Headline) -> Style {
  Style { face: :bold, size: 7.8, squeeze: 0.9 }.fitted(
    headline.nouns().join(""),
    measure - 3 * gap_width,
  )
}

fn noun_end(page: Layout, headline: Headline, gap: Gap) -> Vec2 {
  (style, nouns) = (noun_style(headline), headline.nouns())
  start = middle - (style.width(nouns.join("")) + 2.5 * gap_width) / 2
  x = start + style.width(nouns[..gap + 1].join("")) + F32(gap) * gap_width
  vec2(x, page.feature_top + layout.nouns_baseline)
}
