// The morning's papers, as a seed prints them.
import random { Rng }
import shading { Rgb, Vec2, direction, srgb, vec2 }
import ../rules/headline { Headline, tiger_shark_tank }
import ../rules/words { Holder, Pair, Person, Verb }
import ./columns { SmallPrint }
import ./copy_desk
import ./layout { Layout, Placement, page_size }

pub type Seed = Int where 1 <= it <= 999_999

// There are few enough of these that a new edition's seed has at most four digits.
pub const roll_count = 9998
pub type Roll = Int where 0 <= it < roll_count

pub const sheet_count = 6
pub const page_three = 1

// One page that lies face up. Two of them are the inside of one open paper.
pub data Sheet { title: Text, layout: Layout, placement: Placement, stock: Rgb, print: SmallPrint }

// `news` has the first headline for each sheet, and then those that are printed later.
pub data Edition { seed: Seed, sheets: List<Sheet>, news: List<Headline> }

const front_centers: [Vec2; _] = [vec2(136, -77), vec2(-137, 80), vec2(-3, 81), vec2(131, 82)]
pub const newsprint = srgb(0xf3ecdc)
const front_stocks: [Rgb; _] = [srgb(0xf7dcc8), srgb(0xeeeee6), srgb(0xf3e8c6), srgb(0xf5f0e4)]

pub fn Edition.new(seed: Seed) -> Edition {
  claim result.is_unpunctuated()

  var rng = random.new(seed)
  titles = copy_desk.mastheads(edit rng, 1 + front_centers.size)
  stocks = rng.sample(front_stocks, front_centers.size)
  left = toss(edit rng, vec2(-122, -79), 0.025)
  right = Placement { ..left, origin: left.to_table(vec2(page_size.x, 0)) }

  var sheets = List<Sheet>()
  sheets.push(print_sheet(edit rng, titles[0], :page_two, left, newsprint))
  sheets.push(print_sheet(edit rng, titles[0], :page_three, right, newsprint))
  for k, center in front_centers {
    placement = toss(edit rng, center, 0.07)
    sheets.push(print_sheet(edit rng, titles[k + 1], :front, placement, stocks[k]))
  }

  Edition { seed, sheets, news: gather_news(edit rng, seed) }
}

pub fn parse_seed(text: Text?) -> Seed? { Seed.of(try (try text).to_int()) }

// The seed for a new edition, from a random number.
pub fn another_seed(current: Seed, roll: Roll) -> Seed {
  claim result != current

  if 2 + roll == current { 1 } else { 2 + roll }
}

fn print_sheet(
  edit rng: Rng,
  title: Str,
  layout: Layout,
  placement: Placement,
  stock: Rgb,
) -> Sheet {
  Sheet { title, layout, placement, stock, print: SmallPrint(edit rng, layout) }
}

// Drops a page on the table, a little askew.
fn toss(edit rng: Rng, center: Vec2, most_angle: F32) -> Placement {
  across = direction(F32(rng.float() * 2 - 1) * most_angle)
  Placement { origin: center - (page_size / 2).rotate(across), across }
}

// Deals the words from shuffled packs, so that neighboring stories have little in common.
fn gather_news(edit rng: Rng, seed: Seed) -> List<Headline> {
  pairs = rng.sample(Pair.all, Pair.all.size)
  holders = rng.sample(Holder.all, Holder.all.size)
  var news = List<Headline>()
  while news.size < 72 {
    people = rng.sample(Person.all, Person.all.size)
    for k, verb in rng.sample(Verb.all, people.size) {
      (pair, holder) = (pairs[news.size % pairs.size], holders[news.size % holders.size])
      news.push(Headline { person: people[k], verb, pair, holder })
    }
  }

  if seed == 1 { news[page_three] = tiger_shark_tank }
  news
}

// News is printed with no marks, since those would have no parents.
pub spec fn Edition.is_unpunctuated(self) -> Bool {
  every headline in @news {
    every mark in headline.marks { mark is none }
  }
}

// Where the first comma is on the table.
pub fn Edition.misprint(self) -> Vec2 {
  sheet = @sheets[page_three]
  sheet.placement.to_table(sheet.print.misprint else panic("page three has the misprint"))
}

pub fn Edition.nearest_sheet(self, point: Vec2) -> Size {
  var nearest: Size = 0
  for index, sheet in @sheets {
    if (sheet.center() - point).length() < (@sheets[nearest].center() - point).length() {
      nearest = index
    }
  }

  nearest
}

pub fn Sheet.center(self) -> Vec2 { @placement.to_table(page_size / 2) }

pub fn Sheet.photo(self) -> Placement {
  Placement { ..@placement, origin: @placement.to_table(@layout.photo_corner()) }
}

pub fn Sheet.name(self) -> Text {
  match @layout {
    :front => @title
    :page_two => "page two"
    :page_three => "page three"
  }
}
