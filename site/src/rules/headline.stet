// A headline, and the scene that it describes as it's punctuated.
import json { Json }
import ./words { Holder, Noun, Pair, Person, Thing, Verb }

pub table Mark | symbol: Str | title: Str {
  comma        | ","         | "Comma"
  semicolon    | ";"         | "Semicolon"
  exclamation  | "!"         | "Exclamation mark"
}

// There's a gap after each of a headline's three nouns.
pub const gap_count = 3
pub type Gap = Int where 0 <= it < gap_count

// An exclamation mark goes at the end, and the other marks go between nouns.
pub fn Mark.fits(self, gap: Gap) -> Bool {
  claim result
    == if gap < gap_count - 1 { self is :comma | :semicolon } else { self is :exclamation }

  (self == :exclamation) == (gap == 2)
}

pub data Headline {
  person: Person,
  verb: Verb,
  pair: Pair,
  holder: Holder,
  marks: [Mark?; 3] = [none, none, none],
}

pub Headline is Json

pub spec fn Headline.has_words_of(self, other: Headline) -> Bool {
  Headline { ..self, marks: other.marks } == other
}

pub const tiger_shark_tank = Headline {
  person: :mayor,
  verb: :buys,
  pair: :tiger_shark,
  holder: :tank,
}

// One of the things in a scene. A semicolon begins a separate piece of news, which gets a panel of
// its own, and the person has only to do with what's in the first panel.
pub data Sitter { thing: Thing, starts_panel: Bool = false }

pub data Scene { person: Person, verb: Verb, sitters: List<Sitter>, is_sensational: Bool }

pub fn Headline.scene(self) -> Scene {
  claim result.person == @person and result.verb == @verb
  claim result.is_sensational == (@marks[2] is not none)

  // Someone who saw only the scene could write out the nouns, and each mark between them.
  claim read_aloud(result.sitters) == as_printed(self)

  // The person is never left alone in the first panel.
  claim 1 <= result.sitters.size <= 3 and not result.sitters[0].starts_panel

  sitters: List<Sitter> = match (@marks[0], @marks[1]) {
    (none, none) => [Sitter { thing: :held_pair(@pair, @holder) }]
    (some(mark), none) => [
      Sitter { thing: :noun(@pair.first) },
      following(mark, :held_noun(@pair.second, @holder)),
    ]
    (none, some(mark)) => [Sitter { thing: :pair(@pair) }, following(mark, :holder(@holder))]
    (some(first), some(second)) => [
      Sitter { thing: :noun(@pair.first) },
      following(first, :noun(@pair.second)),
      following(second, :holder(@holder)),
    ]
  }

  Scene { person: @person, verb: @verb, sitters, is_sensational: @marks[2] is not none }
}

fn following(mark: Mark, thing: Thing) -> Sitter {
  Sitter { thing, starts_panel: mark == :semicolon }
}

// The line above the nouns, such as "MAYOR BUYS".
pub fn Headline.opening(self) -> Text { "{@person.name} {@verb.name}".upper_ascii() }

pub fn Headline.nouns(self) -> [Text; 3] {
  [@pair.first.name.upper_ascii(), @pair.second.name.upper_ascii(), @holder.name.upper_ascii()]
}

pub fn Headline.text(self) -> Text {
  var text = @opening()
  for gap, noun in @nouns() { text.add(" {noun}{@marks[gap]?.symbol else ""}") }
  text
}

// A caption has no commas, since every comma on the table has to descend from the misprint.
pub fn Scene.caption(self) -> Text {
  var text = "The {@person.name} {@verb.outcome}"
  for index, sitter in @sitters {
    link = if sitter.starts_panel { ". Elsewhere:" } else if index > 0 { " and" } else { "" }
    text.add("{link} {sitter.thing.phrase()}")
  }

  text + (if @is_sensational { ". The town is agog." } else { "." })
}

// ## What it means for a scene to match a headline

type Token = noun(Noun) | holder(Holder) | pause(is_semicolon: Bool)

spec fn as_printed(headline: Headline) -> [Token] {
  [Token.noun(headline.pair.first)]
    + pause_for(headline.marks[0])
    + [Token.noun(headline.pair.second)]
    + pause_for(headline.marks[1])
    + [Token.holder(headline.holder)]
}

spec fn pause_for(mark: Mark?) -> [Token] {
  if mark is none { [] } else { [Token.pause(mark == some(Mark.semicolon))] }
}

// Names the sitters from left to right, with a pause between each and the next.
spec fn read_aloud(sitters: [Sitter]) -> [Token] {
  if sitters.size == 0 { return [] }
  if sitters.size == 1 { return words_for(sitters[0].thing) }
  words_for(sitters[0].thing) + [Token.pause(sitters[1].starts_panel)] + read_aloud(sitters[1..])
}

spec fn words_for(thing: Thing) -> [Token] {
  match thing {
    :noun(noun) => [Token.noun(noun)]
    :pair(pair) => [Token.noun(pair.first), Token.noun(pair.second)]
    :holder(holder) => [Token.holder(holder)]
    :held_noun(noun, holder) => [Token.noun(noun), Token.holder(holder)]
    :held_pair(pair, holder) => [
      Token.noun(pair.first),
      Token.noun(pair.second),
      Token.holder(holder),
    ]
  }
}
