// MAYOR BUYS TIGER SHARK TANK, with these marks after its nouns.
pub fn mayors_headline(first: Mark?, second: Mark?, last: Mark? = none) -> Headline {
  Headline { ..tiger_shark_tank, marks: [first, second, last] }
}

pub const judges_story = Headline {
  person: :judge,
  verb: :serenades,
  pair: :sea_horse,
  holder: :tank,
}

// JUDGE SERENADES SEA HORSE TANK, in the same way.
pub fn judges_headline(first: Mark?, second: Mark?, last: Mark? = none) -> Headline {
  Headline { ..judges_story, marks: [first, second, last] }
}

test "each comma changes what the mayor owns" {
  expect mayors_headline(none, none).scene().caption() == "The mayor now owns a tiger shark tank."
  expect mayors_headline(:comma, none).scene().caption()
    == "The mayor now owns a tiger and a shark tank."
  expect mayors_headline(none, :comma).scene().caption()
    == "The mayor now owns a tiger shark and a tank."
  expect mayors_headline(:comma, :comma).scene().caption()
    == "The mayor now owns a tiger and a shark and a tank."
}

test "a semicolon starts other news, and an exclamation mark makes a sensation" {
  headline = mayors_headline(:semicolon, :comma, :exclamation)
  expect headline.text() == "MAYOR BUYS TIGER; SHARK, TANK!"
  expect headline.scene().caption()
    == "The mayor now owns a tiger. Elsewhere: a shark and a tank. The town is agog."
}

test "each pair is made of the two nouns in its name" {
  for pair in Pair.all { expect pair.name == "{pair.first.name}_{pair.second.name}" }
}

fn caption_for(person: Person, verb: Verb) -> Text {
  Headline { person, verb, pair: :cat_fish, holder: :hat }.scene().caption()
}

// These are all the people, and all the verbs.
test caption_for {
  :mayor, :buys       => "The mayor now owns a cat fish hat."
  :queen, :wins       => "The queen has won a cat fish hat."
  :bishop, :walks     => "The bishop is out walking a cat fish hat."
  :chef, :flees       => "The chef is running from a cat fish hat."
  :judge, :loves      => "The judge has fallen for a cat fish hat."
  :pirate, :serenades => "The pirate is playing to a cat fish hat."
}

// A caption without its articles, which are tested in words.stet.
fn bare(caption: Str) -> Text {
  caption.replace(" a ", " ").replace(" an ", " ").replace(" the ", " ").replace(" some ", " ")
}

test "every headline and its caption have the same words, parted in the same places" {
  pauses: [(Mark?, Str, Str); 3] = [
    (none, "", ""), (:comma, ",", " and"), (:semicolon, ";", ". Elsewhere:"),
  ]
  (mark_1, symbol_1, link_1) = pauses[each(0..3)]
  (mark_2, symbol_2, link_2) = pauses[each(0..3)]
  for pair in Pair.all {
    for holder in Holder.all {
      headline = Headline {
        person: :chef,
        verb: :wins,
        pair,
        holder,
        marks: [mark_1, mark_2, none],
      }

      (first, second, last) = (pair.first.name, pair.second.name, holder.name)
      expect headline.text().lower_ascii()
        == "chef wins {first}{symbol_1} {second}{symbol_2} {last}"
      expect bare(headline.scene().caption())
        == "The chef has won {first}{link_1} {second}{link_2} {last}."
    }
  }
}
