// The words that the news is made of. Each noun can be drawn alone, and also joined to the noun
// that follows it in a headline.

pub type Person = mayor | queen | bishop | chef | judge | pirate

// `outcome` is how a caption puts it.
pub table Verb | outcome: Str {
  buys         | "now owns"
  wins         | "has won"
  walks        | "is out walking"
  flees        | "is running from"
  loves        | "has fallen for"
  serenades    | "is playing to"
}

pub type Noun =
  | apple
  | bow
  | butter
  | cat
  | crab
  | dragon
  | fire
  | fish
  | flower
  | fly
  | horse
  | king
  | lion
  | man
  | penguin
  | pine
  | rain
  | sea
  | shark
  | shoe
  | snow
  | spider
  | star
  | sun
  | sword
  | tiger

// Two nouns that mean something else when nothing comes between them.
pub table Pair | first: Noun | second: Noun {
  tiger_shark  | :tiger      | :shark
  cat_fish     | :cat        | :fish
  sword_fish   | :sword      | :fish
  star_fish    | :star       | :fish
  sea_horse    | :sea        | :horse
  sea_lion     | :sea        | :lion
  dragon_fly   | :dragon     | :fly
  butter_fly   | :butter     | :fly
  fire_fly     | :fire       | :fly
  fire_man     | :fire       | :man
  king_crab    | :king       | :crab
  king_penguin | :king       | :penguin
  spider_crab  | :spider     | :crab
  sun_flower   | :sun        | :flower
  rain_bow     | :rain       | :bow
  snow_man     | :snow       | :man
  pine_apple   | :pine       | :apple
  horse_shoe   | :horse      | :shoe
}

// A noun that holds whatever is named just before it, as in SHARK TANK.
pub type Holder = tank | house | boat | cake | hat | balloon | truck | tree

// Whatever a run of nouns with no mark among them means.
pub type Thing =
  | noun(Noun)
  | pair(Pair)
  | holder(Holder)
  | held_noun(Noun, Holder)
  | held_pair(Pair, Holder)

// The thing's name with its article, such as "an apple tree".
pub fn Thing.phrase(self) -> Text {
  name = match self {
    :noun(:butter) => return "some butter"
    :noun(noun) if noun is :rain | :sea | :snow | :sun => return "the {noun.name}"
    :noun(noun) => "{noun.name}"
    :pair(pair) => "{pair.first.name} {pair.second.name}"
    :holder(holder) => "{holder.name}"
    :held_noun(noun, holder) => "{noun.name} {holder.name}"
    :held_pair(pair, holder) => "{pair.first.name} {pair.second.name} {holder.name}"
  }

  if name.starts_with("a") { "an {name}" } else { "a {name}" }
}

expect Thing.held_noun(:apple, :tree).phrase() == "an apple tree"
expect Thing.noun(:sea).phrase() == "the sea"
expect Thing.pair(:sea_lion).phrase() == "a sea lion"
