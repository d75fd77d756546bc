// How to tell each figure from the others, and helpers for the tests that look for one in a
// picture. Someone has looked at each figure that's described here, and seen that it's what its
// word says.
import shading { Vec2, srgb, vec2 }
import ../rules/words { Holder, Noun, Pair, Person, Verb }
import ./figure { Figure }
import ./shapes { Paint, Shape }

// A part of a figure, its paint, and its x and y in the figure's own units.
pub type FieldMark = (Literal, Paint?, F32, F32)

pub table of_noun(noun: Noun) -> [FieldMark; 2] {
  :apple   => [("peel", :red, 0, 30), ("leaf", :green, 15, 79)]
  :bow     => [("knot", :red, 0, 50), ("loop", :pink, 28, 52)]
  :butter  => [("pat", :yellow, -5, 22), ("knife", :silver, 8, 47)]
  :cat     => [("bib", :white, -5, 36), ("tail", :slate, 43, 24)]
  :crab    => [("shell", :orange, 0, 17), ("claw", :orange, -34, 52)]
  :dragon  => [("body", :green, 6, 28), ("wing", :purple, 20, 68)]
  :fire    => [("flame", :red, -2, 85), ("log", :brown, -28, 6)]
  :fish    => [("scales", :orange, -10, 14), ("tail", :red, 44, 0)]
  :flower  => [("petal", :red, 0, 90), ("stalk", :green, 0, 6)]
  :fly     => [("eye", :red, 9, 69), ("wing", :water, 34, 20)]
  :horse   => [("saddle", :red, 8, 54), ("muzzle", :tan, -46, 67)]
  :king    => [("crown", :yellow, 0, 90), ("robe", :purple, -20, 8)]
  :lion    => [("coat", :gold, 15, 37), ("mane", :brown, -28, 76)]
  :man     => [("hat", :brown, 0, 84), ("tie", :red, 0, 46)]
  :penguin => [("flipper", :navy, -33, 31), ("no crown", none, 0, 104)]
  :pine    => [("top", :forest, 0, 85), ("trunk", :brown, 0, 6)]
  :rain    => [("cloud", :slate, 0, 70), ("drop", :blue, -28, 34)]
  :sea     => [("swell", :blue, -17, 8), ("deep", :navy, 0, -3)]
  :shark   => [("fin", :slate, 4, 22), ("belly", :white, -20, -10)]
  :shoe    => [("upper", :red, 25, 30), ("sole", :white, 0, 7)]
  :snow    => [("middle", :white, 0, 0), ("arm", :water, 0, -40)]
  :spider  => [("thread", :silver, 0, 90), ("spot", :red, 0, 52)]
  :star    => [("point", :yellow, 0, 42), ("middle", :gold, 0, 0)]
  :sun     => [("face", :yellow, 0, 0), ("ray", :orange, 0, -40)]
  :sword   => [("point", :silver, 28, 92), ("pommel", :gold, -26, 6)]
  :tiger   => [("coat", :orange, 10, 40), ("stripe", :ink, 15, 45)]
}

pub table of_pair(pair: Pair) -> [FieldMark; 2] {
  :tiger_shark  => [("fin", :orange, 4, 22), ("stripe", :ink, 3, 8)]
  :cat_fish     => [("ear", :slate, -39, 26), ("tail", :navy, 44, 0)]
  :sword_fish   => [("bill", :silver, -51, 5), ("back", :blue, 5, 5)]
  :star_fish    => [("face", :pink, 0, -2), ("ridge", :red, 0, 30)]
  :sea_horse    => [("snout", :gold, -28, 75), ("fin", :red, 26, 46)]
  :sea_lion     => [("flipper", :brown, 48, 10), ("ball", :red, -38, 88)]
  :dragon_fly   => [("wing", :water, 28, 74), ("body", :green, 0, 27)]
  :butter_fly   => [("upper wing", :orange, 18, 46), ("lower wing", :purple, 27, 8)]
  :fire_fly     => [("glow", :white, 20, 32), ("wing", :water, 2, 76)]
  :fire_man     => [("helmet", :red, -5, 86), ("jet", :water, 43, 80)]
  :king_crab    => [("claw", :red, -34, 52), ("crown", :yellow, 0, 72)]
  :king_penguin => [("flipper", :navy, -33, 31), ("crown", :yellow, 0, 104)]
  :spider_crab  => [("body", :orange, 0, 35), ("long leg", :red, -45, 44)]
  :sun_flower   => [("seeds", :brown, 12, 78), ("petal", :yellow, 0, 103)]
  :rain_bow     => [("outer band", :red, 0, 58), ("inner band", :blue, 0, 32)]
  :snow_man     => [("carrot", :orange, -8, 70), ("hat", :ink, 0, 95)]
  :pine_apple   => [("rind", :gold, 0, 32), ("leaves", :green, 0, 85)]
  :horse_shoe   => [("iron", :silver, 0, 7), ("heel", :slate, 26, 74)]
}

pub table of_empty(holder: Holder) -> [FieldMark; 2] {
  :tank    => [("turret", :olive, 20, 43), ("gun", :forest, -52, 54)]
  :house   => [("roof", :red, 20, 68), ("door", :navy, 0, 20)]
  :boat    => [("sail", :yellow, 15, 45), ("hull", :red, 11, 12)]
  :cake    => [("icing", :pink, 0, 26), ("sponge", :brown, 0, 7)]
  :hat     => [("shine", :slate, -18, 26), ("band", :red, 0, 17)]
  :balloon => [("rubber", :red, 0, 70), ("string", :ink, -5, 25)]
  :truck   => [("window", :water, -33, 39), ("wheel", :silver, 34, 10)]
  :tree    => [("leaves", :green, 48, 50), ("trunk", :brown, 0, 10)]
}

// A tank with something in it is an aquarium, and a balloon is one that flies.
pub table of_full(holder: Holder) -> [FieldMark; 2] {
  :tank    => [("water", :water, 47, 55), ("frame", :navy, 20, 68)]
  :house   => [("roof", :red, 20, 68), ("wall", :tan, 42, 30)]
  :boat    => [("flag", :yellow, 55, 65), ("hull", :red, 11, 12)]
  :cake    => [("icing", :pink, 0, 26), ("sponge", :brown, 0, 7)]
  :hat     => [("shine", :slate, -18, 26), ("band", :red, 0, 17)]
  :balloon => [("envelope", :red, 0, 103), ("basket", :brown, 0, 6)]
  :truck   => [("window", :water, -33, 39), ("wheel", :silver, 34, 10)]
  :tree    => [("leaves", :green, 48, 50), ("trunk", :brown, 0, 10)]
}

pub table of_person(person: Person) -> [FieldMark; 2] {
  :mayor  => [("top hat", :ink, 8, 97), ("coat", :red, -10, 45)]
  :queen  => [("crown", :yellow, 0, 90), ("gown", :blue, -15, 6)]
  :bishop => [("cross", :gold, 0, 89), ("cassock", :purple, 0, 10)]
  :chef   => [("toque", :white, -12, 95), ("scarf", :red, 0, 54)]
  :judge  => [("wig", :silver, 0, 84), ("gown", :ink, 0, 10)]
  :pirate => [("eye patch", :ink, 8, 73), ("beard", :brown, 2, 58)]
}

pub table of_pose(verb: Verb) -> [FieldMark; 2] {
  :buys      => [("banknote", :green, 33, 57), ("its oval", :white, 26, 56)]
  :wins      => [("cup", :yellow, 25, 66), ("its rim", :gold, 30, 74)]
  :walks     => [("hand", :skin, 25, 46), ("nothing in it", none, 27, 53)]
  :flees     => [("raised hand", :skin, 23, 70), ("raised foot", :navy, 25, 19)]
  :loves     => [("rose", :red, 27, 70), ("stems", :green, 24, 52)]
  :serenades => [("guitar", :gold, -6, 28), ("its neck", :brown, 30, 54)]
}

// Whether this is the paint that shows at a point. None stands for no paint at all.
pub fn shows(picture: [Shape], paint: Paint?, at: Vec2) -> Bool {
  picture.last_where(shape => shape.distance(at) < 0)?.color == paint.map(one => srgb(one.hex))
}

pub fn fits(drawn: [Shape], marks: [FieldMark]) -> Bool {
  marks.all(((_, paint, x, y)) => shows(drawn, paint, vec2(x, y)))
}

// Finds a copy of a figure, of any size, if most of it is in plain view.
pub fn spot(picture: [Shape], wanted: [Shape]) -> Figure? {
  for start in 0..picture.size - wanted.size + 1 {
    (found, above) = (picture[start..start + wanted.size], picture[start + wanted.size..])
    if is_copy(found, wanted) and is_in_view(found, above) { return found }
  }

  none
}

fn is_copy(found: [Shape], wanted: [Shape]) -> Bool {
  for k, shape in found {
    if shape.form != wanted[k].form or shape.color != wanted[k].color { return false }
  }

  model = figure.stood(wanted, 0, 0, 100, 100)
  for k, shape in figure.stood(found, 0, 0, 100, 100) {
    (a, b) = (shape.bounds(), model[k].bounds())
    if (a.low - b.low).length() + (a.high - b.high).length() > 0.1 { return false }
  }

  true
}

fn is_in_view(drawn: [Shape], above: [Shape]) -> Bool {
  extent = figure.bounds(drawn)
  painted = List
    .filled_by(256, k => extent.low + extent.size() * (vec2(F32(k % 16), F32(k / 16)) + 0.5) / 16)
    .filter(at => not shows(drawn, none, at))
  painted.count(at => shows(above, none, at)) * 3 > painted.size * 2
}
