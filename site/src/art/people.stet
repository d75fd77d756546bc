// The people in the news. They're all one body, 100 units tall with a hat on, and they face right.
import ../rules/words { Person, Verb }
import ./figure { Figure, both_sides, moved, path, repeated }
import ./objects { crown }
import ./shapes { Paint, arc, block, disc, limb, oval, wedge }

pub fn portrait(person: Person, verb: Verb) -> Figure {
  coat = coat_of(person)
  limbs = if verb == :flees { running(coat) } else { reaching(coat) }
  limbs + body(coat) + regalia(person) + prop(verb)
}

pub fn man() -> Figure {
  standing(:slate) + body(:slate) + [
    wedge(:white, -6, 58, 6, 58, 0, 40),
    limb(:red, 0, 55, 1.5, 0, 42, 2.5),
    oval(:brown, 0, 82, 10, 8),
    block(:brown, -16, 76, 16, 80),
  ]
}

pub fn king() -> Figure {
  [wedge(:purple, -29, 2, 29, 2, 0, 70)]
    + standing(:purple)
    + body(:purple)
    + [
      block(:white, -3, 4, 3, 50), wedge(:brown, -10, 65, 10, 65, 0, 46),
      limb(:gold, 24, 16, 1.6, 27, 66, 1.6), disc(:yellow, 27, 69, 5),
    ]
    + moved(crown(), 0.85, 0, 78)
}

pub fn fireman() -> Figure {
  hose = path(:red, 2.6, 2.6, [(-26, 3), (12, 6), (20, 26), (26, 50)])
    + [limb(:water, 28, 54, 2, 44, 82, 7)]
  hose
    + reaching(:navy)
    + body(:navy)
    + repeated([block(:yellow, -13, 30, 13, 35)], 2, 0, 13)
    + [oval(:red, 0, 83, 12, 10), oval(:red, -3, 77, 19, 3.4, 8), disc(:yellow, 4, 85, 3.6)]
}

table coat_of(person: Person) -> Paint {
  :mayor  => :red
  :queen  => :blue
  :bishop => :purple
  :chef   => :white
  :judge  => :ink
  :pirate => :forest
}

fn body(coat: Paint) -> Figure {
  [limb(coat, 0, 48, 11, 0, 35, 14), disc(:skin, 0, 69, 11.5), arc(:red, 2, 68, 5, 1, 220, 320)]
    + repeated([disc(:ink, -2, 71, 1.9)], 2, 8)
}

fn legs() -> Figure {
  both_sides([limb(:navy, 6, 26, 5, 7, 5, 3.6), oval(:ink, 9, 3, 7, 3)])
}

fn arm(coat: Paint, x: F32, y: F32) -> Figure {
  [limb(coat, 0, 52, 5, x, y, 3.6), disc(:skin, x, y, 3.8)]
}

fn standing(coat: Paint) -> Figure { legs() + both_sides(arm(coat, 22, 32)) }

fn reaching(coat: Paint) -> Figure { legs() + arm(coat, -19, 33) + arm(coat, 24, 48) }

fn running(coat: Paint) -> Figure {
  path(:navy, 5, 3.6, [(-3, 28), (-16, 20), (-16, 4), (-21, 3)])
    + path(:navy, 5, 3.6, [(4, 27), (12, 14), (25, 20), (27, 15)])
    + both_sides(arm(coat, 23, 70))
    + repeated([limb(:ink, 19, 33, 0.6, 29, 33, 0.1)], 3, 0, 8)
}

fn regalia(person: Person) -> Figure {
  match person {
    :mayor => [
      arc(:yellow, 0, 54, 10, 2.2, 185, 355), disc(:yellow, 0, 41, 5), block(:ink, -16, 77, 16, 81),
      block(:ink, -10, 80, 10, 99),
    ]
    :queen => [
      wedge(:blue, -24, 2, 24, 2, 0, 52), wedge(:white, -8, 2, 8, 2, 0, 36),
      limb(:yellow, -9, 54, 2, 10, 36, 2),
    ]
      + both_sides([disc(:silver, 12, 73, 5)])
      + moved(crown(), 0.8, 0, 79)
    :bishop => [wedge(:purple, -21, 3, 21, 3, 0, 58), limb(:white, 0, 86, 9.5, 0, 102, 1)]
      + repeated([block(:gold, -2, 28, 2, 47), block(:gold, -7, 37, 7, 41)], 2, 0, 50)
    :chef => [
      block(:white, -9, 78, 9, 92), wedge(:red, -9, 59, 9, 59, 0, 48),
      limb(:ink, -4, 65, 1.6, 9, 65, 1.6),
    ]
      + repeated([disc(:white, -9, 94, 7)], 3, 9)
      + repeated([disc(:ink, 0, 30, 2)], 2, 0, 10)
    :judge => [
      wedge(:ink, -21, 5, 21, 5, 0, 58), wedge(:white, -5, 42, 5, 42, 0, 58),
      oval(:silver, 0, 81, 12, 6),
    ] + both_sides(repeated([disc(:silver, 15, 54, 5)], 4, -0.8, 7.5))
    :pirate => repeated([block(:white, -11, 30, 11, 34)], 3, 0, 9) + [
      wedge(:ink, -23, 78, 23, 78, 0, 97), disc(:white, 0, 85, 3.8), disc(:ink, 6, 71, 4),
      wedge(:brown, -9, 63, 11, 63, 2, 50),
    ]
  }
}

// What the person holds out.
fn prop(verb: Verb) -> Figure {
  match verb {
    :buys => [block(:green, 17, 51, 35, 62), disc(:white, 26, 56.5, 3)]
    :wins => [
      wedge(:gold, 19, 50, 31, 50, 25, 60), limb(:yellow, 25, 60, 2, 25, 69, 8),
      block(:gold, 15, 71, 35, 77),
    ]
    :loves => [
      limb(:green, 23, 44, 1.5, 26, 60, 3), disc(:pink, 21, 63, 5), disc(:yellow, 31, 62, 5),
      disc(:red, 27, 69, 5),
    ]
    :serenades => [
      limb(:brown, 0, 35, 2.4, 32, 55, 2.4), disc(:gold, -4, 32, 12), disc(:gold, 8, 40, 8.5),
      disc(:ink, 3, 37, 3.6),
    ]
    :walks | :flees => []
  }
}
