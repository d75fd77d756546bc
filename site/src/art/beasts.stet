// Things that walk, and things that fly.
import ./figure { Figure, both_sides, moved, path, repeated, spokes }
import ./sea_life { eye }
import ./shapes { Paint, arc, block, disc, limb, oval, wedge }

fn big_cat(fur: Paint) -> Figure {
  legs = [limb(fur, -16, 32, 8, -21, 5, 5.5), limb(fur, -8, 30, 7, -5, 5, 5)]
  repeated(legs, 2, 40)
    + path(fur, 3.6, 3.2, [(36, 42), (49, 50), (47, 68)])
    + [limb(fur, -14, 37, 16, 26, 37, 14)]
}

// The face is centered on the origin.
fn cat_face(fur: Paint) -> Figure {
  [oval(fur, 0, 0, 19, 17)]
    + both_sides([disc(:white, 5, -8, 6.5)] + eye(8, 3))
    + [wedge(:ink, -4.5, -3, 4.5, -3, 0, -9)]
}

pub fn tiger() -> Figure {
  stripes = repeated([limb(:ink, -5, 50, 3, -3, 29, 1)], 5, 10, -0.7)
    + repeated([block(:ink, 45, 54, 51, 58)], 2, -1, 10)
  head = both_sides([disc(:ink, 14, 15, 6.5)])
    + cat_face(:orange)
    + both_sides([limb(:ink, 18, -3, 2, 13, -4, 1)])
    + [limb(:ink, 0, 15, 2.6, 0, 8, 1)]
  big_cat(:orange) + [oval(:white, 6, 25, 13, 3)] + stripes + moved(head, 1.1, -30, 53)
}

pub fn lion() -> Figure {
  big_cat(:gold)
    + [disc(:brown, 47, 69, 6)]
    + moved(spokes(:brown, 11, 24, 16, 7) + cat_face(:gold), 0.95, -28, 53)
}

pub fn cat() -> Figure {
  ears_and_whiskers = [
    wedge(:slate, 3, 14, 18, 29, 19, 4), limb(:ink, 14, -5, 0.6, 30, -2, 0.4),
    limb(:ink, 14, -8, 0.6, 29, -12, 0.4),
  ]
  body = [
    arc(:slate, 24, 24, 19, 4.5, -90, 60), oval(:slate, 2, 28, 23, 28), oval(:white, -5, 36, 9, 15),
  ]
  body
    + repeated([oval(:white, -13, 4, 7, 5)], 2, 16)
    + moved(both_sides(ears_and_whiskers) + cat_face(:slate), 1.15, -5, 67)
}

pub fn horse() -> Figure {
  legs = path(:brown, 6, 3, [(-14, 42), (-29, 30), (-25, 16)])
    + path(:brown, 7, 3, [(28, 44), (35, 22), (35, 3)])
    + repeated([limb(:brown, -9, 40, 6, -9, 3, 3)], 2, 29)
  hair = path(:ink, 3, 5, [(34, 56), (46, 52), (49, 28)]) + [limb(:ink, -23, 86, 5, -4, 60, 5)]
  legs
    + hair
    + [
      limb(:brown, -10, 47, 14, 24, 48, 14),
      limb(:brown, -14, 52, 11, -27, 79, 7),
      limb(:brown, -29, 81, 8, -46, 67, 5.5),
      wedge(:brown, -31, 86, -25, 99, -22, 84),
      disc(:tan, -46, 67, 5),
      block(:red, -1, 46, 17, 62),
    ]
    + eye(-31, 81)
}

pub fn dragon() -> Figure {
  wing = [wedge(:purple, 0, 38, 10, 88, 26, 56), wedge(:purple, 10, 88, 48, 70, 4, 40)]
  tail =
    path(:green, 10, 2.5, [(18, 22), (42, 16), (52, 34)]) + [wedge(:red, 45, 34, 57, 48, 59, 30)]
  breath = [limb(:red, -42, 62, 2, -56, 44, 9), limb(:yellow, -44, 59, 1, -55, 45, 4.5)]
  wing
    + tail
    + breath
    + repeated([limb(:green, -4, 20, 7, -9, 4, 5)], 2, 26)
    + [
      oval(:green, 6, 28, 25, 17),
      limb(:green, -8, 34, 11, -16, 68, 7),
      wedge(:red, -22, 78, -6, 94, -11, 72),
      limb(:green, -19, 72, 10, -38, 67, 5.5),
      limb(:yellow, -18, 52, 2.5, -9, 24, 5),
    ]
    + eye(-22, 75)
}

pub fn spider() -> Figure {
  legs = path(:ink, 2, 1.2, [(8, 44), (28, 70), (42, 60)])
    + path(:ink, 2, 1.2, [(8, 40), (34, 52), (48, 36)])
    + path(:ink, 2, 1.2, [(8, 34), (32, 36), (42, 14)])
    + path(:ink, 2, 1.2, [(8, 28), (23, 21), (25, 0)])
  [limb(:silver, 0, 60, 0.6, 0, 98, 0.6)]
    + both_sides(legs)
    + [oval(:ink, 0, 50, 16, 19), disc(:ink, 0, 26, 12), oval(:red, 0, 52, 5, 9)]
    + both_sides(eye(5.5, 25))
}

pub fn fly() -> Figure {
  legs = [
    limb(:ink, 8, 56, 1.4, 32, 74, 1), limb(:ink, 8, 52, 1.4, 40, 54, 1),
    limb(:ink, 6, 30, 1.4, 20, 2, 1),
  ]
  both_sides(legs)
    + [oval(:navy, 0, 32, 14, 23)]
    + both_sides([oval(:water, 23, 33, 27, 11, -48)])
    + [disc(:ink, 0, 55, 13)]
    + both_sides([disc(:red, 9, 72, 9), disc(:white, 10, 75, 2.5)])
}

pub fn dragonfly() -> Figure {
  both_sides([oval(:water, 28, 74, 26, 7.5, 14), oval(:water, 26, 55, 24, 7.5, -14)])
    + [limb(:green, 0, 66, 7, 0, 2, 3)]
    + repeated([block(:navy, -4.5, 10, 4.5, 14)], 4, 0, 10)
    + both_sides([disc(:blue, 6, 81, 7)] + eye(6, 82))
}

pub fn butterfly() -> Figure {
  both_sides([
    oval(:purple, 20, 20, 21, 15, -50),
    oval(:orange, 27, 54, 29, 19, 42),
    disc(:ink, 32, 59, 9),
    disc(:white, 32, 59, 5),
    disc(:yellow, 22, 17, 6),
    limb(:ink, 1, 64, 1, 10, 86, 1.4),
  ]) + [limb(:ink, 0, 60, 5.5, 0, 16, 3)]
}

pub fn firefly() -> Figure {
  glow = moved(
    spokes(:yellow, 10, 34, 9, 1)
      + [disc(:orange, 0, 0, 19), disc(:yellow, 0, 0, 16), disc(:white, 0, 0, 8)],
    1,
    20,
    32,
  )
  glow
    + repeated([limb(:ink, -24, 46, 1.4, -32, 26, 1)], 3, 9, -4)
    + [
      oval(:water, 2, 76, 24, 9, 50),
      oval(:water, 12, 64, 25, 8, 18),
      limb(:navy, -20, 54, 11, 2, 42, 12),
      disc(:red, -35, 60, 11),
      limb(:ink, -38, 70, 1, -48, 88, 1.4),
    ]
    + eye(-38, 61)
}
