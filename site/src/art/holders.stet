// The nouns that end a headline. Each can be drawn with something in it or on it, or by itself.
import ./figure { Figure, both_sides, centered, outlined, path, repeated, stood }
import ./shapes { arc, block, disc, limb, oval, wedge }

// With nothing to hold, a tank is the other kind.
pub fn tank(contents: Figure) -> Figure {
  if contents.is_empty() { return outlined(army_tank()) }
  glass = [
    block(:white, -50, 5, 50, 68), block(:water, -50, 5, 50, 62), block(:tan, -50, 5, 50, 10),
  ]
  weeds = both_sides(path(:green, 2.4, 1, [(45, 10), (42, 20), (46, 29), (43, 39)]))
  bubbles = repeated([disc(:white, -43, 45, 2)], 3, 1.5, 6)
  frame = both_sides([
    block(:navy, 0, 0, 53, 6), block(:navy, 0, 66, 53, 71), block(:navy, 49, 0, 52, 70),
  ])
  glass + weeds + bubbles + centered(contents, 0, 36, 84, 52) + frame
}

fn army_tank() -> Figure {
  [
    limb(:forest, -8, 46, 4, -54, 54, 3),
    limb(:forest, -50, 53.4, 4.6, -55, 54, 4.6),
    block(:forest, 2, 54, 18, 62),
    oval(:olive, 8, 43, 25, 14),
    limb(:olive, -34, 27, 9, 38, 27, 9),
    limb(:ink, -36, 12, 12, 40, 12, 12),
    disc(:white, 10, 46, 4.5),
  ] + repeated([disc(:silver, -35, 12, 6.5)], 5, 18.5)
}

pub fn house(contents: Figure) -> Figure {
  shell = outlined([
    block(:brown, 22, 66, 33, 90), block(:tan, -44, 0, 44, 64), wedge(:red, -54, 62, 54, 62, 0, 92),
  ])
  if contents.is_empty() {
    window = [block(:ink, 15, 24, 37, 50)] + repeated([block(:water, 17, 26, 25, 48)], 2, 10)
    return shell + both_sides(window) + [block(:navy, -9, 0, 9, 42), disc(:white, 0, 74, 6)]
  }

  shell + outlined([block(:white, -38, 0, 38, 58)]) + stood(contents, 0, 1, 76, 56)
}

pub fn boat(contents: Figure) -> Figure {
  rigging: Figure = if contents.is_empty() {
    [
      wedge(:white, -5, 28, -5, 92, -44, 28), wedge(:yellow, 4, 28, 4, 96, 40, 28),
      limb(:brown, 0, 20, 2, 0, 98, 2),
    ]
  } else {
    [limb(:brown, 48, 20, 1.5, 48, 74, 1.5), wedge(:yellow, 49, 74, 49, 56, 66, 65)]
  }

  hull = both_sides([
    block(:red, 0, 3, 38, 22), wedge(:red, 38, 3, 38, 22, 56, 22), block(:white, 0, 19, 54, 23),
  ])
  outlined(rigging)
    + stood(contents, -3, 19, 88, 66)
    + outlined(hull)
    + repeated([disc(:white, -22, 12, 3.5)], 3, 22)
    + repeated([arc(:blue, -45, 9, 10, 3, 205, 335)], 6, 18)
}

pub fn cake(contents: Figure) -> Figure {
  tier = outlined([
    oval(:silver, 0, 3, 52, 5), block(:brown, -42, 4, 42, 30), block(:white, -42, 10, 42, 14),
  ])
    + [block(:pink, -42, 24, 42, 31)]
    + repeated([disc(:pink, -36, 24, 6)], 7, 12)
  candle = [block(:blue, -2, 31, 2, 46), limb(:orange, 0, 51, 3.4, 0, 58, 1)]
  if contents.is_empty() {
    return tier + stood(tier + repeated(figure.moved(candle, 1.3, -26, -9), 3, 26), 0, 30, 72, 60)
  }

  tier + both_sides(figure.moved(candle, 1, 39, 0)) + stood(contents, 0, 30, 72, 60)
}

pub fn hat(contents: Figure) -> Figure {
  top: F32 = if contents.is_empty() { 70 } else { 36 }
  [
    oval(:ink, 0, 7, 48, 8),
    block(:ink, -28, 8, 28, top),
    block(:slate, -21, 22, -16, top - 4),
    block(:red, -28, 12, 28, 22),
    oval(:navy, 0, top, 29, 5),
  ] + stood(contents, 0, top - 2, 92, 60)
}

pub fn balloon(contents: Figure) -> Figure {
  if contents.is_empty() {
    return path(:ink, 1.2, 1.2, [(0, 38), (-5, 25), (4, 13), (-2, 0)]) + outlined([
      wedge(:red, -5, 34, 5, 34, 0, 44), oval(:red, 0, 70, 26, 31),
      oval(:white, -11, 82, 4, 8, -30),
    ])
  }

  envelope = outlined([
    oval(:red, 0, 64, 48, 40), oval(:white, 0, 64, 39, 38), block(:brown, -11, 0, 11, 12),
  ])
  both_sides([limb(:ink, 9, 12, 1, 24, 32, 1)]) + envelope + centered(contents, 0, 64, 70, 60)
}

pub fn truck(contents: Figure) -> Figure {
  cargo = if contents.is_empty() {
    outlined([block(:yellow, -16, 22, 54, 64), block(:blue, -16, 38, 54, 46)])
  } else {
    stood(contents, 19, 23, 72, 58)
  }

  cab = [
    block(:red, -44, 12, -20, 50), limb(:red, -48, 21, 9, -30, 21, 9),
    block(:water, -41, 32, -26, 46), block(:red, -20, 12, 54, 23),
  ]
  cargo + outlined(cab) + both_sides([disc(:ink, 34, 10, 11), disc(:silver, 34, 10, 4.5)])
}

pub fn tree(contents: Figure) -> Figure {
  trunk = [limb(:brown, 0, 6, 8, 0, 40, 5)]
  leaves =
    both_sides([disc(:green, 33, 50, 25), disc(:green, 19, 73, 24)]) + [disc(:green, 0, 50, 25)]
  if contents.is_empty() {
    return outlined(leaves + trunk + both_sides([limb(:brown, 0, 32, 5, 22, 60, 2)]))
  }

  // The fruit hangs in a patch of blossom, so that even a green one shows.
  outlined(trunk + leaves)
    + both_sides([disc(:white, 15, 59, 26)])
    + centered(contents, 0, 59, 80, 58)
}
