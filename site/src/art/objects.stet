// Plants, weather and other things that keep still for a photographer.
import ./figure { Figure, both_sides, moved, repeated, spokes }
import ./shapes { Paint, arc, block, disc, limb, oval, toward, wedge }

pub fn apple() -> Figure {
  [limb(:brown, 0, 60, 2.5, -4, 84, 3), oval(:green, 15, 79, 15, 7, 28)]
    + both_sides([oval(:red, 13, 34, 27, 34, -14)])
    + [oval(:white, -22, 47, 4, 9, -22)]
}

pub fn pine() -> Figure {
  [
    block(:brown, -6, 0, 6, 20),
    wedge(:forest, -36, 15, 36, 15, 0, 60),
    wedge(:green, -29, 40, 29, 40, 0, 80),
    wedge(:forest, -20, 66, 20, 66, 0, 102),
  ]
}

pub fn pineapple() -> Figure {
  leaves = both_sides([limb(:green, 2, 60, 6, 27, 76, 1), limb(:forest, 2, 62, 6, 17, 94, 1)])
    + [limb(:green, 0, 62, 7, 0, 104, 1)]
  eyes = repeated(repeated([disc(:brown, -7, 11, 3)], 2, 14), 3, 0, 21)
    + repeated(repeated([disc(:brown, -15, 21.5, 3)], 3, 15), 2, 0, 21)
  leaves + [oval(:gold, 0, 32, 25, 32)] + eyes
}

pub fn flower() -> Figure {
  stalk() + moved(spokes(:red, 5, 17, 4, 11) + [disc(:yellow, 0, 0, 8)], 1, 0, 72)
}

pub fn sunflower() -> Figure {
  stalk() + moved(
    spokes(:yellow, 14, 33, 11, 2.5) + [disc(:brown, 0, 0, 17), disc(:ink, 0, 0, 8)],
    1,
    0,
    78,
  )
}

fn stalk() -> Figure {
  [limb(:green, 0, 2, 3, 0, 66, 2.5)] + both_sides([oval(:green, 15, 23, 17, 6.5, 38)])
}

pub fn sun() -> Figure {
  spokes(:orange, 12, 50, 15, 1)
    + [disc(:yellow, 0, 0, 29), arc(:ink, 0, 0, 16, 2, 210, 330)]
    + both_sides([disc(:ink, 10, 8, 3.6)])
}

pub fn star() -> Figure {
  List.filled_by(5, k => {
    (tip, side) = (toward(90 + 72 * F32(k)) * 50, toward(72 * F32(k)) * 18)
    wedge(:yellow, tip.x, tip.y, side.x, side.y, -side.x, -side.y)
  }) + spokes(:gold, 5, 36, 3, 0.5)
}

fn cloud(paint: Paint) -> Figure {
  [limb(paint, -30, 0, 13, 30, 0, 13), disc(paint, -12, 13, 19), disc(paint, 15, 10, 15)]
}

pub fn rain() -> Figure {
  repeated(repeated([limb(:blue, -24, 45, 1, -28, 34, 4)], 4, 19), 2, -9, -26)
    + moved(cloud(:slate), 1, 0, 68)
}

pub fn rainbow() -> Figure {
  bands: [Paint; _] = [:red, :orange, :yellow, :green, :blue]
  List.filled_by(bands.size, k => arc(bands[k], 0, 10, 48 - 6.5 * F32(k), 3.6, 0, 180))
    + both_sides(moved(cloud(:white), 0.5, 35, 2))
}

pub fn snowflake() -> Figure {
  barbs = List.filled_by(12, k => {
    angle = 90 + 60 * F32(k / 2)
    root = toward(angle) * 26
    tip = root + toward(angle + F32(k % 2) * 100 - 50) * 15
    limb(:water, root.x, root.y, 3, tip.x, tip.y, 2.2)
  })

  spokes(:water, 6, 47, 3.6, 2.6) + barbs + [disc(:white, 0, 0, 8)]
}

pub fn snowman() -> Figure {
  both_sides([limb(:brown, 14, 48, 2, 38, 64, 1.4)])
    + [
      disc(:white, 0, 21, 23),
      disc(:white, 0, 48, 17),
      disc(:white, 0, 73, 14),
      limb(:red, -12, 60, 3.4, 12, 60, 3.4),
      limb(:red, 10, 59, 3, 15, 44, 3.4),
      block(:ink, -17, 83, 17, 87),
      block(:ink, -10, 85, 10, 102),
      wedge(:orange, 0, 74, 0, 67, -22, 69),
    ]
    + both_sides([disc(:ink, 5, 77, 2.3)])
    + repeated([disc(:ink, 0, 22, 2.8)], 3, 0, 13)
}

pub fn sea() -> Figure {
  wave = [arc(:blue, -24, 30, 14, 6.5, 60, 220), arc(:white, -24, 30, 17, 3.4, 20, 110)]
  repeated(wave, 3, 33, 3)
    + [block(:blue, -44, 0, 54, 27), block(:navy, -44, -8, 54, 4)]
    + repeated([arc(:white, -28, 21, 9, 1.6, 200, 340)], 4, 22)
}

pub fn fire() -> Figure {
  flames = [
    limb(:red, -14, 32, 18, -29, 72, 1),
    limb(:red, 14, 32, 18, 29, 78, 1),
    limb(:red, 0, 38, 25, -3, 100, 1),
    limb(:orange, 0, 33, 20, 4, 76, 1),
    limb(:yellow, 0, 26, 12, -2, 55, 1),
  ]

  flames + both_sides([limb(:brown, -32, 5, 6, 28, 16, 5)])
}

pub fn butter() -> Figure {
  [
    oval(:blue, 0, 10, 50, 13),
    oval(:white, 0, 12, 42, 9),
    block(:gold, -30, 10, 32, 38),
    block(:yellow, -30, 10, 20, 34),
    wedge(:yellow, -44, 10, -33, 10, -32, 32),
    limb(:silver, 0, 37, 5, 16, 57, 3.4),
    limb(:brown, 17, 58, 3.4, 30, 75, 4),
  ]
}

pub fn sword() -> Figure {
  [
    limb(:silver, -12, 28, 7, 24, 86, 5),
    wedge(:silver, 19.5, 89, 28.5, 84, 33, 101),
    limb(:slate, -12, 28, 1.2, 23, 84, 0.8),
    limb(:brown, -14, 25, 3.6, -24, 9, 3.6),
    limb(:gold, -29, 36, 4, 3, 16, 4),
    disc(:gold, -26, 6, 6),
  ]
}

pub fn bow() -> Figure {
  both_sides([
    wedge(:red, 0, 50, 16, 0, 34, 10),
    wedge(:red, 0, 50, 40, 76, 40, 30),
    oval(:red, 40, 53, 9, 23),
    wedge(:pink, 10, 51, 36, 62, 36, 44),
  ]) + [disc(:ink, 0, 50, 11), disc(:red, 0, 50, 9)]
}

pub fn shoe() -> Figure {
  [
    block(:red, 10, 12, 44, 56),
    limb(:red, -35, 19, 12, 20, 27, 19),
    wedge(:red, -22, 28, 12, 56, 14, 24),
    oval(:ink, 27, 56, 16, 4),
    oval(:white, -37, 18, 11, 10),
    limb(:white, -45, 7, 4.5, 42, 7, 4.5),
  ] + repeated([limb(:white, -14, 36, 2, -7, 28, 2)], 3, 9, 7)
}

pub fn horseshoe() -> Figure {
  nails = [disc(:ink, 32, 54, 3), disc(:ink, 33, 31, 3), disc(:ink, 17, 11, 3)]
  [arc(:slate, 0, 42, 35, 10.5, 130, 410), arc(:silver, 0, 42, 35, 6, 130, 410)]
    + both_sides([block(:slate, 13, 68, 39, 80)] + nails)
}

// Its base is centered on the origin.
pub fn crown() -> Figure {
  both_sides([wedge(:yellow, 0, 0, 14, 0, 19, 21)])
    + [wedge(:yellow, -9, 2, 9, 2, 0, 25), block(:gold, -14, -1, 14, 6), disc(:red, 0, 4, 3.2)]
}
