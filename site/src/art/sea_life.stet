// Things that swim. Those in profile face left, toward the person in the picture.
import ./figure { Figure, both_sides, moved, path, repeated, spokes }
import ./shapes { Paint, arc, disc, limb, oval, wedge }

pub fn eye(x: F32, y: F32) -> Figure { [disc(:white, x, y, 4.2), disc(:ink, x - 0.6, y, 2.5)] }

pub fn shark(hide: Paint, markings: Figure = []) -> Figure {
  fins: Figure = [
    wedge(hide, -14, 10, 8, 36, 10, 8),
    wedge(hide, 32, 0, 54, 28, 46, 0),
    wedge(hide, 34, 3, 52, -17, 46, 3),
  ]
  body = [
    oval(hide, -8, 0, 38, 16),
    limb(hide, 10, 0, 12, 40, 2, 3),
    wedge(hide, -56, 4, -28, 13, -34, -8),
    oval(:white, -12, -9, 28, 6),
  ]
  jaws = [wedge(:ink, -45, -3, -24, -3, -38, -12), wedge(hide, -12, -6, 6, -28, 4, -6)]
  fins
    + body
    + markings
    + jaws
    + repeated([wedge(:white, -42, -3, -37, -3, -39, -8)], 2, 6)
    + eye(-35, 5)
}

pub fn tiger_shark() -> Figure {
  shark(:orange, repeated([limb(:ink, -20, 13, 3, -17, -2, 1)], 5, 11, -0.9))
}

pub fn fish(scales: Paint, fins: Paint) -> Figure {
  [
    wedge(fins, 18, 0, 50, 24, 50, -24),
    wedge(fins, -22, 18, 8, 36, 12, 12),
    oval(scales, -10, 0, 36, 24),
    arc(fins, -40, 0, 24, 1.8, -40, 40),
    wedge(fins, -8, -2, 10, 4, 8, -14),
    limb(:ink, -44, -6, 1.5, -36, -8, 1.5),
  ] + eye(-31, 7)
}

pub fn catfish() -> Figure {
  ears = [wedge(:slate, -44, 6, -43, 38, -26, 20), wedge(:slate, -28, 20, -17, 40, -10, 20)]
  whiskers = [
    limb(:ink, 5, 1, 1.4, 28, 9, 1), limb(:ink, 5, -1, 1.4, 29, -5, 1),
    limb(:ink, 4, -3, 1.4, 22, -22, 1),
  ]
  ears + fish(:slate, :navy) + moved(both_sides(whiskers), 1, -42, -3) + [disc(:pink, -43, -1, 4)]
}

pub fn swordfish() -> Figure {
  [
    wedge(:navy, -20, 8, -8, 38, 18, 6),
    wedge(:navy, 30, 0, 50, 24, 42, 0),
    wedge(:navy, 30, 0, 50, -22, 42, 0),
    limb(:silver, -30, 2, 3.4, -72, 8, 1),
    oval(:blue, 0, 0, 36, 14),
    oval(:white, -4, -8, 24, 5),
    wedge(:navy, -14, -4, 0, -24, -2, -4),
  ] + eye(-22, 3)
}

pub fn starfish() -> Figure {
  spokes(:pink, 5, 42, 17, 6)
    + spokes(:red, 5, 38, 1, 2)
    + [disc(:pink, 0, 0, 16), arc(:ink, 0, 0, 8, 1.5, 210, 330)]
    + both_sides(eye(7, 5))
}

pub fn seahorse() -> Figure {
  crest =
    repeated([wedge(:red, 4, 92, 24, 96, 12, 80)], 3, 2, -9) + [wedge(:red, 10, 46, 32, 58, 30, 32)]
  tail = [limb(:gold, 2, 40, 11, 10, 14, 5), arc(:gold, -2, 13, 12, 4.4, 130, 360)]
  body = [
    limb(:gold, 4, 82, 10, 8, 64, 8), oval(:gold, -1, 50, 17, 20),
    limb(:gold, -4, 84, 11, -30, 74, 4),
  ]
  crest + tail + body + repeated([limb(:brown, -15, 42, 1.5, -2, 43, 1)], 3, 0, 8) + eye(-5, 86)
}

pub fn sea_lion() -> Figure {
  path(:brown, 18, 5, [(-8, 24), (16, 14), (38, 8)])
    + [
      wedge(:brown, 34, 8, 54, 22, 54, 0),
      limb(:brown, -12, 28, 17, -16, 56, 10),
      limb(:brown, -16, 58, 10, -27, 68, 4.5),
      oval(:tan, -20, 32, 7, 15),
      limb(:ink, -6, 18, 4, -24, 2, 3),
      disc(:red, -29, 85, 13),
      oval(:white, -29, 85, 4.5, 12.5, -25),
    ]
    + eye(-16, 61)
}

pub fn crab(shell: Paint) -> Figure {
  legs = repeated(path(shell, 3, 2, [(16, 26), (40, 26), (48, 12)]), 3, -6, -6)
  claw = path(shell, 4, 4, [(18, 34), (36, 42), (36, 50)]) + [arc(shell, 34, 61, 9, 5, 145, 410)]
  both_sides(legs + claw + [limb(shell, 8, 38, 2.5, 9, 50, 2.5)] + eye(9, 51))
    + [oval(shell, 0, 27, 27, 17), arc(:ink, 0, 33, 10, 1.6, 220, 320)]
}

pub fn spider_crab() -> Figure {
  legs = repeated(path(:red, 2.4, 1.4, [(10, 50), (36, 70), (54, 18)]), 3, -9, -9)
  claw = path(:red, 2.4, 2.4, [(6, 52), (18, 80)]) + [arc(:red, 19, 88, 6, 3.4, 130, 400)]
  both_sides(legs + claw) + [oval(:orange, 0, 42, 16, 16)] + both_sides(eye(6, 47))
}

pub fn penguin() -> Figure {
  both_sides([oval(:orange, 12, 3, 11, 4), limb(:navy, 20, 56, 7, 35, 28, 3)])
    + [
      oval(:navy, 0, 38, 26, 35),
      disc(:navy, 0, 76, 17),
      oval(:white, 0, 34, 18, 28),
      oval(:yellow, 0, 57, 10, 5),
      wedge(:orange, -7, 74, 7, 74, 0, 63),
    ]
    + both_sides(eye(7, 80))
}
