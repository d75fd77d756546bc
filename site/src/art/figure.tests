import ./shapes { arc, block, oval, wedge }

test "each form covers its own inside, and nothing beyond its bounds" {
  shape = each(
    oval(:red, 5, 5, 9, 3, 40),
    limb(:red, 0, 0, 1, 9, 9, 3),
    block(:red, 1, 2, 8, 7),
    wedge(:red, 0, 0, 9, 2, 5, 9),
    arc(:red, 5, -1, 6, 1, 20, 200),
  )
  expect shape.distance(vec2(5, 5)) < 0 and shape.mirrored().distance(vec2(-5, 5)) < 0

  extent = shape.bounds()
  for x in -20..20 {
    for y in -20..20 {
      at = vec2(F32(x), F32(y))
      if shape.distance(at) < -0.1 { expect at.max(extent.low).min(extent.high) == at }
    }
  }
}

test "a figure is stood on its spot, as large as its box allows" {
  figure = stood([block(:red, 10, 10, 50, 30)], 100, 5, 20, 20)
  expect bounds(figure) == Bounds { low: vec2(90, 5), high: vec2(110, 15) }
}
