test "a star has a point at the top, and a notch at the bottom" {
  expect star().any(shape => shape.distance(toward(90) * 40) < 0)
  expect star().all(shape => shape.distance(toward(270) * 40) > 0)
}
