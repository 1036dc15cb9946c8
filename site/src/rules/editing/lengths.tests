test "a radius is refused just when it would round to zero and isn't zero" {
  expect read_radius(each("0.0004", "-0,00049", "1e-30")) is none
  expect read_radius(each("0", "-0.0000", "0e5", "Plano")) == 0
  expect read_radius("0.0005") == 0.001
}
