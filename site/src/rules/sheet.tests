import random
import ./helpers { is_close }
import ./random_lenses
import ./slow_optics

test "each element's line has the model's edge, even if that's negative" (seed: u32) {
  var rng = random.new(seed)
  lens = random_lenses.any_lens(edit rng)
  if slow_optics.is_too_steep(lens) { return }

  (found, modelled) = (lines(lens, []), slow_optics.elements(lens))
  expect found.count(line => not line.edge.is_empty()) == modelled.size
  for element in modelled {
    edge = found[element.at].edge.to_float() else panic("the edge isn't a number")
    expect is_close(edge, element.edge(), tolerance: 0.0006)
  }
}
