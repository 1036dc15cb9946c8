import random
import ./helpers { crown, is_close, singlet }
import ./random_lenses
import ./samples
import ./slow_optics

// The figures here come from right triangles such as 10, 24, 26, whose sag is 2.
test "an edge is the centre less what each face takes off" {
  expect is_close(edge_thickness(singlet(26, 0), 0), 4.0)
  expect is_close(edge_thickness(singlet(26, -12.5), 0), -1.0)
  expect is_close(edge_thickness(singlet(-26, 12.5), 0), 13.0)
  expect is_close(edge_thickness(singlet(12.5, 26), 0), 3.0)
}

test "a narrow hollow face ends in a flat ring, but a narrow bulging one runs to the rim" {
  var lens = singlet(0, 10)
  lens[1].diameter = 12
  expect is_close(edge_thickness(lens, 0), 8.0)
  lens[1].radius = -26
  expect is_close(edge_thickness(lens, 0), 4.0)
  lens[1].radius = -9
  expect is_too_steep(lens, 1)
}

test "a narrow cemented face runs to the rim of the element that it bulges from" {
  // The cement is drawn 12 mm across, between elements of 20 mm and 48 mm.
  var lens: List<Surface> = [
    Surface { radius: 0, thickness: 5, glass: crown, diameter: 20 },
    Surface { radius: -26, thickness: 20, glass: crown, diameter: 12 },
    Surface { radius: 0, thickness: 0, diameter: 48 },
  ]
  expect is_close(edges(lens)[0], 3.0) and is_close(edges(lens)[1], 22.0)
  lens[1].radius = 26
  expect is_close(edges(lens)[0], 7.0) and is_close(edges(lens)[1], 4.0)
  lens[1].radius = 23
  expect is_too_steep(lens, 1)
}

test "any lens has the model's edges and air spaces" (seed: u32) {
  var rng = random.new(seed)
  lens = random_lenses.any_lens(edit rng)
  modelled = slow_optics.elements(lens)
  expect elements(lens) == modelled.map(element => element.at)
  for element in modelled {
    expect is_too_steep(lens, element.at) == element.front.is_too_steep()
    expect is_too_steep(lens, element.at + 1) == element.back.is_too_steep()
  }

  if slow_optics.is_too_steep(lens) { return }
  for number, element in modelled {
    expect is_close(edges(lens)[number], element.edge())
    if number + 1 < modelled.size and lens[element.at + 1].glass is none {
      expect is_close(
        clearance(lens, element.at + 1, element.at + 2),
        slow_optics.gap(element, modelled[number + 1]),
      )
    }
  }
}

test "a hemisphere is the steepest surface" {
  expect not is_too_steep(singlet(8, 0, diameter: 16), 0)
  expect is_too_steep(singlet(7.999, 0, diameter: 16), 0)
}

test "two elements can collide inside their rims" {
  // The hollow face's lip stands 2 mm proud at a height of 6, where the bulge has fallen back 1 mm.
  lens: List<Surface> = [
    Surface { radius: 0, thickness: 3, glass: crown, diameter: 20 },
    Surface { radius: 10, thickness: 0.5, diameter: 12 },
    Surface { radius: 18.5, thickness: 8, glass: crown, diameter: 20 },
    Surface { radius: 0, thickness: 0, diameter: 20 },
  ]
  expect is_close(clearance(lens, 1, 2), -0.5)
}

test "the double Gauss has six elements, with these edges" {
  lens = samples.double_gauss.surfaces
  expect elements(lens) == [0, 2, 3, 5, 6, 8]
  expect elements(lens).map(at => edge_thickness(lens, at).to_fixed(3))
    == ["3.539", "4.816", "9.586", "7.611", "5.580", "2.143"]
}
