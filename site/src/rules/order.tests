import random
import ./helpers { singlet }
import ./random_lenses
import ./samples
import ./slow_optics

test "surfaces that share a radius need one plate, whichever way they curve" {
  expect to_make(singlet(50, -50) + singlet(50, 80), [])
    == [Curve { radius: 50, surfaces: [0, 1, 2] }, Curve { radius: 80, surfaces: [3] }]
  expect to_make(samples.symmetric.surfaces, []).size == 3
}

test "radii a micrometre apart need two plates" {
  expect to_make(singlet(50, -50.001), []).size == 2
}

test "neither a flat nor a radius that's in stock needs a new plate" {
  lens = singlet(50, 0) + singlet(-80, 0)
  plates = [Plate { name: "A", radius: 80 }, Plate { name: "B", radius: 50.001 }]
  expect to_make(lens, plates) == [Curve { radius: 50, surfaces: [0] }]
  expect in_stock(lens, plates) == [Curve { radius: 80, surfaces: [2] }]
}

test "a plate covers a bulging face out to its rim, and a hollow one to its flat ring" {
  var lens = singlet(50, 80, diameter: 30)
  lens[each(0, 1)].diameter = 12
  diameters = to_make(lens, []).map(curve => plate_diameter(curve, lens))
  expect diameters == [30.0, F64(lens[1].diameter)]
}

test "each plate on the order can be made, and covers its curves with under 1 mm to spare" (
  seed: u32,
) {
  var rng = random.new(seed)
  var lens = random_lenses.any_lens(edit rng)
  for edit surface in lens {
    surface.diameter = random_lenses.length(edit rng, 1.0, 20.0)

    // Some curves are nearly hemispheres.
    half = F64(surface.diameter) / 2.0
    if rng.chance(0.2) {
      surface.radius = random_lenses.length(edit rng, half, 1.1 * half)
    }
  }

  if slow_optics.is_too_steep(lens) { return }
  var widths = List.filled(lens.size, 0.0)
  for element in slow_optics.elements(lens) {
    (widths[element.at], widths[element.at + 1]) = (2.0 * element.front.end, 2.0 * element.back.end)
  }

  for curve in to_make(lens, []) {
    widest = curve.surfaces.map(at => widths[at]).max() else panic("the plate tests no surface")
    expect widest <= plate_diameter(curve, lens) < widest + 1.0
    expect plate_diameter(curve, lens) <= 2.0 * F64(curve.radius)
  }
}
