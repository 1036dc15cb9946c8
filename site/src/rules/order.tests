import ./helpers { singlet }
import ./samples

test "surfaces that share a radius need one plate, whichever way they curve" {
  expect to_make(singlet(50, -50) + singlet(50, 80), [])
    == [Need { radius: 50, surfaces: [0, 1, 2] }, Need { radius: 80, surfaces: [3] }]
  expect to_make(samples.symmetric.surfaces, []).size == 3
}

test "radii a micrometre apart need two plates" {
  expect to_make(singlet(50, -50.001), []).size == 2
}

test "neither a flat nor a radius that's in stock needs a new plate" {
  lens = singlet(50, 0) + singlet(-80, 0)
  plates = [Plate { name: "A", radius: 80 }, Plate { name: "B", radius: 50.001 }]
  expect to_make(lens, plates) == [Need { radius: 50, surfaces: [0] }]
  expect in_stock(lens, plates) == [Need { radius: 80, surfaces: [2] }]
}

test "a plate covers a bulging face out to its rim, and a hollow one to its flat ring" {
  var lens = singlet(50, 80, diameter: 30)
  lens[each(0, 1)].diameter = 12
  diameters = to_make(lens, []).map(need => need.diameter(lens))
  expect diameters == [30.0, F64(lens[1].diameter)]
}
