// Newton's rings, which an optician sees when she lays a plate on a surface that doesn't match it.
import ./design { PlateRadius, Surface }
import ./fitting { Substitution }
import ./shape

// The green line of a mercury lamp, in millimetres.
const wavelength = 0.0005461

// Light crosses the gap twice, so there's a ring for each half wavelength of it.
pub fn count(surface: Surface, plate: PlateRadius) -> F64 {
  height = surface.semi_diameter()
  gap = shape.sag(surface.curvature(), height)
    - shape.sag(surface.ground_to(plate).curvature(), height)
  gap.abs() / (wavelength / 2.0)
}

// The count on whichever of a substitution's surfaces matches its plate least well.
pub fn worst_count(lens: [Surface], substitution: Substitution) -> F64 {
  surfaces = substitution.surfaces.filter_map(at => lens.get(at))
  surfaces.map(surface => count(surface, substitution.radius)).max() else 0.0
}

pub data Ring { radius: F64, width: F64, brightness: F64 = 1.0 }

// Rings past this many are too fine to see, and blend into one of half their brightness.
const max_rings = 12

// The bright rings in a disc of radius 1 that has `fringes` across it. The glasses touch in the
// middle, which is dark, and the gap grows with the square of the radius.
pub fn bright_rings(fringes: F64) -> List<Ring> {
  var rings = List<Ring>()
  for ring in 0..(fringes - 0.25).ceil().to_int_clamped(0, max_rings + 1) {
    inner = ((F64(ring) + 0.25) / fringes).sqrt()
    outer = if ring < max_rings { ((F64(ring) + 0.75) / fringes).sqrt() } else { 1.0 }
    brightness = if ring < max_rings { 1.0 } else { 0.5 }
    rings.push(Ring { radius: (inner + outer) / 2.0, width: outer - inner, brightness })
  }

  rings
}

test "a gap of one millimetre is 3,662 rings, on either kind of surface" {
  // At a height of 10, radii of 26 and 50.5 have sags of 2 and 1.
  surface = Surface { radius: each(design.Radius(26), -26), thickness: 1, diameter: 20 }
  expect count(surface, 50.5).round() == 3662.0
  expect count(surface, 26) == 0.0
}

test "a perfect match has no rings, and a poor one fades to a haze" {
  expect bright_rings(0.0) == []
  expect bright_rings(1.0).map(ring => ring.radius.to_fixed(3)) == ["0.683"]
  expect bright_rings(49.0)[12..] == [Ring { radius: 0.75, width: 0.5, brightness: 0.5 }]
}
