// Which plates a lens needs, and which of those the shop has to make.
import ./curve { Curve, curves_of, has_no_repeats, is_tested_by }
import ./design { PlateRadius, Surface }
import ./rack { Plate }
import ./shape

// The curves that need a new plate.
pub fn to_make(surfaces: [Surface], plates: [Plate]) -> List<Curve> {
  // Surfaces that share a radius count as one plate, whichever way they curve.
  claim has_no_repeats(result)

  // A plate is made if, and only if, a surface needs it and the shop hasn't got it.
  claim every radius: PlateRadius {
    (any curve in result { curve.radius == radius })
      == ((any at in 0..surfaces.size { is_tested_by(surfaces, at, radius) })
        and every plate in plates { plate.radius != radius })
  }

  // Each plate lists just the surfaces that it tests.
  claim every curve in result {
    every at: Int {
      curve.surfaces.has(at) == is_tested_by(surfaces, at, curve.radius)
    }
  }

  curves_of(surfaces).filter(curve => not rack.stocks(plates, curve.radius))
}

// The curves whose plates are on the rack.
pub fn in_stock(surfaces: [Surface], plates: [Plate]) -> List<Curve> {
  claim has_no_repeats(result)
  claim every radius: PlateRadius {
    (any curve in result { curve.radius == radius })
      == ((any at in 0..surfaces.size { is_tested_by(surfaces, at, radius) })
        and any plate in plates { plate.radius == radius })
  }

  claim every curve in result {
    every at: Int {
      curve.surfaces.has(at) == is_tested_by(surfaces, at, curve.radius)
    }
  }

  curves_of(surfaces).filter(curve => rack.stocks(plates, curve.radius))
}

// A plate has to cover the whole of each surface that it tests. It's ordered in whole millimetres,
// unless that would be wider than its sphere.
pub fn plate_diameter(curve: Curve, lens: [Surface]) -> F64 {
  reach =
    curve.surfaces.map(at => shape.reach(lens, at)).max() else panic("a plate tests some surface")
  whole = (2.0 * reach).ceil()
  if whole <= 2.0 * F64(curve.radius) { whole } else { 2.0 * reach }
}
