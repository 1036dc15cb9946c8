// Which plates a lens needs, and which of those the shop has to make.
import ./design { PlateRadius, Surface }
import ./rack { Plate }
import ./shape

// One plate, and the positions of the surfaces that it tests.
pub data Need { radius: PlateRadius, surfaces: List<Int> }

spec fn is_tested_by(surfaces: [Surface], at: Int, radius: PlateRadius) -> Bool {
  0 <= at < surfaces.size and (surfaces[at].radius == radius or surfaces[at].radius == -radius)
}

spec fn has_no_repeats(needs: [Need]) -> Bool {
  every a in 0..needs.size {
    every b in 0..a { needs[a].radius != needs[b].radius }
  }
}

// Every plate that the lens needs, in the order that the light meets them.
pub fn needs(surfaces: [Surface]) -> List<Need> {
  claim has_no_repeats(result)
  claim every radius: PlateRadius {
    (any need in result { need.radius == radius })
      == any at in 0..surfaces.size { is_tested_by(surfaces, at, radius) }
  }

  var found = List<Need>()
  for surface in surfaces {
    radius = surface.plate_radius() else continue
    if found.any(need => need.radius == radius) { continue }
    found.push(Need { radius, surfaces: tested_by(surfaces, radius) })
  }

  found
}

pub fn tested_by(surfaces: [Surface], radius: PlateRadius) -> List<Int> {
  claim every at: Int { result.has(at) == is_tested_by(surfaces, at, radius) }

  var found = List<Int>()
  for at, surface in surfaces {
    if surface.plate_radius() == radius { found.push(at) }
  }

  found
}

pub fn to_make(surfaces: [Surface], plates: [Plate]) -> List<Need> {
  // Surfaces that share a radius count as one plate, whichever way they curve.
  claim has_no_repeats(result)

  // A plate is made if, and only if, a surface needs it and the shop hasn't got it.
  claim every radius: PlateRadius {
    (any need in result { need.radius == radius })
      == ((any at in 0..surfaces.size { is_tested_by(surfaces, at, radius) })
        and every plate in plates { plate.radius != radius })
  }

  // Each plate lists just the surfaces that it tests.
  claim every need in result {
    every at: Int {
      need.surfaces.has(at) == is_tested_by(surfaces, at, need.radius)
    }
  }

  needs(surfaces).filter(need => not rack.stocks(plates, need.radius))
}

pub fn in_stock(surfaces: [Surface], plates: [Plate]) -> List<Need> {
  claim has_no_repeats(result)
  claim every radius: PlateRadius {
    (any need in result { need.radius == radius })
      == ((any at in 0..surfaces.size { is_tested_by(surfaces, at, radius) })
        and any plate in plates { plate.radius == radius })
  }

  claim every need in result {
    every at: Int {
      need.surfaces.has(at) == is_tested_by(surfaces, at, need.radius)
    }
  }

  needs(surfaces).filter(need => rack.stocks(plates, need.radius))
}

// A plate has to cover the whole of each curve that it tests. It's ordered in whole millimetres,
// unless that would be wider than its sphere.
pub fn Need.diameter(self, lens: [Surface]) -> F64 {
  reach = @surfaces.map(at => shape.reach(lens, at)).max() else panic("a plate tests some surface")
  whole = (2.0 * reach).ceil()
  if whole <= 2.0 * F64(@radius) { whole } else { 2.0 * reach }
}
