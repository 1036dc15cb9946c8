// A curve is the surfaces that share a radius, whichever way they bulge. One plate tests them all.
import ./design { PlateRadius, Surface }

// `surfaces` are their positions in the lens.
pub data Curve { radius: PlateRadius, surfaces: List<Int> }

pub spec fn is_tested_by(surfaces: [Surface], at: Int, radius: PlateRadius) -> Bool {
  0 <= at < surfaces.size and (surfaces[at].radius == radius or surfaces[at].radius == -radius)
}

pub spec fn has_no_repeats(curves: [Curve]) -> Bool {
  every a in 0..curves.size {
    every b in 0..a { curves[a].radius != curves[b].radius }
  }
}

// Every curve of a lens, in the order that the light meets them. A flat is on none.
pub fn curves_of(lens: [Surface]) -> List<Curve> {
  claim has_no_repeats(result)
  claim every radius: PlateRadius {
    (any curve in result { curve.radius == radius })
      == any at in 0..lens.size { is_tested_by(lens, at, radius) }
  }

  claim every curve in result {
    every at: Int {
      curve.surfaces.has(at) == is_tested_by(lens, at, curve.radius)
    }
  }

  curves_among(lens, List.filled_by(lens.size, at => at))
}

// The curves of just the surfaces at these positions, in the order of each one's first.
pub fn curves_among(lens: [Surface], positions: [Int]) -> List<Curve> {
  var curves = List<Curve>()
  for at in positions {
    radius = lens[at].plate_radius() else continue
    if curves.find_where(curve => curve.radius == radius) is some(number) {
      curves[number].surfaces.push(at)
    } else {
      curves.push(Curve { radius, surfaces: [at] })
    }
  }

  curves
}
