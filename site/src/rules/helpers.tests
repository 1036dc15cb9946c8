import ./design { Design, Diameter, Glass, Length, Limits, PlateRadius, Radius, Surface }
import ./rack { Plate }

// An index of 1.5 keeps the sums easy to do by hand.
pub const crown = Glass { name: "Crown", index: 1.5 }

pub fn singlet(
  front: Radius,
  back: Radius,
  thickness: Length = 6,
  diameter: Diameter = 20,
) -> List<Surface> {
  [
    Surface { radius: front, thickness, glass: crown, diameter },
    Surface { radius: back, thickness: 0, diameter },
  ]
}

pub fn design_of(
  surfaces: List<Surface>,
  limits: Limits = Limits { focal_tolerance: 1, min_edge: 1 },
) -> Design {
  Design { name: "Test lens", surfaces, beam: 10, limits }
}

pub fn rack_of(radii: [PlateRadius]) -> List<Plate> {
  radii.map(radius => Plate { name: "P", radius })
}

pub fn is_close(found: F64, expected: F64, tolerance: F64 = 1e-6) -> Bool {
  (found - expected).abs() <= tolerance
}
