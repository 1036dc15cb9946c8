// A lens as its designer drew it. Light travels from left to right.

// Lengths are exact thousandths of a millimetre, so "the same radius" needs no tolerance.
pub type Mm = Decimal(3)

// A radius is positive if its centre lies to the right of the surface. As in lens design programs,
// 0 stands for a flat.
pub type Radius = Mm where -100_000 <= it <= 100_000

// A test plate is made as a pair, convex and concave, so its radius has no sign.
pub type PlateRadius = Mm where 0 < it <= 100_000

pub type Length = Mm where 0 <= it <= 10_000
pub type Diameter = Mm where 0 < it <= 10_000

pub type FivePlaces = Decimal(5)
pub type TwoPlaces = Decimal(2)
pub type Index = FivePlaces where 1 < it <= 5
pub type Percent = TwoPlaces where 0 < it <= 50

pub type ThreePlaces = Decimal(3)
pub type Degrees = ThreePlaces where 0 < it <= 60
pub type ImageLimit = ThreePlaces where it > 0

pub const max_surfaces = 40

pub data Glass { name: Text, index: Index }

// `thickness` and `glass` describe what lies between this surface and the next. No glass is air.
pub data Surface { radius: Radius, thickness: Length, glass: Glass? = none, diameter: Diameter }

// `back_focus_tolerance` is in millimetres either way, and the blurs are in micrometres.
pub data Limits {
  focal_tolerance: Percent,
  min_edge: Length,
  max_edge: Length? = none,
  back_focus_tolerance: ImageLimit? = none,
  max_blur: ImageLimit? = none,
  max_field_blur: ImageLimit? = none,
}

// `beam` is the diameter of the light that enters from a distant point. The light that comes in at
// the `field_angle` crosses the axis at the `pupil`, which is measured from the first surface.
pub data Design {
  name: Text,
  surfaces: List<Surface>,
  beam: Diameter,
  field_angle: Degrees? = none,
  pupil: Mm = 0,
  limits: Limits,
} where 2 <= surfaces.size <= max_surfaces

pub fn radius_text(radius: Radius) -> Text {
  if radius == 0 { "flat" } else { "{radius}" }
}

pub fn Surface.is_flat(self) -> Bool { @radius == 0 }

// The radius of the plate that tests this surface. A flat needs none.
pub fn Surface.plate_radius(self) -> PlateRadius? {
  claim (result is none) == (@radius == 0)
  claim if result is some(plate) { plate == @radius or plate == -@radius }

  PlateRadius.of(if @radius < 0 { -@radius } else { @radius })
}

// This surface ground to match a plate. It still bulges the same way, and a flat stays flat.
pub fn Surface.ground_to(self, plate: PlateRadius) -> Surface {
  radius: Radius = if @radius > 0 { plate } else if @radius < 0 { -plate } else { 0 }
  Surface { ..self, radius }
}

pub fn Surface.curvature(self) -> F64 {
  if @is_flat() { 0.0 } else { 1.0 / F64(@radius) }
}

pub fn Surface.index_after(self) -> F64 {
  if @glass is some(glass) { F64(glass.index) } else { 1.0 }
}

pub fn Surface.semi_diameter(self) -> F64 { F64(@diameter) / 2.0 }
