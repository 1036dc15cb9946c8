// Checks the offers against a model that shares no optics with the page: it multiplies ray-transfer
// matrices for the focal length, and uses Pythagoras for the edges.
import ./design { Design, Glass, Limits, Mm, PlateRadius, Radius, Surface }
import ./fitting { Fitting }
import ./offers
import ./order
import ./rack { Plate }

fn model_focal_length(lens: [Surface]) -> F64 {
  var a = 1.0, b = 0.0, c = 0.0, d = 1.0, before = 1.0
  for surface in lens {
    after = if surface.glass is some(glass) { F64(glass.index) } else { 1.0 }
    power = if surface.radius == 0 { 0.0 } else { (after - before) / F64(surface.radius) }
    (c, d) = (c - power * a, d - power * b)
    (a, b) = (a + c * F64(surface.thickness) / after, b + d * F64(surface.thickness) / after)
    before = after
  }

  -1.0 / c
}

fn model_sag(surface: Surface) -> F64 {
  radius = F64(surface.radius)
  if radius == 0.0 { 0.0 } else { radius - radius.sign() * (radius * radius - 100.0).sqrt() }
}

fn model_is_within(drawn: Design, lens: [Surface]) -> Bool {
  ratio = model_focal_length(lens) / model_focal_length(drawn.surfaces)
  edges = [0, 2].map(at => 4.0 - model_sag(lens[at]) + model_sag(lens[at + 1]))
  0.99 <= ratio <= 1.01 and edges.all(edge => 1.7 <= edge <= 5.3)
}

type Millimetres = Int where 30 <= it <= 90
data Face { size: Millimetres, is_reversed: Bool }

// Two elements that are 20 mm across, and too far apart to touch.
fn two_elements(faces: [Face]) -> Design {
  surfaces = List.filled_by(4, at => {
    is_positive = (at % 2 == 0) != faces[at].is_reversed
    radius: Radius = Mm(faces[at].size) * if is_positive { 1 } else { -1 }
    glass = if at % 2 == 0 { some(Glass { name: "Flint", index: 1.7 }) } else { none }
    Surface { radius, thickness: if at == 1 { 9 } else { 4 }, glass, diameter: 20 }
  })

  Design {
    name: "Pair",
    surfaces,
    beam: 10,
    limits: Limits { focal_tolerance: 1, min_edge: 1.7, max_edge: 5.3 },
  }
}

test "an offer is acceptable just when the model says so, all through a session" (
  faces: [Face; 4],
  choices: [u8; 4],
) {
  drawn = two_elements(faces)
  plates = List.filled_by(24, step => Plate { name: "P", radius: Mm.units(27_130 + 2_710 * step) })
  var current = Fitting(drawn), held = Map<Int, PlateRadius>()
  for choice in choices {
    ranked = offers.ranked(current, plates)
    for offer in ranked {
      expect offer.is_acceptable() == model_is_within(drawn, offer.outcome.revised)
    }

    acceptable = ranked.filter(offer => offer.is_acceptable())
    if acceptable.is_empty() { return }
    offer = acceptable[Int(choice) % acceptable.size]
    expect current.accept(offer.substitution)
    expect current == offer.outcome
    for at in offer.substitution.surfaces { held[at] = offer.substitution.radius }
    for at, radius in held { expect current.revised[at].radius.abs() == radius }

    radii = current.revised.map(surface => surface.radius.abs())
    new_radii = Set.of(radii.filter(radius => plates.all(plate => plate.radius != radius)))
    expect order.to_make(current.revised, plates).size == new_radii.size
  }
}
