// Plays generated sessions, and checks each offer against the model in slow_optics.tests.
import random
import ./design { Design, Glass, Limits, Mm, PlateRadius, Radius, Surface }
import ./fitting { Fitting, Substitution }
import ./helpers { is_close }
import ./offers
import ./order
import ./rack { Plate }
import ./random_lenses
import ./slow_optics

type Millimetres = Int where 30 <= it <= 90
data Face { size: Millimetres, is_reversed: Bool }

// Two elements that are 20 mm across, and too far apart to touch.
fn two_elements(faces: [Face]) -> Design {
  surfaces = List.filled_by(4, at => {
    is_positive = (at % 2 == 0) != faces[at].is_reversed
    radius: Radius = Mm(faces[at].size) * if is_positive { 1 } else { -1 }
    glass = if at % 2 == 0 { some(Glass { name: "Flint", index: 1.7 }) } else { none }
    Surface { radius, thickness: if at == 1 { 9 } else { 4 }, glass, diameter: 20 }
  })

  Design {
    name: "Pair",
    surfaces,
    beam: 10,
    limits: Limits { focal_tolerance: 1, min_edge: 1.7, max_edge: 5.3 },
  }
}

// The substitutions that README.md says are offered.
fn model_offers(
  lens: [Surface],
  accepted: Map<Int, PlateRadius>,
  plates: [Plate],
) -> Set<Substitution> {
  var curves = Map<PlateRadius, List<Int>>()
  for at, surface in lens {
    if surface.radius != 0 and not accepted.has(at) {
      curves.get_or_insert(surface.radius.abs(), []).push(at)
    }
  }

  available = Set.of(plates.map(plate => plate.radius) + accepted.values()).keys()
  unmatched = curves.keys().filter(radius => not available.has(radius))
  var found = Set<Substitution>()
  for radius, surfaces in curves {
    for plate in available {
      nearer = available.count(other => plate < other < radius or radius <= other < plate)
      if nearer < 3 { found.add(Substitution { surfaces, radius: plate }) }
    }

    next = unmatched.filter(other => other > radius).min() else continue
    if unmatched.has(radius) and (next - radius) * 100 <= radius * 6 {
      halfway = Mm.units(radius.units + (next - radius).units / 2)
      found.add(Substitution { surfaces: (surfaces + curves[next]).sorted(), radius: halfway })
    }
  }

  found
}

fn model_effect(lens: [Surface], substitution: Substitution) -> F64 {
  substitution.surfaces.sum(at => {
    growth = F64(lens[at].radius).abs() / F64(substitution.radius) - 1.0
    shares = List.filled_by(lens.size, other => if other == at { growth } else { 0.0 })
    (1.0 / slow_optics.power(lens, shares) - slow_optics.focal_length(lens)).abs()
  })
}

// Holds the radii, saves them and opens them again, and then releases the surfaces that `choice`
// has a bit for.
fn hold_and_release(edit current: Fitting, edit accepted: Map<Int, PlateRadius>, choice: u8) {
  shown = copy current.revised
  curves = shown.count(surface => surface.radius != 0)
  can_hold = accepted.size < curves and slow_optics.is_within(current.design, shown)
  expect current.hold(shown) == can_hold
  current = current.plan().open()
  expect current.revised == shown
  if not can_hold { return }

  for at, surface in shown {
    if (choice >> (at % 8)) & 1 == 1 {
      current.release(at)
      _ = accepted.swap_remove(at)
    } else if surface.radius != 0 {
      accepted[at] = surface.radius.abs()
    }
  }

  for at, _ in accepted { expect current.revised[at] == shown[at] }
}

// Each choice picks one of the acceptable offers, and some first hold the radii.
fn play(drawn: Design, plates: [Plate], choices: [u8]) {
  var current = Fitting(drawn), accepted = Map<Int, PlateRadius>()
  for choice in choices {
    if choice % 5 == 4 { hold_and_release(edit current, edit accepted, choice) }
    ranked = offers.ranked(current, plates)
    expect Set.of(ranked.map(offer => offer.substitution))
      == model_offers(current.revised, accepted, plates)
    for offer in ranked {
      effect = model_effect(current.revised, offer.substitution)
      if effect < 1e6 {
        expect is_close(F64(offer.effect), effect, tolerance: 0.0006)
      } else {
        expect offer.effect > 999_999
      }

      expect offer.is_acceptable() == slow_optics.is_within(drawn, offer.outcome.revised)
    }

    acceptable = ranked.filter(offer => offer.is_acceptable())
    if acceptable.is_empty() { return }
    offer = acceptable[Int(choice) % acceptable.size]
    expect current.accept(offer.substitution)
    expect current == offer.outcome
    for at in offer.substitution.surfaces { accepted[at] = offer.substitution.radius }
    for at, radius in accepted { expect current.revised[at].radius.abs() == radius }

    radii = current.revised.map(surface => surface.radius.abs()).filter(radius => radius != 0)
    new_radii = Set.of(radii.filter(radius => plates.all(plate => plate.radius != radius)))
    expect order.to_make(current.revised, plates).size == new_radii.size
    expect offer.count_to_make(plates) == new_radii.size
  }
}

test "an offer is acceptable just when the model says so, all through a session" (
  faces: [Face; 4],
  choices: [u8; 4],
) {
  plates = List.filled_by(24, step => Plate { name: "P", radius: Mm.units(27_130 + 2_710 * step) })
  play(two_elements(faces), plates, choices)
}

test "so it is with cemented elements, flats, shared radii and faces of different widths" (
  seed: u32,
  choices: [u8; 6],
) {
  var rng = random.new(seed)
  drawn = random_lenses.sound_design(edit rng)
  plates =
    List.filled_by(40, _ => Plate { name: "P", radius: random_lenses.length(edit rng, 9.0, 450.0) })
  play(drawn, plates, choices)
}

test "a curve that has a plate on the rack is never told to change" (seed: u32) {
  var rng = random.new(seed)
  var drawn = random_lenses.sound_design(edit rng)

  // With glasses this alike, the plates for a cemented surface have much the same effect.
  for edit surface in drawn.surfaces {
    if edit surface.glass is some(glass) {
      glass.index = if rng.chance(0.5) { 1.62 } else { 1.6201 }
    }
  }

  own = drawn.surfaces.filter_map(surface => surface.plate_radius())
  others = List.filled_by(40, _ => PlateRadius(random_lenses.length(edit rng, 9.0, 450.0)))
  plates = (others + own).map(radius => Plate { name: "P", radius })
  if not slow_optics.is_within(drawn, drawn.surfaces) { return }
  for offer in offers.best_of_each(offers.ranked(Fitting(drawn), plates)) {
    expect offer.outcome.revised == drawn.surfaces
  }
}
