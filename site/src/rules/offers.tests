import ./design { Surface }
import ./glasses
import ./helpers { design_of, rack_of, singlet }
import ./samples

fn summary(offers: [Offer]) -> List<Text> {
  offers.map(offer => {
    surfaces = offer.substitution.surfaces.map(at => "{at}").join("+")
    verdict = if offer.is_acceptable() { "" } else { " refused" }
    "{surfaces} to {offer.substitution.radius}: {offer.effect}{verdict}"
  })
}

test "plates are ranked by their effect, and the refused ones come last" {
  // The focal length of this lens is twice its radius, and may be 1 mm off.
  fitting = Fitting(design_of(singlet(50, 0)))
  expect summary(ranked(fitting, rack_of([51, 50.3, 49.4, 49.9, 49.9]))) == [
    "0 to 49.900: 0.200",
    "0 to 50.300: 0.600",
    "0 to 49.400: 1.200 refused",
    "0 to 51.000: 2.000 refused",
  ]
}

test "a far plate on a weak surface can outrank a near one on a strong surface" {
  fitting = Fitting(design_of(singlet(50, -1000, thickness: 3)))
  best = best_of_each(ranked(fitting, rack_of([50.5, 1050])))
  expect best.map(offer => offer.substitution.radius) == [1050, 50.5]
}

test "only the three nearest plates on each side are tried" {
  offers = ranked(Fitting(design_of(singlet(50, 0))), rack_of([46, 47, 48, 49, 51, 52, 53, 54]))
  expect offers.map(offer => offer.substitution.radius).sorted() == [47, 48, 49, 51, 52, 53]
}

test "with no plates, nothing is offered for distant curves" {
  expect ranked(Fitting(samples.achromat), []).is_empty()
}

test "surfaces that share a radius are offered a plate together" {
  offers = ranked(Fitting(samples.symmetric), rack_of([39]))
  expect offers[0].substitution == Substitution { surfaces: [2, 3], radius: 39 }
}

test "two close curves can share a new plate, and their effects don't cancel" {
  fitting = Fitting(design_of(singlet(49, -51, thickness: 3, diameter: 10)))
  expect summary(ranked(fitting, [])) == ["0+1 to 50.000: 1.000"]
  expect ranked(fitting, rack_of([49])).all(offer => offer.substitution.surfaces.size == 1)
}

test "a new plate that has been accepted is offered to the other surfaces" {
  var fitting = Fitting(samples.triplet)
  expect fitting.accept(Substitution { surfaces: [0, 2], radius: 22.1 })
  offers = ranked(fitting, [])
  expect offers.map(offer => offer.substitution.surfaces[0]).sorted() == [1, 3, 4, 5]
  expect offers.all(offer => offer.substitution.radius == 22.1)
}

test "any design and any rack can be ranked" (drawn: design.Design, plates: List<Plate>) {
  offers = ranked(Fitting(drawn), plates)
  expect Set.of(offers.map(offer => offer.substitution)).size == offers.size
}

test "a plate that fits exactly comes first, even on a surface that hardly bends the light" {
  // These two glasses have nearly one index, so the cement between them only corrects the colour.
  lens = [
    Surface { radius: 22.86, thickness: 4, glass: glasses.n_sk16, diameter: 12 },
    Surface { radius: -63.5, thickness: 2, glass: glasses.f2, diameter: 12 },
    Surface { radius: -101.6, thickness: 0, diameter: 12 },
  ]
  best = best_of_each(ranked(Fitting(design_of(lens)), samples.plates))
  expect summary(best) == ["0 to 22.860: 0.000", "1 to 63.500: 0.000", "2 to 101.600: 0.000"]
}
