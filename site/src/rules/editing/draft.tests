import random
import ../fitting { Substitution }
import ../random_lenses
import ../samples
import ./helpers { complaint, triplet }

test "a design that isn't edited reads back the same" {
  for sample in samples.designs { expect Draft.of(Fitting(sample)).read() == Fitting(sample) }
}

test "saving without an edit changes no figure and no plate of any design" (seed: u32) {
  var rng = random.new(seed)
  var fitted = Fitting(random_lenses.sound_design(edit rng))
  for at, surface in copy fitted.design.surfaces {
    radius = surface.plate_radius() else continue
    if rng.chance(0.5) {
      fitted = fitted.after(Substitution { surfaces: [at], radius: radius + 0.123 })
    }
  }

  expect Draft.of(fitted).read() == fitted
  expect count_rounded(Draft.of(fitted).rows) == 0
}

test "a lens of flats is refused" {
  var draft = triplet()
  for edit row in draft.rows { row.radius = "Infinity" }
  expect complaint(draft)
    == "This lens has no focal length to restore, since it doesn’t bend the light."
}
