import random
import ./editing/draft { Draft }
import ./fitting { Substitution }
import ./helpers { design_of, is_close, singlet }
import ./random_lenses
import ./samples
import ./slow_optics

fn scaled(drawn: Design, typed: Str) -> Design { scale(Fitting(drawn), typed).lens.design }

fn radii(drawn: Design) -> Text { drawn.surfaces.map(surface => "{surface.radius}").join(" ") }

fn complaint(drawn: Design, typed: Str) -> Text {
  _ = scaled(drawn, typed) catch refusal { return refusal.message }
  ""
}

test "every length of the triplet is scaled, and nothing else" {
  found = scaled(samples.triplet, "75")
  expect radii(found) == "33.006 -653.352 -33.305 30.425 119.473 -27.580"
  expect found.surfaces.map(surface => surface.thickness) == [4.886, 9.008, 1.499, 7.122, 4.426, 0]
  expect found.surfaces.map(surface => surface.diameter)
    == [25.489, 25.489, 16.493, 16.493, 19.491, 19.491]
  expect found
    == Design { ..samples.triplet, surfaces: found.surfaces, beam: 14.993, pupil: 17.242 }
}

test "the figure is read as the editor's lengths are" {
  expect radii(scaled(samples.achromat, each("150,5", " 150.5 ", "150,500", "150.5004")))
    == "94.391 -68.689 -192.690"
}

test "a figure that's no number, is zero or has the other sign is refused" {
  expect complaint(samples.triplet, each("", "abc", "inf", "NaN", "75 mm"))
    == "Give the focal length as a number of millimetres."
  expect complaint(samples.triplet, each("0", "-0", "0.0004"))
    == "The focal length can’t be zero, or round to zero."
  expect complaint(samples.triplet, "-75") == "The focal length has to be positive, as it is now."
  expect complaint(design_of(singlet(-50, 0)), "75")
    == "The focal length has to be negative, as it is now."
}

test "a refusal names the length that would leave its range" {
  expect complaint(samples.triplet, "12000") == "Surface 2’s radius would pass 100000 mm."
  expect complaint(samples.triplet, "0.001") == "Surface 1’s radius would round to zero."
  expect complaint(samples.triplet, "1e30") == "The focal length would pass 1000000 mm."

  // This has a focal length of 100 mm.
  plain = design_of(singlet(50, 0))
  expect complaint(plain, "50000") == ""
  expect complaint(plain, "50000.003") == "Surface 1’s diameter would pass 10000 mm."
  expect complaint(plain, "0.002") == "Surface 1’s diameter would round to zero."
  expect complaint(plain, "0.004") == "The beam would round to zero."
  expect complaint(Design { ..plain, beam: 6000 }, "200") == "The beam would pass 10000 mm."
  expect complaint(Design { ..plain, pupil: 9_000_000_000_000_000 }, "200")
    == "The entrance pupil would be too far away."
  expect complaint(design_of(singlet(50, 0, thickness: 6000)), "200")
    == "Surface 1’s thickness would pass 10000 mm."

  // This meniscus has one of 5000 mm.
  weak = design_of(singlet(50, 50, thickness: 3))
  expect complaint(weak, "999000") == ""
  expect complaint(weak, "1001000") == "The focal length would pass 1000000 mm."
}

test "a convex and a concave surface of one radius round alike, even on a tie" {
  halved = scale_design(design_of(singlet(50.001, -50.001)), 0.5)
  expect radii(halved) == "25.001 -25.001"
}

test "a lens with a plate isn't scaled, whichever surface has it" {
  at = each(0..6)
  fitted = Fitting(samples.triplet).after(Substitution { surfaces: [at], radius: 22.86 })
  expect scale(fitted, each("50", "75")) fails Refusal { .. }
}

// What a designer would get by multiplying each length herself, and typing it in the editor.
fn by_hand(drawn: Design, factor: F64) -> Fitting? {
  var typed = Draft.of(Fitting(drawn))
  for at, surface in drawn.surfaces {
    typed.rows[at].radius = (F64(surface.radius) * factor).to_fixed(3)
    typed.rows[at].thickness = (F64(surface.thickness) * factor).to_fixed(3)
    typed.rows[at].diameter = (F64(surface.diameter) * factor).to_fixed(3)
  }

  typed.settings.text(:beam) = (F64(drawn.beam) * factor).to_fixed(3)
  typed.settings.text(:pupil) = (F64(drawn.pupil) * factor).to_fixed(3)
  lens = typed.read() catch _ { return none }
  flats = lens.design.surfaces.count(surface => surface.is_flat())
  if flats == drawn.surfaces.count(surface => surface.is_flat()) { lens } else { none }
}

test "scaling gives what the editor would, and refuses what it would or a flattened curve" (
  seed: u32,
) {
  var rng = random.new(seed)
  var drawn = random_lenses.sound_design(edit rng)
  drawn.pupil = Mm.units(rng.below(100_000) - 50_000)
  present = slow_optics.focal_length(drawn.surfaces)
  size = random_lenses.length(edit rng, 0.001, 2e6)
  wanted = if present < 0.0 { -size } else { size }
  factor = F64(wanted) / present

  expected = by_hand(drawn, factor)
  found = scale(Fitting(drawn), "{wanted}") catch _ {
    expect expected is none
    return
  }

  expect is_close(found.factor / factor, 1.0, 1e-9)
  expect found.lens == expected

  // Refocusing has nothing to restore, since the target is the scaled lens's own focal length.
  expect found.lens.revised == found.lens.design.surfaces
}
