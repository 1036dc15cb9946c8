import ./design { Limits, Mm, Radius }
import ./helpers { design_of, is_close, singlet }
import ./samples

fn plate(surface: Int, radius: PlateRadius) -> Substitution {
  Substitution { surfaces: [surface], radius }
}

fn radii(fitting: Fitting) -> List<Radius> { fitting.revised.map(surface => surface.radius) }

test "until a plate is accepted, the lens is as it was drawn" {
  for sample in samples.designs { expect Fitting(sample).revised == sample.surfaces }
}

test "the free face of a singlet makes up for the other" {
  // The power is 0.5/60 + 0.5/40 - 1/2400 = 49/2400, so a front of 50 needs a back of 46.08.
  var fitting = Fitting(design_of(singlet(60, -40)))
  expect fitting.accept(plate(0, 50))
  expect radii(fitting) == [50, -46.08]
}

test "a diverging lens is refocused too" {
  // The power is -0.5/60 - 0.5/40 - 1/2400 = -51/2400, so a front of -50 needs a back of 46.222.
  var fitting = Fitting(design_of(singlet(-60, 40)))
  expect fitting.accept(plate(0, 50))
  expect radii(fitting) == [-50, 46.222]
}

test "the last curve has nothing to make up for it" {
  var fitting = Fitting(design_of(singlet(50, 0)))
  expect not fitting.accept(plate(0, 50.6))
  expect fitting.accept(plate(0, 50.4))
  expect radii(fitting) == [50.4, 0]
}

test "a weak curve goes as far as it may, and no further" {
  fitting = Fitting(design_of(singlet(50, -1000)))
  expect radii(fitting.after(plate(0, 55))) == [55, -800]
  expect radii(fitting.after(plate(0, 45))) == [45, -1333.333]
}

test "rounding doesn't take a curve past 25%" {
  // The limits are 666.6667 and 400.0024, and the nearest micrometre to each is beyond it.
  expect radii(Fitting(design_of(singlet(50, -500))).after(plate(0, 40))) == [40, -666.666]
  expect radii(Fitting(design_of(singlet(50, -500.003))).after(plate(0, 70))) == [70, -400.003]
}

test "weaker curves carry on once the strongest has gone as far as it may" {
  lens = singlet(50, -100, thickness: 0) + singlet(200, 0, thickness: 0)

  // 1/50 + 1/100 + 1/200 = 1/60 + 1/80 + 1/171.429
  expect radii(Fitting(design_of(lens)).after(plate(0, 60))) == [60, -80, 171.429, 0]
}

test "a plate that would thin another element's edge is refused" {
  var fitting =
    Fitting(design_of(singlet(60, -40), limits: Limits { focal_tolerance: 1, min_edge: 3.89 }))
  expect fitting.breaches() == []
  expect fitting.after(plate(0, 80)).breaches() is [:thin_edge(0, _)]
  expect not fitting.accept(plate(0, 80))
}

test "a surface that's accepted, flat or missing takes no plate" {
  var fitting = Fitting(samples.double_gauss)
  expect fitting.accept(plate(0, 54))
  for surface in [0, 3, -1, 10] { expect not fitting.accept(plate(surface, 54.1)) }
}

test "releasing every plate brings back the drawing" {
  var fitting = Fitting(samples.triplet)
  expect fitting.accept(plate(0, 22.1)) and fitting.accept(plate(3, 20.2))
  fitting.release(0)
  expect radii(fitting)[3] == 20.2
  fitting.release(3)
  expect fitting.revised == samples.triplet.surfaces
}

test "holding gives each curve a plate of its own radius, and leaves flats alone" {
  var fitting = Fitting(design_of(singlet(60, -40) + singlet(0, 0)))
  expect fitting.accept(plate(0, 50))
  shown = copy fitting.revised
  expect fitting.free_surfaces() == [1]
  expect not fitting.hold(singlet(60, -40) + singlet(0, 0))
  expect fitting.hold(shown)
  expect fitting.accepted == [50, 46.08, none, none]
  expect not fitting.hold(shown)
}

type Thousandths = Int where -20 <= it <= 20
type Step = accept(surface: u8, off_by: Thousandths) | release(surface: u8)

test "plates are kept, and free curves restore the focal length" (sample: u8, steps: List<Step>) {
  design = samples.designs[Int(sample) % samples.designs.size]
  var fitting = Fitting(design), accepted = Map<Int, PlateRadius>()
  for step in steps {
    match step {
      :accept(number, off_by) => {
        at = Int(number) % design.surfaces.size
        drawn = design.surfaces[at].plate_radius() else continue
        radius: PlateRadius = Mm.units(drawn.units * (1000 + off_by) / 1000)
        if fitting.accept(plate(at, radius)) { accepted[at] = radius }
      }
      :release(number) => {
        fitting.release(Int(number) % design.surfaces.size)
        _ = accepted.swap_remove(Int(number) % design.surfaces.size)
      }
    }

    for at, radius in accepted { expect fitting.revised[at].plate_radius() == radius }
    if fitting.is_free(design.surfaces.size - 1) and fitting.is_free(0) {
      expect is_close(
        paraxial.focal_length(fitting.revised),
        limits.target(design),
        tolerance: 0.005,
      )
    }
  }
}
