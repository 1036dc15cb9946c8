import random
import ../design { Radius }
import ../fitting { Substitution }
import ../random_lenses
import ../samples

fn triplet() -> Draft { Draft.of(Fitting(samples.triplet)) }

fn complaint(draft: Draft) -> Text {
  _ = draft.read() catch mistake { return mistake.message }
  ""
}

test "a design that isn't edited reads back the same" {
  for sample in samples.designs { expect Draft.of(Fitting(sample)).read() == Fitting(sample) }
}

test "saving without an edit changes no figure and no plate of any design" (seed: u32) {
  var rng = random.new(seed)
  var fitted = Fitting(random_lenses.sound_design(edit rng))
  for at, surface in copy fitted.design.surfaces {
    radius = surface.plate_radius() else continue
    if rng.chance(0.5) {
      fitted = fitted.after(Substitution { surfaces: [at], radius: radius + 0.123 })
    }
  }

  expect Draft.of(fitted).read() == fitted
  expect Draft.of(fitted).rounded() == 0
}

test "a plate stays with its surface when others are added, removed or changed" {
  var fitted = Fitting(samples.triplet)
  expect fitted.accept(Substitution { surfaces: [3], radius: 20.32 })
  var draft = Draft.of(fitted)
  draft.add_element()
  draft.remove(0)
  draft.remove(0)
  draft.rows[0].glass = "N-SF11"
  edited = draft.read()
  expect edited.accepted == [none, 20.32, none, none, none, none]
  expect edited.revised[1].radius == 20.32
}

type Edit = insert_after(u8) | remove(u8) | add_element
type Edits = List<Edit> where it.size <= 12

test "after any edits, each surface that's left is saved on its own plate" (edits: Edits) {
  plates: List<PlateRadius?> = [22.86, 457.2, none, 20.32, 81.28, 18.288]
  var draft = Draft.of(Fitting.of(samples.triplet, plates))

  // The signed radius that each row is held to.
  var held: List<Radius?> = [22.86, -457.2, none, 20.32, 81.28, -18.288]
  for change in edits {
    match change {
      :insert_after(number) => {
        draft.insert_after(Int(number) % held.size)
        held.insert(Int(number) % held.size + 1, none)
      }
      :remove(number) => if held.size > 2 {
        draft.remove(Int(number) % held.size)
        _ = held.remove(Int(number) % held.size)
      }
      :add_element => {
        draft.add_element()
        held += [none, none]
      }
    }
  }

  // With glass everywhere and a curve on each new row, there's no mistake to stop the saving.
  for edit row in draft.rows {
    row.glass = "F2"
    if row.radius == "flat" { row.radius = "300" }
  }

  saved = draft.read()
  expect saved.accepted == held.map(radius => PlateRadius.of((try radius).abs()))
  for at, radius in held {
    if radius is not none { expect saved.revised[at].radius == radius }
  }
}

test "each mistake in a row names its surface" {
  var draft = triplet()
  draft.rows[4].diameter = "0"
  expect complaint(draft) == "Surface 5 needs a diameter from 0.001 to 10000 mm."
  draft.rows[2].glass = ""
  expect complaint(draft) == "Surface 3 has air on both sides."
  draft.rows[2].glass = "cheese"
  expect complaint(draft) == "Surface 3 needs a known glass, or an index such as 1.5168."
  draft.rows[1].thickness = "-1"
  expect complaint(draft) == "Surface 2 needs a thickness from 0 to 10000 mm."
  draft.rows[0].radius = ""
  expect complaint(draft) == "Surface 1 needs a radius of up to 100000 mm, or “flat”."
}

test "a lens of flats is refused" {
  var draft = triplet()
  for edit row in draft.rows { row.radius = "Infinity" }
  expect complaint(draft)
    == "This lens has no focal length to restore, since it doesn’t bend the light."
}
