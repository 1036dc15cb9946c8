import ../design { Radius }
import ../fitting { Substitution }
import ../samples
import ./draft { Draft }

test "a plate stays with its surface when others are added, removed or changed" {
  var fitted = Fitting(samples.triplet)
  expect fitted.accept(Substitution { surfaces: [3], radius: 20.32 })
  var draft = Draft.of(fitted)
  add_element(edit draft.rows)
  remove_row(edit draft.rows, 0)
  remove_row(edit draft.rows, 0)
  draft.rows[0].glass = "N-SF11"
  edited = draft.read()
  expect edited.accepted == [none, 20.32, none, none, none, none]
  expect edited.revised[1].radius == 20.32
}

type Edit = insert_after(u8) | remove(u8) | add_element
type Edits = List<Edit> where it.size <= 12

test "after any edits, each surface that's left is saved on its own plate" (edits: Edits) {
  plates: List<PlateRadius?> = [22.86, 457.2, none, 20.32, 81.28, 18.288]
  var draft = Draft.of(Fitting.of(samples.triplet, plates))

  // The signed radius that each row has from its plate.
  var on_plates: List<Radius?> = [22.86, -457.2, none, 20.32, 81.28, -18.288]
  for change in edits {
    match change {
      :insert_after(number) => {
        insert_after(edit draft.rows, Int(number) % on_plates.size)
        on_plates.insert(Int(number) % on_plates.size + 1, none)
      }
      :remove(number) => if on_plates.size > 2 {
        remove_row(edit draft.rows, Int(number) % on_plates.size)
        _ = on_plates.remove(Int(number) % on_plates.size)
      }
      :add_element => {
        add_element(edit draft.rows)
        on_plates += [none, none]
      }
    }
  }

  // With glass everywhere and a curve on each new row, there's no mistake to stop the saving.
  for edit row in draft.rows {
    row.glass = "F2"
    if row.radius == "flat" { row.radius = "300" }
  }

  saved = draft.read()
  expect saved.accepted == on_plates.map(radius => PlateRadius.of((try radius).abs()))
  for at, radius in on_plates {
    if radius is not none { expect saved.revised[at].radius == radius }
  }
}
