import random
import ./editing/draft { Draft }
import ./fitting { Fitting }
import ./samples
import ./tables/helpers { pick }
import ./tables/prescription

test "a glass is a known name, an index, or both" {
  expect read(" n-bk7 ") == n_bk7
  expect read("1,5") == Glass { name: "Glass", index: 1.5 }
  expect read("F2 melt 9 1.6203") == Glass { name: "F2 melt 9", index: 1.6203 }
  expect read(each("Unknown", "1", "0.9", "Lead 7", "")) is none
}

test "a glass reads back as it was written, unless it has air's index" (index: Index) {
  glass = Glass { name: each("Glass", "N-BK7", "Old crown"), index }
  expect is_air(write(glass)) == (index <= 1.001)
  expect read(write(glass)) == if index <= 1.001 { none } else { some(glass) }
}

test "the number in a glass's name isn't its index" {
  expect read(each("SF 5", "F 2", "SK 4")) is none
  expect not is_air("SF 1") and is_air(each("1", "air 1"))
  expect read("Germanium 4.0") == Glass { name: "Germanium", index: 4 }
}

test "however a glass's name is spaced, it has that glass's index or is refused" {
  space = each(" ", "  ", "- ")
  for glass in catalogue {
    for at in 0..glass.name.size {
      spaced = "{glass.name[..at]}{space}{glass.name[at..]}"
      expect (read(spaced) else glass).index == glass.index
    }
  }
}

// The index that's saved behind a draft's second surface, which is 1 for air, or none if it's
// refused.
fn second_index(draft: Draft) -> FivePlaces? {
  lens = draft.read() catch _ { return none }
  if lens.design.surfaces[1].glass is some(glass) { FivePlaces(glass.index) } else { 1 }
}

fn pasted_index(headings: Str, cells: Str) -> FivePlaces? {
  text = "Radius;Thickness;Diameter;{headings}\n60;2;30;1.5\n30;9;16;{cells}\n40;5;30;1.5\n0;0;30"
  rows = prescription.read(text).rows catch _ { return none }
  second_index(Draft { ..Draft.of(Fitting(samples.triplet)), rows })
}

test "a space is air just when its index is air's, however that's entered" (seed: u32) {
  var rng = random.new(seed)
  for _ in 0..10 {
    units = rng.choice([99_899, 99_900, 100_100, 100_101, 99_000 + rng.below(2000), 133_000])
    index = FivePlaces.units(units else panic("there's a choice"))
    name = pick(edit rng, ["", "air", "AIR", "Vacuum", "N-BK7", "Dry nitrogen", "1"])
    expected: FivePlaces? = if 0.999 <= index <= 1.001 {
      1
    } else if index < 1 or name.lower_ascii() == "air" {
      none
    } else {
      index
    }

    // A sixth place is dropped.
    typed = "{index}{pick(edit rng, ["", "4"])}".replace(".", pick(edit rng, [".", ","]))
    var draft = Draft.of(Fitting(samples.triplet))
    draft.rows[1].glass = "{name} {typed}"
    expect second_index(draft) == expected
    expect pasted_index("Glass;Index", "{name};{typed}") == expected
    expect pasted_index("Glass", "{name} {typed}") == expected
  }
}
