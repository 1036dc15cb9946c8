// Common optical glasses, with their refractive indices in the yellow light of helium's d line.
import ./design { FivePlaces, Glass, Index }
import ./figures

pub const n_bk7 = Glass { name: "N-BK7", index: 1.5168 }
pub const n_sk2 = Glass { name: "N-SK2", index: 1.60738 }
pub const n_sk16 = Glass { name: "N-SK16", index: 1.62041 }
pub const f2 = Glass { name: "F2", index: 1.62004 }
pub const f5 = Glass { name: "F5", index: 1.60342 }
pub const sf5 = Glass { name: "SF5", index: 1.6727 }

pub const catalogue: List<Glass> = [
  Glass { name: "CaF2", index: 1.43385 },
  Glass { name: "Silica", index: 1.45846 },
  Glass { name: "N-FK5", index: 1.48749 },
  n_bk7,
  Glass { name: "N-K5", index: 1.52249 },
  Glass { name: "N-BAK4", index: 1.56883 },
  Glass { name: "N-BAK1", index: 1.5725 },
  f5,
  n_sk2,
  Glass { name: "N-SK4", index: 1.61272 },
  f2,
  n_sk16,
  Glass { name: "SF2", index: 1.64769 },
  Glass { name: "N-LAK22", index: 1.65113 },
  Glass { name: "N-BAF10", index: 1.67003 },
  sf5,
  Glass { name: "N-LAK9", index: 1.691 },
  Glass { name: "N-SF10", index: 1.72828 },
  Glass { name: "N-LAF2", index: 1.74397 },
  Glass { name: "N-SF11", index: 1.78472 },
  Glass { name: "N-SF6", index: 1.80518 },
  Glass { name: "N-LASF9", index: 1.85025 },
]

// An index that's near enough to 1 makes air, whatever name is before it.
pub fn is_air(text: Str) -> Bool {
  text.is_blank() or says_air(text) or (name_and_index(text) is some((_, index)) and is_airy(index))
}

// Such as "air 1.33", in which either the name or the index is wrong.
pub fn is_air_with_other_index(text: Str) -> Bool {
  name_and_index(text) is some((name, index)) and says_air(name) and not is_airy(index)
}

fn says_air(name: Str) -> Bool { name.trim().equals_no_case_ascii("air") }

fn is_airy(index: FivePlaces) -> Bool { 0.999 <= index <= 1.001 }

// Reads a name from the catalogue, an index, or any name and then its index.
pub fn read(text: Str) -> Glass? {
  claim if result is some(glass) { glass.index > 1.001 }

  typed = text.trim()
  if catalogue.first_where(glass => glass.name.equals_no_case_ascii(typed)) is some(glass) {
    return glass
  }

  (name, index) = try name_and_index(typed)
  if says_air(name) or is_airy(index) { return none }
  Glass { name, index: try Index.of(index) }
}

fn name_and_index(text: Str) -> (Text, FivePlaces)? {
  typed = text.trim()
  (before, last_word) = typed.cut_last(' ')

  // A whole number after a glass's name is part of it, as in "SF 5".
  if last_word?.to_int() is not none and not says_air(before) { return none }
  index = try FivePlaces.from_float(try figures.number(last_word else typed), :half_up)
  (if last_word is none { "Glass" } else { before.trim() }, index)
}

pub fn write(glass: Glass) -> Text {
  if catalogue.has(glass) { glass.name } else { "{glass.name} {glass.index}" }
}
