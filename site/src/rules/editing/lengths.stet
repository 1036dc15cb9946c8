// Reads each kind of length that the editor takes, if it's within its range.
import ../design { Diameter, Length, Radius }
import ../figures

pub fn read_radius(text: Str) -> Radius? {
  // A curve is never taken for a flat.
  claim if result == 0 and not says_flat(text) { figures.number(text) == 0.0 }

  if says_flat(text) { return 0 }
  if rounds_to_zero(text) { return none }
  Radius.of(try figures.length(text))
}

pub fn says_flat(text: Str) -> Bool {
  text.trim().lower_ascii() is "flat" | "plano" | "inf" | "infinity" | "∞"
}

pub fn rounds_to_zero(text: Str) -> Bool {
  figures.length(text) == 0 and figures.number(text) != 0.0
}

pub fn read_thickness(text: Str) -> Length? { Length.of(try figures.length(text)) }

pub fn read_diameter(text: Str) -> Diameter? { Diameter.of(try figures.length(text)) }
