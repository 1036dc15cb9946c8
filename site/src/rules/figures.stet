// Figures as people write them. One that's typed may have a decimal point or a decimal comma.
import ./design { Mm }

pub fn number(text: Str) -> F64? {
  value = try text.trim().replace(",", ".").replace("−", "-").to_float()
  if value.is_finite() { value } else { none }
}

// A length, rounded to the nearest micrometre.
pub fn length(text: Str) -> Mm? { Mm.from_float(try number(text), :half_up) }

// Whether a number that was typed differs from the length that's kept for it.
pub fn is_rounded(typed: Str, kept: Mm) -> Bool {
  number(typed) is some(value) and value != F64(kept)
}

// A number without its trailing zeros.
pub fn short<D: Decimal>(number: D) -> Text { "{F64(number.units) / F64(10).powi(D.places)}" }
