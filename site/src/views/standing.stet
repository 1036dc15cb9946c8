// Where a surface stands, which gives it one colour all over the page.
import ../rules/fitting { Fitting }
import ../rules/rack { Plate }

// An accepted surface has a plate from the `rack`, or one that's `new`.
pub type Standing = flat | free | rack | new

pub fn of(fitting: Fitting, plates: [Plate], at: Int) -> Standing {
  if fitting.is_free(at) { return :free }
  radius = (fitting.accepted.get(at) else none) else return :flat
  if rack.stocks(plates, radius) { :rack } else { :new }
}
