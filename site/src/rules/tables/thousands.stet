// A comma in a length is a decimal one, unless the rest of its table makes that doubtful.
import ../figures
import ./lines { Problem, problem_at }

const digits = ascii_set_where(c => c is '0'..='9')

// The commas of one table. They're in doubt if any of its lengths has a decimal point.
pub type Commas { are_in_doubt: Bool }

pub fn Commas.among(lengths: [Str]) -> Commas {
  Commas {
    are_in_doubt: lengths.any(typed => typed.has('.') and figures.number(typed) is not none),
  }
}

// What's wrong, if this length is one such as "1,250" that could be out by a thousand times.
pub fn Commas.problem(self, line_number: Int, typed: Str) -> Problem? {
  if not (@are_in_doubt and may_mark_thousands(typed)) { return none }
  problem_at(
    line_number,
    "the comma in “{typed}” may mark thousands, since another length has a decimal point. Leave it out, or make it a point.",
  )
}

fn may_mark_thousands(typed: Str) -> Bool {
  typed.has(',') and typed.split(',').list()[1..].any(rest => rest.bytes.skip(0, digits) == 3)
}
