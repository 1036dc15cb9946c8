// A comma in a length is a decimal one, unless the rest of its table makes that doubtful.
import ../figures
import ./lines { Problem, problem_at }

const digits = ascii_set_where(c => c is '0'..='9')

pub data TypedLength { line_number: Int, text: Str }

// Takes all of a table's lengths. If one has a decimal point, this gives the problem with each line
// that has one such as "1,250", under the line's number.
pub fn problems(lengths: [TypedLength]) -> Map<Int, Problem> {
  var found = Map<Int, Problem>()
  if not lengths.any(length => has_decimal_point(length.text)) { return found }
  for length in lengths {
    if not may_mark_thousands(length.text) or found.has(length.line_number) { continue }
    found[length.line_number] = problem_at(
      length.line_number,
      "the comma in “{length.text}” may mark thousands, since another length has a decimal point. Leave it out, or make it a point.",
    )
  }

  found
}

fn has_decimal_point(text: Str) -> Bool { text.has('.') and figures.number(text) is not none }

fn may_mark_thousands(text: Str) -> Bool {
  text.split(',').list()[1..].any(rest => rest.bytes.skip(0, digits) == 3)
}
