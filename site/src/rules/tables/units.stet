// What a column's heading says of its unit.

// Each of these units may also end in an s.
const millimetres: List<Text> = ["mm", "millimetre", "millimeter"]

const other_units: List<Text> = [
  "in", "inch", "inches", "cm", "centimetre", "centimeter", "m", "metre", "meter", "um", "micron",
  "micrometre", "micrometer",
]

const inch_marks: List<Text> = [`"`, "\u{2033}", "”", "“", "''", "’’", "\u{2032}\u{2032}"]
const opening_brackets: List<Text> = ["(", "[", "\{", "<", "\u{ff08}"]
const closing_brackets: List<Text> = [")", "]", "}", ">", "\u{ff09}"]
const not_letters = ascii_set_where(c => c is not 'a'..='z')

// Whatever is in brackets may be a unit, so it needn't be a known one.
pub fn is_in_mm(heading: Str) -> Bool {
  names_mm(heading) or not (names_other_unit(heading) or has_brackets(heading))
}

fn names_mm(heading: Str) -> Bool { terms(heading).any(term => is_one_of(millimetres, term)) }

pub fn names_other_unit(heading: Str) -> Bool {
  not names_mm(heading)
    and (inch_marks.any(mark => heading.contains(mark))
      or terms(heading).any(term => is_unit(term)))
}

// How many of a heading's words aren't units.
pub fn other_words(heading: Str) -> Int { terms(heading).count(term => not is_unit(term)) }

// Whether a word is the unit of the heading before it, or more of one that's in brackets.
pub fn continues(heading: Str, word: Str) -> Bool {
  is_unit(spelled_plainly(word))
    or inch_marks.has(word)
    or opening_brackets.any(bracket => word.starts_with(bracket))
    or opening_brackets.sum(bracket => heading.count(bracket))
      > closing_brackets.sum(bracket => heading.count(bracket))
}

// Empty brackets don't count.
fn has_brackets(heading: Str) -> Bool {
  opening_brackets.any(opening => heading.split_text(opening)[1..].any(rest => {
    not closing_brackets.any(closing => rest.trim().starts_with(closing))
  }))
}

fn is_unit(term: Str) -> Bool { is_one_of(millimetres, term) or is_one_of(other_units, term) }

fn is_one_of(units: [Text], term: Str) -> Bool {
  units.has(term) or units.has(term.trim_suffix("s"))
}

fn terms(heading: Str) -> List<Text> {
  spelled_plainly(heading)
    .split_in(not_letters)
    .filter(term => not term.is_empty())
    .map(term => Text(term))
}

// Either kind of µ stands for microns, with or without an m.
fn spelled_plainly(text: Str) -> Text {
  text.lower_ascii().replace("\u{3bc}", "µ").replace("µm", "um").replace("µ", "um")
}
