import ./helpers { complaint, triplet }

test "each mistake in a row names its surface" {
  var draft = triplet()
  draft.rows[4].diameter = "0"
  expect complaint(draft) == "Surface 5 needs a diameter from 0.001 to 10000 mm."
  draft.rows[2].glass = ""
  expect complaint(draft) == "Surface 3 has air on both sides."
  draft.rows[2].glass = "cheese"
  expect complaint(draft) == "Surface 3 needs a known glass, or an index such as 1.5168."
  draft.rows[1].thickness = "-1"
  expect complaint(draft) == "Surface 2 needs a thickness from 0 to 10000 mm."
  draft.rows[0].radius = ""
  expect complaint(draft) == "Surface 1 needs a radius of up to 100000 mm, or “flat”."
}
