import ./draft { Draft }
import ./helpers { complaint, triplet }

// The triplet in the editor, with these texts typed in.
fn triplet_with(entries: [(Setting, Str)]) -> Draft {
  var draft = triplet()
  for (setting, text) in entries { draft.settings.text(setting) = text }

  draft
}

fn expect_refused(setting: Setting, text: Str) {
  _ = triplet_with([(setting, text)]).read() catch found {
    expect found.field == :setting(setting)
    return
  }

  panic("the design was read")
}

test "limits that make no sense are refused" {
  expect_refused(:tolerance, each("", "0", "0.005", "51"))
  expect_refused(:min_edge, "-1")
  expect_refused(:max_edge, "1.4")
}

test "a field angle is blank, or above 0 and up to 60, and the pupil is blank or any distance" {
  expect_refused(:field_angle, each("0", "-5", "60.001", "61", "wide"))
  expect_refused(:pupil, "near")
  widest = triplet_with([(:field_angle, "60"), (:pupil, "-2,5")]).read().design
  expect widest.field_angle == 60 and widest.pupil == -2.5
  blank = triplet_with([(:field_angle, " "), (:pupil, "")]).read().design
  expect blank.field_angle is none and blank.pupil == 0
}

test "each limit on the image is blank or above zero, and reads back as it was typed" {
  expect_refused(
    each(Setting.back_focus, :max_blur, :max_field_blur),
    each("0", "-1", "0.0004", "sharp"),
  )

  var typed = triplet_with([(:back_focus, "0.5"), (:max_blur, "3.5"), (:max_field_blur, "19")])
  expect Draft.of(typed.read()) == typed
  typed.settings.text(:field_angle) = ""
  expect complaint(typed) == "A greatest field blur needs a field angle."
}
