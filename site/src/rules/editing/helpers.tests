import ../fitting { Fitting }
import ../samples
import ./draft { Draft }

pub fn triplet() -> Draft { Draft.of(Fitting(samples.triplet)) }

pub fn complaint(draft: Draft) -> Text {
  _ = draft.read() catch mistake { return mistake.message }
  ""
}
