// An assessment's JSON, in which the members for its load stand beside the verdict.
part of assessment

// A member that's none is left out, and one that's some(none) is written as null.
pub data WrittenAssessment {
  verdict: Verdict,
  payload_kg: Kilograms? = none,
  limit: Limit? = none,
  landing: LegAssessment? = none,
  departure: LegAssessment? = none,
  suggestion: Suggestion?? = none,
  no_suggestion: NoSuggestion?? = none,
  runs: List<RunAssessment>,
}

pub Assessment is Json

pub Assessment is StandIn {
  fn stand_in(self) -> WrittenAssessment {
    common = WrittenAssessment { verdict: @verdict, runs: @runs }
    match @load {
      :payload(PayloadAssessment { payload_kg, limit }) => WrittenAssessment {
        ..common,
        payload_kg,
        limit,
      }
      :manifest(ManifestAssessment { landing, departure, advice }) => WrittenAssessment {
        ..common,
        landing,
        departure,
        suggestion: some(if advice is :suggestion(suggestion) { suggestion } else { none }),
        no_suggestion: some(if advice is :no_suggestion(reason) { reason } else { none }),
      }
    }
  }

  fn from_stand_in(take written: WrittenAssessment) -> Assessment? {
    Assessment { verdict: written.verdict, load: try written.load(), runs: written.runs }
  }
}

fn WrittenAssessment.load(self) -> LoadAssessment? {
  if @payload_kg is some(payload_kg) {
    return :payload(PayloadAssessment { payload_kg, limit: try @limit })
  }

  advice: Advice = match (@suggestion, @no_suggestion) {
    (some(some(suggestion)), some(none)) => :suggestion(suggestion)
    (some(none), some(some(reason))) => :no_suggestion(reason)
    else => return none
  }

  :manifest(ManifestAssessment { landing: try @landing, departure: try @departure, advice })
}
