// An assessment's JSON, in which the members for its load stand beside the verdict.
part of screening

// A member that's none is left out.
pub data WrittenAssessment {
  verdict: Verdict,
  payload_kg: Kilograms? = none,
  limit: Limit? = none,
  landing: LegAssessment? = none,
  departure: LegAssessment? = none,
  runs: List<RunAssessment>,
}

pub Assessment is Json

pub Assessment is StandIn {
  fn stand_in(self) -> WrittenAssessment {
    common = WrittenAssessment { verdict: @verdict, runs: @runs }
    match @load {
      :payload(PayloadAssessment { payload_kg, limit }) => WrittenAssessment {
        ..common,
        payload_kg,
        limit,
      }
      :manifest(ManifestAssessment { landing, departure }) => WrittenAssessment {
        ..common,
        landing,
        departure,
      }
    }
  }

  fn from_stand_in(take written: WrittenAssessment) -> Assessment? {
    load: LoadAssessment = if written.payload_kg is some(payload_kg) {
      :payload(PayloadAssessment { payload_kg, limit: try written.limit })
    } else {
      :manifest(ManifestAssessment {
        landing: try written.landing,
        departure: try written.departure,
      })
    }

    Assessment { verdict: written.verdict, load, runs: written.runs }
  }
}
