// The answer that `screen` gives.
part assessment_json, assessment_rules

import json { Json }
import ./findings { Finding, Verdict }
import ./loads
import ./manifest { Item, LegLoad, Load }
import ./plan { Phase, Plan }
import ./reasons
import ./rules { Attempt }
import ./strip { Direction }
import ./suggestion { Suggestion }
import ./tables { Kilograms, Meters }

pub data Assessment {
  verdict: Verdict,
  load: LoadAssessment,
  runs: List<RunAssessment>,  // the landing and then the departure, in each permitted direction
}

// This goes by whether the flight has a `payload_kg` or a `manifest`.
pub type LoadAssessment = payload(PayloadAssessment) | manifest(ManifestAssessment)

// The payload as planned, and the limit for both legs together.
pub data PayloadAssessment { payload_kg: Kilograms, limit: Limit }

pub data ManifestAssessment { landing: LegAssessment, departure: LegAssessment, advice: Advice }

pub type Advice = suggestion(Suggestion) | no_suggestion(NoSuggestion)

// If several apply, the first is given.
pub type NoSuggestion =
  | no_limit   // A leg has no payload limit.
  | must_fly   // What must fly doesn't fit.
  | off_table  // The load that fits doesn't pass, as when it's too light for a table.

// What the whole manifest puts aboard one leg, and the limit for that leg alone.
pub data LegAssessment { payload_kg: Kilograms, seats: Size, limit: Limit }

pub data Limit {
  // The greatest payload that passes. It's none if no payload is known to pass.
  payload_kg: Kilograms?,
  // The payload that `set_by` is about: one kilogram over the limit, or if there's no limit, the
  // lightest that the tables cover, up to the aircraft's maximum. It's 0 if they cover none.
  stopped_at_kg: Int,
  set_by: List<Restriction>,  // There's more than one if conditions tie.
}

pub Limit is Json { writes_null = true }

pub data Restriction { phase: Phase, direction: Direction, finding: Finding }

// How one run fares with what's planned for its leg.
pub data RunAssessment {
  phase: Phase,
  direction: Direction,
  verdict: Verdict,
  weight_kg: Int,
  required_m: Int?,
  available_m: Meters?,
  payload_limit_kg: Kilograms?,  // for this run alone
  findings: List<Finding>,
}

pub RunAssessment is Json { writes_null = true }
