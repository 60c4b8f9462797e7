// The library, as other programs see it. Each type is described where it's declared, in src/.

pub module

import ./src/assessment as answers
import ./src/briefing as wording
import ./src/findings
import ./src/manifest
import ./src/plan as plans
import ./src/screening
import ./src/strip
import ./src/suggestion
import ./src/tables
import ./src/weather

// Judges a plan, and finds its payload limit. `now` is when the check is made.
pub fn screen(plan: Plan, now: Moment) -> Assessment {
  // So all that's proved of that answer holds of this one.
  claim result == screening.screen(plan, now)
  claim never panics
  claim terminates

  screening.screen(plan, now)
}

// An assessment in words, for a dispatcher to read to the pilot.
pub fn briefing(assessment: Assessment) -> Text { wording.briefing(assessment) }

// What a dispatcher supplies.
pub type Plan = plans.Plan
pub type Aircraft = plans.Aircraft
pub type Performance = plans.Performance
pub type DistanceTable = tables.DistanceTable
pub type Correction = tables.Correction
pub type Point = tables.Point
pub type Operator = plans.Operator
pub type Margins = plans.Margins
pub type SurfaceFactors = plans.SurfaceFactors
pub type Strip = strip.Strip
pub type Permitted = strip.Permitted
pub type Report = strip.Report
pub type Surface = strip.Surface
pub type Approval = plans.Approval
pub type Flight = plans.Flight
pub type Manifest = manifest.Manifest
pub type Item = manifest.Item
pub type Travels = manifest.Travels
pub type Leg = plans.Leg
pub type Weather = weather.Weather

// The answer.
pub type Assessment = answers.Assessment
pub type Verdict = findings.Verdict
pub type LoadAssessment = answers.LoadAssessment
pub type PayloadAssessment = answers.PayloadAssessment
pub type ManifestAssessment = answers.ManifestAssessment
pub type LegAssessment = answers.LegAssessment
pub type Advice = answers.Advice
pub type Suggestion = suggestion.Suggestion
pub type LeftBehind = suggestion.LeftBehind
pub type Excess = suggestion.Excess
pub type Unit = suggestion.Unit
pub type NoSuggestion = answers.NoSuggestion
pub type Limit = answers.Limit
pub type Restriction = answers.Restriction
pub type RunAssessment = answers.RunAssessment
pub type Phase = plans.Phase
pub type Direction = strip.Direction
pub type Finding = findings.Finding
pub type Compared<T> = findings.Compared<T>
pub type Reading<T> = findings.Reading<T>

// Values and their ranges.
pub type Altitude = tables.Altitude
pub type Celsius = tables.Celsius
pub type Degrees = weather.Degrees
pub type Factor = tables.Factor
pub type Hectopascals = weather.Hectopascals
pub type Hundredths = tables.Hundredths
pub type ItemKilograms = manifest.ItemKilograms
pub type Kilograms = tables.Kilograms
pub type Knots = weather.Knots
pub type Margin = plans.Margin
pub type Meters = tables.Meters
pub type Name = strip.Name
pub type Seats = manifest.Seats
pub type Slope = strip.Slope
pub type Tenths = tables.Tenths
