// An assessment in words, for a dispatcher to read to the pilot.
import printf
import ./assessment {
  Advice, Assessment, Limit, LoadAssessment, ManifestAssessment, NoSuggestion, RunAssessment,
}
import ./findings { Finding, Verdict }
import ./run { Payload }
import ./suggestion { Excess, Suggestion }

pub fn briefing(assessment: Assessment) -> Text {
  verdict = describe_verdict(assessment.verdict).upper_ascii()
  var text = "{verdict} with {describe_load(assessment.load)}"
  for run in assessment.runs { text += "\n" + describe_run(run) }
  if assessment.load is :manifest(manifest) { text += "\n" + describe_advice(manifest.advice) }
  text + "\nThis is a planning check. The decision is the pilot's.\n"
}

table describe_verdict(verdict: Verdict) -> Str {
  :within_limits            => "within limits"
  :insufficient_information => "insufficient information"
  :outside_limits           => "outside limits"
}

fn describe_load(load: LoadAssessment) -> Text {
  match load {
    :payload(payload) => "a payload of {payload.payload_kg} kg\n"
      + describe_limit(payload.limit, "Payload limit", "No payload passes")
    :manifest(ManifestAssessment { landing, departure, .. }) => {
      "{landing.payload_kg} kg in and {departure.payload_kg} kg out\n"
        + describe_limit(landing.limit, "Landing payload limit", "No payload passes the landing")
        + describe_limit(
          departure.limit,
          "Departure payload limit",
          "No payload passes the departure",
        )
    }
  }
}

fn describe_limit(limit: Limit, title: Str, title_if_none: Str) -> Text {
  var text = if limit.payload_kg is some(payload_kg) {
    "{title}: {payload_kg} kg. At {limit.stopped_at_kg} kg:\n"
  } else if limit.stopped_at_kg > 0 {
    "{title_if_none}. At {limit.stopped_at_kg} kg, as the tables don't cover less:\n"
  } else {
    "{title_if_none}. At {limit.stopped_at_kg} kg:\n"
  }

  for restriction in limit.set_by {
    run = "{restriction.phase} {restriction.direction}"
    text += "  - {run}: {describe_finding(restriction.finding)}\n"
  }

  text
}

fn describe_run(run: RunAssessment) -> Text {
  var text = "{run.phase} {run.direction}: {describe_verdict(run.verdict)}\n"
  text += "  weighs {run.weight_kg} kg"
  if run.required_m is some(required) and run.available_m is some(available) {
    text += ", needs {required} m of {available} m"
  }

  if run.payload_limit_kg is some(limit) { text += ", this leg alone could carry {limit} kg" }
  text += "\n"
  for finding in run.findings { text += "  - {describe_finding(finding)}\n" }
  text
}

fn describe_advice(advice: Advice) -> Text {
  match advice {
    :suggestion(suggestion) => describe_suggestion(suggestion)
    :no_suggestion(reason) => "No suggested load: {describe_no_suggestion(reason)}\n"
  }
}

table describe_no_suggestion(reason: NoSuggestion) -> Str {
  :no_limit  => "no payload passes on one or both legs."
  :must_fly  => "what must fly doesn't fit."
  :off_table => "the tables have no figure for the load that fits."
}

fn describe_suggestion(suggestion: Suggestion) -> Text {
  load = "Suggested load: {suggestion.landing_kg} kg in and {suggestion.departure_kg} kg out."
  if suggestion.leave.is_empty() { return "{load} Nothing is left behind.\n" }

  var text = "{load} Leave behind:\n"
  for item in suggestion.leave {
    // Otherwise a name could add lines of its own to the briefing.
    name = printf.replace_control_chars(item.name)
    over = item.over.map(describe_excess).join(", ")
    text += "  - {name}: {over}\n"
  }

  text
}

fn describe_excess(excess: Excess) -> Text {
  match excess.unit {
    :kg => "{excess.phase} {excess.by} kg over"
    :seats => "{excess.phase} {describe_seats(excess.by)} over"
  }
}

pub fn describe_finding(finding: Finding) -> Text {
  match finding {
    :strip_closed => "the strip is reported closed"
    :pilot_not_approved => "the pilot isn't approved for this strip and aircraft at that time"
    :tailwind(kt) => "tailwind of {kt.actual} kt is over the limit of {kt.limit} kt"
    :crosswind(kt) => "crosswind of {kt.actual} kt is over the limit of {kt.limit} kt"
    :visibility(m) => "visibility of {m.actual} m is under the minimum of {m.limit} m"
    :cloud_base(ft) => "cloud base of {ft.actual} ft is under the minimum of {ft.limit} ft"
    :max_payload(kg) => "payload of {kg.actual} kg is over the aircraft's maximum of {kg.limit} kg"
    :max_weight(kg) => "weight of {kg.actual} kg is over the aircraft's maximum of {kg.limit} kg"
    :distance(m) => "needs {m.actual} m with margins, and only {m.limit} m is available"
    :seats(seats) => "needs {describe_seats(seats.actual)}, and the aircraft has {seats.limit}"
    :time_has_passed => "the planned time has already passed"
    :landed_in_future => "the flight is marked as landed, but the landing's time hasn't come"
    :no_pilot_approvals => "the pilot's approvals weren't supplied"
    :no_report => "there is no strip report"
    :reports_conflict => "the newest strip reports have the same time, and disagree"
    :report_dated_in_future => "the newest strip report is dated in the future"
    :report_expired => "the newest strip report has expired, or will have by the planned time"
    :no_weather => "there is no weather"
    :weather_not_valid => "the weather isn't valid at the planned time"
    :no_tables => "there are no performance tables"
    :no_surface_factor => "the operator has no factor for the reported surface"
    :slope_off_table(percent) => "slope of {percent.actual}% is beyond the table"
    :wind_off_table(kt) if kt.actual < 0 => "tailwind of {-kt.actual} kt is beyond the table"
    :wind_off_table(kt) => "headwind of {kt.actual} kt is beyond the table"
    :gust_off_table(kt) => "headwind of {kt.actual} kt in gusts is beyond the table"
    :altitude_off_table(ft) => "pressure altitude of {ft.actual} ft is beyond the table"
    :temperature_off_table(c) => "temperature of {c.actual} C is beyond the table"
    :weight_off_table(kg) => "weight of {kg.actual} kg is beyond the table"
    :blank_table_cell => "the table is blank at this weight, altitude and temperature"
  }
}

// Unlike `with_noun`, this puts no commas in the number, as the briefing doesn't elsewhere.
fn describe_seats(count: Int) -> Text {
  if count == 1 { "1 seat" } else { "{count} seats" }
}
