// What can stand in the way of a flight, and the verdict that follows.
import json { Json }
import ./tables { Tenths }

// In order from best to worst.
pub type Verdict is Json = within_limits | insufficient_information | outside_limits

pub data Compared<T> { actual: T, limit: T }
pub data Reading<T> { actual: T }

pub type Finding =
  // A limit is broken.
  | strip_closed
  | pilot_not_approved
  | tailwind(Compared<Tenths>)
  | crosswind(Compared<Tenths>)
  | visibility(Compared<Int>)
  | cloud_base(Compared<Int>)
  | max_payload(Compared<Int>)
  | max_weight(Compared<Int>)
  | distance(Compared<Int>)
  | seats(Compared<Int>)
  // Something isn't known.
  | time_has_passed
  | landed_in_future
  | no_pilot_approvals
  | no_report
  | reports_conflict
  | report_dated_in_future
  | report_expired
  | no_weather
  | weather_not_valid
  | no_tables
  | no_surface_factor
  | slope_off_table(Reading<Tenths>)
  | wind_off_table(Reading<Tenths>)
  | gust_off_table(Reading<Tenths>)
  | altitude_off_table(Reading<Int>)
  | temperature_off_table(Reading<Int>)
  | weight_off_table(Reading<Int>)
  | blank_table_cell

pub Finding is Json { tag = :member("condition") }

pub fn Finding.breaks_a_limit(self) -> Bool {
  match self {
    :strip_closed | :pilot_not_approved => true
    :tailwind(_) | :crosswind(_) | :visibility(_) | :cloud_base(_) => true
    :max_payload(_) | :max_weight(_) | :distance(_) | :seats(_) => true
    :time_has_passed | :landed_in_future => false
    :no_pilot_approvals | :no_weather | :weather_not_valid => false
    :no_report | :reports_conflict | :report_dated_in_future | :report_expired => false
    :no_tables | :no_surface_factor | :blank_table_cell => false
    :slope_off_table(_) | :wind_off_table(_) | :gust_off_table(_) => false
    :weight_off_table(_) | :altitude_off_table(_) | :temperature_off_table(_) => false
  }
}

pub spec fn has_broken_limit(findings: [Finding]) -> Bool {
  any finding in findings { finding.breaks_a_limit() }
}

// A broken limit settles the matter, whatever else is unknown.
pub fn verdict_on(findings: [Finding]) -> Verdict {
  claim (result == :within_limits) == findings.is_empty()
  claim (result == :outside_limits) == has_broken_limit(findings)

  if findings.is_empty() { return :within_limits }
  if findings.any(finding => finding.breaks_a_limit()) { return :outside_limits }
  :insufficient_information
}

pub fn better(a: Verdict, b: Verdict) -> Verdict {
  if Int(a) <= Int(b) { a } else { b }
}

pub fn worse(a: Verdict, b: Verdict) -> Verdict {
  if Int(a) >= Int(b) { a } else { b }
}
