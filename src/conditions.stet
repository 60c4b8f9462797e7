// The checks of a landing or a departure that don't depend on the payload.
import ./findings { Compared, Finding, Reading, has_broken_limit }
import ./plan { Phase, Plan, Terms }
import ./reasons
import ./reports { Reported }
import ./rules { Attempt }
import ./strip { Direction, Strip }
import ./tables { Tenths, factor_at }

pub fn standing_findings(
  plan: Plan,
  now: Moment,
  phase: Phase,
  direction: Direction,
  reported: Reported,
) -> List<Finding> {
  proved require reported.is_for(plan.strip, plan.terms(phase), now)
  claim result.is_empty() == rules.conditions_allow(plan, now, plan.terms(phase), direction)
  claim has_broken_limit(result)
    == Attempt { plan, now, phase, direction }.breaks_a_limit_at_any_load()
  claim every finding: Finding {
    result.has(finding)
      == reasons.holds_at_any_load(finding, Attempt { plan, now, phase, direction })
  }

  terms = plan.terms(phase)
  time_findings(terms, now)
    + pilot_findings(plan, terms.leg.at)
    + report_findings(reported, terms, proof_only(plan.strip), proof_only(now))
    + weather_findings(plan.strip, terms, direction)
    + table_findings(plan.strip, terms, direction)
}

// A leg that's been flown can't be in the future. Nor can any other be in the past, or a stale plan
// could pass on weather that has expired since its planned time.
fn time_findings(terms: Terms, now: Moment) -> List<Finding> {
  if terms.is_flown and terms.leg.at > now { return [:landed_in_future] }
  if not terms.is_flown and terms.leg.at < now { return [:time_has_passed] }
  []
}

fn pilot_findings(plan: Plan, time: Moment) -> List<Finding> {
  claim result.is_empty() == rules.is_approved(plan, time)
  claim has_broken_limit(result)
    == (plan.pilot_approvals is not none and not rules.is_approved(plan, time))
  claim every finding: Finding {
    result.has(finding) == reasons.holds_of_pilot(finding, plan, time)
  }

  approvals = plan.pilot_approvals else return [:no_pilot_approvals]
  is_approved = approvals.any(each => each.covers(plan.strip.name, plan.aircraft.model, time))
  if is_approved { [] } else { [:pilot_not_approved] }
}

fn report_findings(
  reported: Reported,
  terms: Terms,
  strip: ProofOnly<Strip>,
  now: ProofOnly<Moment>,
) -> List<Finding> {
  spec reports = rules.leg_reports(strip, terms, now)

  proved require reported.is_for(strip, terms, now)
  claim result.is_empty() == rules.has_usable_report(reports, terms, now)
  claim has_broken_limit(result)
    == (rules.current_report(reports, now, terms.leg.at)?.surface == :closed)
  claim every finding: Finding {
    result.has(finding) == reasons.holds_of_reports(finding, reports, terms, now)
  }

  factors = terms.margins.surface_factors
  match reported {
    :unknown(:missing) => [:no_report]
    :unknown(:conflicting) => [:reports_conflict]
    :unknown(:dated_in_future) => [:report_dated_in_future]
    :unknown(:expired) => [:report_expired]
    :known(state) if state.surface is :closed => [:strip_closed]
    :known(state) if factors.on(state.surface) is none => [:no_surface_factor]
    :known(_) => []
  }
}

fn weather_findings(strip: Strip, terms: Terms, direction: Direction) -> List<Finding> {
  claim result.is_empty() == rules.has_flyable_weather(strip, terms, direction)
  claim has_broken_limit(result) == rules.weather_breaks_a_limit(strip, terms, direction)
  claim every finding: Finding {
    result.has(finding) == reasons.holds_of_weather(finding, strip, terms, direction)
  }

  weather = terms.leg.weather else return [:no_weather]
  if not weather.covers(terms.leg.at) { return [:weather_not_valid] }

  margins = terms.margins
  wind = weather.wind(strip.heading(direction))
  tailwind = Compared { actual: -wind.headwind_kt, limit: Tenths(margins.max_tailwind_kt) }
  crosswind = Compared { actual: wind.crosswind_kt, limit: Tenths(margins.max_crosswind_kt) }
  visibility = Compared<Int> { actual: weather.visibility_m, limit: margins.min_visibility_m }
  cloud_base = Compared<Int> { actual: weather.cloud_base_ft, limit: margins.min_cloud_base_ft }

  var found = List<Finding>()
  if tailwind.actual > tailwind.limit { found.push(:tailwind(tailwind)) }
  if crosswind.actual > crosswind.limit { found.push(:crosswind(crosswind)) }
  if visibility.actual < visibility.limit { found.push(:visibility(visibility)) }
  if cloud_base.actual < cloud_base.limit { found.push(:cloud_base(cloud_base)) }
  found
}

fn table_findings(strip: Strip, terms: Terms, direction: Direction) -> List<Finding> {
  claim not has_broken_limit(result)
  claim every finding: Finding {
    result.has(finding) == reasons.holds_of_corrections(finding, strip, terms, direction)
  }

  performance = terms.performance else return [:no_tables]
  var found = List<Finding>()
  slope = strip.slope(direction)
  if factor_at(performance.slope_factors, slope) is none {
    found.push(:slope_off_table(Reading { actual: slope }))
  }

  if terms.leg.weather is some(weather) and weather.covers(terms.leg.at) {
    heading = strip.heading(direction)
    headwind = weather.wind(heading).headwind_kt
    gust = weather.gust_headwind(heading)
    if factor_at(performance.wind_factors, headwind) is none {
      found.push(:wind_off_table(Reading { actual: headwind }))
    } else if performance.wind_factors.all(point => point.at < gust) {
      found.push(:gust_off_table(Reading { actual: gust }))
    }
  }

  found
}
