// What must never be made of a strip's reports, said of plans and their answers alone.
import ./plan { Plan }
import ./screening { screen }

// A report that's meant for today never loses to another by being dated weeks or a year too early.
pub proof fn never_ranks_a_report_by_a_distant_date(plan: Plan, now: Moment) {
  claim if screen(plan, now) returns _ {
    every report in plan.strip.reports {
      if now < report.expires_at { now - report.observed_at < 336h }
    }
  }
}
