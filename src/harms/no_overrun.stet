// No aircraft is sent to a strip that's too short for it. no_ignored_report.stet says the same of a
// strip that a report has shortened.
import ../lemmas/best_case { BestCase, offered_load_fits }
import ../lemmas/last_word { available_length_keeps_within, is_last_word }
import ../lemmas/offers { offers_on }
import ../plan { Phase, Plan }
import ../rules { Attempt }
import ../screening { screen }
import ../strip { Report }

// If even the best case, with the operator's margin, is longer than the strip, that load isn't
// offered.
pub proof fn never_on_a_strip_too_short(
  plan: Plan,
  now: Moment,
  phase: Phase,
  payload_kg: Int,
  newest: Report,
  best: BestCase,
) {
  spec terms = plan.terms(phase)

  require plan.strip.reports.has(newest), is_last_word(newest, plan, now, phase)
  require best.is_for(plan, terms, newest, payload_kg)

  claim if screen(plan, now) returns assessment and offers_on(assessment, phase, payload_kg) {
    best.fits(terms, plan.strip.length_m)
  }

  offered_load_fits(plan, now, phase, payload_kg, newest, best)
  available_length_keeps_within(Attempt { plan, now, phase, direction: :uphill })
}
