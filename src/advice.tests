import ./assessment { Assessment }
import ./briefing { briefing }
import ./findings { Verdict }
import ./manifest { Item }
import ./samples {
  a_meter_short, example_with, local, make_departure_hot, manifest_of, morning, on_departure,
  on_landing, rice_and_coffee,
}
import ./screening { screen }
import ./suggestion { Suggestion }

fn suggestion_of(assessment: Assessment) -> Suggestion {
  :suggestion(chosen) = manifest_of(assessment).advice else panic("there's no suggestion")
  chosen
}

test "each leg of a manifest is judged with its own payload, and has its own limit" {
  (coffee_kg, verdict) = each((330, Verdict.within_limits), (331, Verdict.outside_limits))
  var plan = rice_and_coffee(600, coffee_kg)
  make_departure_hot(edit plan)
  assessment = screen(plan, morning())
  expect assessment.verdict == verdict
  expect assessment.runs.map(run => run.weight_kg) == [2850, 2240 + coffee_kg]

  ManifestAssessment { landing, departure, .. } = manifest_of(assessment)
  expect landing.payload_kg == 600 and departure.payload_kg == coffee_kg
  expect landing.limit
    == Limit { payload_kg: 631, stopped_at_kg: 632, set_by: [on_landing(a_meter_short)] }
  expect departure.limit
    == Limit { payload_kg: 330, stopped_at_kg: 331, set_by: [on_departure(a_meter_short)] }
  expect briefing(assessment).contains(
    if coffee_kg == 330 {
      "600 kg in and 330 kg out. Nothing is left behind.\n"
    } else {
      "600 kg in and 0 kg out. Leave behind:\n  - Coffee: departure 1 kg over\n"
    }
  )
}

test "of the reasons for no suggestion, the first that applies is given" {
  // The landing could carry 931 kg, and an empty departure is too light for its table.
  var plan = example_with([Item { name: "Tractor", kg: 932, travels: :inbound, must_fly: true }])
  plan.aircraft.empty_weight_kg = 1600
  expect manifest_of(screen(plan, local("09:00"))).advice == :no_suggestion(:no_limit)
  expect manifest_of(screen(plan, morning())).advice == :no_suggestion(:must_fly)

  plan.flight.landing.fuel_kg -= 1
  expect manifest_of(screen(plan, morning())).advice == :no_suggestion(:off_table)
}

test "a load that's only too light once something is left isn't suggested" {
  var plan = rice_and_coffee(932, 60)
  plan.aircraft.empty_weight_kg = 1600
  assessment = screen(plan, morning())
  expect assessment.verdict == :outside_limits
  expect manifest_of(assessment).advice == :no_suggestion(:off_table)
}

test "once landed, a through item outranks a more important one that's going out" {
  var plan = example_with([
    Item { name: "Coffee", kg: 650, travels: :outbound },
    Item { name: "Teacher", kg: 80, travels: :through, seats: 1 },
    Item { name: "Rice", kg: 500, travels: :inbound },
    Item { name: "Peanuts", kg: 150, travels: :outbound },
  ])
  before = suggestion_of(screen(plan, morning()))
  expect before.landing_kg == 500 and before.departure_kg == 650
  expect before.leave.map(item => item.name) == ["Teacher", "Peanuts"]

  plan.flight.landed = true
  assessment = screen(plan, local("08:50"))
  expect suggestion_of(assessment).carry == ["Teacher", "Rice", "Peanuts"]
  expect briefing(assessment).starts_with("OUTSIDE LIMITS with 580 kg in and 880 kg out\n")
  expect briefing(assessment)
    .contains("580 kg in and 230 kg out. Leave behind:\n  - Coffee: departure 192 kg over\n\n")
}
