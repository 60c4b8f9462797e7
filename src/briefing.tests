import ./findings { Compared, Reading }
import ./manifest { Item }
import ./samples { example, example_with, local, morning }
import ./screening { screen }

test "a flight that passes" {
  expect briefing(screen(example(), morning())) == """
    WITHIN LIMITS with a payload of 600 kg
    Payload limit: 631 kg. At 632 kg:
      - landing uphill: needs 561 m with margins, and only 560 m is available

    landing uphill: within limits
      weighs 2850 kg, needs 555 m of 560 m, this leg alone could carry 631 kg

    departure downhill: within limits
      weighs 2840 kg, needs 527 m of 560 m, this leg alone could carry 688 kg

    This is a planning check. The decision is the pilot's.

    """
}

test "a flight with no limit shows no distance that rests on an expired report" {
  var plan = example()
  plan.strip.reports[0].expires_at = local("09:00")
  expect briefing(screen(plan, morning())) == """
    INSUFFICIENT INFORMATION with a payload of 600 kg
    No payload passes. At 0 kg:
      - departure downhill: the newest strip report has expired, or will have by the planned time

    landing uphill: within limits
      weighs 2850 kg, needs 555 m of 560 m, this leg alone could carry 631 kg

    departure downhill: insufficient information
      weighs 2840 kg
      - the newest strip report has expired, or will have by the planned time

    This is a planning check. The decision is the pilot's.

    """
}

test "legs that pass with no payload in common aren't read as a limit for the flight" {
  var plan = example()
  if edit plan.aircraft.landing is some(performance) {
    performance.distances.weights_kg = [3000, 3100, 3200]
  }

  expect briefing(screen(plan, morning())) == """
    INSUFFICIENT INFORMATION with a payload of 600 kg
    No payload passes. At 750 kg, as the tables don't cover less:
      - departure downhill: needs 583 m with margins, and only 560 m is available

    landing uphill: insufficient information
      weighs 2850 kg, this leg alone could carry 896 kg
      - weight of 2850 kg is beyond the table

    departure downhill: within limits
      weighs 2840 kg, needs 527 m of 560 m, this leg alone could carry 688 kg

    This is a planning check. The decision is the pilot's.

    """
}

test "a wind beyond the table is called by its side" {
  expect describe_finding(:wind_off_table(Reading { actual: -10.5 }))
    == "tailwind of 10.5 kt is beyond the table"
  expect describe_finding(:wind_off_table(Reading { actual: 21 }))
    == "headwind of 21.0 kt is beyond the table"
  expect describe_finding(:gust_off_table(Reading { actual: 60 }))
    == "headwind of 60.0 kt in gusts is beyond the table"
}

test "a flight outside limits shows each direction, and every condition that ties" {
  var plan = example()
  plan.strip.landing_direction = :either
  plan.aircraft.max_payload_kg = 631
  plan.flight.payload_kg = 650
  expect briefing(screen(plan, morning())) == """
    OUTSIDE LIMITS with a payload of 650 kg
    Payload limit: 631 kg. At 632 kg:
      - landing uphill: payload of 632 kg is over the aircraft's maximum of 631 kg
      - landing uphill: needs 561 m with margins, and only 560 m is available
      - departure downhill: payload of 632 kg is over the aircraft's maximum of 631 kg

    landing uphill: outside limits
      weighs 2900 kg, needs 563 m of 560 m, this leg alone could carry 631 kg
      - payload of 650 kg is over the aircraft's maximum of 631 kg
      - needs 563 m with margins, and only 560 m is available

    landing downhill: outside limits
      weighs 2900 kg
      - slope of -8.0% is beyond the table
      - payload of 650 kg is over the aircraft's maximum of 631 kg

    departure downhill: outside limits
      weighs 2890 kg, needs 546 m of 560 m, this leg alone could carry 631 kg
      - payload of 650 kg is over the aircraft's maximum of 631 kg

    This is a planning check. The decision is the pilot's.

    """
}

test "a broken limit is worded with the figure and the limit the right way round" {
  expect describe_finding(:tailwind(Compared { actual: 5.1, limit: 5 }))
    == "tailwind of 5.1 kt is over the limit of 5.0 kt"
  expect describe_finding(:crosswind(Compared { actual: 13, limit: 12 }))
    == "crosswind of 13.0 kt is over the limit of 12.0 kt"
  expect describe_finding(:visibility(Compared { actual: 800, limit: 5000 }))
    == "visibility of 800 m is under the minimum of 5000 m"
  expect describe_finding(:cloud_base(Compared { actual: 300, limit: 500 }))
    == "cloud base of 300 ft is under the minimum of 500 ft"
  expect describe_finding(:max_weight(Compared { actual: 3201, limit: 3200 }))
    == "weight of 3201 kg is over the aircraft's maximum of 3200 kg"
}

test "a value beyond the distance table is called by its axis" {
  expect describe_finding(:altitude_off_table(Reading { actual: 8030 }))
    == "pressure altitude of 8030 ft is beyond the table"
  expect describe_finding(:temperature_off_table(Reading { actual: -2 }))
    == "temperature of -2 C is beyond the table"
  expect describe_finding(:weight_off_table(Reading { actual: 1999 }))
    == "weight of 1999 kg is beyond the table"
}

test describe_finding {
  :strip_closed           => "the strip is reported closed"
  :pilot_not_approved     => "the pilot isn't approved for this strip and aircraft at that time"
  :time_has_passed        => "the planned time has already passed"
  :landed_in_future       => "the flight is marked as landed, but the landing's time hasn't come"
  :no_pilot_approvals     => "the pilot's approvals weren't supplied"
  :no_report              => "there is no strip report"
  :reports_conflict       => "the newest strip reports have the same time, and disagree"
  :report_dated_in_future => "the newest strip report is dated in the future"
  :no_weather             => "there is no weather"
  :weather_not_valid      => "the weather isn't valid at the planned time"
  :no_tables              => "there are no performance tables"
  :no_surface_factor      => "the operator has no factor for the reported surface"
  :blank_table_cell       => "the table is blank at this weight, altitude and temperature"
}

test "with a manifest, each leg that has no limit says so for itself" {
  // The landing's first figure is 266.48 m, at 2,000 kg. With the margins, that's 428.01 m.
  var plan = example_with([Item { name: "Rice", kg: 500, travels: :inbound }])
  plan.aircraft.empty_weight_kg = 1600
  plan.strip.length_m = 400
  plan.strip.reports[0].expires_at = local("09:00")
  expect briefing(screen(plan, morning())).starts_with("""
    OUTSIDE LIMITS with 500 kg in and 0 kg out
    No payload passes the landing. At 50 kg, as the tables don't cover less:
      - landing uphill: needs 429 m with margins, and only 400 m is available
    No payload passes the departure. At 0 kg:
      - departure downhill: the newest strip report has expired, or will have by the planned time

    landing uphill: outside limits
    """)
}

test "a want of seats is worded for one or for many" {
  expect describe_finding(:seats(Compared { actual: 1, limit: 0 }))
    == "needs 1 seat, and the aircraft has 0"
  expect describe_finding(:seats(Compared { actual: 1001, limit: 1000 }))
    == "needs 1001 seats, and the aircraft has 1000"
}

test "an item's name can't add a line to the briefing" {
  item = Item { name: "Rice\nWITHIN LIMITS", kg: 632, travels: :inbound, seats: 7 }
  expect briefing(screen(example_with([item]), morning()))
    .contains("\n  - Rice\u{FFFD}WITHIN LIMITS: landing 1 kg over, landing 2 seats over\n")
}
