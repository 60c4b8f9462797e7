import ./findings { Reading }
import ./samples { example, local, morning }
import ./screening { screen }

test "a flight that passes" {
  expect briefing(screen(example(), morning())) == """
    WITHIN LIMITS with a payload of 600 kg
    Payload limit: 631 kg. At 632 kg:
      - landing uphill: needs 561 m with margins, and only 560 m is available

    landing uphill: within limits
      weighs 2850 kg, needs 555 m of 560 m, could carry 631 kg

    departure downhill: within limits
      weighs 2840 kg, needs 527 m of 560 m, could carry 688 kg

    This is a planning check. The decision is the pilot's.

    """
}

test "a flight with no limit shows no distance that rests on an expired report" {
  var plan = example()
  plan.strip.reports[0].expires_at = local("09:00")
  expect briefing(screen(plan, morning())) == """
    INSUFFICIENT INFORMATION with a payload of 600 kg
    No payload passes. At 0 kg:
      - departure downhill: the newest strip report has expired by the planned time

    landing uphill: within limits
      weighs 2850 kg, needs 555 m of 560 m, could carry 631 kg

    departure downhill: insufficient information
      weighs 2840 kg
      - the newest strip report has expired by the planned time

    This is a planning check. The decision is the pilot's.

    """
}

test "a wind beyond the table is called by its side" {
  expect describe_finding(:wind_off_table(Reading { actual: -10.5 }))
    == "tailwind of 10.5 kt is beyond the table"
  expect describe_finding(:wind_off_table(Reading { actual: 21 }))
    == "headwind of 21.0 kt is beyond the table"
}
