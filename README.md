# Highland airstrip planning check

Screens a planned visit to a short, sloping airstrip against the strip's conditions and the
operator's performance tables. It answers **within limits**, **outside limits** or **insufficient
information**, with the greatest payload and the condition that restricts it.

It's a check before the pilot decides. It knows nothing of terrain, climb gradients, balance or fuel
reserves. The figures in examples/plan.json are made up, and mustn't be used for a flight.

## The command

    stet build
    tmp/main --now 2027-01-07T07:00:00+10:00 examples/plan.json

prints

    WITHIN LIMITS with a payload of 600 kg
    Payload limit: 631 kg. At 632 kg:
      - landing uphill: needs 561 m with margins, and only 560 m is available

    landing uphill: within limits
      weighs 2850 kg, needs 555 m of 560 m, could carry 631 kg

    departure downhill: within limits
      weighs 2840 kg, needs 527 m of 560 m, could carry 688 kg

    This is a planning check. The decision is the pilot's.

Leave out `--now` for a real flight, and it uses the clock. `--json` prints the same as JSON. With
no file, it reads standard input. It exits with 0 for within limits, 1 for outside limits, 3 for
insufficient information, 2 for input that it can't read, and 4 if the answer couldn't be written.

## The library

    import ./plan { Plan }
    import ./screening { screen }

    fn payload_limit(plan_json: [u8], now: Moment) -> Int? {
      screen(Plan.from_json(plan_json), now).limit.payload_kg
    }

src/plan.stet has the input's types, and src/screening.stet the answer's. The library reads no file
or clock.

## A plan

Start from [examples/plan.json](examples/plan.json). Numbers are whole, except that slopes and a
correction's `at` may have one decimal place, and factors two. Times need an offset, as in `+10:00`.

| Part | What it holds |
|-|-|
| `aircraft` | Its weights, and tables for `landing` and `departure`. `distances_m` goes by weight, then pressure altitude, then temperature, with `null` for a cell that the manual leaves blank. `slope_factors` are at a slope in percent, negative downhill. `wind_factors` are at a headwind in knots, negative for a tailwind. |
| `operator` | Margins for `landing` and for `departure`: a distance factor, a factor for each surface, and weather limits. |
| `strip` | Its length, elevation, slope and uphill heading. `landing_direction` and `departure_direction` are `uphill`, `downhill` or `either`. Each of the `reports` says `dry`, `wet`, `soft` or `closed`, and may give a shorter `usable_length_m`. |
| `pilot_approvals` | The strips and aircraft that the pilot is approved for, and when. |
| `flight` | The crew's weight and the payload, and each leg's time, fuel on board and weather. The wind and the strip's heading have to use the same north. |

A leg's `weather`, the `reports`, `pilot_approvals`, a phase's tables or a surface's factor may be
left out. If it's needed, the flight can't pass. A leg's distance is

    table distance × slope factor × wind factor × surface factor × distance factor

with each table interpolated linearly. Pressure altitude is the elevation plus 30 ft for each hPa
that the QNH is below 1013, or minus that above it.

## What's proved

For every plan that gets an answer:
- It's within limits exactly when the landing and the departure each pass in a permitted direction,
  with that phase's own tables and margins. To pass, a leg needs an approved pilot, a current
  report, valid weather inside the operator's limits, weights inside the aircraft's, and a distance
  that fits before any rounding.
- The payload limit passes in that sense, and no greater whole payload does. If there's no limit, no
  payload passes. At least one restricting condition is always given.
- There's no pass and no limit if the newest strip report says closed, or has expired at the time of
  the check, the landing or the departure.
- No distance or factor is read from beyond the edge of its table.

src/rules.stet says what passing means, and src/harms.stet what must never happen.

## What's only tested

- The figures that those proofs start from: the values interpolated inside a table, the wind's
  components, each direction's heading and slope, and the choice of a surface's factor.
- Which of the two other verdicts a failing flight gets, which conditions are named, and the figures
  shown for each leg.
- Reading a plan, the printed answer and the exit codes.

The tests use figures worked by hand, and compare verdicts and limits with a separate plain model.
Ranges and the shape of tables are checked as a plan is read, and overflow is checked at run time.
