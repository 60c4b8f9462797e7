# Highland airstrip planning check

Screens a planned visit to a short, sloping airstrip against the strip's conditions and the
operator's performance tables. It answers **within limits**, **outside limits** or **insufficient
information**, with the greatest payload and the condition that restricts it.

It's a check before the pilot decides. It knows nothing of terrain, climb gradients, balance or fuel
reserves. The figures in examples/plan.json are made up, and mustn't be used for a flight.

## The command

    stet build
    tmp/main --now 2027-01-07T07:00:00+10:00 examples/plan.json

prints

    WITHIN LIMITS with a payload of 600 kg
    Payload limit: 631 kg. At 632 kg:
      - landing uphill: needs 561 m with margins, and only 560 m is available

    landing uphill: within limits
      weighs 2850 kg, needs 555 m of 560 m, this leg alone could carry 631 kg

    departure downhill: within limits
      weighs 2840 kg, needs 527 m of 560 m, this leg alone could carry 688 kg

    This is a planning check. The decision is the pilot's.

Leave out `--now` for a real flight, and it uses the clock. `--json` prints the same as JSON. With
no file, it reads standard input. It exits with 0 for within limits, 1 for outside limits, 3 for
insufficient information, 2 for input that it can't read, and 4 if the answer couldn't be written.

## The library

Add it to a Stet program with `stet add THIS_FOLDER highland/airstrip`.

    import highland/airstrip { Plan, screen }

    fn is_within_limits(plan_json: [u8], now: Moment) -> Bool {
      screen(Plan.from_json(plan_json), now).verdict == :within_limits
    }

The answer's `limit` has the greatest payload and what sets it, and `briefing` puts it all in words.
Go by the verdict, since a payload under the limit can still be too light for the tables.
[airstrip.stet](airstrip.stet) lists all that a caller can use. The library reads no file or clock.

## A plan

Start from [examples/plan.json](examples/plan.json). Numbers are whole, except that slopes and a
correction's `at` may have one decimal place, and factors two. Times need an offset, as in `+10:00`.

| Part | What it holds |
|-|-|
| `aircraft` | Its weights, and tables for `landing` and `departure`. `distances_m` goes by weight, then pressure altitude, then temperature, with `null` for a cell that the manual leaves blank. `slope_factors` are at a slope in percent, negative downhill. `wind_factors` are at a headwind in knots, negative for a tailwind. |
| `operator` | Margins for `landing` and for `departure`: a distance factor, a factor for each surface, and weather limits. |
| `strip` | Its length, elevation, slope and uphill heading. `landing_direction` and `departure_direction` are `uphill`, `downhill` or `either`. Each of the `reports` says `dry`, `wet`, `soft` or `closed`, and may give a shorter `usable_length_m`. |
| `pilot_approvals` | The strips and aircraft that the pilot is approved for, and when. |
| `flight` | The crew's weight and the payload, and each leg's time, fuel on board and weather. It's one visit, so a departure before the landing is refused, though both may be at the same moment. The wind and the strip's heading have to use the same north. |

A leg's `weather`, the `reports`, `pilot_approvals`, a phase's tables or a surface's factor may be
left out. If it's needed, the flight can't pass. A leg's distance is

    table distance × slope factor × wind factor × surface factor × distance factor

with each table interpolated linearly. Pressure altitude is the elevation plus 30 ft for each hPa
that the QNH is below 1013, or minus that above it.

A table that runs backward could pass an overloaded flight, so a plan is refused if
- a distance falls as the weight, the pressure altitude or the temperature rises, with the other two
  held, even across blank cells,
- a landing's slope factor grows as the slope rises, or a departure's falls, or
- a wind factor grows as the headwind rises.

Equal figures are accepted. This also refuses a deliberate penalty for a steep slope, as for landing
up it or departing down it. Such a penalty belongs in the operator's `distance_factor`.

A `wet` or `soft` factor that's below the same phase's `dry` one is refused too. It may be equal,
and wet and soft aren't compared with each other.

## What's proved

Every plan that's accepted gets an answer: `screen` always ends, and never overflows or panics. No
such plan departs before it lands. The rest is about that answer.

**The verdict**
- It's within limits exactly when the landing and the departure each pass in a permitted direction,
  with that phase's own tables and margins. To pass, a leg needs an approved pilot, a current
  report, valid weather inside the operator's limits, no gust beyond the wind table, weights inside
  the aircraft's, and a distance that fits before any rounding.
- It's outside limits exactly when one leg is known to break a limit in every permitted direction.
  Any other flight has insufficient information.

**The payload limit**
- It passes, and no greater whole payload does. If there's no limit, no payload passes.
- The conditions named for it are exactly those that fail one kilogram over it, on a leg that can't
  take that kilogram, in a permitted direction that could take the limit. All that tie are named.
- With no limit, they're those that stop a leg at the payload shown. There's always at least one.
  That payload is the lightest, up to the aircraft's maximum, that both distance tables cover.
  Failing that, it's the lightest that one covers, or else 0. A table is ignored while its leg lacks
  a report, weather or a factor.
- A payload under the limit is never outside limits, though the tables may have no figure for it.

**Each leg**
- It's shown in each of its permitted directions, and in no other. Its verdict, its weight and its
  conditions, with the figures that they quote, follow the same rules.
- Its distance is the exact one, rounded up to a meter. The length beside it is the strip's, or the
  current report's if that's shorter. Once every report has expired, neither is shown.
- What it "could carry" passes in that direction, and no greater payload does. That says nothing of
  the other leg.

**The figures**
- A distance or a factor is the exact linear interpolation of its table, and lies between the cells
  around it. None is read from beyond an edge, or from beside a blank cell.
- Going downhill reverses the slope and the heading, and each surface gets its own factor.
- The wind is split by its angle to that heading, using the gust wherever that's worse. This takes a
  list of cosines on trust, and that list is only tested.
- Less headwind, or more tailwind, never gets a smaller wind factor.
- Hotter air, a higher pressure altitude, or a worse slope (more downhill to land, more uphill to
  depart) never shows a shorter distance, all else being equal.

**What never happens.** No pass, limit or "could carry" figure is given for a leg with
- a newest strip report that says closed, or has expired at the time of the check or of that leg,
- a pilot who isn't approved for that strip and aircraft at that time,
- a weight over the aircraft's maximum, or beyond its table,
- a wind over the tailwind limit that's straight behind it on a one-way strip, or
- a strip that's too short, with the operator's margins, even by the most favorable of the
  neighboring cells and slope factors and of all the wind factors.

Nor does one rest on a direction in which the gust's headwind, rounded down to a tenth of a knot, is
above the leg's wind table.

The main claims are on `screen`, in src/screening.stet. Most of their terms are defined in
src/rules.stet, reasons.stet, figures.stet and interpolation.stet. The files named `*harms.stet` say
what must never happen, straight from the plan's own figures.

## What's only tested

- The cosines, and so that a wind is rounded to the worse tenth of a knot. Every angle and speed is
  tried.
- The order of the conditions, and that none is named twice.
- That tables which run the right way are accepted, equal figures and blank cells included.
- Reading a plan, the printed answer, its JSON and the exit codes.

The tests use figures worked by hand, and compare the verdicts and limits of the flight and of each
leg with a separate plain model.

## What's checked at run time

Ranges and the shape of tables are checked as a plan is read or built, and so is that no table runs
backward, and that the departure isn't before the landing. The proofs rely on those checks.
