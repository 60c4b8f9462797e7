# Highland airstrip planning check

This is a library and a small command for dispatchers who serve a short, sloping airstrip. It
screens a planned visit against the strip's conditions and the operator's performance tables. A
visit has two legs, the landing and the departure, and both have to pass.

The answer is **within limits**, **outside limits** or **insufficient information**, with the
greatest payload and the condition that restricts it. Given a manifest, it also suggests what to
carry and what to leave behind.

It's a check before the pilot decides. It knows nothing of terrain, climb gradients, balance or fuel
reserves. The figures in examples/plan.json are made up, and mustn't be used for a flight.

## The command

From this folder, build the command and check the example plan as of 07:00 on its day:

    stet build
    tmp/main --now 2027-01-07T07:00:00+10:00 examples/plan.json

That prints:

    WITHIN LIMITS with a payload of 600 kg
    Payload limit: 631 kg. At 632 kg:
      - landing uphill: needs 561 m with margins, and only 560 m is available

    landing uphill: within limits
      weighs 2850 kg, needs 555 m of 560 m, this leg alone could carry 631 kg

    departure downhill: within limits
      weighs 2840 kg, needs 527 m of 560 m, this leg alone could carry 688 kg

    This is a planning check. The decision is the pilot's.

Leave out `--now` for a real flight, and it uses the clock. `--json` prints the same as JSON. With
no file, it reads standard input. It exits with 0 for within limits, 1 for outside limits, 3 for
insufficient information, 2 for input that it can't read, and 4 if the answer couldn't be written.

## The library

Add it to a Stet program with `stet add THIS_FOLDER highland/airstrip`.

    import highland/airstrip { Plan, screen }

    fn is_within_limits(plan_json: [u8], now: Moment) -> Bool {
      screen(Plan.from_json(plan_json), now).verdict == :within_limits
    }

For a flight with one payload, the answer's `load` is `:payload`, whose `limit` has the greatest
payload and what sets it. Otherwise it's `:manifest`, with a limit for each leg, and `advice` on
what to carry. `briefing` puts it all in words. Go by the verdict, since a payload under the limit
can still be too light for the tables, or need too many seats.
[airstrip.stet](airstrip.stet) lists all that a caller can use. The library reads no file or clock.

`Plan.from_json` refuses a field that it doesn't know. To read a plan that's inside another
document, use `json.decode_strict`. Plain `json.decode` skips a misspelled field, so a flight could
pass without its gust or its shortened length.

## A plan

Start from [examples/plan.json](examples/plan.json). Numbers are whole, except that slopes and a
correction's `at` may have one decimal place, and factors two. Times need an offset, as in `+10:00`.

| Part | What it holds |
|-|-|
| `aircraft` | Its weights, and tables for `landing` and `departure`. `distances_m` goes by weight, then pressure altitude, then temperature, with `null` for a cell that the manual leaves blank. `slope_factors` are at a slope in percent, negative downhill. `wind_factors` are at a headwind in knots, negative for a tailwind. |
| `operator` | Margins for `landing` and for `departure`: a distance factor, a factor for each surface, and weather limits. |
| `strip` | Its length, elevation, slope and uphill heading. `landing_direction` and `departure_direction` are `uphill`, `downhill` or `either`. With `either`, one direction that passes is enough, since the pilot chooses. Each of the [`reports`](#strip-reports) says `dry`, `wet`, `soft` or `closed`, and may give a shorter `usable_length_m`. |
| `pilot_approvals` | The strips and aircraft that the pilot is approved for, and when. |
| `flight` | The crew's weight, either one `payload_kg` for both legs or a [`manifest`](#a-manifest), and each leg's time, fuel on board and [weather](#weather). It's one visit, so a departure before the landing is refused, though both may be at the same moment. `landed` is optional, and is for [checking again from the ground](#checking-again-from-the-ground). |

A leg's `weather`, the `reports`, `pilot_approvals`, a phase's tables or a surface's factor may be
left out. If it's needed, the flight can't pass. A leg's distance is

    table distance × slope factor × wind factor × surface factor × distance factor

with each table interpolated linearly. Pressure altitude is the elevation plus 30 ft for each hPa
that the QNH is below 1013, or minus that above it.

A table that runs backward could pass an overloaded flight, so a plan is refused if
- a distance falls as the weight, the pressure altitude or the temperature rises, with the other two
  held, even across blank cells,
- a landing's slope factor grows as the slope rises, or a departure's falls, or
- a wind factor grows as the headwind rises.

Equal figures are accepted. This also refuses a deliberate penalty for a steep slope, as for landing
up it or departing down it. Such a penalty belongs in the operator's `distance_factor`.

A `wet` or `soft` factor that's below the same phase's `dry` one is refused too. It may be equal,
and wet and soft aren't compared with each other.

Check the other figures yourself. A slip in a factor, the fuel or the crew's weight can't be
noticed, nor can a square table with its rows and columns swapped.

## Weather

Each leg is judged by its own `weather` alone, even if the other leg's covers the same time. That
weather has to be valid at the leg's time.

`cloud_base_ft` is the height above the strip, and not above sea level. A height above sea level can
pass cloud that's too low.

The wind and the strip's heading have to use the same north. There's no way to say that a wind is
variable, so enter a variable wind from its worst direction. A gust counts toward a tailwind or a
crosswind, and earns no headwind. Each of those is rounded to the worse tenth of a knot.

## Strip reports

The newest report gives the surface, and has to be good both at the time of the check and at the
leg's time. An older one never stands in for it.

A leg's length comes from the newest report that gives a `usable_length_m` and hasn't expired at
either of those times. If several tie, it's the shortest, and if there's none, it's the strip's
`length_m`. So a newer report that says just `wet` doesn't lift a shortening. To lift one early,
give the full length in a newer report. A [landing that's over](#checking-again-from-the-ground)
can leave out the reports made since.

A plan is refused if any report, even one that has expired,
- expires more than 14 days (336 hours) after it was observed, as when a year is mistyped, or
- gives a `usable_length_m` that's greater than the strip's `length_m`, as when it's in feet. It may
  be equal.

A smaller slip in a date or a length can't be noticed. A shortening that lasts over 14 days has to
be reported again, or go in the strip's own `length_m`.

## A manifest

A real visit unloads and reloads. To check that, give the flight a `manifest` in place of
`payload_kg`, with the most important item first. [examples/manifest.json](examples/manifest.json)
is the same plan with `"seats": 5` for the aircraft, and these items:

    "manifest": [
      { "name": "Nurse", "kg": 70, "travels": "in", "seats": 1, "party": "clinic" },
      { "name": "Rice", "kg": 300, "travels": "in" },
      { "name": "Teacher", "kg": 80, "travels": "through", "seats": 1 },
      { "name": "Roofing", "kg": 200, "travels": "in" },
      { "name": "Coffee", "kg": 400, "travels": "out" },
      { "name": "Vaccines", "kg": 30, "travels": "in", "party": "clinic" },
      { "name": "Peanuts", "kg": 150, "travels": "out" },
      { "name": "Mail", "kg": 20, "travels": "through" },
      { "name": "Patient", "kg": 65, "travels": "out", "seats": 3, "must_fly": true }
    ]

Check it in the same way:

    tmp/main --now 2027-01-07T07:00:00+10:00 examples/manifest.json

That prints:

    OUTSIDE LIMITS with 700 kg in and 715 kg out
    Landing payload limit: 631 kg. At 632 kg:
      - landing uphill: needs 561 m with margins, and only 560 m is available
    Departure payload limit: 688 kg. At 689 kg:
      - departure downhill: needs 561 m with margins, and only 560 m is available

    landing uphill: outside limits
      weighs 2950 kg, needs 571 m of 560 m, this leg alone could carry 631 kg
      - needs 571 m with margins, and only 560 m is available

    departure downhill: outside limits
      weighs 2955 kg, needs 570 m of 560 m, this leg alone could carry 688 kg
      - needs 570 m with margins, and only 560 m is available

    Suggested load: 500 kg in and 565 kg out. Leave behind:
      - Roofing: landing 69 kg over
      - Peanuts: departure 27 kg over

    This is a planning check. The decision is the pilot's.

| An item's | What it holds |
|-|-|
| `name` | No two items may have the same one. |
| `kg` | A whole number from 1. Neither leg's items may come to over 100,000 kg. |
| `travels` | `in` is aboard for the landing, `out` for the departure, and `through` for both. |
| `seats` | Optional, 0 to 1,000. If any item takes one, the aircraft has to give its passenger `seats`, also 0 to 1,000. |
| `party` | An optional label. Items that share one fly or stay together. |
| `must_fly` | Optional. If it's true, it binds the item's whole party. |

A manifest is refused if two party labels differ, but are the same once spaces (U+0020) are removed
and A to Z are made lower case, as `"Kila"` and `"kila "` are. The message gives both labels. Any
other misspelling can't be noticed, and makes a separate party. Items' names are compared exactly.

Each leg is judged with the items that are aboard for it, and is also outside limits if they take
more seats than the aircraft has. **The verdict and the exit code are for the whole manifest,** and
not for the suggested load. Each leg has its own payload limit, which is about weight alone.

A load fits if neither leg exceeds its payload limit or the seats. The suggested load takes every
party that must fly, and then each other party that still fits, in the order of their first items.
For each item that's left, it says by how much adding its party would exceed each limit. There's no
suggestion in these cases, and the first that applies is given:

| Reason | When |
|-|-|
| `no_limit` | A leg has no payload limit. |
| `must_fly` | What must fly doesn't fit. Once the flight has landed, that includes all that came in. |
| `off_table` | The chosen load fits but doesn't pass, as when it's too light for a table. |

In place of `payload_kg` and `limit`, the JSON has
- `landing` and `departure`, each with its `payload_kg`, the `seats` that are taken and its `limit`,
- `suggestion`, or null. It has `landing_kg`, `departure_kg`, `carry` and `leave`, and each entry of
  `leave` is like `{"name": "Roofing", "over": [{"phase": "landing", "unit": "kg", "by": 69}]}`, and
- `no_suggestion`, which is the reason, or null.

## Checking again from the ground

A leg whose time has passed names `time_has_passed`, and can't pass. So to check a visit again once
the aircraft is down,
1. give the flight `"landed": true`, and make the landing's `at` the time that it landed,
2. keep the landing's fuel and weather as they were then, since that weather only has to be valid at
   the landing's time,
3. bring the departure's time, fuel and weather up to date, and add any new strip report, and
4. enter the outbound load as it was weighed, keeping all that came in on the manifest. A
   `payload_kg` still serves both legs.

With just `"landed": true` added, examples/plan.json gets the same answer from 08:30 to 09:15 as it
did at 07:00. After that, the departure's own time has passed. Before it, the landing names
`landed_in_future`, which counts as missing information.

Once the landing's time has come, its own report is the newest one observed at or before that time.
If there is one, it hasn't expired at the time of the check, and no report of the same moment
disagrees, the landing is judged as if no later report had been made. That goes for its length too,
and whether the strip has since got worse or better. Otherwise the landing is judged with all the
reports, as the departure always is.

Only `out` items can now be left behind. The suggested load starts with every `in` and `through`
item and all that must fly, each with its whole party, and then takes the rest in the usual order.
So an `out` item must fly if its party has an `in` or `through` item. At 08:50,
examples/manifest.json with `"landed": true` and without Roofing gets

    Suggested load: 500 kg in and 565 kg out. Leave behind:
      - Peanuts: departure 27 kg over

With Roofing, the 700 kg that came in is over the landing's limit, so there's no suggestion, and the
reason is `must_fly`. The departure's own limit is still shown.

Once the flight has landed, a `through` item can't be unloaded, even if that would let the departure
pass. And a landing that fails on its weather leaves no suggested load, since that leg has no limit.

## What's proved

Every plan that's accepted gets an answer: `screen` always ends, and never overflows or panics. The
rest is about that answer.

**What it takes to pass.** A load passes a leg, in a direction that the strip permits for it, when
all of these hold:
- The leg's time hasn't passed, or it's a landing that's marked as landed and whose time has come.
- The pilot is approved for that strip and aircraft at the leg's time.
- The [report that judges the leg](#strip-reports) is still good, and doesn't say closed.
- The leg's weather is valid and inside the operator's limits, with no gust beyond the wind table.
- The load is within the aircraft's maximum payload and weight.
- The leg's own tables and margins give a distance, which fits the usable length before any
  rounding.

**The verdict**
- It's within limits exactly when each leg's load passes and has enough seats. With a manifest, a
  leg's load is just the items that are aboard for it.
- It's outside limits exactly when a leg is known to break a limit in every permitted direction,
  whatever else is missing. Any other flight has insufficient information.
- Each leg is shown in each of its permitted directions, and in no other. The verdict, weight,
  length and conditions that are shown there follow the same rules, with the right figures.

**Payload limits.** These are about weight, and ignore seats. One `payload_kg` has a limit for both
legs together, and a manifest has one for each leg. A "could carry" figure is for one leg in one
direction, so a leg that may go either way can carry far less in its worse one.
- Each limit and "could carry" figure passes, and no greater whole payload does. If none is given,
  no payload passes.
- A leg with a lighter payload and enough seats is never outside limits, though the tables may have
  no figure for it.
- The conditions that are named for a limit are exactly those that stop a leg at one kilogram more,
  in a direction that can take the limit itself.
- With no limit, at least one condition is named, and they're exactly those that stop a leg at the
  payload in "No payload passes. At … kg". That's the lightest payload, from 0 to the aircraft's
  maximum, that the most distance tables cover. A table counts once its leg has a report, weather
  and factors.

**The suggested load**
- It holds all that must fly, and never splits a party. Once the flight has landed, every `in` and
  `through` item must fly.
- No party that's left behind could be added to it and still be within limits. A party is never left
  to make room for a later one that doesn't have to fly.
- Its weights, the names that it carries and leaves, and each amount over a limit are exact.
- If there's no suggestion, the first of the [three reasons](#a-manifest) that applies is given.
- A manifest that's within limits always gets a suggestion, with nothing left behind.

**Reports, and a flight that has landed**
- No flight passes while the newest report of all says closed or has expired. Once every report has
  expired, no distance or length is shown.
- A shortened length that's reported by a leg's time holds for that leg until it expires, or until a
  newer unexpired report gives a length.
- While a finished landing's own report is good, nothing reported later changes that landing's
  verdict, conditions or "could carry" figure.
- Marking a flight as landed never changes the departure's verdict, conditions or "could carry"
  figure.

**The figures**
- A figure that's read from a table is its exact linear interpolation, and lies between the cells
  around it. None is read from beyond an edge, or if one of those cells is blank.
- The distance that's shown is exact, with all its factors, and then rounded up to a meter.
- Going downhill reverses the slope and the heading, and each surface gets its own factor.
- The wind is split by its angle to that heading, using the gust wherever that's worse. Less
  headwind, or more tailwind, never gets a smaller wind factor.
- Hotter air, a higher pressure altitude, or a worse slope (more downhill to land, more uphill to
  depart) never shows a shorter distance, all else being equal.

The main claims are on `screen`, in src/screening.stet. Those in src/harms/ guard against a slip in
the rules themselves, by saying what must never happen. For example, no load passes if even the
kindest neighboring figures in the manual would overrun the strip.

## What's checked on every call

A suggested load, entered as the whole manifest and checked at the same moment, is within limits.
That's proved, but it holds because the program tries the load that it chose, and gives `off_table`
if it doesn't pass. Some other choice of items might then still pass.

A plan is checked as it's read or built, for its ranges, the shape of its tables and each refusal
that's described above. The proofs rely on those checks.

## What's only tested

- The headwind, tailwind and crosswind are the true ones, rounded to the worse tenth of a knot. They
  come from a list of cosines, which every proved rule about wind takes on trust. Every angle and
  speed is tried.
- Conditions and an item's amounts over come in the right order, and none is named twice.
- Good tables, manifests, reports and surface factors are accepted, including tables with equal
  figures or blank cells.
- Party labels that differ only in spaces or case are refused. In the proofs, a party is the items
  with exactly the same label.
- A plan is read correctly, and the printed answer, its JSON and the exit codes are right.

The tests use figures worked by hand, and compare the verdicts and limits of the flight and of each
leg, and the suggested load, with a separate plain model. `stet prove` checks the proofs, and
`stet test --scripts` runs the tests. [AGENTS.md](AGENTS.md) says where things are in the code.
