# Highland airstrip planning check

Screens a planned visit to a short, sloping airstrip against the strip's conditions and the
operator's performance tables. It answers **within limits**, **outside limits** or **insufficient
information**, with the greatest payload and the condition that restricts it. Given a manifest, it
also suggests what to carry and what to leave behind.

It's a check before the pilot decides. It knows nothing of terrain, climb gradients, balance or fuel
reserves. The figures in examples/plan.json are made up, and mustn't be used for a flight.

## The command

    stet build
    tmp/main --now 2027-01-07T07:00:00+10:00 examples/plan.json

prints

    WITHIN LIMITS with a payload of 600 kg
    Payload limit: 631 kg. At 632 kg:
      - landing uphill: needs 561 m with margins, and only 560 m is available

    landing uphill: within limits
      weighs 2850 kg, needs 555 m of 560 m, this leg alone could carry 631 kg

    departure downhill: within limits
      weighs 2840 kg, needs 527 m of 560 m, this leg alone could carry 688 kg

    This is a planning check. The decision is the pilot's.

Leave out `--now` for a real flight, and it uses the clock. `--json` prints the same as JSON. With
no file, it reads standard input. It exits with 0 for within limits, 1 for outside limits, 3 for
insufficient information, 2 for input that it can't read, and 4 if the answer couldn't be written.

## The library

Add it to a Stet program with `stet add THIS_FOLDER highland/airstrip`.

    import highland/airstrip { Plan, screen }

    fn is_within_limits(plan_json: [u8], now: Moment) -> Bool {
      screen(Plan.from_json(plan_json), now).verdict == :within_limits
    }

For a flight with one payload, the answer's `load` is `:payload`, whose `limit` has the greatest
payload and what sets it. Otherwise it's `:manifest`, with a limit for each leg, and `advice` on
what to carry. `briefing` puts it all in words. Go by the verdict, since a payload under the limit
can still be too light for the tables, or need too many seats.
[airstrip.stet](airstrip.stet) lists all that a caller can use. The library reads no file or clock.

`Plan.from_json` refuses a field that it doesn't know. To read a plan that's inside another
document, use `json.decode_strict`. Plain `json.decode` skips a misspelled field, so a flight could
pass without its gust or its shortened length.

## A plan

Start from [examples/plan.json](examples/plan.json). Numbers are whole, except that slopes and a
correction's `at` may have one decimal place, and factors two. Times need an offset, as in `+10:00`.

| Part | What it holds |
|-|-|
| `aircraft` | Its weights, and tables for `landing` and `departure`. `distances_m` goes by weight, then pressure altitude, then temperature, with `null` for a cell that the manual leaves blank. `slope_factors` are at a slope in percent, negative downhill. `wind_factors` are at a headwind in knots, negative for a tailwind. |
| `operator` | Margins for `landing` and for `departure`: a distance factor, a factor for each surface, and weather limits. |
| `strip` | Its length, elevation, slope and uphill heading. `landing_direction` and `departure_direction` are `uphill`, `downhill` or `either`. Each of the [`reports`](#strip-reports) says `dry`, `wet`, `soft` or `closed`, and may give a shorter `usable_length_m`. |
| `pilot_approvals` | The strips and aircraft that the pilot is approved for, and when. |
| `flight` | The crew's weight, either one `payload_kg` for both legs or a [`manifest`](#a-manifest), and each leg's time, fuel on board and [weather](#weather). It's one visit, so a departure before the landing is refused, though both may be at the same moment. `landed` is optional, and is for [checking again from the ground](#checking-again-from-the-ground). |

A leg's `weather`, the `reports`, `pilot_approvals`, a phase's tables or a surface's factor may be
left out. If it's needed, the flight can't pass. A leg's distance is

    table distance × slope factor × wind factor × surface factor × distance factor

with each table interpolated linearly. Pressure altitude is the elevation plus 30 ft for each hPa
that the QNH is below 1013, or minus that above it.

A table that runs backward could pass an overloaded flight, so a plan is refused if
- a distance falls as the weight, the pressure altitude or the temperature rises, with the other two
  held, even across blank cells,
- a landing's slope factor grows as the slope rises, or a departure's falls, or
- a wind factor grows as the headwind rises.

Equal figures are accepted. This also refuses a deliberate penalty for a steep slope, as for landing
up it or departing down it. Such a penalty belongs in the operator's `distance_factor`.

A `wet` or `soft` factor that's below the same phase's `dry` one is refused too. It may be equal,
and wet and soft aren't compared with each other.

Check the other figures yourself. A slip in a factor, the fuel or the crew's weight can't be
noticed, nor can a square table with its rows and columns swapped.

## Weather

Each leg is judged by its own `weather` alone, even if the other leg's covers the same time. That
weather has to be valid at the leg's time.

`cloud_base_ft` is the height above the strip, and not above sea level. A height above sea level can
pass cloud that's too low.

The wind and the strip's heading have to use the same north. There's no way to say that a wind is
variable, so enter a variable wind from its worst direction. A gust counts toward a tailwind or a
crosswind, and earns no headwind. Each of those is rounded to the worse tenth of a knot.

## Strip reports

The newest report gives the surface, and has to be good both at the time of the check and at the
leg's time. An older one never stands in for it.

A leg's length comes from the newest report that gives a `usable_length_m` and hasn't expired at
either of those times. If several tie, it's the shortest, and if there's none, it's the strip's
`length_m`. So a newer report that says just `wet` doesn't lift a shortening. To lift one early,
give the full length in a newer report. A [landing that's over](#checking-again-from-the-ground)
can leave out the reports made since.

A plan is refused if any report, even one that has expired,
- expires more than 14 days (336 hours) after it was observed, as when a year is mistyped, or
- gives a `usable_length_m` that's greater than the strip's `length_m`, as when it's in feet. It may
  be equal.

A smaller slip in a date or a length can't be noticed. A shortening that lasts over 14 days has to
be reported again, or go in the strip's own `length_m`.

## A manifest

A real visit unloads and reloads. To check that, give the flight a `manifest` in place of
`payload_kg`, with the most important item first. [examples/manifest.json](examples/manifest.json)
is the same plan with `"seats": 5` for the aircraft, and

    "manifest": [
      { "name": "Nurse", "kg": 70, "travels": "in", "seats": 1, "party": "clinic" },
      { "name": "Rice", "kg": 300, "travels": "in" },
      { "name": "Teacher", "kg": 80, "travels": "through", "seats": 1 },
      { "name": "Roofing", "kg": 200, "travels": "in" },
      { "name": "Coffee", "kg": 400, "travels": "out" },
      { "name": "Vaccines", "kg": 30, "travels": "in", "party": "clinic" },
      { "name": "Peanuts", "kg": 150, "travels": "out" },
      { "name": "Mail", "kg": 20, "travels": "through" },
      { "name": "Patient", "kg": 65, "travels": "out", "seats": 3, "must_fly": true }
    ]

so

    tmp/main --now 2027-01-07T07:00:00+10:00 examples/manifest.json

prints

    OUTSIDE LIMITS with 700 kg in and 715 kg out
    Landing payload limit: 631 kg. At 632 kg:
      - landing uphill: needs 561 m with margins, and only 560 m is available
    Departure payload limit: 688 kg. At 689 kg:
      - departure downhill: needs 561 m with margins, and only 560 m is available

    landing uphill: outside limits
      weighs 2950 kg, needs 571 m of 560 m, this leg alone could carry 631 kg
      - needs 571 m with margins, and only 560 m is available

    departure downhill: outside limits
      weighs 2955 kg, needs 570 m of 560 m, this leg alone could carry 688 kg
      - needs 570 m with margins, and only 560 m is available

    Suggested load: 500 kg in and 565 kg out. Leave behind:
      - Roofing: landing 69 kg over
      - Peanuts: departure 27 kg over

    This is a planning check. The decision is the pilot's.

| An item's | What it holds |
|-|-|
| `name` | No two items may have the same one. |
| `kg` | A whole number from 1. Neither leg's items may come to over 100,000 kg. |
| `travels` | `in` is aboard for the landing, `out` for the departure, and `through` for both. |
| `seats` | Optional, 0 to 1,000. If any item takes one, the aircraft has to give its passenger `seats`, also 0 to 1,000. |
| `party` | An optional label. Items that share one fly or stay together. |
| `must_fly` | Optional. If it's true, it binds the item's whole party. |

A manifest is refused if two party labels differ, but are the same once spaces (U+0020) are removed
and A to Z are made lower case, as `"Kila"` and `"kila "` are. The message gives both labels. Any
other misspelling can't be noticed, and makes a separate party. Items' names are compared exactly.

Each leg is judged with the items that are aboard for it, and is also outside limits if they take
more seats than the aircraft has. **The verdict and the exit code are for the whole manifest,** and
not for the suggested load. Each leg has its own payload limit, which is about weight alone.

A load fits if neither leg exceeds its payload limit or the seats. The suggested load takes every
party that must fly, and then each other party that still fits, in the order of their first items.
For each item that's left, it says by how much adding its party would exceed each limit. There's no
suggestion in these cases, and the first that applies is given:

| Reason | When |
|-|-|
| `no_limit` | A leg has no payload limit. |
| `must_fly` | What must fly doesn't fit. Once the flight has landed, that includes all that came in. |
| `off_table` | The chosen load fits but doesn't pass, as when it's too light for a table. |

In place of `payload_kg` and `limit`, the JSON has
- `landing` and `departure`, each with its `payload_kg`, the `seats` that are taken and its `limit`,
- `suggestion`, or null. It has `landing_kg`, `departure_kg`, `carry` and `leave`, and each entry of
  `leave` is like `{"name": "Roofing", "over": [{"phase": "landing", "unit": "kg", "by": 69}]}`, and
- `no_suggestion`, which is the reason, or null.

## Checking again from the ground

A leg whose time has passed names `time_has_passed`, and can't pass. So to check a visit again once
the aircraft is down,
1. give the flight `"landed": true`, and make the landing's `at` the time that it landed,
2. keep the landing's fuel and weather as they were then, since that weather only has to be valid at
   the landing's time,
3. bring the departure's time, fuel and weather up to date, and add any new strip report, and
4. enter the outbound load as it was weighed, keeping all that came in on the manifest. A
   `payload_kg` still serves both legs.

With just `"landed": true` added, examples/plan.json gets the same answer from 08:30 to 09:15 as it
did at 07:00. After that, the departure's own time has passed. Before it, the landing names
`landed_in_future`, which counts as missing information.

Once the landing's time has come, its own report is the newest one observed at or before that time.
If there is one, it hasn't expired at the time of the check, and no report of the same moment
disagrees, the landing is judged as if no later report had been made. That goes for its length too,
and whether the strip has since got worse or better. Otherwise the landing is judged with all the
reports, as the departure always is.

Only `out` items can now be left behind. The suggested load starts with every `in` and `through`
item and all that must fly, each with its whole party, and then takes the rest in the usual order.
So an `out` item must fly if its party has an `in` or `through` item. At 08:50,
examples/manifest.json with `"landed": true` and without Roofing gets

    Suggested load: 500 kg in and 565 kg out. Leave behind:
      - Peanuts: departure 27 kg over

With Roofing, the 700 kg that came in is over the landing's limit, so there's no suggestion, and the
reason is `must_fly`. The departure's own limit is still shown.

Once the flight has landed, a `through` item can't be unloaded, even if that would let the departure
pass. And a landing that fails on its weather leaves no suggested load, since that leg has no limit.

## What's proved

Every plan that's accepted gets an answer: `screen` always ends, and never overflows or panics. The
rest is about that answer. A leg is the landing or the departure.

**The verdict**
- It's within limits exactly when both legs pass, each in a permitted direction and with its own
  tables and margins.
- To pass, a leg needs an approved pilot, a current report that doesn't say closed, valid weather
  inside the operator's limits, no gust beyond the wind table, weights inside the aircraft's, enough
  seats, and a distance that fits before any rounding. Its time mustn't have passed. For the landing
  of a flight that's marked as landed, its time must instead have come.
- With a manifest, a leg's payload and seats are the totals of just the items that are aboard for
  it.
- It's outside limits exactly when either leg is known to break a limit in every permitted
  direction. Any other flight has insufficient information.

**The payload limit.** With a manifest, all of this holds of each leg by itself. Seats play no part.
- It passes, and no greater whole payload does. If there's no limit, no payload passes.
- A payload under the limit is never outside limits if there are enough seats, though the tables may
  have no figure for it.
- If a leg may go either way, the limit is for the better direction. The other may carry far less.
- The conditions named for the limit are exactly those that stop a leg at one kilogram more. All
  that tie are named. A direction that can't take the limit itself is left out.
- With no limit, at least one condition is named. They're exactly those that stop a leg at the
  payload given in "No payload passes. At … kg".
- That payload is the lightest, up to the aircraft's maximum, that both distance tables cover.
  Failing that, it's the lightest that one covers, or else 0. A table is ignored while its leg lacks
  a report, weather or a factor.

**The suggested load**
- Entered as the whole manifest and checked at the same moment, it's within limits. That's checked
  on every call, which gives `off_table` if the load that was chosen doesn't pass.
- It holds all that must fly, and never splits a party.
- No party that's left behind could be added to it and still be within limits. Nor is a party ever
  left to make room for a later one, unless that one must fly.
- Its weights, the names that it carries and leaves, and each amount over a limit are exact.
- If there's no suggestion, one of the [three reasons](#a-manifest) applies, and the first that does
  is given. With `off_table`, some other choice of items might still pass.
- A manifest that's within limits always gets a suggestion, with nothing left behind.

**A flight that's marked as landed**
- In each direction, the departure's own verdict, conditions and "could carry" figure are the same
  as without the mark.
- Before the landing's time it never passes, and no limit, "could carry" figure or suggested load is
  given for the landing.
- While a finished landing's own report is good, nothing reported later changes that landing's
  verdict, conditions or "could carry" figure.
- A suggested load carries every `in` and `through` item, and never lists one to leave behind. Those
  items and their parties count as what must fly, in all that's said above.

**Each leg**
- It's shown in each of its permitted directions, and in no other. Its verdict, its weight and its
  conditions, with the figures that they quote, follow the same rules.
- The distance that it needs is exact, with all its factors, and then rounded up to a meter. The
  length beside it is the one that the [rules for reports](#strip-reports) give. Once every report
  has expired, neither is shown.
- It never passes on more strip than an unexpired report made by its time allows, unless a newer
  unexpired report gives a length.
- What it "could carry" passes in that direction, and no greater payload does. That says nothing of
  the other leg, or of seats.

**The figures**
- A figure that's read from a table is its exact linear interpolation, and lies between the cells
  around it. None is read from beyond an edge, or if one of those cells is blank.
- Going downhill reverses the slope and the heading, and each surface gets its own factor.
- The wind is split by its angle to that heading, using the gust wherever that's worse.
- Less headwind, or more tailwind, never gets a smaller wind factor.
- Hotter air, a higher pressure altitude, or a worse slope (more downhill to land, more uphill to
  depart) never shows a shorter distance, all else being equal.

**What never happens.** No pass, limit, "could carry" figure or suggested load is given for a leg
with
- a newest strip report that says closed, or has expired at the time of the check or of that leg
  (for a finished landing with a good report of its own, that one counts as the newest),
- a time that has passed, unless it's the landing of a flight that's marked as landed,
- a pilot who isn't approved for that strip and aircraft at that time, or
- a wind from straight behind that's over the tailwind limit, if the leg may only go one way.

Nor does any of them rest on a direction in which the gust's headwind, rounded down to a tenth of a
knot, is above the leg's wind table. No flight passes while the newest report of all says closed or
has expired, even once it has landed.

An overloaded leg can still get a limit, a "could carry" figure and a suggested load. But none of
those, and no load that passes, is ever
- over the aircraft's maximum weight or payload,
- too heavy or too light for the leg's table, or
- too much for the strip's usable length with the operator's margins, even taking the shortest of
  the neighboring distances, the smaller neighboring slope factor and the smallest wind factor.

No leg passes with more seats taken than the aircraft has.

The main claims are on `screen`, in src/screening.stet. Most of their terms are defined in
src/rules.stet, reasons.stet, loads.stet, figures.stet and interpolation.stet. The files named
`*harms.stet` say what must never happen, straight from the plan's own figures.

## What's only tested

- That a headwind, tailwind or crosswind is the true one, rounded to the worse tenth of a knot. They
  come from a list of cosines, which every proved rule about wind or gusts takes on trust. Every
  angle and speed is tried.
- The order of the conditions and of an item's amounts over, and that none is named twice.
- That tables which run the right way are accepted, equal figures and blank cells included. The same
  goes for good manifests, reports and surface factors.
- That party labels which differ only in spaces or case are refused. In the proofs, a party is the
  items with exactly the same label.
- Reading a plan, the printed answer, its JSON and the exit codes.

The tests use figures worked by hand, and compare the verdicts and limits of the flight and of each
leg, and the suggested load, with a separate plain model.

## What's checked at run time

Ranges and the shape of tables are checked as a plan is read or built, and so is that no table runs
backward, that no surface is better than a dry one, and that the departure isn't before the landing.
So are a report's rules: no more than 14 days, and no greater length than the strip's. So are a
manifest's: no repeated name, no labels that are too alike, no leg over 100,000 kg, and no seat
taken unless the aircraft's are given. The proofs rely on those checks.
