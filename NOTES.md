# Notes

## Open questions about the spec
None.

## Rules that must always hold
1. A flight is within limits only if both its landing and its departure pass, each in a direction
   that the strip permits for it, and each with its own margins.
2. No figure is ever taken from beyond the edge of a table.
3. An expired strip report never supports a pass, and nor does a surface that a newer report
   replaced, except for a finished landing under rule 21. No flight passes while the newest report
   says closed.
4. The payload limit is the greatest whole number of kilograms that passes. One more doesn't pass,
   and the answer says why.
5. A flight never passes on missing information, or with a pilot who isn't approved for it.
6. A gust or rounding never makes a distance look shorter than the tables and margins make it.
7. Taking load off a flight or a leg that passes never puts it outside limits.
8. In a plan that's accepted, hotter air, a higher pressure altitude, or a worse slope (more
   downhill to land, more uphill to depart) never gives a shorter distance, all else being equal.
9. No pass, payload limit or "could carry" figure rests on a direction whose gust is beyond its wind
   table.
10. No plan that departs before it lands gets an answer.
11. No plan gets an answer if a wet or soft factor is below that phase's dry one.
12. With a manifest, each leg is judged with just the items that are aboard for it, and a leg that
    takes more seats than the aircraft has is outside limits.
13. A suggested load, entered as the whole manifest and checked at the same moment, is within
    limits.
14. A suggested load holds all that must fly, and never splits a party.
15. No party that's left behind could be added to the suggested load and still be within limits.
16. Marking a flight as landed never changes the departure's own verdict, conditions or "could
    carry" figure.
17. A flight that's marked as landed before its landing's time never passes.
18. Once it has landed, a suggested load never leaves behind anything that was aboard for the
    landing. An `out` item then must fly if its party has an `in` or `through` item.
19. No plan gets an answer if a report expires more than 14 days after it was observed, or gives a
    usable length that's greater than the strip's.
20. No leg passes on more strip than an unexpired report made by that leg's time allows, unless a
    newer unexpired report gives a length.
21. While a finished landing's own report is good, nothing reported later changes that landing's
    verdict, conditions or "could carry" figure.
22. No plan gets an answer if two party labels differ only in spaces or in the case of A to Z.

## Other rules that a user would notice
- A `payload_kg` serves both legs, and has to pass both. Each leg's own limit is reported too. The
  aircraft's `seats` play no part in such a plan.
- With a manifest, each leg has its own payload limit, found as if there were no other leg. Limits
  and "could carry" figures are about weight, and ignore seats. `seats` is named last in a
  direction.
- Names and party labels can't be blank. Names are compared exactly as they're spelled. A label
  that's also some item's name doesn't put that item in the party.
- If several pairs of labels are too alike, the message gives the first pair that's found. It
  escapes their quotes and control characters, and cuts a label short after 1,000 bytes.
- The briefing shows a control character in an item's name as U+FFFD, so that a name can't add a
  line to it. The JSON has the name as it was given.
- One permitted direction is enough for a leg, since the pilot chooses.
- A broken limit outweighs missing information, so with both the answer is outside limits.
- Tables have a flight manual's form: distance by weight, pressure altitude and temperature, with
  factors for slope and wind.
- The operator's rule for pressure altitude is 30 ft for each hPa, on both sides of 1013.
- Anything with an `expires_at` is good up to that moment, but not at it.
- Times are compared to the microsecond, and any finer digits are ignored.
- If the newest report is dated in the future, or two newest reports disagree, the information is
  insufficient. An expired report that says closed also gives insufficient information.
- Two reports of the same moment disagree if they differ at all, even just in `expires_at`.
- A leg whose time has already passed can't pass, unless it's the landing of a flight that's marked
  as landed. Either way, its weather and the pilot's approval are still judged at the leg's time,
  but a report has to be good at the time of the check too.
- `landed_in_future` is named first in a direction, as `time_has_passed` is.
- Beyond a table is insufficient information even on the helpful side, as with a stronger headwind
  or a lighter load. So a payload under the limit can fail to pass, by being too light for a table.
- A load beyond a table is insufficient information, even if a lighter one is already too long.
- A table's top weight or a blank cell can be what sets the payload limit.
- When no payload passes, for any reason, there's no limit, which differs from a limit of 0 kg.
- A figure that's exactly at a limit passes. Conditions that tie for the limit are all named.
- A distance is worked out only once its report, weather and factors are all known. If the table
  then has no figure, only the first cause is named: altitude, temperature, weight or a blank cell.
- A direction that can't take the payload limit itself isn't named as setting it.
- A gust counts toward a tailwind or a crosswind, and earns no headwind. Each is rounded to the
  worse tenth of a knot. There's no way to say that a wind is variable.
- A gust's own headwind is worked out as if it blew steadily, and rounded down to a tenth of a knot.
  If that's above the wind table's last point, the direction has insufficient information at any
  payload, as `gust_off_table`, unless `wind_off_table` is named. Its distance is still shown, from
  the steady wind, and can still be outside limits.
- With no cloud, `cloud_base_ft` still needs a number, and any above the operator's minimum will do.
- Leaving out `pilot_approvals` is insufficient information. A list with no match is outside limits.
  An approval has to spell the strip's name and the aircraft's model exactly as the plan does.
- A plan is refused if it has an unknown field, an operator's factor below 1, or a table whose axes
  don't rise.
- A plan is refused beyond these ranges, which keep the arithmetic exact: weights to 100,000 kg,
  lengths of 1 to 10,000 m, altitudes of -2,000 to 20,000 ft, -60 to 60 C, QNH of 850 to 1100 hPa,
  winds to 200 kt, slopes to 100%, corrections at -100 to 100, and factors of 0.01 to 10.
