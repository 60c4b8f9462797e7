# Notes

## Open questions about the spec
None.

## Rules that must always hold
1. **The verdict.** A flight is within limits only if both its legs pass, each in a direction that
   the strip permits for it, with its own margins and just the load that's aboard for it. It never
   passes on missing information, or with a pilot who isn't approved for it. A leg that takes more
   seats than the aircraft has is outside limits.
2. **The tables.** No figure is ever taken from beyond the edge of a table. No pass, payload limit
   or "could carry" figure rests on a direction whose gust is beyond its wind table.
3. **Distances.** A gust or rounding never makes a distance look shorter than the tables and margins
   make it. Nor does hotter air, a higher pressure altitude or a worse slope (more downhill to land,
   more uphill to depart) ever give a shorter one, all else being equal.
4. **Reports.** An expired report never supports a pass, and no flight passes while the newest one
   says closed. No leg passes on more strip than an unexpired report made by its time allows, unless
   a newer unexpired report gives a length. While a finished landing's own report is good, nothing
   reported later changes that landing's verdict, conditions or "could carry" figure. No other leg
   passes on a surface that a newer report replaced.
5. **The payload limit** is the greatest whole number of kilograms that passes. One more doesn't
   pass, and the answer says why. Taking load off a flight or a leg that passes never puts it
   outside limits.
6. **A suggested load,** entered as the whole manifest and checked at the same moment, is within
   limits, and wouldn't be with any party that it leaves behind. It never splits a party, and holds
   all that must fly, which after the landing includes all that was aboard for it.
7. **Marking a flight as landed** never changes the departure's own verdict, conditions or "could
   carry" figure. A flight that's marked before its landing's time never passes.
8. **Refusals.** No plan gets an answer if it departs before it lands, if a wet or soft factor is
   below that phase's dry one, if a report lasts more than 14 days or gives a usable length that's
   greater than the strip's, or if two party labels differ only in spaces or in the case of A to Z.

## Other rules that a user would notice
- Anything with an `expires_at` is good up to that moment, but not at it. Times are compared to the
  microsecond, and any finer digits are ignored.
- The information is insufficient if the newest report is dated in the future, if it has expired
  (even if it says closed), or if another of the same moment differs at all, even in `expires_at`.
- Leaving out `pilot_approvals` is insufficient information. A list with no match is outside limits.
  An approval has to spell the strip's name and the aircraft's model exactly as the plan does.
- A figure that's exactly at a limit passes.
- With no cloud, `cloud_base_ft` still needs a number, and any above the operator's minimum will do.
- Beyond a table is insufficient information, even on the helpful side, as with a stronger headwind,
  and even if a lighter load is already too long for the strip.
- A gust's own headwind is worked out as if it blew steadily, and rounded down to a tenth of a knot.
  If that's above the wind table's last point, the direction has insufficient information at any
  payload, as `gust_off_table`, unless `wind_off_table` is named. Its distance is still shown, from
  the steady wind, and can still be outside limits.
- A distance is worked out only once its report, weather and factors are all known. If the table
  then has no figure, only the first cause is named: altitude, temperature, weight or a blank cell.
- In a direction, `time_has_passed` or `landed_in_future` is named first, and `seats` last.
- A table's top weight or a blank cell can be what sets the payload limit. When no payload passes,
  for any reason, there's no limit, which differs from a limit of 0 kg.
- The aircraft's `seats` play no part in a plan with one `payload_kg`.
- A party label that's also some item's name doesn't put that item in the party.
- If several pairs of labels are too alike, the message gives the first pair that's found. It
  escapes their quotes and control characters, and cuts a label short after 1,000 bytes.
- The briefing shows a control character in an item's name as U+FFFD, so that a name can't add a
  line to it. The JSON has the name as it was given.
- A plan is refused if it has a blank name or label, an operator's factor below 1, or a table whose
  axes don't rise.
- A plan is refused beyond these ranges, which keep the arithmetic exact: weights to 100,000 kg,
  lengths of 1 to 10,000 m, altitudes of -2,000 to 20,000 ft, -60 to 60 C, QNH of 850 to 1100 hPa,
  winds to 200 kt, slopes to 100%, corrections at -100 to 100, and factors of 0.01 to 10.
