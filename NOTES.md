# Notes

## Open questions about the spec
1. **Is the payload the same in and out?** The spec speaks of one payload limit, so a plan has one
   payload, which has to pass both legs. Each leg's own limit is reported too.
2. **Must a leg pass in every permitted direction, or in one?** One is taken to be enough, since the
   pilot chooses. The answer names the directions that pass.
3. **What if a limit is broken and information is missing too?** The answer is outside limits, since
   the missing information couldn't turn it into a pass.
4. **What form do the operator's tables have?** The spec gives none. They're taken to be a flight
   manual's: distance by weight, pressure altitude and temperature, with factors for slope and wind.

## Rules that must always hold
1. A flight is within limits only if both its landing and its departure pass, each in a direction
   that the strip permits for it, and each with its own margins.
2. No figure is ever taken from beyond the edge of a table.
3. An expired strip report never supports a pass, and nor does one that a newer report replaced.
4. The payload limit is the greatest whole number of kilograms that passes. One more doesn't pass,
   and the answer says why.
5. A flight never passes on missing information, or with a pilot who isn't approved for it.
6. Rounding never makes a distance look shorter than the tables and margins make it.
