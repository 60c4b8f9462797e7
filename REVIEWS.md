# Reviews

## 2027-01-07, at 6b606aa

**No bug found.**

### What was tried
- 6,000 random plans through the built command, against a model in exact fractions that was written
  for this review. The whole JSON, the exit code and the briefing's figures for each leg always
  agreed. The plans reached all 28 conditions and all three reasons for no suggestion. They had
  two-way strips, blank cells, tied reports, mixed time offsets, checks at the very moment of a leg
  or an expiry, parties, seats and landed flights.
- About 1,200 damaged inputs: members left out, null, repeated, unknown or out of range, fractions
  of a kilogram, too many decimals, times with no offset, a plan cut short or given twice, and the
  command's own JSON. Each was refused with exit code 2, or answered as README.md says.
- Names with quotes, line breaks, terminal escapes and direction marks. None added a line to the
  briefing or broke the JSON.
- The real clock in three time zones, a plan behind a link, and output to a full disk (exit code 4).
- The largest inputs: 100,001 weights, tables of 5 million cells, 200,000 items, and 200,000 copies
  of a report. Each took under a second.
- A caller of the library. A plan and its answer read back from their JSON unchanged. Editing a plan
  so that it breaks a rule, as with a backward table or a repeated name, stops the caller there.

### For the owner to decide
Each of these follows a ticket, README.md or NOTES.md, but could hurt a user. Unless it says
otherwise, each is a change to examples/plan.json (or manifest.json, if it has items), checked at
07:00 on 2027-01-07, at +10:00.

**A flight may pass, or a load be suggested, with no warning**
1. *A report can be of any age.* Dated 2026-01-07 with the same expiry, the example's report still
   passes. Worse, add a `closed` report from 06:45 that expires at 12:00, with the year of
   `observed_at` mistyped as 2026. It counts as the older one, and the flight is within limits.
   Trusting a report's expiry was settled earlier, but should a report be able to last a year?
2. *A newer report drops an older one's shorter length.* Add a report from 05:00, good until 18:00,
   with a `usable_length_m` of 400. The 06:00 report gives no length, so the flight passes on all
   560 m. On 400 m no payload passes. Should a shorter length hold until it expires or is restated?
3. *A wind can't be variable.* At 3 kt, the landing's wind passes if it's entered as from 140, with
   a limit of 688 kg. From 320 it's outside limits, with 507 kg. Nothing tells a dispatcher to enter
   the worst direction.
4. *A party is split by a slip in its label.* Send out Coffee of 610 kg, Mother of 70 kg in party
   `"Kila"`, and Child of 15 kg in party `"Kila "`, with a space. The suggestion carries Mother and
   leaves Child. Should labels that differ only in spaces or case be refused?
5. *A factor can give almost any credit.* With 0.07 typed for the landing's slope factor of 0.7,
   680 kg is within limits, and the landing "needs 270 m". The true limit is 631 kg. Should there be
   a floor above 0.01?

**There's no suggested load when one is needed**

6. *A landing that's over is judged by a later report.* Leave out Peanuts, make the 06:00 report
   dry, add a wet one from 08:40, and check at 08:50 with `landed`. The 700 kg that landed on the
   dry strip is now outside limits, and "what must fly doesn't fit", though the departure is within
   limits. No change to the outbound load can pass. Should the landing keep its own time's report?
7. *Once landed, a `through` item can't be unloaded.* At 08:50 with `landed`, and the departure at
   29 C in a steady 4 kt from 140, carry Cement of 400 kg through and Mail of 20 kg out. The
   departure's limit is 330 kg, and the reason is `must_fly`, though Cement could be taken off.
8. *Once landed, an `out` item must fly if its party came in* (the open question in NOTES.md). At
   08:50 with `landed`, put Rice of 100 kg in and Coffee of 700 kg out in one party, with Mail of
   20 kg out. The reason is `must_fly`, though leaving Coffee would do.
9. *`off_table` can hide a load that passes.* With an empty weight of 1,600 kg, list Rice of 500 kg
   in, Mail of 20 kg out and Coffee of 980 kg out. The reason is `off_table`, though Rice and Coffee
   alone are within limits.

**A known danger reads as missing information**

10. *A closure isn't mentioned if its report can't be used.* If the only report says `closed` until
    08:00, the briefing says just that it "has expired, or will have". It's the same if a `closed`
    report ties with a wet one, when it says just that they disagree.
11. *A load that's heavier than a table isn't outside limits.* With both maximum weights at
    3,600 kg, 1,100 kg is insufficient information, though 632 kg is already too much for the strip.
    This was settled earlier, and the limit of 631 kg is shown.
