# Reviews

The owner has decided points 1 to 19 below. Points 1, 2, 4, 6 and 14 were fixed, and the rest stand
as built.

## 2027-01-07, at 6b606aa

**No bug found.**

### What was tried
- 6,000 random plans through the built command, against a model in exact fractions that was written
  for this review. The whole JSON, the exit code and the briefing's figures for each leg always
  agreed. The plans reached all 28 conditions and all three reasons for no suggestion. They had
  two-way strips, blank cells, tied reports, mixed time offsets, checks at the very moment of a leg
  or an expiry, parties, seats and landed flights.
- About 1,200 damaged inputs: members left out, null, repeated, unknown or out of range, fractions
  of a kilogram, too many decimals, times with no offset, a plan cut short or given twice, and the
  command's own JSON. Each was refused with exit code 2, or answered as README.md says.
- Names with quotes, line breaks, terminal escapes and direction marks. None added a line to the
  briefing or broke the JSON.
- The real clock in three time zones, a plan behind a link, and output to a full disk (exit code 4).
- The largest inputs: 100,001 weights, tables of 5 million cells, 200,000 items, and 200,000 copies
  of a report. Each took under a second.
- A caller of the library. A plan and its answer read back from their JSON unchanged. Editing a plan
  so that it breaks a rule, as with a backward table or a repeated name, stops the caller there.

### For the owner to decide
Each of these follows a ticket, README.md or NOTES.md, but could hurt a user. Unless it says
otherwise, each is a change to examples/plan.json (or manifest.json, if it has items), checked at
07:00 on 2027-01-07, at +10:00.

**A flight may pass, or a load be suggested, with no warning**
1. *A report can be of any age.* Dated 2026-01-07 with the same expiry, the example's report still
   passes. Worse, add a `closed` report from 06:45 that expires at 12:00, with the year of
   `observed_at` mistyped as 2026. It counts as the older one, and the flight is within limits.
   Trusting a report's expiry was settled earlier, but should a report be able to last a year?
2. *A newer report drops an older one's shorter length.* Add a report from 05:00, good until 18:00,
   with a `usable_length_m` of 400. The 06:00 report gives no length, so the flight passes on all
   560 m. On 400 m no payload passes. Should a shorter length hold until it expires or is restated?
3. *A wind can't be variable.* At 3 kt, the landing's wind passes if it's entered as from 140, with
   a limit of 688 kg. From 320 it's outside limits, with 507 kg. Nothing tells a dispatcher to enter
   the worst direction.
4. *A party is split by a slip in its label.* Send out Coffee of 610 kg, Mother of 70 kg in party
   `"Kila"`, and Child of 15 kg in party `"Kila "`, with a space. The suggestion carries Mother and
   leaves Child. Should labels that differ only in spaces or case be refused?
5. *A factor can give almost any credit.* With 0.07 typed for the landing's slope factor of 0.7,
   680 kg is within limits, and the landing "needs 270 m". The true limit is 631 kg. Should there be
   a floor above 0.01?

**There's no suggested load when one is needed**

6. *A landing that's over is judged by a later report.* Leave out Peanuts, make the 06:00 report
   dry, add a wet one from 08:40, and check at 08:50 with `landed`. The 700 kg that landed on the
   dry strip is now outside limits, and "what must fly doesn't fit", though the departure is within
   limits. No change to the outbound load can pass. Should the landing keep its own time's report?
7. *Once landed, a `through` item can't be unloaded.* At 08:50 with `landed`, and the departure at
   29 C in a steady 4 kt from 140, carry Cement of 400 kg through and Mail of 20 kg out. The
   departure's limit is 330 kg, and the reason is `must_fly`, though Cement could be taken off.
8. *Once landed, an `out` item must fly if its party came in* (the open question in NOTES.md). At
   08:50 with `landed`, put Rice of 100 kg in and Coffee of 700 kg out in one party, with Mail of
   20 kg out. The reason is `must_fly`, though leaving Coffee would do.
9. *`off_table` can hide a load that passes.* With an empty weight of 1,600 kg, list Rice of 500 kg
   in, Mail of 20 kg out and Coffee of 980 kg out. The reason is `off_table`, though Rice and Coffee
   alone are within limits.

**A known danger reads as missing information**

10. *A closure isn't mentioned if its report can't be used.* If the only report says `closed` until
    08:00, the briefing says just that it "has expired, or will have". It's the same if a `closed`
    report ties with a wet one, when it says just that they disagree.
11. *A load that's heavier than a table isn't outside limits.* With both maximum weights at
    3,600 kg, 1,100 kg is insufficient information, though 632 kg is already too much for the strip.
    This was settled earlier, and the limit of 631 kg is shown.

## 2027-01-08, at 9ed4d88

**No bug found.** This review looked where the one above didn't.

### What was tried
- How values are spelled: days that don't exist, leap seconds, odd offsets, the years 0 and 9999,
  exponents, numbers that would wrap at 32 or 64 bits, a member repeated by an escape, a byte-order
  mark, UTF-16, Latin-1 and a million open brackets. Each was read rightly, or refused.
- The command line: two plans, a repeated or empty option, a folder, and closed input or output. A
  plan that goes stale while it's still being piped in doesn't pass.
- 3,000 random manifests. Every figure in the briefing matched the JSON, including those for the
  limits, the conditions and the amounts over. Turning the strip and the wind together, with the
  wind on the other side, changed nothing. Each of the 1,176 suggested loads, taken from the printed
  briefing and entered again, passed. README.md's two full briefings are just what's printed.
- Large parts together: two-way legs with the widest tables, every factor of both corrections at 10
  and 200,000 approvals. Also one party of 200,000 items with long names. Each took under a second.
- A caller of the library that builds a manifest and a report in code, and one that reads a plan as
  part of a larger document.

### For the owner to decide
These are new, and are numbered on from the list above, with the same example and time of check.

**A flight may pass with no warning**

12. *Nothing tells a dispatcher that `cloud_base_ft` is above the strip.* Only a comment in the code
    says so. The example's strip is at 5,200 ft. Give the landing a forecast's 5,600 ft above sea
    level, and it's within limits, though the cloud is 400 ft up and the minimum is 1,000 ft. At
    this strip, any cloud above the ground passes if it's entered that way. Should README.md, or
    the field's name, say which is meant?
13. *The two legs' weather can contradict each other.* Make the departure's weather valid from
    08:00, with a steady 10 kt from 320. That covers the landing at 08:30, and is twice its tailwind
    limit, yet the flight passes on the landing's own 2 kt. In 10 kt the landing needs 602 m of
    560 m. Should a leg also be judged by the other's weather, where that covers its time?
14. *A usable length that's longer than the strip is ignored.* With a `usable_length_m` of 1300,
    given in feet by mistake, the flight passes on all 560 m. On the true 396 m no payload passes.
    Should such a report be refused?
15. *A caller of the library can lose the check on misspelled fields.* Add `"useable_length_m": 400`
    to the report. The command and `Plan.from_json` refuse that. But a caller that reads it with
    `json.decode`, alone or inside a record of its own, gets within limits. Spelled rightly, no
    payload passes. It isn't counted as a bug, since that decoder says that it skips unknown names.
    Should README.md say that a plan inside another document needs `json.decode_strict`?
16. *A square table can be entered with its rows and columns swapped.* With an elevation of 7,000 ft
    and both legs at 12 C, it's outside limits, with a limit of 497 kg. With each weight's cells
    listed by temperature and then altitude, it's within limits, with 644 kg. The table still rises
    both ways, so no check on its figures can tell. Should each row name its altitude?
17. *Any fuel or crew weight is believed.* With 26 typed for the landing's 260 kg of fuel, a payload
    of 680 kg passes, though the true limit is 631 kg and the aircraft departs with 250 kg of fuel.
    With no fuel and no crew, 950 kg passes. Should 0 be refused, and refueling have to be stated?

**A flight or a load is held up**

18. *Once landed, the landing's weather can still block the outbound load,* as its report does in 6.
    Leave out Roofing, give the landing a cloud base of 900 ft or no weather, and check at 08:50
    with `landed`. The reason is `no_limit`, though the departure only needs Peanuts left behind.
19. *Two reports that agree about the strip are said to disagree.* Add a copy of the report that
    expires at 13:00, or that gives the full 560 m as its `usable_length_m`. It's insufficient
    information, as `reports_conflict`, though both say wet and both cover the whole visit.
