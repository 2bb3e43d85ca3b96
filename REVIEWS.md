# Reviews

## 2027-01-09, after early dismissals (fba8a7f)

**No bug was found.**

### What was tried
- About 2,500 random publications through the built server, against a separate model. They mixed every kind of change, both recoveries, swaps, pins, neighboring terms, deleted terms and restarts. The model checked refusals, bells, minutes, `owed`, previews and each student's paged changes, and tried every swap whenever none was suggested.
- Dismissals at the edges of lunch and of the day, odd times, names and cursors, and terms up to 9999-12-31.
- On a simulated clock: changes a minute either side of a first bell, a choice published a day late, and a make-up day added on its own morning after the term's end.
- A stranger, a family, the office and dismissed staff on 11 guarded routes; a repeated request; 16 publications at once; and 25 new students at once.
- Stores from two earlier releases (5a9240a and 986ea00), opened by this one.
- The largest term with 1,000 drafts, and a 180-day term after 120 pushes. No read or deletion that was timed took over 0.1 s.

### For the owner to decide
Each was seen, and README.md or NOTES.md allows it. Those likeliest to hurt come first. Winter is January 7 to 18, 2030, from 08:00 to 15:00, with lunch from 11:15 to 11:45, and two classes a day.

1. **Nobody can be sent home once the day has begun.** At 10:30, a dismissal for that day gets 409 `past_day`, so families are still shown the old last bell. A dismissal can't be moved or called off by then either.
2. **Nobody can be sent home before lunch is over.** A dismissal at 11:00 gets 409 `outside_the_day`, though both classes would fit. The ticket allows any time before the regular end, and gives that error only for an assembly.
3. **A dismissal can keep students at school with no class.** One at 13:00 gives classes of 93 and 92 minutes, lunch, and then a break from 11:45 to 13:00. That teaches no more than a dismissal at 11:45. One at 13:22 teaches 185 minutes, and one at 13:23 teaches 283. The service makes the shortest class as long as it can, whatever that costs in teaching time.
4. **A snow day that wasn't published by its first bell is never owed.** At 09:00 that day, closing it gets `past_day`, and making it up gets `nothing_to_make_up`. It's missing from `owed`, which the office reports to the district.
5. **Renaming only some periods hides changes.** Sam takes periods 1 and 3, and the next term keeps 1 but calls 3 P3. A swap moves P3 from the morning to the afternoon, and Sam's family is shown no change and no warning.
6. **A called-off make-up day's swap can land on another date.** Close January 8 with a push, make it up on January 12, and swap that day to periods 1 and 3. Closing January 12 with a push then gives January 14 those periods. NOTES.md says both that a closure removes a make-up day "with any swap of its own", and that a push moves swaps. The first is only so for a skipped day's make-up day.
7. **A later dismissal can block a snow day's push.** With A days of seven classes and B days of four, dismiss the B day January 16 at 11:45. Pushing a closure of January 8 then gets `day_too_short` for January 16.
8. **One person can hold up sign-ups for everyone who shares their address.** After 30 wrong codes, the right one gets 429 too.

Two gaps that the owner has accepted are as described: a restart in another time zone lets a day that had begun be closed, and without `JOIN_CODE` anyone can sign up.
