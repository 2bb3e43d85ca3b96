# Reviews

## 2027-01-09, after early dismissals (fba8a7f)

**No bug was found.**

### What was tried
- About 2,500 random publications through the built server, against a separate model. They mixed every kind of change, both recoveries, swaps, pins, neighboring terms, deleted terms and restarts. The model checked refusals, bells, minutes, `owed`, previews and each student's paged changes, and tried every swap whenever none was suggested.
- Dismissals at the edges of lunch and of the day, odd times, names and cursors, and terms up to 9999-12-31.
- On a simulated clock: changes a minute either side of a first bell, a choice published a day late, and a make-up day added on its own morning after the term's end.
- A stranger, a family, the office and dismissed staff on 11 guarded routes; a repeated request; 16 publications at once; and 25 new students at once.
- Stores from two earlier releases (5a9240a and 986ea00), opened by this one.
- The largest term with 1,000 drafts, and a 180-day term after 120 pushes. No read or deletion that was timed took over 0.1 s.

### For the owner to decide
Each was seen, and README.md or NOTES.md allows it. Those likeliest to hurt come first. Winter is January 7 to 18, 2030, from 08:00 to 15:00, with lunch from 11:15 to 11:45, and two classes a day.

1. **Nobody can be sent home once the day has begun.** At 10:30, a dismissal for that day gets 409 `past_day`, so families are still shown the old last bell. A dismissal can't be moved or called off by then either.
2. **Nobody can be sent home before lunch is over.** A dismissal at 11:00 gets 409 `outside_the_day`, though both classes would fit. The ticket allows any time before the regular end, and gives that error only for an assembly.
3. **A dismissal can keep students at school with no class.** One at 13:00 gives classes of 93 and 92 minutes, lunch, and then a break from 11:45 to 13:00. That teaches no more than a dismissal at 11:45. One at 13:22 teaches 185 minutes, and one at 13:23 teaches 283. The service makes the shortest class as long as it can, whatever that costs in teaching time.
4. **A snow day that wasn't published by its first bell is never owed.** At 09:00 that day, closing it gets `past_day`, and making it up gets `nothing_to_make_up`. It's missing from `owed`, which the office reports to the district.
5. **Renaming only some periods hides changes.** Sam takes periods 1 and 3, and the next term keeps 1 but calls 3 P3. A swap moves P3 from the morning to the afternoon, and Sam's family is shown no change and no warning.
6. **A called-off make-up day's swap can land on another date.** Close January 8 with a push, make it up on January 12, and swap that day to periods 1 and 3. Closing January 12 with a push then gives January 14 those periods. NOTES.md says both that a closure removes a make-up day "with any swap of its own", and that a push moves swaps. The first is only so for a skipped day's make-up day.
7. **A later dismissal can block a snow day's push.** With A days of seven classes and B days of four, dismiss the B day January 16 at 11:45. Pushing a closure of January 8 then gets `day_too_short` for January 16.
8. **One person can hold up sign-ups for everyone who shares their address.** After 30 wrong codes, the right one gets 429 too.

Two gaps that the owner has accepted are as described: a restart in another time zone lets a day that had begun be closed, and without `JOIN_CODE` anyone can sign up.

## 2027-01-09, a second look at the same code (bdea3fe)

**No bug was found.** This looked where the review above didn't.

### What was tried
- Four writers and a family that read its changes in pages, while the built server was killed 42 times. None of about 5,800 acknowledged publications was lost, and the family ended up with the public calendar.
- Stores from two more releases (994ce84 and d4c5ee1), with a deleted term, a pin, pushes and an unpublished draft, and make-up days in the first. They read the same, for every `since`. Going back to either release is refused at the start, and loses nothing.
- A data folder that's in use or reached through a link, and its files flipped, emptied, removed or cut short. Damage to the live journal stops the start, unless it looks like a torn write. So one that's cut in half after a crash does start, without its later writes, and only logs that it dropped an incomplete line. That's the library's way.
- Misspelled, repeated and null fields, odd join codes and time zones, and other people's idempotency keys. A changed password, a name taken again after its family left, and a replaced principal. 200 wrong codes on four cores, with forged `X-Forwarded-For`, got just 30 tries.
- The largest term with 10 assemblies on every day, where the slowest request took 1.3 s alone. Twenty years of pushes, with 550 families asking about 2,200 students, in 4 s in all.
- On a simulated clock: a closed day either side of midnight, and one reopened late and closed again on its own morning.

### For the owner to decide
Each was seen, and SPEC.md, README.md or NOTES.md allows it. Those likeliest to hurt come first. Winter is as above, and reads ABCABCABCA. A dash is a closed day.

9. **No swap is suggested when it takes two to help.** Sixteen days rotate A to D, with two periods each. Skipping two A days and two B days leaves a gap of 380, and `suggested_swaps` is empty. Yet giving a C day to A's periods and a D day to B's leaves a gap of 0. Neither narrows it alone, and nothing says that the pair would.
10. **A closure that was skipped can't simply be pushed instead.** Publish January 8 as a skip. A draft that closes January 8 and 9, published with `push`, gives A--CABCABC and not A--BCABCAB, with no word that January 8 stayed skipped. One that reopens and closes January 8 gets `no_change`. It takes two publications, between which families are shown the school as open, and once the day is past it can't be done.
11. **A term that has begun can't be corrected.** It can't be edited or deleted, so a `last_day` that's too late blocks the next term with `terms_overlap`. A forgotten holiday can only be closed, and is then `owed`, as a snow day is.
12. **Editing a student's courses doesn't bring up the changes that they missed.** Sam takes period 3, and a swap moves period 1 in the next term. The family asks, is shown nothing, and later gives Sam period 1. Asking with the last `revision` as `since` still shows nothing. Only asking without it does.
13. **Calling off a closure loses the day's other plans.** January 8 has an assembly and a 13:30 dismissal. It's closed, the storm misses, and it's reopened. It now has no assembly, and ends at 15:00.
14. **Calling a closure off can leave the rotation out of order.** Pin January 17, push January 8, unpin, and reopen it with a push: ABCABCACBA, with nothing closed or pinned. Or skip January 10, push January 8, and reopen January 10: A-BACBCABC.
15. **Nobody can reset a password, or remove someone else's account.** A family that forgets its password has to sign up under another name, and its old students stay stored. Whoever got in with a leaked code stays in.
16. **Gap 3 can happen on every regular day.** With lunch from 13:00 to 13:30, both of Winter's classes are before it, and each day ends with a 90-minute break. The term is accepted with no warning.

The owner has since settled 1, 2 and 6 as the program has them, and had 9, 10 and 12 fixed. The rest stay as they are.
