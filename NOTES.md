# Notes

## Rules that must always hold
1. Classes, breaks and lunches fill each school day exactly, with no hole and no overlap, and lunch is always at its fixed time. A day's bells are those of its own late start, early dismissal, assemblies and periods.
2. A day that has begun never changes.
3. A pinned exam day never changes.
4. A swap is called fairer only if it narrows the gap between the most and the least taught periods.
5. Only the principal changes the published schedule, and what's published is what the principal was shown.
6. A family is shown every day that changed for their student, and nobody else sees their students. If it keeps asking with its last revision, it misses none, even if it edits its courses.
7. One principal always remains. The only one can't delete their account, and nobody changes their own role.
8. Where the school has a code, nobody signs up without it.
9. Pushing a closure and then calling it off with a push, with nothing in between, gives every day the rotation day and the periods that it had.
10. No request changes the school's time zone.
11. Each make-up day stands for one closed day, and no closed day is made up twice, so a term never has more open days than it was set up with.
12. Closing days and making up each of them, with nothing else changed, leaves every rotation day taught as often as it was. That needn't cover the pushes of the early release that kept no days past a term's end.
13. No date belongs to two terms.
14. A day that's published with an early dismissal ends at that time, and teaches all of its periods.
15. An early dismissal changes no other day.
16. Publishing with `push` pushes every closure that the draft makes and leaves standing.
17. A suggested pair, taken whole after the suggestions, narrows the gap as promised.

## Other rules that a user would notice
- School days are a term's Mondays to Fridays, apart from its holidays, and its make-up days. The rotation starts on the first of them, and doesn't count the other dates.
- A term holds every date through its `last_day` or its last make-up day, whichever is later. Terms can't overlap, and a new one can't start on a day that has begun. A school that starts in mid-year begins its term tomorrow. A term can't be edited, only deleted and set up again, which drops its drafts, its make-up days and its other published changes. Its publications stay in the list.
- A day can change until its first bell, since a snow day is called that morning. A closure that nobody published in time can't be recorded afterward.
- Days are judged by the machine's clock in `SCHOOL_TIME_ZONE`. The operator may correct the zone by a restart, even if that lets a day that had begun be changed.
- Closing an exam day is refused until the principal takes the pin off. Nothing else ever takes one off.
- A day may have several lunches, but each is for the whole school, since nothing may overlap.
- Every open day ends at its early dismissal, or else the regular time, and teaches all of its rotation day's periods. A change is refused if a class would be shorter than the term allows, or if the day would start after a lunch does, or end before one does.
- An early dismissal needs an open day (`closed_day`), and an `end` before the regular one (`not_early`). It can't drop a lunch or cut one short, and a day that has begun (`past_day`) or is pinned (`exam_day`) can't have one. A second one replaces the first. Whether the day fits goes by all that the draft gives it: no assembly may run past `end` (`outside_the_day`), the classes have to fit (`day_too_short`), and only then is a lunch that isn't over the reason (`outside_the_day`). The classes count in the gap at their new lengths, and the day isn't `owed`.
- Classes between the same two lunches or assemblies are equally long, and odd minutes go to the earliest. Time that gets no class is a break. There's passing time between a class and whatever is next to it.
- A draft's changes apply in order, on top of what's published. A closure drops the day's late start, early dismissal and assemblies, and a closed day needs `regular` before it can have new ones.
- A push moves rotation days, with their swaps, and steps over exam days, closed days and the make-up days of skipped ones. Late starts, early dismissals and assemblies stay on their dates, and the push adds no day to the term.
- The rotation days that a push moves past the term's end are kept, in their order and with their swaps, and count for no teaching minutes. A later push puts those that it moves out in front of them. Skipping neither adds to them nor takes from them, and deleting the term drops them.
- A push that closes a skipped day again treats it as it would an open day, so its rotation day takes its place in date order among the others that the draft moves. From that change on it's a pushed day, so closing it once more changes nothing, even if the draft has made it up meanwhile. `past_day` is checked before `made_up`.
- A skipped day that reopens gets its own rotation day back. Reopening a pushed day with `skip` repeats the rotation day that it had. With `push`, it pulls the later days back, and the first of the kept days returns. Only if none is kept, as after a push that an earlier release published, does the term's last day follow on from the one before it, not counting the days that a push steps over.
- A make-up day is `for` one of its term's closed days, past or to come, that isn't made up yet (`nothing_to_make_up`). Its date is later than that day, isn't a school day, open or closed, is at most 28 days after the term's `last_day`, and is before the next term's first (`bad_make_up_date`). It can't have begun (`past_day`), which goes by the first bell that the whole draft gives it. Those are checked in that order, and the closed day stays as it is.
- The make-up day of a skipped day teaches that day's rotation day, with its swap, and moves no other. That of a pushed day takes its turn in the rotation: the later days pull back, as when a day reopens, even if none is kept, and adding it or calling it off under `skip` gets `needs_push`. A day that the same draft closes goes by the recovery being weighed, unless it's already published as pushed.
- A make-up day has the regular bells, and can have all that another school day can. `regular` only drops its late start, early dismissal and assemblies. A `closure` removes it, and the lost day is owed again. If that was skipped, any swap of the make-up day's own goes with it. If it was pushed, the make-up day's rotation day moves on with its swap, and so do the later ones. Only a new `make_up` brings the date back.
- Reopening a day while it's made up gets `made_up`, or `past_day` if it's past. One draft may call off the make-up day and then reopen it.
- A draft that neither recovery can carry out is refused with the reason for `skip`, or with that for `push` if the first is `needs_push`.
- A swap changes which periods meet in one day's class times. It doesn't trade two dates.
- Every period is meant to get the same time over the whole term, so an advisory that meets less often always counts as the least taught.
- A comparison suggests up to 20 swaps, on different days after today. Each is fairer given the ones before it, so take them from the top. Those that are taken count toward a choice's 100 swaps, and so does a suggested pair. The principal may publish any valid swap, fairer or not.
- Any change to the schedule, even a pin, makes earlier comparisons stale. Publishing removes the draft, and is refused if it would change no day.
- A day has changed for a student if it closed or reopened, if it was added or called off as a make-up day, or if its first bell, its last bell, an assembly or one of their classes changed. Without `since`, it's compared with the current term as it was set up, when a make-up date had `no_school`. A student's `was` and `now` aren't whole days, so they have no `makes_up`, and a change to that alone isn't shown.
- With `since`, a deleted term's open days are shown as changed to `no_school`. A new term's days aren't changes, unless one of them was a deleted term's school day. Then each is compared with what its date had. Otherwise, that goes only for a date whose make-up day was called off.
- A student's courses don't belong to a term, and a family edits them when their classes change. Each has to be in a period that some term has. Adding a student isn't an edit, and an earlier release didn't record its edits, so neither brings a day up for `since`.
- If a student has courses, but none is in any period of a day's term, every class of that day counts as theirs, and is listed with no `course`. A deleted term's days go by that term's own periods. An earlier release didn't keep those, so a day that it deleted goes by the term that took its place, if that has the day's periods, and otherwise by the courses alone.
- An address may send 30 wrong or missing codes at once, and then one a minute. Past that, its sign-ups get 429, even with the right code. The code is checked before the name and password, and never appears in a reply or in the log.
- An empty `JOIN_CODE` has the wrong length, so it stops the start. Without the setting, a `code` is ignored.
- The only principal gets 409 `last_principal` if they try to leave. The operator first adds another, by starting with a new `PRINCIPAL_NAME`.
- The limits are: 200 bytes in a name; 366 dates, 20 periods, 30 rotation days, 10 lunches and 60 passing minutes in a term; 10 assemblies a day; 400 changes in a draft; 100 swaps in a choice; 1,000 drafts; and 20 students a family.
