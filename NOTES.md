# Notes

## Rules that must always hold
1. Classes, breaks and lunches fill each open day exactly, with no hole and no overlap, from its late start to its early dismissal, or from and to the regular times if it has none. Its lunches and assemblies are at their fixed times, and it teaches all of its periods, none for less than the term allows. A change that would break this is refused.
2. A day that has begun never changes, and neither does a pinned exam day.
3. No request changes the school's time zone.
4. Only the principal changes the published schedule, and what's published is what the principal was shown.
5. A swap is called fairer only if it narrows the gap between the most and the least taught periods. A suggested pair, taken whole after the suggestions, narrows it as promised.
6. Publishing with `push` pushes every closure that the draft makes and leaves standing. Calling such a closure off with a push, with nothing in between, gives every day the rotation day and the periods that it had.
7. An early dismissal changes no other day.
8. Each make-up day stands for one closed day, and no closed day is made up twice, so a term never has more open days than it was set up with. Closing days and making up each of them, with nothing else changed, leaves every rotation day taught as often as it was. That needn't cover pushes published by the old version of the service that kept no days past a term's end.
9. No date belongs to two terms.
10. A family is shown every day that changed for its student. If it keeps asking with its last revision, it misses none, even if it edits its courses.
11. Nobody else sees a family's students.
12. One principal always remains. The only one can't delete their account (`last_principal`), and nobody changes their own role.
13. Where the school has a code, nobody signs up without it.

## Other rules that a user would notice

### Terms and bells
- School days are a term's Mondays to Fridays, apart from its holidays, and its make-up days. The rotation starts on the first of them, and doesn't count the other dates.
- A term holds every date through its `last_day` or its last make-up day, whichever is later. A new one can't start on a day that has begun, so a school that starts in mid-year begins its term tomorrow.
- Deleting a term drops its drafts, its make-up days, its other published changes and the rotation days that were pushed past its end. Its publications stay in the list.
- A day may have several lunches, but each is for the whole school, since nothing may overlap.
- Classes between the same two lunches or assemblies are equally long, and odd minutes go to the earliest. There's passing time between a class and whatever is next to it.
- The day's shortest class is made as long as it can be, whatever that costs in teaching time, and time that gets no class is a break. So a day can end in a long break, even a regular one. With two classes, a start at 08:00 and lunch from 11:15 to 11:45, a dismissal at 13:00 teaches no more than one at 11:45.
- Days are judged by the machine's clock in `SCHOOL_TIME_ZONE`. The operator may correct the zone by a restart, even if that lets a day that had begun be changed.

### Drafts and publishing
- A draft's changes apply in order, on top of what's published. A closure drops the day's late start, early dismissal and assemblies, and reopening the day doesn't bring them back. A closed day needs `regular` before it can have new ones (`closed_day`).
- A closure that nobody published by the day's first bell can't be recorded afterward, so that day is never `owed`.
- A late start can't be after a lunch starts (`outside_the_day`).
- An early dismissal needs an `end` before the regular one (`not_early`), and a second one replaces the first. Whether the day fits goes by all that the draft gives it: no assembly may run past `end` (`outside_the_day`), the classes have to fit (`day_too_short`), and only then is a lunch that isn't over the reason (`outside_the_day`).
- A draft that neither recovery can carry out is refused with the reason for `skip`, or with that for `push` if the first is `needs_push`.
- Publishing removes the draft, and is refused if it would change no day.

### Skipping and pushing
- A push moves rotation days, with their swaps, and steps over exam days, closed days and the make-up days of skipped ones. It adds no day to the term.
- Late starts, early dismissals and assemblies stay on their dates. So one of those, even weeks later, blocks a push that would bring its date more classes than fit (`day_too_short`).
- The rotation days that a push moves past the term's end are kept, in their order and with their swaps, and count for no teaching minutes. A later push puts those that it moves out in front of them.
- A push that closes a skipped day again treats it as it would an open day, so its rotation day takes its place in date order among the others that the draft moves. From that change on it's a pushed day, so closing it once more changes nothing, even if the draft has made it up meanwhile.
- A skipped day that reopens gets its own rotation day back. Reopening a pushed day with `skip` repeats the rotation day that it had. With `push`, it pulls the later days back, and the first of the kept days returns. Only if none is kept, as after a push by the old version in rule 8, does the term's last day follow on from the one before it, not counting the days that a push steps over.
- Calling off a closure around a pin or a skip can leave the rotation out of order. In a term that reads ABCABCABCA, pin the ninth day, push the second, unpin, and reopen the second with a push: it reads ABCABCACBA. Or skip the fourth, push the second and reopen the fourth: it reads A-BACBCABC, where the dash is the closed day.

### Make-up days
- A make-up day is `for` one of its term's closed days, past or to come, that isn't made up yet (`nothing_to_make_up`). Its date is later than that day, isn't a school day, open or closed, is at most 28 days after the term's `last_day`, and is before the next term's first (`bad_make_up_date`). It can't have begun (`past_day`), which goes by the first bell that the whole draft gives it. Those are checked in that order.
- The make-up day of a skipped day has that day's swap too, and moves no other day. That of a pushed day pulls the later days back even if none is kept, and adding it or calling it off under `skip` gets `needs_push`. A day that the same draft closes goes by the recovery being weighed, unless it's already published as pushed.
- A make-up day has the regular bells, and can have all that another school day can. `regular` only drops its late start, early dismissal and assemblies.
- When a make-up day is called off, the lost day is owed again, and only a new `make_up` brings the date back. If the lost day was skipped, any swap of the make-up day's own goes with it. If it was pushed, the make-up day's rotation day moves on with its swap, and so do the later ones.
- While a day is made up, reopening it or turning its skip into a push gets `made_up`, or `past_day` if it's past. One draft may call off the make-up day and then do either.

### Swaps
- Every period is meant to get the same time over the whole term, so an advisory that meets less often always counts as the least taught.
- The principal may publish any valid swap, fairer or not. Suggestions that are taken count toward a choice's 100 swaps, and so does a suggested pair.

### Families
- A day has changed for a student if it closed or reopened, if it was added or called off as a make-up day, or if its first bell, its last bell, an assembly or one of their classes changed. A student's `was` and `now` aren't whole days, so they have no `makes_up`, and a change to that alone isn't shown.
- Without `since`, a day is compared with the current term as it was set up, when a make-up date had `no_school`.
- With `since`, a deleted term's open days are shown as changed to `no_school`. A new term's days aren't changes, unless one of them was a deleted term's school day. Then each is compared with what its date had. Otherwise, that goes only for a date whose make-up day was called off.
- A student's courses don't belong to a term, but each has to be in a period that some term has. Adding a student isn't an edit, and old versions of the service didn't record edits, so neither brings a day up for `since`.
- Whether a student has a course in a deleted term goes by that term's own periods. Old versions of the service didn't keep those, so a day that one of them deleted goes by the term that took its place, if that has the day's periods, and otherwise by the courses alone.

### Accounts
- An address may send 30 wrong or missing codes at once, and then one a minute. Past that, its sign-ups get 429, even with the right code, so one person can hold up everyone who shares their address. The code is checked before the name and password.
- An empty `JOIN_CODE` has the wrong length, so it stops the start. Without the setting, a `code` is ignored.
- Nobody can reset a password, or remove someone else's account. A family that forgets its password has to sign up under another name, and its old students stay stored. Whoever got in with a leaked code stays in.

### Stored data
- Data from an old version of the service opens, but an old version may refuse to start on newer data.
- Damage to the store's journal stops the start, unless it looks like a write that a crash tore. So a journal that's cut short after a crash does start, without its later writes, and the log only says that an incomplete line was dropped.

### Limits
The limits are: 200 bytes in a name; 366 dates, 20 periods, 30 rotation days, 10 lunches and 60 passing minutes in a term; 10 assemblies a day; 400 changes in a draft; 100 swaps in a choice; 1,000 drafts; and 20 students a family.
