// The rule for which days a family is shown as changed, and what it's told that they were.
import time { Date }
import ./state { State }
import ./student { DayInTerm, Student }

// What a family may still believe of a day.
type Belief = as_of(revision: Int) | as_set_up

// A family believes what it saw at revision `since`, where 0 is none. If it hasn't seen a revision
// later than its last edit of the student's periods, it may also know the day only as it was set
// up, since what it was shown was for other classes.
fn beliefs(student: Student, since: Size) -> List<Belief> {
  if since == 0 { return [:as_set_up] }
  if since <= student.periods_edited_at { [:as_of(since), :as_set_up] } else { [:as_of(since)] }
}

// None is no school.
pub data News { was: DayInTerm?, now: DayInTerm? }

// A date is news if the student would notice that its day at this revision isn't as their family
// believes. `was` is the first such belief.
pub fn on(state: State, student: Student, date: Date, since: Size, revision: Int) -> News? {
  now = state.day_as_of(date, revision)
  for belief in beliefs(student, since) {
    was = match belief {
      :as_of(seen) => state.day_as_of(date, seen)
      :as_set_up => state.day_as_set_up(date, revision)
    }

    if student.notices(was, now) { return News { was, now } }
  }

  none
}
