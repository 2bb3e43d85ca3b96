// One school day, as it's published.
import time { Date }
import ./names { Name }
import ./refusal { Refusal }
import ./term { Periods, RotationDay, Term }
import ./timetable { Block, Event, Minute, Timetable }

// What the school's own clock shows.
pub data SchoolTime { date: Date, minute: Minute }

// What a day teaches. Once it's swapped, its periods aren't those of its rotation day.
pub data Lineup { rotation_day: Name, periods: Periods, is_swapped: Bool = false }

pub fn Lineup.of(day: RotationDay) -> Lineup {
  Lineup { rotation_day: day.name, periods: day.periods }
}

fn Lineup.place_in(self, term: Term) -> Size {
  term.rotation.find_where(each => each.name == @rotation_day)
    else panic("a lineup comes from its term's rotation")
}

// The rotation day that follows this one.
pub fn Lineup.next_in(self, term: Term) -> Lineup {
  Lineup.of(term.rotation[(@place_in(term) + 1) % term.rotation.size])
}

pub fn Lineup.teaching(self, periods: Periods, term: Term) -> Lineup {
  Lineup { ..self, periods, is_swapped: periods != term.rotation[@place_in(term)].periods }
}

// How an open day differs from a regular one.
pub data Hours {
  late_start: Minute? = none,
  assemblies: List<Event> = [],
  early_dismissal: Minute? = none,
}

// What becomes of a closed day's lineup.
pub type Recovery = skip | push

// The bell times are stored, and not built as they're read, so that a release which builds them
// differently can't move a past day.
pub type Status = open(hours: Hours, timetable: Timetable) | closed(Recovery)

// The closed day that a make-up day is for, and how it was closed.
pub data LostDay { date: Date, recovery: Recovery }

// A closed day keeps the lineup that it would have had, in case the closure is called off. A
// make-up day is never saved closed, since calling it off removes it.
pub data Day {
  date: Date,
  lineup: Lineup,
  status: Status,
  is_exam: Bool = false,
  makes_up: LostDay? = none,
}

// Returns the day that has this date. None is no school.
pub fn on(days: [Day], date: Date) -> read Day? { days.first_where(each => each.date == date) }

// What a date has, and what it would have instead.
pub data Difference { date: Date, before: Day?, after: Day? }

// Whether the day's bells are those of its own late start, early dismissal, assemblies and periods,
// around the term's lunches. A closed day has no bells to get wrong.
pub fn Day.has_own_bells(self, term: Term) -> Bool {
  :open(hours, times) = @status else return true
  start = hours.late_start else term.bells.start
  end = hours.early_dismissal else term.bells.end
  times.is_for(term.bells, start, end, hours.assemblies, @lineup.periods)
}

// The store only saves a day that has its own bells, so this holds of every published one.
pub proof fn ends_at_its_dismissal(day: Day, term: Term) {
  claim if day.has_own_bells(term) and day.hours()?.early_dismissal is some(end) {
    day.blocks().last()?.end == end
      and day.last_bell() == end
      and every period in day.lineup.periods {
        any block in day.blocks() { block.activity == :class(period) }
      }
  }
}

pub spec fn changed_days_have_own_bells(term: Term, before: [Day], after: [Day]) -> Bool {
  every each in after { before.has(each) or each.has_own_bells(term) }
}

pub spec fn are_in(term: Term, days: [Day]) -> Bool {
  every each in days { term.covers(each.date_in_term()) }
}

fn open_day(term: Term, date: Date, hours: Hours, lineup: Lineup) -> Day {
  claim if succeeds { result.has_own_bells(term) }

  start = hours.late_start else term.bells.start
  end = hours.early_dismissal else term.bells.end
  if hours.early_dismissal is not none and term.bells.lunches.any(lunch => lunch.end > end) {
    fail timetable.reason_against_dismissal(
      term.bells, start, end, hours.assemblies, lineup.periods,
    )
  }

  times = timetable.build(term.bells, start, end, hours.assemblies, lineup.periods)
  Day { date, lineup, status: :open(hours, times) }
}

// Deals the rotation out over a new term's school days. It fails if any of the rotation's days
// doesn't fit the bells, even one that the term is too short to reach.
pub fn lay_out(term: Term) -> List<Day> {
  claim if succeeds {
    every each in result {
      each.has_own_bells(term) and term.covers(each.date) and each.makes_up is none
    }
  }

  for each in term.rotation {
    _ = open_day(term, term.first_day, Hours {}, Lineup.of(each))
  }

  dates = term.school_dates()
  List.filled_by(dates.size, i => {
    open_day(term, dates[i], Hours {}, Lineup.of(term.rotation[i % term.rotation.size]))
  })
}

// A make-up day is in its lost day's term, even after that term's last day.
pub fn Day.date_in_term(self) -> Date { @makes_up?.date else @date }

pub fn Day.is_open(self) -> Bool { @status is :open(_, _) }

pub fn Day.hours(self) -> Hours? {
  if @status is :open(hours, _) { hours } else { none }
}

pub fn Day.blocks(self) -> [Block] {
  if @status is :open(_, times) { times.blocks } else { [] }
}

pub fn Day.first_bell(self) -> Minute? {
  if @status is :open(_, times) { times.start } else { none }
}

pub fn Day.last_bell(self) -> Minute? {
  if @status is :open(_, times) { times.end } else { none }
}

// A closed day has no first bell, so it's only past once its date is.
pub fn Day.has_begun(self, now: SchoolTime) -> Bool {
  @date < now.date or (@date == now.date and @first_bell() is some(bell) and bell <= now.minute)
}

pub fn Day.is_fixed(self, now: SchoolTime) -> Bool { @is_exam or @has_begun(now) }

// Whether a push leaves this day out of the rotation, even while it's open and still to come.
pub fn Day.is_stepped_over(self) -> Bool { @is_exam or @makes_up?.recovery == :skip }

pub fn Day.is_same_but_for_pin(self, other: Day) -> Bool {
  self == Day { ..other, is_exam: @is_exam }
}

// Whether the store may save `after` in place of `before`, where none is no school. An exam day
// may only lose its pin.
pub fn may_replace(before: Day?, after: Day?, now: SchoolTime) -> Bool {
  claim if result and before != after {
    (before is not some(was) or not is_past(was, now))
      and (after is not some(will_be) or not is_past(will_be, now))
  }

  claim if result and before is some(exam) and exam.is_exam {
    after is some(kept) and kept == Day { ..exam, is_exam: kept.is_exam }
  }

  if before == after { return true }
  if before is some(old_day) {
    if old_day.has_begun(now) { return false }
    if old_day.is_exam and after != Day { ..old_day, is_exam: false } { return false }
  }

  not (after is some(new_day) and new_day.has_begun(now))
}

// The dates of the closed days that aren't made up.
pub fn owed(days: [Day]) -> List<Date> {
  made_up = Set.of(days.filter_map(each => each.makes_up?.date))
  days.filter_map(each => if each.is_open() or made_up.has(each.date) { none } else { each.date })
}

pub fn Day.check_movable(self, now: SchoolTime) {
  if @has_begun(now) { fail Refusal { date: @date, reason: :past_day } }
  if @is_exam { fail Refusal { date: @date, reason: :exam_day } }
}

// Returns the position of the day that has this date, if that day may still be changed.
pub fn find_movable(days: [Day], date: Date, now: SchoolTime) -> Size {
  at = days.find_where(each => each.date == date)
    else fail Refusal { date, reason: :not_a_school_day }
  days[at].check_movable(now)
  at
}

// Returns this day, open with these hours and this lineup.
pub fn Day.opened(self, term: Term, hours: Hours, lineup: Lineup, now: SchoolTime) -> Day {
  claim if succeeds { result.hours() == hours and result.lineup == lineup }
  claim if succeeds and @hours() == hours and @lineup == lineup { result == self }
  claim if succeeds { result == self or result.has_own_bells(term) }
  claim if succeeds { result.date == @date and result.makes_up == @makes_up }

  if @hours() == hours and @lineup == lineup { return self }

  changed = open_day(term, @date, hours, lineup) catch reason {
    fail Refusal { date: @date, reason }
  }

  if changed.has_begun(now) { fail Refusal { date: @date, reason: :past_day } }
  Day { ..changed, makes_up: @makes_up }
}

// Past days and pinned exam days stay exactly as they were, and no day is given a bell that should
// already have rung. This shares nothing with `is_fixed`, so that it would catch a slip there.
pub spec fn keeps_fixed_days(before: [Day], after: [Day], now: SchoolTime) -> Bool {
  (every was in before {
    if was.is_exam or is_past(was, now) { after.has(was) }
  })
    and every each in after {
      if is_past(each, now) { before.has(each) }
    }
}

spec fn is_past(day: Day, now: SchoolTime) -> Bool {
  match day.status {
    :open(_, times) if day.date == now.date => now.minute >= times.start
    else => now.date > day.date
  }
}
