// A term as the principal sets it up, before any snow.
import time { Date }
import ./names { Name, has_repeats }
import ./timetable { Bells }

// A period is known by its name, such as "1" or "Blue".
pub type Periods = List<Name> where 1 <= it.size <= 20, "must have 1 to 20 periods"

// The periods that meet on one day of the rotation, in order.
pub data RotationDay { name: Name, periods: Periods }

pub type Rotation = List<RotationDay> where 1 <= it.size <= 30, "must have 1 to 30 days"

pub data Term {
  name: Name,
  first_day: Date,
  last_day: Date,
  holidays: List<Date>,
  periods: Periods,
  rotation: Rotation,
  bells: Bells,
}

pub table Flaw          | message: Literal {
  ends_before_it_starts | "the last day is before the first"
  longer_than_a_year    | "a term can have at most 366 dates"
  holiday_outside_term  | "a holiday is outside the term"
  no_school_days        | "the term has no school days"
  repeated_name         | "two periods or two rotation days have the same name"
  unknown_period        | "a rotation day repeats a period, or has one that isn't listed"
  period_never_meets    | "a period isn't in any rotation day"
}

// Returns the first thing that makes this term unusable.
pub fn Term.flaw(self) -> Flaw? {
  if @last_day < @first_day { return :ends_before_it_starts }
  if time.days_between(@first_day, @last_day) >= 366 { return :longer_than_a_year }
  if not @holidays.all(date => @covers(date)) { return :holiday_outside_term }
  if @school_dates().is_empty() { return :no_school_days }
  if has_repeats(@periods) or has_repeats(@rotation.map(day => day.name)) { return :repeated_name }
  if not @rotation.all(day => @can_teach(day.periods)) { return :unknown_period }
  if not @periods.all(period => @rotation.any(day => day.periods.has(period))) {
    return :period_never_meets
  }

  none
}

pub fn Term.covers(self, date: Date) -> Bool { @first_day <= date <= @last_day }

// Whether this date is soon enough for one of the term's make-up days. `next_term` is the first day
// of the term that follows it.
pub fn Term.can_run_to(self, date: Date, next_term: Date?) -> Bool {
  time.days_between(@last_day, date) <= 28
    and (next_term is not some(first_day) or date < first_day)
}

pub fn Term.overlaps(self, other: Term) -> Bool {
  @first_day <= other.last_day and other.first_day <= @last_day
}

// Whether one day may have these periods.
pub fn Term.can_teach(self, periods: [Name]) -> Bool {
  periods.all(period => @periods.has(period)) and not has_repeats(periods)
}

// Mondays to Fridays, apart from the holidays.
pub fn Term.school_dates(self) -> List<Date> {
  @first_day.through(@last_day).filter(date => date.weekday() <= 5 and not @holidays.has(date))
}
