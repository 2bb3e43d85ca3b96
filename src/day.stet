// One school day, as it's published.
import time { Date }
import ./names { Name }
import ./term { Periods, RotationDay, Term }
import ./timetable { Event, Minute, Timetable }

// What the school's own clock shows.
pub data SchoolTime { date: Date, minute: Minute }

// What a day teaches.
pub data Lineup { rotation_day: Name, periods: Periods }

pub fn Lineup.of(day: RotationDay) -> Lineup {
  Lineup { rotation_day: day.name, periods: day.periods }
}

// How an open day differs from a regular one.
pub data Hours { late_start: Minute? = none, assemblies: List<Event> = [] }

// The bell times are stored, and not built as they're read, so that a release which builds them
// differently can't move a past day.
pub data Day { date: Date, lineup: Lineup, hours: Hours, timetable: Timetable }

pub fn open_day(term: Term, date: Date, hours: Hours, lineup: Lineup) -> Day {
  start = hours.late_start else term.bells.start
  times = timetable.build(term.bells, start, hours.assemblies, lineup.periods)
  Day { date, lineup, hours, timetable: times }
}

// Deals the rotation out over a new term's school days. It fails if any of the rotation's days
// doesn't fit the bells, even one that the term is too short to reach.
pub fn lay_out(term: Term) -> List<Day> {
  for each in term.rotation {
    _ = open_day(term, term.first_day, Hours {}, Lineup.of(each))
  }

  dates = term.school_dates()
  List.filled_by(dates.size, i => {
    open_day(term, dates[i], Hours {}, Lineup.of(term.rotation[i % term.rotation.size]))
  })
}

pub fn Day.has_begun(self, now: SchoolTime) -> Bool {
  @date < now.date or (@date == now.date and @timetable.start <= now.minute)
}
