// Values that the tests of several modules share.
import time { Date }
import ./day { SchoolTime }
import ./term { RotationDay, Term }
import ./timetable { Bells, Event, Minute }

// March 1, 2027 is a Monday.
pub fn march(day: Int) -> Date { Date.of(2027, 3, day) else panic("March has no such day") }

// Ten school days, in which each of three periods sits out every third day.
pub fn spring() -> Term {
  Term {
    name: "Spring",
    first_day: march(8),
    last_day: march(19),
    holidays: [],
    periods: ["1", "2", "3"],
    rotation: [
      RotationDay { name: "A", periods: ["1", "2"] },
      RotationDay { name: "B", periods: ["3", "1"] },
      RotationDay { name: "C", periods: ["2", "3"] },
    ],
    bells: regular_bells(),
  }
}

// The position of one of those ten days.
pub type DayIndex = Int where 0 <= it < 10

pub fn at(hour: Int, minute: Int) -> Minute { hour * 60 + minute }

// With two classes a day, each has 175 minutes.
pub fn regular_bells() -> Bells {
  Bells {
    start: at(8, 0),
    end: at(14, 30),
    passing: 5,
    shortest_class: 30,
    lunches: [Event { name: "Lunch", start: at(11, 0), end: at(11, 30) }],
  }
}

pub fn early_on(day: Int) -> SchoolTime { SchoolTime { date: march(day), minute: at(5, 0) } }
