// Values that the tests of several modules share.
import time { Date }
import ./term { RotationDay, Term }

// March 1, 2027 is a Monday.
pub fn march(day: Int) -> Date { Date.of(2027, 3, day) else panic("March has no such day") }

// Ten school days, in which each of three periods sits out every third day.
pub fn spring() -> Term {
  Term {
    name: "Spring",
    first_day: march(8),
    last_day: march(19),
    holidays: [],
    periods: ["1", "2", "3"],
    rotation: [
      RotationDay { name: "A", periods: ["1", "2"] },
      RotationDay { name: "B", periods: ["3", "1"] },
      RotationDay { name: "C", periods: ["2", "3"] },
    ],
  }
}
