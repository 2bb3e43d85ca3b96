import ./refusal { Reason }
import ./samples { early_on, march, spring }

fn totals(days: [Day]) -> List<Int> { spring().periods.map(period => minutes_taught(days, period)) }

// Two B days are lost, so periods 1 and 3 are behind.
fn snowy_days() -> List<Day> {
  var days = day.lay_out(spring())
  for i in [1, 4] { days[i].status = :closed(:skip) }
  days
}

test "minutes are counted over the open days" {
  expect totals(day.lay_out(spring())) == [7 * 175, 7 * 175, 6 * 175]
  expect totals(snowy_days()) == [5 * 175, 7 * 175, 4 * 175]
  expect gap(spring().periods, snowy_days()) == 3 * 175
}

test "a swap is fairer only if it narrows the gap" {
  cases: List<(Periods, Int, Bool)> = [
    (["1", "3"], 175, true),
    (["2", "1"], 3 * 175, false),
    (["3", "2"], 3 * 175, false),
  ]
  for (periods, gap_after, is_fairer) in cases {
    (_, verdict) = judge(spring(), snowy_days(), Swap { date: march(16), periods }, early_on(15))
    expect verdict.gap_before == 3 * 175
    expect verdict.gap_after == gap_after and verdict.is_fairer == is_fairer
  }
}

test "a swap keeps the bell times, and swapping back undoes it" {
  days = snowy_days()
  swapped = with_swap(spring(), days, Swap { date: march(8), periods: ["3", "1"] }, early_on(1))
  expect swapped[0].blocks().map(block => block.end) == days[0].blocks().map(block => block.end)
  expect swapped[0].lineup.is_swapped
  expect with_swap(spring(), swapped, Swap { date: march(8), periods: ["1", "2"] }, early_on(1))
    == days
}

test "a swap needs an open day that can move, and as many of the term's periods as it has" {
  var days = snowy_days()
  days[5].is_exam = true
  cases: List<(Int, Periods, Reason)> = [
    (8, ["1", "3"], :past_day),
    (15, ["1", "3"], :exam_day),
    (12, ["1", "3"], :closed_day),
    (13, ["1", "3"], :not_a_school_day),
    (16, ["1"], :bad_swap),
    (16, ["1", "1"], :bad_swap),
    (16, ["1", "9"], :bad_swap),
  ]

  for (date, periods, reason) in cases {
    var refused: Refusal? = none
    _ = with_swap(spring(), days, Swap { date: march(date), periods }, early_on(9)) catch e {
      refused = e
    }

    expect refused == Refusal { date: march(date), reason }
  }
}
