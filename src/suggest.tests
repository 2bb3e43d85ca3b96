import random
import ./names { Name }
import ./revise { Action }
import ./samples { DayIndex, at, early_on, march, spring }
import ./term { RotationDay }
import ./timetable { Bells }

fn describe(verdicts: [Verdict]) -> List<Text> {
  verdicts.map(each => "{each.swap.date.day}: {each.swap.periods.join(" ")} -> {each.gap_after}")
}

fn after_skipping(term: Term, changes: [Change]) -> List<Day> {
  revise.revise(term, Calendar { days: day.lay_out(term) }, changes, :skip, early_on(1)).days
}

fn closed(date: Int) -> Change { Change { date: march(date), action: :closure } }

fn alternating() -> Term {
  Term {
    ..spring(),
    periods: ["1", "2", "3", "4"],
    rotation: [
      RotationDay { name: "A", periods: ["1", "2"] },
      RotationDay { name: "B", periods: ["3", "4"] },
    ],
  }
}

test "an even term needs no swaps" {
  expect suggest(alternating(), day.lay_out(alternating()), early_on(1)).1.is_empty()
}

test "the least taught period takes one class from the most taught, on the first day after today" {
  days = after_skipping(spring(), [closed(9), closed(12)])
  expect describe(suggest(spring(), days, early_on(8)).1) == ["11: 1 3 -> 175"]
}

test "periods that are equally far behind get a whole day" {
  days = after_skipping(alternating(), [closed(8), closed(10)])
  expect describe(suggest(alternating(), days, early_on(8)).1) == ["9: 1 2 -> 0"]
}

test "a gap that no swap can narrow gets no suggestion" {
  days = after_skipping(alternating(), [closed(8)])
  expect fairness.gap(alternating().periods, days) == 175
  expect suggest(alternating(), days, early_on(8)).1.is_empty()
}

test "a pair follows up to 19 suggestions, and not 20" {
  rotation: List<RotationDay> = alternating().rotation + [
    RotationDay { name: "C", periods: ["5", "6"] },
    RotationDay { name: "D", periods: ["7", "8"] },
  ]

  periods = rotation.flat_map(each => each.periods)
  term = Term { ..spring(), last_day: march(29), periods, rotation }
  days = after_skipping(term, [8, 9, 12, 15].map(date => closed(date)))
  expect suggest(term, days, early_on(1)).1.is_empty()

  // These only stand in for suggestions, which have used March 10.
  (_, used) = fairness.judge(term, days, Swap { date: march(10), periods: ["5", "6"] }, early_on(1))
  expect suggest_pair(term, days, List.filled(19, used), early_on(1)).map(pair => describe(pair))
    == ["11: 1 2 -> 350", "16: 3 4 -> 0"]
  expect suggest_pair(term, days, List.filled(20, used), early_on(1)) is none
}

type Delay = Int where 1 <= it <= 180
type Mishap = snow | late(Delay) | early(Delay) | exam

// The gap, counted afresh from the blocks.
fn plain_gap(term: Term, days: [Day]) -> Int {
  var totals = Map.of(term.periods, period => (period, 0))
  for each in days {
    for block in each.blocks() {
      if block.activity is :class(period) { totals[period] += block.end - block.start }
    }
  }

  sorted = totals.values().sorted()
  sorted[sorted.size - 1] - sorted[0]
}

// Every way to fill this many classes.
fn lineups(periods: [Name], classes: Int) -> List<List<Name>> {
  if classes == 0 { return [[]] }

  lineups(periods, classes - 1).flat_map(start => {
    periods.filter(period => not start.has(period)).map(period => start + [period])
  })
}

test "each suggestion narrows the gap, and they stop only when no other day's swap would" (
  mishaps: Map<DayIndex, Mishap>,
  today: DayIndex,
) {
  long_day = RotationDay { name: "C", periods: ["4", "1", "3"] }
  term = Term { ..alternating(), rotation: alternating().rotation + [long_day] }
  var days = day.lay_out(term)
  for i, mishap in mishaps {
    action: Action = match mishap {
      :snow => :closure
      :late(delay) => :late_start(at(8, 0) + delay)
      :early(minutes) => :early_dismissal(at(14, 30) - minutes)
      :exam => :regular
    }

    changes = [Change { date: days[i].date, action }]
    days = revise.revise(term, Calendar { days }, changes, :skip, early_on(1)).days
    days[i].is_exam = mishap is :exam
  }

  now = early_on(days[today].date.day)
  (evened, verdicts) = suggest(term, days, now)
  for verdict in verdicts {
    expect verdict.swap.date > now.date and verdict.gap_before == plain_gap(term, days)
    days = fairness.with_swap(term, days, verdict.swap, now)
    expect plain_gap(term, days) == verdict.gap_after < verdict.gap_before
  }

  expect days == evened
  for each in days[today + 1..] {
    is_used = verdicts.any(verdict => verdict.swap.date == each.date)
    if is_used or each.is_exam or not each.is_open() { continue }
    for periods in lineups(term.periods, each.lineup.periods.size) {
      swapped = fairness.with_swap(term, days, Swap { date: each.date, periods }, now)
      expect plain_gap(term, swapped) >= plain_gap(term, days)
    }
  }
}

const all_periods: List<Name> = ["1", "2", "3", "4", "5", "6"]

pub data DrawnTerm { term: Term, days: List<Day>, now: SchoolTime }

// Ten days of six hours, each with one to five periods. Some are closed or pinned, and some past.
// For even classes, each day is dismissed after an hour for each of its periods.
pub fn drawn_term(edit rng: random.Rng, has_even_classes: Bool) -> DrawnTerm {
  rotation = List.filled_by(10, i => {
    var periods = copy all_periods
    rng.shuffle(edit periods)
    periods.truncate(1 + rng.below(5))
    RotationDay { name: "{i}", periods }
  })

  bells = Bells { start: at(8, 0), end: at(14, 0), passing: 0, shortest_class: 30, lunches: [] }
  term = Term { ..spring(), periods: all_periods, rotation, bells }
  var days = day.lay_out(term)
  for edit each in days {
    end = at(8 + each.lineup.periods.size, 0)
    if has_even_classes {
      each = each.opened(term, day.Hours { early_dismissal: end }, each.lineup, early_on(1))
    }

    match rng.below(8) {
      0 => each.status = :closed(:skip)
      1 => each.is_exam = true
      else => {}
    }
  }

  DrawnTerm { term, days, now: early_on(7 + rng.below(6)) }
}

// Every way to choose this many of the periods.
fn choices(periods: [Name], count: Int) -> List<List<Name>> {
  if count == 0 { return [[]] }
  if periods.size < count { return [] }
  choices(periods[1..], count) + choices(periods[1..], count - 1).map(rest => rest + [periods[0]])
}

// The narrowest gap that any periods on these two days leave, where each class is an hour.
fn narrowest_gap(days: [Day], first: Day, second: Day) -> Int {
  others = days.filter(each => each.is_open() and each != first and each != second)
  counts = Map.of(all_periods, period => {
    (period, others.count(each => each.lineup.periods.has(period)))
  })

  var narrowest = Int.max_value()
  for one in choices(all_periods, first.lineup.periods.size) {
    for other in choices(all_periods, second.lineup.periods.size) {
      var hours = copy counts
      for period in one + other { hours[period] += 1 }
      sorted = hours.values().sorted()
      narrowest = min(narrowest, 60 * (sorted[5] - sorted[0]))
    }
  }

  narrowest
}

fn DrawnTerm.after_taking(self, taken: [Verdict]) -> List<Day> {
  chosen = Choice { recovery: :skip, swaps: taken.map(verdict => verdict.swap) }
  choice.outcome(@term, Calendar { days: @days }, [], chosen, @now).days
}

fn DrawnTerm.check_pair(self, has_even_classes: Bool) {
  (_, suggestions) = suggest(@term, @days, @now)
  evened = @after_taking(suggestions)
  gap = fairness.gap(all_periods, evened)
  free = evened.filter(each => {
    each.date > @now.date
      and each.is_open()
      and not each.is_exam
      and suggestions.all(used => used.swap.date != each.date)
  })

  pair = suggest_pair(@term, evened, suggestions, @now) else {
    for i, first in free {
      for second in free[i + 1..] {
        if has_even_classes { expect narrowest_gap(evened, first, second) >= gap }
      }
    }

    return
  }

  expect pair.size == 2
  expect free.count(each => pair.any(verdict => verdict.swap.date == each.date)) == 2
  midway = fairness.gap(all_periods, @after_taking(suggestions + [pair[0]]))
  last = fairness.gap(all_periods, @after_taking(suggestions + pair))
  expect pair.map(verdict => (verdict.gap_before, verdict.gap_after, verdict.is_fairer))
    == [(gap, midway, false), (midway, last, true)]
  expect last < gap
}

test "a pair narrows the gap, and with even classes there's one whenever any would" (
  seed: u64,
  has_even_classes: Bool,
) {
  // Only about one term in ten needs a pair.
  var rng = random.new(seed)
  for _ in 0..5 {
    drawn_term(edit rng, has_even_classes).check_pair(has_even_classes)
  }
}
