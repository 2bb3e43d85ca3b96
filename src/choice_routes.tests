// These tests judge an option by its JSON, and by trying every pair of swaps.
import random
import ./names { Name }
import ./samples { at, early_on, march, spring }
import ./term { RotationDay }
import ./timetable { Bells }

data Offer is Json { suggested_swaps: List<VerdictView>, suggested_pair: List<VerdictView>? }

const all_periods: List<Name> = ["1", "2", "3", "4", "5", "6"]

// Ten days of six hours, each with one to five periods. Some are closed or pinned, and some past.
// For even classes, each day is dismissed after an hour for each of its periods.
fn drawn_situation(edit rng: random.Rng, has_even_classes: Bool) -> Situation {
  rotation = List.filled_by(10, i => {
    var periods = copy all_periods
    rng.shuffle(edit periods)
    periods.truncate(1 + rng.below(5))
    RotationDay { name: "{i}", periods }
  })

  bells = Bells { start: at(8, 0), end: at(14, 0), passing: 0, shortest_class: 30, lunches: [] }
  term = Term { ..spring(), periods: all_periods, rotation, bells }
  var days = day.lay_out(term)
  for edit each in days {
    end = at(8 + each.lineup.periods.size, 0)
    if has_even_classes {
      each = each.opened(term, day.Hours { early_dismissal: end }, each.lineup, early_on(1))
    }

    match rng.below(8) {
      0 => each.status = :closed(:skip)
      1 => each.is_exam = true
      else => {}
    }
  }

  Situation {
    draft: Draft { term: "t", title: "Snow", changes: [] },
    term,
    calendar: Calendar { days },
    now: early_on(7 + rng.below(6)),
  }
}

// Every way to choose this many of the periods.
fn choices(periods: [Name], count: Int) -> List<List<Name>> {
  if count == 0 { return [[]] }
  if periods.size < count { return [] }
  choices(periods[1..], count) + choices(periods[1..], count - 1).map(rest => rest + [periods[0]])
}

// The narrowest gap that any periods on these two days leave, where each class is an hour.
fn narrowest_gap(days: [Day], first: Day, second: Day) -> Int {
  others = days.filter(each => each.is_open() and each != first and each != second)
  counts = Map.of(all_periods, period => {
    (period, others.count(each => each.lineup.periods.has(period)))
  })

  var narrowest = Int.max_value()
  for one in choices(all_periods, first.lineup.periods.size) {
    for other in choices(all_periods, second.lineup.periods.size) {
      var hours = copy counts
      for period in one + other { hours[period] += 1 }
      sorted = hours.values().sorted()
      narrowest = min(narrowest, 60 * (sorted[5] - sorted[0]))
    }
  }

  narrowest
}

fn Situation.after_taking(self, taken: [VerdictView]) -> List<Day> {
  swaps = taken.map(each => Swap { date: each.date, periods: each.periods })
  @outcome(Choice { recovery: :skip, swaps }).days
}

fn Situation.check_offer(self, has_even_classes: Bool) {
  offer = json.decode<Offer>(json.encode(@weigh(Choice { recovery: :skip })))
  evened = @after_taking(offer.suggested_swaps)
  gap = fairness.gap(all_periods, evened)
  free = evened.filter(each => {
    each.date > @now.date
      and each.is_open()
      and not each.is_exam
      and offer.suggested_swaps.all(used => used.date != each.date)
  })

  pair = offer.suggested_pair else {
    for i, first in free {
      for second in free[i + 1..] {
        if has_even_classes { expect narrowest_gap(evened, first, second) >= gap }
      }
    }

    return
  }

  expect pair.size == 2 and free.count(each => pair.any(swap => swap.date == each.date)) == 2
  midway = fairness.gap(all_periods, @after_taking(offer.suggested_swaps + [pair[0]]))
  last = fairness.gap(all_periods, @after_taking(offer.suggested_swaps + pair))
  expect pair.map(swap => (swap.gap_before, swap.gap_after, swap.fairer))
    == [(gap, midway, false), (midway, last, true)]
  expect last < gap
}

test "a pair narrows the gap, and with even classes there's one whenever any would" (
  seed: u64,
  has_even_classes: Bool,
) {
  // Only about one term in ten needs a pair.
  var rng = random.new(seed)
  for _ in 0..5 {
    drawn_situation(edit rng, has_even_classes).check_offer(has_even_classes)
  }
}
