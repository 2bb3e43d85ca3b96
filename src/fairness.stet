// Counts each period's teaching minutes, and judges swaps by them.
import time { Date }
import ./day { Day, Lineup, SchoolTime }
import ./names { Name }
import ./refusal { Refusal }
import ./term { Periods, Term }

// What the claims mean by a period's teaching time.
pub spec fn taught(days: [Day], period: Name) -> Int {
  days.sum(each => match each.status {
    :open(_, times) => times.blocks.sum(block => {
      if block.activity == :class(period) { block.end - block.start } else { 0 }
    })
    :closed(_) => 0
  })
}

pub fn minutes_taught(days: [Day], period: Name) -> Int {
  claim result == taught(days, period)

  days.sum(each => minutes_in_day(each, period))
}

pub fn minutes_in_day(day: Day, period: Name) -> Int {
  day.blocks().sum(block => {
    if block.activity is :class(name) and name == period { block.end - block.start } else { 0 }
  })
}

// No two periods are further apart than this many minutes, and some two are just that far apart.
pub spec fn has_gap(periods: [Name], days: [Day], minutes: Int) -> Bool {
  (every a in periods {
    every b in periods { taught(days, a) - taught(days, b) <= minutes }
  })
    and any a in periods {
      any b in periods { taught(days, a) - taught(days, b) == minutes }
    }
}

// How many more minutes the most taught period gets than the least.
pub fn gap(periods: Periods, days: [Day]) -> Int {
  claim has_gap(periods, days, result)

  totals = periods.map(period => minutes_taught(days, period))
  most = totals.max() else panic("a term has a period")
  least = totals.min() else panic("a term has a period")
  most - least
}

// On this date, these periods meet in place of the planned ones, at the same bell times.
pub data Swap { date: Date, periods: Periods }

pub fn make_swap(term: Term, edit days: List<Day>, swap: Swap, now: SchoolTime) {
  claim day.keeps_fixed_days(old days, days, now)
  claim day.changed_days_have_own_bells(term, old days, days)
  claim days.size == (old days).size and every i in 0..days.size {
    days[i].date == (old days)[i].date
      and days[i].makes_up == (old days)[i].makes_up
      and if days[i].date != swap.date { days[i] == (old days)[i] }
  }

  // The swap's periods are taught, and the day keeps its hours and its place in the rotation.
  claim if succeeds {
    any i in 0..days.size {
      days[i].date == swap.date
        and days[i].is_open()
        and days[i].lineup.periods == swap.periods
        and days[i].lineup.rotation_day == (old days)[i].lineup.rotation_day
        and days[i].hours() == (old days)[i].hours()
    }
  }

  Swap { date, periods } = swap
  at = day.find_movable(days, date, now)
  hours = days[at].hours() else fail Refusal { date, reason: :closed_day }
  if periods.size != days[at].lineup.periods.size or not term.can_teach(periods) {
    fail Refusal { date, reason: :bad_swap }
  }

  days[at] = days[at].opened(term, hours, days[at].lineup.teaching(periods, term), now)
}

pub fn with_swap(term: Term, days: [Day], swap: Swap, now: SchoolTime) -> List<Day> {
  var swapped = copy days
  make_swap(term, edit swapped, swap, now)
  swapped
}

// The days after these swaps are made in order, or none if one of them is refused.
pub spec fn after_swaps(term: Term, days: [Day], swaps: [Swap], now: SchoolTime) -> [Day]? {
  last = swaps.last() else return days
  before = try after_swaps(term, days, swaps[..swaps.size - 1], now)
  if before.size <= Size.max_items() and with_swap(term, before, last, now) returns after {
    after
  } else {
    none
  }
}

pub proof fn swaps_follow_on(
  term: Term,
  days: [Day],
  first: [Swap],
  rest: [Swap],
  now: SchoolTime,
) {
  claim if after_swaps(term, days, first, now) is some(midway) {
    after_swaps(term, days, first + rest, now) == after_swaps(term, midway, rest, now)
  }

  if not rest.is_empty() {
    swaps_follow_on(term, days, first, rest[..rest.size - 1], now)
  }
}

// Only `judge` makes one, so nothing else can call a swap fairer.
pub type Verdict {
  pub readonly swap: Swap,
  pub readonly gap_before: Int,
  pub readonly gap_after: Int,
  pub readonly is_fairer: Bool,
}
  claim @is_fairer == (@gap_after < @gap_before)

// Returns the days after a swap, and whether it made them fairer.
pub fn judge(term: Term, days: [Day], swap: Swap, now: SchoolTime) -> (List<Day>, Verdict) {
  claim if succeeds {
    result.0 == with_swap(term, days, swap, now)
      and result.1.swap == swap
      and result.1.gap_before == gap(term.periods, days)
      and result.1.gap_after == gap(term.periods, result.0)
  }

  // After a fairer swap, no two periods are as far apart as some two were before it.
  claim if succeeds and result.1.is_fairer {
    any a in term.periods {
      any b in term.periods {
        every c in term.periods {
          every d in term.periods {
            taught(result.0, c) - taught(result.0, d) < taught(days, a) - taught(days, b)
          }
        }
      }
    }
  }

  swapped = with_swap(term, days, swap, now)
  (gap_before, gap_after) = (gap(term.periods, days), gap(term.periods, swapped))
  (swapped, Verdict { swap, gap_before, gap_after, is_fairer: gap_after < gap_before })
}

pub spec fn swaps_in(verdicts: [Verdict]) -> [Swap] { verdicts.map(verdict => verdict.swap) }

// Each verdict has the gaps from just before and just after its swap, given the swaps before it.
pub spec fn judged_in_order(term: Term, days: [Day], verdicts: [Verdict], now: SchoolTime) -> Bool {
  every i in 0..verdicts.size {
    after_swaps(term, days, swaps_in(verdicts)[..i], now) is some(before)
      and after_swaps(term, days, swaps_in(verdicts)[..i + 1], now) is some(after)
      and has_gap(term.periods, before, verdicts[i].gap_before)
      and has_gap(term.periods, after, verdicts[i].gap_after)
  }
}

pub proof fn judges_one_more(
  term: Term,
  days: [Day],
  earlier: [Verdict],
  next: Verdict,
  now: SchoolTime,
) {
  require judged_in_order(term, days, earlier, now)
  claim if after_swaps(term, days, swaps_in(earlier), now) is some(before)
      and after_swaps(term, days, swaps_in(earlier) + [next.swap], now) is some(after)
      and has_gap(term.periods, before, next.gap_before)
      and has_gap(term.periods, after, next.gap_after) {
    judged_in_order(term, days, earlier + [next], now)
  }

  prove every i in 0..=earlier.size { swaps_in(earlier + [next])[..i] == swaps_in(earlier)[..i] }
}
