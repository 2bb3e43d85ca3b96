// Searches for swaps that even out teaching minutes. The search only proposes, and
// `fairness.judge` decides.
import time { Date }
import ./choice { Choice }
import ./day { Day, SchoolTime }
import ./fairness { Swap, Verdict }
import ./revise { Calendar, Change }
import ./term { Term }

const max_suggestions = 20

// Returns swaps on different days, each fairer given those before it, and the days after them all.
pub fn suggest(term: Term, days: [Day], now: SchoolTime) -> (List<Day>, List<Verdict>) {
  claim if succeeds {
    narrows(result.1, fairness.gap(term.periods, days), fairness.gap(term.periods, result.0))
  }

  claim if succeeds {
    fairness.after_swaps(term, days, fairness.swaps_in(result.1), now) == result.0
      and fairness.judged_in_order(term, days, result.1, now)
  }

  var trial = copy days, verdicts = List<Verdict>()
  while verdicts.size < max_suggestions {
    invariant fairness.after_swaps(term, days, fairness.swaps_in(verdicts), now) == trial
    invariant fairness.judged_in_order(term, days, verdicts, now)

    swap = propose(term, trial, verdicts, now) else break
    (swapped, verdict) = fairness.judge(term, trial, swap, now)
    if not verdict.is_fairer { break }
    trial = swapped
    verdicts.push(verdict)
  }

  (trial, verdicts)
}

// If the principal adds some suggestions from the top to the choice that they were made for, the
// days get the gap that the last of those promised. All of them give the days that were shown.
pub proof fn keeps_its_promise(
  term: Term,
  calendar: Calendar,
  changes: [Change],
  previewed: Choice,
  published: Choice,
  taken: Size,
  now: SchoolTime,
) {
  claim if revise.revise(term, calendar, changes, previewed.recovery, now) returns _
      and choice.outcome(term, calendar, changes, previewed, now) returns planned
      and suggest(term, planned.days, now) returns (evened, verdicts)
      and 1 <= taken <= verdicts.size
      and published.recovery == previewed.recovery
      and published.swaps == previewed.swaps + fairness.swaps_in(verdicts)[..taken]
      and choice.outcome(term, calendar, changes, published, now) returns saved {
    fairness.has_gap(term.periods, saved.days, verdicts[taken - 1].gap_after)
      and if taken == verdicts.size { saved.days == evened }
  }

  if revise.revise(term, calendar, changes, previewed.recovery, now) returns revised
      and choice.outcome(term, calendar, changes, previewed, now) returns planned
      and suggest(term, planned.days, now) returns (_, verdicts)
      and taken <= verdicts.size {
    added = fairness.swaps_in(verdicts)[..taken]
    fairness.swaps_follow_on(term, revised.days, previewed.swaps, added, now)
  }
}

// Returns two more swaps that together narrow the gap, where `days` are those that the suggestions
// leave. If the classes aren't all equally long, it may miss them.
pub fn suggest_pair(
  term: Term,
  days: [Day],
  suggestions: [Verdict],
  now: SchoolTime,
) -> List<Verdict>? {
  claim if succeeds and result is some(pair) {
    pair.size == 2
      and fairness.judged_in_order(term, days, pair, now)
      and pair[0].gap_before == fairness.gap(term.periods, days)
      and pair[1].gap_after < pair[0].gap_before
  }

  if suggestions.size >= max_suggestions { return none }

  (first_swap, second_swap) = try propose_pair(term, days, suggestions, now)
  (midway, first) = fairness.judge(term, days, first_swap, now)
  (_, second) = fairness.judge(term, midway, second_swap, now)
  prove fairness.after_swaps(term, days, [first_swap], now) == midway
  proof fairness.judges_one_more(term, days, [first], second, now)
  if second.gap_after < first.gap_before { [first, second] } else { none }
}

// If the principal adds all the suggestions and then the pair to the choice that they were made
// for, the days get the gap that the pair promised, which is narrower than the suggestions leave.
pub proof fn a_pair_keeps_its_promise(
  term: Term,
  calendar: Calendar,
  changes: [Change],
  previewed: Choice,
  published: Choice,
  now: SchoolTime,
) {
  claim if revise.revise(term, calendar, changes, previewed.recovery, now) returns _
      and choice.outcome(term, calendar, changes, previewed, now) returns planned
      and suggest(term, planned.days, now) returns (evened, verdicts)
      and suggest_pair(term, evened, verdicts, now) returns some(pair)
      and published.recovery == previewed.recovery
      and published.swaps == previewed.swaps + fairness.swaps_in(verdicts) + fairness.swaps_in(pair)
      and choice.outcome(term, calendar, changes, published, now) returns saved {
    fairness.has_gap(term.periods, evened, pair[0].gap_before)
      and fairness.has_gap(term.periods, saved.days, pair[1].gap_after)
      and pair[1].gap_after < pair[0].gap_before
  }

  if revise.revise(term, calendar, changes, previewed.recovery, now) returns revised
      and choice.outcome(term, calendar, changes, previewed, now) returns planned
      and suggest(term, planned.days, now) returns (evened, verdicts)
      and suggest_pair(term, evened, verdicts, now) returns some(pair) {
    (suggested, paired) = (fairness.swaps_in(verdicts), fairness.swaps_in(pair))
    fairness.swaps_follow_on(term, revised.days, previewed.swaps, suggested, now)
    fairness.swaps_follow_on(term, revised.days, previewed.swaps + suggested, paired, now)
  }
}

// The swaps take the gap from `first` to `last`, and every one of them narrows it.
spec fn narrows(verdicts: [Verdict], first: Int, last: Int) -> Bool {
  if verdicts.is_empty() { return first == last }

  verdicts[0].gap_before == first
    and verdicts[verdicts.size - 1].gap_after == last
    and (every i in 1..verdicts.size { verdicts[i].gap_before == verdicts[i - 1].gap_after })
    and every verdict in verdicts { verdict.gap_after < verdict.gap_before }
}

// Whether this day may have the next suggestion. Today is left out, so that families get some
// notice.
fn is_free(day: Day, earlier: [Verdict], now: SchoolTime) -> Bool {
  day.date > now.date
    and day.is_open()
    and not day.is_exam
    and not earlier.any(verdict => verdict.swap.date == day.date)
}

// Returns the swap that narrows the gap most for each class that it moves, on the earliest day if
// there's a tie.
fn propose(term: Term, days: [Day], earlier: [Verdict], now: SchoolTime) -> Swap? {
  totals = term.periods.map(period => fairness.minutes_taught(days, period))
  gap = spread(totals)
  var best: Swap? = none, best_gain = 0, best_moved = 1
  for each in days {
    if not is_free(each, earlier, now) { continue }

    // When several periods are equally far behind, no one trade narrows the gap. So trade for as
    // long as the minutes get more even, and weigh each lineup on the way.
    var trial = Trial.of(term, each)
    elsewhere = minus(totals, trial.minutes)
    while trial.best_trade(elsewhere) is some((giver, taker)) {
      trial.trade(giver, taker)
      (gain, moved) = (gap - spread(plus(elsewhere, trial.minutes)), trial.classes_moved())
      if gain * best_moved > best_gain * moved {
        best = trial.to_swap(term)
        best_gain = gain
        best_moved = moved
      }
    }
  }

  best
}

// Returns swaps for two days that together narrow the gap. The first day is evened out as if the
// second weren't taught, and then the second against all the rest. With classes of one length, no
// other way to fill the two leaves a narrower gap.
fn propose_pair(term: Term, days: [Day], earlier: [Verdict], now: SchoolTime) -> (Swap, Swap)? {
  totals = term.periods.map(period => fairness.minutes_taught(days, period))
  trials = days.filter_map(each => {
    if is_free(each, earlier, now) { Trial.of(term, each) } else { none }
  })

  (i, j) = try best_two_days(trials, totals)
  var first = copy trials[i], second = copy trials[j]
  elsewhere = minus(minus(totals, first.minutes), second.minutes)
  first.even_out(elsewhere)
  second.even_out(plus(elsewhere, first.minutes))
  (first.to_swap(term), second.to_swap(term))
}

// Returns the positions of the two days that would leave the narrowest gap once they're evened out,
// the earliest if there's a tie. It's none if no two would narrow it.
fn best_two_days(trials: [Trial], totals: [Int]) -> (Size, Size)? {
  lengths = trials.map(trial => trial.minutes.sorted().reversed())
  var best: (Size, Size)? = none, best_gap = spread(totals)
  for i, first in trials {
    without_first = minus(totals, first.minutes)
    for j in i + 1..trials.size {
      elsewhere = minus(without_first, trials[j].minutes)
      gap = spread(evened_totals(evened_totals(elsewhere, lengths[i]), lengths[j]))
      if gap < best_gap {
        best = (i, j)
        best_gap = gap
      }
    }
  }

  best
}

// The totals that `Trial.even_out` would leave, in no period's order. That's enough for the gap,
// and there are too many pairs of days to trade on each.
fn evened_totals(take elsewhere: List<Int>, longest_first: [Int]) -> List<Int> {
  var totals = elsewhere
  totals.sort()
  for i, minutes in longest_first { totals[i] += minutes }
  totals
}

fn plus(totals: [Int], minutes: [Int]) -> List<Int> {
  List.filled_by(totals.size, period => totals[period] + minutes[period])
}

fn minus(totals: [Int], minutes: [Int]) -> List<Int> {
  List.filled_by(totals.size, period => totals[period] - minutes[period])
}

fn spread(totals: [Int]) -> Int {
  most = totals.max() else panic("a term has a period")
  least = totals.min() else panic("a term has a period")
  most - least
}

// A day whose periods are being traded. Here a period is its position in the term's list, and
// `elsewhere` is each one's minutes on the other days.
type Trial {
  date: Date,
  planned: List<Size>,
  lineup: List<Size>,
  minutes: List<Int>,  // Each period's on this day, which is 0 if it doesn't meet.
}

fn Trial.of(term: Term, day: Day) -> Trial {
  planned: List<Size> = day.lineup.periods.map(period => {
    term.periods.find(period) else panic("a lineup has only its term's periods")
  })

  minutes = term.periods.map(period => fairness.minutes_in_day(day, period))
  Trial { date: day.date, planned, lineup: planned, minutes }
}

fn Trial.to_swap(self, term: Term) -> Swap {
  Swap { date: @date, periods: @lineup.map(period => term.periods[period]) }
}

// Returns the two periods whose trading places would most lower the sum of the totals' squares.
// Once no trade lowers it, no lineup for this day leaves a narrower gap.
fn Trial.best_trade(self, elsewhere: [Int]) -> (Size, Size)? {
  var best: (Size, Size)? = none, best_drop = 0
  for giver in @lineup {
    for taker in 0..elsewhere.size {
      drop = (@minutes[giver] - @minutes[taker]) * (elsewhere[giver] - elsewhere[taker])
      if drop > best_drop {
        best = (giver, taker)
        best_drop = drop
      }
    }
  }

  best
}

fn Trial.trade(edit self, giver: Size, taker: Size) {
  @minutes.swap(giver, taker)
  for edit period in @lineup {
    if period == giver { period = taker } else if period == taker { period = giver }
  }
}

// Gives the longest classes to the periods that are least taught elsewhere. Doing it by trades
// leaves a period where it is if it can.
fn Trial.even_out(edit self, elsewhere: [Int]) {
  while @best_trade(elsewhere) is some((giver, taker)) { @trade(giver, taker) }
}

fn Trial.classes_moved(self) -> Int {
  var moved = 0
  for i, period in @lineup {
    if period != @planned[i] { moved += 1 }
  }

  moved
}
