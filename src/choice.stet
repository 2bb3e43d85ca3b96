// What a draft does to a term, once someone has chosen how to recover the time. Comparing,
// previewing and publishing all ask this module, so that they can't disagree.
import ./day { Day, Recovery, SchoolTime }
import ./fairness { Swap, Verdict }
import ./revise { Calendar, Change }
import ./term { Term }

pub data Choice { recovery: Recovery, swaps: List<Swap> = [] }

// Returns the term's calendar, as it would be.
pub fn outcome(
  term: Term,
  calendar: Calendar,
  changes: [Change],
  choice: Choice,
  now: SchoolTime,
) -> Calendar {
  claim if succeeds { day.keeps_fixed_days(calendar.days, result.days, now) }
  claim if succeeds {
    day.changed_days_have_own_bells(term, calendar.days, result.days)
  }

  claim if succeeds {
    revise.revise(term, calendar, changes, choice.recovery, now) returns drafted
      and fairness.after_swaps(term, drafted.days, choice.swaps, now) == result.days
      and result.pushed_out == drafted.pushed_out
  }

  var planned = revise.revise(term, calendar, changes, choice.recovery, now)
  spec revised = planned
  for i, swap in choice.swaps {
    invariant fairness.after_swaps(term, revised.days, choice.swaps[..i], now) == planned.days

    fairness.make_swap(term, edit planned.days, swap, now)
  }

  planned
}

// Judges each of the chosen swaps, given those before it. This is apart from `outcome` because it
// recounts the term each time, which publishing shouldn't make other writers wait for.
pub fn verdicts(
  term: Term,
  calendar: Calendar,
  changes: [Change],
  choice: Choice,
  now: SchoolTime,
) -> List<Verdict> {
  claim if succeeds {
    fairness.swaps_in(result) == choice.swaps
      and revise.revise(term, calendar, changes, choice.recovery, now) returns drafted
      and fairness.judged_in_order(term, drafted.days, result, now)
  }

  var planned = revise.revise(term, calendar, changes, choice.recovery, now).days
  var judged = List<Verdict>()
  spec revised = planned
  for i, swap in choice.swaps {
    invariant fairness.swaps_in(judged) == choice.swaps[..i]
    invariant fairness.after_swaps(term, revised, choice.swaps[..i], now) == planned
    invariant fairness.judged_in_order(term, revised, judged, now)

    (swapped, verdict) = fairness.judge(term, planned, swap, now)
    proof fairness.judges_one_more(term, revised, judged, verdict, now)
    planned = swapped
    judged.push(verdict)
  }

  judged
}

// The days of `after` that differ from those of `before`, which has the same dates.
pub fn changed_days(before: [Day], after: [Day]) -> List<Day> {
  require before.size == after.size
  claim every each in result {
    any i in 0..after.size { each == after[i] and each != before[i] }
  }

  claim every i in 0..after.size { after[i] == before[i] or result.has(after[i]) }

  var changed = List<Day>()
  for i, each in after {
    if each != before[i] { changed.push(each) }
  }

  changed
}
