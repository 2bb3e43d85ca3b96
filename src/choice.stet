// What a draft does to a term, once someone has chosen how to recover the time. Comparing,
// previewing and publishing all ask this module, so that they can't disagree.
import time { Date }
import ./day { Day, Difference, Recovery, SchoolTime }
import ./fairness { Swap, Verdict }
import ./revise { Calendar, Change }
import ./term { Term }

pub data Choice { recovery: Recovery, swaps: List<Swap> = [] }

// Returns the term's calendar, as it would be.
pub fn outcome(
  term: Term,
  calendar: Calendar,
  changes: [Change],
  choice: Choice,
  now: SchoolTime,
) -> Calendar {
  claim if succeeds { day.keeps_fixed_days(calendar.days, result.days, now) }
  claim if succeeds {
    day.changed_days_have_own_bells(term, calendar.days, result.days)
  }

  claim if succeeds and day.are_in(term, calendar.days) { day.are_in(term, result.days) }
  claim if succeeds { revise.has_different_dates(result.days) }

  claim if succeeds {
    revise.revise(term, calendar, changes, choice.recovery, now) returns drafted
      and fairness.after_swaps(term, drafted.days, choice.swaps, now) == result.days
      and result.pushed_out == drafted.pushed_out
  }

  var planned = revise.revise(term, calendar, changes, choice.recovery, now)
  spec revised = planned
  for i, swap in choice.swaps {
    invariant fairness.after_swaps(term, revised.days, choice.swaps[..i], now) == planned.days

    fairness.make_swap(term, edit planned.days, swap, now)
  }

  planned
}

// Judges each of the chosen swaps, given those before it. This is apart from `outcome` because it
// recounts the term each time, which publishing shouldn't make other writers wait for.
pub fn verdicts(
  term: Term,
  calendar: Calendar,
  changes: [Change],
  choice: Choice,
  now: SchoolTime,
) -> List<Verdict> {
  claim if succeeds {
    fairness.swaps_in(result) == choice.swaps
      and revise.revise(term, calendar, changes, choice.recovery, now) returns drafted
      and fairness.judged_in_order(term, drafted.days, result, now)
  }

  var planned = revise.revise(term, calendar, changes, choice.recovery, now).days
  var judged = List<Verdict>()
  spec revised = planned
  for i, swap in choice.swaps {
    invariant fairness.swaps_in(judged) == choice.swaps[..i]
    invariant fairness.after_swaps(term, revised, choice.swaps[..i], now) == planned

    // Each verdict so far has the gaps from just before and just after its swap.
    invariant fairness.judged_in_order(term, revised, judged, now)

    (swapped, verdict) = fairness.judge(term, planned, swap, now)
    proof fairness.judges_one_more(term, revised, judged, verdict, now)
    planned = swapped
    judged.push(verdict)
  }

  judged
}

// The dates whose days differ, earliest first. That includes those that gain or lose a day.
pub fn changed_days(before: [Day], after: [Day]) -> List<Difference> {
  claim every each in result {
    each.before == day.on(before, each.date)
      and each.after == day.on(after, each.date)
      and each.before != each.after
  }

  claim if revise.has_different_dates(before) and revise.has_different_dates(after) {
    every each in result {
      (if each.before is some(was) { before.has(was) and not after.has(was) })
        and if each.after is some(will_be) { after.has(will_be) and not before.has(will_be) }
    }
  }

  claim every date: Date {
    day.on(before, date) == day.on(after, date) or any each in result { each.date == date }
  }

  dates = Set.of(before.map(each => each.date) + after.map(each => each.date)).keys().sorted()
  prove every each in before { dates.has(each.date) }
  prove every each in after { dates.has(each.date) }

  var changed = List<Difference>()
  for i, date in dates {
    invariant every done in dates[..i] {
      day.on(before, done) == day.on(after, done) or any each in changed { each.date == done }
    }

    (was, will_be) = (day.on(before, date), day.on(after, date))
    if was != will_be {
      changed.push(Difference { date, before: was, after: will_be })
    }
  }

  changed
}
