// What a draft does to a term, once someone has chosen how to recover the time. Comparing,
// previewing and publishing all ask this module, so that they can't disagree.
import ./day { Day, Recovery, SchoolTime }
import ./fairness { Swap, Verdict }
import ./revise { Change }
import ./term { Term }

pub data Choice { recovery: Recovery, swaps: List<Swap> = [] }

// The term's days, and a verdict on each of the chosen swaps.
pub data Outcome { days: List<Day>, verdicts: List<Verdict> }

pub fn outcome(
  term: Term,
  days: [Day],
  changes: [Change],
  choice: Choice,
  now: SchoolTime,
) -> Outcome {
  claim if succeeds { day.keeps_fixed_days(days, result.days, now) }

  var planned = revise.revise(term, days, changes, choice.recovery, now), verdicts = List<Verdict>()
  for swap in choice.swaps {
    invariant day.keeps_fixed_days(days, planned, now)

    (swapped, verdict) = fairness.judge(term, planned, swap, now)
    planned = swapped
    verdicts.push(verdict)
  }

  Outcome { days: planned, verdicts }
}

// The days of `after` that differ from those of `before`, which has the same dates.
pub fn changed_days(before: [Day], after: [Day]) -> List<Day> {
  var changed = List<Day>()
  for i, each in after {
    if each != before[i] { changed.push(each) }
  }

  changed
}
