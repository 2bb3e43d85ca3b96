import ./fairness { Swap }
import ./samples { at, early_on, march, spring }
import ./term { RotationDay }

// Writes each day's rotation day, or a dash if it's closed.
fn letters(days: [Day]) -> Text {
  days.map(each => if each.is_open() { "{each.lineup.rotation_day}" } else { "-" }).join("")
}

fn on(date: Int, action: Action) -> Change { Change { date: march(date), action } }

fn revised(days: [Day], changes: [Change], recovery: Recovery) -> List<Day> {
  revise(spring(), days, changes, recovery, early_on(1))
}

fn regular_days() -> List<Day> { day.lay_out(spring()) }

test "skipping loses the closed day's rotation day, and pushing loses the term's last" {
  expect letters(regular_days()) == "ABCABCABCA"
  snow = [on(9, :closure), on(12, :closure)]
  expect letters(revised(regular_days(), snow, :skip)) == "A-CA-CABCA"
  expect letters(revised(regular_days(), snow, :push)) == "A-BC-ABCAB"
}

test "a push steps over an exam day, and over a closure that was skipped" {
  var days = revised(regular_days(), [on(16, :closure)], :skip)
  days[2].is_exam = true
  expect letters(revised(days, [on(9, :closure)], :push)) == "A-CBAB-CBC"
}

test "a late start stays on its date when the rotation is pushed" {
  days = revised(regular_days(), [on(10, :late_start(at(10, 0))), on(9, :closure)], :push)
  expect days[2].lineup.rotation_day == "B" and days[2].hours()?.late_start == at(10, 0)
  expect days[2].blocks()[0].start == at(10, 0) and days[3].blocks()[0].start == at(8, 0)
}

test "calling a closure off puts the term back as it was" {
  date = each(8, 11, 19)
  skipped = revised(regular_days(), [on(date, :closure)], :skip)
  expect revised(skipped, [on(date, :regular)], each(Recovery.all)) == regular_days()
  pushed = revised(regular_days(), [on(date, :closure)], :push)
  expect revised(pushed, [on(date, :regular)], :push) == regular_days()
}

test "a change that can't be made is refused, with its date" {
  var days = regular_days()
  days[4].is_exam = true
  rally = Event { name: "Rally", start: at(9, 0), end: at(10, 0) }
  minutes = List.filled_by(11, i => Event { ..rally, start: at(8, i), end: at(8, i + 1) })
  cases: List<(List<Change>, Reason)> = [
    ([on(13, :closure)], :not_a_school_day),
    ([on(8, :closure)], :past_day),
    ([on(12, :closure)], :exam_day),
    ([on(10, :closure), on(10, :assembly(rally))], :closed_day),
    ([on(10, :closure), on(10, :late_start(at(9, 0)))], :closed_day),
    ([on(10, :late_start(at(8, 0)))], :not_late),
    ([on(10, :assembly(rally)), on(10, :late_start(at(9, 30)))], :outside_the_day),
    (minutes.map(event => on(10, :assembly(event))), :too_many_assemblies),
  ]

  recovery = each(Recovery.all)
  for (changes, reason) in cases {
    var refused: Refusal? = none
    _ = revise(spring(), days, changes, recovery, early_on(9)) catch e { refused = e }
    expect refused == Refusal { date: changes[0].date, reason }
  }
}

test "a late start can become a closure until its first bell, but can't move into the past" {
  days = revised(regular_days(), [on(9, :late_start(at(10, 0)))], :skip)
  nine = SchoolTime { date: march(9), minute: at(9, 0) }
  expect letters(revise(spring(), days, [on(9, :closure)], :push, nine)) == "A-BCABCABC"
  expect revise(spring(), days, [on(9, :regular)], :push, nine) fails Refusal {
    reason: :past_day,
    ..,
  }

  expect revise(spring(), days, [on(9, :closure)], :push, SchoolTime {
    ..nine,
    minute: at(10, 0),
  }) fails Refusal { reason: :past_day, .. }
}

test "a push is refused if it brings a day more classes than fit" {
  term = Term {
    ..spring(),
    rotation: [
      RotationDay { name: "A", periods: ["1", "2", "3"] },
      RotationDay { name: "B", periods: ["1"] },
    ],
  }

  fair = Event { name: "Fair", start: at(11, 30), end: at(14, 0) }
  changes = [on(8, :closure), on(9, :late_start(at(10, 0))), on(9, :assembly(fair))]
  expect letters(revise(term, day.lay_out(term), changes, :skip, early_on(1))) == "-BABABABAB"
  expect revise(term, day.lay_out(term), changes, :push, early_on(1)) fails Refusal {
    date: march(9),
    reason: :day_too_short,
  }
}

type DayIndex = Int where 0 <= it < 10

test "pushed closures, one after another, never break the rotation's order" (
  closed: List<DayIndex>,
) {
  var days = regular_days()
  for i in closed {
    days = revised(days, [Change { date: days[i].date, action: :closure }], :push)
  }

  expect letters(days).replace("-", "") == "ABCABCABCA"[..10 - Set.of(closed).size]
  for i, each in days { expect each.is_open() != closed.has(i) }
}

type Past = closed(Recovery) | reopened(Recovery) | swapped | pinned

// The term after these things have happened to its days, apart from any that would be refused.
fn after_history(history: [(DayIndex, Past)]) -> List<Day> {
  var days = regular_days()
  for (i, past) in history {
    if days[i].is_exam { continue }
    date = days[i].date
    match past {
      :closed(recovery) => days = revised(days, [Change { date, action: :closure }], recovery)
      :reopened(recovery) => days = revised(days, [Change { date, action: :regular }], recovery)
      :swapped => if days[i].is_open() {
        fairness.make_swap(spring(), edit days, Swap { date, periods: ["3", "2"] }, early_on(1))
      }
      :pinned => days[i].is_exam = days[i].is_open()
    }
  }

  days
}

test "whatever came before, a push that's called off on a later day leaves no trace" (
  history: List<(DayIndex, Past)>,
  stormy: List<DayIndex>,
  today: DayIndex,
) {
  before = after_history(history)
  closed = stormy.filter(i => i >= today and before[i].is_open() and not before[i].is_exam)
  pushed = revised(before, closed.map(i => on(before[i].date.day, :closure)), :push)
  call_offs = closed.map(i => on(before[i].date.day, :regular))
  expect revise(spring(), pushed, call_offs, :push, early_on(before[today].date.day)) == before
}

// The principal may publish hours after comparing, and has to get the same days or a refusal.
test "what a draft does doesn't depend on which earlier days have begun" (
  closed: List<(DayIndex, Recovery)>,
  reopened: DayIndex,
  today: DayIndex,
) {
  var days = regular_days()
  for (i, recovery) in closed {
    days = revised(days, [Change { date: days[i].date, action: :closure }], recovery)
  }

  if today > reopened { return }
  changes = [Change { date: days[reopened].date, action: :regular }]
  expect revise(spring(), days, changes, :push, early_on(days[today].date.day))
    == revised(days, changes, :push)
}

test "a last day that reopens carries on the rotation from the days that are past" {
  days = revised(revised(regular_days(), [on(19, :closure)], :push), [on(9, :closure)], :push)
  expect letters(revise(spring(), days, [on(19, :regular)], :push, early_on(19))) == "A-BCABCABC"
}
