import ./fairness { Swap }
import ./samples { at, early_on, march, spring }
import ./term { RotationDay }

// Writes each day's rotation day, or a dash if it's closed.
fn letters(calendar: Calendar) -> Text {
  calendar.days
    .map(each => if each.is_open() { "{each.lineup.rotation_day}" } else { "-" })
    .join("")
}

fn on(date: Int, action: Action) -> Change { Change { date: march(date), action } }

fn revised(calendar: Calendar, changes: [Change], recovery: Recovery) -> Calendar {
  revise(spring(), calendar, changes, recovery, early_on(1))
}

fn regular_days() -> Calendar { Calendar { days: day.lay_out(spring()) } }

test "skipping loses the closed day's rotation day, and pushing moves out the term's last" {
  expect letters(regular_days()) == "ABCABCABCA"
  snow = [on(9, :closure), on(12, :closure)]
  expect letters(revised(regular_days(), snow, :skip)) == "A-CA-CABCA"
  expect letters(revised(regular_days(), snow, :push)) == "A-BC-ABCAB"
}

test "a push steps over an exam day, and over a closure that was skipped" {
  var calendar = revised(regular_days(), [on(16, :closure)], :skip)
  calendar.days[2].is_exam = true
  expect letters(revised(calendar, [on(9, :closure)], :push)) == "A-CBAB-CBC"
}

test "a late start stays on its date when the rotation is pushed" {
  calendar = revised(regular_days(), [on(10, :late_start(at(10, 0))), on(9, :closure)], :push)
  expect calendar.days[2].lineup.rotation_day == "B"
    and calendar.days[2].hours()?.late_start == at(10, 0)
  expect calendar.days[2].blocks()[0].start == at(10, 0)
    and calendar.days[3].blocks()[0].start == at(8, 0)
}

test "calling a closure off puts the term back as it was" {
  date = each(8, 11, 19)
  skipped = revised(regular_days(), [on(date, :closure)], :skip)
  expect revised(skipped, [on(date, :regular)], each(Recovery.all)) == regular_days()
  pushed = revised(regular_days(), [on(date, :closure)], :push)
  expect revised(pushed, [on(date, :regular)], :push) == regular_days()
}

test "a change that can't be made is refused, with its date" {
  var calendar = regular_days()
  calendar.days[4].is_exam = true
  rally = Event { name: "Rally", start: at(9, 0), end: at(10, 0) }
  minutes = List.filled_by(11, i => Event { ..rally, start: at(8, i), end: at(8, i + 1) })
  cases: List<(List<Change>, Reason)> = [
    ([on(13, :closure)], :not_a_school_day),
    ([on(8, :closure)], :past_day),
    ([on(12, :closure)], :exam_day),
    ([on(10, :closure), on(10, :assembly(rally))], :closed_day),
    ([on(10, :closure), on(10, :late_start(at(9, 0)))], :closed_day),
    ([on(10, :late_start(at(8, 0)))], :not_late),
    ([on(10, :assembly(rally)), on(10, :late_start(at(9, 30)))], :outside_the_day),
    (minutes.map(event => on(10, :assembly(event))), :too_many_assemblies),
  ]

  recovery = each(Recovery.all)
  for (changes, reason) in cases {
    var refused: Refusal? = none
    _ = revise(spring(), calendar, changes, recovery, early_on(9)) catch e { refused = e }
    expect refused == Refusal { date: changes[0].date, reason }
  }
}

test "a late start can become a closure until its first bell, but can't move into the past" {
  calendar = revised(regular_days(), [on(9, :late_start(at(10, 0)))], :skip)
  nine = SchoolTime { date: march(9), minute: at(9, 0) }
  expect letters(revise(spring(), calendar, [on(9, :closure)], :push, nine)) == "A-BCABCABC"
  expect revise(spring(), calendar, [on(9, :regular)], :push, nine) fails Refusal {
    reason: :past_day,
    ..,
  }

  expect revise(spring(), calendar, [on(9, :closure)], :push, SchoolTime {
    ..nine,
    minute: at(10, 0),
  }) fails Refusal { reason: :past_day, .. }
}

test "a push is refused if it brings a day more classes than fit" {
  term = Term {
    ..spring(),
    rotation: [
      RotationDay { name: "A", periods: ["1", "2", "3"] },
      RotationDay { name: "B", periods: ["1"] },
    ],
  }

  fair = Event { name: "Fair", start: at(11, 30), end: at(14, 0) }
  changes = [on(8, :closure), on(9, :late_start(at(10, 0))), on(9, :assembly(fair))]
  laid_out = Calendar { days: day.lay_out(term) }
  expect letters(revise(term, laid_out, changes, :skip, early_on(1))) == "-BABABABAB"
  expect revise(term, laid_out, changes, :push, early_on(1)) fails Refusal {
    date: march(9),
    reason: :day_too_short,
  }
}

type DayIndex = Int where 0 <= it < 10

test "pushed closures, one after another, never break the rotation's order" (
  closed: List<DayIndex>,
) {
  var calendar = regular_days()
  for i in closed {
    calendar = revised(calendar, [Change { date: calendar.days[i].date, action: :closure }], :push)
  }

  expect letters(calendar).replace("-", "") == "ABCABCABCA"[..10 - Set.of(closed).size]
  for i, each in calendar.days { expect each.is_open() != closed.has(i) }
}

type Past = closed(Recovery) | reopened(Recovery) | swapped | pinned

// The term after these things have happened to its days, apart from any that would be refused.
fn after_history(history: [(DayIndex, Past)]) -> Calendar {
  var calendar = regular_days()
  for (i, past) in history {
    if calendar.days[i].is_exam { continue }
    date = calendar.days[i].date
    match past {
      :closed(recovery) =>
        calendar = revised(calendar, [Change { date, action: :closure }], recovery)
      :reopened(recovery) =>
        calendar = revised(calendar, [Change { date, action: :regular }], recovery)
      :swapped => if calendar.days[i].is_open() {
        fairness.make_swap(
          spring(),
          edit calendar.days,
          Swap { date, periods: ["3", "2"] },
          early_on(1),
        )
      }
      :pinned => calendar.days[i].is_exam = calendar.days[i].is_open()
    }
  }

  calendar
}

test "whatever came before, a push that's called off on a later day leaves no trace" (
  history: List<(DayIndex, Past)>,
  stormy: List<DayIndex>,
  today: DayIndex,
) {
  before = after_history(history)
  closed =
    stormy.filter(i => i >= today and before.days[i].is_open() and not before.days[i].is_exam)
  pushed = revised(before, closed.map(i => on(before.days[i].date.day, :closure)), :push)
  call_offs = closed.map(i => on(before.days[i].date.day, :regular))
  expect revise(spring(), pushed, call_offs, :push, early_on(before.days[today].date.day)) == before
}

// The principal may publish hours after comparing, and has to get the same days or a refusal.
test "what a draft does doesn't depend on which earlier days have begun" (
  closed: List<(DayIndex, Recovery)>,
  is_kept: Bool,
  reopened: DayIndex,
  today: DayIndex,
) {
  var calendar = regular_days()
  for (i, recovery) in closed {
    calendar =
      revised(calendar, [Change { date: calendar.days[i].date, action: :closure }], recovery)
  }

  if not is_kept { calendar = without_pushed_out(calendar) }
  if today > reopened { return }
  changes = [Change { date: calendar.days[reopened].date, action: :regular }]
  expect revise(spring(), calendar, changes, :push, early_on(calendar.days[today].date.day))
    == revised(calendar, changes, :push)
}

// An earlier release didn't keep what it pushed out.
fn without_pushed_out(calendar: Calendar) -> Calendar { Calendar { days: calendar.days } }

test "with nothing kept, a last day that reopens carries on the rotation from the days that are past" {
  pushed = revised(revised(regular_days(), [on(19, :closure)], :push), [on(9, :closure)], :push)
  calendar = without_pushed_out(pushed)
  expect letters(revise(spring(), calendar, [on(19, :regular)], :push, early_on(19)))
    == "A-BCABCABC"
}

test "what's kept comes back first, and only then is the last day worked out" {
  var calendar = regular_days()
  calendar.days[8].is_exam = true
  calendar = without_pushed_out(revised(calendar, [on(9, :closure)], :push))
  expect letters(revised(calendar, [on(9, :regular)], :push)) == "ABCABCABCC"

  fairness.make_swap(
    spring(),
    edit calendar.days,
    Swap { date: march(19), periods: ["3", "2"] },
    early_on(1),
  )
  calendar = revised(
    revised(calendar, [on(10, :closure)], :push),
    [on(9, :regular), on(10, :regular)],
    :push,
  )
  expect letters(calendar) == "ABCABCABCC" and calendar.days[7].lineup.periods == ["3", "2"]
}

test "a later push puts its days in front of those that are kept, and skipping leaves them alone" {
  var calendar = revised(regular_days(), [on(9, :closure), on(10, :closure)], :push)
  calendar = revised(calendar, [on(11, :closure)], :push)
  expect calendar.pushed_out.map(lineup => lineup.rotation_day) == ["B", "C", "A"]
  skipped = revised(calendar, [on(9, :regular), on(19, :closure)], :skip)
  expect letters(skipped) == "AB--BCABC-" and skipped.pushed_out == calendar.pushed_out
}
