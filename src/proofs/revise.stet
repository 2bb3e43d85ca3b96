// The lemmas that prove the claims of `revise`, and the spec functions that only they and its
// helpers use. It ends with two claims about whole drafts: that a push can be called off, and that
// an early dismissal changes no other day.
part of revise

// A date's plan is what the changes ask for. Its day is the published one, unless they add it.
spec fn is_planned(
  date: Date,
  plan: Plan?,
  published: [Day],
  changes: [Change],
  recovery: Recovery,
  now: SchoolTime,
) -> Bool {
  asked = asked_of(date, day.on(published, date), changes)
  asked.is_met_by(plan)
    and (if day.on(published, date) is some(was)
        and (was.is_fixed(now) or not is_named(was, changes)) {
          asked.added_for is none and plan == Plan.of(was)
        })
    and if plan is some(Plan { day: planned, wanted }) {
      is_pushed_now = recovery is :push and is_named(planned, changes)
      planned.date == date
        and (if wanted is :closed(how) {
          planned.makes_up is none
            and (how is :push) == (is_pushed_now or planned.status is :closed(:push))
        })
        and match asked.added_for {
          none => day.on(published, date) == planned
          some(lost) => day.on(published, lost) is some(closed)
            and closed.makes_up is none
            and planned.lineup == closed.lineup
            and planned.makes_up?.date == lost
            and not planned.is_open()
            and not planned.is_fixed(now)
        }
    }
}

spec fn Plan.takes_turn(self, now: SchoolTime) -> Bool { @is_open() and can_move(@day, now) }

spec fn Plan.unskipped_date(self) -> Date? {
  if @is_skipped() { none } else { some(@day.date) }
}

// Those of these lineups whose plans take a turn.
spec fn dealt_to(plans: [Plan], lineups: [Lineup], now: SchoolTime) -> [Lineup] {
  if not 0 < lineups.size <= plans.size { return [] }

  last = lineups.size - 1
  dealt_to(plans, lineups[..last], now)
    + if plans[last].takes_turn(now) { [lineups[last]] } else { [] }
}

proof fn finds_each_day(days: [Day]) {
  require every i in 1..days.size { days[i - 1].date < days[i].date }
  claim has_different_dates(days) and are_in_date_order(days)
  claim every each in days { day.on(days, each.date) == each }

  prove every i in 0..days.size {
    every j in 0..i { days[j].date < days[i].date }
  }
}

// What one change does to its date's plan.
spec fn is_next_plan(
  plans: Map<Date, Plan>,
  change: Change,
  next: Plan?,
  recovery: Recovery,
  now: SchoolTime,
) -> Bool {
  if change.action is :make_up(lost) {
    return plans.get(change.date) is none
      and plans.get(lost) is some(closed)
      and not closed.is_open()
      and next is some(added)
      and added.hours() == Hours {}
      and added.day.date == change.date
      and added.day.lineup == closed.day.lineup
      and added.day.makes_up?.date == lost
      and not added.day.is_open()
      and not added.day.is_fixed(now)
  }

  earlier = plans.get(change.date) else return false
  asked = Asked {
    is_open: earlier.is_open(),
    late_start: earlier.hours()?.late_start,
    early_dismissal: earlier.hours()?.early_dismissal,
    assemblies: earlier.hours()?.assemblies else [],
    makes_up: earlier.day.makes_up?.date,
  }

  not earlier.day.is_fixed(now)
    and (earlier.is_open() or change.action is :closure | :regular)
    and asked_next(asked, change.action).is_met_by(next)
    and if next is some(plan) {
      plan.day == earlier.day
        and if plan.wanted is :closed(how) {
          (how is :push) == (recovery is :push or earlier.day.status is :closed(:push))
        }
    }
}

proof fn stays_planned(
  before: Map<Date, Plan>,
  after: Map<Date, Plan>,
  published: [Day],
  changes: [Change],
  change: Change,
  recovery: Recovery,
  now: SchoolTime,
) {
  require every date: Date {
    is_planned(date, before.get(date), published, changes, recovery, now)
  }

  require every date: Date { date == change.date or after.get(date) == before.get(date) }
  require is_next_plan(before, change, after.get(change.date), recovery, now)
  claim every date: Date {
    is_planned(date, after.get(date), published, changes + [change], recovery, now)
  }

  prove is_planned(change.date, before.get(change.date), published, changes, recovery, now)
  prove is_planned(
    change.date,
    after.get(change.date),
    published,
    changes + [change],
    recovery,
    now,
  ) by {
    cases change.action
  }

  prove every date: Date {
    if date != change.date {
      asked_of(date, day.on(published, date), changes + [change])
        == asked_of(date, day.on(published, date), changes)
    }
  }
}

// Whether this plan may stand under this date. A fixed day has to stay as it is.
spec fn Plan.is_for(self, date: Date, now: SchoolTime) -> Bool {
  @day.date == date and if @day.is_fixed(now) { self == Plan.of(@day) }
}

// Whether `made` is this plan's day, with its hours. It only gets another lineup by taking its
// turn.
spec fn Plan.gives(self, made: Day, term: Term, now: SchoolTime) -> Bool {
  made.date == @day.date
    and made.makes_up == @day.makes_up
    and made.is_exam == @day.is_exam
    and made.hours() == @hours()
    and (@takes_turn(now) or made.lineup == @day.lineup)
    and (made == @day
      or (made.has_own_bells(term) and not made.is_fixed(now) and not @day.is_fixed(now)))
    and (if self == Plan.of(@day) and made.lineup == @day.lineup { made == @day })
    and if @wanted is :closed(how) { made.status == :closed(how) }
}

spec fn are_carried_out(
  term: Term,
  plans: Map<Date, Plan>,
  days: [Day],
  recovery: Recovery,
  now: SchoolTime,
) -> Bool {
  every date: Date {
    match day.on(days, date) {
      none => plans.get(date) is none
      some(made) => plans.get(date) is some(plan)
        and plan.gives(made, term, now)
        and (recovery is :push or made.lineup == plan.day.lineup)
    }
  }
}

proof fn carries_out_each_date(
  term: Term,
  by_date: Map<Date, Plan>,
  plans: [Plan],
  days: [Day],
  recovery: Recovery,
  now: SchoolTime,
) {
  require every plan in plans { by_date.get(plan.day.date) == plan }
  require every date: Date {
    if by_date.get(date) is some(plan) { plans.has(plan) and plan.day.date == date }
  }

  require days.size == plans.size,
    every i in 0..days.size { plans[i].gives(days[i], term, now) },
    every i in 0..days.size { recovery is :push or days[i].lineup == plans[i].day.lineup }
  claim are_carried_out(term, by_date, days, recovery, now)
}

// What `are_rightly_made_up` says, but of days that may have yet to be closed.
spec fn have_lost_days(plans: Map<Date, Plan>) -> Bool {
  every date: Date {
    if plans.get(date) is some(plan) and plan.day.makes_up is some(lost) {
      lost.date < date
        and plans.get(lost.date) is some(closed)
        and closed.wanted == :closed(lost.recovery)
        and every other: Date {
          if plans.get(other) is some(rival) and rival.day.makes_up?.date == lost.date {
            other == date
          }
        }
    }
  }
}

proof fn starts_with_lost_days(days: [Day], plans: Map<Date, Plan>) {
  require every date: Date {
    plans.get(date) == day.on(days, date).map(each => Plan.of(each))
  }

  claim if are_rightly_made_up(days) { have_lost_days(plans) }
}

// A new make-up day is for a closed day that has no other, and a day that's made up stays as it is.
spec fn suits_lost_days(plans: Map<Date, Plan>, date: Date, next: Plan?) -> Bool {
  if plans.get(date) is some(earlier) {
    plan = next else return earlier.is_open() or earlier.day.makes_up is not none
    return plan.day == earlier.day
      and (earlier.is_open() or plan.wanted == earlier.wanted or has_no_make_up(plans, date))
  }

  next is some(plan)
    and plan.day.makes_up is some(lost)
    and lost.date < date
    and plans.get(lost.date) is some(closed)
    and closed.wanted == :closed(lost.recovery)
    and has_no_make_up(plans, lost.date)
}

spec fn has_no_make_up(plans: Map<Date, Plan>, date: Date) -> Bool {
  every other: Date { plans.get(other)?.day.makes_up?.date != date }
}

proof fn still_have_lost_days(before: Map<Date, Plan>, after: Map<Date, Plan>, date: Date) {
  require every other: Date { other == date or after.get(other) == before.get(other) }
  require suits_lost_days(before, date, after.get(date))
  require before.get(date) is not some(plan) or plan.is_open() or plan.day.makes_up is none
  claim if have_lost_days(before) { have_lost_days(after) }
}

proof fn keeps_lost_days(
  term: Term,
  plans: Map<Date, Plan>,
  days: [Day],
  recovery: Recovery,
  now: SchoolTime,
) {
  require are_carried_out(term, plans, days, recovery, now)
  require every each in days { day.on(days, each.date) == each }
  claim if have_lost_days(plans) { are_rightly_made_up(days) }
}

// If one push closes some days, and the next reopens just those, every day has its lineup back.
pub proof fn calling_off_undoes_a_push(
  term: Term,
  before: Calendar,
  closures: [Change],
  call_offs: [Change],
  now: SchoolTime,
) {
  claim if (every change in closures + call_offs { change.action is not :make_up(_) })
      and revise(term, before, closures, :push, now) returns pushed
      and revise(term, pushed, call_offs, :push, now) returns after
      and is_called_off(before.days, pushed.days, after.days) {
    after.pushed_out == before.pushed_out
      and every i, was in before.days { after.days[i].lineup == was.lineup }
  }

  if (every change in closures + call_offs { change.action is not :make_up(_) })
      and revise(term, before, closures, :push, now) returns pushed
      and revise(term, pushed, call_offs, :push, now) returns after
      and is_called_off(before.days, pushed.days, after.days) {
    finds_each_day(before.days)
    finds_each_day(after.days)
    prove every i, was in before.days { is_in_place(was, pushed.days[i], now) } by {
      stays_in_place(term, before, closures, was, pushed.days[i], now)
    }

    prove every i, was in pushed.days { is_in_place(was, after.days[i], now) } by {
      stays_in_place(term, pushed, call_offs, was, after.days[i], now)
    }

    unskipped = unskipped_dates(pushed.days)
    finds_unskipped(pushed.days)
    finds_unskipped(after.days)
    prove every i, was in before.days {
      is_to_teach(was, unskipped, now) == has_turn(after.days[i], now)
    }

    only_open_days_are_due(pushed.days, unskipped_dates(after.days), now)
    has_no_more_turns(before.days, pushed.days, unskipped, now)
    prove in_turn(pushed.days, now) + pushed.pushed_out
      == still_to_teach(before.days, unskipped, now) + before.pushed_out
    same_turns_same_lineups(before.days, after.days, unskipped, now)

    prove every i, was in before.days {
      has_turn(after.days[i], now) or pushed.days[i].lineup == was.lineup
    }

    prove every i, was in before.days {
      has_turn(after.days[i], now) or after.days[i].lineup == was.lineup
    }
  }
}

// No day was opened on the way. At the end, the days that the first push closed are open, even if
// they had been skipped, and the rest are open, skipped or pushed as they were at the start.
spec fn is_called_off(before: [Day], pushed: [Day], after: [Day]) -> Bool {
  pushed.size == before.size and after.size == before.size and every i in 0..before.size {
    pushed[i].date == before[i].date
      and after[i].date == before[i].date
      and (if pushed[i].is_open() { before[i].is_open() })
      and if before[i].is_open() or pushed[i].status != before[i].status {
        after[i].is_open()
      } else {
        after[i].status == before[i].status
      }
  }
}

// A day only gets a new lineup by taking its turn, and one that closes, or closes again, is pushed.
spec fn is_in_place(was: Day, each: Day, now: SchoolTime) -> Bool {
  can_move(each, now) == can_move(was, now)
    and (has_turn(each, now) or each.lineup == was.lineup)
    and if not each.is_open() and each.status != was.status { each.status == :closed(:push) }
}

proof fn stays_in_place(
  term: Term,
  before: Calendar,
  changes: [Change],
  was: Day,
  each: Day,
  now: SchoolTime,
) {
  require every change in changes { change.action is not :make_up(_) }
  require before.days.has(was), each.date == was.date
  claim if revise(term, before, changes, :push, now) returns after and after.days.has(each) {
    is_in_place(was, each, now)
  }

  if revise(term, before, changes, :push, now) returns after and after.days.has(each) {
    finds_each_day(before.days)
    finds_each_day(after.days)
    adds_nothing(each.date, day.on(before.days, each.date), changes)
    prove day.on(before.days, each.date) == was
    prove day.on(after.days, was.date) == each
    prove each.makes_up == day.on(before.days, each.date)?.makes_up
    prove each.makes_up == was.makes_up and each.is_exam == was.is_exam
    prove can_move(each, now) or each.lineup == was.lineup
    prove each.is_open() or each.lineup == was.lineup
    prove if was.is_fixed(now) { after.days.has(was) }
    prove if each.has_begun(now) { before.days.has(each) }
  }
}

proof fn adds_nothing(date: Date, published: Day?, changes: [Change]) {
  require every change in changes { change.action is not :make_up(_) }
  claim asked_of(date, published, changes).added_for is none
}

proof fn only_open_days_are_due(days: [Day], unskipped: [Date?], now: SchoolTime) {
  require every each in days {
    each.status != :closed(:skip) or not unskipped.has(each.date)
  }

  claim still_to_teach(days, unskipped, now) == in_turn(days, now)
}

proof fn finds_unskipped(days: [Day]) {
  require has_different_dates(days)
  claim every each in days {
    unskipped_dates(days).has(each.date) == (each.status != :closed(:skip))
  }
}

proof fn has_no_more_turns(before: [Day], after: [Day], unskipped: [Date?], now: SchoolTime) {
  require before.size == after.size
  require every i in 0..before.size {
    if has_turn(after[i], now) { is_to_teach(before[i], unskipped, now) }
  }

  claim in_turn(after, now).size <= still_to_teach(before, unskipped, now).size

  if before.size > 0 {
    has_no_more_turns(before[..before.size - 1], after[..before.size - 1], unskipped, now)
  }
}

proof fn same_turns_same_lineups(before: [Day], after: [Day], unskipped: [Date?], now: SchoolTime) {
  require before.size == after.size
  require every i in 0..before.size {
    has_turn(after[i], now) == is_to_teach(before[i], unskipped, now)
  }

  claim in_turn(after, now).size == still_to_teach(before, unskipped, now).size
  claim if in_turn(after, now) == still_to_teach(before, unskipped, now) {
    every i in 0..before.size {
      if has_turn(after[i], now) { after[i].lineup == before[i].lineup }
    }
  }

  if before.size > 0 {
    same_turns_same_lineups(before[..before.size - 1], after[..before.size - 1], unskipped, now)
  }
}

// Dismissing some open days early changes no other day, and no lineup, whichever the recovery.
pub proof fn dismissals_change_no_other_day(
  term: Term,
  before: Calendar,
  changes: [Change],
  recovery: Recovery,
  now: SchoolTime,
) {
  claim if only_dismiss(changes, before.days)
      and revise(term, before, changes, recovery, now) returns after {
    after.pushed_out == before.pushed_out
      and after.days.size == before.days.size
      and every i, was in before.days {
        after.days[i].lineup == was.lineup and (is_named(was, changes) or after.days[i] == was)
      }
  }

  if only_dismiss(changes, before.days)
      and revise(term, before, changes, recovery, now) returns after {
    finds_each_day(before.days)
    finds_each_day(after.days)
    prove every date: Date {
      day.on(after.days, date)?.is_open() == day.on(before.days, date)?.is_open()
    } by {
      opens_nothing(date, before.days, changes)
    }

    same_dates_same_places(before.days, after.days)
    prove every i, was in before.days { after.days[i].is_open() == was.is_open() }
    if recovery is :push {
      prove every i, was in before.days { is_in_place(was, after.days[i], now) } by {
        stays_in_place(term, before, changes, was, after.days[i], now)
      }

      finds_unskipped(after.days)
      same_turns_same_lineups(before.days, after.days, unskipped_dates(after.days), now)
      prove every i, was in before.days { after.days[i].lineup == was.lineup }
    } else {
      prove every i, was in before.days { after.days[i].lineup == was.lineup } by {
        adds_nothing(was.date, day.on(before.days, was.date), changes)
      }
    }
  }
}

spec fn only_dismiss(changes: [Change], days: [Day]) -> Bool {
  every change in changes {
    change.action is :early_dismissal(_) and day.on(days, change.date)?.is_open() == true
  }
}

proof fn opens_nothing(date: Date, days: [Day], changes: [Change]) {
  require only_dismiss(changes, days)
  claim asked_of(date, day.on(days, date), changes).has_day == (day.on(days, date) is not none)
  claim asked_of(date, day.on(days, date), changes).is_open
    == (day.on(days, date)?.is_open() else false)

  if changes.size > 0 { opens_nothing(date, days, changes[..changes.size - 1]) }
}

spec fn are_in_date_order(days: [Day]) -> Bool {
  every i in 0..days.size {
    every j in 0..i { days[j].date < days[i].date }
  }
}

spec fn has_dates_of(one: [Day], other: [Day]) -> Bool {
  every each in other {
    any own in one { own.date == each.date }
  }
}

proof fn same_dates_same_places(one: [Day], other: [Day]) {
  require are_in_date_order(one), are_in_date_order(other)
  require has_dates_of(one, other), has_dates_of(other, one)
  claim one.size == other.size and every i in 0..one.size { one[i].date == other[i].date }

  if one.size > 0 and other.size > 0 {
    same_dates_same_places(one[..one.size - 1], other[..other.size - 1])
  }
}
