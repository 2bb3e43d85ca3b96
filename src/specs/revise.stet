// What the claims of `revise` itself mean: each spec function that they use, directly or not. These
// restate the rules apart from the code, so that one slip can't change both.
part of revise

pub spec fn has_different_dates(days: [Day]) -> Bool {
  every i in 0..days.size {
    every j in 0..i { days[j].date != days[i].date }
  }
}

spec fn is_named(named: Day, changes: [Change]) -> Bool {
  any change in changes { change.date == named.date }
}

spec data Asked {
  has_day: Bool = true,
  is_open: Bool,
  late_start: Minute? = none,
  early_dismissal: Minute? = none,
  assemblies: List<Event> = [],
  makes_up: Date? = none,
  added_for: Date? = none,  // The same, but only if these changes add the make-up day.
}

// What the changes ask of one date, on top of what it has.
spec fn asked_of(date: Date, published: Day?, changes: [Change]) -> Asked {
  last = changes.last() else {
    was = published else return Asked { has_day: false, is_open: false }
    :open(hours, _) = was.status else return Asked { is_open: false, makes_up: was.makes_up?.date }
    return Asked {
      is_open: true,
      late_start: hours.late_start,
      early_dismissal: hours.early_dismissal,
      assemblies: hours.assemblies,
      makes_up: was.makes_up?.date,
    }
  }

  earlier = asked_of(date, published, changes[..changes.size - 1])
  if last.date == date { asked_next(earlier, last.action) } else { earlier }
}

spec fn asked_next(earlier: Asked, action: Action) -> Asked {
  match action {
    :closure => Asked { has_day: earlier.makes_up is none, is_open: false }
    :regular => Asked {
      ..earlier,
      is_open: true,
      late_start: none,
      early_dismissal: none,
      assemblies: [],
    }
    :make_up(lost) => Asked { is_open: true, makes_up: lost, added_for: lost }
    :late_start(start) => Asked { ..earlier, is_open: true, late_start: start }
    :early_dismissal(end) => Asked { ..earlier, is_open: true, early_dismissal: end }
    :assembly(event) => Asked { ..earlier, is_open: true, assemblies: earlier.assemblies + [event] }
  }
}

spec fn Asked.is_met_by(self, plan: Plan?) -> Bool {
  Plan { day: planned, wanted } = plan else return not @has_day
  if not @has_day or planned.makes_up?.date != @makes_up { return false }
  :open(hours) = wanted else return not @is_open
  @is_open
    and hours.late_start == @late_start
    and hours.early_dismissal == @early_dismissal
    and hours.assemblies == @assemblies
}

// The open days that can move get the lineups that were still to be taught, and then those that had
// been pushed out.
spec fn is_pushed(before: Calendar, after: Calendar, now: SchoolTime) -> Bool {
  due = still_to_teach(before.days, unskipped_dates(after.days), now) + before.pushed_out
  is_dealt(due, in_turn(after.days, now), after.pushed_out)
}

// The lineups that are due are dealt in their order, for as long as they last. The rest are left.
spec fn is_dealt(due: [Lineup], dealt: [Lineup], left_over: [Lineup]) -> Bool {
  shared = min(dealt.size, due.size)
  dealt[..shared] == due[..shared] and left_over == due[shared..]
}

spec fn unskipped_dates(days: [Day]) -> [Date?] {
  days.map(each => if each.status is :closed(:skip) { none } else { some(each.date) })
}

spec fn still_to_teach(days: [Day], unskipped: [Date?], now: SchoolTime) -> [Lineup] {
  last = days.last() else return []
  still_to_teach(days[..days.size - 1], unskipped, now)
    + if is_to_teach(last, unskipped, now) { [last.lineup] } else { [] }
}

// Whether a movable day was open, or was skipped and will be open or pushed.
spec fn is_to_teach(was: Day, unskipped: [Date?], now: SchoolTime) -> Bool {
  (was.is_open() or (was.status == :closed(:skip) and unskipped.has(was.date)))
    and can_move(was, now)
}

// The lineups of the open days that can move.
spec fn in_turn(days: [Day], now: SchoolTime) -> [Lineup] {
  last = days.last() else return []
  in_turn(days[..days.size - 1], now) + if has_turn(last, now) { [last.lineup] } else { [] }
}

spec fn has_turn(each: Day, now: SchoolTime) -> Bool { each.is_open() and can_move(each, now) }

spec fn can_move(each: Day, now: SchoolTime) -> Bool {
  not each.is_fixed(now) and not (each.makes_up is some(lost) and lost.recovery is :skip)
}

// Each make-up day is for an earlier day that's closed as it says, and no other is for that day.
spec fn are_rightly_made_up(days: [Day]) -> Bool {
  every each in days {
    if each.makes_up is some(lost) {
      lost.date < each.date
        and day.on(days, lost.date)?.status == :closed(lost.recovery)
        and every other in days {
          if other.makes_up?.date == lost.date { other.date == each.date }
        }
    }
  }
}

spec fn is_in_time(date: Date, term: Term, calendar: Calendar) -> Bool {
  time.days_between(term.last_day, date) <= 28
    and if calendar.next_term is some(first_day) { date < first_day }
}
