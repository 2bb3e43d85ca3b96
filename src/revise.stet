// Works out what closures, late starts and assemblies do to a term's days.
import time { Date }
import ./day { Day, Hours, Lineup, Recovery, SchoolTime }
import ./refusal { Reason, Refusal }
import ./term { Term }
import ./timetable { Event, Minute }

// `regular` calls off whatever was planned for the day.
pub type Action = closure | late_start(Minute) | assembly(Event) | regular
pub data Change { date: Date, action: Action }

const max_assemblies = 10

// Returns the term's days as they'd be after these changes, which apply in order.
pub fn revise(
  term: Term,
  days: [Day],
  changes: [Change],
  recovery: Recovery,
  now: SchoolTime,
) -> List<Day> {
  claim if succeeds { day.keeps_fixed_days(days, result, now) }
  claim if succeeds { day.changed_days_have_own_bells(term, days, result) }

  // A date that the changes don't name keeps its hours, and only a push touches it at all.
  claim if succeeds {
    every i in 0..days.size {
      if not is_named(days[i], changes) {
        result[i].hours() == days[i].hours() and if recovery is :skip { result[i] == days[i] }
      }
    }
  }

  // Each day gets just what the changes ask for.
  claim if succeeds and has_different_dates(days) {
    every i in 0..days.size { asked_of(days[i], changes).is_met_by(result[i].hours()) }
  }

  // Skipping moves no lineup, and pushing keeps them in order. Either way they keep their swaps.
  claim if succeeds {
    match recovery {
      :skip => every i in 0..days.size { result[i].lineup == days[i].lineup }
      :push =>
        is_pushed(days, result.map(each => each.hours()), result.map(each => each.lineup), now)
    }
  }

  var hours = days.map(each => each.hours())
  for done, Change { date, action } in changes {
    invariant hours.size == days.size and every i in 0..days.size {
      if days[i].is_fixed(now) or not is_named(days[i], changes) { hours[i] == days[i].hours() }
    }

    invariant if has_different_dates(days) {
      every i in 0..days.size { asked_of(days[i], changes[..done]).is_met_by(hours[i]) }
    }

    at = day.find_movable(days, date, now)
    hours[at] = hours_after(term, hours[at], action) catch reason { fail Refusal { date, reason } }
  }

  lineups = match recovery {
    :skip => days.map(each => each.lineup)
    :push => pushed_lineups(term, days, hours, now)
  }

  var revised = copy days
  for i, each in days {
    invariant day.keeps_fixed_days(days, revised, now)
    invariant every j in i..days.size { revised[j] == days[j] }
    invariant every j in 0..i { revised[j].lineup == lineups[j] }
    invariant every j in 0..i {
      revised[j].hours() == if days[j].is_fixed(now) { days[j].hours() } else { hours[j] }
    }

    if each.is_fixed(now) { continue }
    if hours[i] is some(wanted) {
      revised[i] = each.opened(term, wanted, lineups[i], now)
    } else if each.is_open() {
      revised[i].status = :closed(recovery)
    }
  }

  prove revised.map(each => each.hours()) == hours
  prove revised.map(each => each.lineup) == lineups
  revised
}

// If one push closes some days, and the next reopens just those, every day has its lineup back.
pub proof fn calling_off_undoes_a_push(
  term: Term,
  before: [Day],
  closures: [Change],
  call_offs: [Change],
  now: SchoolTime,
) {
  claim if revise(term, before, closures, :push, now) returns pushed
      and revise(term, pushed, call_offs, :push, now) returns after
      and is_called_off(before, pushed, after) {
    every i in 0..before.size { after[i].lineup == before[i].lineup }
  }
}

// No day was opened on the way, and the same days are open at the end as at the start.
spec fn is_called_off(before: [Day], pushed: [Day], after: [Day]) -> Bool {
  pushed.size == before.size and after.size == before.size and every i in 0..before.size {
    after[i].is_open() == before[i].is_open() and if pushed[i].is_open() { before[i].is_open() }
  }
}

spec fn is_named(named: Day, changes: [Change]) -> Bool {
  any change in changes { change.date == named.date }
}

pub spec fn has_different_dates(days: [Day]) -> Bool {
  every i in 0..days.size {
    every j in 0..i { days[j].date != days[i].date }
  }
}

spec data Asked { is_open: Bool, late_start: Minute? = none, assemblies: List<Event> = [] }

// What the changes ask of one day, on top of what it has.
spec fn asked_of(published: Day, changes: [Change]) -> Asked {
  last = changes.last() else {
    :open(hours, _) = published.status else return Asked { is_open: false }
    return Asked { is_open: true, late_start: hours.late_start, assemblies: hours.assemblies }
  }

  earlier = asked_of(published, changes[..changes.size - 1])
  if last.date != published.date { return earlier }

  match last.action {
    :closure => Asked { is_open: false }
    :regular => Asked { is_open: true }
    :late_start(start) => Asked { ..earlier, is_open: true, late_start: start }
    :assembly(event) => Asked { ..earlier, is_open: true, assemblies: earlier.assemblies + [event] }
  }
}

spec fn Asked.is_met_by(self, hours: Hours?) -> Bool {
  open = hours else return not @is_open
  @is_open and open.late_start == @late_start and open.assemblies == @assemblies
}

// Hours of none mean that the day is closed.
fn hours_after(term: Term, hours: Hours?, action: Action) -> Hours? {
  match action {
    :closure => none
    :regular => Hours {}
    :late_start(start) => {
      open = hours else fail Reason.closed_day
      if start <= term.bells.start { fail Reason.not_late }
      Hours { ..open, late_start: start }
    }
    :assembly(assembly) => {
      open = hours else fail Reason.closed_day
      if open.assemblies.size >= max_assemblies { fail Reason.too_many_assemblies }
      Hours { ..open, assemblies: open.assemblies + [assembly] }
    }
  }
}

// Deals the lineups that are still to be taught out over the days that will be open, stepping over
// the fixed ones. Those that are left over are lost. If a closure was called off, there are too
// few, and the rotation carries on.
fn pushed_lineups(term: Term, days: [Day], hours: [Hours?], now: SchoolTime) -> List<Lineup> {
  proved require hours.size == days.size
  claim result.size == days.size and is_pushed(days, hours, result, now)
  claim every i in 0..days.size {
    if days[i].is_fixed(now) or hours[i] is none { result[i] == days[i].lineup }
  }

  var waiting = Deque<Lineup>()
  for i, each in days {
    invariant waiting.items() == still_to_teach(days, hours, i, now)

    has_turn = match each.status {
      :open(_, _) => true
      :closed(:skip) => hours[i] is not none
      :closed(:push) => false  // Its lineup has already moved to a later day.
    }

    if has_turn and not each.is_fixed(now) { waiting.push_back(each.lineup) }
  }

  var lineups = days.map(each => each.lineup), previous: Lineup? = none
  spec all = still_to_teach(days, hours, days.size, now)
  for i, each in days {
    invariant waiting.items() == all[min(turns_before(days, hours, i, now), all.size)..]
    invariant every j in 0..i {
      if takes_turn(days[j], hours[j], now) and turns_before(days, hours, j, now) < all.size {
        lineups[j] == all[turns_before(days, hours, j, now)]
      }
    }

    if each.is_exam or hours[i] is none { continue }
    if not each.has_begun(now) {
      lineups[i] =
        waiting.pop_front() else previous.map(last => last.next_in(term)) else each.lineup
    }

    previous = lineups[i]
  }

  lineups
}

// The open days that can move get the lineups that were still to be taught, in their order, for as
// long as those last.
spec fn is_pushed(days: [Day], hours: [Hours?], lineups: [Lineup], now: SchoolTime) -> Bool {
  due = still_to_teach(days, hours, days.size, now)
  hours.size == days.size and lineups.size == days.size and every i in 0..days.size {
    if takes_turn(days[i], hours[i], now) and turns_before(days, hours, i, now) < due.size {
      lineups[i] == due[turns_before(days, hours, i, now)]
    }
  }
}

// The lineups of the movable days before `end` that were open, or were skipped and now reopen.
spec fn still_to_teach(days: [Day], hours: [Hours?], end: Int, now: SchoolTime) -> [Lineup] {
  if not 0 < end <= min(days.size, hours.size) { return [] }

  last = days[end - 1]
  is_due = last.is_open() or (last.status == :closed(:skip) and hours[end - 1] is not none)
  still_to_teach(days, hours, end - 1, now)
    + if is_due and not last.is_fixed(now) { [last.lineup] } else { [] }
}

spec fn takes_turn(published: Day, hours: Hours?, now: SchoolTime) -> Bool {
  hours is not none and not published.is_fixed(now)
}

spec fn turns_before(days: [Day], hours: [Hours?], end: Int, now: SchoolTime) -> Int {
  claim result >= 0

  if not 0 < end <= min(days.size, hours.size) { return 0 }
  turns_before(days, hours, end - 1, now)
    + if takes_turn(days[end - 1], hours[end - 1], now) { 1 } else { 0 }
}
