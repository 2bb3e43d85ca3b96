// Works out what closures, late starts and assemblies do to a term's days.
import time { Date }
import ./day { Day, Hours, Lineup, Recovery, SchoolTime }
import ./refusal { Reason, Refusal }
import ./term { Term }
import ./timetable { Event, Minute }

// `regular` calls off whatever was planned for the day.
pub type Action = closure | late_start(Minute) | assembly(Event) | regular
pub data Change { date: Date, action: Action }

const max_assemblies = 10

// A term's days, and the lineups that pushes have moved past its end, which are in the order that
// they'd come back in.
pub data Calendar { days: List<Day>, pushed_out: List<Lineup> = [] }

// Returns the calendar as it would be after these changes, which apply in order.
pub fn revise(
  term: Term,
  calendar: Calendar,
  changes: [Change],
  recovery: Recovery,
  now: SchoolTime,
) -> Calendar {
  claim if succeeds { day.keeps_fixed_days(calendar.days, result.days, now) }
  claim if succeeds {
    day.changed_days_have_own_bells(term, calendar.days, result.days)
  }

  // A date that the changes don't name keeps its hours, and only a push touches it at all.
  claim if succeeds {
    every i, was in calendar.days {
      if not is_named(was, changes) {
        result.days[i].hours() == was.hours() and if recovery is :skip { result.days[i] == was }
      }
    }
  }

  // Each day gets just what the changes ask for.
  claim if succeeds and has_different_dates(calendar.days) {
    every i, was in calendar.days { asked_of(was, changes).is_met_by(result.days[i].hours()) }
  }

  // No pin changes, and a closed day keeps its lineup and remembers how it was closed.
  claim if succeeds {
    every i, was in calendar.days {
      result.days[i].is_exam == was.is_exam
        and if not result.days[i].is_open() {
          result.days[i].lineup == was.lineup
            and result.days[i].status == if was.is_open() { :closed(recovery) } else { was.status }
        }
    }
  }

  // Skipping moves no lineup, and pushing keeps them in order. Either way they keep their swaps.
  claim if succeeds {
    match recovery {
      :skip => result.pushed_out == calendar.pushed_out
        and every i, was in calendar.days { result.days[i].lineup == was.lineup }
      :push => is_pushed(
        calendar,
        result.days.map(each => each.hours()),
        result.days.map(each => each.lineup),
        result.pushed_out,
        now,
      )
    }
  }

  days = calendar.days
  var hours = days.map(each => each.hours())
  for done, Change { date, action } in changes {
    invariant hours.size == days.size and every i in 0..days.size {
      if days[i].is_fixed(now) or not is_named(days[i], changes) { hours[i] == days[i].hours() }
    }

    invariant if has_different_dates(days) {
      every i in 0..days.size { asked_of(days[i], changes[..done]).is_met_by(hours[i]) }
    }

    at = day.find_movable(days, date, now)
    hours[at] = hours_after(term, hours[at], action) catch reason { fail Refusal { date, reason } }
  }

  (lineups, pushed_out) = match recovery {
    :skip => (days.map(each => each.lineup), calendar.pushed_out)
    :push => pushed_lineups(term, calendar, hours, now)
  }

  var revised = copy days
  for i, each in days {
    invariant day.keeps_fixed_days(days, revised, now)
    invariant every j in i..days.size { revised[j] == days[j] }
    invariant every j in 0..i { revised[j].lineup == lineups[j] }
    invariant every j in 0..i {
      revised[j].hours() == if days[j].is_fixed(now) { days[j].hours() } else { hours[j] }
    }

    if each.is_fixed(now) { continue }
    if hours[i] is some(wanted) {
      revised[i] = each.opened(term, wanted, lineups[i], now)
    } else if each.is_open() {
      revised[i].status = :closed(recovery)
    }
  }

  prove revised.map(each => each.hours()) == hours
  prove revised.map(each => each.lineup) == lineups
  Calendar { days: revised, pushed_out }
}

spec fn is_named(named: Day, changes: [Change]) -> Bool {
  any change in changes { change.date == named.date }
}

pub spec fn has_different_dates(days: [Day]) -> Bool {
  every i in 0..days.size {
    every j in 0..i { days[j].date != days[i].date }
  }
}

spec data Asked { is_open: Bool, late_start: Minute? = none, assemblies: List<Event> = [] }

// What the changes ask of one day, on top of what it has.
spec fn asked_of(published: Day, changes: [Change]) -> Asked {
  last = changes.last() else {
    :open(hours, _) = published.status else return Asked { is_open: false }
    return Asked { is_open: true, late_start: hours.late_start, assemblies: hours.assemblies }
  }

  earlier = asked_of(published, changes[..changes.size - 1])
  if last.date != published.date { return earlier }

  match last.action {
    :closure => Asked { is_open: false }
    :regular => Asked { is_open: true }
    :late_start(start) => Asked { ..earlier, is_open: true, late_start: start }
    :assembly(event) => Asked { ..earlier, is_open: true, assemblies: earlier.assemblies + [event] }
  }
}

spec fn Asked.is_met_by(self, hours: Hours?) -> Bool {
  open = hours else return not @is_open
  @is_open and open.late_start == @late_start and open.assemblies == @assemblies
}

// Hours of none mean that the day is closed.
fn hours_after(term: Term, hours: Hours?, action: Action) -> Hours? {
  match action {
    :closure => none
    :regular => Hours {}
    :late_start(start) => {
      open = hours else fail Reason.closed_day
      if start <= term.bells.start { fail Reason.not_late }
      Hours { ..open, late_start: start }
    }
    :assembly(assembly) => {
      open = hours else fail Reason.closed_day
      if open.assemblies.size >= max_assemblies { fail Reason.too_many_assemblies }
      Hours { ..open, assemblies: open.assemblies + [assembly] }
    }
  }
}

// Deals the lineups that are still to be taught out over the days that will be open, stepping over
// the fixed ones. Returns each day's, and those that are left over. There are too few only if an
// earlier release pushed some out without keeping them, and then the rotation carries on.
fn pushed_lineups(
  term: Term,
  calendar: Calendar,
  hours: [Hours?],
  now: SchoolTime,
) -> (List<Lineup>, List<Lineup>) {
  proved require hours.size == calendar.days.size
  claim is_pushed(calendar, hours, result.0, result.1, now)
  claim every i, was in calendar.days {
    if was.is_fixed(now) or hours[i] is none { result.0[i] == was.lineup }
  }

  days = calendar.days
  var due = List<Lineup>()
  for i, each in days {
    invariant due == still_to_teach(days, hours, i, now)

    has_turn = match each.status {
      :open(_, _) => true
      :closed(:skip) => hours[i] is not none
      :closed(:push) => false  // Its lineup has already moved to a later day.
    }

    if has_turn and not each.is_fixed(now) { due.push(each.lineup) }
  }

  var waiting = Deque.of(due + calendar.pushed_out)
  var lineups = days.map(each => each.lineup), previous: Lineup? = none
  spec all = still_to_teach(days, hours, days.size, now) + calendar.pushed_out
  for i, each in days {
    invariant waiting.items() == all[min(turns_before(days, hours, i, now), all.size)..]
    invariant every j in 0..i {
      if takes_turn(days[j], hours[j], now) and turns_before(days, hours, j, now) < all.size {
        lineups[j] == all[turns_before(days, hours, j, now)]
      }
    }

    if each.is_exam or hours[i] is none { continue }
    if not each.has_begun(now) {
      lineups[i] =
        waiting.pop_front() else previous.map(last => last.next_in(term)) else each.lineup
    }

    previous = lineups[i]
  }

  (lineups, waiting.into_list())
}

// The open days that can move get the lineups that were still to be taught, and then those that had
// been pushed out, in their order, for as long as they last. The rest are left over.
spec fn is_pushed(
  before: Calendar,
  hours: [Hours?],
  lineups: [Lineup],
  left_over: [Lineup],
  now: SchoolTime,
) -> Bool {
  days = before.days
  due = still_to_teach(days, hours, days.size, now) + before.pushed_out
  hours.size == days.size
    and lineups.size == days.size
    and left_over == due[min(turns_before(days, hours, days.size, now), due.size)..]
    and every i in 0..days.size {
      if takes_turn(days[i], hours[i], now) and turns_before(days, hours, i, now) < due.size {
        lineups[i] == due[turns_before(days, hours, i, now)]
      }
    }
}

// The lineups of the movable days before `end` that were open, or were skipped and now reopen.
spec fn still_to_teach(days: [Day], hours: [Hours?], end: Int, now: SchoolTime) -> [Lineup] {
  if not 0 < end <= min(days.size, hours.size) { return [] }

  last = days[end - 1]
  is_due = last.is_open() or (last.status == :closed(:skip) and hours[end - 1] is not none)
  still_to_teach(days, hours, end - 1, now)
    + if is_due and not last.is_fixed(now) { [last.lineup] } else { [] }
}

spec fn takes_turn(published: Day, hours: Hours?, now: SchoolTime) -> Bool {
  hours is not none and not published.is_fixed(now)
}

spec fn turns_before(days: [Day], hours: [Hours?], end: Int, now: SchoolTime) -> Int {
  claim result >= 0

  if not 0 < end <= min(days.size, hours.size) { return 0 }
  turns_before(days, hours, end - 1, now)
    + if takes_turn(days[end - 1], hours[end - 1], now) { 1 } else { 0 }
}

// If one push closes some days, and the next reopens just those, every day has its lineup back.
pub proof fn calling_off_undoes_a_push(
  term: Term,
  before: Calendar,
  closures: [Change],
  call_offs: [Change],
  now: SchoolTime,
) {
  claim if revise(term, before, closures, :push, now) returns pushed
      and revise(term, pushed, call_offs, :push, now) returns after
      and is_called_off(before.days, pushed.days, after.days) {
    after.pushed_out == before.pushed_out
      and every i, was in before.days { after.days[i].lineup == was.lineup }
  }

  if revise(term, before, closures, :push, now) returns pushed
      and revise(term, pushed, call_offs, :push, now) returns after
      and is_called_off(before.days, pushed.days, after.days) {
    closing = pushed.days.map(each => each.hours())
    due = still_to_teach(before.days, closing, before.days.size, now) + before.pushed_out
    retraces(
      before.days,
      pushed.days,
      closing,
      after.days.map(each => each.hours()),
      due,
      before.days.size,
      now,
    )
  }
}

// Up to `end`, the second push finds the lineups where the first dealt them out from `due`, and
// each day's turn is that of the lineup which it started with.
proof fn retraces(
  before: [Day],
  pushed: [Day],
  closing: [Hours?],
  reopening: [Hours?],
  due: [Lineup],
  end: Int,
  now: SchoolTime,
) {
  require 0 <= end <= before.size, before.size == pushed.size == closing.size == reopening.size
  require every i in 0..end {
    pushed[i].is_fixed(now) == before[i].is_fixed(now)
      and (closing[i] is not none) == pushed[i].is_open()
      and (reopening[i] is not none) == before[i].is_open()
      and (if pushed[i].is_open() {
        before[i].is_open()
      } else {
        pushed[i].status == :closed(:push) or not before[i].is_open()
      })
      and if takes_turn(before[i], closing[i], now)
          and turns_before(before, closing, i, now) < due.size {
            pushed[i].lineup == due[turns_before(before, closing, i, now)]
          }
  }

  spec taught = still_to_teach(before, closing, end, now)

  require taught.size <= due.size and taught == due[..taught.size]

  claim turns_before(before, closing, end, now)
    <= taught.size
    == turns_before(pushed, reopening, end, now)
  claim still_to_teach(pushed, reopening, end, now)
    == due[..turns_before(before, closing, end, now)]
  claim every i in 0..end {
    if takes_turn(pushed[i], reopening[i], now) {
      turns_before(pushed, reopening, i, now) < taught.size
        and due[turns_before(pushed, reopening, i, now)] == before[i].lineup
    }
  }

  if end > 0 {
    retraces(before, pushed, closing, reopening, due, end - 1, now)
  }
}

// No day was opened on the way, and the same days are open at the end as at the start.
spec fn is_called_off(before: [Day], pushed: [Day], after: [Day]) -> Bool {
  pushed.size == before.size and after.size == before.size and every i in 0..before.size {
    after[i].is_open() == before[i].is_open() and if pushed[i].is_open() { before[i].is_open() }
  }
}
