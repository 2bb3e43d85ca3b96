// Works out what closures, late starts, assemblies and make-up days do to a term's days.
import time { Date }
import ./day { Day, Hours, Lineup, LostDay, Recovery, SchoolTime }
import ./refusal { Reason, Refusal }
import ./term { Term }
import ./timetable { Event, Minute }

// `regular` calls off the day's closure, late start and assemblies.
pub type Action = closure | late_start(Minute) | assembly(Event) | regular | make_up(lost: Date)
pub data Change { date: Date, action: Action }

const max_assemblies = 10

// A term's days, and the lineups that pushes have moved past its end, which are in the order that
// they'd come back in. `next_term` is the first day of the term that follows it.
pub data Calendar { days: List<Day>, pushed_out: List<Lineup> = [], next_term: Date? = none }
  where every i in 1..@days.size { @days[i - 1].date < @days[i].date }

// A day, and the hours that a draft wants for it. Hours of none mean that it's closed.
data Plan { day: Day, hours: Hours? }

// Returns the calendar as it would be after these changes, which apply in order.
pub fn revise(
  term: Term,
  calendar: Calendar,
  changes: [Change],
  recovery: Recovery,
  now: SchoolTime,
) -> Calendar {
  claim if succeeds { day.keeps_fixed_days(calendar.days, result.days, now) }
  claim if succeeds {
    day.changed_days_have_own_bells(term, calendar.days, result.days)
  }

  // A date that the changes don't name keeps its hours, and only a push touches it at all.
  claim if succeeds {
    every was in calendar.days {
      if not is_named(was, changes) {
        day.on(result.days, was.date) is some(kept)
          and kept.hours() == was.hours()
          and kept.makes_up == was.makes_up
          and if recovery is :skip { kept == was }
      }
    }
  }

  // Each date gets just what the changes ask for.
  claim if succeeds {
    every date: Date {
      asked_of(date, day.on(calendar.days, date), changes)
        .is_met_by(day.on(result.days, date).map(each => Plan { day: each, hours: each.hours() }))
    }
  }

  // No pin changes, and a closed day keeps its lineup and remembers how it was closed.
  claim if succeeds {
    every each in result.days {
      each.is_exam == (day.on(calendar.days, each.date)?.is_exam else false)
        and if not each.is_open() {
          day.on(calendar.days, each.date) is some(was)
            and each.lineup == was.lineup
            and each.status == if was.is_open() { :closed(recovery) } else { was.status }
        }
    }
  }

  // Pushing keeps the lineups in order, with their swaps.
  claim if succeeds {
    match recovery {
      :skip => result.pushed_out == calendar.pushed_out
      :push => is_pushed(calendar, result, now)
    }
  }

  // A day that doesn't move keeps its lineup, or if it's a new make-up day, has the lost day's.
  claim if succeeds {
    every each in result.days {
      if recovery is :skip or not can_move(each, now) {
        source =
          asked_of(each.date, day.on(calendar.days, each.date), changes).added_for else each.date
        each.lineup == day.on(calendar.days, source)?.lineup
      }
    }
  }

  plans = plans_after(term, calendar, changes, recovery, now)
  (lineups, pushed_out) = match recovery {
    :skip => (plans.map(plan => plan.day.lineup), calendar.pushed_out)
    :push => pushed_lineups(term, calendar, plans, now)
  }

  var days = List<Day>()
  for i, plan in plans { days.push(plan.carried_out(term, lineups[i], recovery, now)) }
  Calendar { days, pushed_out, next_term: calendar.next_term }
}

// Returns a plan for each day that the term will have, in the order of their dates.
fn plans_after(
  term: Term,
  calendar: Calendar,
  changes: [Change],
  recovery: Recovery,
  now: SchoolTime,
) -> List<Plan> {
  var plans = Map.of(calendar.days, each => (each.date, Plan { day: each, hours: each.hours() }))
  for Change { date, action } in changes {
    if action is :make_up(lost) {
      added = make_up_day(term, calendar.next_term, plans, date, lost, recovery)
      plans[date] = Plan { day: added, hours: none }
    }

    plan = plans.get(date) else fail Refusal { date, reason: :not_a_school_day }
    plan.day.check_movable(now)
    hours = hours_after(term, plan.hours, action) catch reason { fail Refusal { date, reason } }
    if hours is not none and is_made_up(plans, date) { fail Refusal { date, reason: :made_up } }

    adds_or_calls_off = action is :make_up(_) | :closure
    if adds_or_calls_off and plan.day.makes_up?.recovery == :push and recovery is :skip {
      fail Refusal { date, reason: :needs_push }
    }

    if hours is none and plan.day.makes_up is not none {
      _ = plans.swap_remove(date)
    } else {
      plans[date].hours = hours
    }
  }

  plans.keys().sorted().map(date => plans[date])
}

fn is_made_up(plans: Map<Date, Plan>, date: Date) -> Bool {
  plans.any((_, plan) => plan.day.makes_up?.date == date)
}

// A make-up day starts out as the lost day on a new date. It's still closed, so that it gets its
// bells as a day that reopens does.
fn make_up_day(
  term: Term,
  next_term: Date?,
  plans: Map<Date, Plan>,
  date: Date,
  lost_date: Date,
  recovery: Recovery,
) -> Day {
  lost = plans.get(lost_date) else fail Refusal { date, reason: :nothing_to_make_up }
  if lost.hours is not none or is_made_up(plans, lost_date) {
    fail Refusal { date, reason: :nothing_to_make_up }
  }

  if date <= lost_date or plans.has(date) or not term.can_run_to(date, next_term) {
    fail Refusal { date, reason: :bad_make_up_date }
  }

  closed_by = if lost.day.status is :closed(published) { published } else { recovery }
  Day {
    date,
    lineup: lost.day.lineup,
    status: :closed(closed_by),
    makes_up: LostDay { date: lost_date, recovery: closed_by },
  }
}

fn Plan.carried_out(self, term: Term, lineup: Lineup, recovery: Recovery, now: SchoolTime) -> Day {
  if @day.is_fixed(now) { return @day }
  if @hours is some(wanted) { return @day.opened(term, wanted, lineup, now) }
  if @day.is_open() { Day { ..@day, status: :closed(recovery) } } else { @day }
}

spec fn is_named(named: Day, changes: [Change]) -> Bool {
  any change in changes { change.date == named.date }
}

spec data Asked {
  has_day: Bool = true,
  is_open: Bool,
  late_start: Minute? = none,
  assemblies: List<Event> = [],
  makes_up: Date? = none,
  added_for: Date? = none,  // The same, but only if these changes add the make-up day.
}

// What the changes ask of one date, on top of what it has.
spec fn asked_of(date: Date, published: Day?, changes: [Change]) -> Asked {
  last = changes.last() else {
    was = published else return Asked { has_day: false, is_open: false }
    :open(hours, _) = was.status else return Asked { is_open: false, makes_up: was.makes_up?.date }
    return Asked {
      is_open: true,
      late_start: hours.late_start,
      assemblies: hours.assemblies,
      makes_up: was.makes_up?.date,
    }
  }

  earlier = asked_of(date, published, changes[..changes.size - 1])
  if last.date != date { return earlier }

  match last.action {
    :closure => Asked { has_day: earlier.makes_up is none, is_open: false }
    :regular => Asked { ..earlier, is_open: true, late_start: none, assemblies: [] }
    :make_up(lost) => Asked { is_open: true, makes_up: lost, added_for: lost }
    :late_start(start) => Asked { ..earlier, is_open: true, late_start: start }
    :assembly(event) => Asked { ..earlier, is_open: true, assemblies: earlier.assemblies + [event] }
  }
}

spec fn Asked.is_met_by(self, plan: Plan?) -> Bool {
  Plan { day: planned, hours } = plan else return not @has_day
  if not @has_day or planned.makes_up?.date != @makes_up { return false }
  open = hours else return not @is_open
  @is_open and open.late_start == @late_start and open.assemblies == @assemblies
}

fn hours_after(term: Term, take hours: Hours?, action: Action) -> Hours? {
  match action {
    :closure => none
    :regular | :make_up(_) => Hours {}
    :late_start(start) => {
      open = hours else fail Reason.closed_day
      if start <= term.bells.start { fail Reason.not_late }
      Hours { ..open, late_start: start }
    }
    :assembly(assembly) => {
      open = hours else fail Reason.closed_day
      if open.assemblies.size >= max_assemblies { fail Reason.too_many_assemblies }
      Hours { ..open, assemblies: open.assemblies + [assembly] }
    }
  }
}

// Deals the lineups that are still to be taught out over the days that will be open, stepping over
// those that can't move. Returns each day's, and those that are left over. There are too few only
// if an earlier release pushed some out without keeping them, and then the rotation carries on.
fn pushed_lineups(
  term: Term,
  calendar: Calendar,
  plans: [Plan],
  now: SchoolTime,
) -> (List<Lineup>, List<Lineup>) {
  var due = List<Lineup>()
  for each in calendar.days {
    has_turn = match each.status {
      :open(_, _) => true
      :closed(:skip) => plans.any(plan => plan.day.date == each.date and plan.hours is not none)
      :closed(:push) => false  // Its lineup has already moved to a later day.
    }

    if has_turn and not each.is_stepped_over() and not each.has_begun(now) { due.push(each.lineup) }
  }

  var waiting = Deque.of(due + calendar.pushed_out)
  var lineups = plans.map(plan => plan.day.lineup), previous: Lineup? = none
  for i, Plan { day: each, hours } in plans {
    if each.is_stepped_over() or hours is none { continue }
    if not each.has_begun(now) {
      lineups[i] =
        waiting.pop_front() else previous.map(last => last.next_in(term)) else each.lineup
    }

    previous = lineups[i]
  }

  (lineups, waiting.into_list())
}

// The open days that can move get the lineups that were still to be taught, and then those that had
// been pushed out, in their order, for as long as they last. The rest are left over.
spec fn is_pushed(before: Calendar, after: Calendar, now: SchoolTime) -> Bool {
  due = still_to_teach(before.days, after.days, now) + before.pushed_out
  dealt = in_turn(after.days, now)
  shared = min(dealt.size, due.size)
  dealt[..shared] == due[..shared] and after.pushed_out == due[shared..]
}

// The lineups of the movable days that were open, or were skipped and now reopen.
spec fn still_to_teach(before: [Day], after: [Day], now: SchoolTime) -> [Lineup] {
  last = before.last() else return []
  reopens = last.status == :closed(:skip)
    and any each in after { each.date == last.date and each.is_open() }
  still_to_teach(before[..before.size - 1], after, now)
    + if (last.is_open() or reopens) and can_move(last, now) { [last.lineup] } else { [] }
}

// The lineups of the open days that can move.
spec fn in_turn(days: [Day], now: SchoolTime) -> [Lineup] {
  last = days.last() else return []
  in_turn(days[..days.size - 1], now)
    + if last.is_open() and can_move(last, now) { [last.lineup] } else { [] }
}

spec fn can_move(each: Day, now: SchoolTime) -> Bool {
  not each.is_fixed(now) and not (each.makes_up is some(lost) and lost.recovery is :skip)
}

// If one push closes some days, and the next reopens just those, every day has its lineup back.
pub proof fn calling_off_undoes_a_push(
  term: Term,
  before: Calendar,
  closures: [Change],
  call_offs: [Change],
  now: SchoolTime,
) {
  claim if (every change in closures + call_offs { change.action is not :make_up(_) })
      and revise(term, before, closures, :push, now) returns pushed
      and revise(term, pushed, call_offs, :push, now) returns after
      and is_called_off(before.days, pushed.days, after.days) {
    after.pushed_out == before.pushed_out
      and every i, was in before.days { after.days[i].lineup == was.lineup }
  }
}

// No day was opened on the way, and the same days are open at the end as at the start.
spec fn is_called_off(before: [Day], pushed: [Day], after: [Day]) -> Bool {
  pushed.size == before.size and after.size == before.size and every i in 0..before.size {
    pushed[i].date == before[i].date
      and after[i].date == before[i].date
      and after[i].is_open() == before[i].is_open()
      and if pushed[i].is_open() { before[i].is_open() }
  }
}
