// Works out what a draft's changes do to a term's days. This file has the code and its claims, and
// no spec function. Those that the claims of `revise` use are in specs/, and the rest in proofs/.
part specs/revise, proofs/revise

import time { Date }
import ./day { Day, Hours, Lineup, LostDay, Recovery, SchoolTime }
import ./refusal { Reason, Refusal }
import ./term { Term }
import ./timetable { Event, Minute }

// `regular` calls off the day's closure, late start, early dismissal and assemblies.
pub type Action =
  | closure
  | late_start(Minute)
  | assembly(Event)
  | regular
  | make_up(lost: Date)
  | early_dismissal(Minute)

pub data Change { date: Date, action: Action }

const max_assemblies = 10

// A term's days, and the lineups that pushes have moved past its end, which are in the order that
// they'd come back in. `next_term` is the first day of the term that follows it.
pub data Calendar { days: List<Day>, pushed_out: List<Lineup> = [], next_term: Date? = none }
  where every i in 1..@days.size { @days[i - 1].date < @days[i].date }
    and every each in @days { each.is_open() or each.makes_up is none }

// A day, and whether a draft wants it open or closed. It has no new bells or lineup until the plan
// is carried out.
data Plan { day: Day, wanted: Wanted }
type Wanted = open(Hours) | closed(Recovery)

fn Plan.of(day: Day) -> Plan {
  match day.status {
    :open(hours, _) => Plan { day, wanted: :open(hours) }
    :closed(recovery) => Plan { day, wanted: :closed(recovery) }
  }
}

fn Plan.is_open(self) -> Bool { @wanted is :open(_) }

fn Plan.is_skipped(self) -> Bool { @wanted is :closed(:skip) }

fn Plan.hours(self) -> Hours? {
  if @wanted is :open(hours) { hours } else { none }
}

// Returns the calendar as it would be after these changes, which apply in order.
pub fn revise(
  term: Term,
  calendar: Calendar,
  changes: [Change],
  recovery: Recovery,
  now: SchoolTime,
) -> Calendar {
  claim if succeeds { day.keeps_fixed_days(calendar.days, result.days, now) }
  claim if succeeds {
    day.changed_days_have_own_bells(term, calendar.days, result.days)
  }

  claim if succeeds and day.are_in(term, calendar.days) { day.are_in(term, result.days) }
  claim if succeeds { has_different_dates(result.days) }

  // A date that the changes don't name keeps its hours, and only a push that gives it another
  // lineup touches it at all.
  claim if succeeds {
    every was in calendar.days {
      if not is_named(was, changes) {
        day.on(result.days, was.date) is some(kept)
          and kept.hours() == was.hours()
          and kept.makes_up == was.makes_up
          and if recovery is :skip or kept.lineup == was.lineup { kept == was }
      }
    }
  }

  // Each date gets just what the changes ask for.
  claim if succeeds {
    every date: Date {
      asked_of(date, day.on(calendar.days, date), changes)
        .is_met_by(day.on(result.days, date).map(each => Plan.of(each)))
    }
  }

  // No pin changes, and a closed day keeps its lineup. It remembers how it was closed, unless a
  // push closes it again.
  claim if succeeds {
    every each in result.days {
      each.is_exam == (day.on(calendar.days, each.date)?.is_exam else false)
        and if not each.is_open() {
          day.on(calendar.days, each.date) is some(was)
            and each.lineup == was.lineup
            and if was.is_open() or (recovery is :push and is_named(was, changes)) {
              each.status == :closed(recovery)
            } else {
              each.status == was.status
            }
        }
    }
  }

  // A push leaves no closure of the draft's as a skip, whatever was published.
  claim if succeeds and recovery is :push {
    every change in changes {
      if change.action is :closure { day.on(result.days, change.date)?.status != :closed(:skip) }
    }
  }

  // Pushing keeps the lineups in order, with their swaps.
  claim if succeeds {
    match recovery {
      :skip => result.pushed_out == calendar.pushed_out
      :push => is_pushed(calendar, result, now)
    }
  }

  // A day that doesn't move keeps its lineup, or if it's a new make-up day, has the lost day's.
  claim if succeeds {
    every each in result.days {
      added_for = asked_of(each.date, day.on(calendar.days, each.date), changes).added_for
      (added_for is not none or each.makes_up == day.on(calendar.days, each.date)?.makes_up)
        and if recovery is :skip or not can_move(each, now) {
          each.lineup == day.on(calendar.days, added_for else each.date)?.lineup
        }
    }
  }

  // Each make-up day stands for a closed day of its own, and is neither too late nor in the next
  // term.
  claim if succeeds and are_rightly_made_up(calendar.days) { are_rightly_made_up(result.days) }
  claim if succeeds {
    every each in result.days {
      day.on(calendar.days, each.date) is not none or is_in_time(each.date, term, calendar)
    }
  }

  plans = plans_after(term, calendar, changes, recovery, now)
  prove if day.are_in(term, calendar.days) {
    every date: Date {
      if plans.get(date) is some(plan) { term.covers(plan.day.date_in_term()) }
    }
  }

  revised = carry_out(term, calendar, plans, recovery, now)
  proof finds_each_day(calendar.days)
  proof finds_each_day(revised.days)
  proof keeps_lost_days(term, plans, revised.days, recovery, now)
  revised
}

// Returns a plan for each date that will have a day.
fn plans_after(
  term: Term,
  calendar: Calendar,
  changes: [Change],
  recovery: Recovery,
  now: SchoolTime,
) -> Map<Date, Plan> {
  claim if succeeds {
    every date: Date {
      is_planned(date, result.get(date), calendar.days, changes, recovery, now)
    }
  }

  claim if succeeds and are_rightly_made_up(calendar.days) { have_lost_days(result) }
  claim if succeeds {
    every date: Date {
      if result.has(date) and day.on(calendar.days, date) is none {
        is_in_time(date, term, calendar)
      }
    }
  }

  var plans = plans_for(calendar)
  proof starts_with_lost_days(calendar.days, plans)
  for done, change in changes {
    invariant every other: Date {
      is_planned(other, plans.get(other), calendar.days, changes[..done], recovery, now)
    }

    invariant if are_rightly_made_up(calendar.days) { have_lost_days(plans) }
    invariant every other: Date {
      if plans.has(other) and day.on(calendar.days, other) is none {
        is_in_time(other, term, calendar)
      }
    }

    spec earlier = plans
    match plan_after(term, calendar, plans, change, recovery, now) {
      some(plan) => plans[change.date] = plan
      none => _ = plans.swap_remove(change.date)
    }

    proof stays_planned(earlier, plans, calendar.days, changes[..done], change, recovery, now)
    proof still_have_lost_days(earlier, plans, change.date)
    prove changes[..done] + [change] == changes[..done + 1]
  }

  plans
}

fn plans_for(calendar: Calendar) -> Map<Date, Plan> {
  claim every date: Date {
    result.get(date) == day.on(calendar.days, date).map(each => Plan.of(each))
  }

  proof finds_each_day(calendar.days)
  Map.of(calendar.days, each => (each.date, Plan.of(each)))
}

// Returns the plan for this change's date, or none if it calls off a make-up day.
fn plan_after(
  term: Term,
  calendar: Calendar,
  plans: Map<Date, Plan>,
  change: Change,
  recovery: Recovery,
  now: SchoolTime,
) -> Plan? {
  proved require plans.get(change.date) is not some(plan) or plan.day.date == change.date
  claim if succeeds { is_next_plan(plans, change, result, recovery, now) }
  claim if succeeds { suits_lost_days(plans, change.date, result) }
  claim if succeeds and not plans.has(change.date) { is_in_time(change.date, term, calendar) }

  Change { date, action } = change
  match action {
    :closure => movable_plan(plans, date, now).closed(plans, recovery)
    :regular => movable_plan(plans, date, now).made_regular(plans)
    :late_start(start) => movable_plan(plans, date, now).starting_late(term, start)
    :early_dismissal(end) => movable_plan(plans, date, now).ending_early(term, end)
    :assembly(assembly) => movable_plan(plans, date, now).with_assembly(assembly)
    :make_up(lost) => {
      added = make_up_day(term, calendar.next_term, plans, date, lost)
      added.check_movable(now)
      check_push_if_needed(added, recovery)
      Plan { day: added, wanted: :open(Hours {}) }
    }
  }
}

fn movable_plan(plans: Map<Date, Plan>, date: Date, now: SchoolTime) -> read Plan {
  plan = plans.get(date) else fail Refusal { date, reason: :not_a_school_day }
  plan.day.check_movable(now)
  plan
}

fn Plan.refusal(self, reason: Reason) -> Refusal { Refusal { date: @day.date, reason } }

// Returns none for a make-up day, which a closure calls off.
fn Plan.closed(self, plans: Map<Date, Plan>, recovery: Recovery) -> Plan? {
  if @day.makes_up is not none {
    check_push_if_needed(@day, recovery)
    return none
  }

  // A day that's published as pushed stays pushed, even if this draft has reopened it.
  @becoming(:closed(if @day.status is :closed(:push) { :push } else { recovery }), plans)
}

fn Plan.made_regular(self, plans: Map<Date, Plan>) -> Plan { @becoming(:open(Hours {}), plans) }

// A day's make-up day relies on its staying closed, and in the same way.
fn Plan.becoming(self, wanted: Wanted, plans: Map<Date, Plan>) -> Plan {
  if not @is_open() and wanted != @wanted and is_made_up(plans, @day.date) {
    fail @refusal(:made_up)
  }

  Plan { day: @day, wanted }
}

fn Plan.starting_late(self, term: Term, start: Minute) -> Plan {
  hours = @hours() else fail @refusal(:closed_day)
  if start <= term.bells.start { fail @refusal(:not_late) }
  Plan { day: @day, wanted: :open(Hours { ..hours, late_start: start }) }
}

fn Plan.ending_early(self, term: Term, end: Minute) -> Plan {
  hours = @hours() else fail @refusal(:closed_day)
  if end >= term.bells.end { fail @refusal(:not_early) }
  Plan { day: @day, wanted: :open(Hours { ..hours, early_dismissal: end }) }
}

fn Plan.with_assembly(self, assembly: Event) -> Plan {
  hours = @hours() else fail @refusal(:closed_day)
  if hours.assemblies.size >= max_assemblies { fail @refusal(:too_many_assemblies) }
  Plan { day: @day, wanted: :open(Hours { ..hours, assemblies: hours.assemblies + [assembly] }) }
}

// A make-up day starts out as the lost day on a new date. It's still closed, so that it gets its
// bells as a day that reopens does.
fn make_up_day(
  term: Term,
  next_term: Date?,
  plans: Map<Date, Plan>,
  date: Date,
  lost_date: Date,
) -> Day {
  lost = plans.get(lost_date) else fail Refusal { date, reason: :nothing_to_make_up }
  :closed(recovery) = lost.wanted else fail Refusal { date, reason: :nothing_to_make_up }
  if is_made_up(plans, lost_date) { fail Refusal { date, reason: :nothing_to_make_up } }
  if date <= lost_date or plans.has(date) or not term.can_run_to(date, next_term) {
    fail Refusal { date, reason: :bad_make_up_date }
  }

  Day {
    date,
    lineup: lost.day.lineup,
    status: :closed(recovery),
    makes_up: LostDay { date: lost_date, recovery },
  }
}

// A pushed day's make-up day takes its turn in the rotation, so only a push can add it or call it
// off.
fn check_push_if_needed(make_up: Day, recovery: Recovery) {
  if make_up.makes_up?.recovery == :push and recovery is :skip {
    fail Refusal { date: make_up.date, reason: :needs_push }
  }
}

fn is_made_up(plans: Map<Date, Plan>, date: Date) -> Bool {
  claim result or has_no_make_up(plans, date)

  plans.any((_, plan) => plan.day.makes_up?.date == date)
}

// Gives each planned day its lineup and its bells.
fn carry_out(
  term: Term,
  calendar: Calendar,
  by_date: Map<Date, Plan>,
  recovery: Recovery,
  now: SchoolTime,
) -> Calendar {
  proved require every date: Date {
    if by_date.get(date) is some(plan) { plan.is_for(date, now) }
  }

  claim if succeeds { are_carried_out(term, by_date, result.days, recovery, now) }
  claim if succeeds {
    match recovery {
      :skip => result.pushed_out == calendar.pushed_out
      :push => is_pushed(calendar, result, now)
    }
  }

  plans = in_date_order(by_date)

  (lineups, pushed_out) = match recovery {
    :skip => (plans.map(plan => plan.day.lineup), calendar.pushed_out)
    :push => pushed_lineups(term, calendar, plans, now)
  }

  var days = List<Day>()
  for i, plan in plans {
    invariant days.size == i
    invariant every j in 0..i { plans[j].gives(days[j], term, now) }
    invariant every j in 0..i { recovery is :push or days[j].lineup == plans[j].day.lineup }
    invariant in_turn(days, now) == dealt_to(plans, lineups[..i], now)

    days.push(plan.carried_out(term, lineups[i], now))
  }

  prove unskipped_dates(days) == plans.map(plan => plan.unskipped_date())
  proof carries_out_each_date(term, by_date, plans, days, recovery, now)
  Calendar { days, pushed_out, next_term: calendar.next_term }
}

fn in_date_order(by_date: Map<Date, Plan>) -> List<Plan> {
  claim every plan in result {
    any date: Date { by_date.get(date) == plan }
  }

  claim every date: Date {
    if by_date.get(date) is some(plan) { result.has(plan) }
  }

  dates = by_date.keys().sorted()
  dates.map(date => by_date[date])
}

fn Plan.carried_out(self, term: Term, lineup: Lineup, now: SchoolTime) -> Day {
  proved require @is_for(@day.date, now)
  proved require @takes_turn(now) or lineup == @day.lineup
  claim if succeeds { @gives(result, term, now) and result.lineup == lineup }

  if @day.is_fixed(now) { return @day }
  match @wanted {
    :open(hours) => @day.opened(term, hours, lineup, now)
    :closed(recovery) => Day { ..@day, status: :closed(recovery) }
  }
}

// Deals the lineups that are still to be taught out over the days that will be open, stepping over
// those that can't move. Returns each day's, and those that are left over. There are too few only
// if an earlier release pushed some out without keeping them, and then the rotation carries on.
fn pushed_lineups(
  term: Term,
  calendar: Calendar,
  plans: [Plan],
  now: SchoolTime,
) -> (List<Lineup>, List<Lineup>) {
  claim result.0.size == plans.size
  claim every i, plan in plans { plan.takes_turn(now) or result.0[i] == plan.day.lineup }
  claim is_dealt(
    still_to_teach(calendar.days, plans.map(plan => plan.unskipped_date()), now)
      + calendar.pushed_out,
    dealt_to(plans, result.0, now),
    result.1,
  )

  var due = List<Lineup>()
  for i, each in calendar.days {
    invariant due
      == still_to_teach(calendar.days[..i], plans.map(plan => plan.unskipped_date()), now)

    is_due = match each.status {
      :open(_, _) => true
      :closed(:skip) => plans.any(plan => plan.day.date == each.date and not plan.is_skipped())
      :closed(:push) => false  // Its lineup has already moved to a later day.
    }

    if is_due and not each.is_stepped_over() and not each.has_begun(now) { due.push(each.lineup) }
  }

  spec all = due + calendar.pushed_out
  var waiting = Deque.of(due + calendar.pushed_out)
  var lineups = List<Lineup>(), previous: Lineup? = none
  for i, Plan { day: each, wanted } in plans {
    invariant lineups.size == i
    invariant every j in 0..i {
      plans[j].takes_turn(now) or lineups[j] == plans[j].day.lineup
    }

    invariant is_dealt(all, dealt_to(plans, lineups, now), waiting.items())

    is_in_rotation = wanted is :open(_) and not each.is_stepped_over()
    lineup = if is_in_rotation and not each.has_begun(now) {
      waiting.pop_front() else previous.map(last => last.next_in(term)) else each.lineup
    } else {
      each.lineup
    }

    if is_in_rotation { previous = lineup }
    lineups.push(lineup)
  }

  (lineups, waiting.into_list())
}
