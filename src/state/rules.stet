// The rules that every change to the tables has to pass.
part of state

pub State is saved_state.Stored {
  keeps_members = true

  // Every rule is checked on each write, and one with a `proved require` is proved of every route
  // too. Their functions follow, in this order.
  fn rules(before: State, after: State, edit tx: Tx) {
    kept_zone =
      tx.keeps_rule("no request changes the school's time zone", keeps_zone(before, after))
    proved require kept_zone

    tx.guard_rule(
      "only the principal changes the published schedule",
      only_principal_publishes(before, after, tx.role),
    )

    kept_fixed_days = tx.keeps_rule(
      "past days and pinned exam days never move",
      keeps_fixed_days(before, after, tx.now),
    )

    proved require kept_fixed_days

    kept_right_bells = tx.keeps_rule(
      "a day's bells are those of its own hours and periods",
      saves_right_bells(before, after),
    )

    proved require kept_right_bells

    tx.guard_rule(
      "a term is never edited, overlapped or deleted without its days",
      keeps_terms_whole(before, after),
    )

    tx.guard_rule("a make-up day is before the next term", makes_up_in_time(before, after))
    tx.guard_rule(
      "each make-up day stands for a closed day of its own",
      makes_up_closed_days(before, after),
    )

    tx.guard_rule("pushed-out days don't outlast their term", pushed_out_have_terms(after))

    kept_count =
      tx.keeps_rule("each change to the days makes a new revision", counts_revisions(before, after))
    proved require kept_count

    kept_history = tx.keeps_rule("a date's earlier versions are kept", keeps_history(before, after))
    proved require kept_history

    tx.guard_rule("a deleted term's periods are kept", keeps_deleted_periods(before, after))
    tx.guard_rule("only staff change drafts", only_staff_draft(before, after, tx.role))
    tx.guard_rule(
      "at most 1,000 drafts",
      after.drafts.size() <= 1_000,
      message: "there are too many drafts",
    )

    kept_by_family = tx.keeps_rule(
      "a family changes only its own students",
      changes_own_students(before, after, tx.user_id),
    )

    proved require kept_by_family

    tx.guard_rule(
      "at most 20 students a family",
      after.students.count_under(tx.user_id) <= 20,
      message: "you have too many students",
    )
  }
}

// Otherwise a request could turn the clock back, and a day that had begun could change.
fn keeps_zone(before: State, after: State) -> Bool {
  after.time_zone == before.time_zone or after.zones_set > before.zones_set
}

fn only_principal_publishes(before: State, after: State, role: Int) -> Bool {
  // A new table won't compile until it's listed here, so that someone decides who may change it.
  State {
    terms,
    days,
    pushed_out,
    replaced_days,
    deleted_periods,
    publications,
    time_zone: _,
    zones_set: _,
    revision: _,
    drafts: _,
    students: _,
  } = after

  is_principal = role >= access.principal_role
  terms.all_changes(before.terms, (_, _, _) => is_principal)
    and days.all_changes(before.days, (_, _, _) => is_principal)
    and pushed_out.all_changes(before.pushed_out, (_, _, _) => is_principal)
    and replaced_days.all_changes(before.replaced_days, (_, _, _) => is_principal)
    and deleted_periods.all_changes(before.deleted_periods, (_, _, _) => is_principal)
    and publications.all_changes(before.publications, (_, _, _) => is_principal)
}

fn keeps_fixed_days(before: State, after: State, now: Moment) -> Bool {
  after.days.all_changes(before.days, (_, old_day, new_day) => {
    day.may_replace(old_day, new_day, before.school_time(now))
  })
}

fn saves_right_bells(before: State, after: State) -> Bool {
  after.days.all_changes(before.days, (date, old_day, new_day) => {
    new_day is not some(saved) or after.has_right_bells(date, old_day, saved)
  })
}

// Whether a day may be saved under this date. A pin doesn't touch the bells.
fn State.has_right_bells(self, date: Date, old_day: Day?, new_day: Day) -> Bool {
  claim result
    == ((old_day is some(pinned) and new_day.is_same_but_for_pin(pinned)) or any id: Text {
      @terms.row(id) is some(own)
        and new_day.date == date
        and own.covers(new_day.date_in_term())
        and new_day.has_own_bells(own)
    })

  if old_day is some(saved) and new_day.is_same_but_for_pin(saved) { return true }

  for row in @terms.all() {
    term = row.value()
    if new_day.date == date
        and term.covers(new_day.date_in_term())
        and new_day.has_own_bells(term) {
      return true
    }
  }

  false
}

// Otherwise a day's bells could become wrong without the day being saved.
fn keeps_terms_whole(before: State, after: State) -> Bool {
  after.terms.all_changes(before.terms, (_, old_term, new_term) => {
    match (old_term, new_term) {
      (none, some(added)) => after.count_overlapping(added) == 1
      (some(removed), none) => after.days_of(removed).is_empty()
      else => false
    }
  })
}

// `keeps_terms_whole` does the converse, and keeps a new term off another's make-up days.
fn makes_up_in_time(before: State, after: State) -> Bool {
  after.days.all_changes(before.days, (date, _, new_day) => {
    lost = new_day?.makes_up else return true
    after.next_term_after(lost.date) is not some(first_day) or date < first_day
  })
}

fn makes_up_closed_days(before: State, after: State) -> Bool {
  after.days.all_changes(before.days, (date, _, new_day) => {
    after.is_rightly_made_up(date)
      and (new_day?.makes_up is not some(lost) or after.is_rightly_made_up(lost.date))
  })
}

// Whether this date has no make-up day, or is closed and has just one, which is open and later.
fn State.is_rightly_made_up(self, date: Date) -> Bool {
  make_ups = @days.all_with_key(it => it.makes_up, date).values()
  make_ups.size <= 1 and make_ups.all(each => {
    each.is_open()
      and each.date > date
      and @days.get(date)?.status is some(:closed(recovery))
      and each.makes_up?.recovery == recovery
  })
}

fn pushed_out_have_terms(after: State) -> Bool {
  after.pushed_out.all().keys().all(id => after.terms.has(id))
}

fn counts_revisions(before: State, after: State) -> Bool {
  is_new = after.revision > before.revision
  after.revision >= before.revision
    and after.days.all_changes(before.days, (_, _, _) => is_new)
    and after.pushed_out.all_changes(before.pushed_out, (_, _, _) => is_new)
}

// A family's changed days are found from the history, so a missing version would hide a change.
fn keeps_history(before: State, after: State) -> Bool {
  State { revision, days, replaced_days, .. } = after
  is_recorded = days.all_changes(before.days, (date, old_day, new_day) => {
    is_pin = old_day is some(was) and new_day is some(saved) and saved.is_same_but_for_pin(was)
    is_first = old_day is none and before.replaced_days.count_under(date) == 0
    is_pin or is_first or replaced_days.get((date, revision)) == Version { day: old_day }
  })

  stays_recorded = replaced_days.all_changes(
    before.replaced_days,
    ((date, at), old_row, new_row) => {
      old_row is none and at == revision and new_row == Version { day: before.days.get(date) }
    },
  )

  is_recorded and stays_recorded
}

fn keeps_deleted_periods(before: State, after: State) -> Bool {
  State { revision, terms, deleted_periods, .. } = after
  deleted_periods.all_old_rows(before.deleted_periods, _ => false)
    and terms.all_old_rows(before.terms, term => deleted_periods.get(revision) == term.periods)
}

fn only_staff_draft(before: State, after: State, role: Int) -> Bool {
  after.drafts.all_changes(before.drafts, (_, _, _) => role >= access.office_role)
}

fn changes_own_students(before: State, after: State, user_id: Str) -> Bool {
  after.students.all_changes(before.students, ((family, _), _, _) => family == user_id)
    and after.students.all_new_values(before.students, row => row.owner, id => id == user_id)
}
