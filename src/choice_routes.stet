// The routes for weighing the ways to carry out a draft, and for publishing one.
import error
import json { Json }
import time { Date }
import server/http { Request, Response }
import server/verbs { Verbs }
import ./access { Office, Principal }
import ./choice { Choice }
import ./day { Day, Recovery, SchoolTime }
import ./fairness { Swap, Verdict }
import ./refusal { Reason }
import ./revise { Calendar }
import ./state { database, Draft, State }
import ./suggest
import ./term { Periods, Term }
import ./views { DayView }

pub fn add_routes(edit router: http.Router<Text>) {
  router.read("GET /drafts/:id/comparison", compare)
  router.read("POST /drafts/:id/preview", preview)
  router.write("POST /drafts/:id/publish", publish)
}

// A draft, with the published calendar that it would change.
data Situation { draft: Draft, term: Term, calendar: Calendar, now: SchoolTime }

fn Situation.of(state: State, draft_id: Str, now: Moment) -> Situation {
  draft = error.found(state.drafts.get(draft_id))
  term = state.terms.get(draft.term) else panic("a draft doesn't outlast its term")
  Situation {
    draft,
    term,
    calendar: state.calendar_of(draft.term, term),
    now: state.school_time(now),
  }
}

fn Situation.outcome(self, chosen: Choice) -> Calendar {
  choice.outcome(@term, @calendar, @draft.changes, chosen, @now)
}

data Teaching is Json { gap: Int, minutes: Map<Text, Int> }

fn Teaching.of(term: Term, days: [Day]) -> Teaching {
  var minutes = Map<Text, Int>()
  for period in term.periods { minutes[period] = fairness.minutes_taught(days, period) }
  Teaching { gap: fairness.gap(term.periods, days), minutes }
}

data VerdictView is Json {
  date: Date,
  periods: Periods,
  gap_before: Int,
  gap_after: Int,
  fairer: Bool,
}

fn VerdictView.of(verdict: Verdict) -> VerdictView {
  VerdictView {
    date: verdict.swap.date,
    periods: verdict.swap.periods,
    gap_before: verdict.gap_before,
    gap_after: verdict.gap_after,
    fairer: verdict.is_fairer,
  }
}

data OptionView is Json {
  recovery: Recovery,
  swaps: List<VerdictView>,
  teaching: Teaching,
  suggested_swaps: List<VerdictView>,
  teaching_with_suggestions: Teaching,
  suggested_pair: List<VerdictView>?,
  changed_days: List<DayView>,
  owed: List<Date>,
}

fn Situation.weigh(self, chosen: Choice) -> OptionView {
  days = @outcome(chosen).days
  verdicts = choice.verdicts(@term, @calendar, @draft.changes, chosen, @now)
  (evened, suggestions) = suggest.suggest(@term, days, @now)
  OptionView {
    recovery: chosen.recovery,
    swaps: verdicts.map(verdict => VerdictView.of(verdict)),
    teaching: Teaching.of(@term, days),
    suggested_swaps: suggestions.map(verdict => VerdictView.of(verdict)),
    teaching_with_suggestions: Teaching.of(@term, evened),
    suggested_pair: suggest.suggest_pair(@term, evened, suggestions, @now)
      .map(pair => pair.map(verdict => VerdictView.of(verdict))),
    changed_days: choice.changed_days(@calendar.days, days)
      .map(each => DayView.on(each.date, each.after)),
    owed: day.owed(days),
  }
}

data RefusedOption is Json { recovery: Recovery, date: Date, error: Reason, message: Text }

data Comparison is Json {
  revision: Int,
  draft_version: Int,
  published: Teaching,
  options: List<OptionView> = [],
  refused: List<RefusedOption> = [],
}

fn Comparison.without_options(state: State, situation: Situation) -> Comparison {
  Comparison {
    revision: state.revision,
    draft_version: situation.draft.version,
    published: Teaching.of(situation.term, situation.calendar.days),
  }
}

fn compare(_: Office, request: Request, id: Str) -> Comparison {
  now = Clock.now()
  database.read(request, state => {
    situation = Situation.of(state, id, now)
    var comparison = Comparison.without_options(state, situation)
    for recovery in Recovery.all {
      option = situation.weigh(Choice { recovery }) catch refusal {
        (date, reason) = (refusal.date, refusal.reason)
        message = "{reason.message}"
        comparison.refused.push(RefusedOption { recovery, date, error: reason, message })
        continue
      }

      comparison.options.push(option)
    }

    comparison
  })
}

type Swaps = List<Swap> where it.size <= 100, "must have at most 100 swaps"
data ChoiceBody is Json { recovery: Recovery, swaps: Swaps = [] }

fn preview(_: Office, request: Request, id: Str, body: ChoiceBody) -> Comparison {
  now = Clock.now()
  database.read(request, state => {
    situation = Situation.of(state, id, now)
    option = situation.weigh(Choice { recovery: body.recovery, swaps: body.swaps }) catch refusal {
      fail refusal.to_error()
    }

    Comparison { ..Comparison.without_options(state, situation), options: [option] }
  })
}

// `revision` and `draft_version` come from the comparison that the principal chose from.
data Decision is Json { recovery: Recovery, swaps: Swaps = [], revision: Int, draft_version: Int }
data Published is Json { revision: Int, teaching: Teaching, changed_dates: List<Date> }

fn publish(principal: Principal, request: Request, id: Str, body: Decision) -> Response {
  database.write(request, principal.caller, (state, tx) => {
    situation = Situation.of(state, id, tx.now)
    situation.draft.check_version(body.draft_version)
    if body.revision != state.revision {
      fail error.conflict("the schedule has changed since that comparison", code: "stale")
    }

    chosen = Choice { recovery: body.recovery, swaps: body.swaps }
    Calendar { days, pushed_out, .. } = situation.outcome(chosen) catch refusal {
      fail refusal.to_error()
    }

    changed = choice.changed_days(situation.calendar.days, days)
    if changed.is_empty() {
      fail error.conflict("that would change no day", code: "no_change")
    }

    state.publish(id, situation.draft, body.recovery, changed, pushed_out, tx.now)
    http.json_of(200, Published {
      revision: state.revision,
      teaching: Teaching.of(situation.term, days),
      changed_dates: changed.map(each => each.date),
    })
  })
}
