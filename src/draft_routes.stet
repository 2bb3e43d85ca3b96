// Drafts of changes to a term's days, which the whole office shares.
import error
import json { Json }
import time { Date }
import server/http { Created, Reply, Request, Response }
import server/verbs { Verbs }
import ./access { Office }
import ./names { Name }
import ./revise { Change }
import ./state { database, Draft, State }
import ./views { ClockTime, EventView }

pub fn add_routes(edit router: http.Router<Text>) {
  router.write("POST /drafts", create)
  router.read("GET /drafts", list)
  router.read("GET /drafts/:id", show)
  router.write("PUT /drafts/:id", update)
  router.write("DELETE /drafts/:id", delete)
}

data OnDate { date: Date }
data LateStart { date: Date, start: ClockTime }
data EarlyDismissal { date: Date, end: ClockTime }
data Assembly { date: Date, name: Name, start: ClockTime, end: ClockTime }
data MakeUp { date: Date, lost: Date }
MakeUp is Json { lost as "for" }

// The access test follows the first kind with each of the others on the same date, so the first
// has to be the one that gives a date its day.
type ChangeView =
  | make_up(MakeUp)
  | regular(OnDate)
  | closure(OnDate)
  | late_start(LateStart)
  | early_dismissal(EarlyDismissal)
  | assembly(Assembly)

ChangeView is Json { tag = :member("kind") }

type Changes = List<ChangeView> where it.size <= 400, "must have at most 400 changes"

fn ChangeView.of(change: Change) -> ChangeView {
  date = change.date
  match change.action {
    :closure => :closure(OnDate { date })
    :regular => :regular(OnDate { date })
    :late_start(start) => :late_start(LateStart { date, start: ClockTime(start) })
    :early_dismissal(end) => :early_dismissal(EarlyDismissal { date, end: ClockTime(end) })
    :assembly(event) => {
      EventView { name, start, end } = EventView.of(event)
      :assembly(Assembly { date, name, start, end })
    }
    :make_up(lost) => :make_up(MakeUp { date, lost })
  }
}

fn ChangeView.to_change(self) -> Change {
  match self {
    :closure(OnDate { date }) => Change { date, action: :closure }
    :regular(OnDate { date }) => Change { date, action: :regular }
    :late_start(LateStart { date, start }) => Change { date, action: :late_start(start.minute) }
    :early_dismissal(EarlyDismissal { date, end }) => {
      Change { date, action: :early_dismissal(end.minute) }
    }
    :assembly(Assembly { date, name, start, end }) => {
      Change { date, action: :assembly(EventView { name, start, end }.to_event()) }
    }
    :make_up(MakeUp { date, lost }) => Change { date, action: :make_up(lost) }
  }
}

data DraftView is Json {
  id: Text,
  term: Text,
  title: Text,
  version: Int,
  changes: List<ChangeView>,
}

fn DraftView.of(id: Str, draft: Draft) -> DraftView {
  Draft { term, title, version, changes } = draft
  DraftView { id, term, title, version, changes: changes.map(change => ChangeView.of(change)) }
}

// A draft is only saved if it could be published now, in at least one way.
fn check_publishable(state: State, draft: Draft, now: Moment) {
  term = error.check_field("term", state.terms.get(draft.term), "isn't the id of a term")
  (calendar, school_time) = (state.calendar_of(draft.term, term), state.school_time(now))
  _ = revise.revise(term, calendar, draft.changes, :skip, school_time) catch refusal {
    revise.revise(term, calendar, draft.changes, :push, school_time) catch pushed {
      // It's no use being told to push if that's refused too.
      fail (if refusal.reason is :needs_push { pushed } else { refusal }).to_error()
    }
  }
}

data NewDraft is Json { term: Name, title: Name, changes: Changes }

fn create(office: Office, request: Request, body: NewDraft) -> Response {
  changes = body.changes.map(change => change.to_change())
  draft = Draft { term: body.term, title: body.title, changes }
  database.write(request, office, (state, tx) => {
    check_publishable(state, draft, tx.now)
    id = tx.new_id()
    state.drafts.insert(id, draft)
    Created(DraftView.of(id, draft)).respond()
  })
}

data DraftSummary is Json { id: Text, term: Text, title: Text, version: Int }
data DraftList is Json { drafts: List<DraftSummary> }

fn list(_: Office, request: Request) -> DraftList {
  database.read(request, state => {
    var drafts = List<DraftSummary>()
    for row in state.drafts.all() {
      Draft { term, title, version, .. } = row.value()
      drafts.push(DraftSummary { id: row.key(), term, title, version })
    }

    DraftList { drafts }
  })
}

fn show(_: Office, request: Request, id: Str) -> DraftView {
  database.read(request, state => DraftView.of(id, error.found(state.drafts.get(id))))
}

// `version` is the one that was edited, so that nobody overwrites a colleague's work unseen.
data EditedDraft is Json { version: Int, title: Name, changes: Changes }

fn update(office: Office, request: Request, id: Str, body: EditedDraft) -> Response {
  changes = body.changes.map(change => change.to_change())
  database.write(request, office, (state, tx) => {
    saved = error.found(state.drafts.get(id))
    saved.check_version(body.version)
    draft = Draft { ..saved, title: body.title, changes, version: saved.version + 1 }
    check_publishable(state, draft, tx.now)
    state.drafts.put(id, draft)
    http.json_of(200, DraftView.of(id, draft))
  })
}

fn delete(office: Office, request: Request, id: Str) -> Response {
  database.write(request, office, (state, _) => {
    _ = error.found(state.drafts.get(id))
    state.drafts.remove(id)
    http.empty(204)
  })
}
