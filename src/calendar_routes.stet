// The published schedule, which anyone may read.
import json { Json }
import time { Date }
import server/http { Anyone, Request }
import server/verbs { Verbs }
import ./day { Recovery }
import ./state { database, Publication, State }
import ./views { DayView, PageSize }

pub fn add_routes(edit router: http.Router<Text>) {
  router.read("GET /today", show_today)
  router.read("GET /days/:date", show_day)
  router.read("GET /publications", list_publications)
}

fn show_today(_: Anyone, request: Request) -> DayView {
  now = Clock.now()
  database.read(request, state => view_date(state, state.school_time(now).date))
}

fn show_day(_: Anyone, request: Request, date: Date) -> DayView {
  database.read(request, state => view_date(state, date))
}

fn view_date(state: State, date: Date) -> DayView { DayView.on(date, state.days.get(date)) }

data Paging is http.Query { cursor: Text = "", limit: PageSize = 50 }

data PublicationView {
  revision: Int,
  title: Text,
  recovery: Recovery,
  at: Moment,
  dates: List<Date>,
}

data PublicationList is Json { publications: List<PublicationView>, next: Text? }

// The newest comes first.
fn list_publications(_: Anyone, request: Request, paging: Paging) -> PublicationList {
  database.read(request, state => {
    page = state.publications.all()
      .reversed()
      .page(paging.cursor, paging.limit, (revision, row) => {
        Publication { title, recovery, at, dates } = row
        PublicationView { revision, title, recovery, at, dates }
      })

    PublicationList { publications: page.items, next: page.next }
  })
}
