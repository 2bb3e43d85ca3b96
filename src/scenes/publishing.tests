// Publishing a choice, even late, at the same time as another, or as things fail.
import json
import tasks
import server/scenarios { Reply, anonymous, day, wait }
import ../main { with_server }
import ../samples { march }
import ./helpers {
  Choice, closure, dates_at, edited, january, late_start, open_school, refusal, swap_on, winter,
}

test "the principal publishes exactly the days that were previewed" with scenarios {
  with_server(() => {
    school = open_school()
    draft = school.draft([closure(march(9)), late_start(march(10), "10:00")])
    recovery = each("skip", "push")
    swaps = [swap_on(march(16), ["3", "2"])]
    preview = school.pat.post("{draft}/preview", json.encode(Choice { recovery, swaps }))
    decision = school.decision(draft, recovery, swaps)
    expect school.oli.post("{draft}/publish", decision).status() == 403

    wait(7 * day + 6h)  // A day begins meanwhile, which the draft doesn't touch.
    published = school.pat.post("{draft}/publish", decision)
    expect published.json_at("teaching") == preview.json_at("options.0.teaching")
    count = preview.int_at("options.0.changed_days.size")
    expect published.int_at("changed_dates.size") == count >= 3
    for i in 0..count {
      expect anonymous().get("/days/{published.text_at("changed_dates.{i}")}").body
        == preview.json_at("options.0.changed_days.{i}")
    }

    expect school.oli.get(draft).status() == 404
    notice = anonymous().get("/publications")
    expect notice.text_at("publications.0.title") == "Snow"
    expect notice.json_at("publications.0.dates") == published.json_at("changed_dates")
  })
}

test "a choice isn't published once its draft is edited or its day has begun" with scenarios {
  with_server(() => {
    school = open_school()
    expect refusal(school.publish([], "push")) == "409 no_change"

    draft = school.draft([closure(march(9))])
    decision = school.decision(draft, "push")
    expect school.oli.put(draft, edited(1, "Snow", [closure(march(8))])).status() == 200
    expect refusal(school.pat.post("{draft}/publish", decision)) == "409 stale"

    fresh = school.decision(draft, "push")
    wait(7 * day + 5h)
    expect refusal(school.pat.post("{draft}/publish", fresh)) == "409 past_day"
    expect school.letters() == "ABCABCABCA"
  })
}

test "when two drafts are published at once, the later has to be compared again" with scenarios {
  with_server(() => {
    school = open_school()
    drafts = [school.draft([closure(march(9))]), school.draft([closure(march(10))])]
    decision = school.decision(drafts[0], "push")
    replies = simulate(only: [], () => tasks.map_index(2, i => {
      school.pat.post("{drafts[i]}/publish", decision)
    }))

    first_won = replies[0].status() == 200
    expect refusal(replies[if first_won { 1 } else { 0 }]) == "409 stale"
    expect school.letters() == if first_won { "A-BCABCABC" } else { "AB-CABCABC" }
  })
}

test "whatever fails, a push is published whole and once" with scenarios {
  with_server(() => {
    school = open_school()
    draft = school.draft([closure(march(9))])
    (pat, decision) =
      (school.pat.with_header("idempotency-key", "k"), school.decision(draft, "push"))
    reply = simulate(() => pat.post("{draft}/publish", decision))

    is_saved = anonymous().get("/publications").int_at("publications.size") == 1
    expect is_saved or reply.end is not :status(200)
    expect school.letters() == if is_saved { "A-BCABCABC" } else { "ABCABCABCA" }
    expect pat.post("{draft}/publish", decision).status() == 200
    expect school.letters() == "A-BCABCABC"
  })
}

// Writes each publication's revision and dates, as in "2 01-08".
fn publications_in(page: Reply) -> List<Text> {
  List.filled_by(page.int_at("publications.size"), i => {
    "{page.int_at("publications.{i}.revision")} {dates_at(page, "publications.{i}.dates")}"
  })
}

test "publications come in pages, newest first, and outlast their term" with scenarios {
  with_server(() => {
    school = open_school(winter)
    for date in 8..=10 {
      expect school.publish([closure(january(date))], "skip").status() == 200
    }

    expect school.pat.delete("/terms/{school.term}").status() == 204

    first = anonymous().get("/publications?limit=2")
    expect publications_in(first) == ["4 01-10", "3 01-09"]
    last = anonymous().get("/publications?limit=2&cursor={first.text_at("next")}")
    expect publications_in(last) == ["2 01-08"] and not last.body.contains(`"next"`)
  })
}
