// Writing and editing drafts.
import json
import tasks
import server/scenarios { anonymous, day, wait }
import ../main { with_server }
import ../samples { march }
import ./helpers {
  Change, School, closure, dismissal, edited, january, late_start, open_school, rally, refusal,
  regular, sign_up, winter,
}

fn one_of_each_change() -> List<Change> {
  [
    closure(march(9)),
    late_start(march(10), "10:00"),
    rally(march(11), "13:30", "14:30"),
    regular(march(12)),
    dismissal(march(15), "13:00"),
  ]
}

test "staff draft changes, which families can't see" with scenarios {
  with_server(() => {
    school = open_school()
    changes = one_of_each_change()
    draft = school.draft(changes)
    expect school.pat.get(draft).json_at("changes") == json.encode(changes)
    expect school.oli.get("/drafts").text_at("drafts.0.title") == "Snow"
    expect sign_up("ann").get(draft).status() == 403
    expect anonymous().get("/days/2027-03-09").text_at("schedule") == "regular"
    expect school.oli.delete(draft).status() == 204
    expect school.oli.get(draft).status() == 404
  })
}

test "a draft that couldn't be published is refused, with the date at fault" with scenarios {
  with_server(() => {
    school = open_school()
    reply = school.try_draft([closure(march(9)), late_start(march(10), "11:15")])
    expect refusal(reply) == "409 outside_the_day" and reply.text_at("field") == "2027-03-10"
    expect School { ..school, term: "other" }.try_draft([]).status() == 400
    expect refusal(school.oli.put(school.draft([]), edited(1, "Snow", [closure(march(13))])))
      == "409 not_a_school_day"
  })
}

test "when two people edit a draft at once, one is told that it has changed" with scenarios {
  with_server(() => {
    school = open_school()
    draft = school.draft([])
    replies = simulate(only: [], () => tasks.map_index(2, i => {
      [school.pat, school.oli][i].put(draft, edited(1, "Edit {i}", []))
    }))

    expect replies.map(reply => reply.status()).sorted() == [200, 409]
    expect replies.any(reply => reply.body == school.oli.get(draft).body)
  })
}

test "a day can be closed until the very minute of its first bell" with scenarios {
  with_server(() => {
    school = open_school()
    expect school.publish([late_start(march(15), "09:45")], "skip").status() == 200

    wait(14 * day + 5h + 44m)  // It's 09:44 on the 15th, since the clocks have gone forward.
    expect school.try_draft([closure(march(15))]).status() == 201
    wait(1m)
    expect refusal(school.try_draft([closure(march(15))])) == "409 past_day"
  })
}

test "a draft has at most 400 changes" with scenarios {
  with_server(() => {
    school = open_school(winter)
    expect school.try_draft(List.filled(400, closure(january(8)))).status() == 201
    expect school.try_draft(List.filled(401, closure(january(8)))).status() == 400
  })
}
