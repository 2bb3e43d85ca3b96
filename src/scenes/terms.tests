// Setting up and deleting terms, reading their days, and pinning exams.
import json
import server/scenarios { anonymous, day, kill, start, wait }
import ../main { with_server }
import ../samples { march }
import ./helpers {
  Choice, closure, january, log_in, open_school, refusal, regular, sign_up, spring, winter,
  winter_between,
}

test "only the principal sets up a term, and it survives a crash" with scenarios {
  with_server(() => {
    pat = log_in("pat")
    expect anonymous().post("/terms", spring).status() == 401
    expect sign_up("ann").post("/terms", spring).status() == 403
    expect refusal(pat.post("/terms", spring.replace("03-19", "03-05")))
      == "400 ends_before_it_starts"
    expect pat.post("/terms", spring).status() == 201

    kill()
    start([])
    expect refusal(pat.post("/terms", spring)) == "409 terms_overlap"
  })
}

test "a term that can't be taught, or has begun, is refused" with scenarios {
  with_server(() => {
    pat = log_in("pat")
    expect refusal(pat.post("/terms", spring.replace("11:30", "11:00"))) == "400 no_length"
    expect refusal(pat.post("/terms", spring.replace("11:30", "15:00"))) == "400 outside_the_day"
    expect refusal(pat.post("/terms", spring.replace(":30,", ":176,"))) == "400 day_too_short"
    expect refusal(pat.post("/terms", spring.replace("03-08", "02-26"))) == "409 past_day"
    expect anonymous().get("/terms").int_at("terms.size") == 0
  })
}

test "terms are listed by their first days" with scenarios {
  with_server(() => {
    pat = log_in("pat")
    for term in [winter, winter_between("03-04", "03-15"), winter_between("01-21", "02-01")] {
      expect pat.post("/terms", term).status() == 201
    }

    listed = anonymous().get("/terms")
    expect List.filled_by(listed.int_at("terms.size"), i => listed.text_at("terms.{i}.first_day"))
      == ["2030-01-07", "2030-01-21", "2030-03-04"]
  })
}

test "anyone can read today's bells, by the school's own clock" with scenarios {
  with_server(() => {
    id = log_in("pat").post("/terms", spring).text_at("id")
    expect anonymous().get("/terms").text_at("terms.0.id") == id
    expect anonymous().get("/terms/{id}").int_at("days.size") == 10
    expect anonymous().get("/days/2027-03-09").text_at("rotation_day") == "B"
    expect anonymous().get("/days/2027-03-13").text_at("schedule") == "no_school"
    expect anonymous().get("/today").text_at("schedule") == "no_school"

    wait(7 * day + 20h)  // It's 23:00 on the 8th at the school, and already the 9th in UTC.
    expect anonymous().get("/today").body
      == `{"date":"2027-03-08","schedule":"regular","rotation_day":"A","swapped":false,`
        + `"exam":false,"blocks":[`
        + `{"start":"08:00","end":"10:55","kind":"class","name":"1"},`
        + `{"start":"10:55","end":"11:00","kind":"passing"},`
        + `{"start":"11:00","end":"11:30","kind":"lunch","name":"Lunch"},`
        + `{"start":"11:30","end":"11:35","kind":"passing"},`
        + `{"start":"11:35","end":"14:30","kind":"class","name":"2"}]}`
  })
}

test "a term can be deleted until it begins, unless it has an exam" with scenarios {
  with_server(() => {
    school = open_school()
    (pat, draft) = (school.pat, school.draft([]))
    expect pat.put("/exams/2027-03-19", "").status() == 204
    expect refusal(pat.delete("/terms/{school.term}")) == "409 exam_day"
    expect pat.delete("/exams/2027-03-19").status() == 204
    expect pat.delete("/terms/{school.term}").status() == 204
    expect pat.get(draft).status() == 404
    expect anonymous().get("/days/2027-03-08").text_at("schedule") == "no_school"

    again = pat.post("/terms", spring).text_at("id")
    wait(7 * day + 5h)
    expect refusal(pat.delete("/terms/{again}")) == "409 past_day"
  })
}

test "a pinned exam day stays put, and can't be closed until it's unpinned" with scenarios {
  with_server(() => {
    school = open_school()
    draft = school.draft([closure(march(9))])
    decision = school.decision(draft, "push")
    expect school.oli.put("/exams/2027-03-11", "").status() == 403
    expect school.pat.put("/exams/2027-03-11", "").status() == 204
    expect refusal(school.pat.post("{draft}/publish", decision)) == "409 stale"

    exam = anonymous().get("/days/2027-03-11")
    expect exam.json_at("exam") == "true"
    expect school.publish([closure(march(9))], "push").status() == 200
    expect school.letters() == "A-BACBCABC"
      and anonymous().get("/days/2027-03-11").body == exam.body

    expect refusal(school.try_draft([closure(march(11))])) == "409 exam_day"
    expect school.pat.delete("/exams/2027-03-11").status() == 204
    expect school.publish([closure(march(11))], "skip").status() == 200
  })
}

test "only an open day that hasn't begun can be pinned or unpinned" with scenarios {
  with_server(() => {
    school = open_school()
    expect school.publish([closure(march(10))], "skip").status() == 200
    expect refusal(school.pat.put("/exams/2027-03-10", "")) == "409 closed_day"
    expect school.pat.put("/exams/2027-03-13", "").status() == 404
    expect school.pat.put("/exams/2027-03-09", "").status() == 204

    wait(8 * day + 5h)
    expect refusal(school.pat.put("/exams/2027-03-08", "")) == "409 past_day"
    expect refusal(school.pat.delete("/exams/2027-03-09")) == "409 past_day"
  })
}

test "a pin that changes nothing isn't a revision, and a real one can leave a push out of order"
    with scenarios {
  with_server(() => {
    school = open_school(winter)
    expect school.pat.put("/exams/2030-01-17", "").status() == 204
    draft = school.draft([closure(january(8))])
    decision = school.decision(draft, "push")
    expect json.decode<Choice>(decision).revision == 2

    expect school.pat.put("/exams/2030-01-17", "").status() == 204
    expect school.pat.delete("/exams/2030-01-16").status() == 204
    expect school.pat.post("{draft}/publish", decision).int_at("revision") == 3
    expect school.letters() == "A-BCABCACB"

    expect school.pat.delete("/exams/2030-01-17").status() == 204
    expect school.letters_after([regular(january(8))], "push") == "ABCABCACBA"
  })
}
