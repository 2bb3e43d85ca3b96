// A family's students, and the changed days that it's shown. histories.tests draws longer stories.
import json
import server/scenarios { becomes_true, day, kill, start, stored_rows, wait }
import ../main { with_server }
import ../samples { march }
import ./helpers {
  ShownBlock, add_student, changed_dates, closure, dismissal, family_of, february, january,
  kim_without_courses, late_start, make_up, news, open_school, refusal, regular, renamed_term, sam,
  saturday_for_the_8th, shown_on, sign_up, spring, swap_on, taking, wait_until, winter,
  winter_between,
}

test "a family keeps its own students, who are deleted when it leaves" with scenarios {
  with_server(() => {
    school = open_school()
    (ann, bo) = (sign_up("ann"), sign_up("bo"))
    expect refusal(ann.post("/students", sam.replace("3", "9"))) == "400 unknown_period"
    student = add_student(ann, sam)
    expect bo.put(student, sam).status() == 404 and school.pat.delete(student).status() == 404
    expect ann.put(student, sam.replace("Chemistry", "Art")).status() == 200
    expect ann.get("/students").text_at("students.0.courses.3") == "Art"
    expect ann.delete(student).status() == 204 and ann.get("/students").int_at("students.size") == 0

    for family in [ann, bo] { expect family.post("/students", sam).status() == 201 }
    expect ann.delete("/me").status() == 204
    expect becomes_true(1m, () => stored_rows("students").size == 1)
    expect bo.get("/students").int_at("students.size") == 1
  })
}

test "a day that has begun stays fixed when a family deletes a student" with scenarios {
  with_server(() => {
    wait_until("2030-01-06T12:00:00Z")
    school = open_school(winter)
    (ann, student) = family_of(sam)

    wait_until("2030-01-08T08:30:00-06:00")
    expect refusal(school.try_draft([closure(january(8))])) == "409 past_day"
    expect ann.delete(student).status() == 204
    expect refusal(school.try_draft([closure(january(8))])) == "409 past_day"

    // Only the operator can put the school's clock back.
    start(["SCHOOL_TIME_ZONE=America/Los_Angeles"])
    expect school.try_draft([closure(january(8))]).status() == 201
  })
}

test "a family sees just the days that changed for its student" with scenarios {
  with_server(() => {
    school = open_school()
    (ann, student) = family_of(sam)
    expect changed_dates(ann.get("{student}/changes")) == ""

    // Sam only takes period 3, so the second swap is nothing to him.
    swaps = [swap_on(march(11), ["1", "3"]), swap_on(march(16), ["2", "1"])]
    expect school.publish([closure(march(9))], "skip", swaps).status() == 200
    reply = ann.get("{student}/changes")
    expect changed_dates(reply) == "09 11"
    expect reply.json_at("days.0")
      == `{"date":"2027-03-09","was":{"schedule":"regular","rotation_day":"B","first_bell":"08:00",`
        + `"last_bell":"14:30",`
        + `"blocks":[{"start":"08:00","end":"10:55","kind":"class","name":"3","course":"Chemistry"}]},`
        + `"now":{"schedule":"closed","blocks":[]}}`
    expect sign_up("bo").get("{student}/changes").status() == 404
      and school.pat.get("{student}/changes").status() == 404

    first = ann.get("{student}/changes?limit=1")
    expect changed_dates(first) == "09"
    expect changed_dates(ann.get("{student}/changes?cursor={first.text_at("next")}")) == "11"

    wait(9 * day)
    expect changed_dates(ann.get("{student}/changes")) == "11"
    expect changed_dates(ann.get("{student}/changes?from=2027-03-01")) == "09 11"
  })
}

test "a family that saw a closure is told when it's called off" with scenarios {
  with_server(() => {
    school = open_school()
    (ann, student) = family_of(sam)
    seen = school.publish([closure(march(9)), closure(march(10))], "skip").int_at("revision")
    expect changed_dates(ann.get("{student}/changes?since={seen}")) == ""

    latest = school.publish([regular(march(9))], "skip").int_at("revision")
    expect changed_dates(ann.get("{student}/changes")) == "10"
    news = ann.get("{student}/changes?since={seen}")
    expect changed_dates(news) == "09" and news.text_at("days.0.was.schedule") == "closed"
    expect news.int_at("revision") == latest
    expect refusal(ann.get("{student}/changes?since={latest + 1}")) == "400 unknown_revision"
  })
}

test "a family that saw an early dismissal is told when it's called off" with scenarios {
  with_server(() => {
    school = open_school(winter)
    (ann, student) = family_of(kim_without_courses)
    seen = school.publish([dismissal(january(8), "13:30")], "skip").int_at("revision")
    expect school.publish([regular(january(8))], "skip").int_at("teaching.gap") == 190
    expect shown_on(january(8)).blocks.last()?.end == "15:00"
    expect news(ann.get("{student}/changes?since={seen}")) == ["08 early_dismissal>regular"]
    expect news(ann.get("{student}/changes")) == []
  })
}

test "every student is shown a make-up day, and then that it's called off" with scenarios {
  recovery = each("skip", "push")
  with_server(() => {
    school = open_school(winter)
    (ann, student) = family_of(kim_without_courses)
    seen = school.publish(saturday_for_the_8th(), recovery).int_at("revision")
    expect news(ann.get("{student}/changes")) == ["08 regular>closed", "12 no_school>regular"]

    expect school.publish([closure(january(12))], recovery).status() == 200
    expect news(ann.get("{student}/changes?since={seen}")) == ["12 regular>no_school"]
    expect news(ann.get("{student}/changes")) == ["08 regular>closed"]

    expect school.publish([make_up(january(12), january(8))], recovery).status() == 200
    expect news(ann.get("{student}/changes?since={seen}")) == []
    expect news(ann.get("{student}/changes")) == ["08 regular>closed", "12 no_school>regular"]
  })
}

test "a family is told of a closure that's published between two of its pages" with scenarios {
  with_server(() => {
    school = open_school()
    (ann, student) = family_of(sam)
    expect school.publish([closure(march(9)), closure(march(12))], "skip").status() == 200
    first = ann.get("{student}/changes?limit=1")
    expect changed_dates(first) == "09"

    meanwhile = [closure(march(8)), regular(march(9)), closure(march(15))]
    expect school.publish(meanwhile, "skip").status() == 200
    last = ann.get("{student}/changes?cursor={first.text_at("next")}")
    expect changed_dates(last) == "12"
    expect changed_dates(ann.get("{student}/changes?since={last.int_at("revision")}")) == "08 09 15"

    expect refusal(ann.get("{student}/changes?cursor=nonsense")) == "400 bad_request"
    expect refusal(ann.get("{student}/changes?cursor=9{first.text_at("next")}"))
      == "400 unknown_revision"
  })
}

test "an ordinary new term isn't a change" with scenarios {
  with_server(() => {
    school = open_school()
    (ann, student) = family_of(sam)
    seen = school.publish([closure(march(9))], "skip").int_at("revision")
    april = spring.replace("03-08", "04-05").replace("03-19", "04-07")
    expect school.pat.post("/terms", april).status() == 201
    expect changed_dates(ann.get("{student}/changes?since={seen}")) == ""
  })
}

test "a family that saw a closure is told when the term is set up again without it" with scenarios {
  with_server(() => {
    school = open_school()
    (ann, student) = family_of(sam)
    seen = school.publish([closure(march(9))], "skip").int_at("revision")

    // The term now ends a day sooner.
    expect school.pat.delete("/terms/{school.term}").status() == 204
    expect school.pat.post("/terms", spring.replace("03-19", "03-18")).status() == 201
    news = ann.get("{student}/changes?since={seen}")
    expect changed_dates(news) == "09 19"
    expect news.text_at("days.0.was.schedule") == "closed"
    expect news.text_at("days.0.now.schedule") == "regular"
    expect news.json_at("days.1.now") == `{"schedule":"no_school","blocks":[]}`

    // Someone who never saw the first term has nothing to be told.
    expect changed_dates(ann.get("{student}/changes")) == ""
  })
}

test "every student is told when a term is set up again with another last bell" with scenarios {
  with_server(() => {
    school = open_school(winter)
    (ann, student) = family_of(kim_without_courses)
    seen = ann.get("{student}/changes").int_at("revision")
    expect school.pat.delete("/terms/{school.term}").status() == 204
    expect school.pat.post("/terms", winter.replace("15:00", "14:45")).status() == 201

    reply = ann.get("{student}/changes?since={seen}")
    expect changed_dates(reply) == "07 08 09 10 11 14 15 16 17 18"
    expect reply.text_at("days.0.was.last_bell") == "15:00"
    expect reply.text_at("days.0.now.last_bell") == "14:45"
  })
}

test "deleting a term deletes its make-up days, and frees their dates" with scenarios {
  with_server(() => {
    school = open_school(winter)
    (ann, student) = family_of(kim_without_courses)
    snow = [closure(january(8)), make_up(january(21), january(8))]
    seen = school.publish(snow, "skip").int_at("revision")
    expect school.pat.delete("/terms/{school.term}").status() == 204
    expect shown_on(january(21)).schedule == "no_school"
    expect news(ann.get("{student}/changes?since={seen}&from=2030-01-19"))
      == ["21 regular>no_school"]

    expect school.pat.post("/terms", winter_between("01-21", "01-22")).status() == 201
    expect news(ann.get("{student}/changes?since={seen}&from=2030-01-19"))
      == ["22 no_school>regular"]
    expect news(ann.get("{student}/changes")) == []
  })
}

test "a new term is news only on the date whose make-up day was called off" with scenarios {
  with_server(() => {
    school = open_school(winter)
    (ann, student) = family_of(kim_without_courses)
    expect school.publish([closure(january(8)), make_up(january(22), january(8))], "skip").status()
      == 200
    seen = school.publish([closure(january(22))], "skip").int_at("revision")
    expect school.pat.post("/terms", winter_between("01-21", "03-01")).status() == 201
    expect news(ann.get("{student}/changes?since={seen}")) == ["22 no_school>regular"]
    expect news(ann.get("{student}/changes")) == ["08 regular>closed"]
  })
}

test "a student with no course in a term's periods is shown all of its classes" with scenarios {
  with_server(() => {
    var school = open_school(winter)
    (ann, student) = family_of(sam)
    kim = add_student(ann, kim_without_courses)
    school.term = school.pat.post("/terms", renamed_term()).text_at("id")
    expect school.publish([closure(february(5))], "push").status() == 200

    reply = ann.get("{student}/changes")
    expect changed_dates(reply) == "05 06 07 08 11 12 13 14 15"
    expect reply.json_at("days.1.was.blocks")
      == `[{"start":"08:00","end":"11:10","kind":"class","name":"P5"},`
        + `{"start":"11:50","end":"15:00","kind":"class","name":"P6"}]`
    expect reply.json_at("days.1.now.blocks")
      == `[{"start":"08:00","end":"11:10","kind":"class","name":"P3"},`
        + `{"start":"11:50","end":"15:00","kind":"class","name":"P4"}]`
    expect changed_dates(ann.get("{kim}/changes")) == "05"

    expect ann.put(student, taking(["3", "P3"])).status() == 200
    expect changed_dates(ann.get("{student}/changes")) == "05 06 08 11 13 14"
  })
}

test "a make-up day after the term's end goes by its own term's periods" with scenarios {
  with_server(() => {
    var school = open_school(winter)
    (ann, student) = family_of(sam)
    school.term = school.pat.post("/terms", renamed_term()).text_at("id")
    snow = [closure(february(5)), make_up(february(18), february(5))]
    seen = school.publish(snow, "skip").int_at("revision")
    classes = ann.get("{student}/changes?from=2030-02-18").json_at("days.0.now.blocks")
    expect json.decode<List<ShownBlock>>(classes).filter_map(block => block.name) == ["P3", "P4"]

    // That's still so once the day and its term are gone, and another term has the date.
    expect school.publish([closure(february(18))], "skip").status() == 200
    expect school.pat.delete("/terms/{school.term}").status() == 204
    expect school.pat.post("/terms", winter_between("02-18", "03-01")).status() == 201
    expect ann.get("{student}/changes?since={seen}&from=2030-02-18").json_at("days.0.was.blocks")
      == classes
  })
}

test "a family that edits its courses is shown what had already changed for the new ones"
    with scenarios {
  with_server(() => {
    school = open_school(winter)
    (ann, student) = family_of(sam)
    expect school.publish([], "skip", [swap_on(january(7), ["2", "1"])]).status() == 200
    expect changed_dates(ann.get("{student}/changes?since=1")) == ""
    expect ann.put(student, taking(["1"])).status() == 200

    kill()
    start([])
    reply = ann.get("{student}/changes?since=2")
    expect changed_dates(reply) == "07" and reply.int_at("revision") == 2
    expect reply.json_at("days.0.was.blocks")
      == `[{"start":"08:00","end":"11:10","kind":"class","name":"1","course":"Chemistry"}]`
    expect reply.json_at("days.0.now.blocks")
      == `[{"start":"11:50","end":"15:00","kind":"class","name":"1","course":"Chemistry"}]`

    expect school.publish([closure(january(9))], "skip").int_at("revision") == 3
    expect changed_dates(ann.get("{student}/changes?since=2")) == "07 09"
    expect changed_dates(ann.get("{student}/changes?since=3")) == ""
  })
}

test "only a change of periods brings days up again, and only for that student" with scenarios {
  with_server(() => {
    school = open_school(winter)
    (ann, student) = family_of(sam)
    kim = add_student(ann, taking(["3"], "Kim"))
    expect school.publish([closure(january(8))], "skip").int_at("revision") == 2

    expect ann.put(student, taking(["3"], "Samuel", "Art")).status() == 200
    expect news(ann.get("{student}/changes?since=2")) == []
    expect ann.put(student, taking(["3", "4"], "Samuel", "Art")).status() == 200
    expect news(ann.get("{student}/changes?since=2")) == ["08 regular>closed"]
    expect news(ann.get("{kim}/changes?since=2")) == []
  })
}

test "an edit brings a day up as its term was last set up, unless it has changed since"
    with scenarios {
  with_server(() => {
    var school = open_school(winter)
    (ann, student) = family_of(sam)
    expect school.publish([closure(january(7))], "skip").status() == 200
    expect school.pat.delete("/terms/{school.term}").status() == 204
    school.term = school.pat.post("/terms", winter.replace("15:00", "14:45")).text_at("id")
    seen = school.publish(saturday_for_the_8th() + [late_start(january(9), "09:00")], "skip")
    expect school.publish([closure(january(9))], "skip").status() == 200
    expect ann.put(student, taking(["1"])).status() == 200

    reply = ann.get("{student}/changes?since={seen.int_at("revision")}")
    expect news(reply) == ["08 regular>closed", "09 late_start>closed", "12 no_school>regular"]
    for i in [0, 2] {
      expect reply.json_at("days.{i}") == ann.get("{student}/changes").json_at("days.{i}")
    }
  })
}

test "an edit that's refused changes nothing" with scenarios {
  with_server(() => {
    school = open_school(winter)
    (ann, student) = family_of(sam)
    expect school.publish([closure(january(8))], "skip").int_at("revision") == 2

    expect refusal(ann.put(student, taking(["3", "9"], "Samuel"))) == "400 unknown_period"
    kept = ann.get("/students")
    expect kept.text_at("students.0.name") == "Sam"
    expect kept.json_at("students.0.courses") == `{"3":"Chemistry"}`
    expect news(ann.get("{student}/changes?since=2")) == []
  })
}
