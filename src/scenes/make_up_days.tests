// Adding make-up days and calling them off. What families are shown of them is in families.tests.
import json
import tasks
import server/scenarios { anonymous, kill, start, wait }
import ../main { with_server }
import ./helpers {
  ShownBlock, ShownDay, closure, dates_at, february, january, late_start, make_up, month_and_day,
  open_school, refusal, refusal_on, regular, saturday_for_the_8th, school_that_skipped_the_8th,
  shown_on, swap_on, wait_until, winter, winter_between,
}

test "one draft closes a day and makes it up on a Saturday" with scenarios {
  with_server(() => {
    school = open_school(winter)
    draft = school.draft(saturday_for_the_8th())
    expect school.oli.get(draft).json_at("changes") == json.encode(saturday_for_the_8th())
    seen = school.oli.get("{draft}/comparison")
    for i in 0..2 {
      expect seen.json_at("options.{i}.teaching.minutes")
        == `{"1":760,"2":760,"3":570,"4":570,"5":570,"6":570}`
      expect dates_at(seen, "options.{i}.owed") == ""
    }

    (recovery, letters) = each(("skip", "A-CAB[B]CABCA"), ("push", "A-BCA[B]CABCA"))
    expect school.letters_after(saturday_for_the_8th(), recovery) == letters and school.owed() == ""
    saturday = shown_on(january(12))
    expect saturday.schedule == "regular" and saturday.classes() == ["3", "4"]
    expect saturday.makes_up == january(8) and shown_on(january(8)).schedule == "closed"
    expect json.decode<ShownDay>(seen.json_at("options.0.changed_days.1")) == saturday
  })
}

test "making up a pushed day on a holiday pulls the later days back, around an exam"
    with scenarios {
  with_server(() => {
    wait_until("2030-01-06T12:00:00Z")
    school = open_school(winter.replace(`"last_day"`, `"holidays":["2030-01-14"],"last_day"`))
    expect school.pat.put("/exams/2030-01-16", "").status() == 204
    expect school.letters_after([closure(january(8))], "push") == "A-BCABACB"

    wait_until("2030-01-10T12:00:00-06:00")
    expect refusal_on(school.publish([make_up(january(14), january(8))], "skip"))
      == "409 needs_push 01-14"
    published = school.publish([make_up(january(14), january(8))], "push")
    expect dates_at(published, "changed_dates") == "01-14 01-15 01-17 01-18"
    expect school.letters() == "A-BCA[B]CABC"
  })
}

test "a skipped day's make-up day has its swap, and a push steps over it" with scenarios {
  with_server(() => {
    school = open_school(winter)
    expect school.publish([], "skip", [swap_on(january(8), ["3", "5"])]).status() == 200
    expect school.publish(saturday_for_the_8th(), "skip").status() == 200
    saturday = shown_on(january(12))
    expect saturday.rotation_day == "B" and saturday.swapped and saturday.classes() == ["3", "5"]

    expect school.letters_after([closure(january(10))], "push") == "A-C-A[B]BCABC"
    expect shown_on(january(12)) == saturday and school.owed() == "01-10"
  })
}

test "a make-up day goes by the push that its own draft gives a skipped day" with scenarios {
  (recovery, letters) = each(("push", "A-BCA[B]CABCA"), ("skip", "A-CAB[B]CABCA"))
  with_server(() => {
    expect school_that_skipped_the_8th().letters_after(saturday_for_the_8th(), recovery) == letters
  })
}

test "a make-up day can have a late start and a pin, and stays one when it's made regular"
    with scenarios {
  with_server(() => {
    school = open_school(winter)
    late = late_start(january(12), "09:00")
    published = school.publish(saturday_for_the_8th() + [late], "skip")
    expect published.int_at("teaching.minutes.3") == 510
    expect shown_on(january(12)).blocks[0]
      == ShownBlock { start: "09:00", end: "11:10", kind: "class", name: "3" }

    expect school.pat.put("/exams/2030-01-12", "").status() == 204
    expect refusal_on(school.try_draft([closure(january(12))])) == "409 exam_day 01-12"
    expect school.pat.delete("/exams/2030-01-12").status() == 204
    expect school.publish([regular(january(12))], "skip").status() == 200
    saturday = shown_on(january(12))
    expect saturday.blocks[0].start == "08:00" and saturday.makes_up == january(8)
  })
}

test "a closure removes a make-up day, and the lost day is owed again" with scenarios {
  with_server(() => {
    school = open_school(winter)
    expect school.letters_after(saturday_for_the_8th(), "push") == "A-BCA[B]CABCA"
    expect refusal_on(school.try_draft([regular(january(8))])) == "409 made_up 01-08"

    call_off = [closure(january(12))]
    seen = school.oli.get("{school.draft(call_off)}/comparison")
    expect seen.text_at("refused.0.error") == "needs_push"
    expect school.letters_after(call_off, "push") == "A-BCABCABC" and school.owed() == "01-08"
    expect shown_on(january(12)).schedule == "no_school"
    expect seen.json_at("options.0.changed_days.0") == anonymous().get("/days/2030-01-12").body
    expect anonymous().get("/publications").text_at("publications.0.dates.0") == "2030-01-12"
    expect refusal(school.try_draft([regular(january(12))])) == "409 not_a_school_day"
  })
}

test "a called-off make-up day's swap moves on if the lost day was pushed, and goes if it was skipped"
    with scenarios {
  recovery = each("skip", "push")
  with_server(() => {
    school = open_school(winter)
    swaps = [swap_on(january(12), ["1", "3"])]
    expect school.publish(saturday_for_the_8th(), recovery, swaps).status() == 200
    expect school.publish([closure(january(12))], "push").status() == 200
    swapped = school.calendar().filter(shown => shown.swapped)
    expect swapped.map(shown => "{shown.date} {shown.classes().join(" ")}").join(",")
      == if recovery == "push" { "2030-01-14 1 3" } else { "" }
  })
}

test "one draft calls off a make-up day, and then reopens the lost day" with scenarios {
  with_server(() => {
    school = open_school(winter)
    expect school.publish(saturday_for_the_8th(), each("skip", "push")).status() == 200
    changes = [closure(january(12)), regular(january(8))]
    expect refusal(school.try_draft(changes.reversed())) == "409 made_up"
    expect school.letters_after(changes, "push") == "ABCABCABCA"
  })
}

test "a make-up day needs a closed day of its own, and a free date that's still to come"
    with scenarios {
  with_server(() => {
    wait_until("2030-01-06T12:00:00Z")
    school = open_school(winter)
    recovery = each("skip", "push")
    expect school.publish([closure(january(8))], recovery).status() == 200
    for date in [january(6), january(8), january(9), february(16)] {
      expect refusal_on(school.try_draft([make_up(date, january(8))]))
        == "409 bad_make_up_date {month_and_day(date)}"
    }

    expect refusal_on(school.try_draft([make_up(january(12), january(9))]))
      == "409 nothing_to_make_up 01-12"
    twice = [make_up(january(12), january(8)), make_up(january(13), january(8))]
    expect refusal_on(school.try_draft(twice)) == "409 nothing_to_make_up 01-13"

    wait_until("2030-01-12T07:59:00-06:00")
    expect school.try_draft([make_up(january(12), january(8))]).status() == 201
    wait(1m)
    expect refusal_on(school.try_draft([make_up(january(12), january(8))])) == "409 past_day 01-12"
  })
}

test "pushed days come back after the term's end, and the term holds those dates" with scenarios {
  with_server(() => {
    school = open_school(winter)
    snow = [closure(january(8)), closure(january(9))]
    expect school.letters_after(snow, "push") == "A--BCABCAB" and school.owed() == "01-08 01-09"

    changes = [make_up(january(22), january(8)), make_up(january(21), january(9))]
    seen = school.oli.get("{school.draft(changes)}/comparison")
    expect seen.text_at("refused.0.recovery") == "skip"
      and seen.text_at("refused.0.error") == "needs_push"
    expect dates_at(school.publish(changes, "push"), "changed_dates") == "01-21 01-22"

    kill()
    start([])
    expect school.letters() == "A--BCABCAB[C][A]" and school.owed() == ""
    expect anonymous().get("/terms/{school.term}").text_at("term.last_day") == "2030-01-18"
    weekend = winter_between("01-19", "01-21")
    for term in [winter_between("01-22", "03-01"), weekend] {
      expect refusal(school.pat.post("/terms", term)) == "409 terms_overlap"
    }

    expect school.pat.post("/terms", winter_between("01-23", "03-01")).status() == 201
    expect school.letters() == "A--BCABCAB[C][A]"
  })
}

test "a make-up day is within 28 days of the term's end, and before the next term" with scenarios {
  with_server(() => {
    school = open_school(winter)
    expect school.publish([closure(january(8))], "skip").status() == 200
    draft = school.draft([make_up(february(15), january(8))])
    expect school.pat.post("/terms", winter_between("02-04", "03-01")).status() == 201
    expect refusal_on(school.pat.post("{draft}/publish", school.decision(draft, "skip")))
      == "409 bad_make_up_date 02-15"

    // Neither the next term's first day nor its weekends are free.
    for date in [february(4), february(9)] {
      expect refusal(school.try_draft([make_up(date, january(8))])) == "409 bad_make_up_date"
    }

    expect school.letters_after([make_up(february(3), january(8))], "skip") == "A-CABCABCA[B]"
  })
}

test "a make-up day is before the first of the later terms" with scenarios {
  later = [winter_between("01-21", "02-01"), winter_between("03-04", "03-15")]
  first = each(0, 1)
  with_server(() => {
    school = school_that_skipped_the_8th()
    for i in [first, 1 - first] { expect school.pat.post("/terms", later[i]).status() == 201 }
    expect refusal_on(school.try_draft([make_up(january(26), january(8))]))
      == "409 bad_make_up_date 01-26"
    expect school.letters_after([make_up(january(19), january(8))], "skip") == "A-CABCABCA[B]"
  })
}

test "when a make-up day and a term want one date at once, only one gets it" with scenarios {
  with_server(() => {
    school = open_school(winter)
    draft = school.draft([closure(january(8)), make_up(january(22), january(8))])
    decision = school.decision(draft, "skip")
    replies = simulate(only: [], () => tasks.map_index(2, i => {
      if i == 0 {
        school.pat.post("{draft}/publish", decision)
      } else {
        school.pat.post("/terms", winter_between("01-21", "03-01"))
      }
    }))

    is_made_up = replies[0].status() == 200
    expect replies.map(reply => reply.status()) == if is_made_up { [200, 409] } else { [409, 201] }
    expect (shown_on(january(22)).makes_up is not none) == is_made_up
  })
}
