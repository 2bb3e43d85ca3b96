// Early dismissals, alone and with a day's other changes.
import json
import server/scenarios { kill, start, wait }
import ../main { with_server }
import ./helpers {
  Change, ShownBlock, ShownDay, add_student, closure, dates_at, dismissal, family_of, january,
  kim_without_courses, late_start, news, open_school, rally, refusal, refusal_on, regular, sam,
  saturday_for_the_8th, shown_on, wait_until, winter,
}

test "an early dismissal shortens its day alone, and every student is shown it" with scenarios {
  recovery = each("skip", "push")
  with_server(() => {
    school = open_school(winter)
    (ann, student) = family_of(sam)
    kim = add_student(ann, kim_without_courses)
    seen = school.oli.get("{school.draft([dismissal(january(8), "13:30")])}/comparison")
    published = school.publish([dismissal(january(8), "13:30")], recovery)
    expect dates_at(published, "changed_dates") == "01-08"

    kill()
    start([])
    stormy = shown_on(january(8))
    expect stormy.schedule == "early_dismissal" and school.owed() == ""
    expect stormy.times() == "3 08:00-11:10, Lunch 11:15-11:45, 4 11:50-13:30"
    expect stormy.blocks.last()?.name == "4"
    for option in ["options.0", "options.1"] {
      expect json.decode<List<ShownDay>>(seen.json_at("{option}.changed_days")) == [stormy]
      expect seen.int_at("{option}.teaching.minutes.4") == 480
      expect seen.int_at("{option}.teaching.gap") == 280 and dates_at(seen, "{option}.owed") == ""
    }

    for child in [student, kim] {
      reply = ann.get("{child}/changes")
      expect news(reply) == ["08 regular>early_dismissal"]
      expect reply.text_at("days.0.was.last_bell") == "15:00"
      expect reply.text_at("days.0.now.last_bell") == "13:30"
    }
  })
}

test "a second early dismissal replaces the first" with scenarios {
  with_server(() => {
    changes = [dismissal(january(8), "13:30"), dismissal(january(8), "14:00")]
    expect open_school(winter).publish(changes, "skip").int_at("teaching.gap") == 250
    expect shown_on(january(8)).times() == "3 08:00-11:10, Lunch 11:15-11:45, 4 11:50-14:00"
  })
}

test "a day's schedule joins its late start, early dismissal and assembly" with scenarios {
  (late, early) = (late_start(january(8), "09:00"), dismissal(january(8), "14:00"))
  assembly = rally(january(8), "13:30", "14:00")
  with_server(() => {
    school = open_school(winter)
    expect school.publish([late, early, assembly], "skip").status() == 200
    expect shown_on(january(8)).schedule == "late_start_and_early_dismissal_and_assembly"
    expect shown_on(january(8)).times()
      == "3 09:00-11:10, Lunch 11:15-11:45, 4 11:50-13:25, Rally 13:30-14:00"

    (first, second, schedule) = each(
      (early, late, "late_start_and_early_dismissal"),
      (assembly, early, "early_dismissal_and_assembly"),
      (assembly, late, "late_start_and_assembly"),
    )

    expect school.publish([regular(january(8)), first, second], "skip").status() == 200
    expect shown_on(january(8)).schedule == schedule
  })
}

test "an early dismissal stays on its date when the rotation is pushed" with scenarios {
  with_server(() => {
    school = open_school(winter)
    expect school.publish([dismissal(january(8), "13:30")], "skip").status() == 200
    expect school.publish([closure(january(7))], "push").json_at("teaching.minutes")
      == `{"1":570,"2":480,"3":570,"4":570,"5":570,"6":570}`
    expect shown_on(january(8)).times() == "1 08:00-11:10, Lunch 11:15-11:45, 2 11:50-13:30"
    expect school.letters() == "-ABCABCABC" and shown_on(january(9)).schedule == "regular"
  })
}

test "an early dismissal has to be early, on an open day, and leave room for everything"
    with scenarios {
  (early, late) = (dismissal(january(8), "13:30"), late_start(january(8), "10:45"))
  assembly = rally(january(8), "13:00", "14:00")
  cases: List<(List<Change>, Text)> = [
    ([dismissal(january(8), "15:00")], "not_early"),
    ([closure(january(8)), early], "closed_day"),
    ([early, assembly], "outside_the_day"),
    ([assembly, early], "outside_the_day"),
    ([late, dismissal(january(8), "12:54")], "day_too_short"),
  ]

  with_server(() => {
    school = open_school(winter)
    for (changes, reason) in cases {
      expect refusal_on(school.try_draft(changes)) == "409 {reason} 01-08"
    }

    expect school.publish([late, dismissal(january(8), "12:55")], "skip").status() == 200
    expect shown_on(january(8)).times() == "Lunch 11:15-11:45, 3 11:50-12:20, 4 12:25-12:55"
  })
}

test "an early dismissal can't drop a lunch or cut it short" with scenarios {
  with_server(() => {
    school = open_school(winter)
    for end in ["09:05", "11:15", "11:44"] {
      expect refusal_on(school.try_draft([dismissal(january(8), end)]))
        == "409 outside_the_day 01-08"
    }

    // These would be refused even if it could.
    for end in ["00:00", "08:00", "09:04"] {
      expect refusal_on(school.try_draft([dismissal(january(8), end)])) == "409 day_too_short 01-08"
    }

    no_morning = [late_start(january(8), "10:30"), dismissal(january(8), "11:44")]
    expect refusal_on(school.try_draft(no_morning)) == "409 day_too_short 01-08"

    expect school.publish([dismissal(january(8), "11:45")], "skip").status() == 200
    expect shown_on(january(8)).times() == "3 08:00-09:33, 4 09:38-11:10, Lunch 11:15-11:45"
  })
}

test "a dismissal that leaves no room for a class after lunch ends the day with a break"
    with scenarios {
  with_server(() => {
    expect open_school(winter).publish([dismissal(january(8), "13:00")], "skip").status() == 200
    shortened = shown_on(january(8))
    expect shortened.times() == "3 08:00-09:33, 4 09:38-11:10, Lunch 11:15-11:45"
    expect shortened.blocks.last()
      == ShownBlock { start: "11:45", end: "13:00", kind: "break", name: none }
  })
}

test "a dismissal can't drop a second lunch, but classes that don't fit are the first reason"
    with scenarios {
  with_server(() => {
    snack = `{"name":"Snack","start":"13:30","end":"13:45"}`
    school = open_school(winter.replace(`"11:45"}`, `"11:45"},` + snack))
    usual = shown_on(january(8))
    expect usual.times() == "3 08:00-11:10, Lunch 11:15-11:45, 4 11:50-13:25, Snack 13:30-13:45"
    expect usual.blocks.last()
      == ShownBlock { start: "13:45", end: "15:00", kind: "break", name: none }

    expect refusal(school.try_draft([dismissal(january(8), "13:00")])) == "409 outside_the_day"
    squeezed = [late_start(january(8), "11:00"), dismissal(january(8), "12:30")]
    expect refusal(school.try_draft(squeezed)) == "409 day_too_short"
  })
}

test "a day that's closed and reopened doesn't get its assembly or its dismissal back"
    with scenarios {
  with_server(() => {
    school = open_school(winter)
    plans = [rally(january(8), "08:00", "09:00"), dismissal(january(8), "13:30")]
    expect school.publish(plans, "skip").status() == 200
    expect school.publish([closure(january(8))], "skip").status() == 200
    expect school.publish([regular(january(8))], "skip").status() == 200

    reopened = shown_on(january(8))
    expect reopened.schedule == "regular"
    expect reopened.times() == "3 08:00-11:10, Lunch 11:15-11:45, 4 11:50-15:00"
  })
}

test "an exam day, or one that has begun, can't be dismissed early" with scenarios {
  with_server(() => {
    wait_until("2030-01-08T07:59:00-06:00")
    school = open_school(winter.replace("01-07", "01-08"))
    expect school.pat.put("/exams/2030-01-09", "").status() == 204
    expect refusal_on(school.try_draft([dismissal(january(9), "13:30")])) == "409 exam_day 01-09"
    expect school.try_draft([dismissal(january(8), "13:30")]).status() == 201
    wait(1m)
    expect refusal_on(school.try_draft([dismissal(january(8), "13:30")])) == "409 past_day 01-08"
  })
}

test "a make-up day can be dismissed early" with scenarios {
  with_server(() => {
    school = open_school(winter)
    published = school.publish(saturday_for_the_8th() + [dismissal(january(12), "13:30")], "skip")
    expect published.int_at("teaching.minutes.4") == 480 and school.owed() == ""
    saturday = shown_on(january(12))
    expect saturday.schedule == "early_dismissal" and saturday.rotation_day == "B"
    expect saturday.makes_up == january(8)
  })
}
