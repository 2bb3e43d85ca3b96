// Pushing closures, calling a push off, and pushing a day that was skipped.
import json
import server/scenarios { anonymous, kill, start, stored_rows, wait }
import ../main { with_server }
import ../samples { march }
import ./helpers {
  Change, ShownDay, changed_dates, closure, dates_at, family_of, january, make_up, open_school,
  refusal, refusal_on, regular, sam, saturday_for_the_8th, school_that_skipped_the_8th, swap_on,
  wait_until, winter,
}

test "a swap that was published moves with its rotation day in a later push" with scenarios {
  with_server(() => {
    school = open_school()
    swaps = [swap_on(march(10), ["3", "1"])]
    expect school.publish([], "skip", swaps).status() == 200
    swapped = anonymous().get("/days/2027-03-10").body

    expect school.publish([closure(march(each(9, 10)))], "push").status() == 200
    expect anonymous().get("/days/2027-03-11").body == swapped.replace("03-10", "03-11")
    calendar = anonymous().get("/terms/{school.term}")
    expect calendar.body.count(`"swapped":true`) == 1
  })
}

test "calling off a push restores the term's end behind an exam, even after a restart"
    with scenarios {
  with_server(() => {
    school = open_school(winter)
    expect school.pat.put("/exams/2030-01-17", "").status() == 204
    expect school.letters_after([closure(january(8))], "push") == "A-BCABCACB"

    kill()
    start([])
    seen = school.oli.get("{school.draft([regular(january(8))])}/comparison")
    changed = json.decode<List<ShownDay>>(seen.json_at("options.1.changed_days"))

    // The first day and the exam stay as they are.
    expect changed.filter_map(shown => shown.rotation_day).join("") == "BCABCABA"
    expect school.letters_after([regular(january(8))], "push") == "ABCABCABCA"
  })
}

test "calling off a push restores the term's end behind a skipped closure" with scenarios {
  with_server(() => {
    school = open_school(winter)
    expect school.letters_after([closure(january(17))], "skip") == "ABCABCAB-A"
    expect school.letters_after([closure(january(8))], "push") == "A-BCABCA-B"
    expect school.letters_after([regular(january(8))], "push") == "ABCABCAB-A"
  })
}

test "a swap that's pushed past the term's end comes back in its turn" with scenarios {
  with_server(() => {
    school = open_school(winter)
    expect school.publish([], "skip", [swap_on(january(18), ["3", "5"])]).status() == 200
    swapped = school.calendar()
    expect swapped[9].blocks.filter_map(block => block.name) == ["3", "Lunch", "5"]

    expect school.letters_after([closure(january(8))], "push") == "A-BCABCABC"
    expect school.letters_after([closure(january(9))], "push") == "A--BCABCAB"
    expect school.letters_after([regular(january(8))], "push") == "AB-CABCABC"
    expect not school.calendar().any(shown => shown.swapped)
    expect school.letters_after([regular(january(9))], "push") == "ABCABCABCA"
    expect school.calendar() == swapped
  })
}

test "what's pushed out counts for no minutes, and goes when its term is deleted" with scenarios {
  with_server(() => {
    school = open_school(winter)
    published = school.publish([closure(january(8))], "push")
    expect published.int_at("teaching.gap") == 0
      and published.int_at("teaching.minutes.1") == 3 * 190
    expect stored_rows("pushed_out").size == 1
    expect school.pat.delete("/terms/{school.term}").status() == 204
    expect stored_rows("pushed_out").is_empty()
  })
}

test "a push takes in a skipped day that its draft closes again" with scenarios {
  (recovery, letters) = each(("push", "A--BCABCAB"), ("skip", "A--ABCABCA"))
  with_server(() => {
    storm = [closure(january(8)), closure(january(9))]
    expect school_that_skipped_the_8th().letters_after(storm, recovery) == letters
  })
}

test "a skipped day that's pushed is a changed day, but isn't itself news" with scenarios {
  snow = closure(january(8))
  changes: List<Change> = if each(false, true) { [regular(january(8)), snow] } else { [snow] }
  with_server(() => {
    school = school_that_skipped_the_8th()
    (ann, student) = family_of(sam)
    expect refusal(school.publish(changes, "skip")) == "409 no_change"

    expect dates_at(school.publish(changes, "push"), "changed_dates")
      == "01-08 01-09 01-10 01-11 01-14 01-15 01-16 01-17 01-18"
    expect school.letters() == "A-BCABCABC" and school.owed() == "01-08"
    expect changed_dates(ann.get("{student}/changes?since=2")) == "09 11 14 16 17"

    for recovery in ["skip", "push"] {
      expect refusal(school.publish(changes, recovery)) == "409 no_change"
    }

    expect school.letters_after([regular(january(8))], "push") == "ABCABCABCA"
  })
}

test "a skipped day isn't pushed while it's made up, or once it's past" with scenarios {
  with_server(() => {
    wait_until("2030-01-08T07:00:00-06:00")
    school = open_school(winter.replace("01-07", "01-08"))
    expect school.publish(saturday_for_the_8th(), "skip").status() == 200

    wait_until("2030-01-08T23:59:00-06:00")
    draft = school.draft([closure(january(8))])
    expect refusal_on(school.pat.post("{draft}/publish", school.decision(draft, "push")))
      == "409 made_up 01-08"
    wait(1m)
    expect refusal_on(school.pat.post("{draft}/publish", school.decision(draft, "push")))
      == "409 past_day 01-08"
  })
}

test "one draft calls off a skipped day's make-up day, and then pushes that day" with scenarios {
  (snow, call_off) = (closure(january(8)), closure(january(12)))
  too_soon: List<List<Change>> = [[snow], [snow, call_off]]
  with_server(() => {
    school = school_that_skipped_the_8th()
    expect school.publish([make_up(january(12), january(8))], "skip").status() == 200
    for changes in too_soon {
      seen = school.oli.get("{school.draft(changes)}/comparison")
      expect seen.int_at("refused.size") == 1 and seen.text_at("refused.0.recovery") == "push"
      expect seen.text_at("refused.0.error") == "made_up"
      expect seen.text_at("refused.0.date") == "2030-01-08"
    }

    expect school.letters_after([call_off, snow], "push") == "A-BCABCABC"
  })
}
