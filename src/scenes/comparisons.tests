// Comparing the ways to carry out a draft, previewing one, and the swaps that are suggested.
import json
import server/scenarios { day, wait }
import ../main { with_server }
import ../samples { march }
import ./helpers {
  Swap, closure, dates_at, january, late_start, open_school, refusal, swap_on, winter,
}

test "a comparison shows what skipping and pushing would cost each period" with scenarios {
  with_server(() => {
    school = open_school()
    draft = school.draft([closure(march(9)), closure(march(12))])
    reply = school.oli.get("{draft}/comparison")
    expect reply.json_at("published") == `{"gap":175,"minutes":{"1":1225,"2":1225,"3":1050}}`

    expect reply.text_at("options.0.recovery") == "skip"
    expect reply.json_at("options.0.teaching") == `{"gap":525,"minutes":{"1":875,"2":1225,"3":700}}`
    expect reply.int_at("options.0.changed_days.size") == 2
    expect reply.json_at("options.0.suggested_swaps")
      == `[{"date":"2027-03-08","periods":["1","3"],"gap_before":525,"gap_after":175,"fairer":true}]`
    expect reply.json_at("options.0.teaching_with_suggestions")
      == `{"gap":175,"minutes":{"1":875,"2":1050,"3":875}}`

    expect reply.text_at("options.1.recovery") == "push"
    expect reply.json_at("options.1.teaching") == `{"gap":175,"minutes":{"1":1050,"2":875,"3":875}}`
    expect reply.int_at("options.1.changed_days.size") == 9
    expect reply.int_at("options.1.suggested_swaps.size") == 0
  })
}

test "a comparison says why a draft can no longer be carried out" with scenarios {
  with_server(() => {
    school = open_school()
    draft = school.draft([closure(march(8))])
    wait(7 * day + 5h)
    reply = school.oli.get("{draft}/comparison")
    expect reply.int_at("options.size") == 0 and reply.int_at("refused.size") == 2
    expect reply.text_at("refused.1.error") == "past_day"
    expect reply.text_at("refused.1.date") == "2027-03-08"
  })
}

test "a term and each option list the closed dates that are owed, earliest first" with scenarios {
  with_server(() => {
    school = open_school(winter)
    expect school.owed() == ""
    expect school.letters_after([closure(january(15))], "skip") == "ABCABC-BCA"

    draft = school.draft([closure(january(8))])
    seen = school.oli.get("{draft}/comparison")
    for i in 0..2 { expect dates_at(seen, "options.{i}.owed") == "01-08 01-15" }
    preview = school.preview(draft, "push")
    expect dates_at(preview, "options.0.owed") == "01-08 01-15" and school.owed() == "01-15"
  })
}

test "a preview judges swaps of the office's own" with scenarios {
  with_server(() => {
    school = open_school()
    draft = school.draft([closure(march(9))])
    reply = school.preview(draft, "skip", [swap_on(march(10), ["2", "1"])])
    expect reply.json_at("options.0.swaps")
      == `[{"date":"2027-03-10","periods":["2","1"],"gap_before":350,"gap_after":525,"fairer":false}]`
    expect reply.json_at("options.0.changed_days.1.swapped") == "true"
    expect refusal(school.preview(draft, "skip", [swap_on(march(9), ["2", "1"])]))
      == "409 closed_day"
  })
}

test "a preview judges each swap given those before it" with scenarios {
  with_server(() => {
    school = open_school()
    draft = school.draft([closure(march(9)), closure(march(12))])

    // Either swap alone would be fairer, but after the first, the second goes too far.
    swaps = [swap_on(march(8), ["1", "3"]), swap_on(march(11), ["1", "3"])]
    reply = school.preview(draft, "skip", swaps)
    expect reply.json_at("options.0.swaps")
      == `[{"date":"2027-03-08","periods":["1","3"],"gap_before":525,"gap_after":175,"fairer":true},`
        + `{"date":"2027-03-11","periods":["1","3"],"gap_before":175,"gap_after":175,"fairer":false}]`

    // The suggestions start from there too.
    expect reply.int_at("options.0.teaching.gap") == 175
    expect reply.int_at("options.0.suggested_swaps.size") == 0
  })
}

test "a preview has at most 100 swaps" with scenarios {
  with_server(() => {
    school = open_school(winter)
    (draft, reversal) = (school.draft([closure(january(8))]), swap_on(january(7), ["2", "1"]))
    expect school.preview(draft, "skip", List.filled(100, reversal)).int_at("options.0.swaps.size")
      == 100
    expect school.preview(draft, "skip", List.filled(101, reversal)).status() == 400
  })
}

test "publishing suggestions from the top gives the gap that was promised" with scenarios {
  with_server(() => {
    school = open_school()
    draft =
      school.draft([9, 12, 17].map(date => closure(march(date))) + [late_start(march(15), "10:00")])
    seen = school.oli.get("{draft}/comparison")
    count = seen.int_at("options.0.suggested_swaps.size")
    expect count == 2

    taken = each(1, 2)
    swaps = json.decode<List<Swap>>(seen.json_at("options.0.suggested_swaps"))
    decision = school.decision(draft, "skip", swaps[..taken])
    expect school.pat.post("{draft}/publish", decision).status() == 200
    saved = school.oli.get("{school.draft([])}/comparison")
    expect saved.int_at("published.gap")
      == seen.int_at("options.0.suggested_swaps.{taken - 1}.gap_after")
    if taken == count {
      expect saved.json_at("published") == seen.json_at("options.0.teaching_with_suggestions")
    }
  })
}

// Sixteen days, on each of which six of eight periods have 60 minutes.
const six_of_eight = `{"name":"Winter","first_day":"2030-01-07","last_day":"2030-01-28",`
  + `"periods":["1","2","3","4","5","6","7","8"],"rotation":[`
  + `{"name":"A","periods":["1","2","3","4","5","6"]},`
  + `{"name":"B","periods":["7","8","1","2","3","4"]},`
  + `{"name":"C","periods":["5","6","7","8","1","2"]},`
  + `{"name":"D","periods":["3","4","5","6","7","8"]}],`
  + `"start":"08:00","end":"15:00","passing_minutes":5,"shortest_class_minutes":30,`
  + `"lunches":[{"name":"Lunch","start":"11:15","end":"11:45"}]}`

test "when it takes two swaps to narrow the gap, they're suggested as a pair" with scenarios {
  with_server(() => {
    school = open_school(six_of_eight)
    draft = school.draft([7, 8, 11, 14].map(date => closure(january(date))))
    seen = school.oli.get("{draft}/comparison")
    expect seen.json_at("options.0.suggested_swaps") == "[]"
    expect seen.int_at("options.0.teaching.gap") == 120
    expect seen.json_at("options.0.teaching_with_suggestions") == seen.json_at("options.0.teaching")
    expect seen.int_at("options.1.teaching.gap") == 0
    expect not seen.json_at("options.1").contains("suggested_pair")

    pair = seen.json_at("options.0.suggested_pair")
    expect seen.int_at("options.0.suggested_pair.size") == 2
    expect seen.json_at("options.0.suggested_pair.0.fairer") == "false"
    expect seen.int_at("options.0.suggested_pair.1.gap_after") == 0
    expect school.preview(draft, "skip").json_at("options.0") == seen.json_at("options.0")

    // A preview judges them just as they were suggested.
    swaps = json.decode<List<Swap>>(pair)
    taken = school.preview(draft, "skip", swaps)
    expect taken.json_at("options.0.swaps") == pair and not taken.contains("suggested_pair")
    published = school.pat.post("{draft}/publish", school.decision(draft, "skip", swaps))
    for period in 1..=8 { expect published.int_at("teaching.minutes.{period}") == 540 }
  })
}

test "a gap that can't be narrowed gets no pair" with scenarios {
  with_server(() => {
    school = open_school(winter)
    seen = school.oli.get("{school.draft([])}/comparison")
    expect seen.int_at("options.0.teaching.gap") == 190 and not seen.contains("suggested_pair")
  })
}
