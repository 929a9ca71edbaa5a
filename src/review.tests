import tasks
import server/scenarios
import ./classroom { add_topic, class_of_six, new_class, refusal, review_as, with_server }

test "the teacher's pass is verified, in that topic alone" with scenarios {
  with_server(() => {
    class = new_class([], ["ann"])
    ann = class.pupils["ann"]
    _ = add_topic(class.teacher, "Angles")
    expect review_as(ann, class.books["ann"], "pass").status() == 403
    expect class.review("ann", "maybe").status() == 400
    expect class.review("ann", "pass").json_at("notebook.chain") == `["ann"]`
    expect class.notebook("ann").status == "passed"

    board = ann.get("/topics")
    expect board.json_at("topics.0.verified") == `["ann"]`
    expect board.json_at("topics.0.unverified") == "[]"
      and board.json_at("topics.1.verified") == "[]"

    again = ann.post("/topics/{class.topic}/notebooks", `{"exercise":"Page 13"}`)
    expect refusal(again) == "409 already_passed"
  })
}

test "a returned notebook is replaced by new work, which a late verdict misses" with scenarios {
  with_server(() => {
    var class = new_class([], ["ann"])
    first = class.books["ann"]
    expect class.review("ann", "fail").text_at("notebook.status") == "returned"
    class.register("ann")
    expect class.books["ann"] != first
    expect review_as(class.teacher, first, "pass").status() == 404
    expect class.notebook("ann").status == "waiting"
  })
}

test "the teacher can change her mind either way" with scenarios {
  with_server(() => {
    class = new_class([], ["ann"])
    expect class.review("ann", "pass").json_at("topic.verified") == `["ann"]`
    expect class.review("ann", "fail").json_at("topic.verified") == "[]"
    expect class.review("ann", "pass").json_at("topic.verified") == `["ann"]`
  })
}

test "an overturn reopens the passes that rested on it, until each is checked again"
    with scenarios {
  with_server(() => {
    class = new_class(["ann"], ["bo", "cy", "di", "ed", "fay"])
    for (checker, pupil) in [
      ("ann", "bo"),
      ("bo", "cy"),
      ("cy", "di"),
      ("bo", "ed"),
      ("ed", "fay"),
    ] {
      _ = class.check(checker, pupil)
    }

    _ = class.review("ed", "pass")
    outcome = class.review("bo", "fail")
    expect outcome.json_at("reopened") == `["cy","di"]`
    expect outcome.json_at("topic.verified") == `["ann","ed"]`
    expect outcome.json_at("topic.unverified") == `["fay"]`
    expect class.notebook("bo").status == "returned" and class.notebook("di").status == "reopened"
    expect refusal(class.claim_book("cy", "di")) == "403 topic_not_passed"

    expect class.check("fay", "cy").json_at("chain") == `["cy","fay","ed"]`
    expect class.notebook("di").status == "reopened"
  })
}

test "a verdict that races with its checker's overturn leaves no pass behind" with scenarios {
  with_server(() => {
    class = new_class(["ann"], ["bo"])
    _ = class.claim_book("ann", "bo")
    replies = simulate(only: [], () => tasks.map_index(2, i => {
      if i == 0 { class.send_verdict("ann", "bo") } else { class.review("ann", "fail") }
    }))

    if replies[0].status() == 200 {
      expect replies[1].json_at("reopened") == `["bo"]`
        and class.notebook("bo").status == "reopened"
    } else {
      expect refusal(replies[0]) == "403 topic_not_passed"
        and class.notebook("bo").status == "waiting"
    }
  })
}

test "those whose pass was overturned can't check that pupil again" with scenarios {
  with_server(() => {
    var class = class_of_six()
    for checker in ["ann", "di"] { _ = class.check(checker, "bo") }
    _ = class.review("bo", "fail")
    class.register("bo")
    scenarios.power_loss()
    scenarios.start([])

    for checker in ["ann", "di"] {
      expect refusal(class.claim_book(checker, "bo")) == "403 check_overturned"
      expect refusal(class.send_verdict(checker, "bo")) == "403 check_overturned"
    }

    expect class.available_to("ann") == ["cy", "flo"]
    expect class.claims_left("ann") == 9

    expect class.check("ed", "bo").json_at("chain") == `["bo","ed"]`
    expect refusal(class.claim_book("ann", "bo")) == "403 check_overturned"
    _ = class.review("bo", "pass")
    expect refusal(class.claim_book("ann", "bo")) == "409 needs_no_check"
  })
}

test "a bar is for one pupil in one topic, and a classmate's failure makes none" with scenarios {
  with_server(() => {
    var class = class_of_six()
    _ = class.check("ann", "bo")
    _ = class.review("bo", "fail")
    class.register("bo")
    _ = class.check("ann", "cy")

    angles = class.in_new_topic("Angles", ["ann"], ["bo"])
    _ = angles.check("ann", "bo")

    _ = class.check("ed", "bo", "fail")
    class.register("bo")
    expect refusal(class.claim_book("ann", "bo")) == "403 check_overturned"
    expect class.claim_book("ed", "bo").status() == 200
    expect refusal(class.claim_book("ann", "bo")) == "403 check_overturned"
  })
}

test "a pass that was only reopened bars nobody" with scenarios {
  with_server(() => {
    var class = class_of_six()
    _ = class.check("ann", "bo")
    _ = class.check("bo", "cy")
    expect class.review("bo", "fail").json_at("reopened") == `["cy"]`
    class.register("bo")
    _ = class.check("di", "bo")
    expect class.check("bo", "cy").json_at("chain") == `["cy","bo","di"]`
  })
}

test "a checker who falls with the pass is barred too, whatever the teacher decides later"
    with scenarios {
  with_server(() => {
    var class = class_of_six()
    class.pass_in_a_ring()
    _ = class.review("di", "fail")  // Flo's pass now depends on Bo's.
    for verdict in ["pass", "fail", "pass", "fail"] { _ = class.review("bo", verdict) }
    class.register("bo")
    expect refusal(class.claim_book("flo", "bo")) == "403 topic_not_passed"
    _ = class.review("flo", "pass")
    class.set_daily_limit(0)
    for checker in ["ann", "flo"] {
      expect refusal(class.claim_book(checker, "bo")) == "403 check_overturned"
    }
  })
}

test "a checker who fell first is barred when the teacher fails that same notebook" with scenarios {
  with_server(() => {
    var class = class_of_six()
    for (checker, pupil) in [("ann", "bo"), ("ann", "flo"), ("bo", "cy")] {
      _ = class.check(checker, pupil)
    }

    expect class.review("ann", "fail").json_at("reopened") == `["bo","cy","flo"]`
    scenarios.start([])
    _ = class.review("bo", "fail")
    _ = class.check("di", "flo", "fail")
    class.register("flo")
    _ = class.review("flo", "fail")

    for pupil in ["ann", "bo", "flo"] { class.register(pupil) }
    for pupil in ["ann", "bo"] { _ = class.check("di", pupil) }
    expect refusal(class.claim_book("ann", "bo")) == "403 check_overturned"
    expect class.claim_book("ann", "flo").status() == 200
    _ = class.check("bo", "cy")
  })
}

test "a name that went with a lost pass is barred, and one that was taken off isn't"
    with scenarios {
  with_server(() => {
    var class = class_of_six()
    class.set_opinions(3)
    for checker in ["ann", "di", "ed"] { _ = class.check(checker, "bo") }
    _ = class.withdraw("di", "bo")
    expect class.review("ann", "fail").json_at("reopened") == "[]"
    expect class.notebook("bo").passed_by == ["ed"]
    _ = class.review("bo", "fail")

    for pupil in ["ann", "bo"] { class.register(pupil) }
    _ = class.review("ann", "pass")
    for checker in ["ann", "ed"] {
      expect refusal(class.claim_book(checker, "bo")) == "403 check_overturned"
    }

    expect class.claim_book("di", "bo").status() == 200
  })
}

test "a checker who fell is barred whoever has passed or returned the notebook since"
    with scenarios {
  with_server(() => {
    var class = class_of_six()
    _ = class.check("ann", "bo")
    for verdict in ["fail", "pass"] { _ = class.review("ann", verdict) }
    _ = match each(0..3) {
      0 => class.review("bo", "pass")
      1 => class.check(each("ann", "di"), "bo", "pass")
      else => class.check(each("ann", "di"), "bo", "fail")
    }

    _ = class.review("bo", "fail")
    class.register("bo")
    expect refusal(class.claim_book("ann", "bo")) == "403 check_overturned"
  })
}

test "a checker who fell, passed the notebook again and took their name off isn't barred"
    with scenarios {
  with_server(() => {
    var class = class_of_six()
    for checker in ["ann", "di"] { _ = class.check(checker, "bo") }
    for verdict in ["fail", "pass"] { _ = class.review("ann", verdict) }
    expect refusal(class.withdraw("ann", "bo")) == "409 not_passed_by_you"
    _ = class.check("ann", "bo")
    expect class.withdraw("ann", "bo").status() == 200

    _ = class.review("bo", "fail")
    class.register("bo")
    expect class.claim_book("ann", "bo").status() == 200
  })
}

test "a checker is barred in whichever order two overturns arrive" with scenarios {
  with_server(() => {
    names: [Str] = ["ann", "bo"]
    var class = new_class(["ann"], ["bo"])
    _ = class.check("ann", "bo")
    _ = simulate(only: [], () => tasks.map_index(2, i => class.review(names[i], "fail")))
    _ = class.review("ann", "pass")
    class.register("bo")
    expect refusal(class.claim_book("ann", "bo")) == "403 check_overturned"
  })
}

test "a second opinion that races with the overturn is barred only if it counted" with scenarios {
  with_server(() => {
    var class = new_class(["ann", "di"], ["bo"])
    _ = class.check("ann", "bo")
    _ = class.claim_book("di", "bo")
    replies = simulate(only: [], () => tasks.map_index(2, i => {
      if i == 0 { class.send_verdict("di", "bo") } else { class.review("bo", "fail") }
    }))

    class.register("bo")
    if replies[0].status() == 200 {
      expect refusal(class.claim_book("di", "bo")) == "403 check_overturned"
    } else {
      expect refusal(replies[0]) == "409 needs_no_check"
      expect class.claim_book("di", "bo").status() == 200
    }
  })
}
