import tasks
import server/scenarios
import ./classroom { class_of_six, new_class, refusal, with_server }

// ## How many opinions

test "a pass with its topic's number wants no more opinions, until a checker falls" with scenarios {
  with_server(() => {
    class = class_of_six()
    for checker in ["ann", "di"] { _ = class.check(checker, "bo") }
    topics = class.teacher.get("/topics")
    expect topics.int_at("topics.0.opinions") == 2
    expect topics.json_at("topics.0.unverified") == `["bo"]` and class.confirmed() == `["bo"]`

    expect refusal(class.claim_book("ed", "bo")) == "409 enough_opinions"
    expect refusal(class.send_verdict("ed", "bo")) == "409 enough_opinions"
    expect class.claims_left("ed") == 10 and class.available_to("ed") == ["cy", "flo"]
    expect refusal(class.claim_book("di", "bo")) == "409 already_checked"

    outcome = class.review("di", "fail")
    expect outcome.json_at("reopened") == "[]" and outcome.json_at("topic.confirmed") == "[]"
    expect class.available_to("ed") == ["cy", "flo", "bo"]
  })
}

test "second opinions are offered last, with the fewest checkers first" with scenarios {
  with_server(() => {
    class = class_of_six()
    class.set_opinions(3)
    for pupil in ["cy", "bo"] { _ = class.check("ann", pupil) }
    expect class.available_to("ed") == ["flo", "bo", "cy"]
    _ = class.check("di", "bo")
    scenarios.start([])
    expect class.teacher.get("/topics").int_at("topics.0.opinions") == 3
    expect class.confirmed() == `["bo"]` and class.available_to("ed") == ["flo", "cy", "bo"]

    _ = class.check("ed", "bo", "fail")
    expect class.confirmed() == "[]"
    angles = class.teacher.post("/topics", `{"name":"Angles"}`)
    expect angles.int_at("opinions") == 2 and angles.json_at("confirmed") == "[]"
  })
}

test "a lowered number refuses a verdict, but keeps its claim and earlier opinions" with scenarios {
  with_server(() => {
    class = class_of_six()
    _ = class.check("ann", "bo")
    _ = class.claim_book("di", "bo")
    class.set_opinions(1)
    expect refusal(class.send_verdict("di", "bo")) == "409 enough_opinions"
    for checker in ["di", "ed"] {
      expect refusal(class.claim_book(checker, "bo")) == "409 enough_opinions"
    }

    expect class.notebook("bo").claimed_by == "di"
    _ = class.check("di", "cy")

    class.set_opinions(2)
    expect class.send_verdict("di", "bo").status() == 200
    class.set_opinions(1)
    expect class.notebook("bo").passed_by == ["ann", "di"]
    expect class.confirmed() == `["bo"]`
  })
}

test "of pupils who race to give the last opinion that's wanted, one does" with scenarios {
  with_server(() => {
    checkers: [Str] = ["cy", "di", "ed"]
    class = new_class(["ann", "cy", "di", "ed"], ["bo"])
    _ = class.check("ann", "bo")
    statuses = simulate(only: [], () => tasks.map_index(3, i => {
      _ = class.claim_book(checkers[i], "bo")
      class.send_verdict(checkers[i], "bo", if i == 0 { "fail" } else { "pass" }).status()
    }))

    expect statuses.sorted() == [200, 409, 409]
    expect class.notebook("bo").passed_by.size + class.notebook("bo").disputed_by.size == 2
  })
}

// ## No stake in it

test "a pupil can't judge a pass that their own depends on" with scenarios {
  with_server(() => {
    class = class_of_six()
    _ = class.check("ann", "bo")
    _ = class.check("bo", "cy")
    expect refusal(class.claim_book("cy", "bo")) == "403 depends_on_it"
    expect class.available_to("cy") == ["flo"]

    for checker in ["cy", "di"] { _ = class.check(checker, "flo") }
    expect class.claim_book("flo", "bo").status() == 200
    _ = class.review("di", "fail")
    for verdict in ["pass", "fail"] {
      expect refusal(class.send_verdict("flo", "bo", verdict)) == "403 depends_on_it"
    }

    expect class.claims_left("flo") == 9
    expect class.give_back("flo", "bo").status() == 204
    expect class.claims_left("flo") == 10

    _ = class.claim_book("ed", "bo")
    expect refusal(class.claim_book("flo", "bo")) == "403 depends_on_it"
    _ = class.check("ed", "bo")
    expect refusal(class.claim_book("flo", "bo")) == "409 enough_opinions"
  })
}

test "a repeated claim gets the refusal that now applies, and is kept" with scenarios {
  with_server(() => {
    class = class_of_six()
    for (checker, pupil) in [("ann", "bo"), ("bo", "flo"), ("flo", "cy"), ("di", "cy")] {
      _ = class.check(checker, pupil)
    }

    expect class.claim_book("cy", "bo").status() == 200
    _ = class.review("di", "fail")
    expect refusal(class.claim_book("cy", "bo")) == "403 depends_on_it"
    class.set_opinions(1)
    expect refusal(class.claim_book("cy", "bo")) == "409 enough_opinions"
    expect class.claimed_by("cy") == ["bo"] and class.claims_left("cy") == 9
  })
}

// ## Not one's own checker

test "a pupil can't check a classmate whose name is on their own pass" with scenarios {
  with_server(() => {
    class = class_of_six()
    for pupil in ["bo", "cy"] { _ = class.check("ann", pupil) }
    expect class.claim_book("cy", "bo").status() == 200
    _ = class.check("bo", "cy")
    for verdict in ["pass", "fail"] {
      expect refusal(class.send_verdict("cy", "bo", verdict)) == "403 passed_you"
    }

    expect refusal(class.claim_book("cy", "bo")) == "403 passed_you"
    expect class.notebook("bo").claimed_by == "cy" and class.claims_left("cy") == 9

    expect class.give_back("cy", "bo").status() == 204
    expect refusal(class.claim_book("cy", "bo")) == "403 passed_you"
    expect class.claims_left("cy") == 10 and class.available_to("cy") == ["flo"]
    expect class.confirmed() == `["cy"]`

    expect class.withdraw("bo", "cy").status() == 200
    _ = class.check("cy", "bo")
    expect refusal(class.claim_book("bo", "cy")) == "403 passed_you"
  })
}

test "a pupil may check a classmate who passed them in another topic" with scenarios {
  with_server(() => {
    class = class_of_six()
    for pupil in ["bo", "cy"] { _ = class.check("ann", pupil) }
    _ = class.check("bo", "cy")
    expect refusal(class.claim_book("cy", "bo")) == "403 passed_you"

    angles = class.in_new_topic("Angles", ["ann"], ["bo", "cy"])
    for pupil in ["bo", "cy"] { _ = angles.check("ann", pupil) }
    _ = angles.check("cy", "bo")
    expect class.confirmed() == `["cy"]`
    expect class.teacher.get("/topics").json_at("topics.1.confirmed") == `["bo"]`
  })
}

test "a ring of three is allowed, but a verified pupil can't check their checker" with scenarios {
  with_server(() => {
    class = class_of_six()
    for (checker, pupil) in [("ann", "bo"), ("bo", "cy")] { _ = class.check(checker, pupil) }
    expect refusal(class.claim_book("cy", "bo")) == "403 depends_on_it"
    for (checker, pupil) in [("di", "flo"), ("cy", "flo"), ("flo", "bo")] {
      _ = class.check(checker, pupil)
    }

    expect class.withdraw("di", "flo").status() == 200
    expect refusal(class.withdraw("ann", "bo")) == "409 still_needed"

    _ = class.review("cy", "pass")
    expect refusal(class.claim_book("cy", "bo")) == "409 enough_opinions"
    class.set_opinions(3)
    expect refusal(class.claim_book("cy", "bo")) == "403 passed_you"
    expect class.claim_book("ed", "bo").status() == 200
    expect refusal(class.claim_book("cy", "bo")) == "403 passed_you"
  })
}

test "of two friends who pass each other at once, one is refused" with scenarios {
  with_server(() => {
    friends: [Str] = ["bo", "cy"]
    class = new_class(["ann"], friends)
    for name in friends { _ = class.check("ann", name) }
    for i in 0..2 { _ = class.claim_book(friends[i], friends[1 - i]) }
    replies = simulate(
      only: [],
      () => tasks.map_index(2, i => class.send_verdict(friends[i], friends[1 - i])),
    )
    expect replies.filter(reply => reply.status() != 200).map(refusal) == ["403 passed_you"]
    expect class.confirmed() == if replies[0].status() == 200 { `["cy"]` } else { `["bo"]` }
  })
}
