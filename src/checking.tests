import tasks
import server/scenarios
import ./classroom {
  claim_as, class_of_six, give_back_as, new_class, owners, ranking, refusal, set_daily_limit_as,
  with_server, withdraw_as,
}

test "a claim needs a pass in that topic, and someone else's free notebook" with scenarios {
  with_server(() => {
    class = new_class(["ann", "bo"], ["cy", "di", "ed"])
    angles = class.in_new_topic("Angles", [], ["cy"])
    _ = class.review("ed", "fail")
    expect class.available_to("ann") == ["cy", "di"]
    expect owners(class.pupils["ann"].get("/me/available?limit=1")) == ["cy"]
    expect class.available_to("cy") == []

    expect refusal(class.claim_book("ann", "ann")) == "403 own_work"
    expect refusal(class.claim_book("cy", "di")) == "403 topic_not_passed"
    expect refusal(angles.claim_book("ann", "cy")) == "403 topic_not_passed"
    expect refusal(class.claim_book("ann", "bo")) == "409 needs_no_check"
    expect refusal(class.claim_book("ann", "ed")) == "409 needs_no_check"

    expect class.claim_book("ann", "cy").text_at("claimed_by") == "ann"
    expect refusal(class.claim_book("bo", "cy")) == "409 taken"
    expect refusal(class.give_back("bo", "cy")) == "409 not_claimed"
    expect class.claimed_by("ann") == ["cy"] and class.available_to("bo") == ["di"]
  })
}

test "the teacher neither claims a notebook nor gives back a pupil's claim" with scenarios {
  with_server(() => {
    class = class_of_six()
    _ = class.claim_book("ann", "bo")
    expect refusal(claim_as(class.teacher, class.books["cy"])) == "403 topic_not_passed"
    expect refusal(give_back_as(class.teacher, class.books["bo"])) == "409 not_claimed"
    expect class.notebook("bo").claimed_by == "ann"
    for path in ["/me/available", "/me/notebooks"] { expect owners(class.teacher.get(path)) == [] }
  })
}

test "claims stop at the daily limit, and one that's given back is free again" with scenarios {
  with_server(() => {
    class = new_class(["ann"], ["bo", "cy", "di", "ed"])
    ann = class.pupils["ann"]
    for name in ["bo", "cy", "di", "di"] { expect class.claim_book("ann", name).status() == 200 }
    expect refusal(class.claim_book("ann", "ed")) == "409 daily_limit"
    expect class.give_back("ann", "bo").status() == 204
    expect class.claims_left("ann") == 1
    expect class.claim_book("ann", "ed").status() == 200

    expect set_daily_limit_as(ann, 4).status() == 403
    expect set_daily_limit_as(class.teacher, -1).status() == 400
    class.set_daily_limit(4)
    expect ann.get("/daily-limit").int_at("notebooks") == 4
    expect class.claim_book("ann", "bo").status() == 200
  })
}

test "a claim lapses at midnight in Malawi" with scenarios {
  with_server(() => {
    var class = new_class(["ann", "bo"], ["cy"])
    _ = class.claim_book("ann", "cy")
    class.come_back_after(12h + 50m)
    expect refusal(class.claim_book("bo", "cy")) == "409 taken"
    scenarios.wait(10m)
    expect class.claim_book("bo", "cy").status() == 200
  })
}

test "the teacher's verdict ends a claim on that notebook, or by that pupil" with scenarios {
  with_server(() => {
    class = new_class(["ann", "bo"], ["cy", "di"])
    for name in ["cy", "di"] { _ = class.claim_book("ann", name) }
    _ = class.review("cy", "pass")
    expect class.claimed_by("ann") == ["di"]
    _ = class.review("ann", "fail")
    expect class.claim_book("bo", "di").status() == 200
  })
}

test "of pupils who claim one notebook at once, one gets it" with scenarios {
  with_server(() => {
    checkers: [Str] = ["ann", "bo", "cy"]
    class = new_class(checkers, ["di"])
    statuses = simulate(
      only: [],
      () => tasks.map_index(3, i => class.claim_book(checkers[i], "di").status()),
    )
    expect statuses.sorted() == [200, 409, 409]
  })
}

test "passes spread in a chain, and a failed notebook is returned" with scenarios {
  with_server(() => {
    class = new_class(["ann"], ["bo", "cy", "di"])
    expect refusal(class.send_verdict("ann", "bo")) == "409 not_claimed"
    _ = class.check("ann", "bo")
    expect class.check("bo", "cy").json_at("chain") == `["cy","bo","ann"]`
    expect class.check("cy", "di", "fail").text_at("status") == "returned"
    expect class.teacher.get("/topics").json_at("topics.0.unverified") == `["bo","cy"]`
  })
}

test "a returned notebook names the classmate who failed it, until the teacher decides"
    with scenarios {
  with_server(() => {
    var class = class_of_six()
    expect class.check("ann", "bo", "fail").text_at("returned_by") == "ann"
    list = class.teacher.get("/topics/{class.topic}/notebooks")
    expect list.text_at("notebooks.1.returned_by") == "ann"
    expect class.notebook("bo").returned_by == "ann"
    expect not class.review("ann", "fail").contains("returned_by")
    scenarios.start([])
    expect class.notebook("bo").returned_by == "ann"

    class.register("bo")
    expect class.notebook("bo").returned_by is none
    expect class.check("di", "bo", "fail").text_at("returned_by") == "di"
    expect not class.review("bo", each("fail", "pass")).contains("returned_by")
    expect class.notebook("bo").returned_by is none

    _ = class.check("di", "cy")
    disputed = class.check("ed", "cy", "fail")
    expect disputed.json_at("disputed_by") == `["ed"]` and not disputed.contains("returned_by")
  })
}

test "the limit counts passes and failures in every topic, until midnight" with scenarios {
  with_server(() => {
    var class = new_class(["ann"], ["bo", "cy", "di", "ed"])
    angles = class.in_new_topic("Angles", ["ann"], ["bo"])
    for (name, verdict) in [("bo", "pass"), ("cy", "fail"), ("di", "pass")] {
      _ = class.check("ann", name, verdict)
    }

    expect refusal(angles.claim_book("ann", "bo")) == "409 daily_limit"
    class.come_back_after(13h)
    expect class.claims_left("ann") == 3
    _ = class.check("ann", "ed")
  })
}

test "neither yesterday's claim nor a lowered limit allows an extra check" with scenarios {
  with_server(() => {
    var class = new_class(["ann"], ["bo", "cy", "di"])
    _ = class.claim_book("ann", "bo")
    class.come_back_after(13h)
    expect refusal(class.send_verdict("ann", "bo")) == "409 not_claimed"

    for name in ["cy", "di"] { _ = class.claim_book("ann", name) }
    class.set_daily_limit(1)
    expect class.send_verdict("ann", "cy").status() == 200
    expect refusal(class.send_verdict("ann", "di")) == "409 daily_limit"
  })
}

test "a claim outlasts a limit of 0, and is good for a verdict once that's raised" with scenarios {
  with_server(() => {
    class = class_of_six()
    _ = class.claim_book("ann", "bo")
    class.set_daily_limit(0)
    expect class.claim_book("ann", "bo").status() == 200 and class.claims_left("ann") == 0
    expect refusal(class.claim_book("ann", "cy")) == "409 daily_limit"
    expect refusal(class.send_verdict("ann", "bo")) == "409 daily_limit"

    class.set_daily_limit(1)
    expect class.send_verdict("ann", "bo").json_at("chain") == `["bo","ann"]`
    expect class.claims_left("ann") == 0
  })
}

test "a pupil who claims on several phones at once stays within the limit" with scenarios {
  with_server(() => {
    names: [Str] = ["bo", "cy", "di", "ed"]
    class = new_class(["ann"], names)
    _ = class.check("ann", "bo")
    statuses = simulate(
      only: [],
      () => tasks.map_index(3, i => class.claim_book("ann", names[i + 1]).status()),
    )
    expect statuses.sorted() == [200, 200, 409]
  })
}

test "a verdict that's sent from two phones at once is counted once" with scenarios {
  with_server(() => {
    class = new_class(["ann"], ["bo"])
    verdicts = ["pass", "fail"]
    _ = class.claim_book("ann", "bo")
    replies = simulate(
      only: [],
      () => tasks.map_index(2, i => class.send_verdict("ann", "bo", verdicts[i])),
    )
    expect replies.map(reply => reply.status()).sorted() == [200, 409]
    expect class.notebook("bo").status
      == if replies[0].status() == 200 { "passed" } else { "returned" }
    expect class.claims_left("ann") == 2
  })
}

test "verdicts that arrive together stay within a lowered limit" with scenarios {
  with_server(() => {
    names: [Str] = ["bo", "cy"]
    class = new_class(["ann"], names)
    for name in names { _ = class.claim_book("ann", name) }
    class.set_daily_limit(1)
    replies = simulate(only: [], () => tasks.map_index(2, i => class.send_verdict("ann", names[i])))
    expect replies.filter(reply => reply.status() != 200).map(refusal) == ["409 daily_limit"]
    for i, reply in replies {
      expect class.notebook(names[i]).status
        == if reply.status() == 200 { "passed" } else { "waiting" }
    }
  })
}

test "a second opinion keeps a pass standing when its first checker falls" with scenarios {
  with_server(() => {
    class = new_class(["ann", "bo"], ["cy", "di"])
    _ = class.check("ann", "cy")
    expect refusal(class.claim_book("ann", "cy")) == "409 already_checked"
    expect class.available_to("bo") == ["di", "cy"]
    expect class.check("bo", "cy").json_at("passed_by") == `["ann","bo"]`

    expect class.review("ann", "fail").json_at("reopened") == "[]"
    expect class.notebook("cy").chain == ["cy", "bo"] and class.notebook("cy").passed_by == ["bo"]
  })
}

test "a ring of three falls together once no chain leads from it to the teacher" with scenarios {
  with_server(() => {
    class = class_of_six()
    class.pass_in_a_ring()
    outcome = class.review("ann", "fail")
    expect outcome.json_at("reopened") == "[]" and outcome.json_at("topic.confirmed") == `["cy"]`
    expect class.review("di", "fail").json_at("reopened") == `["bo","cy","flo"]`
  })
}

test "a second opinion can dispute a pass, but not take it away" with scenarios {
  with_server(() => {
    class = new_class(["ann", "bo", "cy"], ["di"])
    _ = class.check("ann", "di")
    disputed = class.check("bo", "di", "fail")
    expect disputed.text_at("status") == "passed" and disputed.json_at("disputed_by") == `["bo"]`
    expect refusal(class.claim_book("bo", "di")) == "409 already_checked"
    expect refusal(class.claim_book("cy", "di")) == "409 enough_opinions"

    _ = class.review("bo", "fail")
    _ = class.check("cy", "di", "fail")
    expect class.notebook("di").disputed_by == ["cy"]
    expect class.review("di", "pass").json_at("notebook.disputed_by") == "[]"
  })
}

test "a dispute outlasts a reopening, and counts once the notebook passes again" with scenarios {
  with_server(() => {
    class = class_of_six()
    _ = class.check("ann", "cy")
    _ = class.check("di", "cy", "fail")
    _ = class.review("ann", "fail")
    expect class.notebook("cy").status == "reopened" and class.notebook("cy").disputed_by == ["di"]
    expect refusal(class.claim_book("di", "cy")) == "409 already_checked"

    for pupil in ["bo", "cy"] { _ = class.check("ed", pupil) }
    queue = class.teacher.get("/review")
    expect ranking(queue) == ["cy 0", "bo 0"]
    expect queue.json_at("unverified.0.notebook.disputed_by") == `["di"]`
  })
}

test "a reopened notebook's dispute ends when it's returned, or its maker falls" with scenarios {
  with_server(() => {
    class = class_of_six()
    for pupil in ["bo", "cy"] {
      _ = class.check("ann", pupil)
      _ = class.check("di", pupil, "fail")
    }

    _ = class.review("ann", "fail")
    _ = class.check("ed", "bo", "fail")
    expect class.notebook("bo").status == "returned" and class.notebook("bo").disputed_by == []
    expect class.notebook("cy").status == "reopened" and class.notebook("cy").disputed_by == ["di"]
    _ = class.review("di", "fail")
    expect class.notebook("cy").status == "reopened" and class.notebook("cy").disputed_by == []
  })
}

test "the teacher's verdict ends a reopened notebook's dispute" with scenarios {
  with_server(() => {
    class = class_of_six()
    _ = class.check("ann", "cy")
    _ = class.check("di", "cy", "fail")
    _ = class.review("ann", "fail")
    expect class.review("cy", each("pass", "fail")).json_at("notebook.disputed_by") == "[]"
  })
}

// ## How many opinions

test "a pass with its topic's number wants no more opinions, until a checker falls" with scenarios {
  with_server(() => {
    class = class_of_six()
    for checker in ["ann", "di"] { _ = class.check(checker, "bo") }
    topics = class.teacher.get("/topics")
    expect topics.int_at("topics.0.opinions") == 2
    expect topics.json_at("topics.0.unverified") == `["bo"]` and class.confirmed() == `["bo"]`

    expect refusal(class.claim_book("ed", "bo")) == "409 enough_opinions"
    expect refusal(class.send_verdict("ed", "bo")) == "409 enough_opinions"
    expect class.claims_left("ed") == 10 and class.available_to("ed") == ["cy", "flo"]
    expect refusal(class.claim_book("di", "bo")) == "409 already_checked"

    outcome = class.review("di", "fail")
    expect outcome.json_at("reopened") == "[]" and outcome.json_at("topic.confirmed") == "[]"
    expect class.available_to("ed") == ["cy", "flo", "bo"]
  })
}

test "second opinions are offered last, with the fewest checkers first" with scenarios {
  with_server(() => {
    class = class_of_six()
    class.set_opinions(3)
    for pupil in ["cy", "bo"] { _ = class.check("ann", pupil) }
    expect class.available_to("ed") == ["flo", "bo", "cy"]
    _ = class.check("di", "bo")
    scenarios.start([])
    expect class.teacher.get("/topics").int_at("topics.0.opinions") == 3
    expect class.confirmed() == `["bo"]` and class.available_to("ed") == ["flo", "cy", "bo"]

    _ = class.check("ed", "bo", "fail")
    expect class.confirmed() == "[]"
    angles = class.teacher.post("/topics", `{"name":"Angles"}`)
    expect angles.int_at("opinions") == 2 and angles.json_at("confirmed") == "[]"
  })
}

test "a lowered number refuses a verdict, but keeps its claim and earlier opinions" with scenarios {
  with_server(() => {
    class = class_of_six()
    _ = class.check("ann", "bo")
    _ = class.claim_book("di", "bo")
    class.set_opinions(1)
    expect refusal(class.send_verdict("di", "bo")) == "409 enough_opinions"
    for checker in ["di", "ed"] {
      expect refusal(class.claim_book(checker, "bo")) == "409 enough_opinions"
    }

    expect class.notebook("bo").claimed_by == "di"
    _ = class.check("di", "cy")

    class.set_opinions(2)
    expect class.send_verdict("di", "bo").status() == 200
    class.set_opinions(1)
    expect class.notebook("bo").passed_by == ["ann", "di"]
    expect class.confirmed() == `["bo"]`
  })
}

test "of pupils who race to give the last opinion that's wanted, one does" with scenarios {
  with_server(() => {
    checkers: [Str] = ["cy", "di", "ed"]
    class = new_class(["ann", "cy", "di", "ed"], ["bo"])
    _ = class.check("ann", "bo")
    statuses = simulate(only: [], () => tasks.map_index(3, i => {
      _ = class.claim_book(checkers[i], "bo")
      class.send_verdict(checkers[i], "bo", if i == 0 { "fail" } else { "pass" }).status()
    }))

    expect statuses.sorted() == [200, 409, 409]
    expect class.notebook("bo").passed_by.size + class.notebook("bo").disputed_by.size == 2
  })
}

// ## No stake in it

test "a pupil can't judge a pass that their own depends on" with scenarios {
  with_server(() => {
    class = class_of_six()
    _ = class.check("ann", "bo")
    _ = class.check("bo", "cy")
    expect refusal(class.claim_book("cy", "bo")) == "403 depends_on_it"
    expect class.available_to("cy") == ["flo"]

    for checker in ["cy", "di"] { _ = class.check(checker, "flo") }
    expect class.claim_book("flo", "bo").status() == 200
    _ = class.review("di", "fail")
    for verdict in ["pass", "fail"] {
      expect refusal(class.send_verdict("flo", "bo", verdict)) == "403 depends_on_it"
    }

    expect class.claims_left("flo") == 9
    expect class.give_back("flo", "bo").status() == 204
    expect class.claims_left("flo") == 10

    _ = class.claim_book("ed", "bo")
    expect refusal(class.claim_book("flo", "bo")) == "403 depends_on_it"
    _ = class.check("ed", "bo")
    expect refusal(class.claim_book("flo", "bo")) == "409 enough_opinions"
  })
}

test "a repeated claim gets the refusal that now applies, and is kept" with scenarios {
  with_server(() => {
    class = class_of_six()
    for (checker, pupil) in [("ann", "bo"), ("bo", "flo"), ("flo", "cy"), ("di", "cy")] {
      _ = class.check(checker, pupil)
    }

    expect class.claim_book("cy", "bo").status() == 200
    _ = class.review("di", "fail")
    expect refusal(class.claim_book("cy", "bo")) == "403 depends_on_it"
    class.set_opinions(1)
    expect refusal(class.claim_book("cy", "bo")) == "409 enough_opinions"
    expect class.claimed_by("cy") == ["bo"] and class.claims_left("cy") == 9
  })
}

// ## Not one's own checker

test "a pupil can't check a classmate whose name is on their own pass" with scenarios {
  with_server(() => {
    class = class_of_six()
    for pupil in ["bo", "cy"] { _ = class.check("ann", pupil) }
    expect class.claim_book("cy", "bo").status() == 200
    _ = class.check("bo", "cy")
    for verdict in ["pass", "fail"] {
      expect refusal(class.send_verdict("cy", "bo", verdict)) == "403 passed_you"
    }

    expect refusal(class.claim_book("cy", "bo")) == "403 passed_you"
    expect class.notebook("bo").claimed_by == "cy" and class.claims_left("cy") == 9

    expect class.give_back("cy", "bo").status() == 204
    expect refusal(class.claim_book("cy", "bo")) == "403 passed_you"
    expect class.claims_left("cy") == 10 and class.available_to("cy") == ["flo"]
    expect class.confirmed() == `["cy"]`

    expect class.withdraw("bo", "cy").status() == 200
    _ = class.check("cy", "bo")
    expect refusal(class.claim_book("bo", "cy")) == "403 passed_you"
  })
}

test "a pupil may check a classmate who passed them in another topic" with scenarios {
  with_server(() => {
    class = class_of_six()
    for pupil in ["bo", "cy"] { _ = class.check("ann", pupil) }
    _ = class.check("bo", "cy")
    expect refusal(class.claim_book("cy", "bo")) == "403 passed_you"

    angles = class.in_new_topic("Angles", ["ann"], ["bo", "cy"])
    for pupil in ["bo", "cy"] { _ = angles.check("ann", pupil) }
    _ = angles.check("cy", "bo")
    expect class.confirmed() == `["cy"]`
    expect class.teacher.get("/topics").json_at("topics.1.confirmed") == `["bo"]`
  })
}

test "a ring of three is allowed, but a verified pupil can't check their checker" with scenarios {
  with_server(() => {
    class = class_of_six()
    for (checker, pupil) in [("ann", "bo"), ("bo", "cy")] { _ = class.check(checker, pupil) }
    expect refusal(class.claim_book("cy", "bo")) == "403 depends_on_it"
    for (checker, pupil) in [("di", "flo"), ("cy", "flo"), ("flo", "bo")] {
      _ = class.check(checker, pupil)
    }

    expect class.withdraw("di", "flo").status() == 200
    expect refusal(class.withdraw("ann", "bo")) == "409 still_needed"

    _ = class.review("cy", "pass")
    expect refusal(class.claim_book("cy", "bo")) == "409 enough_opinions"
    class.set_opinions(3)
    expect refusal(class.claim_book("cy", "bo")) == "403 passed_you"
    expect class.claim_book("ed", "bo").status() == 200
    expect refusal(class.claim_book("cy", "bo")) == "403 passed_you"
  })
}

test "of two friends who pass each other at once, one is refused" with scenarios {
  with_server(() => {
    friends: [Str] = ["bo", "cy"]
    class = new_class(["ann"], friends)
    for name in friends { _ = class.check("ann", name) }
    for i in 0..2 { _ = class.claim_book(friends[i], friends[1 - i]) }
    replies = simulate(
      only: [],
      () => tasks.map_index(2, i => class.send_verdict(friends[i], friends[1 - i])),
    )
    expect replies.filter(reply => reply.status() != 200).map(refusal) == ["403 passed_you"]
    expect class.confirmed() == if replies[0].status() == 200 { `["cy"]` } else { `["bo"]` }
  })
}

// ## Taking a name off

test "a checker can take their name off once, unless it's the only one" with scenarios {
  with_server(() => {
    class = class_of_six()
    for checker in ["ann", "di"] { _ = class.check(checker, "bo") }
    reply = class.withdraw("di", "bo")
    expect reply.status() == 200 and reply.text_at("status") == "passed"
    expect reply.json_at("passed_by") == `["ann"]`
    expect class.teacher.get("/topics").json_at("topics.0.unverified") == `["bo"]`
    expect class.confirmed() == "[]"
    expect class.claims_left("di") == 9 and class.available_to("ed") == ["cy", "flo", "bo"]

    expect refusal(class.withdraw("di", "bo")) == "409 not_passed_by_you"
    expect refusal(class.withdraw("ann", "bo")) == "409 still_needed"
    expect class.notebook("bo").passed_by == ["ann"]
  })
}

test "a checker who took their name off can dispute the pass, and isn't barred" with scenarios {
  with_server(() => {
    var class = class_of_six()
    for checker in ["ann", "di"] { _ = class.check(checker, "bo") }
    _ = class.withdraw("di", "bo")
    _ = class.check("di", "bo", "fail")
    list = class.teacher.get("/disputes")
    expect ranking(list, "disputes") == ["bo 0"]
    expect list.json_at("disputes.0.notebook.passed_by") == `["ann"]`
    expect list.json_at("disputes.0.notebook.disputed_by") == `["di"]`
    expect class.claims_left("di") == 8
    expect refusal(class.withdraw("di", "bo")) == "409 not_passed_by_you"

    _ = class.review("bo", "fail")
    expect refusal(class.withdraw("ann", "bo")) == "409 needs_no_check"
    class.register("bo")
    expect refusal(class.claim_book("ann", "bo")) == "403 check_overturned"
    expect class.claim_book("di", "bo").status() == 200
  })
}

test "a checker who takes their name off after a dispute isn't barred" with scenarios {
  with_server(() => {
    var class = class_of_six()
    class.set_opinions(3)
    for checker in ["ann", "di"] { _ = class.check(checker, "bo") }
    _ = class.check("ed", "bo", "fail")
    expect class.withdraw("ann", "bo").status() == 200
    expect class.teacher.get("/disputes").int_at("total") == 1

    _ = class.review("bo", "fail")
    class.register("bo")
    expect refusal(class.claim_book("di", "bo")) == "403 check_overturned"
    for checker in ["ann", "ed"] { _ = class.check(checker, "bo") }
    expect class.confirmed() == `["bo"]`
  })
}

test "when the first checker takes their name off, chains go by the other" with scenarios {
  with_server(() => {
    class = class_of_six()
    for (checker, pupil) in [("ann", "bo"), ("bo", "cy"), ("di", "bo")] {
      _ = class.check(checker, pupil)
    }

    _ = class.withdraw("ann", "bo")
    scenarios.start([])
    expect class.notebook("bo").passed_by == ["di"]
    expect class.notebook("cy").chain == ["cy", "bo", "di"]
    expect class.review("di", "fail").json_at("reopened") == `["bo","cy"]`
  })
}

test "a name comes off at the daily limit, and gives no check back" with scenarios {
  with_server(() => {
    class = class_of_six()
    class.set_daily_limit(1)
    for checker in ["ann", "di"] { _ = class.check(checker, "bo") }
    expect class.withdraw("di", "bo").status() == 200
    for pupil in ["bo", "cy"] {
      expect refusal(class.claim_book("di", pupil)) == "409 daily_limit"
    }
  })
}

test "a name comes off on a later day, at no cost, and passing again is a new check"
    with scenarios {
  with_server(() => {
    var class = class_of_six()
    for checker in ["ann", "di"] { _ = class.check(checker, "bo") }
    class.come_back_after(48h)
    expect class.withdraw("di", "bo").status() == 200 and class.claims_left("di") == 10
    expect class.check("di", "bo").json_at("passed_by") == `["ann","di"]`
    expect class.claims_left("di") == 9
  })
}

test "taking a name off keeps the notebook's claim and its dispute" with scenarios {
  with_server(() => {
    class = class_of_six()
    class.set_opinions(3)
    for checker in ["ann", "di"] {
      for pupil in ["bo", "cy"] { _ = class.check(checker, pupil) }
    }

    _ = class.claim_book("ed", "bo")
    _ = class.check("ed", "cy", "fail")
    for pupil in ["bo", "cy"] {
      expect class.withdraw("di", pupil).json_at("passed_by") == `["ann"]`
    }

    expect class.notebook("bo").claimed_by == "ed"
    expect class.notebook("cy").disputed_by == ["ed"]
  })
}

test "no name comes off a notebook that's verified, waiting or unknown" with scenarios {
  with_server(() => {
    class = class_of_six()
    for checker in ["ann", "di"] { _ = class.check(checker, "bo") }
    _ = class.review("bo", "pass")
    for caller in [copy class.pupils["di"], copy class.teacher] {
      expect refusal(withdraw_as(caller, class.books["bo"])) == "409 needs_no_check"
      expect refusal(withdraw_as(caller, class.books["cy"])) == "409 not_passed_by_you"
      expect withdraw_as(caller, "unknown").status() == 404
    }

    expect class.notebook("bo").passed_by == ["ann", "di"]
    expect withdraw_as(scenarios.anonymous(), class.books["bo"]).status() == 401
  })
}

test "a name is still needed while the others there depend on that pass" with scenarios {
  with_server(() => {
    class = class_of_six()
    class.pass_in_a_ring()
    expect class.withdraw("ann", "bo").json_at("chain") == `["bo","flo","cy","di"]`
    expect refusal(class.withdraw("di", "cy")) == "409 still_needed"
    expect class.notebook("cy").passed_by == ["bo", "di"]

    _ = class.check("ed", "bo")
    expect class.withdraw("di", "cy").json_at("chain") == `["cy","bo","ed"]`
  })
}

test "of two checkers who take their names off at once, one is still needed" with scenarios {
  with_server(() => {
    checkers: [Str] = ["ann", "di"]
    class = new_class(checkers, ["bo"])
    for checker in checkers { _ = class.check(checker, "bo") }
    replies = simulate(only: [], () => tasks.map_index(2, i => class.withdraw(checkers[i], "bo")))
    expect replies.filter(reply => reply.status() != 200).map(refusal) == ["409 still_needed"]
    expect class.notebook("bo").passed_by
      == if replies[0].status() == 200 { ["di"] } else { ["ann"] }
  })
}

test "names that come off two notebooks at once don't leave a loop" with scenarios {
  with_server(() => {
    checks: [(Str, Str)] = [("ann", "bo"), ("di", "cy")]
    class = new_class(["ann", "di"], ["bo", "cy", "flo"])
    class.pass_in_a_ring()
    replies =
      simulate(only: [], () => tasks.map_index(2, i => class.withdraw(checks[i].0, checks[i].1)))
    expect replies.filter(reply => reply.status() != 200).map(refusal) == ["409 still_needed"]
    expect class.notebook("bo").chain
      == if replies[0].status() == 200 { ["bo", "flo", "cy", "di"] } else { ["bo", "ann"] }
  })
}

test "a chain that didn't use the name stays, even if there's a shorter one" with scenarios {
  with_server(() => {
    class = class_of_six()
    for (checker, pupil) in [("ann", "flo"), ("flo", "bo"), ("ed", "bo")] {
      _ = class.check(checker, pupil)
    }

    for checker in ["ann", "di"] { _ = class.check(checker, "cy") }
    scenarios.start([])
    expect class.withdraw("ann", "cy").json_at("chain") == `["cy","di"]`
    expect class.notebook("bo").chain == ["bo", "flo", "ann"]
  })
}
