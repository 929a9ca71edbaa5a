import tasks
import server/scenarios
import ./classroom { class_of_six, new_class, ranking, refusal, with_server, withdraw_as }

test "a checker can take their name off once, unless it's the only one" with scenarios {
  with_server(() => {
    class = class_of_six()
    for checker in ["ann", "di"] { _ = class.check(checker, "bo") }
    reply = class.withdraw("di", "bo")
    expect reply.status() == 200 and reply.text_at("status") == "passed"
    expect reply.json_at("passed_by") == `["ann"]`
    expect class.teacher.get("/topics").json_at("topics.0.unverified") == `["bo"]`
    expect class.confirmed() == "[]"
    expect class.claims_left("di") == 9 and class.available_to("ed") == ["cy", "flo", "bo"]

    expect refusal(class.withdraw("di", "bo")) == "409 not_passed_by_you"
    expect refusal(class.withdraw("ann", "bo")) == "409 still_needed"
    expect class.notebook("bo").passed_by == ["ann"]
  })
}

test "a checker who took their name off can dispute the pass, and isn't barred" with scenarios {
  with_server(() => {
    var class = class_of_six()
    for checker in ["ann", "di"] { _ = class.check(checker, "bo") }
    _ = class.withdraw("di", "bo")
    _ = class.check("di", "bo", "fail")
    list = class.teacher.get("/disputes")
    expect ranking(list, "disputes") == ["bo 0"]
    expect list.json_at("disputes.0.notebook.passed_by") == `["ann"]`
    expect list.json_at("disputes.0.notebook.disputed_by") == `["di"]`
    expect class.claims_left("di") == 8
    expect refusal(class.withdraw("di", "bo")) == "409 not_passed_by_you"

    _ = class.review("bo", "fail")
    expect refusal(class.withdraw("ann", "bo")) == "409 needs_no_check"
    class.register("bo")
    expect refusal(class.claim_book("ann", "bo")) == "403 check_overturned"
    expect class.claim_book("di", "bo").status() == 200
  })
}

test "a checker who takes their name off after a dispute isn't barred" with scenarios {
  with_server(() => {
    var class = class_of_six()
    class.set_opinions(3)
    for checker in ["ann", "di"] { _ = class.check(checker, "bo") }
    _ = class.check("ed", "bo", "fail")
    expect class.withdraw("ann", "bo").status() == 200
    expect class.teacher.get("/disputes").int_at("total") == 1

    _ = class.review("bo", "fail")
    class.register("bo")
    expect refusal(class.claim_book("di", "bo")) == "403 check_overturned"
    for checker in ["ann", "ed"] { _ = class.check(checker, "bo") }
    expect class.confirmed() == `["bo"]`
  })
}

test "when the first checker takes their name off, chains go by the other" with scenarios {
  with_server(() => {
    class = class_of_six()
    for (checker, pupil) in [("ann", "bo"), ("bo", "cy"), ("di", "bo")] {
      _ = class.check(checker, pupil)
    }

    _ = class.withdraw("ann", "bo")
    scenarios.start([])
    expect class.notebook("bo").passed_by == ["di"]
    expect class.notebook("cy").chain == ["cy", "bo", "di"]
    expect class.review("di", "fail").json_at("reopened") == `["bo","cy"]`
  })
}

test "a name comes off at the daily limit, and gives no check back" with scenarios {
  with_server(() => {
    class = class_of_six()
    class.set_daily_limit(1)
    for checker in ["ann", "di"] { _ = class.check(checker, "bo") }
    expect class.withdraw("di", "bo").status() == 200
    for pupil in ["bo", "cy"] {
      expect refusal(class.claim_book("di", pupil)) == "409 daily_limit"
    }
  })
}

test "a name comes off on a later day, at no cost, and passing again is a new check"
    with scenarios {
  with_server(() => {
    var class = class_of_six()
    for checker in ["ann", "di"] { _ = class.check(checker, "bo") }
    class.come_back_after(48h)
    expect class.withdraw("di", "bo").status() == 200 and class.claims_left("di") == 10
    expect class.check("di", "bo").json_at("passed_by") == `["ann","di"]`
    expect class.claims_left("di") == 9
  })
}

test "taking a name off keeps the notebook's claim and its dispute" with scenarios {
  with_server(() => {
    class = class_of_six()
    class.set_opinions(3)
    for checker in ["ann", "di"] {
      for pupil in ["bo", "cy"] { _ = class.check(checker, pupil) }
    }

    _ = class.claim_book("ed", "bo")
    _ = class.check("ed", "cy", "fail")
    for pupil in ["bo", "cy"] {
      expect class.withdraw("di", pupil).json_at("passed_by") == `["ann"]`
    }

    expect class.notebook("bo").claimed_by == "ed"
    expect class.notebook("cy").disputed_by == ["ed"]
  })
}

test "no name comes off a notebook that's verified, waiting or unknown" with scenarios {
  with_server(() => {
    class = class_of_six()
    for checker in ["ann", "di"] { _ = class.check(checker, "bo") }
    _ = class.review("bo", "pass")
    for caller in [copy class.pupils["di"], copy class.teacher] {
      expect refusal(withdraw_as(caller, class.books["bo"])) == "409 needs_no_check"
      expect refusal(withdraw_as(caller, class.books["cy"])) == "409 not_passed_by_you"
      expect withdraw_as(caller, "unknown").status() == 404
    }

    expect class.notebook("bo").passed_by == ["ann", "di"]
    expect withdraw_as(scenarios.anonymous(), class.books["bo"]).status() == 401
  })
}

test "a name is still needed while the others there depend on that pass" with scenarios {
  with_server(() => {
    class = class_of_six()
    class.pass_in_a_ring()
    expect class.withdraw("ann", "bo").json_at("chain") == `["bo","flo","cy","di"]`
    expect refusal(class.withdraw("di", "cy")) == "409 still_needed"
    expect class.notebook("cy").passed_by == ["bo", "di"]

    _ = class.check("ed", "bo")
    expect class.withdraw("di", "cy").json_at("chain") == `["cy","bo","ed"]`
  })
}

test "of two checkers who take their names off at once, one is still needed" with scenarios {
  with_server(() => {
    checkers: [Str] = ["ann", "di"]
    class = new_class(checkers, ["bo"])
    for checker in checkers { _ = class.check(checker, "bo") }
    replies = simulate(only: [], () => tasks.map_index(2, i => class.withdraw(checkers[i], "bo")))
    expect replies.filter(reply => reply.status() != 200).map(refusal) == ["409 still_needed"]
    expect class.notebook("bo").passed_by
      == if replies[0].status() == 200 { ["di"] } else { ["ann"] }
  })
}

test "names that come off two notebooks at once don't leave a loop" with scenarios {
  with_server(() => {
    checks: [(Str, Str)] = [("ann", "bo"), ("di", "cy")]
    class = new_class(["ann", "di"], ["bo", "cy", "flo"])
    class.pass_in_a_ring()
    replies =
      simulate(only: [], () => tasks.map_index(2, i => class.withdraw(checks[i].0, checks[i].1)))
    expect replies.filter(reply => reply.status() != 200).map(refusal) == ["409 still_needed"]
    expect class.notebook("bo").chain
      == if replies[0].status() == 200 { ["bo", "flo", "cy", "di"] } else { ["bo", "ann"] }
  })
}

test "a chain that didn't use the name stays, even if there's a shorter one" with scenarios {
  with_server(() => {
    class = class_of_six()
    for (checker, pupil) in [("ann", "flo"), ("flo", "bo"), ("ed", "bo")] {
      _ = class.check(checker, pupil)
    }

    for checker in ["ann", "di"] { _ = class.check(checker, "cy") }
    scenarios.start([])
    expect class.withdraw("ann", "cy").json_at("chain") == `["cy","di"]`
    expect class.notebook("bo").chain == ["bo", "flo", "ann"]
  })
}
