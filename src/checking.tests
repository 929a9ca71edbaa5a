import tasks
import server/scenarios
import ./classroom { class_of_six, new_class, ranking, refusal, with_server }

test "passes spread in a chain, and a failed notebook is returned" with scenarios {
  with_server(() => {
    class = new_class(["ann"], ["bo", "cy", "di"])
    expect refusal(class.send_verdict("ann", "bo")) == "409 not_claimed"
    _ = class.check("ann", "bo")
    expect class.check("bo", "cy").json_at("chain") == `["cy","bo","ann"]`
    expect class.check("cy", "di", "fail").text_at("status") == "returned"
    expect class.teacher.get("/topics").json_at("topics.0.unverified") == `["bo","cy"]`
  })
}

test "a returned notebook names the classmate who failed it, until the teacher decides"
    with scenarios {
  with_server(() => {
    var class = class_of_six()
    expect class.check("ann", "bo", "fail").text_at("returned_by") == "ann"
    list = class.teacher.get("/topics/{class.topic}/notebooks")
    expect list.text_at("notebooks.1.returned_by") == "ann"
    expect class.notebook("bo").returned_by == "ann"
    expect not class.review("ann", "fail").contains("returned_by")
    scenarios.start([])
    expect class.notebook("bo").returned_by == "ann"

    class.register("bo")
    expect class.notebook("bo").returned_by is none
    expect class.check("di", "bo", "fail").text_at("returned_by") == "di"
    expect not class.review("bo", each("fail", "pass")).contains("returned_by")
    expect class.notebook("bo").returned_by is none

    _ = class.check("di", "cy")
    disputed = class.check("ed", "cy", "fail")
    expect disputed.json_at("disputed_by") == `["ed"]` and not disputed.contains("returned_by")
  })
}

test "a verdict that's sent from two phones at once is counted once" with scenarios {
  with_server(() => {
    class = new_class(["ann"], ["bo"])
    verdicts = ["pass", "fail"]
    _ = class.claim_book("ann", "bo")
    replies = simulate(
      only: [],
      () => tasks.map_index(2, i => class.send_verdict("ann", "bo", verdicts[i])),
    )
    expect replies.map(reply => reply.status()).sorted() == [200, 409]
    expect class.notebook("bo").status
      == if replies[0].status() == 200 { "passed" } else { "returned" }
    expect class.claims_left("ann") == 2
  })
}

test "a second opinion keeps a pass standing when its first checker falls" with scenarios {
  with_server(() => {
    class = new_class(["ann", "bo"], ["cy", "di"])
    _ = class.check("ann", "cy")
    expect refusal(class.claim_book("ann", "cy")) == "409 already_checked"
    expect class.available_to("bo") == ["di", "cy"]
    expect class.check("bo", "cy").json_at("passed_by") == `["ann","bo"]`

    expect class.review("ann", "fail").json_at("reopened") == "[]"
    expect class.notebook("cy").chain == ["cy", "bo"] and class.notebook("cy").passed_by == ["bo"]
  })
}

test "a ring of three falls together once no chain leads from it to the teacher" with scenarios {
  with_server(() => {
    class = class_of_six()
    class.pass_in_a_ring()
    outcome = class.review("ann", "fail")
    expect outcome.json_at("reopened") == "[]" and outcome.json_at("topic.confirmed") == `["cy"]`
    expect class.review("di", "fail").json_at("reopened") == `["bo","cy","flo"]`
  })
}

test "a second opinion can dispute a pass, but not take it away" with scenarios {
  with_server(() => {
    class = new_class(["ann", "bo", "cy"], ["di"])
    _ = class.check("ann", "di")
    disputed = class.check("bo", "di", "fail")
    expect disputed.text_at("status") == "passed" and disputed.json_at("disputed_by") == `["bo"]`
    expect refusal(class.claim_book("bo", "di")) == "409 already_checked"
    expect refusal(class.claim_book("cy", "di")) == "409 enough_opinions"

    _ = class.review("bo", "fail")
    _ = class.check("cy", "di", "fail")
    expect class.notebook("di").disputed_by == ["cy"]
    expect class.review("di", "pass").json_at("notebook.disputed_by") == "[]"
  })
}

test "a dispute outlasts a reopening, and counts once the notebook passes again" with scenarios {
  with_server(() => {
    class = class_of_six()
    _ = class.check("ann", "cy")
    _ = class.check("di", "cy", "fail")
    _ = class.review("ann", "fail")
    expect class.notebook("cy").status == "reopened" and class.notebook("cy").disputed_by == ["di"]
    expect refusal(class.claim_book("di", "cy")) == "409 already_checked"

    for pupil in ["bo", "cy"] { _ = class.check("ed", pupil) }
    queue = class.teacher.get("/review")
    expect ranking(queue) == ["cy 0", "bo 0"]
    expect queue.json_at("unverified.0.notebook.disputed_by") == `["di"]`
  })
}

test "a reopened notebook's dispute ends when it's returned, or its maker falls" with scenarios {
  with_server(() => {
    class = class_of_six()
    for pupil in ["bo", "cy"] {
      _ = class.check("ann", pupil)
      _ = class.check("di", pupil, "fail")
    }

    _ = class.review("ann", "fail")
    _ = class.check("ed", "bo", "fail")
    expect class.notebook("bo").status == "returned" and class.notebook("bo").disputed_by == []
    expect class.notebook("cy").status == "reopened" and class.notebook("cy").disputed_by == ["di"]
    _ = class.review("di", "fail")
    expect class.notebook("cy").status == "reopened" and class.notebook("cy").disputed_by == []
  })
}

test "the teacher's verdict ends a reopened notebook's dispute" with scenarios {
  with_server(() => {
    class = class_of_six()
    _ = class.check("ann", "cy")
    _ = class.check("di", "cy", "fail")
    _ = class.review("ann", "fail")
    expect class.review("cy", each("pass", "fail")).json_at("notebook.disputed_by") == "[]"
  })
}
