import tasks
import server/scenarios
import ./classroom { class_of_six, new_class, refusal, set_daily_limit_as, with_server }

test "claims stop at the daily limit, and one that's given back is free again" with scenarios {
  with_server(() => {
    class = new_class(["ann"], ["bo", "cy", "di", "ed"])
    ann = class.pupils["ann"]
    for name in ["bo", "cy", "di", "di"] { expect class.claim_book("ann", name).status() == 200 }
    expect refusal(class.claim_book("ann", "ed")) == "409 daily_limit"
    expect class.give_back("ann", "bo").status() == 204
    expect class.claims_left("ann") == 1
    expect class.claim_book("ann", "ed").status() == 200

    expect set_daily_limit_as(ann, 4).status() == 403
    expect set_daily_limit_as(class.teacher, -1).status() == 400
    class.set_daily_limit(4)
    expect ann.get("/daily-limit").int_at("notebooks") == 4
    expect class.claim_book("ann", "bo").status() == 200
  })
}

test "the limit counts passes and failures in every topic, until midnight" with scenarios {
  with_server(() => {
    var class = new_class(["ann"], ["bo", "cy", "di", "ed"])
    angles = class.in_new_topic("Angles", ["ann"], ["bo"])
    for (name, verdict) in [("bo", "pass"), ("cy", "fail"), ("di", "pass")] {
      _ = class.check("ann", name, verdict)
    }

    expect refusal(angles.claim_book("ann", "bo")) == "409 daily_limit"
    class.come_back_after(13h)
    expect class.claims_left("ann") == 3
    _ = class.check("ann", "ed")
  })
}

test "neither yesterday's claim nor a lowered limit allows an extra check" with scenarios {
  with_server(() => {
    var class = new_class(["ann"], ["bo", "cy", "di"])
    _ = class.claim_book("ann", "bo")
    class.come_back_after(13h)
    expect refusal(class.send_verdict("ann", "bo")) == "409 not_claimed"

    for name in ["cy", "di"] { _ = class.claim_book("ann", name) }
    class.set_daily_limit(1)
    expect class.send_verdict("ann", "cy").status() == 200
    expect refusal(class.send_verdict("ann", "di")) == "409 daily_limit"
  })
}

test "a claim outlasts a limit of 0, and is good for a verdict once that's raised" with scenarios {
  with_server(() => {
    class = class_of_six()
    _ = class.claim_book("ann", "bo")
    class.set_daily_limit(0)
    expect class.claim_book("ann", "bo").status() == 200 and class.claims_left("ann") == 0
    expect refusal(class.claim_book("ann", "cy")) == "409 daily_limit"
    expect refusal(class.send_verdict("ann", "bo")) == "409 daily_limit"

    class.set_daily_limit(1)
    expect class.send_verdict("ann", "bo").json_at("chain") == `["bo","ann"]`
    expect class.claims_left("ann") == 0
  })
}

test "a pupil who claims on several phones at once stays within the limit" with scenarios {
  with_server(() => {
    names: [Str] = ["bo", "cy", "di", "ed"]
    class = new_class(["ann"], names)
    _ = class.check("ann", "bo")
    statuses = simulate(
      only: [],
      () => tasks.map_index(3, i => class.claim_book("ann", names[i + 1]).status()),
    )
    expect statuses.sorted() == [200, 200, 409]
  })
}

test "verdicts that arrive together stay within a lowered limit" with scenarios {
  with_server(() => {
    names: [Str] = ["bo", "cy"]
    class = new_class(["ann"], names)
    for name in names { _ = class.claim_book("ann", name) }
    class.set_daily_limit(1)
    replies = simulate(only: [], () => tasks.map_index(2, i => class.send_verdict("ann", names[i])))
    expect replies.filter(reply => reply.status() != 200).map(refusal) == ["409 daily_limit"]
    for i, reply in replies {
      expect class.notebook(names[i]).status
        == if reply.status() == 200 { "passed" } else { "waiting" }
    }
  })
}
