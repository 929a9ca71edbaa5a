import tasks
import server/scenarios
import ./classroom {
  add_topic, check_as, hand_in, log_in, new_class, new_pupil, refusal, review_as, status_of,
  with_server,
}

test "the teacher's pass is verified, in that topic alone" with scenarios {
  with_server(() => {
    teacher = log_in("teacher")
    ann = new_pupil(teacher, "ann")
    (fractions, _) = (add_topic(teacher, "Fractions"), add_topic(teacher, "Angles"))
    id = hand_in(ann, fractions)
    expect review_as(ann, id, "pass").status() == 403
    expect review_as(teacher, id, "maybe").status() == 400
    expect review_as(teacher, id, "pass").json_at("notebook.chain") == `["ann"]`
    expect status_of(ann) == "passed"

    board = ann.get("/topics")
    expect board.json_at("topics.0.verified") == `["ann"]`
    expect board.json_at("topics.0.unverified") == "[]"
      and board.json_at("topics.1.verified") == "[]"

    again = ann.post("/topics/{fractions}/notebooks", `{"exercise":"Page 13"}`)
    expect refusal(again) == "409 already_passed"
  })
}

test "a returned notebook is replaced by new work, which a late verdict misses" with scenarios {
  with_server(() => {
    teacher = log_in("teacher")
    (ann, topic) = (new_pupil(teacher, "ann"), add_topic(teacher, "Fractions"))
    first = hand_in(ann, topic)
    expect review_as(teacher, first, "fail").text_at("notebook.status") == "returned"
    expect hand_in(ann, topic) != first
    expect review_as(teacher, first, "pass").status() == 404
    expect status_of(ann) == "waiting"
  })
}

test "the teacher can change her mind either way" with scenarios {
  with_server(() => {
    teacher = log_in("teacher")
    id = hand_in(new_pupil(teacher, "ann"), add_topic(teacher, "Fractions"))
    expect review_as(teacher, id, "pass").json_at("topic.verified") == `["ann"]`
    expect review_as(teacher, id, "fail").json_at("topic.verified") == "[]"
    expect review_as(teacher, id, "pass").json_at("topic.verified") == `["ann"]`
  })
}

test "an overturn reopens the passes that rested on it, until each is checked again"
    with scenarios {
  with_server(() => {
    class = new_class(["ann"], ["bo", "cy", "di", "ed", "fay"])
    for (checker, pupil) in [
      ("ann", "bo"),
      ("bo", "cy"),
      ("cy", "di"),
      ("bo", "ed"),
      ("ed", "fay"),
    ] {
      _ = class.check(checker, pupil)
    }

    _ = class.review("ed", "pass")
    outcome = class.review("bo", "fail")
    expect outcome.json_at("reopened") == `["cy","di"]`
    expect outcome.json_at("topic.verified") == `["ann","ed"]`
    expect outcome.json_at("topic.unverified") == `["fay"]`
    expect status_of(class.pupils["bo"]) == "returned"
      and status_of(class.pupils["di"]) == "reopened"
    expect refusal(class.claim_book("cy", "di")) == "403 topic_not_passed"

    expect class.check("fay", "cy").json_at("chain") == `["cy","fay","ed"]`
    expect status_of(class.pupils["di"]) == "reopened"
  })
}

test "a verdict that races with its checker's overturn leaves no pass behind" with scenarios {
  with_server(() => {
    class = new_class(["ann"], ["bo"])
    _ = class.claim_book("ann", "bo")
    replies = simulate(only: [], () => tasks.map_index(2, i => {
      if i == 0 {
        check_as(class.pupils["ann"], class.books["bo"], "pass")
      } else {
        class.review("ann", "fail")
      }
    }))

    if replies[0].status() == 200 {
      expect replies[1].json_at("reopened") == `["bo"]`
        and status_of(class.pupils["bo"]) == "reopened"
    } else {
      expect refusal(replies[0]) == "403 topic_not_passed"
        and status_of(class.pupils["bo"]) == "waiting"
    }
  })
}
