import server/scenarios
import ./classroom {
  add_topic, hand_in, log_in, new_pupil, refusal, review_as, status_of, with_server,
}

test "the teacher's pass is verified, in that topic alone" with scenarios {
  with_server(() => {
    teacher = log_in("teacher")
    ann = new_pupil(teacher, "ann")
    (fractions, _) = (add_topic(teacher, "Fractions"), add_topic(teacher, "Angles"))
    id = hand_in(ann, fractions)
    expect review_as(ann, id, "pass").status() == 403
    expect review_as(teacher, id, "maybe").status() == 400
    expect review_as(teacher, id, "pass").json_at("notebook.chain") == `["ann"]`
    expect status_of(ann) == "passed"

    board = ann.get("/topics")
    expect board.json_at("topics.0.verified") == `["ann"]`
    expect board.json_at("topics.0.unverified") == "[]"
      and board.json_at("topics.1.verified") == "[]"

    again = ann.post("/topics/{fractions}/notebooks", `{"exercise":"Page 13"}`)
    expect refusal(again) == "409 already_passed"
  })
}

test "a returned notebook is replaced by new work, which a late verdict misses" with scenarios {
  with_server(() => {
    teacher = log_in("teacher")
    (ann, topic) = (new_pupil(teacher, "ann"), add_topic(teacher, "Fractions"))
    first = hand_in(ann, topic)
    expect review_as(teacher, first, "fail").text_at("notebook.status") == "returned"
    expect hand_in(ann, topic) != first
    expect review_as(teacher, first, "pass").status() == 404
    expect status_of(ann) == "waiting"
  })
}

test "the teacher can change her mind either way" with scenarios {
  with_server(() => {
    teacher = log_in("teacher")
    id = hand_in(new_pupil(teacher, "ann"), add_topic(teacher, "Fractions"))
    expect review_as(teacher, id, "pass").json_at("topic.verified") == `["ann"]`
    expect review_as(teacher, id, "fail").json_at("topic.verified") == "[]"
    expect review_as(teacher, id, "pass").json_at("topic.verified") == `["ann"]`
  })
}
