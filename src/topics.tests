import server/scenarios { anonymous, kill, start }
import ./classroom { add_topic, log_in, new_pupil, refusal, with_server }

test "a topic's name is its own, even after a crash" with scenarios {
  with_server(() => {
    teacher = log_in("teacher")
    _ = add_topic(teacher, "Fractions")
    kill()
    start([])
    expect refusal(teacher.post("/topics", `{"name":"fractions"}`)) == "409 taken"
    expect teacher.post("/topics", `{"name":"Angles"}`).status() == 201
  })
}

test "a topic needs a name, and someone signed in" with scenarios {
  with_server(() => {
    expect log_in("teacher").post("/topics", `{"name":" "}`).status() == 400
    expect anonymous().post("/topics", `{"name":"Angles"}`).status() == 401
  })
}

test "a pupil sees the topics in the order that they were added, but can't add one" with scenarios {
  with_server(() => {
    teacher = log_in("teacher")
    for name in ["Fractions", "Angles"] { _ = add_topic(teacher, name) }
    ann = new_pupil(teacher, "ann")
    expect ann.post("/topics", `{"name":"Games"}`).status() == 403
    topics = ann.get("/topics")
    expect topics.int_at("topics.size") == 2 and topics.text_at("topics.1.name") == "Angles"
  })
}
