import server/scenarios { anonymous, start }
import ./classroom {
  add_topic, class_of_six, log_in, new_pupil, ranking, set_opinions_as, with_server,
}

test "a topic needs a name, and someone signed in" with scenarios {
  with_server(() => {
    expect log_in("teacher").post("/topics", `{"name":" "}`).status() == 400
    expect anonymous().post("/topics", `{"name":"Angles"}`).status() == 401
  })
}

test "a pupil sees the topics in the order that they were added, but can't add one" with scenarios {
  with_server(() => {
    teacher = log_in("teacher")
    for name in ["Fractions", "Angles"] { _ = add_topic(teacher, name) }
    ann = new_pupil(teacher, "ann")
    expect ann.post("/topics", `{"name":"Games"}`).status() == 403
    topics = ann.get("/topics")
    expect topics.int_at("topics.size") == 2 and topics.text_at("topics.1.name") == "Angles"
  })
}

test "each topic has its own number of opinions, which starts at 2" with scenarios {
  with_server(() => {
    teacher = log_in("teacher")
    fractions = add_topic(teacher, "Fractions")
    expect teacher.post("/topics", `{"name":"Angles"}`).int_at("opinions") == 2
    for opinions in 1..=5 {
      reply = set_opinions_as(teacher, fractions, opinions)
      expect reply.status() == 200 and reply.text_at("id") == fractions
      expect reply.int_at("opinions") == opinions
    }

    scenarios.power_loss()
    start([])
    topics = teacher.get("/topics")
    expect topics.int_at("topics.0.opinions") == 5 and topics.int_at("topics.1.opinions") == 2
  })
}

test "only the teacher sets a topic's number, and from 1 to 5" with scenarios {
  with_server(() => {
    class = class_of_six()
    path = "/topics/{class.topic}/opinions"
    for value in ["0", "6", `"2"`, "2.5", "null"] {
      expect class.teacher.put(path, "\{\"opinions\":{value}}").status() == 400
    }

    expect class.teacher.put(path, `{}`).status() == 400
    expect set_opinions_as(class.teacher, "unknown", 3).status() == 404
    expect set_opinions_as(class.pupils["ann"], class.topic, 3).status() == 403
    expect set_opinions_as(anonymous(), class.topic, 3).status() == 401
    expect class.teacher.get("/topics").int_at("topics.0.opinions") == 2
  })
}

test "two checkers and no dispute confirm an unverified pass, whatever the number" with scenarios {
  with_server(() => {
    class = class_of_six()
    class.set_opinions(3)
    for pupil in ["flo", "cy", "bo"] { _ = class.check("ann", pupil) }
    expect class.confirmed() == "[]"
    for pupil in ["flo", "cy", "bo"] { _ = class.check("di", pupil) }
    expect class.confirmed() == `["bo","cy","flo"]`
    expect class.teacher.get("/topics").json_at("topics.0.unverified") == `["bo","cy","flo"]`
    expect ranking(class.teacher.get("/review")) == ["bo 0", "cy 0", "flo 0"]

    _ = class.check("ed", "bo", "fail")
    expect class.confirmed() == `["cy","flo"]`
    expect class.review("cy", "pass").json_at("topic.confirmed") == `["flo"]`
    expect set_opinions_as(class.teacher, class.topic, 1).json_at("confirmed") == `["flo"]`
    expect class.review("di", "fail").json_at("topic.confirmed") == "[]"
  })
}
