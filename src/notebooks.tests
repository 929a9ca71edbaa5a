import tasks
import server/scenarios
import ./classroom {
  add_topic, class_of_six, hand_in, log_in, new_pupil, refusal, try_topic, with_server,
}

const exercise = `{"exercise":"Page 13"}`

test "a registered notebook waits, where its owner and the teacher see it" with scenarios {
  with_server(() => {
    teacher = log_in("teacher")
    (ann, bo) = (new_pupil(teacher, "ann"), new_pupil(teacher, "bo"))
    topic = add_topic(teacher, "Fractions")
    id = hand_in(ann, topic)
    for list in [ann.get("/me/notebooks"), teacher.get("/topics/{topic}/notebooks")] {
      expect list.int_at("notebooks.size") == 1 and list.text_at("notebooks.0.id") == id
      expect list.text_at("notebooks.0.pupil") == "ann"
      expect list.text_at("notebooks.0.topic") == "Fractions"
      expect list.text_at("notebooks.0.exercise") == "Page 12"
      expect list.text_at("notebooks.0.status") == "waiting"
    }

    expect bo.get("/me/notebooks").int_at("notebooks.size") == 0
    expect bo.get("/topics/{topic}/notebooks").status() == 403
  })
}

test "a notebook needs a pupil, a topic and an exercise" with scenarios {
  with_server(() => {
    teacher = log_in("teacher")
    (ann, topic) = (new_pupil(teacher, "ann"), add_topic(teacher, "Fractions"))
    expect refusal(teacher.post("/topics/{topic}/notebooks", exercise)) == "403 not_a_pupil"
    expect ann.post("/topics/nothing/notebooks", exercise).status() == 404
    expect ann.post("/topics/{topic}/notebooks", `{"exercise":""}`).status() == 400
  })
}

test "a topic's name or an exercise has up to 200 characters, whatever their size" with scenarios {
  with_server(() => {
    class = class_of_six()
    expect try_topic(class.teacher, "ŵ".repeat(201)).status() == 400
    topic = try_topic(class.teacher, "ŵ".repeat(200))
    expect topic.status() == 201

    path = "/topics/{topic.text_at("id")}/notebooks"
    for (length, status) in [(201, 400), (200, 201)] {
      body = json.object().put("exercise", "ŵ".repeat(length)).finish()
      expect class.pupils["bo"].post(path, body).status() == status
    }
  })
}

test "a page of notebooks has a limit of 1 to 200" with scenarios {
  with_server(() => {
    class = class_of_six()
    for (limit, status) in [("", 400), ("0", 400), ("1", 200), ("200", 200), ("201", 400)] {
      expect class.teacher.get("/review?limit={limit}").status() == status
      expect class.pupils["ann"].get("/me/available?limit={limit}").status() == status
    }
  })
}

test "a pupil who registers on two phones at once has one notebook" with scenarios {
  with_server(() => {
    teacher = log_in("teacher")
    (ann, topic) = (new_pupil(teacher, "ann"), add_topic(teacher, "Fractions"))
    replies = simulate(
      only: [],
      () => tasks.map_index(2, _ => ann.post("/topics/{topic}/notebooks", exercise)),
    )
    expect replies.filter(reply => reply.status() != 201).map(refusal) == ["409 already_waiting"]
  })
}
