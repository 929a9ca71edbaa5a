import server/scenarios
import ./classroom {
  add_topic, check_as, claim_as, hand_in, new_class, owners, ranking, review_as, with_server,
}

test "the notebook on which most depends comes first, counting only sole support" with scenarios {
  with_server(() => {
    class = new_class(["ann"], ["leaf", "bo", "cy", "di", "ed", "fay"])
    for (checker, pupil) in [
      ("ann", "leaf"),
      ("ann", "bo"),
      ("bo", "cy"),
      ("cy", "di"),
      ("cy", "ed"),
    ] {
      _ = class.check(checker, pupil)
    }

    expect class.pupils["ann"].get("/review").status() == 403
    expect ranking(class.teacher.get("/review")) == ["bo 3", "cy 2", "leaf 0", "di 0", "ed 0"]
    _ = class.check("leaf", "cy")
    expect ranking(class.teacher.get("/review?limit=3")) == ["cy 2", "leaf 0", "bo 0"]
    _ = class.check("leaf", "ed", "fail")
    _ = class.review("cy", "pass")
    expect ranking(class.teacher.get("/review")) == ["ed 0", "leaf 0", "bo 0", "di 0"]
  })
}

test "the queue ranks all the topics together" with scenarios {
  with_server(() => {
    class = new_class(["ann"], ["bo", "cy"])
    _ = class.check("ann", "bo")
    angles = add_topic(class.teacher, "Angles")
    _ = review_as(class.teacher, hand_in(class.pupils["bo"], angles), "pass")
    for (checker, pupil) in [("bo", "cy"), ("cy", "ann")] {
      id = hand_in(class.pupils[pupil], angles)
      _ = claim_as(class.pupils[checker], id)
      _ = check_as(class.pupils[checker], id, "pass")
    }

    queue = class.teacher.get("/review")
    expect ranking(queue) == ["cy 1", "bo 0", "ann 0"]
    expect queue.text_at("unverified.0.notebook.topic") == "Angles"
  })
}

test "a topic that nobody has passed offers its oldest waiting notebook" with scenarios {
  with_server(() => {
    class = new_class([], ["ann", "bo", "cy"])
    _ = class.review("ann", "fail")
    expect owners(class.teacher.get("/review"), "unstarted") == ["bo"]
    _ = class.review("bo", "pass")
    _ = class.check("bo", "cy")
    expect owners(class.teacher.get("/review"), "unstarted") == []
    _ = class.review("bo", "fail")
    expect owners(class.teacher.get("/review"), "unstarted") == ["cy"]
  })
}
