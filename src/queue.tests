import server/scenarios
import ./classroom { add_topic, class_of_six, new_class, owners, ranking, refusal, with_server }

test "the notebook on which most depends comes first, counting only sole support" with scenarios {
  with_server(() => {
    class = new_class(["ann"], ["leaf", "bo", "cy", "di", "ed", "fay"])
    for (checker, pupil) in [
      ("ann", "leaf"),
      ("ann", "bo"),
      ("bo", "cy"),
      ("cy", "di"),
      ("cy", "ed"),
    ] {
      _ = class.check(checker, pupil)
    }

    expect class.pupils["ann"].get("/review").status() == 403
    expect ranking(class.teacher.get("/review")) == ["bo 3", "cy 2", "leaf 0", "di 0", "ed 0"]
    _ = class.check("leaf", "cy")
    expect ranking(class.teacher.get("/review?limit=3")) == ["cy 2", "leaf 0", "bo 0"]
    _ = class.check("leaf", "ed", "fail")
    _ = class.review("cy", "pass")
    expect ranking(class.teacher.get("/review")) == ["ed 0", "leaf 0", "bo 0", "di 0"]
  })
}

test "the queue ranks all the topics together" with scenarios {
  with_server(() => {
    class = new_class(["ann"], ["bo", "cy"])
    _ = class.check("ann", "bo")
    angles = class.in_new_topic("Angles", ["bo"], ["cy", "ann"])
    for (checker, pupil) in [("bo", "cy"), ("cy", "ann")] { _ = angles.check(checker, pupil) }

    queue = class.teacher.get("/review")
    expect ranking(queue) == ["cy 1", "bo 0", "ann 0"]
    expect queue.text_at("unverified.0.notebook.topic") == "Angles"
  })
}

test "a topic that nobody has passed offers its oldest waiting notebook" with scenarios {
  with_server(() => {
    class = new_class([], ["ann", "bo", "cy"])
    _ = class.review("ann", "fail")
    expect owners(class.teacher.get("/review"), "unstarted") == ["bo"]
    _ = class.review("bo", "pass")
    _ = class.check("bo", "cy")
    expect owners(class.teacher.get("/review"), "unstarted") == []
    _ = class.review("bo", "fail")
    expect owners(class.teacher.get("/review"), "unstarted") == ["cy"]
  })
}

test "a notebook is stuck while everyone with a pass is barred from it" with scenarios {
  with_server(() => {
    var class = new_class(["ann"], ["bo", "cy", "di", "ed", "flo"])
    for pupil in ["bo", "cy"] { _ = class.check("ann", pupil) }
    for pupil in ["bo", "cy"] { _ = class.review(pupil, "fail") }
    expect class.stuck() == []

    for pupil in ["cy", "bo"] { class.register(pupil) }
    expect class.stuck() == ["cy", "bo"] and class.stuck("?limit=1") == ["cy"]
    expect owners(class.teacher.get("/review"), "unstarted") == []
    _ = class.check("ann", "di")
    expect class.stuck() == []

    class.set_daily_limit(0)
    expect class.stuck() == []
  })
}

test "a reopened notebook is stuck while only its disputer has a pass" with scenarios {
  with_server(() => {
    class = new_class(["ann", "di"], ["bo", "cy", "ed", "flo"])
    _ = class.check("ann", "bo")
    _ = class.check("di", "bo", "fail")
    _ = class.review("ann", "fail")
    expect class.stuck() == ["bo"]
    expect class.teacher.get("/review").text_at("stuck.0.status") == "reopened"

    _ = class.review("di", "fail")
    expect class.stuck() == [] and owners(class.teacher.get("/review"), "unstarted") == ["bo"]
  })
}

test "a bar and a dispute together leave a notebook stuck, until it's reviewed" with scenarios {
  with_server(() => {
    var class = class_of_six()
    _ = class.check("ann", "bo")
    _ = class.review("bo", "fail")
    class.register("bo")
    _ = class.check("di", "bo")
    _ = class.check("ed", "bo", "fail")
    expect class.review("di", "fail").json_at("reopened") == `["bo"]`
    expect class.stuck() == ["bo"] and class.teacher.get("/disputes").int_at("total") == 0
    expect refusal(class.claim_book("ann", "bo")) == "403 check_overturned"
    expect refusal(class.claim_book("ed", "bo")) == "409 already_checked"

    _ = class.review("bo", "pass")
    expect class.stuck() == []
    expect class.notebook("bo").chain == ["bo"] and class.notebook("bo").disputed_by == []
  })
}

test "stuck notebooks come oldest first, whatever their topics" with scenarios {
  with_server(() => {
    var class = new_class([], ["ann", "bo"])
    class.set_daily_limit(11)
    topics = List.filled_by(11, i => add_topic(class.teacher, "Topic {i}"))
    for topic in topics.reversed() {
      class.topic = topic
      for name in ["ann", "bo"] { class.register(name) }
      _ = class.review("ann", "pass")
      _ = class.check("ann", "bo")
      _ = class.review("bo", "fail")
      class.register("bo")
    }

    queue = class.teacher.get("/review")
    expect queue.int_at("stuck.size") == 10 and class.stuck("?limit=200").size == 11
    for i in 0..10 { expect queue.text_at("stuck.{i}.topic") == "Topic {10 - i}" }
  })
}

test "disputes are listed by their dependents, while the pass stands" with scenarios {
  with_server(() => {
    class = class_of_six()
    for (checker, pupil) in [("ann", "bo"), ("ann", "cy"), ("cy", "flo")] {
      _ = class.check(checker, pupil)
    }

    for pupil in ["flo", "bo", "cy"] { _ = class.check("di", pupil, "fail") }
    expect refusal(class.claim_book("ed", "bo")) == "409 enough_opinions"
    all = class.teacher.get("/disputes")
    expect ranking(all, "disputes") == ["cy 1", "bo 0", "flo 0"] and all.int_at("total") == 3
    first = class.teacher.get("/disputes?limit=1")
    expect ranking(first, "disputes") == ["cy 1"] and first.int_at("total") == 3

    _ = class.review("bo", "pass")
    _ = class.review("cy", "fail")
    expect class.teacher.get("/disputes").body == `{"disputes":[],"total":0}`

    _ = class.check("ed", "flo")
    again = class.teacher.get("/disputes")
    expect ranking(again, "disputes") == ["flo 0"]
    expect again.json_at("disputes.0.notebook.disputed_by") == `["di"]`
  })
}

test "disputes come from all the topics, ten at a time" with scenarios {
  with_server(() => {
    class = new_class([], ["ann", "bo", "di"])
    class.set_daily_limit(11)
    for i in 0..11 {
      topic = class.in_new_topic("Topic {i}", ["ann", "di"], ["bo"])
      _ = topic.check("ann", "bo")
      _ = topic.check("di", "bo", "fail")
    }

    list = class.teacher.get("/disputes")
    expect list.int_at("disputes.size") == 10 and list.int_at("total") == 11
    for i in 0..10 {
      expect list.text_at("disputes.{i}.notebook.topic") == "Topic {i}"
    }

    expect class.teacher.get("/disputes?limit=200").int_at("disputes.size") == 11
  })
}

test "only the teacher lists disputes, and 1 to 200 of them" with scenarios {
  with_server(() => {
    class = class_of_six()
    for limit in [0, 201] {
      expect class.teacher.get("/disputes?limit={limit}").status() == 400
    }

    expect class.pupils["ann"].get("/disputes").status() == 403
    expect scenarios.anonymous().get("/disputes").status() == 401
  })
}
