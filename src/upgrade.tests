// Data that earlier releases wrote, and that no route would accept now. Each folder has the class
// of `class_of_six`, in Fractions and Angles.
import json
import server/scenarios
import ./classroom {
  Class, check_as, claim_as, hand_in, log_in, login_body, owners, ranking, refusal, review_as,
  set_opinions_as, try_login, try_topic,
}
import ./main

// From the last release before topics had a number of opinions:
// - In Fractions, Ann passed Bo, Bo passed Cy, and then Cy and Di passed Bo.
// - In Angles, Ann passed Bo, and then Di and Ed both failed Bo.
const old_opinions: [(Str, [u8])] = embed "../test/old-data/"

// From the last release in which names were the same only if they differed just in case:
// - "Ng'oma", "Ng’oma" and "Mary  Banda" are enrolled too.
// - The other topics are "Long division", "Long  division" and one named by U+200B.
// - In Fractions, Ann passed Bo and Cy, who passed each other, and Di failed Flo.
// - In Angles, Ann passed Bo, Di passed Cy, and the teacher failed Ann.
const old_names: [(Str, [u8])] = embed "../test/old-names/"

// A real password's hash matches nothing in a scene, so a new teacher sets the pupils' again.
fn with_old_data(old_files: [(Str, [u8])], scene: fn()) {
  paths = old_files.map(((name, _)) => "data/{name}")
  files = List.filled_by(paths.size, i => (paths[i][..], old_files[i].1))
  settings: [Str] = ["TEACHER_NAME=phiri", "TEACHER_PASSWORD=phiri password"]
  scenarios.run(main.main, settings: settings, files: files, () => {
    teacher = log_in("phiri")
    list = teacher.get("/pupils")
    for i in 0..list.int_at("pupils.size") {
      (id, name) = (list.text_at("pupils.{i}.id"), list.text_at("pupils.{i}.name"))
      body = json.object().put("password", "{name} password").finish()
      expect teacher.put("/pupils/{id}/password", body).status() == 204
    }

    scene()
  })
}

// The six pupils, in one of the old data's two topics.
fn old_class(topic_name: Str) -> Class {
  teacher = log_in("phiri")
  place = ["Fractions", "Angles"].find(topic_name) else panic("the old data has no such topic")
  topic = teacher.get("/topics").text_at("topics.{place}.id")
  var class = Class { teacher, topic, pupils: Map(), books: Map() }
  notebooks = teacher.get("/topics/{topic}/notebooks")
  for i, name in owners(notebooks) {
    class.pupils[name] = log_in(name)
    class.books[name] = notebooks.text_at("notebooks.{i}.id")
  }

  class
}

test "an old topic's number is 2, and its opinions stay and count" with scenarios {
  with_old_data(old_opinions, () => {
    class = old_class("Fractions")
    expect class.teacher.get("/topics").int_at("topics.0.opinions") == 2
    expect class.confirmed() == `["bo"]` and class.notebook("bo").passed_by == ["ann", "cy", "di"]
    expect refusal(class.claim_book("ed", "bo")) == "409 enough_opinions"

    expect class.review("ann", "fail").json_at("reopened") == "[]"
    class.set_opinions(3)
    scenarios.start([])
    expect class.claim_book("ed", "bo").status() == 200
  })
}

test "an old pass with two disputes is listed once, until both have ended" with scenarios {
  with_old_data(old_opinions, () => {
    class = old_class("Angles")
    for (disputed_by, disputer) in [(`["di","ed"]`, "di"), (`["ed"]`, "ed")] {
      list = class.teacher.get("/disputes")
      expect ranking(list, "disputes") == ["bo 0"] and list.int_at("total") == 1
      expect list.json_at("disputes.0.notebook.disputed_by") == disputed_by
      _ = class.review(disputer, "fail")
    }

    expect class.teacher.get("/disputes").int_at("total") == 0
  })
}

test "a name comes off an old pass, unless the one that's left depends on it" with scenarios {
  with_old_data(old_opinions, () => {
    class = old_class("Fractions")
    reply = class.withdraw("ann", "bo")
    expect reply.json_at("passed_by") == `["cy","di"]` and reply.json_at("chain") == `["bo","di"]`
    expect refusal(class.withdraw("di", "bo")) == "409 still_needed"
    expect class.withdraw("cy", "bo").json_at("passed_by") == `["di"]`
  })
}

test "an old pair of friends stays and counts, and its names can be barred" with scenarios {
  with_old_data(old_names, () => {
    var class = old_class("Fractions")
    expect class.confirmed() == `["bo","cy"]` and class.notebook("bo").passed_by == ["ann", "cy"]

    _ = class.review("bo", "fail")
    class.register("bo")
    for checker in ["ann", "cy"] {
      expect refusal(class.claim_book(checker, "bo")) == "403 check_overturned"
    }
  })
}

test "an old name is barred if it goes after the upgrade, but not if it went before"
    with scenarios {
  with_old_data(old_names, () => {
    var class = old_class("Angles")
    for pupil in ["di", "bo", "cy"] { _ = class.review(pupil, "fail") }
    for pupil in ["ann", "di"] { _ = class.review(pupil, "pass") }
    for pupil in ["bo", "cy"] { class.register(pupil) }
    expect class.claim_book("ann", "bo").status() == 200
    expect refusal(class.claim_book("di", "cy")) == "403 check_overturned"
  })
}

test "a notebook that was returned before doesn't say by whom" with scenarios {
  with_old_data(old_names, () => {
    notebook = old_class("Fractions").notebook("flo")
    expect notebook.status == "returned" and notebook.returned_by is none
  })
}

test "two old pupils with one name each log in by their own spelling alone" with scenarios {
  with_old_data(old_names, () => {
    for (name, other) in [("Ng'oma", "Ng\u{2019}oma"), ("Ng\u{2019}oma", "Ng'oma")] {
      expect try_login(name, "{name} password").text_at("name") == name
      expect try_login(name.upper_ascii(), "{name} password").text_at("name") == name
      expect try_login(other, "{name} password").status() == 401
      expect try_login("Ng\u{2bc}oma", "{name} password").status() == 401
    }
  })
}

test "an old name is taken in every spelling, and logs in by any unless it's shared"
    with scenarios {
  with_old_data(old_names, () => {
    teacher = log_in("phiri")
    for name in ["Ng\u{2bc}oma", "Mary Banda"] {
      expect refusal(teacher.post("/pupils", login_body(name, "other password"))) == "409 taken"
    }

    expect refusal(try_topic(teacher, "Long   division")) == "409 taken"
    expect try_login("Mary Banda", "Mary  Banda password").text_at("name") == "Mary  Banda"
  })
}

test "old topics stay in use, whatever their names" with scenarios {
  with_old_data(old_names, () => {
    teacher = log_in("phiri")
    topics = teacher.get("/topics")
    expect topics.int_at("topics.size") == 5
    for i, name in ["Long division", "Long  division", "\u{200b}"] {
      expect topics.text_at("topics.{i + 2}.name") == name
      id = topics.text_at("topics.{i + 2}.id")
      (anns, bos) = (hand_in(log_in("ann"), id), hand_in(log_in("bo"), id))
      expect review_as(teacher, anns, "pass").json_at("topic.verified") == `["ann"]`
      expect claim_as(log_in("ann"), bos).status() == 200
      expect check_as(log_in("ann"), bos, "pass").text_at("status") == "passed"
      expect set_opinions_as(teacher, id, 3).status() == 200
    }
  })
}
