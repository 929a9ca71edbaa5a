// test/old-data was written by the last release before topics had a number of opinions. It has the
// class of `class_of_six`, in two topics, with opinions that no route would accept now:
// - In Fractions, Ann passed Bo, Bo passed Cy, and then Cy and Di passed Bo.
// - In Angles, Ann passed Bo, and then Di and Ed both failed Bo.
import json
import server/scenarios
import ./classroom { claim_as, log_in, ranking, refusal, review_as, set_opinions_as, withdraw_as }
import ./main

const old_files: [(Str, [u8])] = embed "../test/old-data/"

// A real password's hash matches nothing in a scene, so a new teacher sets the pupils' again.
fn with_old_data(scene: fn()) {
  paths = old_files.map(((name, _)) => "data/{name}")
  files = List.filled_by(paths.size, i => (paths[i][..], old_files[i].1))
  settings: [Str] = ["TEACHER_NAME=phiri", "TEACHER_PASSWORD=phiri password"]
  scenarios.run(main.main, settings: settings, files: files, () => {
    teacher = log_in("phiri")
    list = teacher.get("/pupils")
    for i in 0..list.int_at("pupils.size") {
      (id, name) = (list.text_at("pupils.{i}.id"), list.text_at("pupils.{i}.name"))
      body = json.object().put("password", "{name} password").finish()
      expect teacher.put("/pupils/{id}/password", body).status() == 204
    }

    scene()
  })
}

fn notebook_of(pupil: Str, topic: Int) -> Text {
  log_in(pupil).get("/me/notebooks").text_at("notebooks.{topic}.id")
}

test "an old topic's number is 2, and its opinions stay and count" with scenarios {
  with_old_data(() => {
    teacher = log_in("phiri")
    topics = teacher.get("/topics")
    expect topics.int_at("topics.0.opinions") == 2
      and topics.json_at("topics.0.confirmed") == `["bo"]`
    expect log_in("bo").get("/me/notebooks").json_at("notebooks.0.passed_by") == `["ann","cy","di"]`
    expect refusal(claim_as(log_in("ed"), notebook_of("bo", 0))) == "409 enough_opinions"

    expect review_as(teacher, notebook_of("ann", 0), "fail").json_at("reopened") == "[]"
    expect set_opinions_as(teacher, topics.text_at("topics.0.id"), 3).status() == 200
    scenarios.start([])
    expect claim_as(log_in("ed"), notebook_of("bo", 0)).status() == 200
  })
}

test "an old pass with two disputes is listed once, until both have ended" with scenarios {
  with_old_data(() => {
    teacher = log_in("phiri")
    for (disputed_by, disputer) in [(`["di","ed"]`, "di"), (`["ed"]`, "ed")] {
      list = teacher.get("/disputes")
      expect ranking(list, "disputes") == ["bo 0"] and list.int_at("total") == 1
      expect list.json_at("disputes.0.notebook.disputed_by") == disputed_by
      _ = review_as(teacher, notebook_of(disputer, 1), "fail")
    }

    expect teacher.get("/disputes").int_at("total") == 0
  })
}

test "a name comes off an old pass, unless the one that's left depends on it" with scenarios {
  with_old_data(() => {
    bos = notebook_of("bo", 0)
    reply = withdraw_as(log_in("ann"), bos)
    expect reply.json_at("passed_by") == `["cy","di"]` and reply.json_at("chain") == `["bo","di"]`
    expect refusal(withdraw_as(log_in("di"), bos)) == "409 still_needed"
    expect withdraw_as(log_in("cy"), bos).json_at("passed_by") == `["di"]`
  })
}
