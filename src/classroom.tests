// Helpers for the scenes, which run the real server on a simulated network, disk and clock.
import json
import server/scenarios { Reply, TestClient, anonymous, as_user }
import ./main

// A scene starts on a Monday, just after 11:00 in Malawi.
pub fn with_server(scene: fn()) {
  settings: List<Text> = ["TEACHER_NAME=teacher", "TEACHER_PASSWORD=teacher password"]
  scenarios.run(main.main, settings: settings, scene)
}

pub fn login_body(name: Str, password: Str) -> Text {
  json.object().put("name", name).put("password", password).finish()
}

pub fn log_in(name: Str) -> TestClient {
  as_user(name).with_login(anonymous().post("/login", login_body(name, "{name} password")))
}

// Returns the pupil's id.
pub fn enroll(teacher: TestClient, name: Str) -> Text {
  teacher.post("/pupils", login_body(name, "{name} password")).text_at("id")
}

// Enrolls a pupil, and logs them in.
pub fn new_pupil(teacher: TestClient, name: Str) -> TestClient {
  _ = enroll(teacher, name)
  log_in(name)
}

// Returns the topic's id.
pub fn add_topic(teacher: TestClient, name: Str) -> Text {
  teacher.post("/topics", json.object().put("name", name).finish()).text_at("id")
}

// Returns the notebook's id.
pub fn hand_in(pupil: TestClient, topic: Str) -> Text {
  pupil.post("/topics/{topic}/notebooks", `{"exercise":"Page 12"}`).text_at("id")
}

pub fn review_as(teacher: TestClient, notebook: Str, verdict: Str) -> Reply {
  teacher.post("/notebooks/{notebook}/review", json.object().put("verdict", verdict).finish())
}

// The status of the pupil's notebook in the first topic.
pub fn status_of(pupil: TestClient) -> Text {
  pupil.get("/me/notebooks").text_at("notebooks.0.status")
}

// The status and the code of a refusal, as in "409 taken".
pub fn refusal(reply: Reply) -> Text { "{reply.status()} {reply.text_at("error")}" }
