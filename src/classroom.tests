// Helpers for the scenes, which run the real server on a simulated network, disk and clock.
import json { Json }
import server/scenarios { Reply, TestClient, anonymous, as_user, start }
import ./main

// A scene starts on a Monday, just after 11:00 in Malawi.
pub fn with_server(scene: fn()) { with_settings([], scene) }

pub fn with_settings(more: List<Text>, scene: fn()) {
  settings = more + ["TEACHER_NAME=teacher", "TEACHER_PASSWORD=teacher password"]
  scenarios.run(main.main, settings: settings, scene)
}

// Starts the server again, with these settings for the teacher's account.
pub fn start_with(name: Str, password: Str) {
  start(["TEACHER_NAME={name}", "TEACHER_PASSWORD={password}"])
}

// ## Single requests
// These take any client and any id. A scene that has a `Class` can use its methods instead.

pub fn login_body(name: Str, password: Str) -> Text {
  json.object().put("name", name).put("password", password).finish()
}

pub fn try_login(name: Str, password: Str) -> Reply {
  anonymous().post("/login", login_body(name, password))
}

pub fn login_status(name: Str, password: Str) -> Int { try_login(name, password).status() }

pub fn log_in(name: Str) -> TestClient {
  as_user(name).with_login(try_login(name, "{name} password"))
}

// Returns the pupil's id.
pub fn enroll(teacher: TestClient, name: Str) -> Text {
  teacher.post("/pupils", login_body(name, "{name} password")).text_at("id")
}

// Enrolls a pupil, and logs them in.
pub fn new_pupil(teacher: TestClient, name: Str) -> TestClient {
  _ = enroll(teacher, name)
  log_in(name)
}

pub fn try_topic(teacher: TestClient, name: Str) -> Reply {
  teacher.post("/topics", json.object().put("name", name).finish())
}

// Returns the topic's id.
pub fn add_topic(teacher: TestClient, name: Str) -> Text { try_topic(teacher, name).text_at("id") }

// Returns the notebook's id.
pub fn hand_in(pupil: TestClient, topic: Str) -> Text {
  pupil.post("/topics/{topic}/notebooks", `{"exercise":"Page 12"}`).text_at("id")
}

pub fn claim_as(checker: TestClient, notebook: Str) -> Reply {
  checker.post("/notebooks/{notebook}/claim", "")
}

pub fn give_back_as(checker: TestClient, notebook: Str) -> Reply {
  checker.delete("/notebooks/{notebook}/claim")
}

pub fn check_as(checker: TestClient, notebook: Str, verdict: Str) -> Reply {
  checker.post("/notebooks/{notebook}/check", json.object().put("verdict", verdict).finish())
}

pub fn withdraw_as(checker: TestClient, notebook: Str) -> Reply {
  checker.delete("/notebooks/{notebook}/check")
}

pub fn review_as(teacher: TestClient, notebook: Str, verdict: Str) -> Reply {
  teacher.post("/notebooks/{notebook}/review", json.object().put("verdict", verdict).finish())
}

pub fn set_opinions_as(teacher: TestClient, topic: Str, opinions: Int) -> Reply {
  teacher.put("/topics/{topic}/opinions", json.object().put("opinions", opinions).finish())
}

pub fn set_daily_limit_as(teacher: TestClient, notebooks: Int) -> Reply {
  teacher.put("/daily-limit", json.object().put("notebooks", notebooks).finish())
}

// The status and the code of a refusal, as in "409 taken".
pub fn refusal(reply: Reply) -> Text { "{reply.status()} {reply.text_at("error")}" }

// ## A class

// The teacher and her pupils, and their notebooks in one topic.
pub data Class {
  teacher: TestClient,
  topic: Text,
  pupils: Map<Text, TestClient>,
  books: Map<Text, Text>,  // each pupil's notebook's id
}

// The teacher passes the pupils in `passed`, and the others wait.
pub fn new_class(passed: [Str], waiting: [Str]) -> Class {
  teacher = log_in("teacher")
  var pupils = Map<Text, TestClient>()
  for name in passed + waiting { pupils[name] = new_pupil(teacher, name) }
  Class { teacher, topic: "", pupils, books: Map() }.in_new_topic("Fractions", passed, waiting)
}

// The same people in another topic. These pupils register there, and the teacher passes those in
// `passed`.
pub fn Class.in_new_topic(self, topic_name: Str, passed: [Str], waiting: [Str]) -> Class {
  var class = Class { ..self, topic: add_topic(@teacher, topic_name), books: Map() }
  for name in passed + waiting { class.register(name) }
  for name in passed { expect class.review(name, "pass").status() == 200 }
  class
}

// Six pupils have registered in the order of their names. The teacher has passed Ann, Di and Ed,
// while Bo, Cy and Flo are waiting. The daily limit is 10.
pub fn class_of_six() -> Class {
  class = new_class([], ["ann", "bo", "cy", "di", "ed", "flo"])
  for name in ["ann", "di", "ed"] { expect class.review(name, "pass").status() == 200 }
  class.set_daily_limit(10)
  class
}

// ## What a class does

pub fn Class.set_daily_limit(self, notebooks: Int) {
  expect set_daily_limit_as(@teacher, notebooks).status() == 200
}

pub fn Class.set_opinions(self, opinions: Int) {
  expect set_opinions_as(@teacher, @topic, opinions).status() == 200
}

// Registers the pupil's first notebook in the topic, or replaces their returned one.
pub fn Class.register(edit self, pupil: Str) { @books[pupil] = hand_in(@pupils[pupil], @topic) }

pub fn Class.review(self, pupil: Str, verdict: Str) -> Reply {
  review_as(@teacher, @books[pupil], verdict)
}

pub fn Class.claim_book(self, checker: Str, pupil: Str) -> Reply {
  claim_as(@pupils[checker], @books[pupil])
}

pub fn Class.give_back(self, checker: Str, pupil: Str) -> Reply {
  give_back_as(@pupils[checker], @books[pupil])
}

// Sends a verdict, without claiming the notebook first.
pub fn Class.send_verdict(self, checker: Str, pupil: Str, verdict: Str = "pass") -> Reply {
  check_as(@pupils[checker], @books[pupil], verdict)
}

// Claims the notebook, and gives a verdict on it.
pub fn Class.check(self, checker: Str, pupil: Str, verdict: Str = "pass") -> Reply {
  expect @claim_book(checker, pupil).status() == 200
  reply = @send_verdict(checker, pupil, verdict)
  expect reply.status() == 200
  reply
}

// Bo passes Cy, who passes Flo, who passes Bo. Ann has passed Bo first, and Di has passed Cy.
pub fn Class.pass_in_a_ring(self) {
  for (checker, pupil) in [
    ("ann", "bo"),
    ("di", "cy"),
    ("bo", "cy"),
    ("cy", "flo"),
    ("flo", "bo"),
  ] {
    _ = @check(checker, pupil)
  }
}

// Takes the checker's name off the pupil's notebook.
pub fn Class.withdraw(self, checker: Str, pupil: Str) -> Reply {
  withdraw_as(@pupils[checker], @books[pupil])
}

// Lets time pass, after which everyone has to log in again.
pub fn Class.come_back_after(edit self, time: Duration) {
  scenarios.wait(time)
  @teacher = log_in("teacher")
  for name in @pupils.keys() { @pupils[name] = log_in(name) }
}

// ## What a class is shown

// What a reply shows of a notebook. It isn't the server's type, so a change to that one is noticed.
pub data ShownNotebook {
  id: Text,
  topic_id: Text,
  status: Text,
  chain: List<Text>,
  passed_by: List<Text>,
  disputed_by: List<Text>,
  claimed_by: Text?,
  returned_by: Text?,
}

ShownNotebook is Json { null_is_none = false }

// The pupil's notebook in the class's topic, as they see it themselves.
pub fn Class.notebook(self, pupil: Str) -> ShownNotebook {
  own = json.decode<List<ShownNotebook>>(@pupils[pupil].get("/me/notebooks").json_at("notebooks"))
  own.first_where(it => it.topic_id == @topic) else panic("the pupil has no notebook there")
}

// Whose notebooks the pupil is offered, in order.
pub fn Class.available_to(self, pupil: Str) -> List<Text> {
  owners(@pupils[pupil].get("/me/available"))
}

// Whose notebooks the pupil has claimed today.
pub fn Class.claimed_by(self, pupil: Str) -> List<Text> { owners(@pupils[pupil].get("/me/claims")) }

pub fn Class.claims_left(self, pupil: Str) -> Int {
  @pupils[pupil].get("/me/claims").int_at("claims_left")
}

// Who is confirmed in the first topic, as JSON.
pub fn Class.confirmed(self) -> Text { @teacher.get("/topics").json_at("topics.0.confirmed") }

// Whose notebooks are stuck, in order.
pub fn Class.stuck(self, query: Str = "") -> List<Text> {
  owners(@teacher.get("/review{query}"), "stuck")
}

// Whose notebooks a reply lists, in order.
pub fn owners(reply: Reply, list: Str = "notebooks") -> List<Text> {
  List.filled_by(reply.int_at("{list}.size"), i => reply.text_at("{list}.{i}.pupil"))
}

// One of the teacher's lists, as each pupil's name and how many passes depend on theirs.
pub fn ranking(queue: Reply, list: Str = "unverified") -> List<Text> {
  List.filled_by(queue.int_at("{list}.size"), i => {
    "{queue.text_at("{list}.{i}.notebook.pupil")} {queue.int_at("{list}.{i}.dependents")}"
  })
}
