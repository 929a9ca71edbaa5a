// Tests of the whole server: against a plain model, under faults, and with generated requests.
import json
import random
import tasks
import server/access_test { Customer }
import server/request_search
import server/scenarios { Reply, kill, start }
import ./classroom {
  Class, add_topic, check_as, claim_as, hand_in, log_in, new_class, new_pupil, owners, ranking,
  review_as, status_of, with_server,
}

// One topic, written from the words of SPEC.md and NOTES.md. It calls nothing of the server's.
type Model {
  statuses: Map<Text, Text>,
  supports: List<(Text, Text)> = [],  // who has passed whom
  doubts: List<(Text, Text)> = [],
  checkers_today: List<Text> = [],
}

// Tries every chain from the pupil to the teacher that repeats nobody and avoids these pupils.
fn Model.traces_back(self, pupil: Str, avoided: List<Text>) -> Bool {
  not avoided.has(pupil) and @supports.any(((checker, passed)) => {
    passed == pupil and (checker == "teacher" or @traces_back(checker, avoided + [copy pupil]))
  })
}

fn Model.has_pass(self, pupil: Str) -> Bool { @traces_back(pupil, []) }
fn Model.is_verified(self, pupil: Str) -> Bool { @supports.has(("teacher", pupil)) }

fn Model.falls_with(self, overturned: Str) -> List<Text> {
  @statuses.keys().filter(pupil => {
    pupil != overturned and @has_pass(pupil) and not @traces_back(pupil, [copy overturned])
  })
}

// Returns whether the check is allowed.
fn Model.check(edit self, checker: Str, pupil: Str, verdict: Str) -> Bool {
  if checker == pupil or not @has_pass(checker) or @checkers_today.count(it => it == checker) == 3 {
    return false
  }

  if @statuses[pupil] == "returned" or @is_verified(pupil) { return false }
  if @supports.has((checker, pupil)) or @doubts.has((checker, pupil)) { return false }
  @checkers_today.push(checker)
  if verdict == "pass" {
    @supports.push((checker, pupil))
    @statuses[pupil] = "passed"
  } else if @has_pass(pupil) {
    @doubts.push((checker, pupil))
  } else {
    @statuses[pupil] = "returned"
  }

  true
}

// Returns who is reopened.
fn Model.review(edit self, pupil: Str, verdict: Str) -> List<Text> {
  @doubts.retain(((_, doubted)) => doubted != pupil)
  if verdict == "pass" {
    @supports.push(("teacher", pupil))
    @statuses[pupil] = "passed"
    return []
  }

  reopened = @falls_with(pupil)
  for other in reopened { @statuses[other] = "reopened" }
  @statuses[pupil] = "returned"
  fallen = reopened + [copy pupil]
  @supports.retain(((a, b)) => not fallen.has(a) and not fallen.has(b))
  @doubts.retain(((a, b)) => not fallen.has(a) and not fallen.has(b))
  reopened
}

fn texts_at(reply: Reply, path: Str) -> List<Text> { json.decode<List<Text>>(reply.json_at(path)) }

fn expect_agreement(class: Class, model: Model) {
  books = class.teacher.get("/topics/{class.topic}/notebooks")
  expect owners(books).sorted() == model.statuses.keys()
  for i, pupil in owners(books) {
    expect books.text_at("notebooks.{i}.status") == model.statuses[pupil]
    chain = texts_at(books, "notebooks.{i}.chain") + ["teacher"]
    expect (chain[0] == pupil) == model.has_pass(pupil) and Set.of(chain).size == chain.size
    for j in 1..chain.size { expect model.supports.has((chain[j], chain[j - 1])) }
  }

  verified = model.statuses.keys().filter(it => model.is_verified(it))
  unverified = model.statuses.keys().filter(it => model.has_pass(it) and not verified.has(it))
  board = class.teacher.get("/topics")
  expect texts_at(board, "topics.0.verified") == verified
  expect texts_at(board, "topics.0.unverified") == unverified

  // The notebooks are listed oldest first, and the sort is stable.
  ranked = owners(books).filter(it => unverified.has(it)).sorted_by(pupil => {
    (-model.falls_with(pupil).size, not model.doubts.any(((_, doubted)) => doubted == pupil))
  })

  expect ranking(class.teacher.get("/review"))
    == ranked.map(it => "{it} {model.falls_with(it).size}")
}

test "a few busy days agree with the model" (seed: u64) with scenarios {
  set_time_limit(2m)
  with_server(() => {
    names: [Str] = ["ann", "bo", "cy", "di", "ed", "fay"]
    var class = new_class([], names), rng = random.new(seed)
    var model = Model { statuses: Map.of(names, name => (copy name, "waiting")) }
    for step in 1..=120 {
      (checker, pupil) = (names[rng.below(names.size)], names[rng.below(names.size)])
      if step % 40 == 0 {
        kill()
        start([])
        class.come_back_after(24h)
        model.checkers_today.clear()
      } else if model.statuses[pupil] == "returned" and rng.below(2) == 0 {
        class.books[pupil] = hand_in(class.pupils[pupil], class.topic)
        model.statuses[pupil] = "waiting"
      } else if model.supports.is_empty() or rng.below(8) == 0 {
        verdict = if model.supports.is_empty() or rng.below(3) == 0 { "pass" } else { "fail" }
        expect texts_at(class.review(pupil, verdict), "reopened") == model.review(pupil, verdict)
      } else {
        verdict = if rng.below(5) == 0 { "fail" } else { "pass" }
        is_allowed = model.check(checker, pupil, verdict)
        expect (class.claim_book(checker, pupil).status() == 200) == is_allowed
        reply = check_as(class.pupils[checker], class.books[pupil], verdict)
        expect (reply.status() == 200) == is_allowed
      }

      expect_agreement(class, model)
    }
  })
}

fn pass_with_key(class: Class, pupil: Str) -> Reply {
  check_as(class.pupils["ann"].with_header("idempotency-key", pupil), class.books[pupil], "pass")
}

test "whatever fails, an acknowledged check is kept, and a retry isn't counted twice"
    with scenarios {
  with_server(() => {
    names: [Str] = ["bo", "cy"]
    class = new_class(["ann"], names)
    for name in names { _ = class.claim_book("ann", name) }
    replies = simulate(() => tasks.map_index(2, i => pass_with_key(class, names[i])))
    for i, reply in replies {
      if reply.end is :status(200) { expect status_of(class.pupils[names[i]]) == "passed" }
    }

    for name in names {
      expect pass_with_key(class, name).text_at("status") == "passed"
    }

    expect class.pupils["ann"].get("/me/claims").int_at("claims_left") == 1
  })
}

test "whatever fails, an overturn happens whole or not at all" with scenarios {
  with_server(() => {
    class = new_class(["ann"], ["bo", "cy"])
    _ = class.check("ann", "bo")
    _ = class.check("bo", "cy")
    reply = simulate(() => class.review("bo", "fail"))
    statuses = "{status_of(class.pupils["bo"])} {status_of(class.pupils["cy"])}"
    expect statuses == "returned reopened"
      or (statuses == "passed passed" and reply.end is not :status(200))
  })
}

// A topic with a chain of passes, a claim that was given back and one that's open.
fn set_up_group(name: Str) -> Customer {
  teacher = log_in("teacher")
  topic = add_topic(teacher, "{name}'s topic")
  pupils = List.filled_by(3, i => new_pupil(teacher, "{name}{i}"))
  books = pupils.map(pupil => hand_in(pupil, topic))
  _ = review_as(teacher, books[0], "pass")
  _ = claim_as(pupils[0], books[1])
  _ = check_as(pupils[0], books[1], "pass")
  _ = claim_as(pupils[1], books[2])
  _ = pupils[1].delete("/notebooks/{books[2]}/claim")
  _ = claim_as(pupils[0], books[2])
  teacher_only: [Str] = [
    "GET /review",
    "POST /notebooks/:id/review",
    "GET POST PUT /pupils/*",
    "POST /topics",
    "GET /topics/:id/notebooks",
    "PUT /daily-limit",
  ]
  Customer {
    people: [copy teacher] + pupils,
    refused: teacher_only.map(route => (copy pupils[0], copy route)),
  }
}

// The class shares everything, so this tests that strangers and pupils are refused where they
// should be.
test "each route is for whom it's meant" with scenarios {
  set_time_limit(5m)
  access_test.run(with_server, set_up_group, [:shared("/*")])
}

test "no sequence of requests breaks a rule" (seed: request_search.Seed) with scenarios {
  set_time_limit(5m)
  request_search.run(with_server, seed, set_up_group)
}
