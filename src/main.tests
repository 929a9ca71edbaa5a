// Tests of the whole server: against a plain model, under faults, and with generated requests.
import json
import random
import tasks
import server/access_test { Customer }
import server/request_search
import server/scenarios { Reply, TestClient, kill, start }
import ./classroom {
  Class, add_topic, check_as, claim_as, give_back_as, hand_in, log_in, new_class, new_pupil,
  ranking, refusal, review_as, set_opinions_as, with_server, withdraw_as,
}
import ./model { Book, checkers_in, Model, Topic }
import ./notebooks { NotebookView }

const pupil_names: [Str] = ["ann", "bo", "cy", "di", "ed", "fay"]

// The server and the model, side by side.
type Twins { class: Class, topic_ids: List<Text>, book_ids: Map<Book, Text> = Map(), model: Model }

fn new_twins() -> Twins {
  var class = new_class([], [])
  for name in pupil_names { class.pupils[name] = new_pupil(class.teacher, name) }
  topic_ids: List<Text> = [copy class.topic, add_topic(class.teacher, "Angles")]
  Twins { class, topic_ids, model: Model { topics: topic_ids.map(_ => Topic {}) } }
}

fn texts_at(reply: Reply, path: Str) -> List<Text> { json.decode<List<Text>>(reply.json_at(path)) }

// The model lists every refusal that applies, where the spec doesn't say which one comes first.
fn expect_outcome(reply: Reply, success: Int, refusals: [Text]) {
  if refusals.is_empty() {
    expect reply.status() == success
  } else {
    expect refusals.has(refusal(reply))
  }
}

fn Twins.register(edit self, book: Book) {
  path = "/topics/{@topic_ids[book.topic]}/notebooks"
  reply = @class.pupils[book.pupil].post(path, `{"exercise":"Page 12"}`)
  expect_outcome(reply, 201, @model.register(book))
  if reply.status() == 201 { @book_ids[book] = reply.text_at("id") }
}

fn Twins.claim_book(edit self, checker: Str, book: Book) {
  reply = claim_as(@class.pupils[checker], @book_ids[book])
  expect_outcome(reply, 200, @model.claim_book(checker, book))
}

fn Twins.give_back(edit self, checker: Str, book: Book) {
  reply = give_back_as(@class.pupils[checker], @book_ids[book])
  expect_outcome(reply, 204, @model.give_back(checker, book))
}

fn Twins.check(edit self, checker: Str, book: Book, verdict: Str) {
  reply = check_as(@class.pupils[checker], @book_ids[book], verdict)
  expect_outcome(reply, 200, @model.check(checker, book, verdict))
}

fn Twins.withdraw(edit self, checker: Str, book: Book) {
  reply = withdraw_as(@class.pupils[checker], @book_ids[book])
  expect_outcome(reply, 200, @model.withdraw(checker, book))
}

fn Twins.review(edit self, book: Book, verdict: Str) {
  reply = review_as(@class.teacher, @book_ids[book], verdict)
  expect texts_at(reply, "reopened") == @model.review(book, verdict)
  @expect_book(reply, "notebook", book)
  @expect_passes(reply, "topic", book.topic)
}

fn Twins.set_limit(edit self, limit: Int) {
  @class.set_daily_limit(limit)
  @model.limit = limit
}

fn Twins.set_opinions(edit self, topic: Size, opinions: Int) {
  expect set_opinions_as(@class.teacher, @topic_ids[topic], opinions).status() == 200
  @model.topics[topic].opinions = opinions
}

fn Twins.expect_book(self, reply: Reply, path: Str, book: Book) {
  shown = json.decode<NotebookView>(reply.json_at(path))
  (topic, pupil) = (@model.topics[book.topic], book.pupil)
  expect shown.id == @book_ids[book] and shown.topic_id == @topic_ids[book.topic]
  expect shown.pupil == pupil and shown.status.name == topic.statuses[pupil]
  expect shown.passed_by == checkers_in(topic.passed_by, pupil)
  expect shown.disputed_by == checkers_in(topic.disputes, pupil)
  expect shown.claimed_by == checkers_in(topic.claims, pupil).first()
  expect shown.returned_by == checkers_in(topic.returns, pupil).first()
  chain = shown.chain + ["teacher"]
  expect (chain[0] == pupil) == topic.has_pass(pupil) and Set.of(chain).size == chain.size
  for i in 1..chain.size { expect topic.passed_by.has((chain[i], chain[i - 1])) }
}

fn Twins.expect_books(self, reply: Reply, books: [Book], list: Str = "notebooks") {
  expect reply.int_at("{list}.size") == books.size
  for i, book in books { @expect_book(reply, "{list}.{i}", book) }
}

fn Twins.expect_ranking(self, reply: Reply, books: [Book], list: Str) {
  expect ranking(reply, list) == books.map(it => "{it.pupil} {@model.dependents(it)}")
  for i, book in books { @expect_book(reply, "{list}.{i}.notebook", book) }
}

fn Twins.expect_passes(self, reply: Reply, path: Str, topic_number: Size) {
  topic = @model.topics[topic_number]
  holders = topic.statuses.keys().sorted().filter(pupil => topic.has_pass(pupil))
  expect reply.int_at("{path}.opinions") == topic.opinions
  expect texts_at(reply, "{path}.verified") == holders.filter(it => topic.is_verified(it))
  expect texts_at(reply, "{path}.unverified") == holders.filter(it => not topic.is_verified(it))
  expect texts_at(reply, "{path}.confirmed") == holders.filter(it => topic.is_confirmed(it))
}

// Whatever the reason that no pupil may check a notebook, the teacher is shown it, or another that
// would start its topic, unless her page is full.
fn Twins.expect_nobody_stranded(self, queue: Reply, page_size: Int) {
  stuck = json.decode<List<NotebookView>>(queue.json_at("stuck"))
  unstarted = json.decode<List<NotebookView>>(queue.json_at("unstarted"))
  for book in @model.waiting() {
    if pupil_names.any(name => @model.objections(name, book).is_empty()) { continue }
    expect stuck.any(it => it.id == @book_ids[book])
      or unstarted.any(it => it.topic_id == @topic_ids[book.topic])
      or stuck.size == page_size
  }
}

// Compares all that the teacher and this pupil can see.
fn Twins.expect_agreement(self, name: Str, page_size: Int) {
  (teacher, pupil) = (@class.teacher, @class.pupils[name])
  board = pupil.get("/topics")
  for i, id in @topic_ids {
    @expect_passes(board, "topics.{i}", i)
    @expect_books(teacher.get("/topics/{id}/notebooks"), @model.books.filter(it => it.topic == i))
  }

  queue = teacher.get("/review?limit={page_size}")
  @expect_ranking(queue, @model.queue().first_items(page_size), "unverified")
  @expect_books(queue, @model.unstarted(), "unstarted")
  @expect_books(queue, @model.stuck().first_items(page_size), "stuck")
  @expect_nobody_stranded(queue, page_size)

  disputes = teacher.get("/disputes?limit={page_size}")
  @expect_ranking(disputes, @model.disputes().first_items(page_size), "disputes")
  expect disputes.int_at("total") == @model.disputes().size

  claims = pupil.get("/me/claims")
  @expect_books(claims, @model.claimed_by(name))
  expect claims.int_at("claims_left") == @model.claims_left(name)
  available = pupil.get("/me/available?limit={page_size}")
  @expect_books(available, @model.available_to(name).first_items(page_size))
  own = @model.books.filter(it => it.pupil == name).sorted_by(it => it.topic)
  @expect_books(pupil.get("/me/notebooks"), own)
  expect pupil.get("/daily-limit").int_at("notebooks") == @model.limit
}

// Usually one of the likely books, since most others would only be refused, but it may be any.
fn Twins.pick(self, edit rng: random.Rng, likely: [Book]) -> Book {
  books = if likely.is_empty() or rng.below(6) == 0 { @model.books[..] } else { likely }
  books[rng.below(books.size)]
}

fn Twins.take_step(edit self, edit rng: random.Rng, name: Str) {
  verdict = if rng.below(5) == 0 { "fail" } else { "pass" }
  (available, claimed) = (@model.available_to(name), @model.claimed_by(name))
  match rng.below(24) {
    0..=2 => @register(Book { topic: rng.below(@topic_ids.size), pupil: name })
    3..=6 => @claim_book(name, @pick(edit rng, available))
    7..=9 => @check(name, @pick(edit rng, claimed), verdict)
    10 => @give_back(name, @pick(edit rng, claimed))
    11 => @set_limit([0, 1, 2, 3, 3, 4, 5, 8][rng.below(8)])
    12 => @review(@pick(edit rng, []), if rng.below(3) == 0 { "pass" } else { "fail" })
    13 => @review(
      @pick(edit rng, @model.queue().first_items(2)),
      if rng.below(3) == 0 { "pass" } else { "fail" },
    )
    14 => @set_opinions(rng.below(@topic_ids.size), [1, 2, 2, 3, 3, 4, 5][rng.below(7)])
    15..=17 => @withdraw(name, @pick(edit rng, @model.books_passed_by(name)))
    else => if @model.unstarted().first() is some(book) and rng.below(2) == 0 {
      @review(book, "pass")
    } else {
      book = @pick(edit rng, available)
      @claim_book(name, book)
      @check(name, book, verdict)
    }
  }
}

test "a few busy days agree with the model" (seed: u64) with scenarios {
  set_time_limit(2m)
  with_server(() => {
    var twins = new_twins(), rng = random.new(seed)
    for name in pupil_names {
      for topic in 0..twins.topic_ids.size {
        if name != "fay" { twins.register(Book { topic, pupil: name }) }
      }
    }

    for step in 1..=230 {
      name = pupil_names[rng.below(pupil_names.size)]
      if step % 25 == 0 {
        kill()
        start([])
      }

      if step % 60 == 0 {
        twins.class.come_back_after(24h)
        twins.model.pass_midnight()
      } else {
        twins.take_step(edit rng, name)
      }

      twins.expect_agreement(name, [1, 2, 200, 200][rng.below(4)])
    }
  })
}

fn with_key(client: TestClient, key: Str) -> TestClient {
  client.with_header("idempotency-key", key)
}

fn pass_with_key(class: Class, pupil: Str) -> Reply {
  check_as(with_key(class.pupils["ann"], pupil), class.books[pupil], "pass")
}

test "whatever fails, an acknowledged check is kept, and a retry isn't counted twice"
    with scenarios {
  with_server(() => {
    names: [Str] = ["bo", "cy"]
    class = new_class(["ann"], names)
    for name in names { _ = class.claim_book("ann", name) }
    replies = simulate(() => tasks.map_index(2, i => pass_with_key(class, names[i])))
    for i, reply in replies {
      if reply.end is :status(200) { expect class.notebook(names[i]).status == "passed" }
    }

    for name in names {
      expect pass_with_key(class, name).text_at("status") == "passed"
    }

    expect class.claims_left("ann") == 1
  })
}

test "whatever fails, an overturn happens whole or not at all" with scenarios {
  with_server(() => {
    class = new_class(["ann"], ["bo", "cy"])
    _ = class.check("ann", "bo")
    _ = class.check("bo", "cy")
    reply = simulate(() => class.review("bo", "fail"))
    statuses = "{class.notebook("bo").status} {class.notebook("cy").status}"
    expect statuses == "returned reopened"
      or (statuses == "passed passed" and reply.end is not :status(200))
  })
}

test "whatever fails, a name that came off stays off, and its check still counts" with scenarios {
  with_server(() => {
    class = new_class(["ann", "di"], ["bo"])
    _ = class.claim_book("ann", "bo")
    _ = pass_with_key(class, "bo")
    _ = class.check("di", "bo")
    ann = with_key(class.pupils["ann"], "off")
    reply = simulate(() => withdraw_as(ann, class.books["bo"]))
    if reply.end is :status(200) { expect class.notebook("bo").passed_by == ["di"] }
    expect withdraw_as(ann, class.books["bo"]).status() == 200

    // A late repeat of the pass doesn't put the name back.
    _ = pass_with_key(class, "bo")
    expect class.notebook("bo").passed_by == ["di"] and class.claims_left("ann") == 2
  })
}

// The replies that the server holds, in memory and on disk, in case their requests are sent again.
fn kept_replies() -> Int { scenarios.stored_rows("kit_keys_used").size }

test "a pupil who repeats a claim under new keys can't fill the store" with scenarios {
  set_time_limit(2m)
  with_server(() => {
    class = new_class(["ann"], ["bo"])
    for i in 0..2_100 {
      _ = claim_as(with_key(class.pupils["ann"], "{i}"), class.books["bo"])
    }

    expect kept_replies() == 2_000
  })
}

test "the teacher has 2,000 keys a day, and using them up stops nothing else" with scenarios {
  set_time_limit(2m)
  with_server(() => {
    var class = new_class(["ann"], ["bo"])
    (anns, bos) = (class.books["ann"], class.books["bo"])
    for i in 0..2_000 {
      expect review_as(with_key(class.teacher, "{i}"), anns, "pass").status() == 200
    }

    expect refusal(review_as(with_key(class.teacher, "new"), anns, "fail")) == "429 too_many"
    expect review_as(with_key(class.teacher, "0"), anns, "pass").status() == 200
    expect review_as(class.teacher, anns, "pass").status() == 200
    expect claim_as(with_key(class.pupils["ann"], "new"), bos).status() == 200
    expect with_key(class.teacher, "new").post("/logout", "").status() == 204

    class.come_back_after(25h)
    expect review_as(with_key(class.teacher, "new"), bos, "pass").status() == 200
  })
}

// Each write that a pupil can make as often as they like, under a key of its own.
fn repeat_free_writes(class: Class, round: Int) {
  (ann, bos) = (log_in("ann"), class.books["bo"])
  _ = claim_as(with_key(ann, "claim{round}"), bos)
  _ = claim_as(with_key(ann, "again{round}"), bos)
  _ = give_back_as(with_key(ann, "back{round}"), bos)
  _ = with_key(log_in("ann"), "out{round}").post("/logout", "")
  if round % 50 == 0 {
    change = `{"old_password":"ann password","password":"ann password"}`
    _ = with_key(ann, "new{round}").put("/me/password", change)
  }
}

test "whatever a pupil repeats, every table stops growing" with scenarios {
  set_time_limit(5m)
  with_server(() => {
    class = new_class(["ann"], ["bo"])
    for round in 0..700 { repeat_free_writes(class, round) }
    rows = scenarios.stored_rows().size
    for round in 700..750 { repeat_free_writes(class, round) }
    expect scenarios.stored_rows().size == rows
  })
}

// A topic with a chain of passes, a name that was taken off, a claim that was given back and one
// that's open.
fn set_up_group(name: Str) -> Customer {
  teacher = log_in("teacher")
  topic = add_topic(teacher, "{name}'s topic")
  _ = set_opinions_as(teacher, topic, 3)
  pupils = List.filled_by(4, i => new_pupil(teacher, "{name}{i}"))
  books = pupils.map(pupil => hand_in(pupil, topic))
  _ = review_as(teacher, books[0], "pass")
  _ = claim_as(pupils[0], books[1])
  _ = check_as(pupils[0], books[1], "pass")
  for checker in pupils[..2] {
    _ = claim_as(checker, books[3])
    _ = check_as(checker, books[3], "pass")
  }

  _ = withdraw_as(pupils[1], books[3])
  _ = claim_as(pupils[1], books[3])
  _ = check_as(pupils[1], books[3], "pass")
  _ = claim_as(pupils[1], books[2])
  _ = give_back_as(pupils[1], books[2])
  _ = claim_as(pupils[0], books[2])
  teacher_only: [Str] = [
    "GET /review",
    "GET /disputes",
    "POST /notebooks/:id/review",
    "GET POST PUT /pupils/*",
    "POST /topics",
    "PUT /topics/:id/opinions",
    "GET /topics/:id/notebooks",
    "PUT /daily-limit",
  ]
  Customer {
    people: [copy teacher] + pupils,
    refused: teacher_only.map(route => (copy pupils[0], copy route)),
  }
}

// The class shares everything, so this tests that strangers and pupils are refused where they
// should be.
test "each route is for whom it's meant" with scenarios {
  set_time_limit(5m)
  access_test.run(with_server, set_up_group, [:shared("/*")])
}

test "no sequence of requests breaks a rule" (seed: request_search.Seed) with scenarios {
  set_time_limit(5m)
  request_search.run(with_server, seed, set_up_group)
}
