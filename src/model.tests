// A plain model of the class, written from the words of SPEC.md, NOTES.md and README.md. It calls
// nothing of the server's. main.tests takes both through the same days.

pub data Topic {
  statuses: Map<Text, Text> = Map(),     // for each pupil who has registered a notebook
  passed_by: List<(Text, Text)> = [],    // who has passed whom, including the teacher
  answers_for: List<(Text, Text)> = [],  // as `passed_by`, but it outlasts a lost pass
  disputes: List<(Text, Text)> = [],
  claims: List<(Text, Text)> = [],   // who has claimed whose notebook today
  bars: List<(Text, Text)> = [],     // whose pass of whom the teacher has overturned
  returns: List<(Text, Text)> = [],  // whose verdict returned whose notebook
  opinions: Int = 2,
}

// Tries every chain from the pupil to the teacher that repeats nobody and avoids these pupils.
fn Topic.traces_back(self, pupil: Str, avoided: List<Text>) -> Bool {
  not avoided.has(pupil) and @passed_by.any(((checker, passed)) => {
    passed == pupil and (checker == "teacher" or @traces_back(checker, avoided + [copy pupil]))
  })
}

pub fn Topic.has_pass(self, pupil: Str) -> Bool { @traces_back(pupil, []) }
pub fn Topic.is_verified(self, pupil: Str) -> Bool { @passed_by.has(("teacher", pupil)) }

pub fn Topic.falls_with(self, overturned: Str) -> List<Text> {
  @statuses.keys().sorted().filter(pupil => {
    pupil != overturned and @has_pass(pupil) and not @traces_back(pupil, [copy overturned])
  })
}

// The classmates who are paired with this pupil in one of a topic's lists.
pub fn checkers_in(pairs: [(Text, Text)], pupil: Str) -> List<Text> {
  pairs.filter(((a, b)) => a != "teacher" and b == pupil).map(((a, _)) => copy a).sorted()
}

pub fn Topic.is_disputed(self, pupil: Str) -> Bool { checkers_in(@disputes, pupil).size > 0 }

pub fn Topic.is_confirmed(self, pupil: Str) -> Bool {
  not @is_verified(pupil) and not @is_disputed(pupil) and checkers_in(@passed_by, pupil).size > 1
}

pub data Book { topic: Size, pupil: Text }

pub data Model {
  topics: List<Topic>,
  books: List<Book> = [],  // oldest first
  checkers_today: List<Text> = [],
  limit: Int = 3,
}

// ## Requests
// Each returns the refusals that the server may give, and only acts if there's none.

// These have a fixed place in the order of refusals.
const ordered_refusals: [Str] = [
  "403 check_overturned",
  "409 enough_opinions",
  "403 depends_on_it",
  "403 passed_you",
]

// An ordered refusal is given only if it's the first that applies, and those after it never are.
fn may_be_given(objections: [Text]) -> List<Text> {
  place = objections.find_where(it => ordered_refusals.has(it)) else return copy objections
  if place == 0 { [copy objections[0]] } else { copy objections[..place] }
}

fn Model.is_barred(self, checker: Str, book: Book) -> Bool {
  @topics[book.topic].bars.has((checker, book.pupil))
}

fn Model.has_enough_opinions(self, book: Book) -> Bool {
  (topic, pupil) = (@topics[book.topic], book.pupil)
  wants_one =
    checkers_in(topic.passed_by, pupil).size < topic.opinions and not topic.is_disputed(pupil)
  topic.statuses[pupil] == "passed" and not wants_one
}

fn Model.has_stake(self, checker: Str, book: Book) -> Bool {
  @topics[book.topic].falls_with(book.pupil).has(checker)
}

fn Model.was_passed_by_owner(self, checker: Str, book: Book) -> Bool {
  checkers_in(@topics[book.topic].passed_by, checker).has(book.pupil)
}

pub fn Model.register(edit self, book: Book) -> List<Text> {
  edit topic = @topics[book.topic]
  match topic.statuses.get(book.pupil) else "returned" {
    "passed" => return ["409 already_passed"]
    "waiting" | "reopened" => return ["409 already_waiting"]
    else => topic.statuses[book.pupil] = "waiting"
  }

  topic.returns.retain(((_, pupil)) => pupil != book.pupil)
  topic.answers_for.retain(((_, pupil)) => pupil != book.pupil)
  @books.retain(other => other != book)
  @books.push(book)
  []
}

// Every refusal that applies to both a claim and a verdict, in order.
pub fn Model.objections(self, checker: Str, book: Book) -> List<Text> {
  (topic, pupil) = (@topics[book.topic], book.pupil)
  var found = List<Text>()
  if checker == pupil { found.push("403 own_work") }
  if not topic.has_pass(checker) { found.push("403 topic_not_passed") }
  if topic.statuses[pupil] == "returned" or topic.is_verified(pupil) {
    found.push("409 needs_no_check")
  }

  if @is_barred(checker, book) { found.push("403 check_overturned") }
  if (topic.passed_by + topic.disputes).has((checker, pupil)) { found.push("409 already_checked") }
  if @has_enough_opinions(book) { found.push("409 enough_opinions") }
  if @has_stake(checker, book) { found.push("403 depends_on_it") }
  if @was_passed_by_owner(checker, book) { found.push("403 passed_you") }
  if checkers_in(topic.claims, pupil).any(other => other != checker) { found.push("409 taken") }
  found
}

pub fn Model.claim_book(edit self, checker: Str, book: Book) -> List<Text> {
  var refusals = @objections(checker, book)
  is_new = not @claimed_by(checker).has(book)
  if is_new and @claims_left(checker) == 0 { refusals.push("409 daily_limit") }
  if is_new and refusals.is_empty() { @topics[book.topic].claims.push((checker, book.pupil)) }
  may_be_given(refusals)
}

pub fn Model.give_back(edit self, checker: Str, book: Book) -> List<Text> {
  if not @claimed_by(checker).has(book) { return ["409 not_claimed"] }
  @topics[book.topic].claims.retain(((_, pupil)) => pupil != book.pupil)
  []
}

pub fn Model.check(edit self, checker: Str, book: Book, verdict: Str) -> List<Text> {
  var refusals = @objections(checker, book)
  if not @claimed_by(checker).has(book) { refusals.push("409 not_claimed") }
  if @checkers_today.count(it => it == checker) >= @limit { refusals.push("409 daily_limit") }
  if not refusals.is_empty() { return may_be_given(refusals) }

  @checkers_today.push(checker)
  edit topic = @topics[book.topic]
  topic.claims.retain(((_, pupil)) => pupil != book.pupil)
  if verdict == "pass" {
    topic.passed_by.push((checker, book.pupil))
    topic.answers_for.push((checker, book.pupil))
    topic.statuses[book.pupil] = "passed"
  } else if topic.has_pass(book.pupil) {
    topic.disputes.push((checker, book.pupil))
  } else {
    topic.statuses[book.pupil] = "returned"
    topic.returns.push((checker, book.pupil))
    topic.disputes.retain(((_, pupil)) => pupil != book.pupil)
  }

  []
}

pub fn Model.withdraw(edit self, checker: Str, book: Book) -> List<Text> {
  var topic = copy @topics[book.topic]
  if topic.statuses[book.pupil] == "returned" or topic.is_verified(book.pupil) {
    return ["409 needs_no_check"]
  }

  names = checkers_in(topic.passed_by, book.pupil)
  if not names.has(checker) { return ["409 not_passed_by_you"] }
  if names.size == 1 { return ["409 still_needed"] }

  // Every standing pass still has to trace back to the teacher.
  topic.passed_by.retain(((a, b)) => a != checker or b != book.pupil)
  if topic.statuses.any((pupil, status) => status == "passed" and not topic.has_pass(pupil)) {
    return ["409 still_needed"]
  }

  topic.answers_for.retain(((a, b)) => a != checker or b != book.pupil)
  @topics[book.topic] = topic
  []
}

// This is never refused. It returns who is reopened.
pub fn Model.review(edit self, book: Book, verdict: Str) -> List<Text> {
  edit topic = @topics[book.topic]
  topic.disputes.retain(((_, pupil)) => pupil != book.pupil)
  topic.claims.retain(((_, pupil)) => pupil != book.pupil)
  topic.returns.retain(((_, pupil)) => pupil != book.pupil)
  if verdict == "pass" {
    topic.passed_by.push(("teacher", book.pupil))
    topic.statuses[book.pupil] = "passed"
    return []
  }

  for checker in checkers_in(topic.answers_for, book.pupil) {
    topic.bars.push((checker, book.pupil))
  }

  reopened = topic.falls_with(book.pupil)
  for other in reopened { topic.statuses[other] = "reopened" }
  topic.statuses[book.pupil] = "returned"
  fallen = reopened + [copy book.pupil]
  topic.passed_by.retain(((a, b)) => not fallen.has(a) and not fallen.has(b))
  topic.disputes.retain(((disputer, _)) => not fallen.has(disputer))
  topic.claims.retain(((checker, _)) => not fallen.has(checker))
  reopened
}

pub fn Model.pass_midnight(edit self) {
  @checkers_today.clear()
  for edit topic in @topics { topic.claims.clear() }
}

// ## Lists
// The sorts are stable, so of two notebooks that tie, the older comes first.

pub fn Model.claimed_by(self, checker: Str) -> List<Book> {
  @books.filter(book => @topics[book.topic].claims.has((checker, book.pupil)))
}

pub fn Model.books_passed_by(self, checker: Str) -> List<Book> {
  @books.filter(book => @topics[book.topic].passed_by.has((checker, book.pupil)))
}

pub fn Model.claims_left(self, checker: Str) -> Int {
  max(@limit - @checkers_today.count(it => it == checker) - @claimed_by(checker).size, 0)
}

pub fn Model.available_to(self, checker: Str) -> List<Book> {
  @books
    .filter(book => @objections(checker, book).is_empty() and not @claimed_by(checker).has(book))
    .sorted_by(book => checkers_in(@topics[book.topic].passed_by, book.pupil).size)
    .sorted_by(book => @topics[book.topic].has_pass(book.pupil))
}

pub fn Model.dependents(self, book: Book) -> Int { @topics[book.topic].falls_with(book.pupil).size }

pub fn Model.queue(self) -> List<Book> {
  unverified = @books.filter(book => {
    @topics[book.topic].has_pass(book.pupil) and not @topics[book.topic].is_verified(book.pupil)
  })

  unverified.sorted_by(book => {
    (-@dependents(book), checkers_in(@topics[book.topic].disputes, book.pupil).is_empty())
  })
}

pub fn Model.disputes(self) -> List<Book> {
  disputed = @books.filter(book => {
    topic = @topics[book.topic]
    topic.statuses[book.pupil] == "passed" and topic.is_disputed(book.pupil)
  })

  disputed.sorted_by(book => -@dependents(book))
}

pub fn Model.unstarted(self) -> List<Book> {
  var found = List<Book>()
  for i, topic in @topics {
    if topic.statuses.keys().any(pupil => topic.has_pass(pupil)) { continue }
    waiting = @books.filter(book => book.topic == i and topic.statuses[book.pupil] != "returned")
    found.extend(waiting.first_items(1))
  }

  found
}

pub fn Model.waiting(self) -> List<Book> {
  @books.filter(book => @topics[book.topic].statuses[book.pupil] is "waiting" | "reopened")
}

pub fn Model.stuck(self) -> List<Book> {
  @waiting().filter(book => {
    topic = @topics[book.topic]
    holders = topic.statuses.keys().filter(pupil => topic.has_pass(pupil))
    holders.size > 0 and holders.all(it => (topic.bars + topic.disputes).has((it, book.pupil)))
  })
}
