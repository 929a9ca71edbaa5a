// Pupils claiming and checking their classmates' notebooks.
import error
import json { Json }
import server/http { Request, Response, SignedIn, Staff }
import server/verbs { Verbs }
import ./notebooks { Decision, NotebookList, NotebookView, PageQuery }
import ./refusals { Eligibility, find_checkable, Refusal }
import ./rules
import ./state { Bar, Check, Claim, database, day_of, Notebook, State, Topic, Verdict }

pub fn add_routes(edit router: http.Router<Text>) {
  router.read("GET /me/available", list_available)
  router.read("GET /me/claims", list_claims)
  router.write("POST /notebooks/:id/claim", claim_notebook)
  router.write("DELETE /notebooks/:id/claim", give_back)
  router.write("POST /notebooks/:id/check", give_verdict)
  router.write("DELETE /notebooks/:id/check", withdraw)
  router.read("GET /daily-limit", show_limit)
  router.write("PUT /daily-limit", set_limit)
}

fn claims_left(state: State, checker: Str, today: Int) -> Int {
  open_claims = state.notebooks.count_by(it => it.claimant_and_day, (checker, today))
  used = state.checks_made(checker, today) + open_claims
  max(state.daily_limit - used, 0)  // The teacher may have lowered the limit.
}

const default_page_size = 20

// The unclaimed notebooks that the caller is fit to check, oldest first. Those that have a pass,
// and so only need a second opinion, come last, with the fewest checkers first.
fn list_available(caller: SignedIn<Text>, request: Request, query: PageQuery) -> NotebookList {
  today = day_of(Clock.now())
  database.read(request, state => {
    var found = List<(Int, Text, Notebook)>()
    for (topic_id, topic) in state.topics.all().to_list() {
      eligibility = Eligibility(topic, caller.id, today)
      for (id, notebook) in state.notebooks_in(topic_id) {
        is_free = notebook.claimant(today) is none
        if is_free and eligibility.why_not(state, notebook) is none {
          // A first check has none.
          checker_count = eligibility.checker_counts.get(notebook.pupil) else 0
          found.push((checker_count, id, notebook))
        }
      }
    }

    found.sort_by(((checker_count, id, _)) => (checker_count, id[..]))
    page = found.first_items(query.limit else default_page_size)
      .map(((_, id, notebook)) => (copy id, copy notebook))
    NotebookList { notebooks: notebooks.views(state, page, today) }
  })
}

data ClaimList is Json { notebooks: List<NotebookView>, claims_left: Int }

fn list_claims(caller: SignedIn<Text>, request: Request) -> ClaimList {
  today = day_of(Clock.now())
  database.read(request, state => {
    rows = state.notebooks.all_with_key(it => it.claimant_and_day, (caller.id, today)).to_list()
    ClaimList {
      notebooks: notebooks.views(state, rows, today),
      claims_left: claims_left(state, caller.id, today),
    }
  })
}

// Claiming a notebook again changes nothing, so a lost reply costs the pupil nothing.
fn claim_notebook(caller: SignedIn<Text>, request: Request, id: Str) -> Response {
  database.write(request, caller, (state, tx) => {
    (checker, today) = (tx.user_id, day_of(tx.now))
    var (notebook, topic) = find_checkable(state, checker, today, id)
    if notebook.claimant(today) is none {
      if claims_left(state, checker, today) == 0 { fail Refusal.daily_limit.to_error() }
      notebook.last_claim = Claim { checker, day: today }
      state.notebooks.put(id, notebook)
    }

    http.json_of(200, notebooks.view(state, topic, id, notebook, today))
  })
}

fn give_back(caller: SignedIn<Text>, request: Request, id: Str) -> Response {
  database.write(request, caller, (state, tx) => {
    notebook = error.found(state.notebooks.get(id))
    if notebook.claimant(day_of(tx.now)) != tx.user_id { fail Refusal.not_claimed.to_error() }
    state.notebooks.put(id, Notebook { ..notebook, last_claim: none })
    http.empty(204)
  })
}

fn give_verdict(caller: SignedIn<Text>, request: Request, id: Str, decision: Decision) -> Response {
  database.write(request, caller, (state, tx) => {
    (today, check_id) = (day_of(tx.now), tx.new_id())
    make_check(edit state, tx.user_id, today, check_id, id, decision.verdict)
    http.json_of(200, notebooks.view_by_id(state, id, today))
  })
}

fn make_check(
  edit state: State,
  checker: Str,
  today: Int,
  check_id: Str,
  id: Str,
  verdict: Verdict,
) {
  // `State.rules` ties the rest to the record, but can't see the request that it should match.
  claim if succeeds {
    (old state).notebooks.row(id) is some(notebook)
      and state.checks.row((checker, today, check_id))
        == Check { topic: notebook.topic, pupil: notebook.pupil, verdict }
  }

  // Refusing everything would keep those rules too.
  claim if is_due(old state, checker, today, id) { succeeds }

  // The proofs of `State.rules` need these, which say what was tested and what's changed.
  claim if succeeds and (old state).notebooks.row(id) is some(was) {
    state.notebooks.differs_only_at((old state).notebooks, id)
      and was.last_claim == Claim { checker, day: today }
      and state.notebooks.row(id) is some(now)
      and now.last_claim is none
      and (every disputer in now.disputed_by {
        disputer == checker or was.disputed_by.has(disputer)
      })
      and (now.mark is :failed
        or every disputer in was.disputed_by { now.disputed_by.has(disputer) })
  }

  claim if succeeds {
    state.checks.differs_only_at((old state).checks, (checker, today, check_id))
      and state.checks.count_in(:under((checker, today)))
        == (old state).checks.count_in(:under((checker, today))) + 1
  }

  claim if succeeds
      and (old state).notebooks.row(id) is some(notebook)
      and (old state).topics.row(notebook.topic) is some(topic)
      and topic.passes.has(notebook.pupil) {
    if topic.passes.without(notebook.pupil) returns left { left.has(checker) }
  }

  claim if succeeds and rules.is_consistent(old state) {
    rules.has_no_stale_claims_or_disputes(state)
  }

  claim if succeeds and rules.overturns_stick(old state) { rules.overturns_stick(state) }

  var (notebook, topic) = find_checkable(state, checker, today, id)
  if notebook.claimant(today) is none { fail Refusal.not_claimed.to_error() }

  // The limit may have been lowered since the claim.
  if state.checks_made(checker, today) >= state.daily_limit { fail Refusal.daily_limit.to_error() }

  check = Check { topic: notebook.topic, pupil: notebook.pupil, verdict }
  state.checks.insert((checker, today, check_id), check)

  match verdict {
    :pass => {
      topic.passes.add_checker(checker, notebook.pupil)
      state.topics.put(notebook.topic, topic)
      notebook.mark = :passed
      notebook.fallen_checkers.retain(other => other != checker)  // so that it can be taken off
    }
    // Only the teacher can take a pass away, so this just tells her of the dispute.
    :fail if topic.passes.has(notebook.pupil) => notebook.disputed_by.push(checker)
    :fail => {
      notebook.mark = :failed
      notebook.returned_by = checker
      notebook.disputed_by = []
    }
  }

  notebook.last_claim = none
  state.notebooks.put(id, notebook)
}

// Whether a pupil who has a pass, and is under the limit, has claimed a classmate's notebook that
// needs a first check, or could use their second opinion, and isn't barred from it.
spec fn is_due(state: State, checker: Str, today: Int, id: Str) -> Bool {
  state.notebooks.row(id) is some(notebook)
    and state.topics.row(notebook.topic) is some(topic)
    and topic.passes.has(checker)
    and notebook.pupil != checker
    and notebook.mark is not :failed
    and not topic.passes.is_verified(notebook.pupil)
    and not topic.passes.has_passed(checker, notebook.pupil)
    and not notebook.disputed_by.has(checker)
    and not state.bars.has(Bar { topic: notebook.topic, pupil: notebook.pupil, checker })
    and (if topic.passes.has(notebook.pupil) {
      topic.passes.checkers_of(notebook.pupil).size < topic.opinions
        and notebook.disputed_by.is_empty()
        and topic.passes.without(notebook.pupil) returns _
        and topic.passes.without(notebook.pupil).has(checker)
        and not topic.passes.has_passed(notebook.pupil, checker)
    })
    and notebook.last_claim == Claim { checker, day: today }
    and state.checks.count_in(:under((checker, today))) < state.daily_limit
}

fn withdraw(caller: SignedIn<Text>, request: Request, id: Str) -> Response {
  database.write(request, caller, (state, tx) => {
    take_name_off(edit state, tx.user_id, id)
    http.json_of(200, notebooks.view_by_id(state, id, day_of(tx.now)))
  })
}

// The check's record stays, so it still counts toward the limit of the day when it was made.
fn take_name_off(edit state: State, checker: Str, id: Str) {
  // `State.rules` can't see the request, so this says that it's the notebook that was named.
  claim if succeeds {
    (old state).notebooks.row(id) is some(notebook)
      and state.topics.differs_only_at((old state).topics, notebook.topic)
      and (old state).topics.row(notebook.topic) is some(was)
      and state.topics.row(notebook.topic) is some(now)
      and was.passes.has_passed(checker, notebook.pupil)
      and now.passes.is_withdrawal_of(was.passes, checker, notebook.pupil)
  }

  claim if may_withdraw(old state, checker, id) { succeeds }

  // Nobody gains or loses a check by it, on any day.
  claim every pupil: Text {
    every day: Int {
      claims_left(state, pupil, day) == claims_left(old state, pupil, day)
    }
  }

  notebook = error.found(state.notebooks.get(id))
  var topic = state.topic(notebook.topic)
  if notebook.mark is :failed or topic.passes.is_verified(notebook.pupil) {
    fail Refusal.needs_no_check.to_error()
  }

  if not topic.passes.has_passed(checker, notebook.pupil) {
    fail Refusal.not_passed_by_you.to_error()
  }

  topic.passes =
    topic.passes.without_checker(checker, notebook.pupil) else fail Refusal.still_needed.to_error()
  state.topics.put(notebook.topic, topic)
}

spec fn may_withdraw(state: State, checker: Str, id: Str) -> Bool {
  state.notebooks.row(id) is some(notebook)
    and state.topics.row(notebook.topic) is some(topic)
    and notebook.mark is not :failed
    and not topic.passes.is_verified(notebook.pupil)
    and topic.passes.has_passed(checker, notebook.pupil)
    and topic.passes.has_other_support(checker, notebook.pupil)
}

data DailyLimit is Json { notebooks: Size }

fn show_limit(_: SignedIn<Text>) -> DailyLimit {
  DailyLimit { notebooks: database.state().daily_limit }
}

fn set_limit(teacher: Staff<Text>, request: Request, limit: DailyLimit) -> Response {
  database.write(request, teacher, (state, _) => {
    state.daily_limit = limit.notebooks
    http.json_of(200, limit)
  })
}
