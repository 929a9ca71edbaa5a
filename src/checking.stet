// A pupil's verdict on a notebook that they have claimed.
import server/http { Request, Response, SignedIn }
import server/verbs { Verbs }
import ./notebooks { Decision }
import ./refusals { find_checkable, Refusal }
import ./rules
import ./state { Bar, Check, Claim, database, day_of, State, Verdict }

pub fn add_routes(edit router: http.Router<Text>) {
  router.write("POST /notebooks/:id/check", give_verdict)
}

fn give_verdict(caller: SignedIn<Text>, request: Request, id: Str, decision: Decision) -> Response {
  database.write(request, caller, (state, tx) => {
    (today, check_id) = (day_of(tx.now), tx.new_id())
    make_check(edit state, tx.user_id, today, check_id, id, decision.verdict)
    http.json_of(200, notebooks.view_by_id(state, id, today))
  })
}

fn make_check(
  edit state: State,
  checker: Str,
  today: Int,
  check_id: Str,
  id: Str,
  verdict: Verdict,
) {
  // `State.rules` ties the rest to the record, but can't see the request that it should match.
  claim if succeeds {
    (old state).notebooks.row(id) is some(notebook)
      and state.checks.row((checker, today, check_id))
        == Check { topic: notebook.topic, pupil: notebook.pupil, verdict }
  }

  // Refusing everything would keep those rules too.
  claim if is_due(old state, checker, today, id) { succeeds }

  // The proofs of `State.rules` need these, which say what was tested and what's changed.
  claim if succeeds and (old state).notebooks.row(id) is some(was) {
    state.notebooks.differs_only_at((old state).notebooks, id)
      and was.last_claim == Claim { checker, day: today }
      and state.notebooks.row(id) is some(now)
      and now.last_claim is none
      and (every disputer in now.disputed_by {
        disputer == checker or was.disputed_by.has(disputer)
      })
      and (now.mark is :failed
        or every disputer in was.disputed_by { now.disputed_by.has(disputer) })
  }

  claim if succeeds {
    state.checks.differs_only_at((old state).checks, (checker, today, check_id))
      and state.checks.count_in(:under((checker, today)))
        == (old state).checks.count_in(:under((checker, today))) + 1
  }

  claim if succeeds
      and (old state).notebooks.row(id) is some(notebook)
      and (old state).topics.row(notebook.topic) is some(topic)
      and topic.passes.has(notebook.pupil) {
    if topic.passes.without(notebook.pupil) returns left { left.has(checker) }
  }

  claim if succeeds and rules.is_consistent(old state) {
    rules.has_no_stale_claims_or_disputes(state)
  }

  claim if succeeds and rules.overturns_stick(old state) { rules.overturns_stick(state) }

  var (notebook, topic) = find_checkable(state, checker, today, id)
  if notebook.claimant(today) is none { fail Refusal.not_claimed.to_error() }

  // The limit may have been lowered since the claim.
  if state.checks_made(checker, today) >= state.daily_limit { fail Refusal.daily_limit.to_error() }

  check = Check { topic: notebook.topic, pupil: notebook.pupil, verdict }
  state.checks.insert((checker, today, check_id), check)

  match verdict {
    :pass => {
      topic.passes.add_checker(checker, notebook.pupil)
      state.topics.put(notebook.topic, topic)
      notebook.mark = :passed
      notebook.fallen_checkers.retain(other => other != checker)  // so that it can be taken off
    }
    // Only the teacher can take a pass away, so this just tells her of the dispute.
    :fail if topic.passes.has(notebook.pupil) => notebook.disputed_by.push(checker)
    :fail => {
      notebook.mark = :failed
      notebook.returned_by = checker
      notebook.disputed_by = []
    }
  }

  notebook.last_claim = none
  state.notebooks.put(id, notebook)
}

// Whether a pupil who has a pass, and is under the limit, has claimed a classmate's notebook that
// needs a first check, or could use their second opinion, and isn't barred from it.
spec fn is_due(state: State, checker: Str, today: Int, id: Str) -> Bool {
  state.notebooks.row(id) is some(notebook)
    and state.topics.row(notebook.topic) is some(topic)
    and topic.passes.has(checker)
    and notebook.pupil != checker
    and notebook.mark is not :failed
    and not topic.passes.is_verified(notebook.pupil)
    and not topic.passes.has_passed(checker, notebook.pupil)
    and not notebook.disputed_by.has(checker)
    and not state.bars.has(Bar { topic: notebook.topic, pupil: notebook.pupil, checker })
    and (if topic.passes.has(notebook.pupil) {
      topic.passes.checkers_of(notebook.pupil).size < topic.opinions
        and notebook.disputed_by.is_empty()
        and topic.passes.without(notebook.pupil) returns _
        and topic.passes.without(notebook.pupil).has(checker)
        and not topic.passes.has_passed(notebook.pupil, checker)
    })
    and notebook.last_claim == Claim { checker, day: today }
    and state.checks.count_in(:under((checker, today))) < state.daily_limit
}
