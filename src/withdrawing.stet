// A checker withdrawing from a pass, by taking their name off it.
import error
import server/http { Request, Response, SignedIn }
import server/verbs { Verbs }
import ./daily_limit { claims_left }
import ./notebooks
import ./refusals { Refusal }
import ./state { database, day_of, State }

pub fn add_routes(edit router: http.Router<Text>) {
  router.write("DELETE /notebooks/:id/check", withdraw)
}

fn withdraw(caller: SignedIn<Text>, request: Request, id: Str) -> Response {
  database.write(request, caller, (state, tx) => {
    take_name_off(edit state, tx.user_id, id)
    http.json_of(200, notebooks.view_by_id(state, id, day_of(tx.now)))
  })
}

// The check's record stays, so it still counts toward the limit of the day when it was made.
fn take_name_off(edit state: State, checker: Str, id: Str) {
  // `State.rules` can't see the request, so this says that it's the notebook that was named.
  claim if succeeds {
    (old state).notebooks.row(id) is some(notebook)
      and state.topics.differs_only_at((old state).topics, notebook.topic)
      and (old state).topics.row(notebook.topic) is some(was)
      and state.topics.row(notebook.topic) is some(now)
      and was.passes.has_passed(checker, notebook.pupil)
      and now.passes.is_withdrawal_of(was.passes, checker, notebook.pupil)
  }

  claim if may_withdraw(old state, checker, id) { succeeds }

  // Nobody gains or loses a check by it, on any day.
  claim every pupil: Text {
    every day: Int {
      claims_left(state, pupil, day) == claims_left(old state, pupil, day)
    }
  }

  notebook = error.found(state.notebooks.get(id))
  var topic = state.topic(notebook.topic)
  if notebook.mark is :failed or topic.passes.is_verified(notebook.pupil) {
    fail Refusal.needs_no_check.to_error()
  }

  if not topic.passes.has_passed(checker, notebook.pupil) {
    fail Refusal.not_passed_by_you.to_error()
  }

  topic.passes =
    topic.passes.without_checker(checker, notebook.pupil) else fail Refusal.still_needed.to_error()
  state.topics.put(notebook.topic, topic)
}

spec fn may_withdraw(state: State, checker: Str, id: Str) -> Bool {
  state.notebooks.row(id) is some(notebook)
    and state.topics.row(notebook.topic) is some(topic)
    and notebook.mark is not :failed
    and not topic.passes.is_verified(notebook.pupil)
    and topic.passes.has_passed(checker, notebook.pupil)
    and topic.passes.has_other_support(checker, notebook.pupil)
}
