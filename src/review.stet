// The teacher's own checks.
import error
import json { Json }
import server/http { Request, Response, Staff }
import server/store
import server/verbs { Verbs }
import ./notebooks { Decision, NotebookView }
import ./passes { Passes }
import ./rules
import ./state { Bar, database, day_of, Mark, Notebook, State, Verdict }
import ./topics { TopicView }

pub fn add_routes(edit router: http.Router<Text>) {
  router.write("POST /notebooks/:id/review", review)
}

data Outcome is Json { notebook: NotebookView, reopened: List<Text>, topic: TopicView }

fn review(teacher: Staff<Text>, request: Request, id: Str, decision: Decision) -> Response {
  database.write(request, teacher, (state, tx) => {
    reopened = decide(edit state, id, decision.verdict)
    notebook = notebooks.view_by_id(state, id, day_of(tx.now))
    topic = topics.view(state, notebook.topic_id, state.topic(notebook.topic_id))
    http.json_of(200, Outcome { notebook, reopened: state.names_of(reopened).sorted(), topic })
  })
}

// The teacher needs no claim and has no limit, and her verdict replaces any earlier one. Returns
// the other pupils whose passes are reopened.
fn decide(edit state: State, id: Str, verdict: Verdict) -> List<Text> {
  // Its promises to the teacher.
  claim succeeds == (old state).notebooks.has(id)
  claim if succeeds { gives_verdict(old state, state, id, verdict) }
  claim if succeeds { lists_reopened(old state, state, id, result) }
  claim if succeeds { bars_just_its_checkers(old state, state, id, verdict) }
  claim clears_just_its_returner(old state, state, id)
  claim ends_its_disputes(old state, state, id)
  claim remembers_who_fell(old state, state)

  // Steps that the proofs of `State.rules` need.
  claim marks_no_other(old state, state, id)
  claim if succeeds { counts_as_review(old state, state, id, verdict) }
  claim every bar: Bar {
    if state.bars.has(bar) and not (old state).bars.has(bar) {
      rules.is_earned(old state, state, bar)
    }
  }

  var notebook = error.found(state.notebooks.get(id))
  var topic = state.topic(notebook.topic), reopened = List<Text>()
  earlier = copy topic.passes
  match verdict {
    :pass => {
      topic.passes.verify(notebook.pupil)
      notebook.mark = :passed
    }
    :fail => {
      bar_checkers(edit state.bars, notebook, earlier)
      if topic.passes.has(notebook.pupil) {
        reopened = topic.passes.dependents(notebook.pupil)
        topic.passes = topic.passes.without(notebook.pupil)
      }

      notebook.mark = :failed
    }
  }

  state.topics.put(notebook.topic, topic)
  notebook.last_claim = none
  notebook.disputed_by = []
  notebook.returned_by = none
  state.notebooks.put(id, notebook)
  follow_lost_passes(edit state, notebook.topic, earlier, topic.passes)
  reopened
}

// Bars everyone who has passed the notebook, and not taken their name off, from checking its owner
// in that topic.
fn bar_checkers(edit bars: store.Table<Bar, ()>, notebook: Notebook, passes: Passes) {
  claim every bar: Bar {
    bars.has(bar) == ((old bars).has(bar) or is_for_passing(bar, notebook, passes))
  }

  for checker in passes.checkers_of(notebook.pupil) + notebook.fallen_checkers {
    bars.put(Bar { topic: notebook.topic, pupil: notebook.pupil, checker }, ())
  }
}

spec fn is_for_passing(bar: Bar, notebook: Notebook, passes: Passes) -> Bool {
  bar.topic == notebook.topic
    and bar.pupil == notebook.pupil
    and (passes.has_passed(bar.checker, bar.pupil) or notebook.fallen_checkers.has(bar.checker))
}

// Those who have lost their pass lose their claims and disputes too, and the notebooks that they
// had passed remember them.
fn follow_lost_passes(edit state: State, topic: Str, earlier: Passes, later: Passes) {
  claim every id: Text {
    if state.notebooks.row(id) is some(notebook) and notebook.topic == topic {
      rules.is_backed_by(notebook, later)
    }
  }

  claim every id: Text {
    if state.notebooks.row(id) is some(notebook) and notebook.topic != topic {
      (old state).notebooks.row(id) == notebook
    }
  }

  claim every key: Text {
    match ((old state).notebooks.row(key), state.notebooks.row(key)) {
      (some(a), some(b)) => keeps_what_stands(a, b, later)
      (a, b) => a is none and b is none
    }
  }

  claim every id: Text {
    if (old state).notebooks.row(id) is some(was) and was.topic == topic {
      state.notebooks.row(id) is some(now) and gains_fallen(was, now, earlier, later)
    }
  }

  fallen = earlier.pupils().filter(pupil => not later.has(pupil))
  rows = state.notebooks_in(topic)
  prove every id: Text {
    if state.notebooks.row(id) is some(notebook) and notebook.topic == topic {
      any i in 0..rows.size { rows[i].0 == id }
    }
  }

  for done, (id, was) in rows {
    invariant every key: Text {
      match ((old state).notebooks.row(key), state.notebooks.row(key)) {
        (some(a), some(b)) => keeps_what_stands(a, b, later)
        (a, b) => a is none and b is none
      }
    }

    invariant every i in 0..done {
      state.notebooks.row(rows[i].0) is some(notebook)
        and rules.is_backed_by(notebook, later)
        and gains_fallen(rows[i].1, notebook, earlier, later)
    }

    invariant every i in done..rows.size { state.notebooks.row(rows[i].0) == rows[i].1 }

    var notebook = copy was
    if was.last_claim is some(last) and not later.has(last.checker) { notebook.last_claim = none }
    notebook.disputed_by.retain(disputer => later.has(disputer))
    notebook.fallen_checkers += fallen.filter(checker => earlier.has_passed(checker, was.pupil))
    prove gains_fallen(was, notebook, earlier, later)
    if notebook != was { state.notebooks.put(id, notebook) }
  }
}

// Whether the notebook keeps its owner and its verdict, and the claim and disputes of those who
// still have a pass. It gains no claim or dispute.
spec fn keeps_what_stands(was: Notebook, now: Notebook, later: Passes) -> Bool {
  was.pupil == now.pupil
    and was.topic == now.topic
    and was.mark == now.mark
    and was.returned_by == now.returned_by
    and (now.last_claim is none or now.last_claim == was.last_claim)
    and (if was.last_claim is some(last) and later.has(last.checker) { now.last_claim == last })
    and (every disputer in now.disputed_by { was.disputed_by.has(disputer) })
    and every disputer in was.disputed_by {
      if later.has(disputer) { now.disputed_by.has(disputer) }
    }
}

// Whether its fallen checkers gain just those who had passed it, and have now lost their own pass.
spec fn gains_fallen(was: Notebook, now: Notebook, earlier: Passes, later: Passes) -> Bool {
  every checker: Text {
    now.fallen_checkers.has(checker)
      == (was.fallen_checkers.has(checker)
        or (earlier.has_passed(checker, was.pupil) and not later.has(checker)))
  }
}

// ## What `decide` promises the teacher
// `State.rules` can't see the request, so only these say that it's this verdict on this notebook.

// The notebook is marked, and its owner's pass is verified or overturned. No other topic changes.
spec fn gives_verdict(before: State, after: State, id: Str, verdict: Verdict) -> Bool {
  after.notebooks.row(id)?.mark == (if verdict is :pass { Mark.passed } else { Mark.failed })
    and before.notebooks.row(id) is some(notebook)
    and after.topics.differs_only_at(before.topics, notebook.topic)
    and before.topics.row(notebook.topic) is some(was)
    and after.topics.row(notebook.topic) is some(now)
    and match verdict {
      :pass => every pupil: Text {
        now.passes.is_verified(pupil) == (was.passes.is_verified(pupil) or pupil == notebook.pupil)
      }
      :fail => now.passes.is_overturn_of(was.passes, notebook.pupil)
    }
}

// She is told exactly who else has lost their pass.
spec fn lists_reopened(before: State, after: State, id: Str, reopened: [Text]) -> Bool {
  before.notebooks.row(id) is some(notebook)
    and before.topics.row(notebook.topic) is some(was)
    and after.topics.row(notebook.topic) is some(now)
    and every pupil: Text {
      reopened.has(pupil)
        == (was.passes.has(pupil) and not now.passes.has(pupil) and pupil != notebook.pupil)
    }
}

// A failure bars those who had passed the notebook. No other bar comes or goes.
spec fn bars_just_its_checkers(before: State, after: State, id: Str, verdict: Verdict) -> Bool {
  before.notebooks.row(id) is some(notebook)
    and before.topics.row(notebook.topic) is some(was)
    and every bar: Bar {
      after.bars.has(bar)
        == (before.bars.has(bar)
          or (verdict is :fail and is_for_passing(bar, notebook, was.passes)))
    }
}

spec fn clears_just_its_returner(before: State, after: State, id: Str) -> Bool {
  every key: Text {
    if before.notebooks.row(key) is some(was) and after.notebooks.row(key) is some(now) {
      now.returned_by == (if key == id { none } else { was.returned_by })
    }
  }
}

// The notebook is left with no dispute, and no other becomes disputed.
spec fn ends_its_disputes(before: State, after: State, id: Str) -> Bool {
  every key: Text {
    if before.notebooks.row(key) is some(was) and after.notebooks.row(key) is some(now) {
      now.disputed_by.is_empty() or (key != id and not was.disputed_by.is_empty())
    }
  }
}

// Every notebook remembers those of its checkers who have lost their pass.
spec fn remembers_who_fell(before: State, after: State) -> Bool {
  every key: Text {
    if before.notebooks.row(key) is some(a) and after.notebooks.row(key) is some(b) {
      match (before.topics.row(a.topic), after.topics.row(a.topic)) {
        (some(was), some(now)) => gains_fallen(a, b, was.passes, now.passes)
        else => a == b
      }
    }
  }
}

// ## Steps that the proofs of `State.rules` need
// These put what `decide` does in the rules' own terms.

spec fn marks_no_other(before: State, after: State, id: Str) -> Bool {
  every key: Text {
    match (before.notebooks.row(key), after.notebooks.row(key)) {
      (some(a), some(b)) =>
        a.pupil == b.pupil and a.topic == b.topic and (key == id or a.mark == b.mark)
      (a, b) => a is none and b is none
    }
  }
}

spec fn counts_as_review(before: State, after: State, id: Str, verdict: Verdict) -> Bool {
  before.notebooks.row(id) is some(notebook)
    and before.topics.row(notebook.topic) is some(was)
    and after.topics.row(notebook.topic) is some(now)
    and (verdict is :pass or rules.has_mark(after, notebook.pupil, notebook.topic, :failed))
    and (verdict is :pass or rules.overturns(was.passes, now.passes, notebook.pupil))
    and ((verdict is :fail and was.passes.has(notebook.pupil))
      or rules.only_verifies(was.passes, now.passes))
}
