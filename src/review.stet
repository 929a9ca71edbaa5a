// The teacher's own checks.
import error
import json { Json }
import server/http { Request, Response, Staff }
import server/store
import server/verbs { Verbs }
import ./notebooks { Decision, NotebookView }
import ./passes { Passes }
import ./rules
import ./state { Bar, database, day_of, Mark, Notebook, State, Verdict }
import ./topics { TopicView }

pub fn add_routes(edit router: http.Router<Text>) {
  router.write("POST /notebooks/:id/review", review)
}

data Outcome is Json { notebook: NotebookView, reopened: List<Text>, topic: TopicView }

fn review(teacher: Staff<Text>, request: Request, id: Str, decision: Decision) -> Response {
  database.write(request, teacher, (state, tx) => {
    reopened = decide(edit state, id, decision.verdict)
    notebook = notebooks.view_by_id(state, id, day_of(tx.now))
    topic = topics.view(state, notebook.topic_id, state.topic(notebook.topic_id))
    http.json_of(200, Outcome { notebook, reopened: state.names_of(reopened).sorted(), topic })
  })
}

// The teacher needs no claim and has no limit, and her verdict replaces any earlier one. Returns
// the other pupils whose passes are reopened.
fn decide(edit state: State, id: Str, verdict: Verdict) -> List<Text> {
  // `State.rules` can't see the request, so these say that it's this verdict on this notebook.
  claim succeeds == (old state).notebooks.has(id)
  claim if succeeds {
    state.notebooks.row(id)?.mark == if verdict is :pass { Mark.passed } else { Mark.failed }
  }

  claim if succeeds and (old state).notebooks.row(id) is some(notebook) {
    state.topics.differs_only_at((old state).topics, notebook.topic)
      and (old state).topics.row(notebook.topic) is some(was)
      and state.topics.row(notebook.topic) is some(now)
      and match verdict {
        :pass => every pupil: Text {
          now.passes.is_verified(pupil)
            == (was.passes.is_verified(pupil) or pupil == notebook.pupil)
        }
        :fail => now.passes.is_overturn_of(was.passes, notebook.pupil)
      }
      and every pupil: Text {
        result.has(pupil)
          == (was.passes.has(pupil) and not now.passes.has(pupil) and pupil != notebook.pupil)
      }
      and every bar: Bar {
        state.bars.has(bar)
          == ((old state).bars.has(bar)
            or (verdict is :fail and is_for_passing(bar, notebook, was.passes)))
      }
  }

  // Only this notebook loses its returner's name, and each remembers its checkers who fell.
  claim every key: Text {
    if (old state).notebooks.row(key) is some(a) and state.notebooks.row(key) is some(b) {
      b.returned_by == (if key == id { none } else { a.returned_by })
        and match ((old state).topics.row(a.topic), state.topics.row(a.topic)) {
          (some(was), some(now)) => gains_fallen(a, b, was.passes, now.passes)
          else => a == b
        }
    }
  }

  // Her verdict ends this notebook's disputes, and no other gains one.
  claim every key: Text {
    if (old state).notebooks.row(key) is some(was) and state.notebooks.row(key) is some(now) {
      now.disputed_by.is_empty() or (key != id and not was.disputed_by.is_empty())
    }
  }

  // The proofs of `State.rules` need these two, which say that just this notebook is marked.
  claim every key: Text {
    match ((old state).notebooks.row(key), state.notebooks.row(key)) {
      (some(a), some(b)) =>
        a.pupil == b.pupil and a.topic == b.topic and (key == id or a.mark == b.mark)
      (a, b) => a is none and b is none
    }
  }

  claim if succeeds and verdict is :fail and (old state).notebooks.row(id) is some(notebook) {
    rules.has_mark(state, notebook.pupil, notebook.topic, :failed)
  }

  // And these two, which put what it does to bars and passes in the rules' own terms.
  claim every bar: Bar {
    if state.bars.has(bar) and not (old state).bars.has(bar) {
      rules.is_called_for(old state, state, bar)
    }
  }

  claim if succeeds
      and (old state).notebooks.row(id) is some(notebook)
      and (old state).topics.row(notebook.topic) is some(was)
      and state.topics.row(notebook.topic) is some(now) {
    (verdict is :pass or rules.overturns(was.passes, now.passes, notebook.pupil))
      and ((verdict is :fail and was.passes.has(notebook.pupil))
        or rules.only_verifies(was.passes, now.passes))
  }

  var notebook = error.found(state.notebooks.get(id))
  var topic = state.topic(notebook.topic), reopened = List<Text>()
  earlier = copy topic.passes
  match verdict {
    :pass => {
      topic.passes.verify(notebook.pupil)
      notebook.mark = :passed
    }
    :fail => {
      bar_checkers(edit state.bars, notebook, earlier)
      if topic.passes.has(notebook.pupil) {
        reopened = topic.passes.dependents(notebook.pupil)
        topic.passes = topic.passes.without(notebook.pupil)
      }

      notebook.mark = :failed
    }
  }

  state.topics.put(notebook.topic, topic)
  notebook.last_claim = none
  notebook.disputed_by = []
  notebook.returned_by = none
  state.notebooks.put(id, notebook)
  follow_lost_passes(edit state, notebook.topic, earlier, topic.passes)
  reopened
}

// Bars everyone who has passed the notebook, and not taken their name off, from checking its owner
// in that topic.
fn bar_checkers(edit bars: store.Table<Bar, ()>, notebook: Notebook, passes: Passes) {
  claim every bar: Bar {
    bars.has(bar) == ((old bars).has(bar) or is_for_passing(bar, notebook, passes))
  }

  for checker in passes.checkers_of(notebook.pupil) + notebook.fallen_checkers {
    bars.put(Bar { topic: notebook.topic, pupil: notebook.pupil, checker }, ())
  }
}

spec fn is_for_passing(bar: Bar, notebook: Notebook, passes: Passes) -> Bool {
  bar.topic == notebook.topic
    and bar.pupil == notebook.pupil
    and (passes.has_passed(bar.checker, bar.pupil) or notebook.fallen_checkers.has(bar.checker))
}

// Those who have lost their pass lose their claims and disputes too, and the notebooks that they
// had passed remember them.
fn follow_lost_passes(edit state: State, topic: Str, earlier: Passes, passes: Passes) {
  claim every id: Text {
    if state.notebooks.row(id) is some(notebook) and notebook.topic == topic {
      rules.is_backed_by(notebook, passes)
    }
  }

  claim every id: Text {
    if state.notebooks.row(id) is some(notebook) and notebook.topic != topic {
      (old state).notebooks.row(id) == notebook
    }
  }

  claim every key: Text {
    match ((old state).notebooks.row(key), state.notebooks.row(key)) {
      (some(a), some(b)) => only_drops_stale(a, b, passes)
      (a, b) => a is none and b is none
    }
  }

  claim every id: Text {
    if (old state).notebooks.row(id) is some(was) and was.topic == topic {
      state.notebooks.row(id) is some(now) and gains_fallen(was, now, earlier, passes)
    }
  }

  fallen = earlier.pupils().filter(pupil => not passes.has(pupil))
  rows = state.notebooks_in(topic)
  prove every id: Text {
    if state.notebooks.row(id) is some(notebook) and notebook.topic == topic {
      any i in 0..rows.size { rows[i].0 == id }
    }
  }

  for done, (id, was) in rows {
    invariant every key: Text {
      match ((old state).notebooks.row(key), state.notebooks.row(key)) {
        (some(a), some(b)) => only_drops_stale(a, b, passes)
        (a, b) => a is none and b is none
      }
    }

    invariant every i in 0..done {
      state.notebooks.row(rows[i].0) is some(notebook)
        and rules.is_backed_by(notebook, passes)
        and gains_fallen(rows[i].1, notebook, earlier, passes)
    }

    invariant every i in done..rows.size { state.notebooks.row(rows[i].0) == rows[i].1 }

    var notebook = copy was
    if was.last_claim is some(last) and not passes.has(last.checker) { notebook.last_claim = none }
    notebook.disputed_by.retain(disputer => passes.has(disputer))
    notebook.fallen_checkers += fallen.filter(checker => earlier.has_passed(checker, was.pupil))
    prove gains_fallen(was, notebook, earlier, passes)
    if notebook != was { state.notebooks.put(id, notebook) }
  }
}

spec fn only_drops_stale(was: Notebook, now: Notebook, passes: Passes) -> Bool {
  was.pupil == now.pupil
    and was.topic == now.topic
    and was.mark == now.mark
    and was.returned_by == now.returned_by
    and (now.last_claim is none or now.last_claim == was.last_claim)
    and (if was.last_claim is some(last) and passes.has(last.checker) { now.last_claim == last })
    and (every disputer in now.disputed_by { was.disputed_by.has(disputer) })
    and every disputer in was.disputed_by {
      if passes.has(disputer) { now.disputed_by.has(disputer) }
    }
}

spec fn gains_fallen(was: Notebook, now: Notebook, earlier: Passes, later: Passes) -> Bool {
  every checker: Text {
    now.fallen_checkers.has(checker)
      == (was.fallen_checkers.has(checker)
        or (earlier.has_passed(checker, was.pupil) and not later.has(checker)))
  }
}
