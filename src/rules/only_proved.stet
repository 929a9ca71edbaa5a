// The terms of the rules that are only proved, and not checked on every write. `State.rules` ends
// with those rules.
part of rules

pub proof fn new_state_is_consistent() {
  claim is_consistent(State {}) and overturns_stick(State {})
}

pub spec fn is_consistent(state: State) -> Bool {
  has_one_notebook_each(state)
    and every_pass_has_notebook(state)
    and has_no_stale_claims_or_disputes(state)
}

pub spec fn has_one_notebook_each(state: State) -> Bool {
  every a: Text {
    every b: Text {
      if state.notebooks.row(a) is some(one) and state.notebooks.row(b) is some(other) {
        a == b or one.pupil != other.pupil or one.topic != other.topic
      }
    }
  }
}

pub spec fn every_pass_has_notebook(state: State) -> Bool {
  every topic: Text {
    every pupil: Text {
      if state.topics.row(topic) is some(found) and found.passes.has(pupil) {
        has_mark(state, pupil, topic, :passed)
      }
    }
  }
}

// A claim or a dispute needs its maker's pass, and a dispute also has to be unsettled.
pub spec fn has_no_stale_claims_or_disputes(state: State) -> Bool {
  every id: Text {
    if state.notebooks.row(id) is some(notebook) {
      state.topics.row(notebook.topic) is some(topic)
        and is_backed_by(notebook, topic.passes)
        and (notebook.disputed_by.is_empty() or is_open_to_dispute(notebook, topic.passes))
    }
  }
}

pub spec fn is_backed_by(notebook: Notebook, passes: Passes) -> Bool {
  (if notebook.last_claim is some(last) { passes.has(last.checker) })
    and every disputer in notebook.disputed_by { passes.has(disputer) }
}

// Whether a classmate's pass was the last word on the notebook, even if it has been reopened since.
spec fn is_open_to_dispute(notebook: Notebook, passes: Passes) -> Bool {
  notebook.mark is :passed and not passes.is_verified(notebook.pupil)
}

// No pass rests on a classmate whose pass of that pupil the teacher has overturned.
pub spec fn overturns_stick(state: State) -> Bool {
  every bar: Bar {
    if state.bars.has(bar) and state.topics.row(bar.topic) is some(topic) {
      not topic.passes.has_passed(bar.checker, bar.pupil)
    }
  }
}

// Whoever has passed a notebook goes on answering for it, unless they're barred or take their own
// name off.
pub spec fn lets_no_checker_escape(before: State, after: State, user: Str) -> Bool {
  every id: Text {
    every checker: Text {
      if answers_for(before, id, checker) and after.notebooks.row(id) is some(notebook) {
        answers_for(after, id, checker)
          or after.bars.has(Bar { topic: notebook.topic, pupil: notebook.pupil, checker })
          or checker == user
      }
    }
  }
}

spec fn answers_for(state: State, id: Str, checker: Str) -> Bool {
  state.notebooks.row(id) is some(notebook)
    and state.topics.row(notebook.topic) is some(topic)
    and (topic.passes.has_passed(checker, notebook.pupil) or notebook.fallen_checkers.has(checker))
}

// Two pupils have each other's names on their passes only if they already had.
pub spec fn makes_no_pair(before: State, after: State) -> Bool {
  every topic: Text {
    every a: Text {
      every b: Text {
        if are_a_pair(after, topic, a, b) { are_a_pair(before, topic, a, b) }
      }
    }
  }
}

spec fn are_a_pair(state: State, topic: Str, a: Str, b: Str) -> Bool {
  state.topics.row(topic) is some(found)
    and found.passes.has_passed(a, b)
    and found.passes.has_passed(b, a)
}
