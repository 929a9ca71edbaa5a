// The longer conditions in `State.rules`. Each looks only at the rows before and after a change,
// and calls nothing that a route uses to make one, so a slip in a route isn't repeated here.
import ./state { Notebook, State }

// ## Passes and notebooks

fn has_pass(state: State, pupil: Str, topic: Str) -> Bool {
  state.topics.get(topic) is some(found) and found.passes.has(pupil)
}

pub spec fn has_passed_notebook(state: State, pupil: Str, topic: Str) -> Bool {
  any id: Text {
    state.notebooks.row(id) is some(notebook)
      and notebook.pupil == pupil
      and notebook.topic == topic
      and notebook.mark is :passed
  }
}

fn finds_passed_notebook(state: State, pupil: Str, topic: Str) -> Bool {
  claim result == has_passed_notebook(state, pupil, topic)

  rows = state.notebooks.all_with_key(it => it.pupil_and_topic, (pupil, topic)).to_list()
  rows.any(((_, notebook)) => notebook.mark is :passed)
}

// A pass is only given on a notebook that's marked as passed, which stays so while the pass stands.
pub fn passes_keep_their_notebooks(before: State, after: State) -> Bool {
  given_on_notebooks = after.topics.all_changes(before.topics, (id, was, now) => {
    later = now else return true
    later.passes.pupils().all(pupil => {
      (was is some(earlier) and earlier.passes.has(pupil))
        or finds_passed_notebook(after, pupil, id)
    })
  })

  given_on_notebooks and after.notebooks.all_changes(before.notebooks, (_, was, now) => {
    earlier = was else return true
    earlier.mark is not :passed
      or now?.mark == :passed
      or not has_pass(after, earlier.pupil, earlier.topic)
  })
}

// What's true of all the rows together, and not just of those that one change has touched.
pub spec fn is_consistent(state: State) -> Bool {
  has_one_notebook_each(state) and every_pass_has_notebook(state)
}

pub spec fn has_one_notebook_each(state: State) -> Bool {
  every a: Text {
    every b: Text {
      if state.notebooks.row(a) is some(one) and state.notebooks.row(b) is some(other) {
        a == b or one.pupil != other.pupil or one.topic != other.topic
      }
    }
  }
}

pub spec fn every_pass_has_notebook(state: State) -> Bool {
  every topic: Text {
    every pupil: Text {
      if state.topics.row(topic) is some(found) and found.passes.has(pupil) {
        has_passed_notebook(state, pupil, topic)
      }
    }
  }
}

pub proof fn new_state_is_consistent() { claim is_consistent(State {}) }
