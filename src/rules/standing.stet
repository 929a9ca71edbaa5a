// The rules on which passes stand: each has its notebook, and only a review takes one away.
part of rules

pub inline fn guard_passes(before: State, after: State, context: Context, edit tx: Tx) {
  Context { user, has_checked, .. } = context

  have_notebooks = passes_keep_their_notebooks(before, after)
  kept_notebooks = tx.keeps_rule("a pass has a notebook that's marked as passed", have_notebooks)
  proved require kept_notebooks

  is_review = has_checked or only_reviews(before, after) or only_withdraws(before, after, user)
  kept_review =
    tx.keeps_rule("a review verifies a pass, or reopens just what rests on it", is_review)
  proved require kept_review
}

// ## Passes and notebooks

// A pass is only given on a notebook that's marked as passed, which stays so while the pass stands.
fn passes_keep_their_notebooks(before: State, after: State) -> Bool {
  given_on_notebooks = after.topics.all_changes(before.topics, (id, was, now) => {
    later = now else return true
    later.passes.pupils().all(pupil => {
      (was is some(earlier) and earlier.passes.has(pupil)) or finds_mark(after, pupil, id, :passed)
    })
  })

  given_on_notebooks and after.notebooks.all_changes(before.notebooks, (_, was, now) => {
    earlier = was else return true
    earlier.mark is not :passed
      or now?.mark == :passed
      or not holds_pass(after, earlier.pupil, earlier.topic)
  })
}

fn holds_pass(state: State, pupil: Str, topic: Str) -> Bool {
  state.topics.get(topic) is some(found) and found.passes.has(pupil)
}

// ## The teacher's review

// Whether the passes in each topic change only by the teacher's own, or by the overturn of one
// whose notebook is returned. And each new mark on a notebook has to have that effect.
fn only_reviews(before: State, after: State) -> Bool {
  passes_follow_marks = after.topics.all_changes(before.topics, (id, was, now) => {
    earlier = was?.passes else Passes.new()
    later = now?.passes else return false
    only_verifies(earlier, later) or overturns_returned(after, id, earlier, later)
  })

  passes_follow_marks and after.notebooks.all_changes(before.notebooks, (_, was, now) => {
    notebook = now else return true
    if notebook.mark == (was?.mark else :unmarked) { return true }
    earlier = before.topics.get(notebook.topic)?.passes else return false
    later = after.topics.get(notebook.topic)?.passes else return false
    match notebook.mark {
      :passed => later.is_verified(notebook.pupil)
      :failed => overturns(earlier, later, notebook.pupil)
      :unmarked => false
    }
  })
}

// Whether the passes change by the overturn of one pupil, whose notebook is returned.
fn overturns_returned(after: State, topic: Str, earlier: Passes, later: Passes) -> Bool {
  claim result == any pupil: Text {
    earlier.has(pupil)
      and has_mark(after, pupil, topic, :failed)
      and later.is_overturn_of(earlier, pupil)
  }

  earlier.pupils().any(pupil => {
    not later.has(pupil)
      and finds_mark(after, pupil, topic, :failed)
      and overturns(earlier, later, pupil)
  })
}

// Whether the only difference, if any, is that more pupils have the teacher's own pass.
pub fn only_verifies(earlier: Passes, later: Passes) -> Bool {
  claim result == every a: Text {
    later.has(a) == (earlier.has(a) or later.is_verified(a))
      and (later.is_verified(a) or not earlier.is_verified(a))
      and every b: Text { later.has_passed(a, b) == earlier.has_passed(a, b) }
  }

  earlier.pupils().all(a => later.has(a) and (later.is_verified(a) or not earlier.is_verified(a)))
    and later.pupils().all(a => earlier.has(a) or later.is_verified(a))
    and earlier.all_checkers((a, b) => later.has_passed(a, b))
    and later.all_checkers((a, b) => earlier.has_passed(a, b))
}

pub fn overturns(earlier: Passes, later: Passes, pupil: Str) -> Bool {
  claim result == later.is_overturn_of(earlier, pupil)

  not later.has(pupil)
    and later.pupils().all(a => earlier.has(a))
    and earlier.pupils().all(a => a == pupil or later.is_verified(a) == earlier.is_verified(a))
    and earlier.all_checkers((a, b) => later.has_passed(a, b) or not later.has(a) or b == pupil)
    and later.all_checkers((a, b) => earlier.has_passed(a, b))
}
