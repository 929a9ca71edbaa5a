// The rules on who is barred from checking whom.
part of rules

pub inline fn guard_bars(before: State, after: State, context: Context, edit tx: Tx) {
  bars_last = after.bars.all_changes(before.bars, (_, was, _) => context.is_teacher and was is none)
  kept_bars = tx.keeps_rule("only the teacher bars a checker, and it's for good", bars_last)
  proved require kept_bars

  right_bars = bars_overturned_checkers(before, after)
  kept_right_bars = tx.keeps_rule("an overturn bars just those who gave the pass", right_bars)
  proved require kept_right_bars

  all_obey = obeys_bars(before, after)
  kept_out = tx.keeps_rule("a barred classmate neither claims nor checks", all_obey)
  proved require kept_out

  notes_fallen = remembers_fallen_checkers(before, after)
  kept_fallen = tx.keeps_rule("a notebook remembers its checkers who fell", notes_fallen)
  proved require kept_fallen
}

// ## Bars

// Whether all who have passed a notebook are barred when the teacher fails it, even those who fell
// first, and nobody else is.
fn bars_overturned_checkers(before: State, after: State) -> Bool {
  bars_all = after.notebooks.all_changes(before.notebooks, (_, was, now) => {
    notebook = now else return true
    if not is_failed_by_teacher(notebook) { return true }
    (was is some(earlier) and is_failed_by_teacher(earlier))
      or bars_each_checker(before, after, notebook)
  })

  bars_all and after.bars.all_changes(before.bars, (bar, _, _) => is_earned(before, after, bar))
}

// This is also true of a notebook that a classmate returned before `returned_by` was kept. That's
// safe, because such a notebook has nobody to bar. It has no pass to carry a name, and no fallen
// checkers, since no release kept those without `returned_by`. To gain either, it has to be passed
// first.
fn is_failed_by_teacher(notebook: Notebook) -> Bool {
  notebook.mark is :failed and notebook.returned_by is none
}

fn bars_each_checker(before: State, after: State, notebook: Notebook) -> Bool {
  claim result
    == (before.topics.row(notebook.topic) is some(topic) and every checker: Text {
      if topic.passes.has_passed(checker, notebook.pupil) or notebook.fallen_checkers.has(checker) {
        after.bars.has(Bar { topic: notebook.topic, pupil: notebook.pupil, checker })
      }
    })

  Notebook { topic, pupil, fallen_checkers, .. } = notebook
  passes = before.topics.get(topic)?.passes else return false
  fallen_checkers.all(checker => after.bars.has(Bar { topic, pupil, checker }))
    and passes.all_checkers((checker, passed) => {
      passed != pupil or after.bars.has(Bar { topic, pupil, checker })
    })
}

// Whether the teacher has failed a notebook of that pupil's that this checker had passed.
pub fn is_earned(before: State, after: State, bar: Bar) -> Bool {
  claim result == any id: Text {
    after.notebooks.row(id) is some(notebook)
      and notebook.pupil == bar.pupil
      and notebook.topic == bar.topic
      and teacher_failed_pass_by(before, notebook, bar.checker)
  }

  rows = after.notebooks.all_with_key(it => it.pupil_and_topic, (bar.pupil, bar.topic)).to_list()
  rows.any(((_, notebook)) => teacher_failed_pass_by(before, notebook, bar.checker))
}

fn teacher_failed_pass_by(before: State, notebook: Notebook, checker: Str) -> Bool {
  is_failed_by_teacher(notebook)
    and (notebook.fallen_checkers.has(checker)
      or has_passed(before, notebook.topic, checker, notebook.pupil))
}

// Whether no new check or claim is by someone who is barred from that pupil in that topic.
fn obeys_bars(before: State, after: State) -> Bool {
  checks_obey = all_new_checks(before, after, (checker, check) => {
    not before.bars.has(Bar { topic: check.topic, pupil: check.pupil, checker })
  })

  checks_obey and after.notebooks.all_changes(before.notebooks, (_, was, now) => {
    notebook = now else return true
    last = notebook.last_claim else return true
    bar = Bar { topic: notebook.topic, pupil: notebook.pupil, checker: last.checker }
    was?.last_claim == last or not before.bars.has(bar)
  })
}

// ## Checkers who fell

// Whether a notebook's fallen checkers gain just those who had passed it and now lose their own
// pass, and lose only one who has passed it again.
fn remembers_fallen_checkers(before: State, after: State) -> Bool {
  gains_all = after.topics.all_changes(before.topics, (id, was, now) => {
    (some(earlier), some(later)) = (was?.passes, now?.passes) else return true
    notes_each_fall(after, id, earlier, later)
  })

  gains_all and after.notebooks.all_changes(before.notebooks, (_, was, now) => {
    notebook = now else return true
    fallen_checkers_follow_pass(before, after, was?.fallen_checkers else [], notebook)
  })
}

// Whether each notebook in the topic has all of its checkers who have just lost their pass.
fn notes_each_fall(after: State, topic: Str, earlier: Passes, later: Passes) -> Bool {
  claim result == every id: Text {
    every checker: Text {
      if after.notebooks.row(id) is some(notebook)
          and notebook.topic == topic
          and earlier.has_passed(checker, notebook.pupil) {
        later.has(checker) or notebook.fallen_checkers.has(checker)
      }
    }
  }

  if earlier.pupils().all(pupil => later.has(pupil)) { return true }
  rows = after.notebooks_in(topic)
  prove every (id, notebook) in rows {
    after.notebooks.row(id) == notebook and notebook.topic == topic
  }

  rows.all(((_, notebook)) => {
    checkers = earlier.checkers_of(notebook.pupil)
    checkers.all(checker => later.has(checker) or notebook.fallen_checkers.has(checker))
  })
}

// Whether each name that joins the list has just left the pass, and each that leaves is back on it.
fn fallen_checkers_follow_pass(
  before: State,
  after: State,
  earlier: [Text],
  notebook: Notebook,
) -> Bool {
  claim result == every checker: Text {
    match (earlier.has(checker), notebook.fallen_checkers.has(checker)) {
      (true, false) => has_passed(after, notebook.topic, checker, notebook.pupil)
      (false, true) => has_passed(before, notebook.topic, checker, notebook.pupil)
        and not has_passed(after, notebook.topic, checker, notebook.pupil)
      else => true
    }
  }

  Notebook { topic, pupil, fallen_checkers, .. } = notebook
  earlier.all(it => fallen_checkers.has(it) or has_passed(after, topic, it, pupil))
    and fallen_checkers.all(it => {
      earlier.has(it)
        or (has_passed(before, topic, it, pupil) and not has_passed(after, topic, it, pupil))
    })
}
