// The longer conditions in `State.rules`. Each looks only at the rows before and after a change,
// and calls nothing in a route's module, so a slip in a route isn't repeated here. They do share
// the routes' ways to read `State` and `Passes`, where all but the plain lookups have claims that
// say what they return. They also share names.stet, which is only tested.
import ./names
import ./passes { Passes }
import ./state { Bar, Check, Claim, Mark, Notebook, State }

// ## Names

// Whether each name that's new is no other pupil's. Older data may have two with one name.
pub fn enrolls_no_namesake(before: State, after: State) -> Bool {
  after.pupils.all_changes(before.pupils, (_, was, now) => {
    pupil = now else return true
    was?.name == pupil.name or after.pupils.count_by(it => it.name, names.key(pupil.name)) == 1
  })
}

// The same for topics, whose new names also have to be visible.
pub fn names_topics_clearly(before: State, after: State) -> Bool {
  after.topics.all_changes(before.topics, (_, was, now) => {
    topic = now else return true
    if was?.name == topic.name { return true }
    names.is_visible(topic.name)
      and after.topics.count_by(it => it.name, names.key(topic.name)) == 1
  })
}

// ## A pupil's check

// Whether `rule(checker, check)` is true of each check that the change records. It's false if a
// record is removed.
pub inline fn all_new_checks(before: State, after: State, rule: fn(Str, Check) -> Bool) -> Bool {
  after.checks.all_changes(before.checks, ((checker, _, _), _, now) => {
    now is some(check) and rule(checker, check)
  })
}

// Whether the change gives this check's verdict, on the notebook that it names, and no other.
pub fn carries_out(before: State, after: State, checker: Str, check: Check) -> Bool {
  earlier = before.topics.get(check.topic)?.passes else return false
  later = after.topics.get(check.topic)?.passes else return false
  right_passes = match check.verdict {
    :pass => adds_checker(earlier, later, checker, check.pupil)
      and after.topics.all_changes(before.topics, (id, _, _) => id == check.topic)
    :fail => after.topics.all_changes(before.topics, (_, _, _) => false)
  }

  marks_none = after.notebooks.all_changes(before.notebooks, (_, _, _) => false)
  marks_no_other = after.notebooks.all_changes(before.notebooks, (_, was, now) => {
    (some(a), some(b)) = (was, now) else return false
    if a.topic != check.topic or a.pupil != check.pupil or b.last_claim is not none { return false }
    match (check.verdict, earlier.has(a.pupil)) {
      (:pass, _) =>
        b.mark is :passed and b.disputed_by == a.disputed_by and not b.fallen_checkers.has(checker)
      (:fail, false) => b.mark is :failed and b.disputed_by.is_empty()
      (:fail, true) => b.mark == a.mark and b.disputed_by == a.disputed_by + [copy checker]
    }
  })

  right_passes and marks_no_other and not marks_none
}

// Whether the only difference is that the checker has passed the pupil.
fn adds_checker(earlier: Passes, later: Passes, checker: Str, pupil: Str) -> Bool {
  claim result == every a: Text {
    later.has(a) == (earlier.has(a) or a == pupil)
      and later.is_verified(a) == earlier.is_verified(a)
      and every b: Text {
        later.has_passed(a, b) == (earlier.has_passed(a, b) or (a == checker and b == pupil))
      }
  }

  later.has_passed(checker, pupil)
    and later.keeps_standing_of(earlier)
    and later.pupils().all(other => earlier.has(other) or other == pupil)
    and earlier.all_checkers((a, b) => later.has_passed(a, b))
    and later.all_checkers((a, b) => earlier.has_passed(a, b) or (a == checker and b == pupil))
}

// Whether the checker has a pass in the topic, and today's claim on each notebook that changes,
// which nobody has returned or verified, and they haven't checked before.
pub fn may_check(before: State, after: State, checker: Str, today: Int, check: Check) -> Bool {
  passes = before.topics.get(check.topic)?.passes else return false
  passes.has(checker)
    and not passes.is_verified(check.pupil)
    and not passes.has_passed(checker, check.pupil)
    and after.notebooks.all_old_rows(before.notebooks, notebook => {
      notebook.last_claim == Claim { checker, day: today }
        and notebook.mark is not :failed
        and not notebook.disputed_by.has(checker)
    })
}

// Whether each new claim is the user's own, for today, on a notebook that was free, and each new
// dispute is theirs too. Only the teacher can end someone else's claim.
pub fn acts_in_own_name(
  before: State,
  after: State,
  user: Str,
  is_teacher: Bool,
  today: Int,
) -> Bool {
  after.notebooks.all_changes(before.notebooks, (_, was, now) => {
    notebook = now else return true
    (last_claim, disputed_by) = (was?.last_claim, was?.disputed_by else [])
    is_free = last_claim?.day != today
    is_fair_claim = notebook.last_claim == last_claim or match notebook.last_claim {
      some(new) => is_free and new == Claim { checker: user, day: today }
      none => is_free or is_teacher or last_claim?.checker == user
    }

    is_fair_claim
      and notebook.disputed_by.all(disputer => disputer == user or disputed_by.has(disputer))
  })
}

// Whether a notebook gets a returner's name just when that pupil's check returns it, and loses it
// only to the teacher. It can't keep the name once it has another mark.
pub fn names_who_returned(
  before: State,
  after: State,
  user: Str,
  is_teacher: Bool,
  has_checked: Bool,
) -> Bool {
  after.notebooks.all_changes(before.notebooks, (_, was, now) => {
    notebook = now else return true
    match (was?.mark == :failed, notebook.mark is :failed) {
      (false, true) if has_checked => notebook.returned_by == user
      (false, true) | (true, false) => notebook.returned_by is none
      else =>
        notebook.returned_by == was?.returned_by or (is_teacher and notebook.returned_by is none)
    }
  })
}

// Whether every dispute, and everyone else's claim for today, lasts until its notebook is returned
// or verified, or its maker's pass has fallen. And a notebook itself lasts until it's returned.
pub fn ends_nothing_early(before: State, after: State, user: Str, today: Int) -> Bool {
  after.notebooks.all_changes(before.notebooks, (_, was, now) => {
    earlier = was else return true
    later = now else return earlier.mark is :failed

    // Unlike `get`, this doesn't copy the topic's passes for each notebook.
    after.topics.read(earlier.topic, topic => {
      passes = topic.passes
      is_settled = later.mark is :failed or passes.is_verified(earlier.pupil)
      loses_dispute = earlier.disputed_by.any(
        disputer => passes.has(disputer) and not later.disputed_by.has(disputer)
      )
      loses_claim = earlier.last_claim is some(last)
        and last.day == today
        and last.checker != user
        and passes.has(last.checker)
        and later.last_claim != last
      is_settled or not (loses_dispute or loses_claim)
    }) != false
  })
}

// ## Second opinions

// Whether the check, if it's a second opinion, is of an undisputed pass that's short of its topic's
// number.
pub fn is_wanted(before: State, after: State, check: Check) -> Bool {
  topic = before.topics.get(check.topic) else return false
  if not topic.passes.has(check.pupil) { return true }
  topic.passes.checkers_of(check.pupil).size < topic.opinions
    and after.notebooks.all_old_rows(before.notebooks, notebook => notebook.disputed_by.is_empty())
}

// Whether the checker's own pass would stand if the notebook that they check were overturned.
pub fn has_no_stake(before: State, checker: Str, check: Check) -> Bool {
  passes = before.topics.get(check.topic)?.passes else return false
  not passes.has(check.pupil) or passes.without(check.pupil).has(checker)
}

// Whether the checker's own pass is free of the name of the pupil whom they check.
pub fn returns_no_favor(before: State, checker: Str, check: Check) -> Bool {
  not has_passed(before, check.topic, check.pupil, checker)
}

// Whether a topic's number is only changed by the teacher, and with no pass, claim or dispute.
pub fn sets_opinions_fairly(before: State, after: State, is_teacher: Bool) -> Bool {
  same_numbers = after.topics.all_changes(before.topics, (_, was, now) => {
    (some(earlier), some(later)) = (was, now) else return true
    earlier.opinions == later.opinions
  })

  if same_numbers { return true }
  is_teacher
    and after.topics.all_changes(before.topics, (_, was, now) => was?.passes == now?.passes)
    and after.notebooks.all_changes(before.notebooks, (_, _, _) => false)
}

// ## Taking a name off

// Whether passes and notebooks change, if at all, only by the user's name coming off one unverified
// pass, which still stands.
pub fn only_withdraws(before: State, after: State, user: Str) -> Bool {
  same_notebooks = after.notebooks.all_changes(before.notebooks, (_, _, _) => false)
  same_notebooks and after.topics.all_changes(before.topics, (id, was, now) => {
    (some(earlier), some(later)) = (was, now) else return false
    drops_checker(earlier.passes, later.passes, user)
      and after.topics.all_changes(before.topics, (other, _, _) => other == id)
  })
}

fn drops_checker(earlier: Passes, later: Passes, checker: Str) -> Bool {
  claim result == any pupil: Text {
    earlier.has_passed(checker, pupil)
      and not earlier.is_verified(pupil)
      and later.is_withdrawal_of(earlier, checker, pupil)
  }

  later.pupils().any(pupil => {
    not later.has_passed(checker, pupil)
      and not later.is_verified(pupil)
      and adds_checker(later, earlier, checker, pupil)
  })
}

// ## The teacher's review

// Whether the passes in each topic change only by the teacher's own, or by the overturn of one
// whose notebook is returned. And each new mark on a notebook has to have that effect.
pub fn only_reviews(before: State, after: State) -> Bool {
  passes_follow_marks = after.topics.all_changes(before.topics, (id, was, now) => {
    earlier = was?.passes else Passes.new()
    later = now?.passes else return false
    only_verifies(earlier, later) or overturns_returned(after, id, earlier, later)
  })

  passes_follow_marks and after.notebooks.all_changes(before.notebooks, (_, was, now) => {
    notebook = now else return true
    if notebook.mark == (was?.mark else :unmarked) { return true }
    earlier = before.topics.get(notebook.topic)?.passes else return false
    later = after.topics.get(notebook.topic)?.passes else return false
    match notebook.mark {
      :passed => later.is_verified(notebook.pupil)
      :failed => overturns(earlier, later, notebook.pupil)
      :unmarked => false
    }
  })
}

// Whether the passes change by the overturn of one pupil, whose notebook is returned.
fn overturns_returned(after: State, topic: Str, earlier: Passes, later: Passes) -> Bool {
  claim result == any pupil: Text {
    earlier.has(pupil)
      and has_mark(after, pupil, topic, :failed)
      and later.is_overturn_of(earlier, pupil)
  }

  earlier.pupils().any(pupil => {
    not later.has(pupil)
      and finds_mark(after, pupil, topic, :failed)
      and overturns(earlier, later, pupil)
  })
}

// Whether the only difference, if any, is that more pupils have the teacher's own pass.
pub fn only_verifies(earlier: Passes, later: Passes) -> Bool {
  claim result == every a: Text {
    later.has(a) == (earlier.has(a) or later.is_verified(a))
      and (later.is_verified(a) or not earlier.is_verified(a))
      and every b: Text { later.has_passed(a, b) == earlier.has_passed(a, b) }
  }

  earlier.pupils().all(a => later.has(a) and (later.is_verified(a) or not earlier.is_verified(a)))
    and later.pupils().all(a => earlier.has(a) or later.is_verified(a))
    and earlier.all_checkers((a, b) => later.has_passed(a, b))
    and later.all_checkers((a, b) => earlier.has_passed(a, b))
}

pub fn overturns(earlier: Passes, later: Passes, pupil: Str) -> Bool {
  claim result == later.is_overturn_of(earlier, pupil)

  not later.has(pupil)
    and later.pupils().all(a => earlier.has(a))
    and earlier.pupils().all(a => a == pupil or later.is_verified(a) == earlier.is_verified(a))
    and earlier.all_checkers((a, b) => later.has_passed(a, b) or not later.has(a) or b == pupil)
    and later.all_checkers((a, b) => earlier.has_passed(a, b))
}

// ## Bars

// This is also true of a notebook that a classmate returned before `returned_by` was kept. That's
// safe, because such a notebook has nobody to bar. It has no pass to carry a name, and no fallen
// checkers, since no release kept those without `returned_by`. To gain either, it has to be passed
// first.
fn is_failed_by_teacher(notebook: Notebook) -> Bool {
  notebook.mark is :failed and notebook.returned_by is none
}

fn has_passed(state: State, topic: Str, checker: Str, pupil: Str) -> Bool {
  claim result
    == (state.topics.row(topic) is some(found) and found.passes.has_passed(checker, pupil))

  state.topics.read(topic, it => it.passes.has_passed(checker, pupil)) == true
}

// Whether all who have passed a notebook are barred when the teacher fails it, even those who fell
// first, and nobody else is.
pub fn bars_overturned_checkers(before: State, after: State) -> Bool {
  bars_all = after.notebooks.all_changes(before.notebooks, (_, was, now) => {
    notebook = now else return true
    if not is_failed_by_teacher(notebook) { return true }
    (was is some(earlier) and is_failed_by_teacher(earlier))
      or bars_each_checker(before, after, notebook)
  })

  bars_all and after.bars.all_changes(before.bars, (bar, _, _) => is_earned(before, after, bar))
}

fn bars_each_checker(before: State, after: State, notebook: Notebook) -> Bool {
  claim result
    == (before.topics.row(notebook.topic) is some(topic) and every checker: Text {
      if topic.passes.has_passed(checker, notebook.pupil) or notebook.fallen_checkers.has(checker) {
        after.bars.has(Bar { topic: notebook.topic, pupil: notebook.pupil, checker })
      }
    })

  Notebook { topic, pupil, fallen_checkers, .. } = notebook
  passes = before.topics.get(topic)?.passes else return false
  fallen_checkers.all(checker => after.bars.has(Bar { topic, pupil, checker }))
    and passes.all_checkers((checker, passed) => {
      passed != pupil or after.bars.has(Bar { topic, pupil, checker })
    })
}

// Whether the teacher has failed a notebook of that pupil's that this checker had passed.
pub fn is_earned(before: State, after: State, bar: Bar) -> Bool {
  claim result == any id: Text {
    after.notebooks.row(id) is some(notebook)
      and notebook.pupil == bar.pupil
      and notebook.topic == bar.topic
      and teacher_failed_pass_by(before, notebook, bar.checker)
  }

  rows = after.notebooks.all_with_key(it => it.pupil_and_topic, (bar.pupil, bar.topic)).to_list()
  rows.any(((_, notebook)) => teacher_failed_pass_by(before, notebook, bar.checker))
}

fn teacher_failed_pass_by(before: State, notebook: Notebook, checker: Str) -> Bool {
  is_failed_by_teacher(notebook)
    and (notebook.fallen_checkers.has(checker)
      or has_passed(before, notebook.topic, checker, notebook.pupil))
}

// Whether a notebook's fallen checkers gain just those who had passed it and now lose their own
// pass, and lose only one who has passed it again.
pub fn remembers_fallen_checkers(before: State, after: State) -> Bool {
  gains_all = after.topics.all_changes(before.topics, (id, was, now) => {
    (some(earlier), some(later)) = (was?.passes, now?.passes) else return true
    notes_each_fall(after, id, earlier, later)
  })

  gains_all and after.notebooks.all_changes(before.notebooks, (_, was, now) => {
    notebook = now else return true
    fallen_checkers_follow_pass(before, after, was?.fallen_checkers else [], notebook)
  })
}

// Whether each notebook in the topic has all of its checkers who have just lost their pass.
fn notes_each_fall(after: State, topic: Str, earlier: Passes, later: Passes) -> Bool {
  claim result == every id: Text {
    every checker: Text {
      if after.notebooks.row(id) is some(notebook)
          and notebook.topic == topic
          and earlier.has_passed(checker, notebook.pupil) {
        later.has(checker) or notebook.fallen_checkers.has(checker)
      }
    }
  }

  if earlier.pupils().all(pupil => later.has(pupil)) { return true }
  rows = after.notebooks_in(topic)
  prove every (id, notebook) in rows {
    after.notebooks.row(id) == notebook and notebook.topic == topic
  }

  rows.all(((_, notebook)) => {
    checkers = earlier.checkers_of(notebook.pupil)
    checkers.all(checker => later.has(checker) or notebook.fallen_checkers.has(checker))
  })
}

// Whether each name that joins the list has just left the pass, and each that leaves is back on it.
fn fallen_checkers_follow_pass(
  before: State,
  after: State,
  earlier: [Text],
  notebook: Notebook,
) -> Bool {
  claim result == every checker: Text {
    match (earlier.has(checker), notebook.fallen_checkers.has(checker)) {
      (true, false) => has_passed(after, notebook.topic, checker, notebook.pupil)
      (false, true) => has_passed(before, notebook.topic, checker, notebook.pupil)
        and not has_passed(after, notebook.topic, checker, notebook.pupil)
      else => true
    }
  }

  Notebook { topic, pupil, fallen_checkers, .. } = notebook
  earlier.all(it => fallen_checkers.has(it) or has_passed(after, topic, it, pupil))
    and fallen_checkers.all(it => {
      earlier.has(it)
        or (has_passed(before, topic, it, pupil) and not has_passed(after, topic, it, pupil))
    })
}

// Whether no new check or claim is by someone who is barred from that pupil in that topic.
pub fn obeys_bars(before: State, after: State) -> Bool {
  checks_obey = all_new_checks(before, after, (checker, check) => {
    not before.bars.has(Bar { topic: check.topic, pupil: check.pupil, checker })
  })

  checks_obey and after.notebooks.all_changes(before.notebooks, (_, was, now) => {
    notebook = now else return true
    last = notebook.last_claim else return true
    bar = Bar { topic: notebook.topic, pupil: notebook.pupil, checker: last.checker }
    was?.last_claim == last or not before.bars.has(bar)
  })
}

// ## Passes and notebooks

fn holds_pass(state: State, pupil: Str, topic: Str) -> Bool {
  state.topics.get(topic) is some(found) and found.passes.has(pupil)
}

pub spec fn has_mark(state: State, pupil: Str, topic: Str, mark: Mark) -> Bool {
  any id: Text {
    state.notebooks.row(id) is some(notebook)
      and notebook.pupil == pupil
      and notebook.topic == topic
      and notebook.mark == mark
  }
}

fn finds_mark(state: State, pupil: Str, topic: Str, mark: Mark) -> Bool {
  claim result == has_mark(state, pupil, topic, mark)

  rows = state.notebooks.all_with_key(it => it.pupil_and_topic, (pupil, topic)).to_list()
  rows.any(((_, notebook)) => notebook.mark == mark)
}

// A pass is only given on a notebook that's marked as passed, which stays so while the pass stands.
pub fn passes_keep_their_notebooks(before: State, after: State) -> Bool {
  given_on_notebooks = after.topics.all_changes(before.topics, (id, was, now) => {
    later = now else return true
    later.passes.pupils().all(pupil => {
      (was is some(earlier) and earlier.passes.has(pupil)) or finds_mark(after, pupil, id, :passed)
    })
  })

  given_on_notebooks and after.notebooks.all_changes(before.notebooks, (_, was, now) => {
    earlier = was else return true
    earlier.mark is not :passed
      or now?.mark == :passed
      or not holds_pass(after, earlier.pupil, earlier.topic)
  })
}

// ## All the rows together

pub spec fn is_consistent(state: State) -> Bool {
  has_one_notebook_each(state)
    and every_pass_has_notebook(state)
    and has_no_stale_claims_or_disputes(state)
}

pub spec fn has_one_notebook_each(state: State) -> Bool {
  every a: Text {
    every b: Text {
      if state.notebooks.row(a) is some(one) and state.notebooks.row(b) is some(other) {
        a == b or one.pupil != other.pupil or one.topic != other.topic
      }
    }
  }
}

pub spec fn every_pass_has_notebook(state: State) -> Bool {
  every topic: Text {
    every pupil: Text {
      if state.topics.row(topic) is some(found) and found.passes.has(pupil) {
        has_mark(state, pupil, topic, :passed)
      }
    }
  }
}

// A claim or a dispute needs its maker's pass, and a dispute also has to be unsettled.
pub spec fn has_no_stale_claims_or_disputes(state: State) -> Bool {
  every id: Text {
    if state.notebooks.row(id) is some(notebook) {
      state.topics.row(notebook.topic) is some(topic)
        and is_backed_by(notebook, topic.passes)
        and (notebook.disputed_by.is_empty() or is_open_to_dispute(notebook, topic.passes))
    }
  }
}

pub spec fn is_backed_by(notebook: Notebook, passes: Passes) -> Bool {
  (if notebook.last_claim is some(last) { passes.has(last.checker) })
    and every disputer in notebook.disputed_by { passes.has(disputer) }
}

// Whether a classmate's pass was the last word on the notebook, even if it has been reopened since.
spec fn is_open_to_dispute(notebook: Notebook, passes: Passes) -> Bool {
  notebook.mark is :passed and not passes.is_verified(notebook.pupil)
}

// No pass rests on a classmate whose pass of that pupil the teacher has overturned.
pub spec fn overturns_stick(state: State) -> Bool {
  every bar: Bar {
    if state.bars.has(bar) and state.topics.row(bar.topic) is some(topic) {
      not topic.passes.has_passed(bar.checker, bar.pupil)
    }
  }
}

// Whoever has passed a notebook goes on answering for it, unless they're barred or take their own
// name off.
pub spec fn lets_no_checker_escape(before: State, after: State, user: Str) -> Bool {
  every id: Text {
    every checker: Text {
      if answers_for(before, id, checker) and after.notebooks.row(id) is some(notebook) {
        answers_for(after, id, checker)
          or after.bars.has(Bar { topic: notebook.topic, pupil: notebook.pupil, checker })
          or checker == user
      }
    }
  }
}

spec fn answers_for(state: State, id: Str, checker: Str) -> Bool {
  state.notebooks.row(id) is some(notebook)
    and state.topics.row(notebook.topic) is some(topic)
    and (topic.passes.has_passed(checker, notebook.pupil) or notebook.fallen_checkers.has(checker))
}

// Two pupils have each other's names on their passes only if they already had.
pub spec fn makes_no_pair(before: State, after: State) -> Bool {
  every topic: Text {
    every a: Text {
      every b: Text {
        if are_a_pair(after, topic, a, b) { are_a_pair(before, topic, a, b) }
      }
    }
  }
}

spec fn are_a_pair(state: State, topic: Str, a: Str, b: Str) -> Bool {
  state.topics.row(topic) is some(found)
    and found.passes.has_passed(a, b)
    and found.passes.has_passed(b, a)
}

pub proof fn new_state_is_consistent() {
  claim is_consistent(State {}) and overturns_stick(State {})
}
