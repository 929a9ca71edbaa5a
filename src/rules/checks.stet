// The rules on what a pupil may do to a classmate's work: check it, or take their name off its
// pass.
part of rules

// ## Every check

pub inline fn guard_checks(before: State, after: State, context: Context, edit tx: Tx) {
  Context { user, is_teacher, today, has_checked } = context

  checks_are_kept = after.checks.all_changes(before.checks, ((checker, day, _), was, _) => {
    was is none and checker == user and day == today
  })

  kept_checks =
    tx.keeps_rule("a check is recorded for good, by its checker and day", checks_are_kept)
  proved require kept_checks

  not_own_work = all_new_checks(before, after, (checker, check) => check.pupil != checker)
  kept_not_own_work = tx.keeps_rule("no pupil checks their own work", not_own_work)
  proved require kept_not_own_work

  within_limit = after.checks.all_changes(before.checks, ((checker, day, _), _, _) => {
    after.checks.count_under((checker, day)) <= after.daily_limit
  })

  kept_within_limit = tx.keeps_rule("no pupil checks more than the daily limit", within_limit)
  proved require kept_within_limit

  // Without this, a route could get around the rules on checks by not recording its check.
  same_topics = after.topics.all_changes(before.topics, (_, _, _) => false)
  same_verdicts = after.notebooks.all_changes(before.notebooks, (_, was, now) => match (was, now) {
    (some(a), some(b)) => a.mark == b.mark and a.disputed_by == b.disputed_by
    (none, some(new)) => new.mark is :unmarked and new.disputed_by.is_empty()
    (_, none) => true
  })

  // Taking their own name off is all that a pupil may do to the passes without a check.
  checks_are_recorded = is_teacher
    or has_checked
    or (same_topics and same_verdicts)
    or only_withdraws(before, after, user)
  kept_recorded = tx.keeps_rule("a pupil's verdict is recorded as a check", checks_are_recorded)
  proved require kept_recorded

  // And without this, one record would cover any number of verdicts.
  is_carried_out =
    all_new_checks(before, after, (_, check) => carries_out(before, after, user, check))
  matches_record = is_carried_out and after.checks.size() <= before.checks.size() + 1
  kept_matching = tx.keeps_rule("a check does just what its one record says", matches_record)
  proved require kept_matching

  is_entitled =
    all_new_checks(before, after, (_, check) => may_check(before, after, user, today, check))
  kept_entitled = tx.keeps_rule("a check takes a pass and a claim, and is made once", is_entitled)
  proved require kept_entitled
}

// Whether the change gives this check's verdict, on the notebook that it names, and no other.
fn carries_out(before: State, after: State, checker: Str, check: Check) -> Bool {
  earlier = before.topics.get(check.topic)?.passes else return false
  later = after.topics.get(check.topic)?.passes else return false
  right_passes = match check.verdict {
    :pass => adds_checker(earlier, later, checker, check.pupil)
      and after.topics.all_changes(before.topics, (id, _, _) => id == check.topic)
    :fail => after.topics.all_changes(before.topics, (_, _, _) => false)
  }

  marks_none = after.notebooks.all_changes(before.notebooks, (_, _, _) => false)
  marks_no_other = after.notebooks.all_changes(before.notebooks, (_, was, now) => {
    (some(a), some(b)) = (was, now) else return false
    if a.topic != check.topic or a.pupil != check.pupil or b.last_claim is not none { return false }
    match (check.verdict, earlier.has(a.pupil)) {
      (:pass, _) =>
        b.mark is :passed and b.disputed_by == a.disputed_by and not b.fallen_checkers.has(checker)
      (:fail, false) => b.mark is :failed and b.disputed_by.is_empty()
      (:fail, true) => b.mark == a.mark and b.disputed_by == a.disputed_by + [copy checker]
    }
  })

  right_passes and marks_no_other and not marks_none
}

// Whether the only difference is that the checker has passed the pupil.
fn adds_checker(earlier: Passes, later: Passes, checker: Str, pupil: Str) -> Bool {
  claim result == every a: Text {
    later.has(a) == (earlier.has(a) or a == pupil)
      and later.is_verified(a) == earlier.is_verified(a)
      and every b: Text {
        later.has_passed(a, b) == (earlier.has_passed(a, b) or (a == checker and b == pupil))
      }
  }

  later.has_passed(checker, pupil)
    and later.keeps_standing_of(earlier)
    and later.pupils().all(other => earlier.has(other) or other == pupil)
    and earlier.all_checkers((a, b) => later.has_passed(a, b))
    and later.all_checkers((a, b) => earlier.has_passed(a, b) or (a == checker and b == pupil))
}

// Whether the checker has a pass in the topic, and today's claim on each notebook that changes,
// which nobody has returned or verified, and they haven't checked before.
fn may_check(before: State, after: State, checker: Str, today: Int, check: Check) -> Bool {
  passes = before.topics.get(check.topic)?.passes else return false
  passes.has(checker)
    and not passes.is_verified(check.pupil)
    and not passes.has_passed(checker, check.pupil)
    and after.notebooks.all_old_rows(before.notebooks, notebook => {
      notebook.last_claim == Claim { checker, day: today }
        and notebook.mark is not :failed
        and not notebook.disputed_by.has(checker)
    })
}

// ## Second opinions

pub inline fn guard_second_opinions(before: State, after: State, context: Context, edit tx: Tx) {
  all_wanted = all_new_checks(before, after, (_, check) => is_wanted(before, after, check))
  kept_wanted = tx.keeps_rule("a second opinion is on a pass that wants one", all_wanted)
  proved require kept_wanted

  no_stake = all_new_checks(before, after, (_, check) => has_no_stake(before, context.user, check))
  kept_no_stake = tx.keeps_rule("nobody checks a pass that their own depends on", no_stake)
  proved require kept_no_stake

  no_favor =
    all_new_checks(before, after, (_, check) => returns_no_favor(before, context.user, check))
  kept_no_favor = tx.keeps_rule("nobody checks a classmate who passed them", no_favor)
  proved require kept_no_favor
}

// Whether the check, if it's a second opinion, is of an undisputed pass that's short of its topic's
// number.
fn is_wanted(before: State, after: State, check: Check) -> Bool {
  topic = before.topics.get(check.topic) else return false
  if not topic.passes.has(check.pupil) { return true }
  topic.passes.checkers_of(check.pupil).size < topic.opinions
    and after.notebooks.all_old_rows(before.notebooks, notebook => notebook.disputed_by.is_empty())
}

// Whether the checker's own pass would stand if the notebook that they check were overturned.
fn has_no_stake(before: State, checker: Str, check: Check) -> Bool {
  passes = before.topics.get(check.topic)?.passes else return false
  not passes.has(check.pupil) or passes.without(check.pupil).has(checker)
}

// Whether the checker's own pass is free of the name of the pupil whom they check.
fn returns_no_favor(before: State, checker: Str, check: Check) -> Bool {
  not has_passed(before, check.topic, check.pupil, checker)
}

// ## Taking a name off

// Whether passes and notebooks change, if at all, only by the user's name coming off one unverified
// pass, which still stands.
fn only_withdraws(before: State, after: State, user: Str) -> Bool {
  same_notebooks = after.notebooks.all_changes(before.notebooks, (_, _, _) => false)
  same_notebooks and after.topics.all_changes(before.topics, (id, was, now) => {
    (some(earlier), some(later)) = (was, now) else return false
    drops_checker(earlier.passes, later.passes, user)
      and after.topics.all_changes(before.topics, (other, _, _) => other == id)
  })
}

fn drops_checker(earlier: Passes, later: Passes, checker: Str) -> Bool {
  claim result == any pupil: Text {
    earlier.has_passed(checker, pupil)
      and not earlier.is_verified(pupil)
      and later.is_withdrawal_of(earlier, checker, pupil)
  }

  later.pupils().any(pupil => {
    not later.has_passed(checker, pupil)
      and not later.is_verified(pupil)
      and adds_checker(later, earlier, checker, pupil)
  })
}
