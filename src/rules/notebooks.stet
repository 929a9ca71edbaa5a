// The rules on a notebook's claim, disputes and returner. They bind the teacher as well as pupils.
part of rules

pub inline fn guard_notebooks(before: State, after: State, context: Context, edit tx: Tx) {
  Context { user, is_teacher, today, has_checked } = context

  in_own_name = acts_in_own_name(before, after, user, is_teacher, today)
  kept_own_name = tx.keeps_rule("nobody takes or forges another's claim or dispute", in_own_name)
  proved require kept_own_name

  right_returner = names_who_returned(before, after, user, is_teacher, has_checked)
  kept_returner = tx.keeps_rule("a notebook names the classmate who returned it", right_returner)
  proved require kept_returner

  all_last = ends_nothing_early(before, after, user, today)
  kept_lasting = tx.keeps_rule("a notebook, claim or dispute lasts until it's settled", all_last)
  proved require kept_lasting
}

// Whether each new claim is the user's own, for today, on a notebook that was free, and each new
// dispute is theirs too. Only the teacher can end someone else's claim.
fn acts_in_own_name(before: State, after: State, user: Str, is_teacher: Bool, today: Int) -> Bool {
  after.notebooks.all_changes(before.notebooks, (_, was, now) => {
    notebook = now else return true
    (last_claim, disputed_by) = (was?.last_claim, was?.disputed_by else [])
    is_free = last_claim?.day != today
    is_fair_claim = notebook.last_claim == last_claim or match notebook.last_claim {
      some(new) => is_free and new == Claim { checker: user, day: today }
      none => is_free or is_teacher or last_claim?.checker == user
    }

    is_fair_claim
      and notebook.disputed_by.all(disputer => disputer == user or disputed_by.has(disputer))
  })
}

// Whether a notebook gets a returner's name just when that pupil's check returns it, and loses it
// only to the teacher. It can't keep the name once it has another mark.
fn names_who_returned(
  before: State,
  after: State,
  user: Str,
  is_teacher: Bool,
  has_checked: Bool,
) -> Bool {
  after.notebooks.all_changes(before.notebooks, (_, was, now) => {
    notebook = now else return true
    match (was?.mark == :failed, notebook.mark is :failed) {
      (false, true) if has_checked => notebook.returned_by == user
      (false, true) | (true, false) => notebook.returned_by is none
      else =>
        notebook.returned_by == was?.returned_by or (is_teacher and notebook.returned_by is none)
    }
  })
}

// Whether every dispute, and everyone else's claim for today, lasts until its notebook is returned
// or verified, or its maker's pass has fallen. And a notebook itself lasts until it's returned.
fn ends_nothing_early(before: State, after: State, user: Str, today: Int) -> Bool {
  after.notebooks.all_changes(before.notebooks, (_, was, now) => {
    earlier = was else return true
    later = now else return earlier.mark is :failed

    // Unlike `get`, this doesn't copy the topic's passes for each notebook.
    after.topics.read(earlier.topic, topic => {
      passes = topic.passes
      is_settled = later.mark is :failed or passes.is_verified(earlier.pupil)
      loses_dispute = earlier.disputed_by.any(
        disputer => passes.has(disputer) and not later.disputed_by.has(disputer)
      )
      loses_claim = earlier.last_claim is some(last)
        and last.day == today
        and last.checker != user
        and passes.has(last.checker)
        and later.last_claim != last
      is_settled or not (loses_dispute or loses_claim)
    }) != false
  })
}
