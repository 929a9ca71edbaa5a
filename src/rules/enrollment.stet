// The rules on who is in the class, and whose notebooks are whose.
part of rules

pub inline fn guard_enrollment(before: State, after: State, context: Context, edit tx: Tx) {
  Context { user, is_teacher, .. } = context

  // A pupil who could make a second account could check their own work with it.
  teacher_enrolls = after.pupils.all_changes(before.pupils, (_, _, _) => is_teacher)
  kept_enrolling = tx.keeps_rule("only the teacher enrolls pupils", teacher_enrolls)
  proved require kept_enrolling

  no_namesake = enrolls_no_namesake(before, after)
  kept_names = tx.keeps_rule("no pupil is enrolled under another's name", no_namesake)
  proved require kept_names

  own_notebooks = after.notebooks.all_changes(before.notebooks, (_, was, now) => match (was, now) {
    (some(a), some(b)) => a.pupil == b.pupil and a.topic == b.topic and a.exercise == b.exercise
    (some(only), none) | (none, some(only)) => only.pupil == user
    (none, none) => true
  })

  kept_owners = tx.keeps_rule("only its owner registers or replaces a notebook", own_notebooks)
  proved require kept_owners

  // Every pass has a notebook, so an account that isn't on the register can't check anyone.
  owners_are_enrolled = after.notebooks.all_changes(
    before.notebooks,
    (_, was, now) => match (was, now) {
      (none, some(new)) => after.pupils.has(new.pupil)
      else => true
    },
  )

  stay_enrolled = after.pupils.all_changes(before.pupils, (_, _, now) => now is not none)
  kept_enrolled =
    tx.keeps_rule("a notebook's owner is enrolled, for good", owners_are_enrolled and stay_enrolled)
  proved require kept_enrolled
}

// Whether each name that's new is no other pupil's. Older data may have two with one name.
fn enrolls_no_namesake(before: State, after: State) -> Bool {
  after.pupils.all_changes(before.pupils, (_, was, now) => {
    pupil = now else return true
    was?.name == pupil.name or after.pupils.count_by(it => it.name, names.key(pupil.name)) == 1
  })
}
