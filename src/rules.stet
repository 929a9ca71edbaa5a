// The rules that `State.rules` holds every change to. Each part has one subject. It begins with a
// `guard_` function that lists its rules, and goes on to their longer conditions. The last part
// just has the terms of the rules that are only proved.
//
// A rule looks only at the rows before and after a change, and calls nothing in a route's module,
// so a slip in a route isn't repeated here. The rules do share the routes' ways to read `State` and
// `Passes`, where all but the plain lookups have claims that say what they return. They also share
// names.stet, which is only tested.
import server/saved_state { Tx }
import ./names
import ./passes { Passes }
import ./state { Bar, Check, Claim, Mark, Notebook, State }

part rules/enrollment, rules/teacher, rules/checks, rules/standing, rules/notebooks, rules/bars
part rules/only_proved

// Who is making a change, and when.
pub data Context {
  user: Text,
  is_teacher: Bool,
  today: Int,
  has_checked: Bool,  // whether the change records a check of theirs
}

// ## General questions about the rows

// Whether `rule(checker, check)` is true of each check that the change records. It's false if a
// record is removed.
inline fn all_new_checks(before: State, after: State, rule: fn(Str, Check) -> Bool) -> Bool {
  after.checks.all_changes(before.checks, ((checker, _, _), _, now) => {
    now is some(check) and rule(checker, check)
  })
}

fn has_passed(state: State, topic: Str, checker: Str, pupil: Str) -> Bool {
  claim result
    == (state.topics.row(topic) is some(found) and found.passes.has_passed(checker, pupil))

  state.topics.read(topic, it => it.passes.has_passed(checker, pupil)) == true
}

pub spec fn has_mark(state: State, pupil: Str, topic: Str, mark: Mark) -> Bool {
  any id: Text {
    state.notebooks.row(id) is some(notebook)
      and notebook.pupil == pupil
      and notebook.topic == topic
      and notebook.mark == mark
  }
}

fn finds_mark(state: State, pupil: Str, topic: Str, mark: Mark) -> Bool {
  claim result == has_mark(state, pupil, topic, mark)

  rows = state.notebooks.all_with_key(it => it.pupil_and_topic, (pupil, topic)).to_list()
  rows.any(((_, notebook)) => notebook.mark == mark)
}
