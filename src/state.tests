// These tests break each rule in `State.rules` on purpose. The routes never do, so nothing else
// would notice if a rule were weakened or removed.

fn notebook_by(pupil: Str) -> Notebook {
  Notebook { topic: "fractions", pupil, exercise: "Page 12", registered_at: Moment.epoch() }
}

fn record(edit state: State, checker: Str, pupil: Str, day: Int = 0) {
  check = Check { topic: "fractions", pupil, verdict: :pass }
  state.checks.insert((checker, day, "{state.checks.size()}"), check)
}

fn change_passes(edit state: State, change: fn(edit Passes)) {
  var topic = state.topic("fractions")
  change(edit topic.passes)
  state.topics.put("fractions", topic)
}

fn set_mark(edit state: State, pupil: Str, mark: Mark) {
  _ = state.notebooks.update("{pupil}'s", notebook => { notebook.mark = mark })
}

// Names the rule that stops `user` from making this edit, or returns "". To start with, the teacher
// has passed Ann, Ann has made one check, and Bo is waiting.
fn broken_rule(user: Str, make_edit: fn(edit State)) -> Text {
  var before = State {}
  before.topics.insert("fractions", Topic { name: "Fractions", passes: Passes.new() })
  before.notebooks.insert("ann's", Notebook { ..notebook_by("ann"), mark: :passed })
  change_passes(edit before, passes => passes.verify("ann"))
  record(edit before, "ann", "cy")
  before.notebooks.insert("bo's", notebook_by("bo"))

  role = if user == "teacher" { teacher_role } else { 0 }
  var after = copy before, tx = saved_state.fake_tx(user, Moment.epoch(), role)
  make_edit(edit after)
  saved_state.run_rules(before, after, edit tx)
  tx.broken_rule.map(e => "{e.text()}") else ""
}

test "only the teacher runs the class" {
  user = each("teacher", "ann")
  is_refused = user != "teacher"
  enrolling = broken_rule(user, state => state.pupils.insert("twin", Pupil { name: "twin" }))
  expect enrolling.contains("enrolls pupils") == is_refused
  expect broken_rule(user, state => state.topics.remove("fractions")).contains("sets the topics")
    == is_refused
  expect broken_rule(user, state => state.daily_limit = 9).contains("sets the daily limit")
    == is_refused
}

test "only its owner registers or replaces a notebook" {
  expect broken_rule("bo", state => state.notebooks.remove("bo's")) == ""
  expect broken_rule("ann", state => state.notebooks.remove("bo's")).contains("its owner")
  expect broken_rule("ann", state => state.notebooks.insert("cy's", notebook_by("cy")))
    .contains("its owner")
  expect broken_rule("ann", state => state.notebooks.put("bo's", notebook_by("ann")))
    .contains("its owner")
}

test "a check is recorded for good, by its checker and day" {
  expect broken_rule("ann", state => state.checks.remove(("ann", 0, "0"))).contains("for good")
  expect broken_rule("ann", state => record(edit state, "cy", "bo")).contains("for good")
  expect broken_rule("ann", state => record(edit state, "ann", "bo", day: 1)).contains("for good")
}

test "no pupil checks their own work, or more than the limit" {
  expect broken_rule("ann", state => record(edit state, "ann", "ann")).contains("own work")
  expect broken_rule("ann", state => for _ in 0..2 { record(edit state, "ann", "bo") }) == ""
  expect broken_rule("ann", state => for _ in 0..3 { record(edit state, "ann", "bo") })
    .contains("more than")
}

test "a pupil's verdict is recorded as a check" {
  unrecorded = broken_rule("ann", state => match each(0..3) {
    0 => change_passes(edit state, passes => passes.approve("ann", "bo"))
    1 => state.notebooks.put("bo's", Notebook { ..notebook_by("bo"), mark: :failed })
    else => state.notebooks.put("bo's", Notebook { ..notebook_by("bo"), doubters: ["ann"] })
  })

  expect unrecorded.contains("recorded as a check")
}

test "only the teacher verifies or removes a pass" {
  verifies = each(true, false)
  broken = broken_rule("ann", state => {
    record(edit state, "ann", "bo")
    change_passes(edit state, passes => if verifies {
      passes.verify("bo")
    } else {
      passes = passes.without("ann")
    })
  })

  expect broken.contains("verifies or removes")
}

test "a pass is only given on a notebook that's marked as passed" {
  (pupil, mark) = (each("bo", "nobody"), each(Mark.all))
  broken = broken_rule("teacher", state => {
    change_passes(edit state, passes => passes.verify(pupil))
    set_mark(edit state, "bo", mark)
  })

  if pupil == "bo" and mark is :passed {
    expect broken == ""
  } else {
    expect broken.contains("has a notebook")
  }
}

test "a notebook stays, and stays marked as passed, while its pass stands" {
  expect broken_rule("ann", state => state.notebooks.remove("ann's")).contains("has a notebook")
  expect broken_rule("teacher", state => set_mark(edit state, "ann", each(Mark.failed, :unmarked)))
    .contains("has a notebook")
}

test "the day changes at 22:00 UTC" {
  expect day_of(Moment.epoch() + 22h - 1ms) == 0 and day_of(Moment.epoch() + 22h) == 1
  expect day_of(Moment.epoch() - 3h) == -1
}
