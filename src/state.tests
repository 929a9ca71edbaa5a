// These tests break each rule in `State.rules` on purpose. The routes never do, so nothing else
// would notice if a rule were weakened or removed.

fn notebook_by(pupil: Str, topic: Str = "fractions") -> Notebook {
  Notebook { topic, pupil, exercise: "Page 12", registered_at: Moment.epoch() }
}

fn record(edit state: State, checker: Str, pupil: Str, day: Int = 0, verdict: Verdict = :pass) {
  check = Check { topic: "fractions", pupil, verdict }
  state.checks.insert((checker, day, "{state.checks.size()}"), check)
}

fn change_passes(edit state: State, change: fn(edit Passes), topic_id: Str = "fractions") {
  var topic = state.topic(topic_id)
  change(edit topic.passes)
  state.topics.put(topic_id, topic)
}

fn change_notebook(edit state: State, pupil: Str, change: fn(edit Notebook)) {
  if not state.notebooks.update("{pupil}'s", change) { panic("no such notebook") }
}

fn set_mark(edit state: State, pupil: Str, mark: Mark) {
  change_notebook(edit state, pupil, notebook => notebook.mark = mark)
}

fn set_claim(edit state: State, pupil: Str, last_claim: Claim?) {
  change_notebook(edit state, pupil, notebook => notebook.last_claim = last_claim)
}

// In fractions, the teacher has passed Ann and Di, Ann has passed Cy, and Bo and Ed are waiting.
// Ann has claimed Bo's notebook, and Di has claimed Cy's. In angles, only Ann has a pass.
fn small_class() -> State {
  var state = State {}
  for name in ["fractions", "angles"] {
    state.topics.insert(name, Topic { name, passes: Passes.new() })
    change_passes(edit state, passes => passes.verify("ann"), name)
  }

  state.notebooks.insert("angles", Notebook { ..notebook_by("ann", "angles"), mark: :passed })
  for name in ["ann", "bo", "cy", "di", "ed"] {
    state.pupils.insert(name, Pupil { name })
    state.notebooks.insert("{name}'s", notebook_by(name))
  }

  for name in ["ann", "cy", "di"] { set_mark(edit state, name, :passed) }
  change_passes(edit state, passes => passes.verify("di"))
  change_passes(edit state, passes => passes.add_checker("ann", "cy"))
  record(edit state, "ann", "cy")
  set_claim(edit state, "bo", Claim { checker: "ann", day: 0 })
  set_claim(edit state, "cy", Claim { checker: "di", day: 0 })
  state
}

// Names the first rule that stops `user` from making this edit, or returns "".
fn broken_rule(user: Str, make_edit: fn(edit State), before: State = small_class()) -> Text {
  role = if user == "teacher" { teacher_role } else { 0 }
  var after = copy before, tx = saved_state.fake_tx(user, Moment.epoch(), role)
  make_edit(edit after)
  saved_state.run_rules(before, after, edit tx)
  tx.broken_rule.map(e => "{e.text()}") else ""
}

// All that a fair check does, apart from its record.
fn apply_verdict(edit state: State, checker: Str, pupil: Str, verdict: Verdict) {
  has_pass = state.topic("fractions").passes.has(pupil)
  if verdict is :pass {
    change_passes(edit state, passes => passes.add_checker(checker, pupil))
  }

  change_notebook(edit state, pupil, notebook => {
    notebook.last_claim = none
    match verdict {
      :pass => {
        notebook.mark = :passed
        notebook.fallen_checkers.retain(it => it != checker)
      }
      :fail if has_pass => notebook.disputed_by.push(checker)
      :fail => {
        notebook.mark = :failed
        notebook.returned_by = checker
      }
    }
  })
}

fn make_check(edit state: State, checker: Str, pupil: Str, verdict: Verdict = :pass) {
  record(edit state, checker, pupil, verdict: verdict)
  apply_verdict(edit state, checker, pupil, verdict)
}

test "only the teacher runs the class" {
  user = each("teacher", "ann")
  is_refused = user != "teacher"
  enrolling = broken_rule(user, state => state.pupils.insert("twin", Pupil { name: "twin" }))
  expect enrolling.contains("enrolls pupils") == is_refused
  expect broken_rule(user, state => state.topics.remove("fractions")).contains("sets the topics")
    == is_refused
  expect broken_rule(user, state => state.daily_limit = 9).contains("sets the daily limit")
    == is_refused
}

test "a new name is no other pupil's or topic's" {
  var before = small_class()
  before.pupils.insert("first", Pupil { name: "Ng'oma Phiri" })
  before.topics.insert("first", Topic { name: "Ng'oma Phiri", passes: Passes.new() })
  (name, is_free) = each(("Ngoma Phiri", true), ("NG\u{2019}OMA  Phiri", false))

  enrolling = broken_rule("teacher", state => state.pupils.insert("new", Pupil { name }), before)
  expect if is_free { enrolling == "" } else { enrolling.contains("another's name") }
  topic = Topic { name, passes: Passes.new() }
  adding = broken_rule("teacher", state => state.topics.insert("new", topic), before)
  expect if is_free { adding == "" } else { adding.contains("is its own") }
}

test "a new topic's name is visible" {
  topic = Topic { name: "Rat\u{200b}ios", passes: Passes.new() }
  expect broken_rule("teacher", state => state.topics.insert("new", topic)).contains("is visible")
}

fn set_opinions(edit state: State, opinions: Opinions) {
  state.topics.put("fractions", Topic { ..state.topic("fractions"), opinions })
}

test "only the teacher sets a topic's number, and it changes no pass, claim or dispute" {
  expect broken_rule("teacher", state => set_opinions(edit state, 1)) == ""
  expect broken_rule("ann", state => set_opinions(edit state, 1)).contains("a topic's number")

  var before = small_class()
  make_check(edit before, "di", "cy", :fail)
  broken = broken_rule("teacher", before: before, make_edit: state => {
    set_opinions(edit state, 1)
    match each(0..3) {
      0 => change_passes(edit state, passes => passes.verify("cy"), each("fractions", "angles"))
      1 => set_claim(edit state, "bo", none)
      else => change_notebook(edit state, "cy", notebook => notebook.disputed_by.clear())
    }
  })

  expect broken.contains("a topic's number")
}

test "only its owner registers or replaces a notebook" {
  var returned = small_class()
  set_mark(edit returned, "ed", :failed)
  expect broken_rule("ed", state => state.notebooks.remove("ed's"), returned) == ""
  expect broken_rule("ann", state => state.notebooks.remove("bo's")).contains("its owner")
  expect broken_rule("ann", state => state.notebooks.insert("fay's", notebook_by("fay")))
    .contains("its owner")
  expect broken_rule("ann", state => state.notebooks.put("bo's", notebook_by("ann")))
    .contains("its owner")
}

test "a notebook's owner is enrolled, and stays so" {
  user = each("bo", "ann's twin", "teacher")
  broken = broken_rule(user, state => state.notebooks.insert("new", notebook_by(user, "angles")))
  expect if user == "bo" { broken == "" } else { broken.contains("is enrolled") }
  expect broken_rule("teacher", state => state.pupils.remove("ann")).contains("is enrolled")
}

test "a check is recorded for good, by its checker and day" {
  expect broken_rule("ann", state => state.checks.remove(("ann", 0, "0"))).contains("for good")
  expect broken_rule("ann", state => record(edit state, "cy", "bo")).contains("for good")
  expect broken_rule("ann", state => record(edit state, "ann", "bo", day: 1)).contains("for good")
}

test "no pupil checks their own work, or more than the limit" {
  expect broken_rule("ann", state => record(edit state, "ann", "ann")).contains("own work")
  expect broken_rule("ann", state => for _ in 0..3 { record(edit state, "ann", "bo") })
    .contains("more than")

  var before = small_class()
  record(edit before, "ann", "fay")
  expect broken_rule("ann", state => make_check(edit state, "ann", "bo"), before) == ""
  record(edit before, "ann", "gus")
  expect broken_rule("ann", state => make_check(edit state, "ann", "bo"), before)
    .contains("more than")
}

test "a pupil's verdict is recorded as a check" {
  unrecorded = broken_rule("ann", state => match each(0..3) {
    0 => change_passes(edit state, passes => passes.add_checker("ann", "bo"))
    1 => state.notebooks.put("bo's", Notebook { ..notebook_by("bo"), mark: :failed })
    else => state.notebooks.put("bo's", Notebook { ..notebook_by("bo"), disputed_by: ["ann"] })
  })

  expect unrecorded.contains("recorded as a check")
}

test "a fair check or second opinion breaks no rule" {
  (checker, pupil) = each(("ann", "bo"), ("di", "cy"))
  expect broken_rule(checker, state => make_check(edit state, checker, pupil, each(Verdict.all)))
    == ""
}

test "a check gives the verdict that it records, in its checker's name, on that notebook" {
  recorded = each(Verdict.all)
  broken = broken_rule("ann", state => {
    record(edit state, "ann", "bo", verdict: recorded)
    match each(0..5) {
      0 => {}
      1 => set_claim(edit state, "bo", none)
      2 => apply_verdict(edit state, "ann", "bo", if recorded is :pass { :fail } else { :pass })
      3 => apply_verdict(edit state, "ann", "ed", recorded)
      else => apply_verdict(edit state, "di", "bo", :pass)
    }
  })

  expect broken.contains("its one record")
}

test "a check does nothing more, and is recorded once" {
  verdict = each(Verdict.all)
  broken = broken_rule("ann", state => {
    make_check(edit state, "ann", "bo", verdict)
    match each(0..7) {
      0 => apply_verdict(edit state, "ann", "ed", each(Verdict.all))
      1 => apply_verdict(edit state, "di", "cy", each(Verdict.all))
      2 => change_passes(edit state, passes => passes.add_checker("di", "bo"))
      3 => change_passes(edit state, passes => passes.add_checker("ann", "bo"), "angles")
      4 => change_notebook(edit state, "bo", notebook => notebook.disputed_by.push("di"))
      5 => set_claim(edit state, "bo", Claim { checker: "ann", day: 0 })
      else => record(edit state, "ann", "bo", verdict: verdict)
    }
  })

  expect broken.contains("its one record")
}

test "a check takes a pass and a claim, and is made once" {
  var before = small_class()
  (checker, pupil) = match each(0..8) {
    0 => ("ann", "ed")  // Nobody has claimed it.
    1 => ("di", "bo")   // Ann has.
    2 => {
      set_claim(edit before, "bo", Claim { checker: "ann", day: -1 })
      ("ann", "bo")
    }
    3 => {
      set_claim(edit before, "bo", Claim { checker: "ed", day: 0 })
      ("ed", "bo")
    }
    4 => {
      set_claim(edit before, "cy", Claim { checker: "ann", day: 0 })
      ("ann", "cy")
    }
    5 => {
      change_notebook(edit before, "cy", notebook => notebook.disputed_by.push("di"))
      ("di", "cy")
    }
    6 => {
      set_claim(edit before, "di", Claim { checker: "ann", day: 0 })
      ("ann", "di")  // The teacher has verified it, so she'd never be shown the dispute.
    }
    else => {
      set_mark(edit before, "bo", :failed)
      ("ann", "bo")
    }
  }

  expect broken_rule(checker, state => make_check(edit state, checker, pupil, :fail), before)
    .contains("a pass and a claim")
}

test "a second opinion is on a pass that's undisputed, and short of its number" {
  var before = small_class()
  change_passes(edit before, passes => passes.verify("ed"))
  (opinions, has_two, is_disputed) = (each(1..=3), each(true, false), each(true, false))
  set_opinions(edit before, opinions)
  if has_two {
    change_passes(edit before, passes => passes.add_checker("ed", "cy"))
  }

  if is_disputed {
    change_notebook(edit before, "cy", notebook => notebook.disputed_by.push("ed"))
  }

  broken = broken_rule("di", state => make_check(edit state, "di", "cy", each(Verdict.all)), before)
  is_wanted = not is_disputed and 1 + Int(has_two) < opinions
  expect if is_wanted { broken == "" } else { broken.contains("wants one") }
}

test "nobody checks a pass that their own depends on" {
  var before = small_class()
  has_other_chain = each(true, false)
  make_check(edit before, "cy", "bo")
  make_check(edit before, "bo", "ed")
  if has_other_chain { make_check(edit before, "di", "bo") }
  set_claim(edit before, "cy", Claim { checker: "ed", day: 0 })
  verdict = each(Verdict.all)
  broken = broken_rule("ed", state => make_check(edit state, "ed", "cy", verdict), before)
  expect if has_other_chain { broken == "" } else { broken.contains("their own depends on") }
}

test "nobody checks a classmate who passed them" {
  var before = small_class()
  (has_passed_di, verdict) = (each(true, false), each(Verdict.all))
  if has_passed_di {
    change_passes(edit before, passes => passes.add_checker("cy", "di"))
  }

  broken = broken_rule("di", state => make_check(edit state, "di", "cy", verdict), before)
  expect if has_passed_di { broken.contains("who passed them") } else { broken == "" }
}

test "only the teacher verifies or removes a pass" {
  verifies = each(true, false)
  broken = broken_rule("ann", state => {
    record(edit state, "ann", "bo")
    change_passes(edit state, passes => if verifies {
      passes.verify("bo")
    } else {
      passes = passes.without("ann")
    })
  })

  expect broken.contains("verifies or removes")
}

test "nobody takes or forges another's claim or dispute" {
  own = Claim { checker: "di", day: 0 }
  expect broken_rule("di", state => set_claim(edit state, "ed", own)) == ""
  expect broken_rule("di", state => set_claim(edit state, "cy", none)) == ""

  (user, pupil, last_claim) = each<(Str, Str, Claim?)>(
    ("di", "bo", own),
    ("di", "bo", none),
    ("di", "ed", Claim { ..own, day: 1 }),
    ("ann", "ed", own),
    ("teacher", "ed", own),
  )
  expect broken_rule(user, state => set_claim(edit state, pupil, last_claim)).contains("forges")
  expect broken_rule("teacher", state => {
    change_notebook(edit state, "cy", notebook => notebook.disputed_by.push("di"))
  }).contains("forges")
}

fn set_returner(edit state: State, pupil: Str, returned_by: Text?) {
  change_notebook(edit state, pupil, notebook => notebook.returned_by = returned_by)
}

test "a notebook gets the name of the classmate who returns it, and no other" {
  (name, verdict) = (each<Text?>(none, "ann", "di"), each(Verdict.all))
  broken = broken_rule("ann", state => {
    make_check(edit state, "ann", "bo", verdict)
    set_returner(edit state, "bo", name)
  })

  is_right = if verdict is :fail { name == "ann" } else { name is none }
  expect if is_right { broken == "" } else { broken.contains("who returned it") }
  expect broken_rule(each("teacher", "ann"), state => set_returner(edit state, "ed", "ann"))
    .contains("who returned it")
}

test "only the teacher clears a returner's name, and it doesn't stay on a pass" {
  var before = small_class()
  make_check(edit before, "ann", "bo", :fail)
  expect broken_rule("teacher", state => set_returner(edit state, "bo", none), before) == ""
  expect broken_rule(each("ann", "bo"), state => set_returner(edit state, "bo", none), before)
    .contains("who returned it")
  expect broken_rule("teacher", before: before, make_edit: state => {
    change_passes(edit state, passes => passes.verify("bo"))
    set_mark(edit state, "bo", :passed)
  }).contains("who returned it")
}

fn withdraw(edit state: State, checker: Str, pupil: Str, topic_id: Str = "fractions") {
  change_passes(edit state, topic_id: topic_id, change: passes => {
    passes = passes.without_checker(checker, pupil) else panic("the name is still needed")
  })
}

// Ann and Di have both passed Bo and Cy in fractions, and Cy in angles. Di has claimed Ed's
// notebook.
fn class_with_second_opinions() -> State {
  var state = small_class()
  for (checker, pupil) in [("di", "cy"), ("ann", "bo"), ("di", "bo")] {
    make_check(edit state, checker, pupil)
  }

  change_passes(edit state, topic_id: "angles", change: passes => {
    passes.verify("di")
    for checker in ["ann", "di"] { passes.add_checker(checker, "cy") }
  })

  set_claim(edit state, "ed", Claim { checker: "di", day: 0 })
  state
}

test "a name is only taken off by its owner, and not once the pass is verified" {
  var before = class_with_second_opinions()
  (user, name) = (each("ann", "cy", "di", "teacher"), each("ann", "di"))
  is_verified = each(true, false)
  if is_verified { change_passes(edit before, passes => passes.verify("cy")) }

  broken = broken_rule(user, state => withdraw(edit state, name, "cy"), before)
  if user == name and not is_verified {
    expect broken == ""
  } else {
    expect broken.contains(if user == "teacher" { "a review" } else { "recorded as a check" })
  }
}

test "taking a name off changes no other pass, claim or dispute" {
  broken = broken_rule("di", before: class_with_second_opinions(), make_edit: state => {
    withdraw(edit state, "di", "cy")
    match each(0..5) {
      0 => withdraw(edit state, each("ann", "di"), "bo")
      1 => withdraw(edit state, "di", "cy", "angles")
      2 => change_passes(edit state, passes => passes.add_checker("bo", "cy"))
      3 => change_notebook(edit state, "cy", notebook => notebook.disputed_by.push("di"))
      else => set_claim(edit state, "ed", none)
    }
  })

  expect broken.contains("recorded as a check")
}

test "taking a name off leaves the record of its check" {
  broken = broken_rule("ann", before: class_with_second_opinions(), make_edit: state => {
    withdraw(edit state, "ann", "cy")
    state.checks.remove(("ann", 0, "0"))
  })

  expect broken.contains("for good")
}

fn bar(checker: Str, pupil: Str, topic: Str = "fractions") -> Bar { Bar { topic, pupil, checker } }

fn overturn(edit state: State, pupil: Str) {
  earlier = state.topic("fractions").passes
  for checker in earlier.checkers_of(pupil) { state.bars.put(bar(checker, pupil), ()) }
  change_passes(edit state, passes => passes = passes.without(pupil))
  set_mark(edit state, pupil, :failed)
  for other in earlier.pupils() {
    set_fallen(
      edit state,
      other,
      earlier.checkers_of(other).filter(it => not earlier.without(pupil).has(it)),
    )
  }
}

fn set_fallen(edit state: State, pupil: Str, checkers: List<Text>) {
  change_notebook(edit state, pupil, notebook => notebook.fallen_checkers = checkers)
}

test "a fair review breaks no rule" {
  pupil = each("ann", "bo", "cy", "di")
  broken = broken_rule("teacher", state => {
    set_claim(edit state, pupil, none)
    if each(true, false) {
      change_passes(edit state, passes => passes.verify(pupil))
      set_mark(edit state, pupil, :passed)
    } else {
      overturn(edit state, pupil)
      if pupil == "ann" { set_claim(edit state, "bo", none) }
      if pupil == "di" { set_claim(edit state, "cy", none) }
    }
  })

  expect broken == ""
}

test "only the teacher bars a checker, and nobody lifts a bar" {
  expect broken_rule("di", state => state.bars.put(bar("ann", "ed"), ())).contains("bars a checker")

  var before = small_class()
  before.bars.put(bar("ann", "ed"), ())
  expect broken_rule(each("teacher", "ann", "ed"), state => state.bars.clear(), before)
    .contains("bars a checker")
}

test "an overturn bars just those who gave the pass" {
  var before = small_class()
  make_check(edit before, "di", "cy")
  make_check(edit before, "ann", "bo")
  broken = broken_rule("teacher", before: before, make_edit: state => {
    overturn(edit state, "cy")
    match each(0..4) {
      0 => state.bars.remove(bar(each("ann", "di"), "cy"))
      1 => state.bars.put(bar("bo", "cy"), ())
      2 => state.bars.put(bar("ann", "bo"), ())
      else => state.bars.put(bar("ann", "cy", "angles"), ())
    }
  })

  expect broken.contains("bars just those")
}

test "a notebook remembers just its checkers who fell" {
  var before = small_class()
  make_check(edit before, "di", "cy")
  (pupil, fallen) = each<(Str, List<Text>)>(("cy", []), ("cy", ["ann", "di"]), ("ed", ["ann"]))
  broken = broken_rule("teacher", before: before, make_edit: state => {
    overturn(edit state, "ann")
    set_fallen(edit state, pupil, fallen)
  })

  expect broken.contains("who fell")
}

// Ann passed Cy and then fell, and Di has claimed Cy's reopened notebook.
fn class_with_fallen_checker() -> State {
  var state = small_class()
  overturn(edit state, "ann")
  state
}

test "a checker who fell is forgotten when they pass that notebook again, and only then" {
  var before = class_with_fallen_checker()
  expect broken_rule(each("teacher", "ann"), state => set_fallen(edit state, "cy", []), before)
    .contains("who fell")

  change_passes(edit before, passes => passes.verify("ann"))
  set_claim(edit before, "cy", Claim { checker: "ann", day: 0 })
  is_forgotten = each(true, false)
  broken = broken_rule("ann", before: before, make_edit: state => {
    make_check(edit state, "ann", "cy")
    if not is_forgotten { set_fallen(edit state, "cy", ["ann"]) }
  })

  expect if is_forgotten { broken == "" } else { broken.contains("its one record") }
}

test "the teacher's failure bars a checker who fell, even after a classmate's, which doesn't" {
  var before = class_with_fallen_checker()
  expect broken_rule("di", state => make_check(edit state, "di", "cy", :fail), before) == ""
  if each(true, false) { make_check(edit before, "di", "cy", :fail) }
  expect broken_rule("teacher", state => state.bars.put(bar("ann", "cy"), ()), before)
    .contains("bars just those")

  is_barred = each(true, false)
  broken = broken_rule("teacher", before: before, make_edit: state => {
    set_mark(edit state, "cy", :failed)
    set_returner(edit state, "cy", none)
    if is_barred { state.bars.put(bar("ann", "cy"), ()) }
  })

  expect if is_barred { broken == "" } else { broken.contains("bars just those") }
}

test "a barred classmate neither claims nor checks" {
  var before = small_class()
  for (checker, pupil) in [("ann", "bo"), ("ann", "ed"), ("di", "cy")] {
    before.bars.put(bar(checker, pupil), ())
  }

  own = Claim { checker: "ann", day: 0 }
  expect broken_rule("ann", state => set_claim(edit state, "ed", own), before).contains("barred")

  (checker, pupil) = each(("ann", "bo"), ("di", "cy"))
  verdict = each(Verdict.all)
  expect broken_rule(checker, state => make_check(edit state, checker, pupil, verdict), before)
    .contains("barred")
}

test "a notebook or a claim lasts until it's settled" {
  owner = each("bo", "ed")
  expect broken_rule(owner, state => state.notebooks.remove("{owner}'s")).contains("settled")
  expect broken_rule("teacher", state => set_claim(edit state, "bo", none)).contains("settled")
}

test "a dispute lasts until the teacher decides on that notebook, or its maker's pass falls" {
  var before = small_class()
  make_check(edit before, "di", "cy", :fail)
  reviewed = each("ann", "bo", "cy", "di")
  broken = broken_rule("teacher", before: before, make_edit: state => {
    overturn(edit state, reviewed)
    change_notebook(edit state, "cy", notebook => notebook.disputed_by.clear())
  })

  expect if reviewed is "ann" | "bo" { broken.contains("settled") } else { broken == "" }
}

test "a check of a reopened notebook ends its disputes only by returning it" {
  var before = small_class()
  make_check(edit before, "di", "cy", :fail)
  overturn(edit before, "ann")
  change_passes(edit before, passes => passes.verify("ed"))
  set_claim(edit before, "cy", Claim { checker: "ed", day: 0 })
  (verdict, ends_disputes) = (each(Verdict.all), each(true, false))
  broken = broken_rule("ed", before: before, make_edit: state => {
    make_check(edit state, "ed", "cy", verdict)
    if ends_disputes {
      change_notebook(edit state, "cy", notebook => notebook.disputed_by.clear())
    }
  })

  is_fair = ends_disputes == (verdict is :fail)
  expect if is_fair { broken == "" } else { broken.contains("its one record") }
}

test "an overturn reopens no more and no less than what rests on it" {
  // Cy's pass rests on Ann's, unless Di has given a second opinion.
  (has_other_support, cy_stands) = (each(true, false), each(true, false))
  var before = small_class()
  set_claim(edit before, "bo", none)
  if has_other_support { make_check(edit before, "di", "cy") }
  broken = broken_rule("teacher", before: before, make_edit: state => {
    set_mark(edit state, "ann", :failed)
    set_fallen(edit state, "cy", ["ann"])
    change_passes(edit state, passes => {
      passes = Passes.new()
      passes.verify("di")
      if cy_stands { passes.add_checker("di", "cy") }
    })
  })

  if cy_stands == has_other_support {
    expect broken == ""
  } else {
    expect broken.contains("a review")
  }
}

test "the teacher's request changes passes and marks only as a review does" {
  broken = broken_rule("teacher", state => match each(0..9) {
    0 => change_passes(edit state, passes => passes = passes.without("di"))  // It isn't returned.
    1 => change_passes(edit state, passes => passes.add_checker("di", "cy"))
    2 => set_mark(edit state, "ed", :passed)
    3 => {
      overturn(edit state, "ann")
      set_mark(edit state, "cy", :unmarked)
    }
    4 => state.topics.remove("angles")
    5 => {
      overturn(edit state, "ann")
      change_passes(edit state, passes => passes = passes.without("ann"), "angles")
    }
    6 => {
      overturn(edit state, "ann")
      set_mark(edit state, "cy", :failed)  // It should only be reopened.
    }
    7 => {
      overturn(edit state, "ann")
      change_passes(edit state, passes => passes.verify("cy"))
    }
    else => {
      change_passes(edit state, passes => passes.add_checker("ann", "bo"))
      set_mark(edit state, "bo", :passed)
    }
  })

  expect broken.contains("a review")
}

test "a pass is only given on a notebook that's marked as passed" {
  (pupil, mark) = (each("bo", "nobody"), each(Mark.all))
  broken = broken_rule("teacher", state => {
    change_passes(edit state, passes => passes.verify(pupil))
    set_mark(edit state, "bo", mark)
  })

  if pupil == "bo" and mark is :passed {
    expect broken == ""
  } else {
    expect broken.contains("has a notebook")
  }
}

test "a notebook stays, and stays marked as passed, while its pass stands" {
  expect broken_rule("ann", state => state.notebooks.remove("ann's")).contains("has a notebook")
  expect broken_rule("teacher", state => set_mark(edit state, "ann", each(Mark.failed, :unmarked)))
    .contains("has a notebook")
}

test "the day changes at 22:00 UTC" {
  expect day_of(Moment.epoch() + 22h - 1ms) == 0 and day_of(Moment.epoch() + 22h) == 1
  expect day_of(Moment.epoch() - 3h) == -1
}
