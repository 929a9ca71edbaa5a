// The teacher passes the first pupil, and each of the others is passed by the one before.
fn line_of(pupils: [Str]) -> Passes {
  var passes = Passes.new()
  passes.verify(pupils[0])
  for i in 1..pupils.size { passes.add_checker(pupils[i - 1], pupils[i]) }
  passes
}

test "a pass traces back through its checkers" {
  passes = line_of(["ann", "bo", "cy"])
  expect passes.chain_from("cy") == ["cy", "bo", "ann"]
  expect passes.is_verified("ann") and not passes.is_verified("bo") and not passes.has("di")
}

test "the teacher's own check shortens the chain" {
  var passes = line_of(["ann", "bo", "cy"])
  passes.verify("bo")
  expect passes.chain_from("cy") == ["cy", "bo"]
}

test "pupils who pass each other don't make a loop" {
  var passes = line_of(["ann", "bo", "cy"])
  passes.add_checker("cy", "bo")
  expect passes.chain_from("bo") == ["bo", "ann"]
}

test "an overturn reopens all that rested on it, and nothing above it" {
  passes = line_of(["ann", "bo", "cy", "di"])
  expect passes.dependents("bo") == ["cy", "di"]
  expect passes.without("bo") == line_of(["ann"])
  expect passes.without("nobody") == passes
}

test "a pass with other support stays, on its other chain" {
  var passes = line_of(["ann", "bo", "cy", "di"])
  passes.add_checker("ann", "cy")
  expect passes.dependents("bo") == []
  expect passes.without("bo").chain_from("di") == ["di", "cy", "ann"]
}

test "pupils who have only passed each other fall together" {
  var passes = line_of(["ann", "bo", "cy", "di"])
  passes.add_checker("di", "cy")
  expect passes.dependents("bo") == ["cy", "di"]
}

test "a pupil who passes again doesn't bring back the passes that they gave" {
  var passes = line_of(["ann", "bo", "cy"]).without("bo")
  passes.verify("bo")
  expect not passes.has("cy") and not passes.has_passed("ann", "bo")
}

test "a pass relies on the links of its chain that no other chain gets around" {
  var passes = line_of(["ann", "bo", "cy", "di", "ed"])
  expect passes.relied_on_by("ed").keys() == ["ann", "bo", "cy", "di"]
  expect passes.relied_on_by("ann").is_empty() and passes.relied_on_by("nobody").is_empty()
  passes.add_checker("ann", "flo")
  passes.add_checker("flo", "di")
  expect passes.relied_on_by("ed").keys() == ["ann", "di"]
  passes.verify("flo")
  expect passes.relied_on_by("ed").keys() == ["di"]
}

// Up to twelve pupils, who have passed one another in any pattern.
fn tangle_of(checks: [(u8, u8)]) -> Passes {
  var passes = line_of(["0", "1", "2", "3"])
  for (a, b) in checks {
    holders = passes.pupils()
    (checker, pupil) = (holders[Int(a) % holders.size], "{b % 12}")
    if checker == pupil { passes.verify(pupil) } else { passes.add_checker(checker, pupil) }
  }

  passes
}

test "the answers for a whole topic agree with those for one pupil" (checks: List<(u8, u8)>) {
  passes = tangle_of(checks)
  for pupil in passes.pupils() {
    expect passes.checker_counts()[pupil] == passes.checkers_of(pupil).size
    expect passes.relied_on_by(pupil)
      == Set.of(passes.pupils().filter(other => passes.dependents(other).has(pupil)))
  }
}

test "taking a name off changes just the chains that used it" {
  var passes = line_of(["ann", "bo", "cy", "di", "ed"])
  passes.verify("flo")
  for pupil in ["cy", "di"] { passes.add_checker("flo", pupil) }
  left = passes.without_checker("cy", "di") else panic("Flo has passed Di too")
  expect left.checkers_of("di") == ["flo"] and left.chain_from("ed") == ["ed", "di", "flo"]
  expect left.chain_from("cy") == ["cy", "bo", "ann"]
}

test "a name stays if it's the only one, or the others depend on it" {
  var passes = line_of(["ann", "bo", "cy"])
  expect passes.without_checker("ann", "bo") is none
  passes.add_checker("cy", "bo")
  expect passes.without_checker("ann", "bo") is none
  expect passes.without_checker("cy", "bo") == line_of(["ann", "bo", "cy"])
}

test "names come off one after another, for as long as the pass has other support" (
  checks: List<(u8, u8)>,
) {
  var passes = tangle_of(checks)
  for pupil in passes.pupils() {
    for checker in passes.checkers_of(pupil) {
      others = passes.checkers_of(pupil).filter(it => it != checker)
      has_support = passes.is_verified(pupil) or others.any(it => passes.without(pupil).has(it))
      outcome = passes.without_checker(checker, pupil)
      expect (outcome is not none) == has_support

      left = outcome else continue
      expect left.keeps_standing_of(passes) and left.checkers_of(pupil).sorted() == others.sorted()
      for holder in passes.pupils() {
        chain = passes.chain_from(holder)
        used_it = chain.find(pupil) is some(at) and chain.get(at + 1) == checker
        expect (left.chain_from(holder) != chain) == used_it
      }

      passes = left
    }
  }
}
