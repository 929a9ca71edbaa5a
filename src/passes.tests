// The teacher passes the first pupil, and each of the others is passed by the one before.
fn line_of(pupils: [Str]) -> Passes {
  var passes = Passes.new()
  passes.verify(pupils[0])
  for i in 1..pupils.size { passes.approve(pupils[i - 1], pupils[i]) }
  passes
}

test "a pass traces back through its checkers" {
  passes = line_of(["ann", "bo", "cy"])
  expect passes.chain_from("cy") == ["cy", "bo", "ann"]
  expect passes.is_verified("ann") and not passes.is_verified("bo") and not passes.has("di")
}

test "the teacher's own check shortens the chain" {
  var passes = line_of(["ann", "bo", "cy"])
  passes.verify("bo")
  expect passes.chain_from("cy") == ["cy", "bo"]
}

test "pupils who pass each other don't make a loop" {
  var passes = line_of(["ann", "bo", "cy"])
  passes.approve("cy", "bo")
  expect passes.chain_from("bo") == ["bo", "ann"]
}

test "an overturn reopens all that rested on it, and nothing above it" {
  passes = line_of(["ann", "bo", "cy", "di"])
  expect passes.dependents("bo") == ["cy", "di"]
  expect passes.without("bo") == line_of(["ann"])
  expect passes.without("nobody") == passes
}

test "a pass with other support stays, on its other chain" {
  var passes = line_of(["ann", "bo", "cy", "di"])
  passes.approve("ann", "cy")
  expect passes.dependents("bo") == []
  expect passes.without("bo").chain_from("di") == ["di", "cy", "ann"]
}

test "pupils who only vouch for each other fall together" {
  var passes = line_of(["ann", "bo", "cy", "di"])
  passes.approve("di", "cy")
  expect passes.dependents("bo") == ["cy", "di"]
}

test "a pupil who passes again doesn't bring back their old approvals" {
  var passes = line_of(["ann", "bo", "cy"]).without("bo")
  passes.verify("bo")
  expect not passes.has("cy") and not passes.has_approved("ann", "bo")
}

test "a pass relies on the links of its chain that no other chain gets around" {
  var passes = line_of(["ann", "bo", "cy", "di", "ed"])
  expect passes.relied_on_by("ed").keys() == ["ann", "bo", "cy", "di"]
  expect passes.relied_on_by("ann").is_empty() and passes.relied_on_by("nobody").is_empty()
  passes.approve("ann", "flo")
  passes.approve("flo", "di")
  expect passes.relied_on_by("ed").keys() == ["ann", "di"]
  passes.verify("flo")
  expect passes.relied_on_by("ed").keys() == ["di"]
}

test "the answers for a whole topic agree with those for one pupil" (checks: List<(u8, u8)>) {
  var passes = line_of(["0", "1", "2", "3"])
  for (a, b) in checks {
    holders = passes.pupils()
    (checker, pupil) = (holders[Int(a) % holders.size], "{b % 12}")
    if checker == pupil { passes.verify(pupil) } else { passes.approve(checker, pupil) }
  }

  for pupil in passes.pupils() {
    expect passes.checker_counts()[pupil] == passes.checkers_of(pupil).size
    expect passes.relied_on_by(pupil)
      == Set.of(passes.pupils().filter(other => passes.dependents(other).has(pupil)))
  }
}
