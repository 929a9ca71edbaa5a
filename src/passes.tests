// The teacher passes the first pupil, and each of the others is passed by the one before.
fn line_of(pupils: [Str]) -> Passes {
  var passes = Passes.new()
  passes.verify(pupils[0])
  for i in 1..pupils.size { passes.approve(pupils[i - 1], pupils[i]) }
  passes
}

test "a pass traces back through its checkers" {
  passes = line_of(["ann", "bo", "cy"])
  expect passes.chain_from("cy") == ["cy", "bo", "ann"]
  expect passes.is_verified("ann") and not passes.is_verified("bo") and not passes.has("di")
}

test "the teacher's own check shortens the chain" {
  var passes = line_of(["ann", "bo", "cy"])
  passes.verify("bo")
  expect passes.chain_from("cy") == ["cy", "bo"]
}

test "pupils who pass each other don't make a loop" {
  var passes = line_of(["ann", "bo", "cy"])
  passes.approve("cy", "bo")
  expect passes.chain_from("bo") == ["bo", "ann"]
}
