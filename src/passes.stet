// The passes that stand in one topic, and who has passed whom. A pass's checkers are the names in
// its notebook's `passed_by`. Pupils are named by their ids.
import server/store

part reliance

data Pass {
  // The next link in one chain to the teacher, or none if she checked the notebook herself.
  sponsor: Text?,
  // A sponsor is always less deep, which is why a chain can't loop.
  depth: Size,
  // The classmates whose notebooks this pupil has checked and passed. The first release called
  // that approving, and this stored field keeps its name so that earlier releases can read it.
  approved: List<Text> = [],
}

pub type Passes { holders: Map<Text, Pass> = Map() }
  // Each pass comes from the teacher, or from someone who is nearer to her.
  claim every pupil, pass in @holders {
    if pass.sponsor is some(sponsor) {
      @holders.get(sponsor) is some(nearer)
        and nearer.depth < pass.depth
        and nearer.approved.has(pupil)
    }
  }
  // Nobody has passed their own work, and a checker's name is only kept on a pass that stands.
  claim every pupil, pass in @holders {
    every other in pass.approved { other != pupil and @holders.has(other) }
  }

pub Passes is store.Row, Equal

pub fn Passes.new() -> Passes {
  claim every pupil: Text { not result.has(pupil) }

  Passes {}
}

pub fn Passes.has(self, pupil: Str) -> Bool { @holders.has(pupil) }

pub fn Passes.is_empty(self) -> Bool {
  claim result == every pupil: Text { not @has(pupil) }

  @holders.is_empty()
}

pub fn Passes.pupils(self) -> List<Text> { @holders.keys() }

// Whether the teacher has checked this pass herself.
pub fn Passes.is_verified(self, pupil: Str) -> Bool {
  @holders.get(pupil) is some(pass) and pass.sponsor is none
}

pub fn Passes.has_passed(self, checker: Str, pupil: Str) -> Bool {
  @holders.get(checker) is some(pass) and pass.approved.has(pupil)
}

pub fn Passes.checkers_of(self, pupil: Str) -> List<Text> {
  claim every checker: Text { result.has(checker) == @has_passed(checker, pupil) }
  claim result.size == @pupils().count(it => @has_passed(it, pupil))

  @holders.filter_map((checker, pass) => if pass.approved.has(pupil) { copy checker } else { none })
}

// How many classmates have passed each holder. On a large class, it's far faster than calling
// `checkers_of` for each.
pub fn Passes.checker_counts(self) -> Map<Text, Int> {
  claim every pupil: Text {
    if @has(pupil) { result.get(pupil) == @checkers_of(pupil).size }
  }

  var counts = Map<Text, Int>()
  for pupil, _ in @holders {
    invariant every other in @pupils() { _rest.has(other) or counts.get(other) == 0 }

    counts[pupil] = 0
  }

  checkers = @pupils()
  for done, checker in checkers {
    invariant every other in @pupils() {
      counts.get(other) is some(count)
        and count == checkers[..done].count(it => @has_passed(it, other))
    }

    var counted = Set<Text>()
    for at, pupil in @holders[checker].approved {
      invariant every other: Text {
        counted.has(other) == @holders[checker].approved[..at].has(other)
      }

      invariant every other in @pupils() {
        counts.get(other) is some(count)
          and count
            == checkers[..done].count(it => @has_passed(it, other)) + Int(counted.has(other))
      }

      if counted.add(pupil) { counts[pupil] += 1 }
    }
  }

  counts
}

// Whether `rule(checker, pupil)` is true wherever the one has passed the other.
pub fn Passes.all_checkers(self, rule: fn(Str, Str) -> Bool) -> Bool {
  @holders.all((checker, pass) => pass.approved.all(pupil => rule(checker, pupil)))
}

// Whether no pass has been taken away since `earlier`, and the same ones are verified.
pub fn Passes.keeps_standing_of(self, earlier: Passes) -> Bool {
  claim result == every pupil: Text {
    (@has(pupil) or not earlier.has(pupil)) and @is_verified(pupil) == earlier.is_verified(pupil)
  }

  earlier.holders.all((pupil, _) => @has(pupil))
    and @holders.all((pupil, _) => @is_verified(pupil) == earlier.is_verified(pupil))
}

// Records that the teacher has passed the pupil, who may have had a pass already.
pub fn Passes.verify(edit self, pupil: Str) {
  claim every other: Text { @has(other) == (other == pupil or (old self).has(other)) }
  claim every other: Text {
    @is_verified(other) == (other == pupil or (old self).is_verified(other))
  }

  claim every a: Text {
    every b: Text { @has_passed(a, b) == (old self).has_passed(a, b) }
  }

  approved = @holders.get(pupil)?.approved else []
  @holders[pupil] = Pass { sponsor: none, depth: 0, approved }
}

// Records that a classmate has passed the pupil. If they had a pass already, it's further support.
pub fn Passes.add_checker(edit self, checker: Str, pupil: Str) {
  require @has(checker) and checker != pupil
  claim every other: Text { @has(other) == (other == pupil or (old self).has(other)) }
  claim every other: Text { @is_verified(other) == (old self).is_verified(other) }
  claim every a: Text {
    every b: Text {
      @has_passed(a, b) == ((a == checker and b == pupil) or (old self).has_passed(a, b))
    }
  }

  if not @holders.has(pupil) {
    @holders[pupil] = Pass { sponsor: checker, depth: @holders[checker].depth + 1 }
  }

  @holders[checker].approved.push_unique(pupil)
}

// Whether `chain` leads from the pupil to the teacher: each was passed by the next, the last was
// passed by the teacher, and nobody comes twice.
pub spec fn Passes.is_chain(self, pupil: Str, chain: [Text]) -> Bool {
  chain.size > 0
    and chain[0] == pupil
    and @is_verified(chain[chain.size - 1])
    and (every i in 1..chain.size { @has_passed(chain[i], chain[i - 1]) })
    and (every j in 0..chain.size {
      every i in 0..j { chain[i] != chain[j] }
    })
}

// Traces a pass back to the teacher, starting with its holder.
pub fn Passes.chain_from(self, pupil: Str) -> List<Text> {
  require @has(pupil)
  claim terminates
  claim @is_chain(pupil, result)

  var chain: List<Text> = [pupil], last: Text = pupil
  while @holders[last].sponsor is some(sponsor) {
    invariant chain.size > 0 and chain[0] == pupil and chain[chain.size - 1] == last
    invariant @has(last)
    invariant every i in 1..chain.size { @has_passed(chain[i], chain[i - 1]) }
    invariant every link in chain { @has(link) and @holders[link].depth >= @holders[last].depth }
    invariant every j in 0..chain.size {
      every i in 0..j { chain[i] != chain[j] }
    }

    decreases @holders[last].depth

    chain.push(sponsor)
    last = sponsor
  }

  chain
}

// ## Overturning

// Whether these passes are `earlier` less the overturned one, and less the names of those who
// have fallen. The two lemmas below show that this settles exactly who stands.
pub spec fn Passes.is_overturn_of(self, earlier: Passes, overturned: Str) -> Bool {
  not @has(overturned)
    and (every pupil: Text {
      if @has(pupil) { earlier.has(pupil) }
    })
    and (every pupil: Text {
      @is_verified(pupil) == (earlier.is_verified(pupil) and pupil != overturned)
    })
    and (every a: Text {
      every b: Text {
        @has_passed(a, b) == (earlier.has_passed(a, b) and @has(a) and b != overturned)
      }
    })
}

// The passes that are left once this pupil's is overturned. They're found afresh, outward from the
// teacher, so pupils who have only passed each other fall together.
pub fn Passes.without(self, overturned: Str) -> Passes {
  claim result.is_overturn_of(self, overturned)

  cut = Cut { pupil: overturned, checker: none }
  var kept = Map<Text, Pass>()
  for pupil, pass in @holders {
    invariant is_rebuilt(kept, self, cut)
    invariant every other: Text {
      kept.has(other) == (@is_verified(other) and other != overturned and not _rest.has(other))
    }

    if pass.sponsor is none and pupil != overturned {
      kept[pupil] = Pass { sponsor: none, depth: 0, approved: cut.still_passed_by(pupil, pass) }
    }
  }

  @rebuilt_from(kept, cut)
}

// The names that a rebuild leaves off this pupil's pass: one checker's, or with no checker, all of
// them, along with the pass itself.
data Cut { pupil: Text, checker: Text? }

fn Cut.has(self, checker: Str, pupil: Str) -> Bool {
  pupil == @pupil and (@checker is none or @checker == checker)
}

fn Cut.still_passed_by(self, holder: Str, pass: Pass) -> List<Text> {
  claim every pupil: Text {
    result.has(pupil) == (pass.approved.has(pupil) and not @has(holder, pupil))
  }

  pass.approved.filter(pupil => not @has(holder, pupil))
}

// The passes in `start`, and all that can be reached from them by names that aren't cut.
fn Passes.rebuilt_from(self, take start: Map<Text, Pass>, cut: Cut) -> Passes {
  proved require is_rebuilt(start, self, cut)
  proved require every pupil: Text {
    if @is_verified(pupil) and not cut.overturns(pupil) { start.has(pupil) }
  }

  claim is_rebuilt(result.holders, self, cut)
  claim every pupil: Text {
    if @is_verified(pupil) and not cut.overturns(pupil) { result.has(pupil) }
  }

  // A Map keeps its order, so it's also the queue of checkers who are yet to be followed.
  var kept = start, done = 0
  while done < kept.size {
    invariant is_rebuilt(kept, self, cut)

    invariant every i in 0..done {
      every other in kept.value_at(i).approved { kept.has(other) }
    }

    checker = copy kept.key_at(done)
    depth = kept[checker].depth + 1
    for at, pupil in @holders[checker].approved {
      invariant done < kept.size and kept.key_at(done) == checker and kept[checker].depth < depth
      invariant is_rebuilt(kept, self, cut)
      invariant every other: Text {
        if @is_verified(other) and not cut.overturns(other) { kept.has(other) }
      }

      invariant every i in 0..done {
        every other in kept.value_at(i).approved { kept.has(other) }
      }

      invariant every other in @holders[checker].approved[..at] {
        cut.has(checker, other) or kept.has(other)
      }

      if cut.has(checker, pupil) or kept.has(pupil) { continue }
      approved = cut.still_passed_by(pupil, @holders[pupil])
      kept[pupil] = Pass { sponsor: checker, depth, approved }
    }

    done += 1
  }

  Passes { holders: kept }
}

spec fn Cut.overturns(self, pupil: Str) -> Bool { pupil == @pupil and @checker is none }

// Whether each pass in `kept` is one of `all`, with a chain that avoids the cut.
spec fn is_rebuilt(kept: Map<Text, Pass>, all: Passes, cut: Cut) -> Bool {
  every pupil, pass in kept {
    not cut.overturns(pupil)
      and all.has(pupil)
      and (pass.sponsor is none) == all.is_verified(pupil)
      and (every other: Text {
        pass.approved.has(other) == (all.has_passed(pupil, other) and not cut.has(pupil, other))
      })
      and (if pass.sponsor is some(sponsor) {
        kept.get(sponsor) is some(nearer)
          and nearer.depth < pass.depth
          and nearer.approved.has(pupil)
      })
  }
}

// The other pupils whose passes would be reopened if this one's were overturned.
pub fn Passes.dependents(self, pupil: Str) -> List<Text> {
  claim every other: Text {
    result.has(other) == (@has(other) and other != pupil and not @without(pupil).has(other))
  }

  claim every other in result { result.count_of(other) == 1 }

  left = @without(pupil)
  @pupils().filter(other => other != pupil and not left.has(other))
}

// A pass that has a chain to the teacher without the overturned pupil isn't reopened.
pub proof fn supported_pass_stays(
  passes: Passes,
  left: Passes,
  overturned: Str,
  pupil: Str,
  chain: [Text],
) {
  require left.is_overturn_of(passes, overturned)
  require passes.is_chain(pupil, chain) and not chain.has(overturned)
  claim left.has(pupil)

  if chain.size > 1 {
    supported_pass_stays(passes, left, overturned, chain[1], chain[1..])
  }
}

// And a pass that isn't reopened had such a chain.
pub proof fn unsupported_pass_falls(passes: Passes, left: Passes, overturned: Str, pupil: Str) {
  require left.is_overturn_of(passes, overturned) and left.has(pupil)
  claim if left.chain_from(pupil) returns chain {
    passes.is_chain(pupil, chain) and not chain.has(overturned)
  }
}

// ## Taking a name off

// Whether these passes are `earlier`, all still standing, less the checker's name on the pupil's.
pub spec fn Passes.is_withdrawal_of(self, earlier: Passes, checker: Str, pupil: Str) -> Bool {
  every a: Text {
    @has(a) == earlier.has(a) and @is_verified(a) == earlier.is_verified(a) and every b: Text {
      @has_passed(a, b) == (earlier.has_passed(a, b) and not (a == checker and b == pupil))
    }
  }
}

// Whether someone besides the checker has passed the pupil, and has a pass that doesn't depend on
// it.
pub spec fn Passes.has_other_support(self, checker: Str, pupil: Str) -> Bool {
  @without(pupil) returns _ and any other: Text {
    other != checker and @has_passed(other, pupil) and @without(pupil).has(other)
  }
}

// The same passes, less the checker's name on the pupil's. It's none if the pupil would have no
// chain left. Another checker isn't enough, since their own pass may depend on this one.
pub fn Passes.without_checker(self, checker: Str, pupil: Str) -> Passes? {
  claim if result is some(left) { left.is_withdrawal_of(self, checker, pupil) }
  claim if @has_other_support(checker, pupil) { result is not none }

  // The chains that don't use this name stay as they are. One loop finds them all, because a
  // pass is always added after its sponsor's.
  cut = Cut { pupil, checker }
  var kept = Map<Text, Pass>()
  for holder, pass in @holders {
    invariant is_rebuilt(kept, self, cut)
    invariant every other, copied in kept { copied.depth == @holders[other].depth }
    invariant every other: Text {
      if _rest.has(other) {
        not kept.has(other)
      } else {
        kept.has(other) or not @is_verified(other)
      }
    }

    if pass.sponsor is some(sponsor) and (cut.has(sponsor, holder) or not kept.has(sponsor)) {
      continue
    }

    kept[holder] = Pass { ..pass, approved: cut.still_passed_by(holder, pass) }
  }

  left = @rebuilt_from(kept, cut)
  prove every independent: Passes {
    every other: Text {
      if independent.is_overturn_of(self, pupil) and independent.has(other) { left.has(other) }
    }
  } by {
    holder_is_reached(independent, left, other)
  }

  if not left.has(pupil) { return none }

  // Every chain that used the name went through the pupil, so nobody else has lost theirs.
  prove every other: Text {
    if @has(other) { left.has(other) }
  } by {
    holder_is_reached(self, left, other)
  }

  left
}

// Following who has passed whom outward from the teacher's own passes reaches every holder.
proof fn holder_is_reached(passes: Passes, reached: Passes, holder: Str) {
  require passes.has(holder)
  require every a: Text {
    (reached.has(a) or not passes.is_verified(a)) and every b: Text {
      if reached.has(a) and passes.has_passed(a, b) { reached.has(b) }
    }
  }

  claim reached.has(holder)
  decreases passes.holders[holder].depth

  if passes.holders[holder].sponsor is some(sponsor) { holder_is_reached(passes, reached, sponsor) }
}
