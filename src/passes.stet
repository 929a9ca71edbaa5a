// The passes that stand in one topic, and who vouches for whom. Pupils are named by their ids.
import server/store

data Pass {
  // The next link in one chain to the teacher, or none if she checked the notebook herself.
  sponsor: Text?,
  // A sponsor is always less deep, which is why a chain can't loop.
  depth: Size,
  // The classmates whose notebooks this pupil has checked and passed.
  approved: List<Text> = [],
}

pub type Passes { holders: Map<Text, Pass> = Map() }
  // Each pass comes from the teacher, or from someone who is nearer to her.
  claim every pupil, pass in @holders {
    if pass.sponsor is some(sponsor) {
      @holders.get(sponsor) is some(nearer)
        and nearer.depth < pass.depth
        and nearer.approved.has(pupil)
    }
  }
  // Nobody has passed their own work, and an approval is only kept while its pass stands.
  claim every pupil, pass in @holders {
    every other in pass.approved { other != pupil and @holders.has(other) }
  }

pub Passes is store.Row, Equal

pub fn Passes.new() -> Passes {
  claim every pupil: Text { not result.has(pupil) }

  Passes {}
}

pub fn Passes.has(self, pupil: Str) -> Bool { @holders.has(pupil) }

// Whether the teacher has checked this pass herself.
pub fn Passes.is_verified(self, pupil: Str) -> Bool {
  @holders.get(pupil) is some(pass) and pass.sponsor is none
}

pub fn Passes.has_approved(self, checker: Str, pupil: Str) -> Bool {
  @holders.get(checker) is some(pass) and pass.approved.has(pupil)
}

// Records that the teacher has passed the pupil, who may have had a pass already.
pub fn Passes.verify(edit self, pupil: Str) {
  claim every other: Text { @has(other) == (other == pupil or (old self).has(other)) }
  claim every other: Text {
    @is_verified(other) == (other == pupil or (old self).is_verified(other))
  }

  claim every a: Text {
    every b: Text { @has_approved(a, b) == (old self).has_approved(a, b) }
  }

  approved = @holders.get(pupil)?.approved else []
  @holders[pupil] = Pass { sponsor: none, depth: 0, approved }
}

// Records that a classmate has passed the pupil. If they had a pass already, it's further support.
pub fn Passes.approve(edit self, checker: Str, pupil: Str) {
  require @has(checker) and checker != pupil
  claim every other: Text { @has(other) == (other == pupil or (old self).has(other)) }
  claim every other: Text { @is_verified(other) == (old self).is_verified(other) }
  claim every a: Text {
    every b: Text {
      @has_approved(a, b) == ((a == checker and b == pupil) or (old self).has_approved(a, b))
    }
  }

  if not @holders.has(pupil) {
    @holders[pupil] = Pass { sponsor: checker, depth: @holders[checker].depth + 1 }
  }

  @holders[checker].approved.push_unique(pupil)
}

// Whether `chain` leads from the pupil to the teacher: each was passed by the next, the last was
// passed by the teacher, and nobody comes twice.
pub spec fn Passes.is_chain(self, pupil: Str, chain: [Text]) -> Bool {
  chain.size > 0
    and chain[0] == pupil
    and @is_verified(chain[chain.size - 1])
    and (every i in 1..chain.size { @has_approved(chain[i], chain[i - 1]) })
    and (every j in 0..chain.size {
      every i in 0..j { chain[i] != chain[j] }
    })
}

// Traces a pass back to the teacher, starting with its holder.
pub fn Passes.chain_from(self, pupil: Str) -> List<Text> {
  require @has(pupil)
  claim terminates
  claim @is_chain(pupil, result)

  var chain: List<Text> = [pupil], last: Text = pupil
  while @holders[last].sponsor is some(sponsor) {
    invariant chain.size > 0 and chain[0] == pupil and chain[chain.size - 1] == last
    invariant @has(last)
    invariant every i in 1..chain.size { @has_approved(chain[i], chain[i - 1]) }
    invariant every link in chain { @has(link) and @holders[link].depth >= @holders[last].depth }
    invariant every j in 0..chain.size {
      every i in 0..j { chain[i] != chain[j] }
    }

    decreases @holders[last].depth

    chain.push(sponsor)
    last = sponsor
  }

  chain
}
