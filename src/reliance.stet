// Finds all that one pass depends on, in a single search. Asking `dependents` about each classmate
// would take a search for each, which is too slow for a pupil's list.
part of passes

// The other pupils whose overturn would reopen this one's pass.
pub fn Passes.relied_on_by(self, pupil: Str) -> Set<Text> {
  claim every other: Text {
    if @without(other) returns left {
      result.has(other) == (@has(pupil) and other != pupil and not left.has(pupil))
    }
  }

  var found = Set<Text>()
  if not @has(pupil) { return found }

  // They're all on any one chain. The search goes outward from the teacher, and is let through
  // that chain's links one at a time. A link is needed unless the search has already got past it.
  chain = @chain_from(pupil)
  var stops = Set.of(chain), reached = Set<Text>()
  @search_from(@pupils().filter(other => @is_verified(other)), stops, edit reached)
  for at in reverse 1..chain.size {
    invariant every other: Text { stops.has(other) == chain[..at].has(other) }
    invariant @is_searched(reached, stops)
    invariant every other in found { chain.has(other) and not stops.has(other) }
    invariant every left: Passes {
      every link in chain {
        if left.is_overturn_of(self, link) and not stops.has(link) {
          found.has(link) == not left.has(pupil)
        }
      }
    }

    is_bypassed = chain[..at].any(link => reached.has(link))
    prove every left: Passes {
      if left.is_overturn_of(self, chain[at]) { left.has(pupil) == is_bypassed }
    } by {
      stands_if_bypassed(self, left, pupil, chain, at, reached, stops)
    }

    if not is_bypassed { found.add(chain[at]) }
    prove every left: Passes {
      every i in 0..at {
        if left.is_overturn_of(self, chain[i]) { left.has(chain[at]) }
      }
    } by {
      link_stands(self, left, pupil, chain, i, at, chain.size - 1)
    }

    @let_through(chain[at], edit stops, edit reached)
  }

  prove every left: Passes {
    every other: Text {
      if left.is_overturn_of(self, other) and not chain.has(other) { left.has(pupil) }
    }
  } by {
    supported_pass_stays(self, left, other, pupil, chain)
  }

  found
}

// Carries the search on from one of its stops.
fn Passes.let_through(self, link: Str, edit stops: Set<Text>, edit reached: Set<Text>) {
  proved require @is_searched(reached, stops) and @outlasts(link, stops)
  claim every other: Text {
    stops.has(other) == ((old stops).has(other) and other != link)
  }

  claim @is_searched(reached, stops)

  _ = stops.swap_remove(link)
  @search_from(@holders[link].approved, stops, edit reached)
}

// Adds `starts` to `reached`, then all whom they have passed, and so on. It goes no further than
// anyone in `stops`.
fn Passes.search_from(self, starts: [Text], stops: Set<Text>, edit reached: Set<Text>) {
  claim every other: Text {
    if (old reached).has(other) or starts.has(other) { reached.has(other) }
  }

  claim if @is_followed(old reached, stops, starts) { @is_followed(reached, stops, []) }
  claim if every other in starts { @outlasts(other, stops) } {
    every other in reached { (old reached).has(other) or @outlasts(other, stops) }
  }

  var pending = copy starts
  while pending.pop() is some(next) {
    invariant every other in old reached { reached.has(other) }
    invariant every other in starts { reached.has(other) or pending.has(other) }
    invariant if @is_followed(old reached, stops, starts) { @is_followed(reached, stops, pending) }
    invariant if every other in starts { @outlasts(other, stops) } {
      (every other in pending { @outlasts(other, stops) })
        and every other in reached { (old reached).has(other) or @outlasts(other, stops) }
    }

    if reached.add(next) and not stops.has(next) { pending.extend(@holders[next].approved) }
  }
}

// Whether a search from the teacher has gone as far as it can without going through a stop.
spec fn Passes.is_searched(self, reached: Set<Text>, stops: Set<Text>) -> Bool {
  @is_followed(reached, stops, [])
    and (every pupil: Text { reached.has(pupil) or not @is_verified(pupil) })
    and every pupil in reached { @outlasts(pupil, stops) }
}

// Whether the search has gone on, or is about to, from each pupil it has reached to everyone whom
// they have passed. It needn't go on from a stop.
spec fn Passes.is_followed(self, reached: Set<Text>, stops: Set<Text>, pending: [Text]) -> Bool {
  every a in reached {
    every b: Text {
      if @has_passed(a, b) and not stops.has(a) { reached.has(b) or pending.has(b) }
    }
  }
}

// Whether the pupil's pass would stand if any other one of `stops` were overturned.
spec fn Passes.outlasts(self, pupil: Str, stops: Set<Text>) -> Bool {
  every left: Passes {
    every stop in stops {
      if left.is_overturn_of(self, stop) { stop == pupil or left.has(pupil) }
    }
  }
}

// The pass outlasts a link's overturn just if the search has reached a link beyond that one.
proof fn stands_if_bypassed(
  passes: Passes,
  left: Passes,
  pupil: Str,
  chain: [Text],
  at: Int,
  reached: Set<Text>,
  stops: Set<Text>,
) {
  require passes.is_chain(pupil, chain) and 0 < at < chain.size
  require left.is_overturn_of(passes, chain[at]) and passes.is_searched(reached, stops)
  require every other: Text { stops.has(other) == chain[..at + 1].has(other) }
  claim left.has(pupil) == any link in chain[..at] { reached.has(link) }

  if chain[..at].find_where(link => reached.has(link)) is some(beyond) {
    prove stops.has(chain[at]) and left.has(chain[beyond])
    link_stands(passes, left, pupil, chain, at, 0, beyond)
  } else if left.has(pupil) {
    search_finds_pass(passes, left, chain[at], pupil, reached, stops)
  }
}

// A link stands if one that's nearer to the teacher does, and the overturned one isn't between.
proof fn link_stands(
  passes: Passes,
  left: Passes,
  pupil: Str,
  chain: [Text],
  overturned: Int,
  at: Int,
  nearer: Int,
) {
  require passes.is_chain(pupil, chain) and 0 <= at <= nearer < chain.size
  require 0 <= overturned < at or nearer < overturned < chain.size
  require left.is_overturn_of(passes, chain[overturned]) and left.has(chain[nearer])
  claim left.has(chain[at])

  if at < nearer {
    link_stands(passes, left, pupil, chain, overturned, at, nearer - 1)
  }
}

// The search finds a pass that outlasts the overturn, unless it meets some other stop on the way.
proof fn search_finds_pass(
  passes: Passes,
  left: Passes,
  overturned: Str,
  pupil: Str,
  reached: Set<Text>,
  stops: Set<Text>,
) {
  require left.is_overturn_of(passes, overturned) and left.has(pupil)
  require passes.is_searched(reached, stops)
  claim reached.has(pupil) or any stop in stops { stop != overturned and reached.has(stop) }
  decreases left.holders[pupil].depth

  if left.holders[pupil].sponsor is some(sponsor) {
    search_finds_pass(passes, left, overturned, sponsor, reached, stops)
  }
}
