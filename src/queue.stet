// Chooses the notebooks that are most worth the teacher's few minutes.
import json { Json }
import server/http { Request, Staff }
import server/verbs { Verbs }
import ./notebooks { NotebookView, PageSize }
import ./rules
import ./state { database, day_of, Notebook, State }

pub fn add_routes(edit router: http.Router<Text>) { router.read("GET /review", show) }

// An unverified pass, and the number of others that would be reopened if it were overturned.
data Candidate { id: Text, notebook: Notebook, dependents: Size }

spec fn is_unverified(state: State, pupil: Str, topic: Str) -> Bool {
  state.topics.row(topic) is some(found)
    and found.passes.has(pupil)
    and not found.passes.is_verified(pupil)
}

// Whether it's a stored notebook with an unverified pass, and has the right count.
spec fn is_right(state: State, candidate: Candidate) -> Bool {
  Candidate { id, notebook, dependents } = candidate
  state.notebooks.row(id) == notebook
    and is_unverified(state, notebook.pupil, notebook.topic)
    and state.topics.row(notebook.topic) is some(topic)
    and topic.passes.dependents(notebook.pupil) returns _
    and dependents == topic.passes.dependents(notebook.pupil).size
}

spec fn has_no_repeats(candidates: [Candidate]) -> Bool {
  every j in 0..candidates.size {
    every i in 0..j { candidates[i].id != candidates[j].id }
  }
}

fn unverified_passes(state: State) -> List<Candidate> {
  claim every candidate in result { is_right(state, candidate) }
  claim has_no_repeats(result)
  claim every id: Text {
    if state.notebooks.row(id) is some(notebook)
        and is_unverified(state, notebook.pupil, notebook.topic) {
      any candidate in result { candidate.id == id }
    }
  }

  var found = List<Candidate>()
  rows = state.notebooks.all().to_list()
  for done, (id, notebook) in rows {
    // Each candidate is from an earlier row, so the next one can't repeat it.
    invariant every candidate in found {
      any i in 0..done { rows[i].0 == candidate.id }
    }

    invariant every i in 0..done {
      if is_unverified(state, rows[i].1.pupil, rows[i].1.topic) {
        any candidate in found { candidate.id == rows[i].0 }
      }
    }

    // Unlike `get`, this doesn't copy the topic's passes.
    _ = state.topics.read(notebook.topic, topic => {
      if topic.passes.has(notebook.pupil) and not topic.passes.is_verified(notebook.pupil) {
        dependents = topic.passes.dependents(notebook.pupil).size
        found.push(Candidate { id, notebook, dependents })
      }
    })
  }

  found
}

// Among equals, a disputed pass comes first, and then the oldest notebook.
spec fn may_precede(a: Candidate, b: Candidate) -> Bool {
  (a_is_disputed, b_is_disputed) = (a.notebook.doubters.size > 0, b.notebook.doubters.size > 0)
  if a.dependents != b.dependents { return a.dependents > b.dependents }
  if a_is_disputed != b_is_disputed { a_is_disputed } else { a.id <= b.id }
}

fn most_depended_on(candidates: [Candidate], limit: PageSize) -> List<Candidate> {
  claim result.size == min(limit, candidates.size)
  claim every chosen in result { result.count_of(chosen) <= candidates.count_of(chosen) }
  claim every j in 0..result.size {
    every i in 0..j { may_precede(result[i], result[j]) }
  }

  // Nothing that matters more is left out.
  claim every other in candidates {
    result.has(other) or every chosen in result { may_precede(chosen, other) }
  }

  var ranked =
    candidates.sorted_by(it => (-it.dependents, it.notebook.doubters.is_empty(), it.id[..]))
  ranked.truncate(limit)
  ranked
}

// The teacher's queue, from the stored rows to the page.
fn next_to_verify(state: State, limit: PageSize) -> List<Candidate> {
  claim result.size <= limit and has_no_repeats(result)
  claim every chosen in result { is_right(state, chosen) }
  claim every j in 0..result.size {
    every i in 0..j { may_precede(result[i], result[j]) }
  }

  // No pass escapes her. One is only left out of a full page, whose every entry matters as much.
  claim every id: Text {
    every pupil: Text {
      if rules.is_consistent(state)
          and is_unverified(state, pupil, id)
          and state.topics.row(id) is some(topic) {
        (any chosen in result {
          chosen.notebook.pupil == pupil and chosen.notebook.topic == id
        })
          or (result.size == limit
            and every chosen in result { chosen.dependents >= topic.passes.dependents(pupil).size })
      }
    }
  }

  most_depended_on(unverified_passes(state), limit)
}

spec fn can_start_topic(state: State, notebook: Notebook) -> Bool {
  notebook.mark is not :failed
    and state.topics.row(notebook.topic) is some(topic)
    and topic.passes.is_empty()
}

spec fn can_be_started(state: State, topic: Str) -> Bool {
  any id: Text {
    state.notebooks.row(id) is some(notebook)
      and notebook.topic == topic
      and can_start_topic(state, notebook)
  }
}

// No pupil can check anything in a topic that nobody has passed, so the teacher has to start it.
// This is the oldest notebook that waits in each such topic.
fn first_in_unstarted_topics(state: State) -> List<(Text, Notebook)> {
  claim every (id, notebook) in result {
    state.notebooks.row(id) == notebook and can_start_topic(state, notebook)
  }

  claim every topic: Text {
    if can_be_started(state, topic) {
      any (_, first) in result { first.topic == topic }
    }
  }

  var found = List<(Text, Notebook)>()
  for (topic_id, topic) in state.topics.all().to_list() {
    if topic.passes.is_empty() and first_unreturned(state, topic_id) is some(row) {
      found.push(row)
    }
  }

  found
}

fn first_unreturned(state: State, topic: Str) -> (Text, Notebook)? {
  claim if result is some((id, first)) {
    state.notebooks.row(id) == first and first.topic == topic and first.mark is not :failed
  } else {
    not can_be_started(state, topic)
  }

  state.notebooks_in(topic).first_where(((_, notebook)) => notebook.mark is not :failed)
}

data Wanted is http.Query { limit: PageSize = 10 }
data Entry is Json { dependents: Int, notebook: NotebookView }
data Queue is Json { unverified: List<Entry>, unstarted: List<NotebookView> }

fn show(_: Staff<Text>, request: Request, wanted: Wanted) -> Queue {
  today = day_of(Clock.now())
  database.read(request, state => {
    unverified = next_to_verify(state, wanted.limit).map(it => Entry {
      dependents: it.dependents,
      notebook: notebooks.view(state, state.topic(it.notebook.topic), it.id, it.notebook, today),
    })

    Queue { unverified, unstarted: notebooks.views(state, first_in_unstarted_topics(state), today) }
  })
}
