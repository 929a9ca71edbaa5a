// Chooses the notebooks that are most worth the teacher's few minutes.
import json { Json }
import server/http { Request, Staff }
import server/verbs { Verbs }
import ./notebooks { NotebookView, PageQuery, PageSize }
import ./rules
import ./state { Bar, database, day_of, Notebook, State }

pub fn add_routes(edit router: http.Router<Text>) {
  router.read("GET /review", show)
  router.read("GET /disputes", show_disputes)
}

// An unverified pass, and the number of others that would be reopened if it were overturned.
data Candidate { id: Text, notebook: Notebook, dependents: Size }

spec fn is_unverified(state: State, pupil: Str, topic: Str) -> Bool {
  state.topics.row(topic) is some(found)
    and found.passes.has(pupil)
    and not found.passes.is_verified(pupil)
}

// The claims' own test, which is kept apart from the code's `Notebook.is_disputed`.
spec fn is_disputed(notebook: Notebook) -> Bool { not notebook.disputed_by.is_empty() }

// Whether it's a stored notebook with an unverified pass, and has the right count.
spec fn is_right(state: State, candidate: Candidate) -> Bool {
  Candidate { id, notebook, dependents } = candidate
  state.notebooks.row(id) == notebook
    and is_unverified(state, notebook.pupil, notebook.topic)
    and state.topics.row(notebook.topic) is some(topic)
    and topic.passes.dependents(notebook.pupil) returns _
    and dependents == topic.passes.dependents(notebook.pupil).size
}

spec fn has_no_repeats(candidates: [Candidate]) -> Bool {
  every j in 0..candidates.size {
    every i in 0..j { candidates[i].id != candidates[j].id }
  }
}

type Selection = everything | disputed

fn Selection.has(self, notebook: Notebook) -> Bool { self is :everything or notebook.is_disputed() }

spec fn is_selected(state: State, selection: Selection, notebook: Notebook) -> Bool {
  selection.has(notebook) and is_unverified(state, notebook.pupil, notebook.topic)
}

fn unverified_passes(state: State, selection: Selection) -> List<Candidate> {
  claim every candidate in result {
    is_right(state, candidate) and selection.has(candidate.notebook)
  }

  claim result.size == state.notebooks.entries().count(row => is_selected(state, selection, row.1))
  claim has_no_repeats(result)
  claim every id: Text {
    if state.notebooks.row(id) is some(notebook) and is_selected(state, selection, notebook) {
      any candidate in result { candidate.id == id }
    }
  }

  var found = List<Candidate>()
  rows = state.notebooks.all().to_list()
  for done, (id, notebook) in rows {
    invariant found.size == rows[..done].count(row => is_selected(state, selection, row.1))

    // Each candidate is from an earlier row, so the next one can't repeat it.
    invariant every candidate in found {
      any i in 0..done { rows[i].0 == candidate.id }
    }

    invariant every i in 0..done {
      if is_selected(state, selection, rows[i].1) {
        any candidate in found { candidate.id == rows[i].0 }
      }
    }

    if not selection.has(notebook) { continue }

    // Unlike `get`, this doesn't copy the topic's passes.
    _ = state.topics.read(notebook.topic, topic => {
      if topic.passes.has(notebook.pupil) and not topic.passes.is_verified(notebook.pupil) {
        dependents = topic.passes.dependents(notebook.pupil).size
        found.push(Candidate { id, notebook, dependents })
      }
    })
  }

  found
}

// Among equals, a disputed pass comes first, and then the oldest notebook.
spec fn may_precede(a: Candidate, b: Candidate) -> Bool {
  (a_is_disputed, b_is_disputed) = (is_disputed(a.notebook), is_disputed(b.notebook))
  if a.dependents != b.dependents { return a.dependents > b.dependents }
  if a_is_disputed != b_is_disputed { a_is_disputed } else { a.id <= b.id }
}

fn most_depended_on(candidates: [Candidate], limit: PageSize) -> List<Candidate> {
  claim result.size == min(limit, candidates.size)
  claim every chosen in result { result.count_of(chosen) <= candidates.count_of(chosen) }
  claim every j in 0..result.size {
    every i in 0..j { may_precede(result[i], result[j]) }
  }

  // Nothing that matters more is left out.
  claim every other in candidates {
    result.has(other) or every chosen in result { may_precede(chosen, other) }
  }

  var ranked =
    candidates.sorted_by(it => (-it.dependents, not it.notebook.is_disputed(), it.id[..]))
  ranked.truncate(limit)
  ranked
}

// The teacher's queue, from the stored rows to the page.
fn next_to_verify(state: State, limit: PageSize) -> List<Candidate> {
  claim result.size <= limit and has_no_repeats(result)
  claim every chosen in result { is_right(state, chosen) }
  claim every j in 0..result.size {
    every i in 0..j { may_precede(result[i], result[j]) }
  }

  // No pass escapes her. One is only left out of a full page, whose every entry matters as much.
  claim every id: Text {
    every pupil: Text {
      if rules.is_consistent(state)
          and is_unverified(state, pupil, id)
          and state.topics.row(id) is some(topic) {
        (any chosen in result {
          chosen.notebook.pupil == pupil and chosen.notebook.topic == id
        })
          or (result.size == limit
            and every chosen in result { chosen.dependents >= topic.passes.dependents(pupil).size })
      }
    }
  }

  most_depended_on(unverified_passes(state, :everything), limit)
}

spec fn is_disputed_pass(state: State, notebook: Notebook) -> Bool {
  is_disputed(notebook)
    and state.topics.row(notebook.topic) is some(topic)
    and topic.passes.has(notebook.pupil)
}

data Disputes { page: List<Candidate>, total: Size }

fn next_to_settle(state: State, limit: PageSize) -> Disputes {
  claim result.page.size == min(limit, result.total) and has_no_repeats(result.page)
  claim every chosen in result.page {
    is_right(state, chosen) and is_disputed_pass(state, chosen.notebook)
  }

  claim every j in 0..result.page.size {
    every i in 0..j { may_precede(result.page[i], result.page[j]) }
  }

  // No dispute escapes her. Each is counted, and is only left out of a full page of earlier ones.
  claim if rules.is_consistent(state) {
    result.total == state.notebooks.entries().count(row => is_disputed_pass(state, row.1))
  }

  claim every other: Candidate {
    if rules.is_consistent(state)
        and state.notebooks.row(other.id) == other.notebook
        and is_disputed_pass(state, other.notebook)
        and state.topics.row(other.notebook.topic) is some(topic)
        and other.dependents == topic.passes.dependents(other.notebook.pupil).size {
      result.page.has(other)
        or (result.page.size == limit
          and every chosen in result.page { may_precede(chosen, other) })
    }
  }

  disputed = unverified_passes(state, :disputed)
  Disputes { page: most_depended_on(disputed, limit), total: disputed.size }
}

spec fn can_start_topic(state: State, notebook: Notebook) -> Bool {
  notebook.mark is not :failed
    and state.topics.row(notebook.topic) is some(topic)
    and topic.passes.is_empty()
}

spec fn can_be_started(state: State, topic: Str) -> Bool {
  any id: Text {
    state.notebooks.row(id) is some(notebook)
      and notebook.topic == topic
      and can_start_topic(state, notebook)
  }
}

// No pupil can check anything in a topic that nobody has passed, so the teacher has to start it.
// This is the oldest notebook that waits in each such topic.
fn first_in_unstarted_topics(state: State) -> List<(Text, Notebook)> {
  claim every (id, notebook) in result {
    state.notebooks.row(id) == notebook and can_start_topic(state, notebook)
  }

  claim every topic: Text {
    if can_be_started(state, topic) {
      any (_, first) in result { first.topic == topic }
    }
  }

  var found = List<(Text, Notebook)>()
  for (topic_id, topic) in state.topics.all().to_list() {
    if topic.passes.is_empty() and first_unreturned(state, topic_id) is some(row) {
      found.push(row)
    }
  }

  found
}

fn first_unreturned(state: State, topic: Str) -> (Text, Notebook)? {
  claim if result is some((id, first)) {
    state.notebooks.row(id) == first and first.topic == topic and first.mark is not :failed
  } else {
    not can_be_started(state, topic)
  }

  state.notebooks_in(topic).first_where(((_, notebook)) => notebook.mark is not :failed)
}

spec fn is_stuck(state: State, notebook: Notebook) -> Bool {
  Notebook { topic, pupil, mark, disputed_by, .. } = notebook
  state.topics.row(topic) is some(found)
    and mark is not :failed
    and not found.passes.has(pupil)
    and not found.passes.is_empty()
    and every checker: Text {
      if found.passes.has(checker) {
        state.bars.has(Bar { topic, pupil, checker }) or disputed_by.has(checker)
      }
    }
}

// The notebooks that need a check which only the teacher can give, though their topic has started.
fn oldest_stuck(state: State, limit: PageSize) -> List<(Text, Notebook)> {
  claim result.size <= limit
  claim every (id, notebook) in result {
    state.notebooks.row(id) == notebook and is_stuck(state, notebook)
  }

  claim every j in 0..result.size {
    every i in 0..j { result[i].0 < result[j].0 }
  }

  // None escapes her. One is only left out of a full page of older ones.
  claim every id: Text {
    if state.notebooks.row(id) is some(notebook) and is_stuck(state, notebook) {
      (any (shown, _) in result { shown == id })
        or (result.size == limit and every (shown, _) in result { shown < id })
    }
  }

  var found =
    state.notebooks.all().to_list().filter(((_, notebook)) => lacks_checker(state, notebook))
  found.truncate(limit)
  found
}

fn lacks_checker(state: State, notebook: Notebook) -> Bool {
  claim result == is_stuck(state, notebook)

  state.topics.read(notebook.topic, topic => {
    notebook.status(topic.passes) is :waiting | :reopened
      and not topic.passes.is_empty()
      and topic.passes.pupils().all(checker => {
        bar = Bar { topic: notebook.topic, pupil: notebook.pupil, checker }
        state.bars.has(bar) or notebook.disputed_by.has(checker)
      })
  }) == true
}

const default_page_size = 10

data Entry is Json { dependents: Int, notebook: NotebookView }

data Queue is Json {
  unverified: List<Entry>,
  unstarted: List<NotebookView>,
  stuck: List<NotebookView>,
}

data DisputeList is Json { disputes: List<Entry>, total: Int }

fn Candidate.entry(self, state: State, today: Int) -> Entry {
  Entry {
    dependents: @dependents,
    notebook: notebooks.view(state, state.topic(@notebook.topic), @id, @notebook, today),
  }
}

fn show(_: Staff<Text>, request: Request, query: PageQuery) -> Queue {
  (limit, today) = (query.limit else default_page_size, day_of(Clock.now()))
  database.read(request, state => {
    unverified = next_to_verify(state, limit).map(it => it.entry(state, today))
    unstarted = notebooks.views(state, first_in_unstarted_topics(state), today)
    stuck = notebooks.views(state, oldest_stuck(state, limit), today)
    Queue { unverified, unstarted, stuck }
  })
}

fn show_disputes(_: Staff<Text>, request: Request, query: PageQuery) -> DisputeList {
  (limit, today) = (query.limit else default_page_size, day_of(Clock.now()))
  database.read(request, state => {
    Disputes { page, total } = next_to_settle(state, limit)
    DisputeList { disputes: page.map(it => it.entry(state, today)), total }
  })
}
