// Chooses the notebooks that are most worth the teacher's few minutes.
import json { Json }
import server/http { Request, Staff }
import server/verbs { Verbs }
import ./notebooks { NotebookView, PageSize }
import ./state { database, day_of, Notebook, State }

pub fn add_routes(edit router: http.Router<Text>) { router.read("GET /review", show) }

// An unverified pass, and the number of others that would be reopened if it were overturned.
data Candidate { id: Text, notebook: Notebook, dependents: Size }

fn unverified_passes(state: State) -> List<Candidate> {
  var found = List<Candidate>()
  for (topic_id, topic) in state.topics.all().to_list() {
    for (id, notebook) in state.notebooks_in(topic_id) {
      if topic.passes.has(notebook.pupil) and not topic.passes.is_verified(notebook.pupil) {
        dependents = topic.passes.dependents(notebook.pupil).size
        found.push(Candidate { id, notebook, dependents })
      }
    }
  }

  found
}

// Among equals, a disputed pass comes first, and then the oldest notebook.
fn most_depended_on(candidates: [Candidate], limit: PageSize) -> List<Candidate> {
  claim result.size == min(limit, candidates.size)
  claim every chosen in result { result.count_of(chosen) <= candidates.count_of(chosen) }
  claim every j in 0..result.size {
    every i in 0..j { result[i].dependents >= result[j].dependents }
  }

  // Nothing that matters more is left out.
  claim every other in candidates {
    result.has(other) or every chosen in result { chosen.dependents >= other.dependents }
  }

  var ranked =
    candidates.sorted_by(it => (-it.dependents, it.notebook.doubters.is_empty(), it.id[..]))
  ranked.truncate(limit)
  ranked
}

// No pupil can check anything in a topic that nobody has passed, so the teacher has to start it.
// This is the oldest notebook that waits in each such topic.
fn first_in_unstarted_topics(state: State) -> List<(Text, Notebook)> {
  var found = List<(Text, Notebook)>()
  for (topic_id, topic) in state.topics.all().to_list() {
    if not topic.passes.pupils().is_empty() { continue }
    rows = state.notebooks_in(topic_id)
    if rows.first_where(((_, notebook)) => notebook.mark is not :failed) is some(row) {
      found.push(row)
    }
  }

  found
}

data Wanted is http.Query { limit: PageSize = 10 }
data Entry is Json { dependents: Int, notebook: NotebookView }
data Queue is Json { unverified: List<Entry>, unstarted: List<NotebookView> }

fn show(_: Staff<Text>, request: Request, wanted: Wanted) -> Queue {
  today = day_of(Clock.now())
  database.read(request, state => {
    unverified = most_depended_on(unverified_passes(state), wanted.limit).map(it => Entry {
      dependents: it.dependents,
      notebook: notebooks.view(state, state.topic(it.notebook.topic), it.id, it.notebook, today),
    })

    Queue { unverified, unstarted: notebooks.views(state, first_in_unstarted_topics(state), today) }
  })
}
