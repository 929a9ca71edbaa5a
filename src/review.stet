// The teacher's own checks.
import error
import json { Json }
import server/http { Request, Response, Staff }
import server/verbs { Verbs }
import ./notebooks { Decision, NotebookView }
import ./passes { Passes }
import ./state { database, day_of, Notebook, State }
import ./topics { TopicView }

pub fn add_routes(edit router: http.Router<Text>) {
  router.write("POST /notebooks/:id/review", review)
}

data Outcome is Json { notebook: NotebookView, reopened: List<Text>, topic: TopicView }

// The teacher needs no claim and has no limit, and her verdict replaces any earlier one.
fn review(teacher: Staff<Text>, request: Request, id: Str, decision: Decision) -> Response {
  database.write(request, teacher, (state, tx) => {
    var notebook = error.found(state.notebooks.get(id))
    var topic = state.topic(notebook.topic), reopened = List<Text>()
    match decision.verdict {
      :pass => {
        topic.passes.verify(notebook.pupil)
        notebook.mark = :passed
      }
      :fail => {
        reopened = topic.passes.dependents(notebook.pupil)
        topic.passes = topic.passes.without(notebook.pupil)
        notebook.mark = :failed
      }
    }

    state.topics.put(notebook.topic, topic)
    notebook.last_claim = none
    state.notebooks.put(id, notebook)
    drop_unsound_claims(edit state, notebook.topic, topic.passes)
    http.json_of(200, Outcome {
      notebook: notebooks.view(state, topic, id, notebook, day_of(tx.now)),
      reopened: state.names_of(reopened).sorted(),
      topic: topics.view(state, notebook.topic, topic),
    })
  })
}

// Frees the notebooks that were claimed by pupils who have lost their passes.
fn drop_unsound_claims(edit state: State, topic: Str, passes: Passes) {
  for (id, notebook) in state.notebooks_in(topic) {
    if notebook.last_claim is some(last) and not passes.has(last.checker) {
      state.notebooks.put(id, Notebook { ..notebook, last_claim: none })
    }
  }
}
