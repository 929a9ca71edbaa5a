// The teacher's own checks.
import error
import json { Json }
import server/http { Request, Response, Staff }
import server/verbs { Verbs }
import ./notebooks { NotebookView }
import ./state { database, State, Verdict }
import ./topics { TopicView }

pub fn add_routes(edit router: http.Router<Text>) {
  router.write("POST /notebooks/:id/review", review)
}

data Decision is Json { verdict: Verdict }
data Outcome is Json { notebook: NotebookView, reopened: List<Text>, topic: TopicView }

// The teacher needs no claim and has no limit, and her verdict replaces any earlier one.
fn review(teacher: Staff<Text>, request: Request, id: Str, decision: Decision) -> Response {
  database.write(request, teacher, (state, _) => {
    var notebook = error.found(state.notebooks.get(id))
    var topic = state.topic(notebook.topic), reopened = List<Text>()
    match decision.verdict {
      :pass => {
        topic.passes.verify(notebook.pupil)
        notebook.mark = :passed
      }
      :fail => {
        reopened = topic.passes.dependents(notebook.pupil)
        topic.passes = topic.passes.without(notebook.pupil)
        notebook.mark = :failed
      }
    }

    state.topics.put(notebook.topic, topic)
    state.notebooks.put(id, notebook)
    http.json_of(200, Outcome {
      notebook: notebooks.view(state, topic, id, notebook),
      reopened: state.names_of(reopened).sorted(),
      topic: topics.view(state, notebook.topic, topic),
    })
  })
}
