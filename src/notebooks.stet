// Registering finished exercises, and showing how they stand.
import error
import json { Json }
import server/http { Created, Reply, Request, Response, SignedIn, Staff }
import server/verbs { Verbs }
import ./state { database, day_of, Notebook, State, Status, Title, Topic, Verdict }

pub fn add_routes(edit router: http.Router<Text>) {
  router.write("POST /topics/:id/notebooks", register)
  router.read("GET /topics/:id/notebooks", list_in_topic)
  router.read("GET /me/notebooks", list_own)
}

pub data NotebookView is Json {
  id: Text,
  topic_id: Text,
  topic: Text,
  pupil: Text,
  exercise: Text,
  registered_at: Moment,
  status: Status,
  chain: List<Text>,      // from the pupil back to one whom the teacher checked, if the pass stands
  passed_by: List<Text>,  // the classmates who passed it, even if their own pass rests on it
  disputed_by: List<Text>,
  claimed_by: Text?,
  returned_by: Text?,
}

pub data NotebookList is Json { notebooks: List<NotebookView> }
pub data Decision is Json { verdict: Verdict }
pub type PageSize = Int where 1 <= it <= 200

// Each list has its own default size.
pub data PageQuery { limit: PageSize? }
pub PageQuery is http.Query { null_is_none = false }

pub fn view(state: State, topic: Topic, id: Str, notebook: Notebook, today: Int) -> NotebookView {
  passes = topic.passes
  chain = if passes.has(notebook.pupil) { passes.chain_from(notebook.pupil) } else { List<Text>() }
  NotebookView {
    id,
    topic_id: notebook.topic,
    topic: topic.name,
    pupil: state.name_of(notebook.pupil),
    exercise: notebook.exercise,
    registered_at: notebook.registered_at,
    status: notebook.status(passes),
    chain: state.names_of(chain),
    passed_by: state.names_of(passes.checkers_of(notebook.pupil)).sorted(),
    disputed_by: state.names_of(notebook.disputed_by).sorted(),
    claimed_by: notebook.claimant(today).map(checker => state.name_of(checker)),
    returned_by: notebook.returned_by.map(checker => state.name_of(checker)),
  }
}

// The same for notebooks of several topics.
pub fn views(state: State, rows: [(Text, Notebook)], today: Int) -> List<NotebookView> {
  rows.map(((id, notebook)) => view(state, state.topic(notebook.topic), id, notebook, today))
}

// The same for a notebook that a request has just acted on, as it's stored now.
pub fn view_by_id(state: State, id: Str, today: Int) -> NotebookView {
  notebook = state.notebooks.get(id) else panic("a notebook stays until its owner replaces it")

  // Unlike `get`, this doesn't copy the topic's passes.
  shown = state.topics.read(notebook.topic, topic => view(state, topic, id, notebook, today))
  shown else panic("a stored topic exists")
}

data NewNotebook is Json { exercise: Title }

fn register(caller: SignedIn<Text>, request: Request, id: Str, new: NewNotebook) -> Response {
  database.write(request, caller, (state, tx) => {
    pupil = tx.user_id
    if not state.pupils.has(pupil) {
      fail error.forbidden("Only a pupil can register an exercise.", code: "not_a_pupil")
    }

    topic = error.found(state.topics.get(id))
    earlier = state.notebook_of(pupil, id)
    match earlier.map(((_, notebook)) => notebook.status(topic.passes)) {
      none | some(:returned) => {}
      some(:passed) => fail error.conflict("You have passed this topic.", code: "already_passed")
      some(:waiting | :reopened) =>
        fail error.conflict("Your notebook is waiting for a check.", code: "already_waiting")
    }

    notebook = Notebook { topic: id, pupil, exercise: new.exercise, registered_at: tx.now }
    notebook_id = tx.new_id()
    state.notebooks.insert(notebook_id, notebook)
    if earlier is some((earlier_id, _)) { state.notebooks.remove(earlier_id) }
    Created(view(state, topic, notebook_id, notebook, day_of(tx.now))).respond()
  })
}

fn list_in_topic(_: Staff<Text>, request: Request, id: Str) -> NotebookList {
  today = day_of(Clock.now())
  database.read(request, state => {
    topic = error.found(state.topics.get(id))
    rows = state.notebooks_in(id)
    NotebookList { notebooks: rows.map(((key, row)) => view(state, topic, key, row, today)) }
  })
}

fn list_own(caller: SignedIn<Text>, request: Request) -> NotebookList {
  today = day_of(Clock.now())
  database.read(request, state => {
    rows = state.notebooks.all_by(it => it.pupil_and_topic).under(caller.id).to_list()
    NotebookList { notebooks: views(state, rows, today) }
  })
}
