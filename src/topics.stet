// The topics that the class studies, and who has passed each.
import error
import json { Json }
import server/http { Created, Reply, Request, Response, SignedIn, Staff }
import server/verbs { Verbs }
import ./names
import ./passes { Passes }
import ./state { database, Opinions, State, Title, Topic }

pub fn add_routes(edit router: http.Router<Text>) {
  router.read("GET /topics", list)
  router.write("POST /topics", add)
  router.write("PUT /topics/:id/opinions", set_opinions)
}

type TopicName = Title where names.is_visible(it), "can't have control or invisible characters"
data NewTopic is Json { name: TopicName }

// Who has a sound pass: those whom the teacher checked, and those who trace back to them.
pub data TopicView is Json {
  id: Text,
  name: Text,
  opinions: Int,
  verified: List<Text>,
  unverified: List<Text>,
  confirmed: List<Text>,  // those in `unverified` with two or more checkers, and no dispute
}

data TopicList is Json { topics: List<TopicView> }

pub fn view(state: State, id: Str, topic: Topic) -> TopicView {
  passes = topic.passes
  (pupils, checker_counts) = (passes.pupils(), passes.checker_counts())
  unverified = pupils.filter(pupil => not passes.is_verified(pupil))
  confirmed = unverified.filter(
    pupil => checker_counts[pupil] >= 2 and not has_disputed_pass(state, pupil, id)
  )
  TopicView {
    id,
    name: topic.name,
    opinions: topic.opinions,
    verified: state.names_of(pupils.filter(pupil => passes.is_verified(pupil))).sorted(),
    unverified: state.names_of(unverified).sorted(),
    confirmed: state.names_of(confirmed).sorted(),
  }
}

fn has_disputed_pass(state: State, holder: Str, topic: Str) -> Bool {
  (_, notebook) = state.notebook_of(holder, topic) else panic("a standing pass has a notebook")
  notebook.is_disputed()
}

fn list(_: SignedIn<Text>, request: Request) -> TopicList {
  database.read(request, state => {
    TopicList { topics: state.topics.all().map(row => view(state, row.key(), row.value())) }
  })
}

fn add(teacher: Staff<Text>, request: Request, new: NewTopic) -> Response {
  database.write(request, teacher, (state, tx) => {
    (id, topic) = (tx.new_id(), Topic { name: new.name, passes: Passes.new() })
    insert_named(edit state, id, topic)
    Created(view(state, id, topic)).respond()
  })
}

fn insert_named(edit state: State, id: Str, topic: Topic) {
  claim if succeeds {
    state.topics.count_by(it => it.name, names.key(topic.name)) == 1
  }

  if not state.topics_named(topic.name).is_empty() {
    fail error.conflict("There's already a topic with that name.", code: "taken")
  }

  state.topics.insert(id, topic)
}

data NewOpinions is Json { opinions: Opinions }

fn set_opinions(teacher: Staff<Text>, request: Request, id: Str, new: NewOpinions) -> Response {
  database.write(request, teacher, (state, _) => {
    var topic = error.found(state.topics.get(id))
    topic.opinions = new.opinions
    state.topics.put(id, topic)
    http.json_of(200, view(state, id, topic))
  })
}
