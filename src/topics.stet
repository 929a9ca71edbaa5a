// The topics that the class studies.
import error
import json { Json }
import server/http { Created, Reply, Request, Response, SignedIn, Staff }
import server/verbs { Verbs }
import ./passes { Passes }
import ./state { database, Title, Topic }

pub fn add_routes(edit router: http.Router<Text>) {
  router.read("GET /topics", list)
  router.write("POST /topics", add)
}

data NewTopic is Json { name: Title }
data TopicView is Json { id: Text, name: Text }

data TopicList is Json { topics: List<TopicView> }

fn list(_: SignedIn<Text>, request: Request) -> TopicList {
  database.read(request, state => {
    TopicList {
      topics: state.topics.all().to_list().map(((id, topic)) => TopicView { id, name: topic.name }),
    }
  })
}

fn add(teacher: Staff<Text>, request: Request, new: NewTopic) -> Response {
  database.write(request, teacher, (state, tx) => {
    (id, topic) = (tx.new_id(), Topic { name: new.name, passes: Passes.new() })
    if state.topics.has_conflict(id, topic) {
      fail error.conflict("There's already a topic with that name.", code: "taken")
    }

    state.topics.insert(id, topic)
    Created(TopicView { id, name: new.name }).respond()
  })
}
