// Runs the built server, on real sockets and files, for a class of full size.
import exec
import json { Json }
import settings
import tasks
import web

data Login is Json { name: Text, password: Text }
data Session is Json { token: Text }
data Made is Json { id: Text }
data Notebook is Json { id: Text, pupil: Text, chain: List<Text> }
data Entry is Json { dependents: Int, notebook: Notebook }
data Queue is Json { unverified: List<Entry>, stuck: List<Notebook> }
data Disputes is Json { disputes: List<Entry>, total: Int }
data NotebookList is Json { notebooks: List<Notebook> }
data Topic is Json { verified: List<Text>, unverified: List<Text> }
data Topics is Json { topics: List<Topic> }
data Outcome is Json { reopened: List<Text> }

const class_size = 150
const topic_count = 60
const page_size = 200
const pass = `{"verdict":"pass"}`

// Starts the server, and waits until it says that it's ready.
fn start() -> exec.Child {
  program = settings.program("PROGRAM") else panic("PROGRAM isn't set")
  options = exec.Start {
    output: :pipe,
    error: :inherit,
    overrides: exec.any_environment(),
    env: [
      exec.Variable { name: "TEACHER_NAME", value: "teacher" },
      exec.Variable { name: "TEACHER_PASSWORD", value: "teacher password" },
    ],
  }

  :started(server) = exec.start(program, options) else panic("the server didn't start")
  if Exec.stream(server, :output)?.next() is none { panic("the server didn't start") }
  server
}

fn log_in(name: Str) -> web.Client {
  url = settings.url("URL") else panic("URL isn't set")
  var api = web.Client { site: web.site(url) }
  login = Login { name, password: "{name} password" }
  api.auth = web.bearer_from_secret(api.post_json<Session>("/login", json.encode(login)).token, url)
  api
}

// Passes the whole class in one chain, which is the most work for the queue and for an overturn.
fn pass_in_one_chain(teacher: web.Client, pupils: [web.Client], topic_name: Str) {
  topic = teacher.post_json<Made>("/topics", json.object().put("name", topic_name).finish()).id
  for i, pupil in pupils {
    id = pupil.post_json<Made>("/topics/{topic}/notebooks", `{"exercise":"Page 12"}`).id
    if i == 0 {
      _ = teacher.post_json<Outcome>("/notebooks/{id}/review", pass)
    } else {
      _ = pupils[i - 1].post_json<Made>("/notebooks/{id}/claim", "\{}")
      _ = pupils[i - 1].post_json<Made>("/notebooks/{id}/check", pass)
    }
  }
}

// One pupil passes the notebook, and another then takes their name off it.
fn replace_checker(id: Str, leaving: web.Client, joining: web.Client) {
  _ = joining.post_json<Made>("/notebooks/{id}/claim", "\{}")
  _ = joining.post_json<Made>("/notebooks/{id}/check", pass)
  _ = leaving.request("/notebooks/{id}/check", web.Request { method: "DELETE" })
}

fn first_notebook(pupil: web.Client) -> Notebook {
  pupil.get_json<NotebookList>("/me/notebooks").notebooks[0]
}

// Claims and fails each notebook on a full page of the pupil's list.
fn dispute_a_page(pupil: web.Client) {
  for notebook in pupil.get_json<NotebookList>("/me/available?limit={page_size}").notebooks {
    _ = pupil.post_json<Made>("/notebooks/{notebook.id}/claim", "\{}")
    _ = pupil.post_json<Made>("/notebooks/{notebook.id}/check", `{"verdict":"fail"}`)
  }
}

fn main() {
  var server = start()
  teacher = log_in("teacher")
  limit = json.object().put("notebooks", topic_count + page_size + 1).finish()
  _ = teacher.request("/daily-limit", web.Request { method: "PUT", body: :json(limit) })
  var pupils = List<web.Client>()
  for i in 0..class_size {
    login = Login { name: "pupil{i}", password: "pupil{i} password" }
    _ = teacher.post_json<Made>("/pupils", json.encode(login))
    pupils.push(log_in(login.name))
  }

  // The first topic has the oldest notebooks. The rest go side by side, to save time.
  pass_in_one_chain(teacher, pupils, "First topic")
  _ = tasks.map_index(topic_count - 1, 8, i => pass_in_one_chain(teacher, pupils, "Topic {i}"))

  // Nearly every chain in the first topic is moved off the second pupil, and then back.
  third = first_notebook(pupils[2]).id
  for (leaving, joining, chain_size) in [(1, 0, class_size - 1), (0, 1, class_size)] {
    replace_checker(third, pupils[leaving], pupils[joining])
    if first_notebook(pupils[class_size - 1]).chain.size != chain_size {
      panic("a chain doesn't go by the remaining name")
    }
  }

  top = teacher.get_json<Queue>("/review?limit=200").unverified[0]
  if top.notebook.pupil != "pupil1" or top.dependents != class_size - 2 {
    panic("the queue starts with the wrong notebook")
  }

  // The last pupil's passes depend on all the others, so their list has to rule out every notebook.
  if not pupils[class_size - 1].get_json<NotebookList>("/me/available").notebooks.is_empty() {
    panic("a pupil is offered a pass that their own depends on")
  }

  dispute_a_page(pupils[0])
  list = teacher.get_json<Disputes>("/disputes?limit={page_size}")
  if list.total != page_size or list.disputes.size != page_size { panic("disputes are missing") }
  if list.disputes[0].dependents != class_size - 3 { panic("the wrong dispute comes first") }

  outcome = teacher.post_json<Outcome>("/notebooks/{top.notebook.id}/review", `{"verdict":"fail"}`)
  if outcome.reopened.size != class_size - 2 { panic("the wrong passes were reopened") }

  // The only pupil who still has a pass there has disputed them all.
  stuck = teacher.get_json<Queue>("/review?limit={page_size}").stuck
  if stuck.map(it => copy it.pupil).sorted() != outcome.reopened {
    panic("the wrong notebooks are stuck")
  }

  // The passes and the overturn are really on the disk.
  _ = exec.stop(server, :kill, 0s)
  server = start()
  topics = teacher.get_json<Topics>("/topics").topics
  if topics[0] != Topic { verified: ["pupil0"], unverified: [] } { panic("the overturn is lost") }
  if topics[1].unverified.size != class_size - 1 { panic("passes are lost") }
  if exec.stop(server, :term, 10s) is not :exited(0) { panic("the server didn't stop cleanly") }
}
