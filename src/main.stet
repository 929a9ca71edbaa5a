// A service in which pupils who have passed a topic check their classmates' notebooks. NOTES.md
// lists what must always hold, and `State.rules` in state.stet holds every change to it.

import cores
import settings
import system
import server/auth
import server/config
import server/http
import server/members
import server/saved_state
import ./accounts
import ./checking
import ./claiming
import ./daily_limit
import ./notebooks
import ./queue
import ./review
import ./state { database, store_options, teacher_role }
import ./topics
import ./withdrawing

fn add_routes(edit router: http.Router<Text>) {
  accounts.add_routes(edit router)
  topics.add_routes(edit router)
  notebooks.add_routes(edit router)
  claiming.add_routes(edit router)
  checking.add_routes(edit router)
  withdrawing.add_routes(edit router)
  daily_limit.add_routes(edit router)
  review.add_routes(edit router)
  queue.add_routes(edit router)
  router.health("/healthz", () => true)
}

fn sign_in(request: http.SignInRequest) -> auth.SignIn<Text> {
  members.identify_caller(request, database.members())
}

pub fn main() {
  system.private_file_modes()  // so that this machine's other users can't read what it saves
  host = settings.host("HOST") else "127.0.0.1"
  port = settings.port("PORT") else 8080
  http_config = http.Config { max_body: 65_536, staff_role: teacher_role, logged_params: ["id"] }

  // Check the settings first, since opening the data may upgrade it, and that can't be undone.
  http_config.validate(host)
  with saved_state.Store = database.open(store_options) {
    accounts.add_teacher_from_env()
    cores.each(config.core_count(port), _ => {
      http.serve(
        host,
        port,
        http_config,
        sign_in,
        http.coded_errors,
        add_routes,
        store: database.upkeep(),
      )
    })
  }
}
