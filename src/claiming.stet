// Pupils finding their classmates' notebooks, and claiming them for a check.
import error
import json { Json }
import server/http { Request, Response, SignedIn }
import server/verbs { Verbs }
import ./daily_limit { claims_left }
import ./notebooks { NotebookList, NotebookView, PageQuery }
import ./refusals { Eligibility, find_checkable, Refusal }
import ./state { Claim, database, day_of, Notebook }

pub fn add_routes(edit router: http.Router<Text>) {
  router.read("GET /me/available", list_available)
  router.read("GET /me/claims", list_claims)
  router.write("POST /notebooks/:id/claim", claim_notebook)
  router.write("DELETE /notebooks/:id/claim", give_back)
}

// ## A pupil's lists

const default_page_size = 20

// The unclaimed notebooks that the caller is fit to check, oldest first. Those that have a pass,
// and so only need a second opinion, come last, with the fewest checkers first.
fn list_available(caller: SignedIn<Text>, request: Request, query: PageQuery) -> NotebookList {
  today = day_of(Clock.now())
  database.read(request, state => {
    var found = List<(Int, Text, Notebook)>()
    for (topic_id, topic) in state.topics.all().to_list() {
      eligibility = Eligibility(topic, caller.id, today)
      for (id, notebook) in state.notebooks_in(topic_id) {
        is_free = notebook.claimant(today) is none
        if is_free and eligibility.why_not(state, notebook) is none {
          // A first check has none.
          checker_count = eligibility.checker_counts.get(notebook.pupil) else 0
          found.push((checker_count, id, notebook))
        }
      }
    }

    found.sort_by(((checker_count, id, _)) => (checker_count, id[..]))
    page = found.first_items(query.limit else default_page_size)
      .map(((_, id, notebook)) => (copy id, copy notebook))
    NotebookList { notebooks: notebooks.views(state, page, today) }
  })
}

data ClaimList is Json { notebooks: List<NotebookView>, claims_left: Int }

fn list_claims(caller: SignedIn<Text>, request: Request) -> ClaimList {
  today = day_of(Clock.now())
  database.read(request, state => {
    rows = state.notebooks.all_with_key(it => it.claimant_and_day, (caller.id, today)).to_list()
    ClaimList {
      notebooks: notebooks.views(state, rows, today),
      claims_left: claims_left(state, caller.id, today),
    }
  })
}

// ## Claims

// Claiming a notebook again changes nothing, so a lost reply costs the pupil nothing.
fn claim_notebook(caller: SignedIn<Text>, request: Request, id: Str) -> Response {
  database.write(request, caller, (state, tx) => {
    (checker, today) = (tx.user_id, day_of(tx.now))
    var (notebook, topic) = find_checkable(state, checker, today, id)
    if notebook.claimant(today) is none {
      if claims_left(state, checker, today) == 0 { fail Refusal.daily_limit.to_error() }
      notebook.last_claim = Claim { checker, day: today }
      state.notebooks.put(id, notebook)
    }

    http.json_of(200, notebooks.view(state, topic, id, notebook, today))
  })
}

fn give_back(caller: SignedIn<Text>, request: Request, id: Str) -> Response {
  database.write(request, caller, (state, tx) => {
    notebook = error.found(state.notebooks.get(id))
    if notebook.claimant(day_of(tx.now)) != tx.user_id { fail Refusal.not_claimed.to_error() }
    state.notebooks.put(id, Notebook { ..notebook, last_claim: none })
    http.empty(204)
  })
}
