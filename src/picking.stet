// The routes that an analyst works through.
import error
import json { Json }
import server/http { Request, Response, SignedIn }
import server/verbs { Verbs }
import ./queue
import ./report
import ./state { database, Claim }
import ./station { Answer, Arrival, Look }

pub fn add_routes(edit router: http.Router<Text>) {
  router.write("POST /events/:id/claim", claim_next)
  router.read("GET /claim", show_claim)
  router.write("DELETE /claim", release)

  // The largest search takes about 0.3 s, and this leaves room for a slower machine.
  router.with(http.Options { cpu: 1s }, group => {
    group.write("POST /events/:id/stations/:code/arrival", give_arrival)
    group.write("POST /events/:id/stations/:code/unreadable", report_unreadable)
  })
}

data ClaimReport is Json { event_id: Text, station: Text, is_second_look: Bool, expires_at: Moment }

fn report_claim(held: Claim) -> ClaimReport {
  ClaimReport {
    event_id: held.event_id,
    station: held.station,
    is_second_look: held.is_second_look,
    expires_at: held.expires_at,
  }
}

fn claim_next(caller: SignedIn<Text>, request: Request, id: Str) -> Response {
  database.write(request, caller, (state, tx) => {
    held = queue.claim_next(edit state, id, tx.user_id, tx.now) else return http.empty(204)
    http.json_of(200, report_claim(held))
  })
}

data Pick is Json { arrival: Arrival }

fn give_arrival(
  caller: SignedIn<Text>,
  request: Request,
  id: Str,
  code: Str,
  pick: Pick,
) -> Response {
  save_answer(caller, request, id, code, :arrival(pick.arrival))
}

fn report_unreadable(caller: SignedIn<Text>, request: Request, id: Str, code: Str) -> Response {
  save_answer(caller, request, id, code, :unreadable)
}

// The grid is searched inside the change, so that no reading can arrive between the search and the
// saving of its result.
fn save_answer(
  caller: SignedIn<Text>,
  request: Request,
  id: Str,
  code: Str,
  answer: Answer,
) -> Response {
  database.write(request, caller, (state, tx) => {
    queue.answer(edit state, id, code, Look { analyst: tx.user_id, answer, answered_at: tx.now })
    http.json_of(200, report.summarize(id, error.found(state.events.get(id))))
  })
}

fn show_claim(caller: SignedIn<Text>) -> ClaimReport {
  report_claim(error.found(database.state().claims.get(caller.id)))
}

fn release(caller: SignedIn<Text>, request: Request) -> Response {
  database.write(request, caller, (state, tx) => {
    queue.release(edit state, tx.user_id)
    http.empty(204)
  })
}
