// The routes that an analyst works through.
import error
import json { Json }
import server/http { Request, Response, SignedIn }
import server/verbs { Verbs }
import ./queue
import ./state { database, Claim }

pub fn add_routes(edit router: http.Router<Text>) {
  router.write("POST /events/:id/claim", claim_next)
  router.read("GET /claim", show_claim)
  router.write("DELETE /claim", release)
}

data ClaimReport is Json { event_id: Text, station: Text, expires_at: Moment }

fn report_claim(held: Claim) -> ClaimReport {
  ClaimReport { event_id: held.event_id, station: held.station, expires_at: held.expires_at }
}

fn claim_next(caller: SignedIn<Text>, request: Request, id: Str) -> Response {
  database.write(request, caller, (state, tx) => {
    held = queue.claim_next(edit state, id, tx.user_id, tx.now) else return http.empty(204)
    http.json_of(200, report_claim(held))
  })
}

fn show_claim(caller: SignedIn<Text>) -> ClaimReport {
  report_claim(error.found(database.state().claims.get(caller.id)))
}

fn release(caller: SignedIn<Text>, request: Request) -> Response {
  database.write(request, caller, (state, tx) => {
    queue.release(edit state, tx.user_id)
    http.empty(204)
  })
}
