// Claiming a station, giving it back, and what happens when a claim expires.
import tasks
import server/scenarios { kill, move_clock, start }
import ./helpers/people { hire, log_in, with_server }
import ./helpers/picks { claim_next, pick, try_claim }
import ./helpers/plans { enter, the_ring, unknown_event }
import ./helpers/replies { status_in }

with scenarios

test "an analyst holds one station at a time, across all events" {
  with_server(() => {
    (ann, first, second) = (hire("ann"), enter(the_ring()), enter(the_ring()))
    expect ann.get("/claim").status() == 404
    expect try_claim(ann, unknown_event).status() == 404
    expect claim_next(ann, first) == "N" and claim_next(ann, first) == "N"
    expect ann.get("/claim").text_at("station") == "N"
    expect try_claim(ann, second).text_at("error") == "already_holding"
    expect claim_next(hire("bo"), second) == "N"

    expect ann.delete("/claim").status() == 204 and ann.delete("/claim").status() == 404
    expect claim_next(ann, second) == "S"
    expect claim_next(hire("cy"), first) == "N"
  })
}

test "analysts who claim at the same time get different stations, while they last" {
  with_server(() => {
    (analysts, event) =
      (["ann", "bo", "cy", "di", "ed"].map(name => hire(name)), enter(the_ring(4)))
    replies = simulate(only: [], () => tasks.map_index(5, i => try_claim(analysts[i], event)))
    given = replies.filter(reply => reply.status() == 200).map(reply => reply.text_at("station"))
    expect given.sorted() == ["E", "N", "NE", "S"]
    expect replies.count(reply => reply.status() == 204) == 1
  })
}

test "a claim's reply says when it expires, and claiming again doesn't extend it" {
  with_server(() => {
    (ann, event) = (hire("ann"), enter(the_ring()))
    offer = try_claim(ann, event)
    expect offer.is_time_near("expires_at", 30m) and offer.json_at("is_second_look") == "false"
    expect "/events/" + offer.text_at("event_id") == event.path

    move_clock(29m)
    expect try_claim(ann, event).body == offer.body and ann.get("/claim").body == offer.body

    move_clock(1m)
    expect status_in(ann.get(event.path), "N") == "unread"
    expect try_claim(ann, event).is_time_near("expires_at", 30m)
  })
}

test "a claim outlasts a crash, and can be taken over after 30 minutes" {
  with_server(() => {
    (ann, bo, cy, event) = (hire("ann"), hire("bo"), hire("cy"), enter(the_ring()))
    expect claim_next(ann, event) == "N"
    kill()
    start([])

    move_clock(29m)
    expect claim_next(bo, event) == "S" and bo.delete("/claim").status() == 204
    move_clock(1m)
    expect claim_next(cy, event) == "N"
    expect ann.get("/claim").status() == 404
  })
}

test "disabling an account doesn't free its claim, which expires as usual" {
  with_server(() => {
    (ann, bo, event) = (hire("ann"), hire("bo"), enter(the_ring()))
    expect claim_next(ann, event) == "N"
    expect log_in("chief").put("/members/ann/access", `{"enabled":false}`).status() == 204
    expect pick(ann, event, "N").status() == 401 and claim_next(bo, event) == "S"
    move_clock(30m)
    expect claim_next(bo, event) == "N"
  })
}

test "a late answer counts, unless the station has been taken over" {
  with_server(() => {
    (ann, bo, cy, event) = (hire("ann"), hire("bo"), hire("cy"), enter(the_ring()))
    expect claim_next(ann, event) == "N" and claim_next(bo, event) == "S"
    move_clock(1h)
    expect claim_next(cy, event) == "N"
    expect pick(ann, event, "N").status() == 409
    expect pick(bo, event, "S").status() == 200 and pick(cy, event, "N").status() == 200
  })
}

test "when a late answer races a takeover, only one of them gets the station" {
  with_server(() => {
    (ann, bo, event) = (hire("ann"), hire("bo"), enter(the_ring()))
    expect claim_next(ann, event) == "N"
    move_clock(1h)
    outcome = simulate(only: [], () => {
      tasks.all(() => pick(ann, event, "N").status(), () => claim_next(bo, event))
    })

    expect outcome == (200, "S") or outcome == (409, "N")
  })
}
