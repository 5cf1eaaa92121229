// Reopening a station, and putting mistakes right that way.
import tasks
import server/scenarios { Reply, TestClient, anonymous, move_clock, power_loss, start }
import /src/earth { Position }
import /src/station { Station }
import ./helpers/people { hire, log_in, with_server }
import ./helpers/picks {
  claim_next, give_up_on, lose_north, pick, read_any, read_the_four, report_unreadable, try_claim,
  work_through,
}
import ./helpers/plans {
  Entered, add_station, enter, reopen, station_at, station_x, station_y, the_five, the_four,
  the_ring, unknown_event,
}
import ./helpers/replies {
  analysts_in, codes_in, place_in, station_in, status_in, statuses_in, the_right_place,
}

with scenarios

test "a mistyped station is reopened, reported unreadable and added under another code" {
  with_server(() => {
    (ann, bo, cy, sam) = (hire("ann"), hire("bo"), hire("cy"), hire("sam", :seismologist))
    event = enter(the_four())
    read_the_four(ann, event)
    expect add_station(sam, event, station_at("X", 45.3, 74.0)).status() == 201
    work_through(ann, event, ["X"])
    work_through(bo, event, ["X", "E", "N", "S"])
    spoiled = ann.get(event.path)
    expect place_in(spoiled) == ["46.89171", "-73.68422", "5"]

    reopened = reopen(sam, event, "X")
    expect reopened.status() == 200 and reopened.json_at("location") == spoiled.json_at("location")
    expect status_in(reopened, "X") == "needs_second_look" and reopened.int_at("looks_wanted") == 1
    for analyst in [ann, bo] { expect try_claim(analyst, event).status() == 204 }

    expect try_claim(cy, event).json_at("is_second_look") == "true"
    expect place_in(give_up_on(cy, event, "X")) == the_right_place(4)
    mended = ann.get(event.path)
    expect status_in(mended, "X") == "unreadable" and mended.int_at("looks_wanted") == 0
    expect analysts_in(mended, "X") == ["ann", "bo", "cy"]

    expect add_station(sam, event, Station("X2", station_x.position)).status() == 201
    work_through(ann, event, ["X2"])
    expect place_in(ann.get(event.path)) == the_right_place(5)
  })
}

test "a bad second look is reopened and put right, and the station can be reopened again" {
  with_server(() => {
    (ann, bo, cy, sam) = (hire("ann"), hire("bo"), hire("cy"), hire("sam", :seismologist))
    event = enter(the_four())
    lose_north(ann, event)
    expect claim_next(bo, event) == "N" and pick(bo, event, "N", 1h).status() == 200
    work_through(bo, event, ["W"])
    expect place_in(ann.get(event.path)) == ["45.10438", "-73.89165", "4"]

    reopened = reopen(sam, event, "N")
    expect reopened.status() == 200
    power_loss()
    start([])
    expect ann.get(event.path).body == reopened.body

    work_through(cy, event, ["N"])
    mended = ann.get(event.path)
    expect place_in(mended) == the_right_place(4) and statuses_in(mended) == "read: N E S W"
    expect analysts_in(mended, "N") == ["ann", "bo", "cy"] and mended.json_at("revisions") == "[]"

    expect reopen(sam, event, "N").status() == 200
    for analyst in [ann, bo, cy] { expect try_claim(analyst, event).status() == 204 }
    expect give_up_on(sam, event, "N").json_at("location") == "null"
    withdrawn = ann.get(event.path)
    expect status_in(withdrawn, "N") == "unreadable" and withdrawn.int_at("looks_wanted") == 0
    expect analysts_in(withdrawn, "N") == ["ann", "bo", "cy", "sam"]
  })
}

test "a reopened station waits however well it fits, through a revision and an addition" {
  with_server(() => {
    (ann, bo, sam, event) = (hire("ann"), hire("bo"), hire("sam", :seismologist), enter(the_four()))
    expect claim_next(ann, event) == "N" and pick(ann, event, "N", 1s).status() == 200
    work_through(ann, event, ["S", "W", "E"])
    expect place_in(ann.get(event.path)) == ["45.93699", "-74.88362", "4"]
    expect statuses_in(ann.get(event.path)) == "read: N E S W"

    expect reopen(sam, event, "N").status() == 200
    lenient = sam.patch(event.path, `{"tolerance_s":5}`)
    expect status_in(lenient, "N") == "needs_second_look"
    expect station_in(lenient, "N").json_at("residual_s") == "0.103"
    expect ann.get("/events").int_at("events.0.looks_wanted") == 1
    expect try_claim(ann, event).status() == 204

    if each(false, true) {
      expect status_in(add_station(sam, event, station_y), "N") == "needs_second_look"
    }

    work_through(bo, event, ["N"])
    expect place_in(ann.get(event.path)) == the_right_place(4)
  })
}

test "an unreadable can be reopened though its event isn't short" {
  with_server(() => {
    (ann, bo, sam, event) = (hire("ann"), hire("bo"), hire("sam", :seismologist), enter(the_five()))
    expect give_up_on(ann, event, "N").status() == 200
    work_through(ann, event, ["W", "E", "S", "X"])
    expect status_in(ann.get(event.path), "N") == "unreadable"
    expect ann.get(event.path).json_at("location.gap_deg") == "172.7"

    expect reopen(sam, event, "N").status() == 200
    work_through(bo, event, ["N"])
    expect place_in(ann.get(event.path)) == the_right_place(5)
    expect ann.get(event.path).json_at("location.gap_deg") == "94.6"
  })
}

test "a reopening doesn't leave an event short, but an unreadable that follows it may" {
  with_server(() => {
    (ann, bo, sam, event) = (hire("ann"), hire("bo"), hire("sam", :seismologist), enter(the_five()))
    expect give_up_on(ann, event, "N").status() == 200
    read_any(ann, event, 4)
    reopened = reopen(sam, event, "E")
    expect status_in(reopened, "N") == "unreadable" and reopened.int_at("looks_wanted") == 1

    expect give_up_on(bo, event, "E").json_at("location") == "null"
    expect status_in(bo.get(event.path), "N") == "needs_second_look"

    work_through(bo, event, ["N"])
    mended = bo.get(event.path)
    expect place_in(mended) == the_right_place(4) and mended.json_at("location.gap_deg") == "144.1"
  })
}

test "reopened stations are offered by their gaps, and wait on if they're given back" {
  with_server(() => {
    (ann, bo, cy, sam) = (hire("ann"), hire("bo"), hire("cy"), hire("sam", :seismologist))
    event = enter(the_five())
    read_any(ann, event, 5)
    for code in ["E", "W"] { expect reopen(sam, event, code).status() == 200 }
    offer = try_claim(bo, event)
    expect offer.text_at("station") == "W" and claim_next(cy, event) == "E"

    move_clock(10m)
    before = ann.get(event.path)
    again = reopen(sam, event, "W")
    expect again.status() == 200 and again.body == before.body
    expect status_in(again, "W") == "claimed" and bo.get("/claim").body == offer.body

    expect bo.delete("/claim").status() == 204
    expect status_in(bo.get(event.path), "W") == "needs_second_look"
    work_through(bo, event, ["W"])
    expect status_in(bo.get(event.path), "W") == "read" and try_claim(bo, event).status() == 204
  })
}

test "a second look that's under way ends the wait of a reopening, even if it's late" {
  with_server(() => {
    (ann, bo, cy, event) = (hire("ann"), hire("bo"), hire("cy"), enter(the_four()))
    lose_north(ann, event)
    offer = try_claim(bo, event)
    (delay, status) = each((10m, "claimed"), (1h, "needs_second_look"))
    move_clock(delay)
    expect status_in(reopen(log_in("chief"), event, "N"), "N") == status
    expect bo.get("/claim").body == offer.body

    expect pick(bo, event, "N").int_at("looks_wanted") == 0
    expect try_claim(cy, event).status() == 204
  })
}

test "a refused reopening says why, and changes nothing" {
  with_server(() => {
    (ann, bo, sam, event) = (hire("ann"), hire("bo"), hire("sam", :seismologist), enter(the_four()))
    work_through(ann, event, ["N"])
    expect claim_next(bo, event) == "S"
    before = ann.get(event.path)
    for code in ["E", "S"] {
      refusal = reopen(sam, event, code)
      expect refusal.status() == 409 and refusal.text_at("error") == "no_look"
      expect refusal.text_at("message") == "this station has no look yet, so it can't be reopened"
    }

    for (target, code) in [(event, "Q"), (event, "n"), (unknown_event, "N")] {
      expect reopen(sam, target, code).status() == 404 and reopen(ann, target, code).status() == 403
    }

    for code in ["N", "E"] { expect reopen(ann, event, code).status() == 403 }
    expect reopen(anonymous(), event, "N").status() == 401
    expect ann.get(event.path).body == before.body
  })
}

// Each of three people has a write of their own in the race below.
fn racing_write(people: [TestClient], turn: Int, event: Entered) -> Reply {
  match turn {
    0 => reopen(people[turn], event, "N")
    1 => reopen(people[turn], event, "E")
    else => pick(people[turn], event, "N")
  }
}

test "whatever fails, reopenings that race an answer lose nothing" {
  with_server(() => {
    (ann, bo, sam, event) = (hire("ann"), hire("bo"), hire("sam", :seismologist), enter(the_four()))
    expect sam.patch(event.path, `{"grid_steps":20}`).status() == 200
    lose_north(ann, event)
    expect claim_next(bo, event) == "N"
    people = [sam, log_in("chief"), bo].map(it => it.with_header("idempotency-key", "k"))
    replies = simulate(() => tasks.map_index(3, turn => racing_write(people, turn, event)))

    kept = ann.get(event.path)
    if replies[1].end is :status(200) { expect status_in(kept, "E") == "needs_second_look" }
    if replies[2].end is :status(200) { expect analysts_in(kept, "N") == ["ann", "bo"] }

    retries = List.filled_by(3, turn => racing_write(people, turn, event))
    expect retries.all(reply => reply.status() == 200)

    // N still waits only if Bo's answer came before its reopening.
    shown = ann.get(event.path)
    expect statuses_in(shown)
      == if analysts_in(retries[0], "N").has("bo") {
        "needs_second_look: N E; read: S W"
      } else {
        "read: N S W; needs_second_look: E"
      }

    expect analysts_in(shown, "N") == ["ann", "bo"] and place_in(shown) == the_right_place(4)
  })
}

type Slip = no_slip | within_tolerance | early | very_late | gives_up

// Answers for whichever station the analyst is offered, if there is one.
fn slip_up(analyst: TestClient, event: Entered, slip: Slip) {
  offer = try_claim(analyst, event)
  if offer.status() == 204 { return }
  code = offer.text_at("station")
  reply = match slip {
    :no_slip => pick(analyst, event, code)
    :within_tolerance => pick(analyst, event, code, 900ms)
    :early => pick(analyst, event, code, -5s)
    :very_late => pick(analyst, event, code, 50m)
    :gives_up => report_unreadable(analyst, event, code)
  }

  expect reply.status() == 200
}

// SW is entered at a wrong position, and Ann and Bo answer as badly as they like. Whatever that
// leaves, one careful analyst has to be able to get the location that five good readings give.
test "no mistake in a position or an answer spoils an event for good" (
  mistyped: Position,
  slips: [(Slip, Slip); 6],
) {
  with_server(() => {
    (ann, bo, cy, chief) = (hire("ann"), hire("bo"), hire("cy"), log_in("chief"))
    (event, flawless) = (enter(the_ring(5)), enter(the_ring(5)))
    read_any(cy, flawless, 5)

    // This is refused if it happens to be at another station's site.
    _ = add_station(chief, event, Station("SW", mistyped))
    for (hers, his) in slips {
      slip_up(ann, event, hers)
      slip_up(bo, event, his)
    }

    codes = codes_in(ann.get(event.path))
    for code in codes { expect reopen(chief, event, code).status() == 200 }
    for _ in codes {
      slip_up(cy, event, if claim_next(cy, event) == "SW" { :gives_up } else { :no_slip })
    }

    mended = ann.get(event.path)
    expect mended.json_at("location") == ann.get(flawless.path).json_at("location")
    expect mended.int_at("looks_wanted") == 0
  })
}
