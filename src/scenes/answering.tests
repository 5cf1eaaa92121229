// Giving an arrival, or reporting a station unreadable.
import tasks
import server/scenarios { power_loss, start }
import ./helpers/people { hire, with_server }
import ./helpers/picks { claim_next, pick, read_any, report_unreadable, send_arrival, work_through }
import ./helpers/plans { enter, the_four, the_ring }
import ./helpers/replies { station_in, status_in }

with scenarios

test "an answer needs a claim, and ends it" {
  with_server(() => {
    (ann, bo, event) = (hire("ann"), hire("bo"), enter(the_ring()))
    expect pick(ann, event, "N").text_at("error") == "not_holding"
    expect claim_next(ann, event) == "N"
    expect pick(bo, event, "N").status() == 409 and pick(ann, event, "S").status() == 409
    expect pick(ann, enter(the_ring()), "N").status() == 409
    expect report_unreadable(ann, event, "XYZ").status() == 404

    expect pick(ann, event, "N").status() == 200
    expect pick(ann, event, "N").status() == 409
    expect claim_next(ann, event) == "S"
    expect report_unreadable(ann, event, "S").status() == 200
    expect claim_next(ann, event) == "SW"
  })
}

test "an impossible arrival is refused, and the claim is kept" {
  with_server(() => {
    (ann, event) = (hire("ann"), enter(the_ring()))
    expect claim_next(ann, event) == "N"
    for time in ["2027-03-01T10:00:00Z", "0001-01-01T00:00:00Z", "2027-03-01T08:00:07", "noon"] {
      reply = send_arrival(ann, event, "N", time)
      expect reply.status() == 400 and reply.text_at("field") == "arrival"
    }

    expect pick(ann, event, "N").status() == 200
  })
}

test "an arrival may be as early as 1900, however badly it fits" {
  with_server(() => {
    (ann, event) = (hire("ann"), enter(the_ring()))
    read_any(ann, event, 3)
    expect claim_next(ann, event) == "E"
    expect send_arrival(ann, event, "E", "1899-12-31T23:59:59.999Z").status() == 400
    expect send_arrival(ann, event, "E", "1899-12-31T19:00:00-05:00").status() == 200
    expect status_in(ann.get(event.path), "E") == "needs_second_look"
  })
}

test "an arrival is kept in UTC to the microsecond, and fitted to the millisecond" {
  with_server(() => {
    (ann, event) = (hire("ann"), enter(the_four()))
    expect claim_next(ann, event) == "N"
    expect send_arrival(ann, event, "N", "2026-03-01T03:00:08.330400-05:00").status() == 200
    work_through(ann, event, ["S", "W", "E"])

    shown = ann.get(event.path)
    expect station_in(shown, "N").text_at("arrival") == "2026-03-01T08:00:08.330400Z"
    expect station_in(shown, "N").json_at("residual_s") == "0.002"

    // This is the location in README.md's example.
    expect shown.json_at("location")
      == `{"latitude":45.96399,"longitude":-74.90944,"depth_km":10,`
        + `"origin_time":"2026-03-01T08:00:00.002Z","misfit_s":0.004,"rms_s":0.005,`
        + `"station_count":4,"gap_deg":100.0,"is_on_grid_edge":false}`
  })
}

// This runs many times, each with a different fault: a crash, a power loss, a full disk or a failed
// sync. The two answers are the third and the fourth, so the later one has to see the earlier.
test "whatever fails, an acknowledged answer is kept and a retry doesn't count twice" {
  with_server(() => {
    (ann, bo, event) = (hire("ann"), hire("bo"), enter(the_ring()))
    read_any(ann, event, 2)
    analysts = [ann, bo].map(analyst => analyst.with_header("idempotency-key", "k"))
    codes = [ann, bo].map(analyst => claim_next(analyst, event))
    replies = simulate(() => tasks.map_index(2, i => pick(analysts[i], event, codes[i])))

    // A call that was cut off has no status, so this matches on how it ended.
    for i, reply in replies {
      if reply.end is :status(200) {
        expect station_in(ann.get(event.path), codes[i]).int_at("looks.size") == 1
      }
    }

    for i in 0..2 { expect pick(analysts[i], event, codes[i]).status() == 200 }
    before = ann.get(event.path)
    expect before.int_at("location.station_count") == 4 and before.int_at("looks_wanted") == 4
    expect not before.contains("claimed")

    power_loss()
    start([])
    expect ann.get(event.path).body == before.body
  })
}
