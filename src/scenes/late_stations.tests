// Adding a station to an event that has already been entered.
import tasks
import server/scenarios { Reply, TestClient, move_clock, power_loss, start }
import /src/station { Station }
import ./helpers/people { hire, log_in, with_server }
import ./helpers/picks {
  claim_next, give_up_on, lose_north, pick, read_any, read_the_four, try_claim, work_through,
}
import ./helpers/plans {
  Entered, add_station, enter, in_a_line, station_at, station_json, station_x, station_y, the_four,
  the_ring, unknown_event,
}
import ./helpers/replies {
  codes_in, figures_in, outcome_in, place_in, station_in, status_in, the_right_place, travel_in,
}

with scenarios

test "a late station comes last and unread, moves nothing, and is then read like any other" {
  with_server(() => {
    (ann, sam, event) = (hire("ann"), hire("sam", :seismologist), enter(the_four()))
    read_the_four(ann, event)
    before = ann.get(event.path)
    added = add_station(sam, event, station_x)
    expect added.status() == 201 and codes_in(added) == ["N", "E", "S", "W", "X"]
    for code in codes_in(before) {
      expect station_in(added, code).body == station_in(before, code).body
    }

    expect status_in(added, "X") == "unread" and station_in(added, "X").json_at("looks") == "[]"
    expect figures_in(added, "X") == ["135.9", "102.231", "null"]
    expect travel_in(added, "X") == "17.106"
    expect added.json_at("location") == before.json_at("location")
    expect place_in(added) == the_right_place(4)
    expect added.json_at("location.gap_deg") == "100.0" and added.json_at("revisions") == "[]"
    expect added.int_at("looks_wanted") == 1
    expect ann.get("/events").int_at("events.0.looks_wanted") == 1

    power_loss()
    start([])
    expect ann.get(event.path).body == added.body

    offer = try_claim(ann, event)
    expect offer.text_at("station") == "X" and offer.json_at("is_second_look") == "false"
    expect place_in(pick(ann, event, "X")) == the_right_place(5)
    shown = ann.get(event.path)
    expect shown.json_at("location.gap_deg") == "94.6" and shown.int_at("looks_wanted") == 0
    expect status_in(shown, "X") == "read"
    expect station_in(shown, "X").json_at("residual_s") == "-0.007"
  })
}

test "late stations are offered by their gaps, and not in the order that they came" {
  with_server(() => {
    (ann, bo, sam, event) = (hire("ann"), hire("bo"), hire("sam", :seismologist), enter(the_four()))
    read_the_four(ann, event)
    for station in [station_y, station_x] {
      expect add_station(sam, event, station).status() == 201
    }

    expect claim_next(ann, event) == "X" and claim_next(bo, event) == "Y"
  })
}

test "an unreadable stops waiting once a late station can stand in for it" {
  with_server(() => {
    (ann, bo, sam, event) = (hire("ann"), hire("bo"), hire("sam", :seismologist), enter(the_four()))
    lose_north(ann, event)
    added = add_station(sam, event, station_x)
    expect status_in(added, "N") == "unreadable" and added.int_at("looks_wanted") == 1

    expect claim_next(ann, event) == "X"
    located = pick(ann, event, "X")
    expect place_in(located) == the_right_place(4)
    expect located.json_at("location.gap_deg") == "172.7"
    expect try_claim(bo, event).status() == 204
  })
}

test "a mistyped station that's reported unreadable is replaced by one at the right position" {
  with_server(() => {
    (ann, bo, sam) = (hire("ann"), hire("bo"), hire("sam", :seismologist))
    mistyped = [station_at("N", 46.4, 75.0)] + the_four().stations[1..]
    event = enter(the_four().with_stations(mistyped), by: sam)
    work_through(ann, event, ["W", "E", "S"])
    expect give_up_on(ann, event, "N").status() == 200
    expect status_in(ann.get(event.path), "N") == "needs_second_look"

    expect status_in(add_station(sam, event, station_at("N2", 46.4, -75.0)), "N") == "unreadable"
    work_through(ann, event, ["N2"])
    expect place_in(ann.get(event.path)) == the_right_place(4)
    expect try_claim(bo, event).status() == 204
  })
}

test "a claim outlasts an addition, and is answered though it's no longer wanted" {
  with_server(() => {
    (ann, bo, sam, event) = (hire("ann"), hire("bo"), hire("sam", :seismologist), enter(the_four()))
    lose_north(ann, event)
    offer = try_claim(bo, event)
    move_clock(10m)
    expect status_in(add_station(sam, event, station_x), "N") == "claimed"
    expect bo.get("/claim").body == offer.body

    located = pick(bo, event, "N")
    expect located.int_at("location.station_count") == 4
    expect located.json_at("location.gap_deg") == "100.0"
    expect status_in(bo.get(event.path), "X") == "unread"
  })
}

test "late stations go through the layers, whether they came before or after them" {
  with_server(() => {
    (sam, event) = (hire("sam", :seismologist), enter(the_four()))
    expect add_station(sam, event, station_x).status() == 201
    revised = sam.patch(event.path, `{"layers":[{"top_km":15,"speed_km_s":8}]}`)
    added = add_station(sam, event, station_y)
    expect travel_in(added, "X") == "15.955 h" and travel_in(added, "Y") == "15.213 h"
    expect added.json_at("revisions") == revised.json_at("revisions")
    expect added.int_at("revisions.size") == 1
    expect added.json_at("revisions.0.was") == `{"layers":[]}`
  })
}

test "a refused addition says why, and changes nothing" {
  with_server(() => {
    (ann, sam, event) = (hire("ann"), hire("sam", :seismologist), enter(the_four()))
    read_the_four(ann, event)
    before = add_station(sam, event, station_x)
    bad_code =
      "code: must be 1 to 32 capitals, digits, dots or dashes, and begin with a capital or a digit"
    taken = "code: the event already has a station with this code"
    for (body, message) in [
      (`{"code":"N","latitude":47,"longitude":-73}`, taken),
      (`{"code":"X","latitude":47,"longitude":-73}`, taken),
      (station_json(station_x), taken),
      (`{"code":"y","latitude":46.7,"longitude":-75.9}`, bad_code),
      (`{"code":"Y","latitude":91,"longitude":-75.9}`, "latitude: must be -90.0 to 90.0"),
      (`{"code":"Y","latitude":46.7,"longitude":-181}`, "longitude: must be -180.0 to 180.0"),
      (`{"code":"Y","latitude":46.7}`, "longitude: is needed"),
      (`{"code":"Y","latitude":46.7,"longitude":-75.9,"looks":[]}`, "looks: isn't a known field"),
    ] {
      refusal = sam.post("{event.path}/stations", body)
      expect refusal.status() == 400 and refusal.text_at("message") == message
      expect ann.post("{event.path}/stations", body).status() == 403
    }

    expect add_station(ann, event, station_y).status() == 403
    expect add_station(ann, unknown_event, station_y).status() == 403
    expect add_station(sam, unknown_event, station_y).status() == 404
    expect sam.post("{unknown_event.path}/stations", `{"code":"Y"}`).status() == 400
    expect ann.get(event.path).body == before.body
  })
}

test "a late station at a site that the event has is refused, and the reply names both" {
  with_server(() => {
    (chief, event) = (log_in("chief"), enter(the_four()))
    before = add_station(chief, event, station_x)
    for (station, named) in [
      (station_at("N2", 46.40008, -75.0), "N and N2"),  // 8.9 m apart
      (Station("X2", station_x.position), "X and X2"),
    ] {
      refusal = add_station(chief, event, station)
      expect refusal.status() == 400
      expect refusal.text_at("message") == "the stations {named} are less than 10 metres apart"
    }

    expect chief.get(event.path).body == before.body
    expect add_station(chief, event, station_at("N2", 46.4001, -75.0)).status() == 201  // 11.1 m
  })
}

test "a 200th station can be added, and no more" {
  with_server(() => {
    (sam, event) = (hire("sam", :seismologist), enter(in_a_line(199)))
    expect add_station(sam, event, station_x).status() == 201

    // Being full comes before a code or a site that's taken.
    for station in [station_y, in_a_line(1).stations[0]] {
      refusal = add_station(sam, event, station)
      expect refusal.status() == 400
      expect refusal.text_at("message") == "an event may have at most 200 stations"
    }

    expect sam.get(event.path).int_at("stations.size") == 200
  })
}

test "of two additions that race for a code, a site or the last place, one gets it" {
  with_server(() => {
    (count, rival) = each(
      (4, Station("X", station_y.position)),
      (4, Station("Y", station_x.position)),
      (199, station_y),
    )

    (people, stations) = ([hire("sam", :seismologist), log_in("chief")], [station_x, rival])
    event = enter(in_a_line(count))
    replies =
      simulate(only: [], () => tasks.map_index(2, i => add_station(people[i], event, stations[i])))
    expect replies[..].map(reply => reply.status()).sorted() == [201, 400]

    shown = people[0].get(event.path)
    expect shown.int_at("stations.size") == count + 1
    expect replies.any(reply => reply.body == shown.body)
  })
}

// Each of three people has a write of their own in the race below. W is the ring's fifth station.
fn racing_write(people: [TestClient], turn: Int, event: Entered, code: Str) -> Reply {
  match turn {
    0 => add_station(people[turn], event, station_at("W", 46.0, -75.8))
    1 => people[turn].patch(event.path, `{"depth_km":30}`)
    else => pick(people[turn], event, code)
  }
}

test "whatever fails, an addition that races a revision and an answer loses nothing" {
  with_server(() => {
    (ann, sam, event) = (hire("ann"), hire("sam", :seismologist), enter(the_ring(4)))
    read_any(ann, event, 3)
    code = claim_next(ann, event)
    people = [sam, log_in("chief"), ann].map(it => it.with_header("idempotency-key", "k"))
    replies = simulate(() => tasks.map_index(3, turn => racing_write(people, turn, event, code)))

    kept = ann.get(event.path)
    if replies[0].end is :status(201) { expect codes_in(kept) == ["NE", "E", "S", "N", "W"] }
    if replies[1].end is :status(200) { expect kept.int_at("depth_km") == 30 }
    if replies[2].end is :status(200) { expect kept.int_at("location.station_count") == 4 }

    for turn, status in [201, 200, 200] {
      expect racing_write(people, turn, event, code).status() == status
    }

    expect pick(ann, event, claim_next(ann, event)).int_at("looks_wanted") == 0
    twin = enter(the_ring(5).setting("depth_km", "30"), by: sam)
    read_any(ann, twin, 5)
    shown = ann.get(event.path)
    expect outcome_in(shown) == outcome_in(ann.get(twin.path))
    expect shown.int_at("revisions.size") == 1
  })
}
