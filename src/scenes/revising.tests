// Revising an event's settings.
import json
import tasks
import server/scenarios { Reply, TestClient, move_clock, power_loss, start }
import ./helpers/layer_json { bad_layers, mantle }
import ./helpers/people { hire, log_in, with_server }
import ./helpers/picks { claim_next, pick, read_any, read_the_four, try_claim, work_through }
import ./helpers/plans {
  Entered, enter, post_event, station_json, the_four, the_ring, the_seven, unknown_event,
}
import ./helpers/replies { fit_in, outcome_in, place_in, station_in, statuses_in, travel_in }

with scenarios

test "a revision relocates the event, and leaves its answers and claims alone" {
  with_server(() => {
    (ann, bo, sam) = (hire("ann"), hire("bo"), hire("sam", :seismologist))
    event = enter(the_seven())
    read_any(ann, event, 7)
    plain = ann.get(event.path)
    expect fit_in(plain) == ["45.96361", "-74.68950", "1.231"]
    expect statuses_in(plain) == "read: O A C E F; needs_second_look: B D"

    offer = try_claim(bo, event)
    move_clock(10m)
    layered = sam.patch(event.path, `{"layers":` + mantle + "}")
    expect layered.status() == 200 and layered.body == ann.get(event.path).body
    expect fit_in(layered) == ["45.96399", "-74.90944", "0.002"]
    expect statuses_in(layered) == "read: O A B C E F; claimed: D"
    expect layered.int_at("looks_wanted") == 0 and layered.int_at("revisions.size") == 1
    expect layered.text_at("revisions.0.by") == "sam" and layered.is_time_near("revisions.0.at", 0s)
    expect layered.json_at("revisions.0.was") == `{"layers":[]}`
    expect layered.json_at("revisions.0.location") == plain.json_at("location")
    expect bo.get("/claim").body == offer.body
    work_through(bo, event, ["D"])

    // D's second look stands, so only B waits.
    undone = sam.patch(event.path, `{"layers":[]}`)
    expect fit_in(undone) == fit_in(plain) and undone.int_at("looks_wanted") == 1
    expect statuses_in(undone) == "read: O A C E F; needs_second_look: B; fits_badly: D"
    expect station_in(undone, "D").int_at("looks.size") == 2
    expect undone.int_at("revisions.size") == 2
    expect undone.json_at("revisions.0") == layered.json_at("revisions.0")
    expect undone.json_at("revisions.1.was") == `{"layers":` + mantle + "}"
    expect try_claim(ann, event).status() == 204 and claim_next(bo, event) == "B"

    before = ann.get(event.path)
    power_loss()
    start([])
    expect ann.get(event.path).body == before.body
  })
}

test "a revision keeps the fields that it leaves out, and notes just those that change" {
  with_server(() => {
    (ann, sam) = (hire("ann"), hire("sam", :seismologist))
    event = enter(the_seven().setting("layers", mantle).setting("grid_steps", "5"))
    read_any(ann, event, 7)
    expect place_in(ann.get(event.path)) == ["45.96401", "-74.93531", "7"]
    expect ann.get(event.path).json_at("location.is_on_grid_edge") == "true"

    changes = `{"rough_longitude":-74.9,"depth_km":10}`
    moved = sam.patch(event.path, changes)
    expect place_in(moved) == ["45.96403", "-74.91294", "7"]
    expect moved.json_at("location.is_on_grid_edge") == "false"
    expect moved.int_at("grid_steps") == 5 and moved.json_at("layers") == mantle
    expect moved.json_at("revisions.0.was") == `{"rough_longitude":-75}`
    for body in [changes, "\{}", `{"layers":` + mantle + `,"tolerance_s":1.0}`] {
      again = sam.patch(event.path, body)
      expect again.status() == 200 and again.body == moved.body
    }
  })
}

test "an event can be revised before it has a location" {
  with_server(() => {
    (ann, sam) = (hire("ann"), hire("sam", :seismologist))
    event = enter(the_seven().setting("layers", mantle))
    work_through(ann, event, ["A", "F", "B"])
    deep = sam.patch(event.path, `{"depth_km":50,"name":"Deep"}`)
    expect deep.json_at("location") == "null" and deep.json_at("revisions.0.location") == "null"
    expect deep.json_at("revisions.0.was") == `{"name":"","depth_km":10}`
    expect travel_in(deep, "O") == "7.514" and ann.get("/events").text_at("events.0.name") == "Deep"
  })
}

test "revising any field gives the event that entering it would have" {
  with_server(() => {
    (ann, chief) = (hire("ann"), log_in("chief"))
    (name, value) = each(
      ("name", `"Ottawa"`),
      ("rough_latitude", "45.9"),
      ("rough_longitude", "-74.5"),
      ("depth_km", "40"),
      ("wave_speed_km_s", "5.5"),
      ("layers", `[{"top_km":20,"speed_km_s":7}]`),
      ("grid_spacing_km", "0.25"),
      ("grid_steps", "3"),
      ("tolerance_s", "0.001"),
    )

    plan = the_seven().setting("layers", mantle).setting("grid_steps", "20")
    (revised, entered) = (enter(plan), enter(plan.setting(name, value)))
    for event in [revised, entered] { read_any(ann, event, 7) }
    before = ann.get(revised.path)
    after = chief.patch(revised.path, "\{\"{name}\":{value}}")
    expect outcome_in(after) == outcome_in(ann.get(entered.path)) and after.json_at(name) == value
    expect after.json_at("revisions.0.was") == "\{\"{name}\":{before.json_at(name)}}"
  })
}

test "a revision of all nine fields is undone by sending back what they were" {
  with_server(() => {
    (ann, sam, event) = (hire("ann"), hire("sam", :seismologist), enter(the_four()))
    read_the_four(ann, event)
    before = ann.get(event.path)
    trial = `{"name":"Trial","rough_latitude":45.9,"rough_longitude":-74.8,"depth_km":20,`
      + `"wave_speed_km_s":5.8,"layers":[{"top_km":30,"speed_km_s":8}],"grid_spacing_km":0.5,`
      + `"grid_steps":40,"tolerance_s":0.250}`
    was = `{"name":"","rough_latitude":46,"rough_longitude":-75,"depth_km":10,`
      + `"wave_speed_km_s":6,"layers":[],"grid_spacing_km":1,"grid_steps":100,"tolerance_s":1.000}`

    revised = sam.patch(event.path, trial)
    expect place_in(revised) == ["45.96290", "-74.90997", "4"]
    expect revised.int_at("revisions.size") == 1 and revised.json_at("revisions.0.was") == was

    undone = sam.patch(event.path, was)
    expect undone.body.replace(undone.json_at("revisions"), "[]") == before.body
    expect undone.int_at("revisions.size") == 2 and undone.json_at("revisions.1.was") == trial
  })
}

test "a refused revision changes nothing, and bad settings get what entering them would" {
  with_server(() => {
    (ann, sam) = (hire("ann"), hire("sam", :seismologist))
    plan = the_seven().setting("layers", mantle)
    event = enter(plan)
    read_any(ann, event, 7)
    before = ann.get(event.path)
    bad_fields: List<(Text, Text)> = [
      ("wave_speed_km_s", "8.2"),
      ("grid_steps", "0"),
      ("tolerance_s", "0"),
      ("rough_latitude", "91"),
    ]
    for (name, value) in bad_fields + bad_layers().map(it => (Text("layers"), it)) {
      refusal = sam.patch(event.path, "\{\"depth_km\":5,\"{name}\":{value}}")
      expect refusal.status() == 400
      expect refusal.body == post_event(sam, plan.setting(name, value)).body
    }

    for name, _ in json.parse(before.body).root().entries() {
      expect sam.patch(event.path, "\{\"{name}\":null}").status() == 400
    }

    same_stations = "\{\"stations\":[{plan.stations.map(station_json).join(",")}]}"
    for body in [same_stations, "null", "[]", ""] {
      expect sam.patch(event.path, body).status() == 400
    }

    expect ann.patch(event.path, `{"depth_km":5}`).status() == 403
    expect sam.patch(unknown_event.path, `{"depth_km":5}`).status() == 404
    expect ann.get(event.path).body == before.body
    expect sam.patch(event.path, `{"wave_speed_km_s":8.2,"layers":[]}`).status() == 200
  })
}

test "a revision's role and each of its fields are checked before its event, and its layers after" {
  with_server(() => {
    (ann, sam) = (hire("ann"), hire("sam", :seismologist))
    expect ann.patch(unknown_event.path, `{"depth_km":801}`).status() == 403
    expect sam.patch(unknown_event.path, `{"depth_km":801}`).status() == 400
    out_of_order = `{"wave_speed_km_s":6,"layers":[{"top_km":36,"speed_km_s":5}]}`
    expect sam.patch(unknown_event.path, out_of_order).status() == 404
  })
}

// Each of three people has a write of their own in the race below.
fn racing_write(people: [TestClient], turn: Int, event: Entered, code: Str) -> Reply {
  match turn {
    0 => people[turn].patch(event.path, `{"layers":` + mantle + "}")
    1 => people[turn].patch(event.path, `{"depth_km":30}`)
    else => pick(people[turn], event, code)
  }
}

// The answer is the fourth, so whichever comes last has to see the others.
test "whatever fails, revisions that race an answer lose nothing, and a retry adds none" {
  with_server(() => {
    (ann, sam, event) = (hire("ann"), hire("sam", :seismologist), enter(the_ring(4)))
    read_any(ann, event, 3)
    code = claim_next(ann, event)
    people = [sam, log_in("chief"), ann.with_header("idempotency-key", "k")]
    replies = simulate(() => tasks.map_index(3, turn => racing_write(people, turn, event, code)))

    kept = ann.get(event.path)
    if replies[0].end is :status(200) { expect kept.json_at("layers") == mantle }
    if replies[1].end is :status(200) { expect kept.int_at("depth_km") == 30 }
    if replies[2].end is :status(200) { expect kept.int_at("location.station_count") == 4 }

    for turn in 0..3 {
      expect racing_write(people, turn, event, code).status() == 200
    }

    twin = enter(the_ring(4).setting("layers", mantle).setting("depth_km", "30"), by: sam)
    read_any(ann, twin, 4)
    shown = ann.get(event.path)
    expect outcome_in(shown) == outcome_in(ann.get(twin.path))
    expect shown.int_at("revisions.size") == 2
  })
}
