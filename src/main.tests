// These tests run the real server on a simulated network, disk and clock.
import json
import server/access_test { Customer }
import server/request_search
import server/scenarios { Reply, TestClient, anonymous, as_user, kill, start, stored_rows }
import ./samples

fn with_server(scene: fn()) {
  scenarios.run(main, settings: ["ADMIN_NAME=chief", "ADMIN_PASSWORD=chief password"], scene)
}

fn log_in(name: Str) -> TestClient {
  as_user(name)
    .with_login(anonymous().post("/login", "name={name}&password={name}+password", :form))
}

// The sample event, with its first `station_count` stations.
fn event_json(station_count: Size = samples.stations.size) -> Text {
  stations = samples.stations.first_items(station_count).map(station => {
    json.object()
      .put("code", station.code)
      .put("latitude", station.position.latitude)
      .put("longitude", station.position.longitude)
      .finish()
  })

  `{"latitude":46,"longitude":-75,"wave_speed_km_s":6,"stations":[` + stations.join(",") + "]}"
}

test "an event is saved once for each idempotency key, and survives a crash" with scenarios {
  with_server(() => {
    chief = log_in("chief").with_header("idempotency-key", "k")
    for _ in 0..2 { expect chief.post("/events", event_json()).status() == 201 }

    kill()
    start([])
    expect stored_rows("events").size == 1
  })
}

test "an event that makes no sense is refused, and the reply names the field" with scenarios {
  with_server(() => {
    chief = log_in("chief")
    for (field, body) in [
      ("stations", event_json(3)),
      ("stations", event_json().replace(`"NE"`, `"SW"`)),
      ("stations[0].code", event_json().replace(`"NE"`, `"sw"`)),
      ("stations[0].code", event_json().replace(`"NE"`, `".."`)),
      ("stations[0].latitude", event_json().replace("46.5", "96.5")),
      ("wave_speed_km_s", event_json().replace(`_s":6`, `_s":0`)),
      ("wave_speed_km_s", event_json().replace(`_s":6`, `_s":6000`)),
    ] {
      reply = chief.post("/events", body)
      expect reply.status() == 400 and reply.text_at("field") == field
    }

    expect anonymous().post("/events", event_json()).status() == 401
    expect chief.post("/events", event_json(4)).status() == 201
  })
}

// The whole network shares its events, so a "customer" here is just some people on a shift.
fn set_up_shift(_name: Str) -> Customer {
  chief = log_in("chief")
  _ = chief.post("/events", event_json(5))
  Customer { people: [chief] }
}

test "each route refuses those who may not use it" with scenarios {
  set_time_limit(5m)
  access_test.run(with_server, set_up_shift, [:shared("/*")])
}

// This sends thousands of generated requests, and fails if one breaks a rule in state.stet, causes
// a panic or gets a 500.
test "no sequence of requests breaks a rule" (seed: request_search.Seed) with scenarios {
  request_search.run(with_server, seed, set_up_shift)
}
