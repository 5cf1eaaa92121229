// Tests that find every route for themselves, including any that's added later. The tests of one
// subject are in scenes/.
import json
import server/access_test { Customer }
import server/request_search
import server/scenarios
import ./scenes/helpers/layer_json { good_layers, mantle }
import ./scenes/helpers/people { hire, log_in, member_json, reset, with_server }
import ./scenes/helpers/picks { claim_next, read_any, report_unreadable }
import ./scenes/helpers/plans { add_station, enter, reopen, station_x, the_ring }

with scenarios

// The whole network shares its events, so a "customer" here is just some people on a shift. Both
// tests copy these requests, so send any new route one that works.
fn set_up_shift(name: Str) -> Customer {
  (seismologist, analyst) = (hire(name, :seismologist), hire("{name}-analyst"))
  same_password = "{name}-spare password"
  _ = hire("{name}-spare").post(
    "/password",
    json.object().put("old_password", same_password).put("password", same_password).finish(),
  )
  _ = seismologist.put("/members/{name}-analyst/access", `{"enabled":true}`)
  _ = reset(seismologist, "{name}-spare")
  _ = log_in("chief").post("/members", member_json("{name}-admin", :admin))

  plan = the_ring(5)
    .setting("name", json.quote(name))
    .setting("depth_km", "10")
    .setting("tolerance_s", "0.5")
    .setting("grid_spacing_km", "1")
    .setting("layers", mantle)
  event = enter(plan, by: seismologist)
  read_any(analyst, event, 3)
  _ = report_unreadable(analyst, event, claim_next(analyst, event))
  _ = claim_next(analyst, event)
  _ = seismologist.patch(event.path, `{"depth_km":12,"layers":` + good_layers(2) + "}")
  _ = add_station(seismologist, event, station_x)
  _ = reopen(seismologist, event, "N")
  Customer {
    people: [log_in("{name}-admin"), seismologist, analyst],
    refused: [
      (analyst, "POST /events"),
      (analyst, "PATCH /events/:id"),
      (analyst, "POST /events/:id/stations"),
      (analyst, "POST /events/:id/stations/:code/reopen"),
      (analyst, "/members/*"),
    ],
  }
}

test "each route refuses those who may not use it" {
  set_time_limit(5m)
  access_test.run(with_server, set_up_shift, [:shared("/*")])
}

// This sends thousands of generated requests, and fails if one breaks a rule in state.stet, causes
// a panic or gets a 500.
test "no sequence of requests breaks a rule" (seed: request_search.Seed) {
  request_search.run(with_server, seed, set_up_shift)
}
