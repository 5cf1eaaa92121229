// Repeating a write under its idempotency key. test/repeats.py does that with replies over 1 MiB.
import server/scenarios { TestClient, anonymous, kill, move_clock, start }
import ./helpers/people { hire, log_in, member_json, try_log_in, with_server }
import ./helpers/picks { claim_next, work_through }
import ./helpers/plans { enter, post_event, reopen, station_json, station_x, the_four, the_ring }
import ./helpers/replies { status_in }

with scenarios

test "an event is saved once for each idempotency key, and survives a crash" {
  with_server(() => {
    chief = log_in("chief").with_header("idempotency-key", "k")
    for _ in 0..2 { expect post_event(chief, the_ring()).status() == 201 }

    kill()
    start([])
    expect chief.get("/events").int_at("events.size") == 1
  })
}

// Sends a write twice under a key of its own, and says what the repeat got.
fn repeated(by: TestClient, method: Str, path: Str, body: Str = "") -> Text {
  keyed = by.with_header("idempotency-key", "{method}{path}")
  (first, second) = (keyed.call(method, path, body), keyed.call(method, path, body))
  expect first.status() is 200..=204
  if (second.status(), second.body) == (first.status(), first.body) { return "its first reply" }
  if second.status() == 200 { "a new reply" } else { "{second.status()} {second.text_at("error")}" }
}

test "each route's repeat gets what README.md says" {
  with_server(() => {
    (ann, chief, event) = (hire("ann"), log_in("chief"), enter(the_four()))
    for (by, method, path, body) in [
      (chief, "POST", "/events", the_ring().json()),
      (chief, "PATCH", event.path, `{"depth_km":5}`),
      (chief, "POST", "{event.path}/stations", station_json(station_x)),
      (chief, "PUT", "/members/ann/access", `{"enabled":true}`),
      (chief, "POST", "{event.path}/claim", ""),
      (chief, "DELETE", "/claim", ""),
      (ann, "POST", "{event.path}/claim", ""),
      (ann, "POST", "{event.path}/stations/N/unreadable", ""),
      (chief, "POST", "{event.path}/stations/N/reopen", ""),
    ] {
      expect repeated(by, method, path, body) == "its first reply"
    }

    arrival = "{event.path}/stations/{claim_next(ann, event)}/arrival"
    expect repeated(ann, "POST", arrival, `{"arrival":"2026-03-01T08:00:09Z"}`) == "its first reply"

    new_password = `{"password":"bo password"}`
    expect repeated(chief, "POST", "/members", member_json("bo", :analyst)) == "409 already_done"
    expect repeated(chief, "PUT", "/members/bo/password", new_password) == "409 already_done"

    // Another account under the same key looks like a repeat, and isn't added.
    same_key = chief.with_header("idempotency-key", "POST/members")
    expect same_key.post("/members", member_json("cy", :analyst)).text_at("error") == "already_done"
    expect try_log_in("cy", "cy password").status() == 401

    login = `{"name":"bo","password":"bo password"}`
    expect repeated(anonymous(), "POST", "/login", login) == "a new reply"

    change = `{"old_password":"ann password","password":"only ann knows"}`
    expect repeated(ann, "POST", "/password", change) == "401 bad_key"
    expect try_log_in("ann", "only ann knows").status() == 200
    expect repeated(chief, "POST", "/logout") == "401 bad_key"
  })
}

test "a key outlasts its session, but not a day, and a refusal doesn't use it up" {
  with_server(() => {
    (ann, bo, event) = (hire("ann"), hire("bo"), enter(the_four()))
    chief = log_in("chief").with_header("idempotency-key", "k")
    expect reopen(chief, event, "N").status() == 409
    work_through(ann, event, ["N"])
    first = reopen(chief, event, "N")
    expect first.status() == 200 and reopen(chief, event, "S").text_at("error") == "key_reused"

    // The repeat doesn't reopen what has since been answered.
    work_through(bo, event, ["N"])
    expect chief.post("/logout", "").status() == 204 and reopen(chief, event, "N").status() == 401
    move_clock(23h)
    again = log_in("chief").with_header("idempotency-key", "k")
    expect reopen(again, event, "N").body == first.body
    expect status_in(ann.get(event.path), "N") == "read"

    move_clock(1h)
    expect status_in(reopen(again, event, "N"), "N") == "needs_second_look"
    expect status_in(ann.get(event.path), "N") == "needs_second_look"
  })
}
