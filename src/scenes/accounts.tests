// Adding and disabling accounts, and changing and resetting passwords.
import json
import tasks
import server/scenarios { anonymous, as_user, power_loss, start }
import /src/role { Role }
import ./helpers/people { hire, log_in, member_json, reset, try_log_in, with_server }
import ./helpers/picks { claim_next, give_up_on, try_claim, work_through }
import ./helpers/plans { enter, post_event, the_four, the_ring }

with scenarios

test "only a seismologist enters events and adds accounts, and none above their own role" {
  with_server(() => {
    (ann, sam) = (hire("ann"), hire("sam", :seismologist))
    expect post_event(ann, the_ring()).status() == 403
    expect ann.post("/members", member_json("bo", :analyst)).status() == 403
    expect post_event(sam, the_ring()).status() == 201
    expect sam.post("/members", member_json("bo", :admin)).status() == 403
    expect sam.post("/members", member_json("bo", :analyst)).status() == 201
    expect sam.post("/members", member_json("Bo", :analyst)).status() == 409
  })
}

test "a disabled account is shut out until it's enabled again" {
  with_server(() => {
    (ann, sam, chief) = (hire("ann"), hire("sam", :seismologist), log_in("chief"))
    expect sam.put("/members/chief/access", `{"enabled":false}`).status() == 403
    expect sam.put("/members/ann/access", `{"enabled":false}`).status() == 204
    expect ann.post("/logout", "").status() == 401
    expect sam.put("/members/ann/access", `{"enabled":true}`).status() == 204
    expect log_in("ann").post("/logout", "").status() == 204

    expect chief.put("/members/sam/access", `{"enabled":false}`).status() == 204
    expect post_event(sam, the_ring()).status() == 401
  })
}

test "an account that's named by an email address can be reset and disabled too" {
  with_server(() => {
    _ = hire("ann@example.ca")
    expect reset(log_in("chief"), "Ann@example.ca").status() == 204
    expect log_in("chief").put("/members/ann@example.ca/access", `{"enabled":false}`).status()
      == 204
    expect log_in("chief").post("/members", member_json("a/b@example.ca", :analyst)).status() == 400
  })
}

test "an analyst can replace the password that they were given" {
  with_server(() => {
    change = `{"old_password":"ann password","password":"only ann knows"}`
    expect hire("ann").post("/password", change).status() == 200
    expect try_log_in("ann", "ann password").status() == 401
    expect try_log_in("ann", "only ann knows").status() == 200
  })
}

test "after a password reset it's the same account, with its looks and its claim" {
  with_server(() => {
    (ann, sam, event) = (hire("ann"), hire("sam", :seismologist), enter(the_four()))
    expect give_up_on(ann, event, "N").status() == 200 and claim_next(ann, event) == "W"
    expect reset(sam, "ann").status() == 204
    expect ann.get("/claim").status() == 401 and try_log_in("ann", "ann password").status() == 401

    again = as_user("ann").with_login(try_log_in("ann", "a new password"))
    expect again.get("/claim").text_at("station") == "W"
    work_through(again, event, ["W", "E", "S"])
    expect try_claim(again, event).status() == 204

    power_loss()
    start([])
    expect try_log_in("ann", "a new password").status() == 200
    expect ann.get(event.path).status() == 401 and try_log_in("ann", "ann password").status() == 401
  })
}

test "only a higher role resets a password, and the member keeps their role" {
  with_server(() => {
    (callers_role, members_role) = (each(Role.all), each(Role.all))
    (ann, bo) = (hire("ann", callers_role), hire("bo", members_role))
    expect reset(ann, "ann").status() == 403 and ann.get("/events").status() == 200

    is_higher = callers_role.rank > members_role.rank
    expect reset(ann, "bo").status() == if is_higher { 204 } else { 403 }
    expect bo.get("/events").status() == if is_higher { 401 } else { 200 }
    (valid, invalid) = if is_higher {
      ("a new password", "bo password")
    } else {
      ("bo password", "a new password")
    }

    expect try_log_in("bo", valid).int_at("role") == members_role.rank
    expect try_log_in("bo", invalid).status() == 401
  })
}

test "a reset with an unknown name or a bad password changes nothing" {
  with_server(() => {
    (ann, sam) = (hire("ann"), hire("sam", :seismologist))
    expect reset(sam, "nobody").status() == 404 and reset(ann, "nobody").status() == 403
    expect reset(anonymous(), "ann").status() == 401
    for password in ["a", "", "password", "x".repeat(5000)] {
      refusal = reset(sam, "ann", password)
      added =
        sam.post("/members", json.object().put("name", "bo").put("password", password).finish())
      expect refusal.status() == 400 and refusal.body == added.body

      // That comes before an unknown name's 404 and a role's 403, but after an analyst's 403.
      for name in ["nobody", "chief"] { expect reset(sam, name, password).body == refusal.body }
      expect reset(ann, "sam", password).status() == 403
    }

    expect ann.get("/events").status() == 200 and try_log_in("ann", "ann password").status() == 200
  })
}

test "a disabled account stays disabled when its password is reset" {
  with_server(() => {
    (_, chief) = (hire("bo"), log_in("chief"))
    expect chief.put("/members/bo/access", `{"enabled":false}`).status() == 204
    expect reset(chief, "bo").status() == 204
    expect try_log_in("bo", "a new password").status() == 403
    expect try_log_in("bo", "bo password").status() == 401

    expect chief.put("/members/bo/access", `{"enabled":true}`).status() == 204
    expect try_log_in("bo", "bo password").status() == 401
    expect try_log_in("bo", "a new password").status() == 200
  })
}

test "whoever has the old password can't stay in by racing a reset" {
  with_server(() => {
    (ann, chief) = (hire("ann"), log_in("chief"))
    change = `{"old_password":"ann password","password":"a thief's password"}`
    (done, login, changed) = simulate(only: [], () => {
      tasks.all(
        () => reset(chief, "ann"),
        () => try_log_in("ann", "ann password"),
        () => ann.post("/password", change),
      )
    })

    expect done.status() == 204
    for reply in [login, changed] {
      if reply.status() == 200 {
        expect as_user("ann").with_login(reply).get("/events").status() == 401
      }
    }

    expect try_log_in("ann", "a thief's password").status() == 401
    expect try_log_in("ann", "a new password").status() == 200
  })
}
