// The server that a scene runs, on a simulated network, disk and clock, and the people who use it.
// Everyone's password is their name and then " password".
import json
import server/scenarios { Reply, TestClient, anonymous, as_user }
import /src/main
import /src/role { Role }

// It starts with one account, an admin named chief.
pub fn with_server(scene: fn()) {
  scenarios.run(main.main, settings: ["ADMIN_NAME=chief", "ADMIN_PASSWORD=chief password"], scene)
}

pub fn log_in(name: Str) -> TestClient {
  as_user(name)
    .with_login(anonymous().post("/login", "name={name}&password={name}+password", :form))
}

pub fn try_log_in(name: Str, password: Str) -> Reply {
  anonymous().post("/login", json.object().put("name", name).put("password", password).finish())
}

pub fn member_json(name: Str, role: Role) -> Text {
  json.object().put("name", name).put("password", "{name} password").put("role", role.name).finish()
}

// Adds an account, and logs in to it.
pub fn hire(name: Str, role: Role = :analyst) -> TestClient {
  expect log_in("chief").post("/members", member_json(name, role)).status() == 201
  log_in(name)
}

pub fn reset(by: TestClient, name: Str, password: Str = "a new password") -> Reply {
  by.put("/members/{name}/password", json.object().put("password", password).finish())
}
