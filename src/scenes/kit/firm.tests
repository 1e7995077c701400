// Runs the real server on a simulated network, disk and clock, and staffs it. Ada is its admin.
import json
import server/scenarios { Reply, TestClient, anonymous, as_user, kill, start }
import ../../main

pub const first_admin: List<Text> = ["ADMIN_NAME=ada", "ADMIN_PASSWORD=ada password"]

pub fn with_server(scene: fn()) { scenarios.run(main.main, settings: first_admin, scene) }

pub fn log_in(name: Str) -> TestClient {
  login = json.object().put("name", name).put("password", "{name} password").finish()
  as_user(name).with_login(anonymous().post("/login", login))
}

pub fn add_member(by: TestClient, name: Str, role: Str) -> Reply {
  member = json.object().put("name", name).put("password", "{name} password").put("role", role)
  by.post("/members", member.finish())
}

pub fn hire(name: Str, role: Str) -> TestClient {
  expect add_member(log_in("ada"), name, role).status() == 201
  log_in(name)
}

pub fn restart() {
  kill()
  start([])
}

// What the operator does to add an admin.
pub fn restart_with_admin(name: Str) -> TestClient {
  kill()
  start(["ADMIN_NAME={name}", "ADMIN_PASSWORD={name} password"])
  log_in(name)
}
