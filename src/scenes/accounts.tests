// Members: who adds and disables them, and how they log in.
import json
import server/scenarios { TestClient, anonymous, start }
import ../access { Role }
import ./kit/firm { add_member, first_admin, hire, log_in, restart_with_admin, with_server }
import ./kit/sites { depot }

with scenarios

test "only an admin adds members, and only an engineer adds sites" {
  with_server(() => {
    (ada, eve, sam) = (log_in("ada"), hire("eve", "engineer"), hire("sam", "surveyor"))
    expect [anonymous(), sam, eve].map(by => add_member(by, "max", "admin").status())
      == [401, 403, 403]
    expect [anonymous(), sam, ada, eve].map(by => by.post("/sites", depot).status())
      == [401, 403, 403, 201]
    expect ada.get("/members").int_at("members.size") == 3
  })
}

test "logging out ends that session and no other, and the health check needs none" {
  with_server(() => {
    (first, second) = (hire("sam", "surveyor"), log_in("sam"))
    expect first.post("/logout", "").status() == 204
    expect [first, second].map(by => by.get("/sites").status()) == [401, 200]
    expect anonymous().get("/healthz").status() == 200
  })
}

test "a disabled member is signed out" {
  with_server(() => {
    ada = log_in("ada")
    id = add_member(ada, "eve", "engineer").text_at("id")
    eve = log_in("eve")
    expect ada.delete("/members/{id}").status() == 204
    expect eve.post("/sites", depot).status() == 401
  })
}

test "an admin who has left is shut out by one that the operator adds" {
  with_server(() => {
    ada = log_in("ada")
    id = add_member(ada, "bob", "admin").text_at("id")
    bob = log_in("bob")
    expect ada.delete("/members/{id}").text_at("error") == "outranked"

    expect restart_with_admin("root").delete("/members/{id}").status() == 204
    expect add_member(bob, "max", "engineer").status() == 401
  })
}

type Arrival = by_operator | by_latest_admin(Role)

test "however members were added, the operator can shut them all out, and none can hit back" (
  arrivals: [Arrival; 4],
) {
  set_time_limit(120s)
  with_server(() => {
    var admin = log_in("ada")
    var everyone: List<TestClient> = [admin]
    for at, arrival in arrivals {
      name = "member{at}"
      member = match arrival {
        :by_operator => restart_with_admin(name)
        :by_latest_admin(role) => {
          expect add_member(admin, name, role.name).status() == 201
          log_in(name)
        }
      }

      if arrival is :by_operator | :by_latest_admin(:admin) { admin = member }
      everyone.push(member)
    }

    root = restart_with_admin("root")
    listed = root.get("/members")
    expect listed.text_at("members.{everyone.size}.role") == "admin"
    for at, member in everyone {
      expect member.delete("/members/{listed.text_at("members.{everyone.size}.id")}").status()
        == 403
      expect root.delete("/members/{listed.text_at("members.{at}.id")}").status() == 204
    }

    start(first_admin)  // Naming an old admin again doesn't bring them back.
    expect everyone.all(member => member.get("/sites").status() == 401)
    expect anonymous().post("/login", `{"name":"ada","password":"ada password"}`).status() == 403
  })
}

test "a member replaces the password that the admin chose" {
  with_server(() => {
    change = `{"old_password":"eve password","new_password":"known only to eve"}`
    expect hire("eve", "engineer").put("/me/password", change).status() == 200
    expect anonymous().post("/login", `{"name":"eve","password":"eve password"}`).status() == 401
    expect anonymous().post("/login", `{"name":"eve","password":"known only to eve"}`).status()
      == 200
  })
}

test "logging in and changing a password give the role as a number" {
  with_server(() => {
    change = `{"old_password":"eve password","new_password":"known only to eve"}`
    expect hire("eve", "engineer").put("/me/password", change).int_at("role") == 1
    _ = hire("sam", "surveyor")
    _ = restart_with_admin("root")
    for (name, role) in [("sam", 0), ("ada", 2), ("root", 3)] {
      login = json.object().put("name", name).put("password", "{name} password").finish()
      expect anonymous().post("/login", login).int_at("role") == role
    }
  })
}
