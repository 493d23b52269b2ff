// Replacing an admin who has left, or whose password was stolen.
import json
import random
import tasks
import server/members
import server/saved_state
import server/scenarios { Reply, TestClient, start }
import ../main
import ../state { database }
import ./replies { is_refused }
import ./requests { book, date, try_login }
import ./setup { enroll, id_of, log_in, open_ring_village, ring_ride, with_server }

with scenarios

fn restart_with_admin(name: Str) {
  start(["ADMIN_NAME={name}", "ADMIN_PASSWORD={name} password"])
}

fn reset_password_of(by: TestClient, id: Str, password: Str = "a long password") -> Reply {
  by.put("/people/{id}/password", json.object().put("password", password).finish())
}

test "an admin who's added at startup can shut out an earlier one, but not the reverse" {
  with_server(() => {
    first = log_in("admin")
    restart_with_admin("admin2")
    second = log_in("admin2")
    people = second.get("/people")
    expect people.int_at("people.size") == 2
    expect people.text_at("people.0.role") == "admin" and people.text_at("people.1.role") == "admin"

    (first_id, second_id) = (id_of(second, "admin"), id_of(second, "admin2"))
    expect is_refused(first.delete("/people/{second_id}"), 403, "outranked")
    expect is_refused(reset_password_of(first, second_id), 403, "outranked")
    for admin in [first, second] {
      expect is_refused(admin.post("/people", `{"name":"new","role":"admin"}`), 403, "outranked")
    }

    start([])
    expect reset_password_of(second, first_id).status() == 204
    expect first.get("/map").status() == 401
      and try_login("admin", "admin password").status() == 401
    expect second.delete("/people/{first_id}").status() == 204

    // The old settings don't bring the account back.
    restart_with_admin("admin")
    expect try_login("admin", "admin password").status() == 401
  })
}

test "however admins come and go, each can shut out just those who were there before" (seed: Int) {
  with_server(() => {
    var rng = random.new(seed), admins: List<Text> = ["admin"]  // in the order that they were added
    for step in 0..12 {
      if admins.size == 1 or rng.below(3) == 0 {
        // A name that's in use adds nobody, and doesn't make its admin the latest.
        name: Text = if rng.below(4) == 0 { admins[0] } else { "admin{step}" }
        restart_with_admin(name)
        admins.push_unique(name)
      }

      (by, whom) = (rng.below(admins.size), rng.below(admins.size))
      (caller, target) = (log_in(admins[by]), log_in(admins[whom]))
      (id, is_closing) = (id_of(caller, admins[whom]), rng.below(3) == 0)
      reply = if is_closing {
        caller.delete("/people/{id}")
      } else {
        reset_password_of(caller, id, "{admins[whom]} password")
      }

      expect if by > whom { reply.status() == 204 } else { is_refused(reply, 403, "outranked") }
      expect target.get("/people").status() == if by > whom { 401 } else { 200 }
      expect is_refused(caller.post("/people", `{"name":"new","role":"admin"}`), 403, "outranked")
      if by > whom and is_closing { _ = admins.remove(whom) }

      people = caller.get("/people")
      expect people.body.count(`"role":"admin"`) == admins.size
    }
  })
}

test "when a thief changes an admin's password just as it's reset, the thief is shut out" {
  with_server(() => {
    thief = log_in("admin")
    restart_with_admin("admin2")
    owner = log_in("admin2")
    id = id_of(owner, "admin")
    replies = simulate(only: [], () => tasks.map_index(2, i => match i {
      0 => reset_password_of(owner, id)
      else =>
        thief.put("/me/password", `{"old_password":"admin password","password":"a thief's own"}`)
    }))

    expect replies[0].status() == 204 and try_login("admin", "a thief's own").status() == 401
    expect thief.get("/people").status() == 401
    if replies[1].status() == 200 {
      expect thief.with_login(replies[1]).get("/people").status() == 401
    }
  })
}

test "a thief can't keep an admin's account by booking a ride, or by taking the next admin's name" {
  with_server(() => {
    thief = open_ring_village()
    expect book(thief, ring_ride).status() == 201
    squatter = enroll(thief, "admin2")
    restart_with_admin("admin2")
    expect squatter.get("/people").status() == 403

    restart_with_admin("admin3")
    owner = log_in("admin3")
    expect is_refused(owner.delete("/people/{id_of(owner, "admin")}"), 409, "has_rides")
    expect reset_password_of(owner, id_of(owner, "admin")).status() == 204
    expect thief.get("/days/{date}/stops").status() == 401
  })
}

// Earlier releases gave every admin the same rank.
fn add_admin_as_before() {
  with saved_state.Store = database.open() {
    members.add_admin_from_env("ADMIN_NAME", "ADMIN_PASSWORD", database, role: 3)
    database.close()
  }
}

fn either_release() -> u8 {
  if Env.get("RELEASE") != "old" { return main.main() }
  add_admin_as_before() catch _ { return 1 }
  0
}

test "a third admin can close both of those that an earlier release saved" {
  scenarios.run(either_release, autostart: false, settings: ["DATA=data"], scene: () => {
    for name in ["admin", "admin2"] {
      settings = "RELEASE=old ADMIN_NAME={name} ADMIN_PASSWORD='{name} password'"
      expect scenarios.run_command(settings).exit_code == 0
    }

    restart_with_admin("admin3")
    third = log_in("admin3")
    for name in ["admin", "admin2"] {
      expect third.delete("/people/{id_of(third, name)}").status() == 204
    }
  })
}
