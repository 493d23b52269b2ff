// Opening and closing accounts, and their names and passwords.
import json
import random
import server/scenarios { Reply, TestClient, anonymous }
import ../main
import ./replies { is_refused }
import ./requests { try_login }
import ./setup { enroll, id_of, log_in, ring_roads, with_server }

with scenarios

fn open_account(by: TestClient, name: Str, password: Str = "a long password") -> Reply {
  by.post("/people", json.object().put("name", name).put("password", password).finish())
}

test "a clerk opens and closes accounts, but not those of their seniors" {
  with_server(() => {
    clerk = enroll(log_in("admin"), "clerk", "clerk")
    (ann, driver) = (enroll(clerk, "ann"), enroll(clerk, "driver", "driver"))
    expect clerk.post("/people", `{"name":"山田 花子"}`).text_at("role") == "resident"
    expect clerk.post("/people", `{"name":"ann"}`).status() == 409
    expect clerk.post("/people", `{"name":"boss","role":"admin"}`).status() == 403
    expect clerk.get("/people").int_at("people.size") == 5
    for other in [ann, driver] {
      expect other.post("/people", `{"name":"friend"}`).status() == 403
      expect other.put("/map", ring_roads).status() == 403
    }

    expect clerk.delete("/people/{id_of(clerk, "admin")}").status() == 403
    expect clerk.delete("/people/{id_of(clerk, "ann")}").status() == 204
    expect ann.get("/map").status() == 401
  })
}

test "staff can't appoint an equal" {
  with_server(() => {
    admin = log_in("admin")
    clerk = enroll(admin, "clerk", "clerk")
    people = admin.get("/people").body
    for (caller, role) in [(clerk, "clerk"), (admin, "admin")] {
      refused = caller.post("/people", json.object().put("name", "new").put("role", role).finish())
      expect is_refused(refused, 403, "outranked")
    }

    expect admin.get("/people").body == people
  })
}

test "an account is opened just when staff ask for a role below their own" {
  with_server(() => {
    (admin, roles) = (log_in("admin"), ["resident", "driver", "clerk", "admin"])
    for rank, own in roles {
      caller = if own == "admin" { admin } else { enroll(admin, own, own) }
      for asked_rank, role in roles {
        name = "{role} by {own}"
        reply = caller.post("/people", json.object().put("name", name).put("role", role).finish())
        is_allowed = rank >= 2 and asked_rank < rank
        expect reply.status() == if is_allowed { 201 } else { 403 }
        expect admin.get("/people").contains(name) == is_allowed
        if is_allowed {
          expect reply.text_at("role") == role
          expect caller.delete("/people/{reply.text_at("id")}").status() == 204
        } else if rank >= 2 {
          expect reply.text_at("error") == "outranked"
        }
      }
    }
  })
}

test "a name may be typed with a full-width space or a variation selector" {
  with_server(() => {
    admin = log_in("admin")
    opened = open_account(admin, "山田\u{3000}花子")
    expect opened.status() == 201 and opened.text_at("name") == "山田 花子"
    for name in ["山田\u{3000}花子", "山田 花子"] {
      expect try_login(name).text_at("id") == opened.text_at("id")
    }

    expect is_refused(open_account(admin, "山田 花子"), 409, "taken")
    expect open_account(admin, "辻\u{E0100} 一郎").text_at("name") == "辻 一郎"
    blank = open_account(admin, "\u{3000}")
    expect is_refused(blank, 400, "bad_name")
  })
}

// A piece of a name as it's typed, and as it's kept.
fn random_piece(edit rng: random.Rng) -> (Text, Text) {
  code = if rng.below(2) == 0 { 0xFE00 + rng.below(16) } else { 0xE0100 + rng.below(240) }
  selector = Char.of(u32(code)) else panic("that's a character")
  match rng.below(5) {
    0 => ("山\u{3000}田", "山 田")
    1 => ("\u{FE00}辻\u{FE0F}\u{3000}\u{3000}\u{E0100}葛\u{E01EF}", "辻  葛")
    2 => ("Ａ、ｶ\u{FE10}", "Ａ、ｶ\u{FE10}")  // Other widths stay, as do the next characters up.
    3 => ("{selector}", "")
    else => ("辻{selector}", "辻")
  }
}

test "however a name is typed, it's kept plain, and either spelling signs in" (seed: Int) {
  var rng = random.new(seed), typed = "花", kept = "花"
  for _ in 0..4 {
    piece = random_piece(edit rng)
    (typed, kept) = (typed + piece.0, kept + piece.1)
  }

  with_server(() => {
    admin = log_in("admin")
    expect open_account(admin, typed).text_at("name") == kept
    for name in [typed, kept] {
      expect try_login(name).text_at("id") == id_of(admin, kept)
      expect is_refused(open_account(admin, name), 409, "taken")
    }
  })
}

test "the first admin's name may be typed that way too" {
  name = "辻\u{E0100}\u{3000}一郎"
  scenarios.run(
    main.main,
    settings: ["ADMIN_NAME={name}", "ADMIN_PASSWORD=a long password"],
    () => { expect try_login(name).text_at("name") == "辻 一郎" },
  )
}

test "a password is left as it was typed" {
  with_server(() => {
    password = "a long\u{3000}password\u{FE00}"
    expect open_account(log_in("admin"), "ann", password).status() == 201
    expect try_login("ann", password).status() == 200
    expect try_login("ann", "a long password").status() == 401
  })
}

test "a resident changes their password, and a clerk resets a forgotten one" {
  with_server(() => {
    admin = log_in("admin")
    ann = enroll(admin, "ann")
    change = `{"old_password":"ann password","password":"something else"}`
    expect ann.put("/me/password", change).status() == 200
    expect anonymous().post("/login", "name=ann&password=ann+password", :form).status() == 401

    reset = admin.put("/people/{id_of(admin, "ann")}/password", `{"password":"ann password"}`)
    expect reset.status() == 204
    expect log_in("ann").get("/map").status() == 200
  })
}
