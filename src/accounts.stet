// The accounts of residents and staff. A clerk opens each one, so that only villagers can book.
import error
import json { Json }
import system { Setting }
import server/account { Password }
import server/http { Anyone, Created, NoLimit, Reply, Request, Response, SignedIn, Staff }
import server/members { Member }
import server/verbs { Verbs }
import ./access { Role }
import ./clock
import ./state { database }

pub fn add_routes(edit router: http.Router<Text>) {
  router.write("POST /logout", log_out)
  router.read("GET /people", list)
  router.write("DELETE /people/:id", remove)

  // These hash a password, so they get a longer time limit.
  router.with(members.slow, group => {
    group.write("POST /login", log_in)
    group.write("PUT /me/password", change_password)
    group.write("POST /people", add)
    group.write("PUT /people/:id/password", reset_password)
  })
}

data Person is Json { id: Text, name: Text, role: Role }

fn person(member: Member) -> Person {
  Person { id: member.id, name: member.name, role: Role.of_rank(member.role) }
}

// A Japanese keyboard types a full-width space, and may follow a kanji with a variation selector.
fn plain_name(typed: Str) -> Text {
  var name = ""
  for char in typed.chars {
    match char {
      '\u{3000}' => name.push(' ')
      '\u{FE00}'..='\u{FE0F}' | '\u{E0100}'..='\u{E01EF}' => {}
      else => name.push_char(char)
    }
  }

  name
}

// server/members reads a new admin's name from the environment itself, so it's given this one,
// which differs only in that name.
type PlainAdminName { admin_name: Setting? }

PlainAdminName is Env {
  fn get(self, name: Literal) -> Setting? {
    if name == "ADMIN_NAME" { @admin_name } else { Env.get(name) }
  }

  fn get_hidden(self, name: Literal) -> system.HiddenSetting? { Env.get_hidden(name) }
  fn get_any(self, name: Str) -> Setting? { Env.get_any(name) }
  fn args(self) -> List<Setting> { Env.args() }
  fn names(self) -> List<Text> { Env.names() }
}

// This adds nobody if that name has been used before.
pub fn add_admin_from_env() {
  rank = access.rank_of_new_admin(database.members().list().items)

  // `any_setting` is safe here, since the text is still the operator's own.
  admin_name = Env.get("ADMIN_NAME").map(typed => system.any_setting(plain_name(typed)))
  with Env = PlainAdminName { admin_name } {
    members.add_admin_from_env("ADMIN_NAME", "ADMIN_PASSWORD", database, role: rank)
  }
}

// server/members limits the attempts itself.
fn log_in(_: Anyone<NoLimit>, request: Request) -> Response {
  var login = members.login_in(request, "name")
  login.name = plain_name(login.name)
  members.log_in(request, login, database, (_, member) => http.json_of(200, person(member)))
}

fn log_out(caller: SignedIn<Text>, request: Request) -> Response {
  members.log_out(request, caller, database)
}

data PasswordChange is Json { old_password: Password, password: Password }

fn change_password(caller: SignedIn<Text>, request: Request, change: PasswordChange) -> Response {
  members.new_password(
    request,
    caller,
    change.old_password,
    change.password,
    database,
    (_, member) => { http.json_of(200, person(member)) },
  )
}

data People is Json { people: List<Person> }

fn list(_: Staff<Text>) -> People {
  People { people: database.members().list().items.map(person) }
}

// Someone who only books by telephone needs no password.
data NewPerson is Json { name: Text, role: Role = :resident, password: Text? }

fn add(clerk: Staff<Text>, request: Request, new: NewPerson) -> Response {
  access.check_may_appoint(clerk, new.role)
  password = if new.password is some(text) {
    members.hash_password(text, database)
  } else {
    members.no_password()
  }

  database.write(request, clerk, (_, tx) => {
    member = members.add_account(edit tx, plain_name(new.name), password, database)
    members.set_role(edit tx, member.id, new.role.rank, members.as_staff(clerk), database)
    Created(Person { id: member.id, name: member.name, role: new.role }).respond()
  })
}

data NewPassword is Json { password: Text }

fn reset_password(clerk: Staff<Text>, request: Request, id: Str, new: NewPassword) -> Response {
  password = members.hash_password(new.password, database)
  database.write(request, clerk, (_, tx) => {
    members.set_password(edit tx, id, password, members.as_staff(clerk), database)
    http.empty(204)
  })
}

fn remove(clerk: Staff<Text>, request: Request, id: Str) -> Response {
  database.write(request, clerk, (state, tx) => {
    members.remove_account(edit tx, id, members.as_staff(clerk), database)
    if state.days.all_with_key(it => it.passenger, id).from(clock.today(tx.now)).count() > 0 {
      fail error.conflict("they have rides today or later", code: "has_rides")
    }

    http.empty(204)
  })
}
