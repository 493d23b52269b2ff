// How a scene starts: the server, its people, its clock and its village.
//
// There are two villages. Use README.md's unless a test needs more, since the cases in tickets are
// given in it. Use the ring village for a place that's on the way between two others, a road that
// no ride uses, a van that's soon full, or a clock that's still on the day before.
//
//     README.md's, with six seats              The ring village, with three
//
//     役場 --5-- 診療所 --7-- 駅               river --6-- hall --5-- clinic --7-- 駅
//      |                                                    |           |
//     10                                                   10           8
//      |                                                    |           |
//     山田家                                               hill --4-- bridge
import json
import time
import server/scenarios { Reply, TestClient, anonymous, as_user, wait }
import ../main
import ./replies { path_of }
import ./requests {
  Day, Ride, Room, Train, book, date, done_by, home_on, one_wheelchair, put_day, ride,
}

pub fn with_server(scene: fn()) {
  scenarios.run(main.main, settings: ["ADMIN_NAME=admin", "ADMIN_PASSWORD=admin password"], scene)
}

pub fn log_in(name: Str) -> TestClient {
  as_user(name)
    .with_login(anonymous().post("/login", "name={name}&password={name}+password", :form))
}

// Opens an account, and logs in with it.
pub fn enroll(by: TestClient, name: Str, role: Str = "resident") -> TestClient {
  person = json.object().put("name", name).put("role", role).put("password", "{name} password")
  expect by.post("/people", person.finish()).status() == 201
  log_in(name)
}

pub fn id_of(clerk: TestClient, name: Str) -> Text {
  people = clerk.get("/people")
  for i in 0..people.int_at("people.size") {
    if people.text_at("people.{i}.name") == name { return people.text_at("people.{i}.id") }
  }

  panic("nobody has that name")
}

fn just_after(time_of_day: Str) -> Moment {
  time.parse("{date}T{time_of_day}:10+09:00") else panic("that's a time")
}

// Lets the time pass until that time of day on `date`. The server has no jobs that could
// miss a turn, and one jump leaves a simulation more of its time for trying things.
pub fn wait_until(time_of_day: Str) { wait(just_after(time_of_day) - Clock.now(), jumps: 1) }

// This costs less still, so that a race is tried in many more orders.
pub fn set_clock(time_of_day: Str) { scenarios.move_clock(just_after(time_of_day) - Clock.now()) }

pub const readme_roads = `
  {"roads":[{"from":"役場","to":"山田家","minutes":10},
  {"from":"役場","to":"診療所","minutes":5}, {"from":"診療所","to":"駅","minutes":7}]}
  `

pub const readme_day = Day {
  starts: "08:00",
  ends: "18:00",
  depot: "役場",
  van: Room { seats: 6, wheelchairs: 1 },
  trains: [Train { name: "上り 10:00", arrives: "09:58", departs: "10:00" }],
}

// Opens `date` with README.md's map and day, and returns the admin at 07:00.
pub fn open_readme_village() -> TestClient {
  admin = log_in("admin")
  expect admin.put("/map", readme_roads).status() == 200
  expect put_day(admin, readme_day).status() == 200
  set_clock("07:00")
  admin
}

pub fn change_van(clerk: TestClient, van: Room) -> Reply {
  put_day(clerk, Day { ..readme_day, van })
}

// Returns the admin, Ann and Bo, at 07:00.
pub fn open_with_ann_and_bo() -> (TestClient, TestClient, TestClient) {
  admin = open_readme_village()
  (admin, enroll(admin, "ann"), enroll(admin, "bo"))
}

// README.md's day, with these trains back from town as well. Each is in at 18 minutes past its
// hour.
pub fn put_trains_home(clerk: TestClient, hours: [Int]) -> Reply {
  trains = hours.map(hour => {
    Train { name: "下り {hour}:20", arrives: "{hour}:18", departs: "{hour}:20" }
  })

  put_day(clerk, readme_day.with_trains(trains))
}

// Returns the admin and a resident, at 07:00.
pub fn open_with_trains_home() -> (TestClient, TestClient) {
  admin = open_readme_village()
  expect put_trains_home(admin, [14, 17]).status() == 200
  (admin, enroll(admin, "ann"))
}

// Books the clinic errand for Ann at 07:00. Returns the admin, Ann and the booking's path, at
// 07:30.
pub fn with_clinic_errand() -> (TestClient, TestClient, Text) {
  admin = open_readme_village()
  ann = enroll(admin, "ann")
  path = path_of(book(ann, clinic_errand))
  set_clock("07:30")
  (admin, ann, path)
}

pub const to_train = Ride { from: "山田家", to: "駅", train: "上り 10:00" }

pub const off_train = Ride { from: "駅", to: "診療所", train: "上り 10:00" }

pub const clinic_errand = Ride { ..to_clinic("09:30"), open_return: done_by("15:00") }

pub fn to_clinic(arrive_by: Str, party: Room? = none) -> Ride {
  ride("山田家", "診療所", arrive_by, party)
}

pub fn to_town(train_home: Str) -> Ride { Ride { ..to_train, open_return: home_on(train_home) } }

pub const ring_roads = `
  {"roads":[
  {"from":"hall","to":"hill","minutes":10}, {"from":"hall","to":"river","minutes":6},
  {"from":"hill","to":"bridge","minutes":4}, {"from":"bridge","to":"clinic","minutes":8},
  {"from":"hall","to":"clinic","minutes":5}, {"from":"clinic","to":"駅","minutes":7}]}
  `

pub const ring_train = Train { name: "上り 1000", arrives: "09:58", departs: "10:00" }

pub const ring_day = Day {
  ..readme_day,
  depot: "hall",
  van: Room { seats: 3, wheelchairs: 1 },
  trains: [ring_train],
}

// Opens `date` in the ring village, and returns the admin at 18:00 on the day before.
pub fn open_ring_village() -> TestClient {
  admin = log_in("admin")
  expect admin.put("/map", ring_roads).status() == 200
  expect put_day(admin, ring_day).status() == 200
  admin
}

pub const ring_ride = ride("hill", "clinic", "10:00")

pub const ring_errand = Ride { ..ring_ride, open_return: done_by("15:00") }

// Only the van's first run of the day is in time for this, so there's room for just one.
pub const first_run = ride("hill", "clinic", "08:35", one_wheelchair)
