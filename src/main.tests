// These tests run the real server on a simulated network, disk and clock.
import server/scenarios { TestClient, anonymous, as_user, kill, start }

with scenarios

fn with_server(scene: fn()) {
  scenarios.run(main, settings: ["ADMIN_NAME=admin", "ADMIN_PASSWORD=admin password"], scene)
}

fn log_in(name: Str) -> TestClient {
  as_user(name)
    .with_login(anonymous().post("/login", "name={name}&password={name}+password", :form))
}

const village_roads = `
  {"roads":[
  {"from":"hall","to":"hill","minutes":10}, {"from":"hall","to":"river","minutes":6},
  {"from":"hill","to":"bridge","minutes":4}, {"from":"bridge","to":"clinic","minutes":8},
  {"from":"hall","to":"clinic","minutes":5}, {"from":"clinic","to":"駅","minutes":7}]}
  `

test "the map is saved, and survives a crash" {
  with_server(() => {
    admin = log_in("admin")
    expect admin.get("/map").int_at("places.size") == 0
    expect admin.put("/map", village_roads).status() == 200
    expect anonymous().get("/map").status() == 401

    islands = `{"roads":[{"from":"a","to":"b","minutes":1},{"from":"c","to":"d","minutes":1}]}`
    expect admin.put("/map", islands).text_at("error") == "not_connected"

    kill()
    start([])
    expect admin.get("/map").text_at("places.5") == "駅"
  })
}
