// The routes for the village's map.
import error
import json { Json }
import server/http { Request, Response, SignedIn, Staff }
import server/verbs { Verbs }
import ./roads { Road, RoadMap, max_places, max_roads }
import ./state { database }

pub fn add_routes(edit router: http.Router<Text>) {
  router.read("GET /map", show)
  router.with(http.Options { max_body: 2 << 20 }, group => group.write("PUT /map", replace_map))
}

data MapView is Json { places: List<Text>, roads: List<Road> }

fn map_view(map: RoadMap) -> MapView { MapView { places: map.places(), roads: map.roads } }

fn show(_: SignedIn<Text>, request: Request) -> MapView {
  database.read(request, state => map_view(state.map()))
}

data NewMap is Json { roads: List<Road> }

fn replace_map(clerk: Staff<Text>, request: Request, new: NewMap) -> Response {
  map = request.compute(() => Frozen.of(read_map(new.roads)))
  database.write(request, clerk, (state, tx) => {
    state.set_map(map, tx.now)
    http.json_of(200, map_view(map))
  })
}

fn read_map(roads: [Road]) -> RoadMap {
  RoadMap.of(roads) catch e {
    fail match e {
      :too_large => error.bad_request(
        "a map has at most {max_places} places and {max_roads} roads",
        code: "map_too_large",
      )
      :not_connected =>
        error.bad_request("the roads have to connect every place", code: "not_connected")
    }
  }
}
