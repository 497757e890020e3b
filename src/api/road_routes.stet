// The routes for road times.
import json { Json }
import server/http { Request, Response }
import server/verbs { Verbs }
import /src/access { Dispatcher }
import /src/roads { Miles, Place, Road, RoadMinutes }
import /src/state { database }

pub fn add_routes(edit router: http.Router<Text>) {
  router.with(http.Options { max_body: 1 << 20 }, group => group.write("POST /roads", save))
}

data StatedRoad is Json { from: Place, to: Place, miles: Miles, minutes: RoadMinutes }
  where from != to, "must join two different places",
    miles > 0 and minutes > 0, "must be at least a mile and a minute long"

type RoadBatch = List<StatedRoad> where it.size <= 5_000, "must have at most 5,000 roads"
data NewRoads is Json { roads: RoadBatch }

fn save(caller: Dispatcher, request: Request, new: NewRoads) -> Response {
  database.write(request, caller, (state, _) => {
    for road in new.roads {
      state.roads.put((road.from, road.to), Road { miles: road.miles, minutes: road.minutes })
    }

    http.empty(204)
  })
}
