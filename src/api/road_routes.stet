// The routes for road times.
import error
import json { Json }
import server/http { Request, Response }
import server/verbs { Verbs }
import /src/access { Dispatcher, Driver }
import /src/roads { Miles, Place, Road, RoadMinutes }
import /src/state { database }
import ./paging { PageQuery }

pub fn add_routes(edit router: http.Router<Text>) {
  router.with(http.Options { max_body: 1 << 20 }, group => group.write("POST /roads", save))
  router.read("GET /roads", list)
  router.write("DELETE /roads/:from/:to", remove)
}

data StatedRoad is Json { from: Place, to: Place, miles: Miles, minutes: RoadMinutes }
  where from != to, "must join two different places",
    miles > 0 and minutes > 0, "must be at least a mile and a minute long"

type RoadBatch = List<StatedRoad> where it.size <= 5_000, "must have at most 5,000 roads"
data NewRoads is Json { roads: RoadBatch }

fn save(caller: Dispatcher, request: Request, new: NewRoads) -> Response {
  database.write(request, caller, (state, _) => {
    for road in new.roads {
      state.roads.put((road.from, road.to), Road { miles: road.miles, minutes: road.minutes })
    }

    http.empty(204)
  })
}

data RoadPage { roads: List<StatedRoad>, next: Text? }
RoadPage is Json { writes_null = true }

fn list(_: Driver, request: Request, query: PageQuery) -> RoadPage {
  database.read(request, state => {
    page = state.roads.all().page(query.from, query.limit, ((from, to), road) => {
      StatedRoad { from, to, miles: road.miles, minutes: road.minutes }
    })

    RoadPage { roads: page.items, next: page.next }
  })
}

fn remove(caller: Dispatcher, request: Request, from: Place, to: Place) -> Response {
  database.write(request, caller, (state, _) => {
    if not state.roads.has((from, to)) { fail error.not_found() }
    state.roads.remove((from, to))
    http.empty(204)
  })
}
