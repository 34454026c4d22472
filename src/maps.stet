// The routes for maps.
import error
import json { Json }
import server/http { Created, Reply, Request, Response, SignedIn, Staff }
import server/verbs { Verbs }
import ./paging { Page, Wanted }
import ./policy { Policy }
import ./state { database, DisasterMap, MapName }

pub fn add_routes(edit router: http.Router<Text>) {
  router.write("POST /maps", create)
  router.read("GET /maps", list)
  router.read("GET /maps/:map_id", show)
}

data NewMap is Json { name: MapName, policy: Policy = Policy {} }
data MapView is Json { id: Text, name: Text, policy: Policy }

fn view(id: Str, map: DisasterMap) -> MapView { MapView { id, name: map.name, policy: map.policy } }

fn create(validator: Staff<Text>, request: Request, new: NewMap) -> Response {
  database.write(request, validator, (state, tx) => {
    id = tx.new_id()
    map = DisasterMap { name: new.name, policy: new.policy }
    state.maps.insert(id, map)
    Created(view(id, map)).respond()
  })
}

fn list(_: SignedIn<Text>, request: Request, wanted: Wanted) -> Page<MapView> {
  database.read(request, state => {
    Page.of(state.maps.all().page(wanted.from, wanted.limit, (id, map) => view(id, map)))
  })
}

fn show(_: SignedIn<Text>, map_id: Str) -> MapView {
  view(map_id, error.found(database.state().maps.get(map_id)))
}
