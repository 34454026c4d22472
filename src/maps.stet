// The routes for maps.
import json { Json }
import server/http { Created, Reply, Request, Response, Staff }
import server/verbs { Verbs }
import ./policy { Policy }
import ./state { database, DisasterMap, MapName }

pub fn add_routes(edit router: http.Router<Text>) { router.write("POST /maps", create) }

data NewMap is Json { name: MapName, policy: Policy = Policy {} }
data MapView is Json { id: Text, name: Text, policy: Policy }

fn view(id: Str, map: DisasterMap) -> MapView { MapView { id, name: map.name, policy: map.policy } }

fn create(validator: Staff<Text>, request: Request, new: NewMap) -> Response {
  database.write(request, validator, (state, tx) => {
    id = tx.new_id()
    map = DisasterMap { name: new.name, policy: new.policy }
    state.maps.insert(id, map)
    Created(view(id, map)).respond()
  })
}
