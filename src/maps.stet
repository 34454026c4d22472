// The routes for maps.
import error
import json { Json }
import server/http { Created, Reply, Request, Response, SignedIn, Staff }
import server/verbs { Verbs }
import ./map_rules { is_free_of_overlaps }
import ./paging { Page, Wanted }
import ./policy { Policy }
import ./state { database, DisasterMap, MapName, State }

pub fn add_routes(edit router: http.Router<Text>) {
  router.write("POST /maps", create)
  router.read("GET /maps", list)
  router.read("GET /maps/:map_id", show)

  // Lowering the allowed share measures the whole map.
  router.with(http.Options { cpu: 20s }, group => {
    group.write("PATCH /maps/:map_id/policy", change_policy)
  })
}

data NewMap is Json { name: MapName, policy: Policy = Policy {} }
data MapView is Json { id: Text, name: Text, policy: Policy }

fn view(id: Str, map: DisasterMap) -> MapView { MapView { id, name: map.name, policy: map.policy } }

fn create(validator: Staff<Text>, request: Request, new: NewMap) -> Response {
  database.write(request, validator, (state, tx) => {
    id = tx.new_id()
    map = DisasterMap { name: new.name, policy: new.policy }
    state.maps.insert(id, map)
    Created(view(id, map)).respond()
  })
}

fn list(_: SignedIn<Text>, request: Request, wanted: Wanted) -> Page<MapView> {
  database.read(request, state => {
    Page.of(state.maps.all().page(wanted.from, wanted.limit, (id, map) => view(id, map)))
  })
}

fn show(_: SignedIn<Text>, map_id: Str) -> MapView {
  view(map_id, error.found(database.state().maps.get(map_id)))
}

// The patch is applied inside the change, so that it can't undo one that came just before it.
fn change_policy(
  validator: Staff<Text>,
  request: Request,
  map_id: Str,
  patch: http.Patch<Policy>,
) -> Response {
  database.write(request, validator, (state, _) => {
    policy = patch.applied_to(error.found(state.maps.get(map_id)).policy)
    map = set_policy(edit state, map_id, policy) catch clash { return clash_response(clash) }

    http.json_of(200, view(map_id, map))
  })
}

// Two mapped buildings that overlap by more than a policy would allow, by their ids.
data Clash { buildings: (Text, Text) }

// Buildings that fit one allowed share fit any higher one, so only a lower one needs a search.
// Returns the map as it's now stored.
fn set_policy(edit state: State, map_id: Str, policy: Policy) -> DisasterMap {
  claim if is_free_of_overlaps(old state) { is_free_of_overlaps(state) }

  // No building, batch or other map changes, and nothing at all does if the policy is refused.
  claim identical(state, State { ..old state, maps: state.maps })
  claim state.maps.differs_only_at((old state).maps, map_id)
  claim if fails { identical(state, old state) }
  claim if succeeds { state.maps.row(map_id) == result and result.policy == policy }

  // It's refused only for two buildings that really are in the way.
  claim if fails Clash { buildings: (a, b) } {
    state.are_clashing(map_id, a, b, policy.allowed_overlap_percent)
  }

  var map = state.maps.get(map_id) else panic("the map exists")
  (earlier, allowed) = (map.policy.allowed_overlap_percent, policy.allowed_overlap_percent)
  if allowed < earlier and state.find_clash(map_id, allowed) is some(buildings) {
    fail Clash { buildings }
  }

  map.policy = policy
  state.maps.put(map_id, map)
  map
}

// This is the usual error body, along with the buildings that are in the way.
data ClashView is Json { error: Text, message: Text, buildings: (Text, Text) }

fn clash_response(clash: Clash) -> Response {
  message = "Two mapped buildings already overlap by more than that `allowed_overlap_percent`."
  body = ClashView { error: "buildings_overlap", message, buildings: clash.buildings }
  http.json(409, json.encode(body))
}
