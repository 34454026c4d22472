// The routes that show what's on a map.
import error
import json { Json }
import server/http { Request, SignedIn }
import server/verbs { Verbs }
import ./damage { Damage }
import ./paging { Page, Wanted }
import ./plane { Meters }
import ./state { Building, database, Report }

pub fn add_routes(edit router: http.Router<Text>) {
  router.read("GET /maps/:map_id/buildings", list)
  router.read("GET /maps/:map_id/buildings/:building_id", show)
}

data BuildingView is Json {
  id: Text,
  corners: List<(Meters, Meters)>,
  damage: Damage?,
  reports: List<Report>,
  replaced_by: List<Text>,
}

fn view(id: Str, building: Building) -> BuildingView {
  Building { outline, damage, reports, replaced_by } = building
  BuildingView { id, corners: outline.in_meters(), damage, reports, replaced_by }
}

fn list(_: SignedIn<Text>, request: Request, map_id: Str, wanted: Wanted) -> Page<BuildingView> {
  database.read(request, state => {
    _ = error.found(state.maps.get(map_id))
    rows = state.buildings.all_with_key(it => it.on_map, map_id)
    Page.of(rows.page(wanted.from, wanted.limit, ((_, id), building) => view(id, building)))
  })
}

// This shows a building that has been replaced too, so that an old id can be followed.
fn show(_: SignedIn<Text>, map_id: Str, building_id: Str) -> BuildingView {
  view(building_id, error.found(database.state().buildings.get((map_id, building_id))))
}
