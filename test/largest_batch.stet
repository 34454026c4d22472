// The largest batch is mapped, and then traced again from shifted imagery, with labels that all
// conflict. The merged map outlasts a kill.
import json { Json }
import ./harness { huts, merge }

data Report { damage: Text }
data Building { damage: Text, reports: List<Report> }
data Buildings is Json { items: List<Building>, next: Text? }

fn main() {
  var server = harness.start()
  api = harness.log_in_coordinator()
  map_id = harness.add_map(api)

  (_, first) = merge(api, map_id, huts(0, "minor"))
  if first.option != 0 { panic("an empty map gave a shift") }
  (_, second) = merge(api, map_id, huts(1.25, "destroyed"))
  if (second.dx, second.dy) != (-1.25, 0.0) { panic("the shift is wrong") }

  server = harness.kill_and_restart(server)
  var mapped = List<Building>(), from = ""
  loop {
    page = api.get_json<Buildings>("/maps/{map_id}/buildings?limit=1000&from={from}")
    mapped.extend(page.items)
    from = page.next else break
  }

  reports: List<Report> = [Report { damage: "minor" }, Report { damage: "destroyed" }]
  if mapped != List.filled(1_000, Building { damage: "destroyed", reports }) {
    panic("the map is wrong")
  }

  harness.stop(server)
}
