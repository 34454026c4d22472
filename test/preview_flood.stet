// A flood of previews gets no error but 429 `busy`, and doesn't hold up reads and writes.
import tasks
import web
import ./harness { upload }
import ./tent_camp { Camp, is_previewed, preview_alone, Target, tents }

// Asks for more previews, of every kind, than the server has places for requests or could make in
// time. One more task reads and writes in the meantime.
fn check_flood(api: web.Client, map_id: Str, members: [web.Client], targets: [Target]) {
  made = tasks.map_index(1 + 40 * members.size, i => {
    if i > 0 {
      return is_previewed(members[i % members.size], targets[i % targets.size])
    }

    for _ in 0..8 {
      _ = tasks.sleep(1s)
      asked_at = Clock.monotonic()
      _ = api.get("/maps/{map_id}/buildings")
      _ = upload(api, map_id, tents(500, 0))
      if Clock.monotonic() - asked_at > 8s { panic("previews held up a read and a write") }
    }

    false
  })

  if made.count(it => it) < members.size / 2 { panic("hardly any of the previews were made") }
}

fn main() {
  server = harness.start()
  api = harness.log_in_coordinator()
  Camp { map_id, base, waiting } = Camp(api)
  targets = [
    preview_alone(api, "/maps/{map_id}/batches/{waiting}/preview"),
    preview_alone(api, "/maps/{map_id}/batches/{waiting}/preview?shift=0"),
    preview_alone(api, "/maps/{map_id}/batches/{waiting}/preview?tie={waiting}-0,{base}-1"),
  ]

  check_flood(api, map_id, List.filled_by(16, i => harness.join("member{i}")), targets)
  harness.stop(server)
}
