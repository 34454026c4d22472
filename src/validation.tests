// Plays whole mapping campaigns through the API, and judges the map by plain floating-point
// geometry and a record of what was uploaded.
import random
import server/scenarios { TestClient, anonymous, as_user }
import ./client { upload_of }
import ./damage { Damage }
import ./main
import ./preview { GroupView }
import ./settle { Keep }
import ./shapes { plain_area, plain_shared_area, Ring }

data SeenReport { outline: Text, damage: Damage? }
data SeenBuilding { id: Text, corners: Ring, damage: Damage?, reports: List<SeenReport> }
data SeenMap is Json { items: List<SeenBuilding> }
data Drawn is Json { corners: Ring, damage: Damage? }

// `committed` has each outline that should be on the map, where its batch's shift put it.
type Campaign {
  cora: TestClient,
  path: Text,
  rng: random.Rng,
  previews: List<(Text, Preview)> = [],
  uploaded: Map<Text, Drawn> = Map(),
  committed: Map<Text, Drawn> = Map(),
}

// Tilted houses on a tight grid, across the index's cell borders. Each volunteer's imagery is off
// by its own amount, and some houses are traced in halves, or in the wrong place.
fn trace_village(edit rng: random.Rng) -> List<Drawn> {
  (east, north) = (4 * rng.float() - 2, 4 * rng.float() - 2)
  var drawn = List<Drawn>()
  for house in 0..9 {
    if house > 0 and rng.below(3) == 0 { continue }
    stray = if rng.below(8) == 0 { 6.0 } else { 0.4 }
    x = 11 * F64(house % 3) - 14 + east + stray * rng.float()
    y = 9 * F64(house / 3) + 20 + north + stray * rng.float()
    (width, tilt) = (6 + F64(house % 5), F64(house) / 20)
    parts: List<(F64, F64)> = if rng.below(6) == 0 { [(0, 0.5), (0.5, 1)] } else { [(0, 1)] }
    for (from, to) in parts {
      flat = [(from * width, 0.0), (to * width, 0.0), (to * width, 7.0), (from * width, 7.0)]
      corners = flat.map(((u, v)) => (x + u - tilt * v, y + v + tilt * u))
      drawn.push(Drawn { corners, damage: Damage.all.get(rng.below(7)) })
    }
  }

  drawn
}

fn Campaign.upload(edit self) {
  drawn = trace_village(edit @rng)
  id = @cora.post("{@path}/batches", upload_of(drawn.map(it => json.encode(it)))).text_at("id")
  for i, outline in drawn { @uploaded["{id}-{i}"] = outline }
  @preview(id)
}

fn Campaign.preview(edit self, id: Str) {
  @previews.push((id, json.decode<Preview>(@cora.get("{@path}/batches/{id}/preview").body)))
}

fn GroupView.links(self, a: Str, b: Str) -> Bool {
  @overlaps.any(
    it => (it.between.0 == a and it.between.1 == b) or (it.between.0 == b and it.between.1 == a)
  )
}

// Goes through the shapes in a random order, and keeps each that there's room for.
fn settle_at_random(edit rng: random.Rng, group: GroupView) -> Settlement {
  var shapes = group.outlines + group.buildings
  var settlement = Settlement { group: Size(group.group) }
  rng.shuffle(edit shapes)
  for shape in shapes {
    if settlement.keep.find_where(it => group.links(it.id, shape.id)) is some(at) {
      if shape.class is not none and rng.below(4) == 0 {
        settlement.discard.push(shape.id)
      } else {
        settlement.keep[at].includes.push(shape.id)
        settlement.keep[at].damage = settlement.keep[at].damage else shape.damage
      }
    } else {
      settlement.keep.push(Keep { id: shape.id, damage: shape.damage })
    }
  }

  settlement
}

// Commits one of the previews, however old it is.
fn Campaign.commit(edit self) {
  (id, seen) = @previews.remove(@rng.below(@previews.size))
  url = "{@path}/batches/{id}"
  is_current = json.decode<Preview>(@cora.get("{url}/preview").body) == seen
  settlements =
    seen.groups.filter(it => not it.doubts.is_empty()).map(it => settle_at_random(edit @rng, it))
  reply = @cora.post("{url}/commit", json.encode(Commit {
    token: seen.token,
    shift: Size(seen.shift.option),
    settlements,
  }))

  expect reply.status() == if is_current { 200 } else { 409 }
  if not is_current { return @preview(id) }

  for outline_id, drawn in @uploaded {
    if not outline_id.starts_with(id) or settlements.any(it => it.discard.has(outline_id)) {
      continue
    }

    corners = drawn.corners.map(((x, y)) => (x + F64(seen.shift.dx), y + F64(seen.shift.dy)))
    @committed[outline_id] = Drawn { ..drawn, corners }
  }
}

fn Campaign.check_map(self, allowed_percent: Int) {
  standing = json.decode<SeenMap>(@cora.get("{@path}/buildings?limit=1000").body).items
  for i, building in standing {
    for other in standing[..i] {
      smaller = min(plain_area(building.corners), plain_area(other.corners))
      expect plain_shared_area(building.corners, other.corners)
        <= smaller * F64(allowed_percent) / 100 + 1e-9
    }

    source = @committed.get(building.id) else panic("a building is a committed outline")
    for j, (x, y) in source.corners {
      expect (building.corners[j].0 - x).abs() < 0.00051
        and (building.corners[j].1 - y).abs() < 0.00051
    }
  }

  expected = @committed.map((id, drawn) => SeenReport { outline: id, damage: drawn.damage })
  expect Set.of(standing.flat_map(building => building.reports)) == Set.of(expected)
}

test "however commits interleave, nothing overlaps too much and no label is lost" (seed: u64)
    with scenarios {
  set_time_limit(120s)
  settings = ["COORDINATOR_NAME=cora", "COORDINATOR_PASSWORD=cora password"]
  scenarios.run(main.main, settings: settings, () => {
    cora = as_user("cora")
      .with_login(anonymous().post("/login", "name=cora&password=cora+password", :form))
    allowed = [0, 10, 50][Int(seed % 3)]
    made = cora.post(
      "/maps",
      "\{\"name\":\"Riverside\",\"policy\":\{\"allowed_overlap_percent\":{allowed}}}",
    )
    var campaign = Campaign { cora, path: "/maps/{made.text_at("id")}", rng: random.new(seed) }
    for _ in 0..14 {
      if campaign.previews.size <= campaign.rng.below(3) { campaign.upload() }
      campaign.commit()
      campaign.check_map(allowed)
    }

    expect not campaign.committed.is_empty()
  })
}
