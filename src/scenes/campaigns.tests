// Plays whole mapping campaigns through the API. Each preview is judged by plain floating-point
// geometry, and after each commit the map is compared with a model of it.
import json { Json }
import random
import server/scenarios { Reply, TestClient }
import /src/damage { Damage }
import /src/preview { GroupView, Preview, ShapeView }
import /src/settle { Keep, Settlement }
import /src/shapes { plain_area, plain_shared_area, Ring }
import /src/state { Tie }
import ./helpers { add_map, refusal, sign_in_by, Village, with_server }

data SeenReport { outline: Text, volunteer: Text, damage: Damage? }

data SeenBuilding is Json {
  id: Text,
  corners: Ring,
  damage: Damage?,
  reports: List<SeenReport>,
  replaced_by: List<Text> = [],
}

data SeenMap is Json { items: List<SeenBuilding> }
data Drawn is Json { corners: Ring, damage: Damage? }

// A batch that's waiting, and its latest preview, which may have gone stale.
data Waiting { id: Text, volunteer: Text, drawn: List<Drawn>, seen: Preview }

// `standing` is the model of the map, and `replaced` has the buildings that have left it.
type Campaign {
  village: Village,
  volunteers: List<(Text, TestClient)>,
  allowed_percent: Int,
  middle: (F64, F64),
  rng: random.Rng,
  waiting: List<Waiting> = [],
  standing: Map<Text, SeenBuilding> = Map(),
  replaced: List<SeenBuilding> = [],
  lowered_shares: Int = 0,
  refused_shares: Int = 0,
}

// Tilted houses on a tight grid, around a corner where four of the index's cells meet. Beside them
// is a hall that spans several cells each way, with a shed at its far end. Each volunteer's imagery
// is off by its own amount, and some buildings are traced in halves, or in the wrong place.
fn trace_village(edit rng: random.Rng, middle: (F64, F64)) -> List<Drawn> {
  (east, north) = (middle.0 + 4 * rng.float() - 2, middle.1 + 4 * rng.float() - 2)
  var plots = List.filled_by(9, i => {
    (11 * F64(i % 3) - 14, 9 * F64(i / 3) - 13, 6 + F64(i % 5), 7.0, F64(i) / 20)
  })

  plots.extend([(30, -70, 170, 140, 0.05), (185, 60, 5, 4, 0)])
  var drawn = List<Drawn>()
  for i, (left, bottom, width, depth, tilt) in plots {
    if i > 0 and rng.below(3) == 0 { continue }
    stray = if rng.below(8) == 0 { 6.0 } else { 0.4 }
    (x, y) = (left + east + stray * rng.float(), bottom + north + stray * rng.float())
    parts: List<(F64, F64)> = if rng.below(6) == 0 { [(0, 0.5), (0.5, 1)] } else { [(0, 1)] }
    for (from, to) in parts {
      flat = [(from * width, 0.0), (to * width, 0.0), (to * width, depth), (from * width, depth)]
      corners = flat.map(((u, v)) => (x + u - tilt * v, y + v + tilt * u))
      drawn.push(Drawn { corners, damage: Damage.all.get(rng.below(7)) })
    }
  }

  drawn
}

// Each outline as the building that it would make, where the previewed shift puts it.
fn Waiting.placed(self) -> List<SeenBuilding> {
  List.filled_by(@drawn.size, i => {
    Drawn { corners, damage } = @drawn[i]
    SeenBuilding {
      id: "{@id}-{i}",
      corners: corners.map(((x, y)) => (x + F64(@seen.shift.dx), y + F64(@seen.shift.dy))),
      damage,
      reports: [SeenReport { outline: "{@id}-{i}", volunteer: @volunteer, damage }],
    }
  })
}

// The service rounds each corner to the millimeter.
fn is_same_ring(a: Ring, b: Ring) -> Bool {
  a.size == b.size and every i, (x, y) in a {
    (b[i].0 - x).abs() < 0.00051 and (b[i].1 - y).abs() < 0.00051
  }
}

fn ShapeView.ring(self) -> Ring { @corners.map(((x, y)) => (F64(x), F64(y))) }

fn GroupView.links(self, a: Str, b: Str) -> Bool {
  @overlaps.any(
    it => (it.between.0 == a and it.between.1 == b) or (it.between.0 == b and it.between.1 == a)
  )
}

// The square meters that two rings share beyond what's allowed.
fn Campaign.excess(self, a: Ring, b: Ring) -> F64 {
  plain_shared_area(a, b) - min(plain_area(a), plain_area(b)) * F64(@allowed_percent) / 100
}

fn Campaign.fetch_map(self) -> List<SeenBuilding> {
  json.decode<SeenMap>(@village.get("buildings?limit=1000").body).items
}

fn Campaign.fetch_preview(self, id: Str) -> Preview {
  json.decode<Preview>(@village.preview(id).body)
}

// Has one of the volunteers upload the outlines. Returns the batch's id and the volunteer's.
fn Campaign.send_upload(edit self, drawn: [Drawn]) -> (Text, Text) {
  (volunteer, client) = @volunteers[@rng.below(@volunteers.size)]
  (Village { ..@village, volunteer: client }.upload(drawn.map(it => json.encode(it))), volunteer)
}

fn Campaign.upload(edit self) {
  drawn = trace_village(edit @rng, @middle)
  (id, volunteer) = @send_upload(drawn)
  @waiting.push(Waiting { id, volunteer, drawn, seen: @fetch_preview(id) })
}

fn Campaign.fetch_tied(self, id: Str, tie: Tie) -> Preview? {
  reply = @village.preview_tie(id, tie)
  if reply.status() == 422 { none } else { json.decode<Preview>(reply.body) }
}

// Traces most of the map from imagery that's far off, along with a few houses that may not fit it.
// Each outline in turn is tied to the building nearest to its true place, until a tie stands.
fn Campaign.upload_far_off(edit self) {
  (east, north) = (130 * @rng.float() - 65, 130 * @rng.float() - 65)
  buildings = @standing.values()
  var drawn = trace_village(edit @rng, (@middle.0 + east, @middle.1 + north))
  drawn.truncate(1 + @rng.below(4))
  for building in buildings {
    if @rng.below(3) == 0 { continue }
    (dx, dy) = (east + @rng.float(), north + @rng.float())
    corners = building.corners.map(((x, y)) => (x + dx, y + dy))
    drawn.push(Drawn { corners, damage: Damage.all.get(@rng.below(7)) })
  }

  (id, volunteer) = @send_upload(drawn)
  for i, outline in drawn {
    (x, y) = (outline.corners[0].0 - east, outline.corners[0].1 - north)
    nearest = buildings.min_by(it => (it.corners[0].0 - x).hypot(it.corners[0].1 - y)) else return
    seen = @fetch_tied(id, Tie { outline: "{id}-{i}", building: nearest.id }) else continue
    return @waiting.push(Waiting { id, volunteer, drawn, seen })
  }
}

fn Waiting.tie(self) -> Tie? {
  @seen.shift.tie.map(it => Tie { outline: it.outline, building: it.building })
}

// A current preview has each outline once, linked to just what it overlaps too much.
fn Campaign.check_preview(self, batch: Waiting) {
  outlines = batch.seen.groups.flat_map(group => group.outlines)
  expect outlines.size == batch.drawn.size
  for placed in batch.placed() {
    expect outlines.any(it => {
      it.id == placed.id and it.damage == placed.damage and is_same_ring(it.ring(), placed.corners)
    })
  }

  if batch.seen.shift.tie is some(tie) {
    covered = @fetch_map().count(building => {
      outlines.any(it => @excess(it.ring(), building.corners) > 1e-9)
    })

    expect tie.covered == covered and tie.agreeing >= 3 and 2 * tie.agreeing > covered
  }

  others = outlines.map(it => (it.id, it.ring())) + @fetch_map().map(it => (it.id, it.corners))
  for group in batch.seen.groups {
    expect group.doubts.is_empty() == is_clear(group)
    for outline in group.outlines {
      for (id, ring) in others.filter(it => it.0 != outline.id) {
        excess = @excess(outline.ring(), ring)
        expect if group.links(outline.id, id) { excess > -1e-9 } else { excess <= 1e-9 }
      }
    }
  }
}

// One outline by itself, or with one building that it matches and doesn't contradict.
fn is_clear(group: GroupView) -> Bool {
  [outline] = group.outlines else return false
  [building] = group.buildings else return group.buildings.is_empty()
  shared = plain_shared_area(outline.ring(), building.ring())
  shared >= 0.6 * (plain_area(outline.ring()) + plain_area(building.ring()) - shared)
    and (outline.damage is none or building.damage is none or outline.damage == building.damage)
}

// Goes through the shapes in a random order, and keeps each that there's room for. Each of the rest
// is discarded, or goes to one or all of the kept shapes that it overlaps.
fn settle_at_random(edit rng: random.Rng, group: GroupView) -> Settlement {
  var shapes = group.outlines + group.buildings
  var settlement = Settlement { group: Size(group.group) }, left = List<ShapeView>()
  rng.shuffle(edit shapes)
  for shape in shapes {
    has_room = not settlement.keep.any(it => group.links(it.id, shape.id))
    if has_room { settlement.keep.push(Keep { id: shape.id }) } else { left.push(shape) }
  }

  for shape in left {
    if shape.class is not none and rng.below(4) == 0 {
      settlement.discard.push(shape.id)
      continue
    }

    for edit keep in settlement.keep {
      if not group.links(keep.id, shape.id) { continue }
      keep.includes.push(shape.id)
      if rng.below(4) == 0 { break }
    }
  }

  for edit keep in settlement.keep {
    labels = group.labels_of(keep)
    if labels.size > 1 or rng.below(3) == 0 { keep.damage = rng.choice(labels) }
  }

  settlement
}

// The different labels of a kept shape and of those that it includes.
fn GroupView.labels_of(self, keep: Keep) -> List<Damage> {
  merged = (@outlines + @buildings).filter(it => it.id == keep.id or keep.includes.has(it.id))
  Damage.all.filter(label => merged.any(it => it.damage == label))
}

fn Campaign.send_commit(self, batch: Waiting, settlements: List<Settlement>) -> Reply {
  @village.send_commit(
    batch.id,
    batch.seen.token,
    settlements,
    batch.seen.shift.option,
    batch.tie(),
  )
}

// The service doesn't make up for a settlement, or a choice of shift or label, that's left out.
fn Campaign.check_refusals(edit self, batch: Waiting, settlements: List<Settlement>) {
  if batch.seen.shift.is_doubtful {
    expect refusal(@village.send_commit(batch.id, batch.seen.token, settlements))
      == if batch.tie() is none { "422 doubtful_shift" } else { "409 stale_preview" }
  }

  if settlements.is_empty() { return }
  var rest = copy settlements
  var spoiled = rest.remove(@rng.below(rest.size))
  expect refusal(@send_commit(batch, rest)) == "422 unsettled"

  group = batch.seen.groups[spoiled.group]
  conflicted = spoiled.keep.find_where(keep => group.labels_of(keep).size > 1) else return
  spoiled.keep[conflicted].damage = none
  expect refusal(@send_commit(batch, rest + [spoiled])) == "422 conflicting_damage"
}

// Commits one of the previews, however old it is.
fn Campaign.commit(edit self) {
  batch = @waiting.remove(@rng.below(@waiting.size))
  doubtful = batch.seen.groups.filter(it => not it.doubts.is_empty())
  settlements = doubtful.map(it => settle_at_random(edit @rng, it))
  current = if batch.tie() is some(tie) {
    @fetch_tied(batch.id, tie)
  } else {
    some(@fetch_preview(batch.id))
  }

  if current != batch.seen {
    expect @send_commit(batch, settlements).status() == 409
    if current is some(seen) { @waiting.push(Waiting { ..batch, seen }) }
    return
  }

  @check_preview(batch)
  @check_refusals(batch, settlements)
  expect @send_commit(batch, settlements).status() == 200
  for group in batch.seen.groups {
    if settlements.first_where(it => it.group == group.group) is some(settlement) {
      @merge(batch, group, settlement.keep)
    } else if group.buildings is [building] {
      @merge(batch, group, [Keep { id: building.id, includes: [group.outlines[0].id] }])
    } else {
      @merge(batch, group, [Keep { id: group.outlines[0].id }])
    }
  }
}

// Does to the model what README.md says that a settlement does to the map.
fn Campaign.merge(edit self, batch: Waiting, group: GroupView, keeps: [Keep]) {
  var shapes = Map.of(batch.placed(), it => (it.id, it))
  for ShapeView { id, .. } in group.buildings {
    shapes[id] = @standing.swap_remove(id) else panic("a previewed building is on the map")
    replaced_by = keeps.filter(it => it.includes.has(id)).map(it => it.id)
    if not replaced_by.is_empty() { @replaced.push(SeenBuilding { ..shapes[id], replaced_by }) }
  }

  for keep in keeps {
    var building = shapes[keep.id]
    for id in keep.includes {
      building.damage = building.damage else shapes[id].damage
      building.reports.append(shapes[id].reports.filter(it => not building.reports.has(it)))
    }

    building.damage = keep.damage else building.damage
    @standing[keep.id] = building
  }
}

fn expect_same(found: SeenBuilding, modeled: SeenBuilding) {
  expect is_same_ring(found.corners, modeled.corners)
  expect found == SeenBuilding { ..modeled, corners: found.corners }
}

fn Campaign.check_map(self) {
  found = @fetch_map()
  expect found.map(it => it.id).sorted() == @standing.keys().sorted()
  for i, building in found {
    expect_same(building, @standing[building.id])
    for other in found[..i] { expect @excess(building.corners, other.corners) <= 1e-9 }
  }
}

// Asks for another allowed share, which is refused just if two buildings on the map exceed it.
fn Campaign.change_share(edit self) {
  earlier = @allowed_percent
  @allowed_percent = [0, 2, 5, 10, 20, 50][@rng.below(6)]
  reply = @village.patch("\{\"allowed_overlap_percent\":{@allowed_percent}}")
  if reply.status() != 200 {
    expect reply.status() == 409
    rings = Map.of(@fetch_map(), it => (it.id, it.corners))
    (first, second) = (reply.text_at("buildings.0"), reply.text_at("buildings.1"))
    expect first != second and @excess(rings[first], rings[second]) > -1e-9
    @allowed_percent = earlier
    @refused_shares += 1
  } else if @allowed_percent < earlier {
    @lowered_shares += 1
  }

  expect @village.volunteer.get(@village.path).int_at("policy.allowed_overlap_percent")
    == @allowed_percent
  @check_map()
}

fn play_campaign(seed: u64, has_ties: Bool, changes_share: Bool = false, check_end: fn(Campaign)) {
  with_server(() => {
    (cora, ann) = (sign_in_by("/login", "cora"), sign_in_by("/join", "ann"))
    allowed_percent = [0, 10, 50][Int(seed % 3)]
    path = add_map(cora.1, "\{\"allowed_overlap_percent\":{allowed_percent}}")
    village = Village { path, volunteer: ann.1, validator: cora.1 }

    var rng = random.new(seed)
    middle = (64 * F64(rng.below(3) - 1), 64 * F64(rng.below(3) - 1))
    var campaign = Campaign { village, volunteers: [cora, ann], allowed_percent, middle, rng }
    for _ in 0..14 {
      if has_ties and campaign.waiting.size < 2 { campaign.upload_far_off() }
      if campaign.waiting.size <= campaign.rng.below(3) { campaign.upload() }
      if changes_share { campaign.change_share() }
      campaign.commit()
      campaign.check_map()
    }

    for gone in campaign.replaced {
      expect_same(json.decode<SeenBuilding>(village.get("buildings/{gone.id}").body), gone)
    }

    check_end(campaign)
  })
}

test "however commits interleave, nothing overlaps too much and each label stays with its building" (
  seed: u64,
) with scenarios {
  set_time_limit(120s)
  play_campaign(seed, has_ties: false, campaign => { expect not campaign.standing.is_empty() })
}

// A change to the generators could otherwise leave the campaigns passing, with nothing hard in
// them.
test "a campaign has a split, an overruled label and a building that spans cells" with scenarios {
  set_time_limit(120s)
  play_campaign(3, has_ties: false, campaign => {
    expect campaign.replaced.any(it => it.replaced_by.size > 1)

    standing = campaign.standing.values()
    expect standing.any(it => it.reports[0].damage is some(first) and it.damage != first)
    expect standing.any(it => plain_area(it.corners) > 2 * 64 * 64)
  })
}

test "however far ties move their batches, nothing overlaps too much" (seed: u64) with scenarios {
  set_time_limit(120s)
  play_campaign(seed, has_ties: true, campaign => { expect not campaign.standing.is_empty() })
}

test "a campaign with ties commits some" with scenarios {
  set_time_limit(120s)
  play_campaign(1, has_ties: true, campaign => {
    committed = campaign.village.get("batches?status=committed")
    expect committed.body.count(`"tie"`) >= 2
  })
}

test "however the allowed share changes between commits, nothing overlaps too much" (seed: u64)
    with scenarios {
  set_time_limit(120s)
  play_campaign(seed, has_ties: seed % 2 == 0, changes_share: true, campaign => {
    expect not campaign.standing.is_empty()
  })
}

test "a campaign lowers its allowed share, and is refused a lower one" with scenarios {
  set_time_limit(120s)
  play_campaign(1, has_ties: false, changes_share: true, campaign => {
    expect campaign.lowered_shares >= 2 and campaign.refused_shares >= 2
  })
}
