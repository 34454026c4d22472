// These tests break each rule in `State.rules` on purpose. The routes never do, so nothing else
// would notice if a rule were weakened or removed. The last ones are for the index of buildings.
import random
import ./shapes { block }

// Returns the name of the rule that stops Ann, in this role, from making the edit.
fn broken_rule(before: State, role: Role, make_edit: fn(edit State)) -> Text? {
  var after = copy before, tx = saved_state.fake_tx("ann", Moment.epoch(), role.rank)
  make_edit(edit after)
  saved_state.run_rules(before, after, edit tx)
  tx.broken_rule.map(broken => "{broken.text()}")
}

fn add_map(edit state: State, policy: Policy = Policy {}) {
  state.maps.put("map", DisasterMap { name: "Riverside", policy })
}

test "only a validator makes a map" {
  expect broken_rule(State {}, :validator, state => add_map(edit state)) is none
  expect broken_rule(State {}, :volunteer, state => add_map(edit state))
    == "only a validator makes a map or changes its policy"
}

test "only a validator changes a map, and only its policy" {
  var before = State {}
  add_map(edit before)
  stricter = Policy { allowed_overlap_percent: 0 }
  expect broken_rule(before, :validator, state => add_map(edit state, stricter)) is none
  expect broken_rule(before, :volunteer, state => add_map(edit state, stricter))
    == "only a validator makes a map or changes its policy"

  rule = "a map stays, and only its policy changes"
  renamed = DisasterMap { name: "Camp", policy: Policy {} }
  expect broken_rule(before, :coordinator, state => state.maps.put("map", renamed)) == rule
  expect broken_rule(before, :coordinator, state => state.maps.remove("map")) == rule
}

// Adds a batch of one outline, whose id is "{id}-0".
fn add_batch(
  edit state: State,
  id: Str,
  outline: Outline,
  damage: Damage? = none,
  by: Str = "ann",
) {
  state.batches.put(("map", id), Batch {
    volunteer: by,
    uploaded_at: Moment.epoch(),
    outline_count: 1,
  })

  state.traces.put(("map", trace_id(id, 0)), Trace { batch: id, outline, damage })
}

test "a batch is uploaded in the caller's own name, and its labels never change" {
  var before = State {}
  add_map(edit before)
  house = block(0, 0, 10, 10)
  expect broken_rule(before, :volunteer, state => add_batch(edit state, "a", house)) is none
  expect broken_rule(before, :volunteer, state => add_batch(edit state, "a", house, by: "bo"))
    == "a batch is uploaded in the caller's own name"

  add_batch(edit before, "a", house, :minor)
  expect broken_rule(before, :validator, state => add_batch(edit state, "a", house, :major))
    == "an uploaded outline and its label never change"
}

// Commits a batch from `add_batch` as a new building, with no review.
fn force_commit(edit state: State, id: Str, shift: Point = plane.origin) {
  building_id = trace_id(id, 0)
  Trace { outline, damage, .. } = state.traces.get(("map", building_id)) else panic("it was added")
  reports: List<Report> = [Report { outline: building_id, volunteer: "ann", damage }]
  state.buildings.put(("map", building_id), Building {
    outline: outline.moved(shift),
    damage,
    reports,
  })

  mark_committed(edit state, id, shift)
}

fn mark_committed(
  edit state: State,
  id: Str,
  shift: Point = plane.origin,
  discarded: List<Text> = [],
) {
  signature = Signature { validator: "ann", at: Moment.epoch() }
  expect state.batches.update(("map", id), it => {
    it.status = :committed(signature, shift, discarded)
  })
}

fn edit_building(edit state: State, id: Str, make_edit: fn(edit Building)) {
  expect state.buildings.update(("map", id), make_edit)
}

// The building "a-0" is on the map, across a corner of the index's grid, and batch "b" is waiting.
fn with_house_and(waiting: Outline) -> State {
  var state = State {}
  add_map(edit state)
  add_batch(edit state, "a", block(-5, -5, 10, 10), :major)
  force_commit(edit state, "a")
  add_batch(edit state, "b", waiting, :minor)
  state
}

test "no two buildings overlap too much" {
  rule = "no two buildings overlap too much"
  expect broken_rule(
    with_house_and(block(4, -5, 10, 10)),
    :validator,
    it => force_commit(edit it, "b"),
  ) is none
  expect broken_rule(
    with_house_and(block(3.999, -5, 10, 10)),
    :validator,
    it => force_commit(edit it, "b"),
  ) == rule

  var before = with_house_and(block(50, 0, 5, 5))
  add_batch(edit before, "c", block(51, 0, 5, 5))
  expect broken_rule(before, :validator, it => for id in ["b", "c"] { force_commit(edit it, id) })
    == rule
}

test "the allowed share can't go below what two buildings overlap" {
  var before = with_house_and(block(4.5, -5, 10, 10))
  force_commit(edit before, "b")
  expect broken_rule(before, :validator, it => add_map(edit it, Policy {
    allowed_overlap_percent: 5,
  })) is none

  expect broken_rule(before, :validator, it => add_map(edit it, Policy {
    allowed_overlap_percent: 4,
  })) == "no two buildings overlap too much"
}

test "a change of policy leaves the buildings as they are" {
  broken = broken_rule(with_house_and(block(-5, -5, 10, 10)), :validator, state => {
    add_map(edit state, Policy { max_shift: 15 })
    merge_duplicate(edit state, :minor)
  })

  expect broken == "a change of policy leaves the buildings as they are"
}

test "only a validator decides a batch or changes a building" {
  before = with_house_and(block(50, 0, 5, 5))
  once = "a batch is decided once, by a validator"
  expect broken_rule(before, :volunteer, it => force_commit(edit it, "b")) == once
  expect broken_rule(before, :validator, it => mark_committed(edit it, "a", discarded: ["a-0"]))
    == once
  expect broken_rule(
    before,
    :volunteer,
    it => edit_building(edit it, "a-0", house => house.damage = :minor),
  ) == "only a validator changes the buildings"
  expect broken_rule(before, :validator, it => it.buildings.remove(("map", "a-0")))
    == "a building is replaced, and never removed"
}

type Tampering = shortened | taken_over | removed | never_pending

test "a batch starts as pending, and only its decision changes" {
  tampering = each(Tampering.all)
  var before = with_house_and(block(50, 0, 5, 5))
  add_batch(edit before, "c", block(60, 0, 5, 5), by: "bo")
  broken = broken_rule(before, :validator, state => match tampering {
    :shortened => _ = state.batches.update(("map", "b"), it => { it.outline_count = 0 })
    :taken_over => {
      _ = state.batches.update(("map", "c"), it => { it.volunteer = "ann" })
    }
    :removed => state.batches.remove(("map", "b"))
    :never_pending => {
      add_batch(edit state, "d", block(70, 0, 5, 5))
      mark_committed(edit state, "d", discarded: ["d-0"])
    }
  })

  expect broken == "a batch starts as pending, and only its decision changes"
}

test "only a committed batch has a tie, which never changes" {
  (id, commits, rule) = each<(Str, Bool, Text?)>(
    ("b", true, none),
    ("b", false, "only a committed batch has a tie"),
    ("a", false, "a batch is decided once, by a validator"),
  )

  broken = broken_rule(with_house_and(block(50, 0, 5, 5)), :validator, state => {
    if commits { force_commit(edit state, id) }
    tie = Tie { outline: "{id}-0", building: "a-0" }
    expect state.batches.update(("map", id), it => { it.tie = tie })
  })

  expect broken == rule
}

test "a building is where its batch's shift put it" {
  (before, east) = (with_house_and(block(50, 0, 5, 5)), Point { x: 1_000, y: 0 })
  expect broken_rule(before, :validator, it => force_commit(edit it, "b", east)) is none

  id = each("a-0", "b-0")
  broken = broken_rule(before, :validator, state => {
    force_commit(edit state, "b", east)
    edit_building(edit state, id, it => it.outline = it.outline.moved(east))
  })

  expect broken == "a building is where its batch's shift put it"
}

type Loss = erased | invented | hidden | not_handed_down | own_heir

test "a building keeps its volunteers' labels" {
  loss = each(Loss.all)
  broken = broken_rule(with_house_and(block(50, 0, 5, 5)), :validator, state => {
    force_commit(edit state, "b")
    edit_building(edit state, "a-0", house => match loss {
      :erased => house = Building { ..house, damage: none, reports: [] }
      :invented => house.damage = :intact
      :hidden => house.damage = none
      :not_handed_down => house.replaced_by = ["b-0"]
      :own_heir => house.replaced_by = ["a-0"]
    })
  })

  expect broken == "a building keeps its volunteers' labels"
}

const label_sources = "a building's labels come from the shapes that it merges"
const second_opinion = Report { outline: "b-0", volunteer: "ann", damage: :minor }

// Commits batch "b" as a duplicate of the house.
fn merge_duplicate(edit state: State, shown: Damage) {
  mark_committed(edit state, "b")
  edit_building(edit state, "a-0", house => {
    house.reports.push(second_opinion)
    house.damage = shown
  })
}

test "a label that was overruled doesn't come back by itself" {
  var state = with_house_and(block(-5, -5, 10, 10))
  (chosen, overruled) = each((Damage.major, Damage.minor), (Damage.minor, Damage.major))
  expect broken_rule(state, :validator, it => merge_duplicate(edit it, chosen)) is none

  merge_duplicate(edit state, chosen)
  expect broken_rule(state, :validator, it => {
    edit_building(edit it, "a-0", house => house.damage = overruled)
  }) == label_sources

  // Nor does it when an outline with no label replaces the building.
  add_batch(edit state, "c", block(-5, -5, 9, 9))
  inherited = state.buildings.get(("map", "a-0"))?.reports else panic("it was added")
  for shown in [chosen, overruled] {
    broken = broken_rule(state, :validator, it => {
      force_commit(edit it, "c")
      edit_building(edit it, "a-0", house => house.replaced_by = ["c-0"])
      edit_building(edit it, "c-0", heir => {
        heir.reports.extend(inherited)
        heir.damage = shown
      })
    })

    expect if shown == chosen { broken is none } else { broken == label_sources }
  }
}

test "a report can't be forged, or taken from a batch that's still waiting" {
  var state = with_house_and(block(-5, -5, 10, 10))
  add_batch(edit state, "c", block(-5, -5, 10, 10), :minor)
  forged = each(
    Report { ..second_opinion, damage: :intact },
    Report { ..second_opinion, volunteer: "bo" },
    Report { ..second_opinion, outline: "c-0" },
    Report { ..second_opinion, outline: "nothing" },
  )

  expect broken_rule(state, :validator, it => {
    merge_duplicate(edit it, :major)
    edit_building(edit it, "a-0", house => house.reports.push(forged))
  }) == label_sources
}

test "a commit accounts for every outline" {
  before = with_house_and(block(50, 0, 5, 5))
  expect broken_rule(before, :validator, it => mark_committed(edit it, "b", discarded: ["b-0"]))
    is none
  expect broken_rule(before, :validator, it => mark_committed(edit it, "b"))
    == "a commit accounts for every outline"
}

// Buildings at random, in a corner of two maps. `standing` has those that are on "map" now.
type Town {
  rng: random.Rng,
  first_cell: Int,
  state: State = State {},
  standing: Map<Text, Outline> = Map(),
}

fn Town.new(seed: u64) -> Town {
  var rng = random.new(seed)
  first_cell = [-3, -15_624, 15_617][rng.below(3)]  // around the origin, or at an end of the map
  Town { rng, first_cell }
}

// Each edge is on a border of the index's 64 m cells, a millimeter to either side, or anywhere.
fn Town.random_box(edit self) -> Bounds {
  loop {
    edges = List.filled_by(4, _ => {
      64_000 * (@first_cell + @rng.below(7)) + [-1, 0, 1, @rng.below(50_000)][@rng.below(4)]
    })

    if edges[0] == edges[1] or edges[2] == edges[3] { continue }
    return Bounds.around([Point { x: edges[0], y: edges[2] }, Point { x: edges[1], y: edges[3] }])
  }
}

// Some buildings go on the other map, and some have been replaced.
fn Town.build(edit self, id: Str) {
  map_id = if @rng.below(4) == 0 { "other" } else { "map" }
  Bounds { low, high } = @random_box()
  outline = Outline([low, Point { x: high.x, y: low.y }, high])
  replaced_by: List<Text> = if @rng.below(4) == 0 { ["heir"] } else { [] }
  @state.buildings.put((map_id, id), Building { outline, damage: none, reports: [], replaced_by })
  if map_id != "map" { return }
  _ = @standing.swap_remove(id)
  if replaced_by.is_empty() { @standing[id] = outline }
}

test "the index finds just the buildings that a scan of the map does" (seed: u64) {
  var town = Town(seed)
  for _ in 0..30 {
    // An id comes up again, so that the index has to forget where that building was.
    id = "b-{town.rng.below(15)}"
    town.build(id)

    areas = List.filled_by(town.rng.below(4), _ => town.random_box())
    scanned = town.standing.keys().sorted().filter(it => areas.any(area => {
      box = Bounds.around(town.standing[it].corners)
      max(box.low.x, area.low.x) < min(box.high.x, area.high.x)
        and max(box.low.y, area.low.y) < min(box.high.y, area.high.y)
    }))

    found = town.state.buildings_near("map", areas)
    expect found.map(it => it.0) == scanned
    expect found.all(it => town.state.buildings.get(("map", it.0)) == it.1)
  }
}

test "a clash is found just if measuring every pair on the map finds one" (seed: u64) {
  var town = Town(seed)
  for i in 0..20 {
    id = "b-{town.rng.below(100)}-{i}"
    town.build(id)
    if not town.standing.has(id) { continue }

    allowed = AllowedPercent([0, 10, 50][town.rng.below(3)])
    ids = town.standing.keys()
    clashing = ids.flat_map(a => {
      ids
        .filter(b => a != b and clash(town.standing[a], town.standing[b], allowed))
        .map(b => (a, b))
    })

    found = town.state.find_clash("map", allowed)
    expect if found is some(pair) { clashing.has(pair) } else { clashing.is_empty() }

    // This keeps clashes rare, so that one that's missed isn't hidden by another.
    if found is not none {
      town.state.buildings.remove(("map", id))
      _ = town.standing.swap_remove(id)
    }
  }
}
