import ./groups { Shape }
import ./shapes { block, drawn, mapped }

const house = mapped("house", block(0, 0, 10, 10), :major)

fn group_of(outlines: [Shape], buildings: [Shape] = [house]) -> Group {
  groups.find_groups(outlines, buildings, 10)[0]
}

fn halves() -> Group {
  group_of([drawn("west", block(0, 0, 5, 10)), drawn("east", block(5, 0, 5, 10), :destroyed)])
}

fn keep(id: Str, includes: List<Text> = [], damage: Damage? = none) -> Keep {
  Keep { id, includes, damage }
}

// Describes each survivor, or else the refusal.
fn decide(group: Group, kept: List<Keep>, discard: List<Text> = []) -> Text {
  outcome = settle(group, Settlement { group: 0, keep: kept, discard }) catch refusal {
    return "{refusal.problem} {refusal.id}"
  }

  outcome.survivors
    .map(survivor => "{group.shapes[survivor.kept].id}={survivor.damage?.name else "unlabeled"}")
    .join(" ")
}

test "a duplicate gives way to its building, and labels it if nobody had" {
  group = group_of([drawn("a", block(0, 1, 10, 10), :minor)], [Shape { ..house, damage: none }])
  expect settle(group, none).survivors == [Survivor { kept: 1, includes: [0], damage: :minor }]
}

test "a doubtful group waits for a validator, and a clear one can be overruled" {
  expect settle(halves(), none) fails Refusal { problem: :unsettled, .. }

  tree = group_of([drawn("tree", block(50, 0, 3, 3))])
  expect settle(tree, none).survivors == [Survivor { kept: 0, includes: [], damage: none }]
  expect decide(tree, [], ["tree"]) == ""
}

test "a split is accepted or turned down, and conflicting labels need a choice either way" {
  west = keep("west", ["house"])
  expect decide(halves(), [west, keep("east", ["house"])]) == "conflicting_damage east"
  expect decide(halves(), [west, keep("east", ["house"], :destroyed)])
    == "west=major east=destroyed"

  expect decide(halves(), [keep("house", ["west", "east"])]) == "conflicting_damage house"
  expect decide(halves(), [keep("house", ["west", "east"], :major)]) == "house=major"
  expect decide(halves(), [keep("house", ["west", "east"], :intact)]) == "unreported_damage house"
}

test "a validator can't keep two shapes that clash" {
  expect decide(halves(), [keep("house"), keep("west")], ["east"]) == "overlap_too_large west"
}

test "a settlement accounts for each shape of its group" {
  expect decide(halves(), [keep("house", ["west"])]) == "left_out east"
  expect decide(halves(), [keep("west"), keep("east")]) == "left_out house"
  expect decide(halves(), [keep("west"), keep("east")], ["house"]) == "already_mapped house"
  expect decide(halves(), [keep("barn")]) == "not_in_group barn"
  expect decide(halves(), [keep("west", ["house", "east"])]) == "does_not_overlap east"

  expect decide(halves(), [keep("house"), keep("house")]) == "listed_twice house"
  expect decide(halves(), [keep("house", ["west", "west"])]) == "listed_twice west"
  expect decide(halves(), [keep("house", ["west"])], ["west", "east"]) == "listed_twice west"
  expect decide(halves(), [keep("house", ["west"]), keep("west")]) == "listed_twice west"
}
