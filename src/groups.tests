import ./shapes { block, drawn, mapped }

const house = mapped("house", block(0, 0, 10, 10), :major)

fn only_group(outlines: [Shape], buildings: [Shape] = [house]) -> Group {
  groups = find_groups(outlines, buildings, 10)
  expect groups.size == 1
  groups[0]
}

fn Group.outline_classes(self) -> List<Class> { @classes().filter_map(class => class) }

test "a true neighbor is new, even if its wall strays a little" {
  group = only_group([drawn("a", block(each(9.0, 10, 30), 0, 10, 10), :intact)])
  expect group.shapes.size == 1 and group.outline_classes() == [:new] and group.doubts() == []
}

test "a close tracing is a duplicate" {
  group = only_group([drawn("a", block(0.5, -0.5, 10, 10), each(none, some(Damage.major)))])
  expect group.outline_classes() == [:duplicate] and group.doubts() == []
}

test "a duplicate has to share 60% of the ground" {
  expect only_group([drawn("a", block(0, 0, 6, 10))]).outline_classes() == [:duplicate]
  expect only_group([drawn("a", block(0, 0, 5.999, 10))]).outline_classes() == [:possible_split]
}

test "a duplicate with another label is doubtful" {
  group = only_group([drawn("a", block(0, 0, 10, 10), :intact)])
  expect group.outline_classes() == [:duplicate] and group.doubts() == [:conflicting_damage]
}

test "both parts of a building are possible splits, even if one is most of it" {
  wall: F64 = each(5.0, 8.0)
  group = only_group([drawn("a", block(0, 0, wall, 10)), drawn("b", block(wall, 0, 10 - wall, 10))])
  expect group.outline_classes() == [:possible_split, :possible_split]
  expect group.doubts() == [:possible_split, :several_outlines]
}

test "an outline that strays too far onto a building is doubtful" {
  expect only_group([drawn("a", block(8.9, 0, 10, 10))]).doubts() == [:possible_split]
}

test "a duplicate that also swallows a shed is doubtful" {
  shed = mapped("shed", block(10, 0, 2, 2))
  group = only_group([drawn("a", block(0, 0, 12, 10))], [house, shed])
  expect group.outline_classes() == [:duplicate] and group.doubts() == [:several_buildings]
}

test "outlines of one batch that overlap each other are doubtful" {
  group =
    only_group([drawn("a", block(0, 0, 5, 5), :minor), drawn("b", block(1, 0, 5, 5), :major)], [])
  expect group.outline_classes() == [:new, :new]
  expect group.doubts() == [:several_outlines, :conflicting_damage]
}

test "overlaps chain into one group, and the rest stay apart" {
  barn = mapped("barn", block(15, 0, 10, 10))
  outlines = [
    drawn("far", block(50, 0, 5, 5)),
    drawn("bridge", block(7, 0, 11, 10)),
    drawn("annex", block(22, 0, 6, 10)),
  ]

  groups = find_groups(outlines, [mapped("hut", block(90, 0, 5, 5)), house, barn], 10)
  expect groups.map(group => group.shapes.map(shape => shape.id).join(" "))
    == ["far", "bridge annex house barn"]
  expect groups[1].links.map(link => (link.first, link.second)) == [(0, 2), (0, 3), (1, 3)]
}
