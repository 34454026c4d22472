// A review as the API shows it.
import codec
import json { Json }
import sha256
import ./damage { Damage }
import ./groups { Class, Doubt, Group }
import ./plane { Meters, Point }
import ./review { Review, Suspected }
import ./state { Tie }

// `token` is a hash of the rest. A commit sends it back, which shows that the validator has seen
// just what's about to happen. Changes elsewhere on the map leave it the same.
pub data Preview { token: Text, shift: ShiftView, groups: List<GroupView> }
pub Preview is Json

// It has either an `option` or a `tie`.
pub data ShiftView {
  option: Int?,
  dx: Meters,
  dy: Meters,
  is_doubtful: Bool,
  options: List<OptionView>,
  suspected: SuspectedView?,
  tie: TieView?,
}

pub data OptionView { option: Int, dx: Meters, dy: Meters, agreeing: Int }
pub data SuspectedView { dx: Meters, dy: Meters, agreeing: Int, outline: Text, building: Text }
pub data TieView { outline: Text, building: Text, agreeing: Int, covered: Int }

pub data GroupView {
  group: Int,
  doubts: List<Doubt>,
  outlines: List<ShapeView>,
  buildings: List<ShapeView>,
  overlaps: List<OverlapView>,
}

pub data ShapeView { id: Text, class: Class?, damage: Damage?, corners: List<(Meters, Meters)> }

pub type Percent = Decimal(1)
pub type SquareMeters = Decimal(2)

pub data OverlapView {
  between: (Text, Text),
  area: SquareMeters,
  percent_of_smaller: Percent,
  percent_of_both: Percent,
}

pub fn Preview.new(review: Review) -> Preview {
  options = List.filled_by(review.options.size, i => {
    found = review.options[i]
    (dx, dy) = found.offset.in_meters()
    OptionView { option: i + 1, dx, dy, agreeing: found.agreeing.size }
  })

  (dx, dy) = review.offset.in_meters()
  shift = ShiftView {
    option: if review.basis is :option(option) { option } else { none },
    dx,
    dy,
    is_doubtful: review.is_doubtful,
    options,
    suspected: review.suspected.map(view_suspected),
    tie: view_tie(review),
  }

  groups = List.filled_by(review.groups.size, i => view_group(i, review.groups[i]))
  var preview = Preview { token: "", shift, groups }
  preview.token = codec.hex(sha256.sha256(json.encode(preview)))
  preview
}

fn view_suspected(suspected: Suspected) -> SuspectedView {
  Suspected { shift, tie } = suspected
  (dx, dy) = shift.offset.in_meters()
  SuspectedView {
    dx,
    dy,
    agreeing: shift.agreeing.size,
    outline: tie.outline,
    building: tie.building,
  }
}

fn view_tie(review: Review) -> TieView? {
  :tie(Tie { outline, building }, tied) = review.basis else return none
  TieView { outline, building, agreeing: tied.shift.agreeing.size, covered: tied.covered }
}

fn view_group(number: Int, group: Group) -> GroupView {
  var outlines = List<ShapeView>(), buildings = List<ShapeView>()
  for i, class in group.classes() {
    shape = group.shapes[i]
    view = ShapeView {
      id: shape.id,
      class,
      damage: shape.damage,
      corners: shape.outline.in_meters(),
    }

    if shape.is_mapped { buildings.push(view) } else { outlines.push(view) }
  }

  // Shares are rounded so that one which just misses a threshold isn't shown as meeting it.
  overlaps = group.links.map(link => OverlapView {
    between: (group.shapes[link.first].id, group.shapes[link.second].id),
    area: SquareMeters.from_ratio(link.overlap.shared, 2_000_000, :half_even)
      else panic("an area fits"),
    percent_of_smaller: percent(link.overlap.shared, link.overlap.smaller, :ceiling),
    percent_of_both: percent(link.overlap.shared, link.overlap.combined(), :floor),
  })

  GroupView { group: number, doubts: group.doubts(), outlines, buildings, overlaps }
}

fn percent(part: Int, whole: Int, rounding: Round) -> Percent {
  Percent.from_ratio(100 * part, whole, rounding) else panic("an outline has an area")
}
