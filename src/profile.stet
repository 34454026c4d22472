// Rules out most shapes that don't look alike, in a small part of the time that measuring takes.
import ./outline { max_span, Outline }
import ./overlap { Overlap }
import ./plane { Point }

// How much of an outline lies in each of the wedges around its center.
pub type Profile { parts: List<Int>, double_area: Int }

pub fn Profile.new(shape: Outline) -> Profile {
  centered = shape.moved(plane.origin.minus(shape.center()))
  parts = wedges.map(wedge => Overlap(centered, wedge).shared)
  Profile { parts, double_area: shape.double_area }
}

// This is true of any two that match when their centers meet. In each wedge they share no more than
// the lesser has there, and the parts are rounded up.
pub fn Profile.could_match(self, other: Profile) -> Bool {
  var shared = 0
  for i, part in @parts { shared += min(part, other.parts[i]) }
  (smaller, larger) = (min(@double_area, other.double_area), max(@double_area, other.double_area))
  Overlap { shared, smaller, larger }.is_match()
}

// 32 triangles that meet at the origin, and fill a square that holds any centered outline.
const wedges = make_wedges()

fn make_wedges() -> List<Outline> {
  var triangles = List<Outline>()
  for step in -4..4 {
    var start = Point { x: max_span, y: step * max_span / 4 }
    var end = Point { x: max_span, y: (step + 1) * max_span / 4 }
    for _ in 0..4 {
      triangles.push(Outline([plane.origin, start, end]) catch _ { panic("a wedge is convex") })
      (start, end) = (quarter_turned(start), quarter_turned(end))
    }
  }

  triangles
}

fn quarter_turned(point: Point) -> Point { Point { x: -point.y, y: point.x } }
