// Request bodies for the scenes.

// A rectangle in meters, as an upload has it. "" leaves out the damage label.
pub fn rectangle(x: F64, y: F64, width: F64, height: F64, damage: Str = "") -> Text {
  (right, top) = (x + width, y + height)
  label = if damage.is_empty() { "" } else { ",\"damage\":\"{damage}\"" }
  "\{\"corners\":[[{x},{y}],[{right},{y}],[{right},{top}],[{x},{top}]]{label}}"
}

pub fn upload_of(outlines: [Text]) -> Text { "\{\"outlines\":[{outlines.join(",")}]}" }
