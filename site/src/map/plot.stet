// Converts between the town's grid and the diagram's own units.
import ../rules/grid { Point, Step }
import ../rules/larkfield

pub const cell = 48

// The room from the diagram's edges to the middle of the outermost cells.
const margin = 32

pub const width = (larkfield.width - 1) * cell + 2 * margin
pub const height = (larkfield.height - 1) * cell + 2 * margin

pub fn x(point: Point) -> Int { margin + point.x * cell }
pub fn y(point: Point) -> Int { margin + point.y * cell }

pub fn middle_x(step: Step) -> Int { (x(step.from) + x(step.to)) / 2 }
pub fn middle_y(step: Step) -> Int { (y(step.from) + y(step.to)) / 2 }

// How far to turn a shape that's drawn facing east.
pub fn degrees(step: Step) -> Int { (Int(step.heading()) - 1) * 90 }

pub fn line(points: [Point]) -> Text { points.map(point => "{x(point)},{y(point)}").join(" ") }

// Moves a shape that's drawn facing east to the middle of a step, and turns it to face along that.
pub fn onto(step: Step) -> Text {
  "translate({middle_x(step)} {middle_y(step)}) rotate({degrees(step)})"
}

// The place for a barricade that's nearest to a pointer on the diagram.
pub fn nearest_spot(pointer: PointerEvent) -> Step {
  (across, down) =
    (pointer.x * F64(width) / pointer.width, pointer.y * F64(height) / pointer.height)
  nearest = larkfield.spots.min_by(spot => {
    (dx, dy) = (F64(middle_x(spot)) - across, F64(middle_y(spot)) - down)
    dx * dx + dy * dy
  })

  nearest else panic("Larkfield has streets")
}
