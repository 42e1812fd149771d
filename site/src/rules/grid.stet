// The street diagram is laid out on a square grid, with north at the top.
import json { Json }

pub const meters_per_step = 20

pub data Point { x: Int, y: Int }
pub Point is Json

// The piece of road between two points that are next to each other.
pub data Step { from: Point, to: Point }
pub Step is Json

pub fn Step.reversed(self) -> Step { Step { from: @to, to: @from } }

pub table Heading | dx: Int | dy: Int {
  north           | 0       | -1
  east            | 1       | 0
  south           | 0       | 1
  west            | -1      | 0
}

pub fn Heading.turned_right(self) -> Heading { Heading.all[(Int(self) + 1) % 4] }
pub fn Heading.turned_left(self) -> Heading { Heading.all[(Int(self) + 3) % 4] }

pub fn at(x: Int, y: Int) -> Point { Point { x, y } }

pub fn Point.toward(self, heading: Heading) -> Point { at(@x + heading.dx, @y + heading.dy) }

pub fn Point.steps_to(self, other: Point) -> Int { (other.x - @x).abs() + (other.y - @y).abs() }

// The compass direction that's nearest to the straight line from here to there.
pub fn Point.heading_to(self, other: Point) -> Heading {
  (dx, dy) = (other.x - @x, other.y - @y)
  if dx.abs() >= dy.abs() {
    if dx > 0 { :east } else { :west }
  } else {
    if dy > 0 { :south } else { :north }
  }
}

pub fn Step.heading(self) -> Heading { @from.heading_to(@to) }

pub fn steps_along(points: [Point]) -> List<Step> {
  claim result.size == max(points.size - 1, 0)
  claim every i, step in result { step == Step { from: points[i], to: points[i + 1] } }

  var steps = List<Step>()
  for i in 1..points.size { steps.push(Step { from: points[i - 1], to: points[i] }) }
  steps
}

// Every point on the way from each corner to the next.
pub fn through(corners: [Point]) -> List<Point> {
  var points: List<Point> = [corners[0]]
  for corner in corners {
    while points.last() is some(last) and last != corner {
      points.push(last.toward(last.heading_to(corner)))
    }
  }

  points
}

expect through([at(0, 0), at(2, 0), at(2, -1)]) == [at(0, 0), at(1, 0), at(2, 0), at(2, -1)]
expect Heading.north.turned_left() == :west and Heading.west.turned_right() == :north
