// The street diagram is laid out on a square grid, with north at the top.
import json { Json }

pub const meters_per_step = 15

pub data Point { x: Int, y: Int }
pub Point is Json

// The piece of road between two points that are next to each other.
pub data Step { from: Point, to: Point }
pub Step is Json

pub fn Step.reversed(self) -> Step { Step { from: @to, to: @from } }
