import time { Date, TimeOfDay }
import ./geography { Address }
import ./grid { Step, at }
import ./larkfield
import ./parties { Occasion }

// A position in `larkfield.spots`, for generating barricades.
pub type SpotNumber = Int where 0 <= it < 82

pub fn barricades_at(numbers: [SpotNumber]) -> List<Step> { numbers.map(i => larkfield.spots[i]) }

// A barricade between a point and its neighbor to the east.
pub fn east_of(x: Int, y: Int) -> Step { Step { from: at(x, y), to: at(x + 1, y) } }
pub fn south_of(x: Int, y: Int) -> Step { Step { from: at(x, y), to: at(x, y + 1) } }

pub const mouth_of_wren_court = Step { from: at(9, 7), to: at(9, 6) }

// These close the middle of Maple Street, and the ends of Mill Lane and Tanner Row that meet it.
pub const middle_of_maple: List<Step> = [
  east_of(7, 7), east_of(14, 7), south_of(13, 6), south_of(10, 7),
]

pub fn wren(number: Int) -> Address { Address { street: "Wren Court", number } }

pub fn o_clock(hour: time.Hour) -> TimeOfDay { TimeOfDay { hour, minute: 0, second: 0, ms: 0 } }

pub const april_3 = Occasion {
  date: Date { year: 2027, month: 4, day: 3 },
  closes: o_clock(14),
  reopens: o_clock(20),
}

pub const april_10 = Occasion { ..april_3, date: Date { year: 2027, month: 4, day: 10 } }
