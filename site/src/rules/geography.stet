// A neighborhood's streets and homes.
import fields
import json { Json }
import ./grid { Point, Step }

// An address stands for one household. The two halves of a duplex are units A and B.
pub data Address { street: Text, number: Int, unit: Text = "" }
pub Address is Json, fields.Fields

pub fn Address.door(self) -> Text { "{@number}{@unit}" }
pub fn Address.text(self) -> Text { "{@door()} {@street}" }

// The house stands on its lot, and its cars join the road at its curb.
pub data Home { address: Address, lot: Point, curb: Point }

// A main road carries buses in both directions, and may never be barricaded.
pub type Traffic = main_road | two_way | one_way

// A one-way street is driven in the order of its points.
pub data Street { name: Text, traffic: Traffic, points: List<Point> }

pub fn Street.steps(self) -> List<Step> { grid.steps_along(@points) }

pub fn Street.has(self, step: Step) -> Bool { @points.has(step.from) and @points.has(step.to) }

// Cars come from the rest of the world, and go back to it, at the gateways.
pub data Town { streets: List<Street>, gateways: List<Point>, homes: List<Home> }

pub fn Town.curb_of(self, address: Address) -> Point {
  @homes.first_where(home => home.address == address)?.curb
    else panic("addresses come from the town's own homes")
}

pub fn Town.streets_at(self, point: Point) -> List<Text> {
  @streets.filter_map(street => if street.points.has(point) { street.name } else { none })
}

pub fn Town.is_junction(self, point: Point) -> Bool { @streets_at(point).size > 1 }

// The street that a step lies on, in either direction.
pub fn Town.street_of(self, step: Step) -> read Street {
  @streets.first_where(street => street.has(step))
    else panic("steps come from the town's own streets")
}

// The steps that a barricade may stand across.
pub fn Town.barricade_spots(self) -> List<Step> {
  @streets.filter(street => street.traffic != :main_road).flat_map(street => street.steps())
}

// Keeps the order of the streets, and of the addresses on each.
pub fn by_street(addresses: [Address]) -> Map<Text, List<Address>> {
  var groups = Map<Text, List<Address>>()
  for address in addresses { groups.get_or_insert(address.street, []).push(address) }
  groups
}
