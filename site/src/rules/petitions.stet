// What the organizer has gathered: the barricades, the signatures and notes from the doorstep.
// Nothing that follows from those is stored, so nothing can be out of date.
import json { Json }
import ./geography { Address }
import ./grid { Step }

// The address is kept as it was written.
pub data Signature { key id: Int, name: Text, address: Text }

// How a knock ended, if it wasn't with a signature.
pub type Visit = not_home | refused

pub data Petition {
  barricades: List<Step> = [],
  signatures: List<Signature> = [],
  visits: Map<Address, Visit> = Map(),
}

pub Petition is Json

pub fn Petition.put_up(edit self, spot: Step) {
  if not @barricades.has(spot) { @barricades.push(spot) }
}

pub fn Petition.take_down(edit self, spot: Step) { @barricades.retain(it => it != spot) }

// A barricade keeps its number as it moves, and can't be moved onto another.
pub fn Petition.move(edit self, from: Step, to: Step) {
  if @barricades.find(from) is some(position) and not @barricades.has(to) {
    @barricades[position] = to
  }
}

pub fn Petition.sign(edit self, name: Str, address: Str) {
  id = (@signatures.map(it => it.id).max() else 0) + 1
  @signatures.push(Signature { id, name: name.trim(), address: address.trim() })
}

pub fn Petition.correct(edit self, id: Int, name: Str, address: Str) {
  position = @signatures.find_where(it => it.id == id) else return
  @signatures[position] = Signature { id, name: name.trim(), address: address.trim() }
}

pub fn Petition.strike(edit self, id: Int) { @signatures.retain(it => it.id != id) }

pub fn Petition.note(edit self, address: Address, visit: Visit?) {
  if visit is some(outcome) { @visits[address] = outcome } else { _ = @visits.swap_remove(address) }
}
