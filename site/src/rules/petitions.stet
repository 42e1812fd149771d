// What the organizer has gathered: the barricades, the signatures and notes from the doorstep.
// Nothing that follows from those is stored, so nothing can be out of date.
import json { Json }
import ./geography { Address, Town }
import ./grid { Step }
import ./larkfield
import ./parties { Occasion, is_filled }

pub data Signature {
  key id: Int,
  name: Text,

  // This is kept as it was written.
  address: Text,

  // This is none if the party had no date and hours yet, or if the save is older than this field.
  signed_for: Occasion? = none,

  // How many of the petition's knocks came before it was added.
  knocks_before: Int = 0,
}

// How a knock ended, if it wasn't with a signature.
pub type Visit = not_home | refused

pub data Knock { address: Address, visit: Visit }

// A knock at this door has ended in this way since the signature was added.
pub fn Signature.is_followed_by(self, visit: Visit, address: Address, knocks: [Knock]) -> Bool {
  claim result == any i, knock in knocks {
    i >= @knocks_before and knock.address == address and knock.visit == visit
  }

  knocks.find_last_where(it => it.address == address and it.visit == visit) is some(last)
    and last >= @knocks_before
}

pub type Petition {
  pub readonly barricades: List<Step> = [],
  pub readonly signatures: List<Signature> = [],

  // The latest note from each door, unless the organizer means to ask there again.
  pub readonly visits: Map<Address, Visit> = Map(),

  // The knocks in their order, which tell whether a signature came before a refusal or after it.
  // Older saves have none, so their notes come before every signature.
  pub readonly knocks: List<Knock> = [],
}
  // Every change has to keep these claims, and a saved petition that breaks one isn't opened.
  claim every spot in @barricades { larkfield.spots.has(spot) }

  // allow(slow-guard): a repeat turns up within as many barricades as Larkfield has spots.
  claim every later in 0..@barricades.size {
    every earlier in 0..later { @barricades[earlier] != @barricades[later] }
  }

  // No two signatures share an id, though one that's struck may leave its id to a later one.
  // allow(slow-guard): the ids ascend unless one was edited by hand, and that's quick to check.
  claim (every i in 1..@signatures.size { @signatures[i - 1].id < @signatures[i].id })
    or every later in 0..@signatures.size {
      every earlier in 0..later { @signatures[earlier].id != @signatures[later].id }
    }

  // This is just what the forms ask for, so whatever they've saved can be opened.
  claim every signature in @signatures {
    is_filled(signature.name) and is_filled(signature.address)
  }

  // Every signature comes before the next knock, so none is out of a refusal's reach.
  claim every signature in @signatures { 0 <= signature.knocks_before <= @knocks.size }

pub Petition is Json

pub fn Petition.new(barricades: [Step] = []) -> Petition {
  var petition = Petition {}
  for spot in barricades { petition.put_up(spot) }
  petition
}

pub fn Petition.put_up(edit self, spot: Step) {
  spec is_free = larkfield.spots.has(spot) and not old @barricades.has(spot)
  claim @barricades == if is_free { old @barricades + [spot] } else { old @barricades }
  claim identical(self, Petition { ..old self, barricades: @barricades })

  if @has_room_at(spot) { @barricades.push(spot) }
}

pub fn Petition.take_down(edit self, spot: Step) {
  claim @barricades == (old @barricades).filter(it => it != spot)
  claim identical(self, Petition { ..old self, barricades: @barricades })

  @barricades.retain(it => it != spot)
}

// A barricade keeps its number as it moves, and can't be moved onto another.
pub fn Petition.move(edit self, from: Step, to: Step) {
  spec is_free = larkfield.spots.has(to) and not old @barricades.has(to)
  claim @barricades.size == old @barricades.size
  claim every i, spot in old @barricades {
    @barricades[i] == if spot == from and is_free { to } else { spot }
  }

  claim identical(self, Petition { ..old self, barricades: @barricades })

  if @barricades.find(from) is some(position) and @has_room_at(to) { @barricades[position] = to }
}

fn Petition.has_room_at(self, spot: Step) -> Bool {
  larkfield.spots.has(spot) and not @barricades.has(spot)
}

// Whatever the organizer does, no barricade is on a main road or in the same place as another,
// whichever way round it faces.
pub proof fn barricades_are_well_placed(petition: Petition) {
  claim every spot in petition.barricades { not is_on_main_road(larkfield.town, spot) }
  claim every spot in petition.barricades { not petition.barricades.has(spot.reversed()) }

  prove are_spots_sound
}

// The build works this out, since Larkfield's layout is too long for a proof to follow.
const are_spots_sound: Bool = larkfield.spots.all(
  spot => not is_on_main_road(larkfield.town, spot) and not larkfield.spots.has(spot.reversed())
)

fn is_on_main_road(town: Town, spot: Step) -> Bool {
  town.streets.any(street => {
    street.traffic == :main_road and street.points.has(spot.from) and street.points.has(spot.to)
  })
}

pub fn Petition.sign(edit self, name: Str, address: Str, occasion: Occasion?) {
  require is_filled(name.trim()) and is_filled(address.trim())
  claim never panics
  claim @signatures.size == old @signatures.size + 1
  claim every i, signature in old @signatures { @signatures[i] == signature }
  claim @signatures[old @signatures.size].name == name.trim()
  claim @signatures[old @signatures.size].address == address.trim()
  claim @signatures[old @signatures.size].signed_for == occasion
  claim @signatures[old @signatures.size].knocks_before == @knocks.size
  claim identical(self, Petition { ..old self, signatures: @signatures })

  id = unused_id(@signatures.map(it => it.id))
  @signatures.push(Signature {
    id,
    name: name.trim(),
    address: address.trim(),
    signed_for: occasion,
    knocks_before: @knocks.size,
  })
}

fn unused_id(ids: [Int]) -> Int {
  claim not ids.has(result)

  if (ids.max() else 0).checked_add(1) is some(next) { return next }

  // A saved petition may have any id, even one with nothing above it.
  taken = Set.of(ids)
  var id = 1
  while taken.has(id) {
    // The search passes no more numbers than there are ids, so it can't overflow.
    proof pigeonhole(range_list(1, id), it => it, ids)
    id += 1
  }

  id
}

// Changes only the signature that the organizer saw, if it's still there.
pub fn Petition.correct(edit self, seen: Signature, name: Str, address: Str) {
  require is_filled(name.trim()) and is_filled(address.trim())
  claim never panics
  claim @signatures.size == old @signatures.size
  claim every i, signature in old @signatures {
    @signatures[i] == if signature == seen { corrected(seen, name, address) } else { signature }
  }

  // A correction changes neither what was signed for nor when.
  claim every i, signature in old @signatures {
    @signatures[i].signed_for == signature.signed_for
      and @signatures[i].knocks_before == signature.knocks_before
  }

  claim identical(self, Petition { ..old self, signatures: @signatures })

  position = @signatures.find(seen) else return
  @signatures[position] = corrected(seen, name, address)
}

fn corrected(seen: Signature, name: Str, address: Str) -> Signature {
  Signature { ..seen, name: name.trim(), address: address.trim() }
}

// A signature that has a date and hours keeps them.
pub fn Petition.date_undated(edit self, occasion: Occasion) {
  claim never panics
  claim @signatures.size == old @signatures.size
  claim every i, signature in old @signatures {
    @signatures[i]
      == if signature.signed_for is none {
        Signature { ..signature, signed_for: occasion }
      } else {
        signature
      }
  }

  claim identical(self, Petition { ..old self, signatures: @signatures })

  @signatures = @signatures.map(it => Signature { ..it, signed_for: it.signed_for else occasion })
}

pub fn Petition.strike(edit self, seen: Signature) {
  claim never panics
  claim @signatures == (old @signatures).filter(it => it != seen)
  claim identical(self, Petition { ..old self, signatures: @signatures })

  proof ids_differ(self)
  @signatures.retain(it => it != seen)
}

proof fn ids_differ(petition: Petition) { claim petition.signatures.all_distinct(it => it.id) }

// A visit of none means that the organizer will ask again.
pub fn Petition.note(edit self, address: Address, visit: Visit?) {
  claim @visits.get(address) == visit
  claim every other: Address {
    other == address or @visits.get(other) == (old @visits).get(other)
  }

  // It comes after every signature so far, and no earlier knock is forgotten.
  claim if visit is some(outcome) {
    every signature in @signatures { signature.is_followed_by(outcome, address, @knocks) }
  }

  claim @knocks == old @knocks
    or (visit is some(outcome) and @knocks == old @knocks + [Knock { address, visit: outcome }])
  claim identical(self, Petition { ..old self, visits: @visits, knocks: @knocks })

  outcome = visit else {
    _ = @visits.swap_remove(address)
    return
  }

  // A note that tells nothing new changes nothing, and so isn't a step for Undo.
  is_repeat = @visits.get(address) == outcome
    and @signatures.all(it => it.is_followed_by(outcome, address, @knocks))
  if is_repeat { return }

  @visits[address] = outcome
  @knocks.push(Knock { address, visit: outcome })
}
