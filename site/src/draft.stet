// The petition that's being worked on, and all that follows from it. It's kept in the browser.
import json
import storage
import ./rules/closure
import ./rules/consent
import ./rules/detours
import ./rules/grid { Step }
import ./rules/larkfield { town }
import ./rules/petitions { Petition }

live saved = storage.slot("petition", Petition {}, from_text: read_petition)

// A barricade that's off the streets could be neither drawn nor taken down.
fn read_petition(text: Str) -> Petition? {
  found = try json.try_decode<Petition>(text)
  if found.barricades.all(spot => larkfield.spots.has(spot)) { found } else { none }
}

pub live petition = @saved.value
pub live barricades = @petition.barricades
pub live closed = closure.find(town, @barricades)
pub live diversions = detours.find(town, @barricades, @closed.access)
pub live traps = detours.trap_entrances(town, @barricades, @closed.access)
pub live tally = consent.count(town, @petition)

pub fn put_up(spot: Step) { @saved.change(it => it.put_up(spot)) }
pub fn take_down(spot: Step) { @saved.change(it => it.take_down(spot)) }
