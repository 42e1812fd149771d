// The petition that's being worked on, and all that follows from it. It's kept in the browser.
import storage
import extra/undo { History }
import widgets/toasts
import ./details
import ./press { Drag }
import ./rules/closure
import ./rules/consent
import ./rules/detours
import ./rules/evidence { Evidence }
import ./rules/geography { Address }
import ./rules/grid { Step }
import ./rules/larkfield { town }
import ./rules/namesakes
import ./rules/parties { Occasion }
import ./rules/pasting
import ./rules/permit
import ./rules/petitions { Petition, Signature, Visit }
import ./rules/standings { Standing }
import ./rules/verdicts

// Another tab's change clears the history, since Undo would otherwise erase it.
live saved = storage.slot("petition", Petition(), on.outside_change: forget_history())

var history = History<Petition>.new()

fn during(drag: Drag?, take petition: Petition) -> Petition {
  if drag is some(held) { petition.move(held.from, held.to) }
  petition
}

pub live petition = during(press.drag, @saved.value)
pub live barricades = @petition.barricades
pub live closed = closure.find(town, @barricades)
pub live gaps = @closed.gaps(town, @barricades)
pub live idle = closure.idle_barricades(town, @barricades)
pub live detours = detours.find(town, @barricades)
pub live traps = detours.trap_entrances(town, @barricades, @closed.access)
pub live tally = consent.count(town, @petition, details.occasion)
pub live entries = verdicts.explain(Evidence(town, @petition, details.occasion), @tally.affected)
pub live with_namesakes = namesakes.find(@entries)
pub live review = permit.review(town, @petition, details.party, details.today)
pub live sheet_lacks = permit.sheet_lacks(@closed, @tally, details.party, details.today)
pub live doors_to_ask = geography.by_street(@tally.to_ask.keys())

pub live is_unreadable = @saved.is_unreadable
pub live can_undo = @history.can_undo()
pub live can_redo = @history.can_redo()

// Ends any drag, and returns what's saved now, which another tab may just have changed.
fn latest() -> Petition {
  press.cancel()
  @saved.read_again()
  @saved.value
}

// Makes a change as one step for Undo.
fn change(make_change: pure fn(edit Petition)) {
  before = latest()
  @saved.change(make_change)
  if @saved.value != before { @history.record(before) }
}

pub fn step_back() {
  var version = latest()
  if @history.undo(edit version) { restore(version, "Undid") }
}

pub fn step_forward() {
  var version = latest()
  if @history.redo(edit version) { restore(version, "Redid") }
}

// The signatures may be out of sight, and none should go without the organizer knowing.
fn restore(version: Petition, verb: Str) {
  if version.signatures != @saved.value.signatures {
    toasts.show("{verb} a change to the signatures.")
  }

  @saved.set(version)
}

pub fn put_up(spot: Step) { change(it => it.put_up(spot)) }
pub fn take_down(spot: Step) { change(it => it.take_down(spot)) }
pub fn move(from: Step, to: Step) { change(it => it.move(from, to)) }

pub fn fill_gaps() {
  spots = copy @gaps
  change(it => for spot in spots { it.put_up(spot) })
}

pub fn sign(name: Str, address: Str) {
  occasion = details.occasion
  change(it => it.sign(name, address, occasion))
}

pub fn strike(seen: Signature) { change(it => it.strike(seen)) }

pub fn correct(seen: Signature, name: Str, address: Str) {
  if not latest().signatures.has(seen) {
    toasts.show(
      "Another tab has changed that signature, so your correction wasn't saved.",
      kind: :warning,
    )
    return
  }

  change(it => it.correct(seen, name, address))
}

// Returns how many of the lines were added.
pub fn sign_list(lines: [pasting.Line], have_signed_again: Bool) -> Int {
  (occasion, earlier) = (details.occasion, latest().signatures.size)
  change(it => pasting.add(edit it, town, lines, occasion, have_signed_again))
  @saved.value.signatures.size - earlier
}

pub fn date_undated(occasion: Occasion) { change(it => it.date_undated(occasion)) }

pub fn note(address: Address, visit: Visit?) { change(it => it.note(address, visit)) }

pub fn standing(address: Address) -> Standing { standings.of(@tally, @petition.visits, address) }
pub fn impact_on(address: Address) -> closure.Impact { @closed.impact_at(town.curb_of(address)) }

pub fn start_from(fresh: Petition) {
  @saved.set(fresh)
  forget_history()
}

fn forget_history() {
  press.cancel()
  @history.clear()
}
