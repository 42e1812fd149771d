// The party's details, which are kept in the browser as they're typed.
import locale
import storage
import time
import ./panels/party_form { PartyForm }
import ./rules/parties { Party }

live saved = storage.slot("party", Party {}, on.outside_change: take_saved())

pub var party: Party = @saved.value
pub var today = local_date()
pub live is_unreadable = @saved.is_unreadable
pub live occasion = @party.occasion()

pub fn start_from(fresh: Party) { @party = fresh }

fn take_saved() { @party = @saved.value }

task save {
  restart on @party

  if @party != @saved.value { @saved.set(@party) }
}

// The notice period can run out while the page is left open.
task follow_the_calendar {
  loop {
    await sleep(1m)
    @today = local_date()
  }
}

fn local_date() -> time.Date { locale.local_date(Clock.now()) else time.date(Clock.now()) }

pub view Details(to_sign_again: Int) {
  <PartyForm party={edit @party} today={@today} to_sign_again={to_sign_again}/>
}
