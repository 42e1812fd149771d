// Replaces the whole application, after asking if that would lose any work.
import widgets/dialog
import ./details
import ./draft
import ./example
import ./rules/parties { Party }
import ./rules/petitions { Petition }
import ./sections

pub live has_work = draft.petition != Petition() or details.party != Party {}

pub action show_example() {
  skip if running

  party = example.party(details.today)
  await replace_with(example.petition(party.occasion()), party, "Show the example instead?")
}

pub action start_over() {
  skip if running

  await replace_with(Petition(), Party {}, "Start over?")
}

fn replace_with(take petition: Petition, take party: Party, question: Literal) {
  warning = "This erases your barricades, signatures and party details, and can't be undone."
  if @has_work
      and not await dialog.confirm(
        question,
        detail: warning,
        accept: "Erase",
        is_destructive: true,
      ) {
    return
  }

  draft.start_from(petition)
  details.start_from(party)
  sections.open(:barricades)
}
