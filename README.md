# Block Party Permit

This page helps neighbors apply to close a street for a party, in the made-up neighborhood of Larkfield. You put barricades on a map, and it works out which homes they affect and whether enough of those households have agreed. It then prints an application for the council, with a map and a detour. It has no server, and keeps your work in the browser.

## Running it

    stet run --watch    # serves the page, and needs Node 22.15 or later
    stet test --scripts # runs the tests, some of which need Chromium
    stet prove          # proves the claims
    stet release        # writes the site to site/dist

The first command serves the page at http://127.0.0.1:8080. It's written in Stet, whose pages are experimental, and it has only been tried in Chromium.

## From an empty page to "Ready to file"

Three figures stand beside the map. They say how many households are affected, how many must agree and how many have agreed, and they start at **0, 0 and 0**.

1. On the **Barricades** tab, tap Wren Court just north of Maple Street, or choose "Add a barricade" and then "On Wren Court". That closes the court, and the figures are **5, 4 and 0**.
2. On the **Party** tab, enter Olive as the organizer and 555-0142 as the phone. Choose a date a month from today, with the street closing at 2:00 PM and reopening at 8:00 PM. Enter Val beside each of the three duties.
3. On the **Signatures** tab, choose "Paste a list", paste these lines, and choose "Add them all".

   ```
   Ada, 1 Wren Court
   Al, 1 wren ct
   Bo, 2 Wren Court
   Cy, 3 Wren Court
   Mo, 14 Maple Street
   ```

   Al's result is "Same household" and Mo's is "Not affected", so the figures are **5, 4 and 3**.
4. The **Doors** tab lists numbers 4 and 5 as still worth asking, and can print a sheet for them to sign. Choose door 4, type Di, and choose "Sign". The figures are **5, 4 and 4**.
5. On the **Application** tab, the stamp has changed from "Draft" to **"Ready to file"**. Choose "Print the application".

For a larger party, "Try an example" on the empty page loads one that's three households short.

## What's proved

The claims are in site/src/rules, in the files named below and their parts under proofs/. Four limits apply to all of them:

- **They're about what was entered.** An old signature that's typed again, or whose repeat a paste can't catch, counts as new consent, even from a household that has since said no.
- **They're about the answers, and not how those are shown.** The wording, the map, what's printed and saving are only tested.
- **Reading text is only tested.** That covers splitting an address into its parts, comparing two names, and telling whether a field is blank, though an empty one never counts as filled in.
- **They hold whenever the code returns an answer.** That it doesn't panic or hang is only tested, except where this says more.

Within those limits, these hold for every input. [The rules](#the-rules) define their terms.

- Exactly the right homes are affected, and adding a barricade never frees one. (access.stet, routes.stet)
- Every listed stretch is closed, and every closed one is listed, apart from the last 10 m of a street where it meets a listed one. Each home's effect is labeled truly. So is each barricade that closes nothing, and taking one of those down leaves every listed stretch closed. (closure.stet)
- Exactly the blocked trips that have a way round get detours. Each route is legal, follows a shortest way, and is marked truly as rejoining its street or not. "No entry" signs are at exactly the right turnings. (trips.stet, detours.stet)
- Exactly the right households are counted, whatever the signers' names, and what's required is the fewest that make three quarters. An extra signature changes neither figure unless it's new consent from an affected home. A refusal takes away its own household's consent and no other's, and clearing the rain date takes away nobody's. (consent.stet, evidence.stet)
- The doors to ask, and those that need to sign again, are exactly right. Consent is called out of reach exactly when all of those doors wouldn't be enough. (consent.stet)
- Each signature's result is true. The results, the households' answers, "Signed by", and how many are missing or said no all agree with the figures. (verdicts.stet, standings.stet, consent.stet)
- A signature is matched to a household exactly when its number, unit and street fit that one alone, and never if it has two different numbers. Exactly the right signatures get the "Same name" warning. (addresses.stet, namesakes.stet)
- A paste adds exactly the lines that it should. Without the tick, a household whose only lines are repeats has agreed afterward exactly if it had before. (pasting.stet)
- Signatures and notes from the doors keep their order, and a signature keeps the time that it was signed for. Each change to the petition touches nothing else in it. Adding, correcting or removing a signature can't panic if it has a name and an address. (petitions.stet, parties.stet)
- Every barricade is on a side street, no two are in one place, and every signature has a name and an address. That's checked as a save is opened, and as a signature is added or corrected. (petitions.stet)
- An application is ready, and a sheet can be printed, exactly when it has all that it needs. A rain date is said to miss a limit exactly when it does, and no application is ready with one that's less than 14 days from today. (permit.stet, parties.stet)

## What's only tested

- Reading addresses and pasted lists is tried on generated layouts and spellings. Completing an address, and saving a correction as it was typed, have examples.
- Results and answers are compared with a plain diary of generated events, which include changing the party's time and changing it back.
- Detours are compared with a plain model on generated barricades, and every blocked trip there has a way round. Tests follow the printed directions and measure out each barricade's place.
- Examples cover the rest of the wording, where more barricades are needed, and Larkfield's own layout.
- test/sheet_pages.mjs prints the sheet in Chromium, on Letter and A4, and reads each page. Another browser may not repeat the strip along the top.
- Page tests check that the page gives the rules the right values and shows their answers. They cover the steps above, taps, drags, double-clicks, searching, Undo, printing, and older, damaged and odd saves. They also check that the sheet shows nobody's answer, that chevrons miss the street names, and that the zoom buttons hide no street or home while the whole map shows.

## The rules

**The rules in bold must always hold.** They come first in their subject, and its limits come last. [SPEC.md](SPEC.md) is the brief, and whatever it leaves open is this page's choice.

### Barricades and affected homes

- **Every home that loses its way in or out by car is affected.** A way in or out leads from or to the edge of the map. Cars obey one-way streets, and can turn round anywhere on a two-way street.
- **Moving a barricade recalculates the consent that's required.**
- **A tap never moves a barricade.** A press that never gets 5 px from where it began is a tap, wherever on the barricade it lands. So is one that's never nearer to another place for a barricade.
- Tap a street to put up a barricade, drag it to move it, and tap it to take it down. The list beside the map does the same by keyboard. The two main roads can't be barricaded.
- A stretch of street is *closed* if it has a barricade of its own and no car can get into or out of it.
- A barricade *closes nothing* if it doesn't stand at a closed stretch, and the list of closures would be the same without it. It's labeled "Closes nothing yet", and the checklist gives its number and place.

Limits:

- A pinch with a finger on a barricade drags it, and doesn't zoom.

### Detours

- **No line of a detour sends a driver at a barricade or the wrong way down a one-way street.**
- A detour is for a *blocked* trip, which has a barricade between one open junction of a street and the next. A junction is *open* if cars have a way in and a way out. The detour runs from where the shortest way round leaves the street to where it comes back.
- The directions start a new line at each change of street, and wherever a street turns a corner.
- The last line says "Rejoin" only where a driver can carry on along that street, onward from the part that the detour went round, to its next junction. Otherwise it's "Detour ends on", with the street of the line before.
- A "No entry" sign stands at each turning from a place with a way in and out to one with no way out.

Limits:

- A barricade with no open junction on one side of it gets no detour, as with Mill Lane and Tanner Row in "Try an example".
- A title's direction is from the detour's start to its end, which may not be the way that the street runs there.

### The party

- The date has to be 14 to 365 days off, and the hours between 8 am and 10 pm.
- A party may have a rain date, with the same hours, barricades and duties. It has to be 1 to 14 days after the party's date, and no more than 365 days from today. Until the party has a date, only the 365 days are checked.
- The Party tab names each limit that the rain date misses, and until it misses none, "The date is allowed" isn't ticked.
- The rain date stays as it was typed when the party moves. "Try an example" has none.

### Consent

- **A household is counted, or printed as agreeing, exactly when it's affected and has a signature for this date and at least these hours, with no refusal since.** If there's a rain date, the signature has to be for that too. So signatures from unaffected homes never help.
- **A household counts once, however many of its members sign.** Each half of a duplex is a household.
- **Changing the date, the rain date or the hours and changing them back loses nothing.** Clearing the rain date voids no signature.
- 75% of the affected households have to agree, rounded up.
- A signature records the party's date, hours and any rain date as its form shows them when it's added, even if the council wouldn't allow them.
- Until the party has a date, and reopens after it closes, nothing counts, and new signatures are undated. Once it has both, a button beside the figures gives its date, hours and any rain date to all the undated ones, as one step for Undo. Nothing else changes what a signature is for.
- A signature's result is the first that applies: "No such address" or "Which home?", "Not affected", "Withdrawn", "No date given", "Signed for another time", and then "Counts" for the household's first remaining signature and "Same household" for the rest. "Signed by" names only those last two kinds.

Limits:

- The page can't know what an older sheet said, or when it was signed. It takes a signature to be for the party as it stands, and to be newer than every refusal that's been noted. So enter a sheet's signatures before you change the date, the rain date or the hours, and before you note a later refusal.
- While the party has a rain date, a signature that was given with another, or with none, shows "Signed for another time", so choose it before collecting any. A signature doesn't count for a party that has been moved to its rain date.
- Moving barricades never voids a signature, so one counts even for a wholly different closure.

### Names and addresses

- An address that fits two households, such as "3 Maple", or none counts for nobody until it's corrected.
- An address fits nobody if it has something else beside it, such as a "No" in another column of a pasted list, or an initial in front. "Flat 14, Maple Street" isn't 14 Maple Street. A unit that comes first needs its word, as in "Apt B, 11 Maple".
- Names are the same if they differ only in upper and lower case or in extra spaces, so accents count.
- One name counts at several addresses, since two neighbors can share a name. Each signature that's matched to a household shows "Same name at another address" while another with the same name is matched to a different one, affected or not.
- The forms take no blank name or address. Blank means empty or only spaces.

Limits:

- Names aren't checked against any register, so even "-" or "not home" counts as one. The forms take an invisible character, such as a zero-width space, for a letter.
- The "Same name" warning changes no result, figure or stamp, and isn't printed or on the checklist, so one person can sign for a whole street.
- A dash beside an address is ignored.

### Pasting

- **A pasted line that repeats a signature never changes who has agreed,** unless "These people have signed again" is ticked. That box starts unticked each time, and adds every line.
- Without it, a line is left out if a signature from before the paste has the same name and household, whatever its result. The notice says how many were added and left out. The form and the doors always add a signature.
- A line has a name, then a tab or else a comma, and then an address. Tabs and spaces at its end are ignored. One that starts with a tab has no name, so the list is refused.

Limits:

- Some repeats can't be caught, and are added as new signatures: a name that's spelled another way, a line whose signature has been removed or corrected to another name or household, and a line that's twice in one paste. So is a line whose address fits no household or two, though that counts for nobody until it's corrected.
- "Okafor, Ada" with only a tab after it can't be told from a name and an address, so it's added and shows "No such address".

### Doors and refusals

- An affected household that hasn't agreed shows its latest answer: "Said no", "Nobody was home", or "Needs to sign again" if that was a signature, dated or not. All but "Said no" are doors worth knocking on. Those that have agreed are at the foot of the Doors tab.
- A refusal withdraws each signature that was added before it and is matched to that household, now or after a correction. Only Undo restores one, though a signature that's added afterward can count. Correcting or dating a signature doesn't make it newer.
- A refusal doesn't lower what's required, and it outlasts a change of date or hours.
- "Ask again" turns "Said no" into "Not asked yet".

Limits:

- Every affected door offers "They said no", with no question asked.
- A household can't be noted as saying no while it isn't affected.
- "Nobody's home" replaces "Said no".

### The application and the sheet

- **An application is never "Ready to file" with a rain date that's outside its limits.**
- It's stamped "Draft" until all of these hold:
  - It closes a stretch, and has no barricade that closes nothing. The warning that a road is still open doesn't hold it back by itself.
  - Enough households have agreed. It needs no signatures if it affects no home.
  - The date, the hours and any rain date are within their limits.
  - It names an organizer and a contact.
  - It has at least three duties, and each has a description and a volunteer.
- The petition sheet needs a closed stretch, a door to ask, and a date, hours and any rain date within their limits. While it has those, it's also what the browser's own Print gives on the Doors tab.
- The sheet has a row for each door that's worth knocking on, and shows nobody's answer. Households that have agreed and those that said no are left off alike.
- Every page of the sheet has the party's title, its date, hours and any rain date, and the "By signing" sentence, since pages can get parted. They're in a strip along the top.
- Both papers give a rain date beside the date. The application says under the closed streets that they'll be closed on that day instead if it rains, and the sheet's "By signing" sentence adds "or on the rain date instead". Without a rain date, neither mentions rain.

Limits:

- The application has its title, date and stamp on its first page only.
- In the sheet's strip, a title of more than three lines is cut short. The heading has it in full.

### Removing, undoing and saving

- **A double-click on a × never removes two rows.** Separate clicks remove a row each, and so do key presses.
- Correcting or removing a signature does nothing if another tab has changed it since the organizer saw it.
- Older saves open, with no rain date. In the oldest, signatures are undated, and every note from a door comes before every signature.
- A saved petition isn't opened if it's damaged, has a barricade twice or off the side streets, or has a signature with a blank name or address, hours that don't run forward, or an impossible place among the knocks. The page then says so, starts with no barricades or signatures, and keeps the old text in the browser's storage, as `petition.unread`. Damaged party details are kept in the same way, as `party.unread`.

Limits:

- Undo covers the barricades, the signatures and the doors, but not the party's details, and only until the page is reloaded. It takes back a refusal with no notice.
- The page offers no way to get a damaged save back, and no backup or export.

## The code

It's all in site/src.

| Where | What's there |
|-|-|
| rules/ | The rules and their claims, with no vars or views. Start with `count`, in consent.stet. |
| draft.stet, details.stet, press.stet | The state: the petition, the party's details, and a press on a barricade. |
| map/, panels/, application/ | The views, for the map, the tabs beside it and the two papers. |
| words/ | The wording that the panels and the papers share. |
| scenes.tests, steps.tests | The scenes that page tests start from, and the steps that they take. |
| dates.tests, refusals.tests, saves.tests | Tests that span the page. The others are beside the code that they test. |

A spec function or a test's model may look like a copy of the code that it checks. Keep them apart, or one slip would change both. A saved petition's barricades have to be on Larkfield's streets, so `stet check` compares any change to the town with saved/.

Of Stet's parts, the page uses the look, data_table, zoomable, undo, icons, tabs, dialog, toasts, menus, tooltips, shortcuts and combobox. The others have no job here, since there are no files, trees or code to show, and nothing to reorder or resize.
