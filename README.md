# Block Party Permit

A street closure application for the made-up neighborhood of Larkfield. It works out from your barricades which homes are affected, and whether enough of those households have agreed. It has no server, and keeps your work in the browser.

1. **Barricades.** Tap a street to put one up, drag it to move it, and tap it to take it down. The list beside the map does the same by keyboard.
2. **Party.** Fill in the date, any rain date, the hours and the cleanup duties.
3. **Signatures.** Type or paste them as they were written. Each says whether it counts, and why not.
4. **Doors.** See who's left to ask, print a sheet for them to sign, and note a yes, a no or that nobody was home.
5. **Application.** Print it, with its map and detour. It's stamped "Draft" until nothing is missing.

"Try an example" loads one that's three households short. Undo covers the barricades, the signatures and the doors, but not the party's details, and only until the page is reloaded. It takes back a refusal with no notice.

    stet run --watch    # serves the page, and needs Node 22.15 or later
    stet test --scripts # some of the tests need Chromium
    stet prove
    stet release        # writes the site to site/dist

It's written in Stet, whose pages are experimental. It has only been tried in Chromium.

## The rules

From [SPEC.md](SPEC.md):

- Every home that loses its way in or out by car is affected.
- A household counts once, however many of its members sign.
- Moving a barricade recalculates the consent that's required.
- Signatures from unaffected homes never help.

Consent is for a date and hours:

- **A household is counted, or printed as agreeing, exactly when it's affected and has a signature for this date and at least these hours, with no refusal since.** If there's a rain date, the signature has to be for that too.
- **Changing the date or hours and changing them back loses nothing.** Moving barricades never voids a signature either, so one counts even for a wholly different closure.
- A signature records the party's date and hours as its form shows them when it's added, even if the council wouldn't allow them. It counts only while the party is on that date, closing no earlier and reopening no later.
- Until the party has a date, and reopens after it closes, nothing counts, and new signatures are undated. So are those in older saves. Once it has both, a button beside the figures dates all the undated ones, as one step for Undo. Nothing else changes what a signature is for.
- Every affected door offers "They said no", with no question asked, and those that have agreed are at the foot of the Doors tab. That withdraws each signature that was added before it and is matched to that household, now or after a correction. Only Undo restores one, though a signature that's added afterwards can count. Correcting or dating a signature doesn't make it newer, and in older saves every note from a door comes before every signature. A household can't be noted as saying no while it isn't affected.
- A signature's result is the first that applies: "No such address" or "Which home?", "Not affected", "Withdrawn", "No date given", "Signed for another time", and then "Counts" for the household's first remaining signature and "Same household" for the rest. "Signed by" names only those last two kinds.
- An affected household that hasn't agreed shows its latest answer: "Said no", "Nobody was home", or "Needs to sign again" if that was a signature, dated or not. "Ask again" turns "Said no" into "Not asked yet", and "Nobody's home" replaces it too. All but "Said no" are doors worth knocking on.
- The petition sheet has a row for each of those doors, and shows nobody's answer. Households that have agreed and those that said no are left off alike. It needs a closed street, an allowed date and hours, no rain date that's outside its limits, and a door to ask. While it has those, it's also what the browser's own Print gives on the Doors tab.
- Every page of the sheet has the party's title, its date, hours and any rain date, and the "By signing" sentence, since pages can get parted. They're in a strip along the top, where a title of more than three lines is cut short. The heading has it in full. The application has its title, date and stamp on its first page only.
- **The page can't know what an older sheet said, or when it was signed.** It takes a signature to be for the party as it stands, and to be newer than every refusal that's been noted. So enter a sheet's signatures before you change the date, the rain date or the hours, and before you note a later refusal.

A list can be pasted again:

- **A pasted line that repeats a signature never changes who has agreed,** unless "These people have signed again" is ticked. A line is left out if a signature from before the paste has the same name and household, whatever its result, and the notice says how many were added and left out. Names are compared as for the "Same name" warning. The box starts unticked each time, and adds every line. The form and the doors always add a signature.
- Some repeats can't be caught, and are added as new signatures: a name that's spelled another way, a line whose signature has been removed or corrected to another name or household, and a line that's twice in one paste. So is a line whose address fits no household or two, though that counts for nobody until it's corrected.

A party may have a rain date, with the same hours, barricades and duties:

- **An application is never "Ready to file" with a rain date that's outside its limits.** It has to be 1 to 14 days after the party's date, and no more than 365 days from today. Otherwise the Party tab names each limit that it misses, "The date is allowed" isn't ticked, and there's no petition sheet. Until the party has a date, only the 365 days are checked.
- **Without a rain date, every figure and stamp is what it would be if the page had no such field,** and neither the application nor the sheet mentions rain.
- The application and the sheet give it beside the date, and the application says under the closed streets that they'll be closed on that day instead if it rains. The sheet's "By signing" sentence adds "or on the rain date instead".
- It's one of the party's details, so Undo doesn't cover it, and it stays as it was typed when the party moves. Older saves and the example have none.
- A signature records the rain date along with the date and hours, and so does dating an undated one. While the party has a rain date, a signature that was given with another, or with none, shows "Signed for another time", so choose it before collecting any. Clearing the rain date voids no signature, and changing it back loses nothing. A signature doesn't count for a party that has been moved to its rain date.

The spec leaves the rest open, so these are this page's choices:

- 75% of the affected households have to agree, rounded up. Each half of a duplex is a household.
- A way in or out leads from or to the edge of the map. Cars obey one-way streets, and can turn round anywhere on a two-way street. The two main roads can't be barricaded.
- A saved petition isn't opened if it's damaged, has a barricade twice or off the side streets, or has a signature with a blank name or address, hours that don't run forward, or an impossible place among the knocks. Blank means empty or only spaces, as it does in the forms, which take an invisible character such as a zero-width space for a letter. If one isn't opened, the page says so, starts with no barricades or signatures, and keeps the old text in the browser's storage, as `petition.unread`. Damaged party details are kept in the same way, as `party.unread`. The page offers no way to get either back, and no backup or export.
- A stretch of street is *closed* if it has a barricade of its own and no car can get into or out of it. An application has to close something, but needs no signatures if that affects no home.
- A barricade *closes nothing* if it doesn't stand at a closed stretch, and the list of closures would be the same without it. It's labeled "Closes nothing yet", and the application is a draft until its closure is finished or it's taken down. The checklist gives its number and place. The warning that a road is still open doesn't hold an application back by itself.
- A pasted line has a name, then a tab or else a comma, and then an address. Tabs and spaces at its end are ignored, and one that starts with a tab has no name, so the list is refused. "Okafor, Ada" with only a tab after it can't be told from a name and an address, so it's added and shows "No such address".
- An address that fits two households, such as "3 Maple", or none counts for nobody until it's corrected. Names aren't checked against any register, so even "-" or "not home" counts as one.
- An address fits nobody if it has something else beside it, such as a "No" in another column of a pasted list, or an initial in front. A dash beside it is ignored, though. "Flat 14, Maple Street" isn't 14 Maple Street. A unit that comes first needs its word, as in "Apt B, 11 Maple".
- One name counts at several addresses, since two neighbors can share a name. The signature list shows "Same name at another address" on each signature that's matched to a household while another with the same name is matched to a different one, affected or not. Names are the same if they differ only in upper and lower case or in extra spaces, so accents count. The warning changes no result, figure or stamp, and isn't printed or on the checklist, so one person can sign for a whole street.
- **A tap never moves a barricade.** A press that never gets 5 px from where it began is a tap, wherever on the barricade it lands. A pinch with a finger on a barricade drags it, and doesn't zoom.
- **A double-click on a × never removes two rows.** Separate clicks remove a row each, and so do key presses.
- A refusal takes a door off the list, and doesn't lower what's required. It outlasts a change of date or hours.
- A detour's directions start a new line at each change of street, and wherever a street turns a corner. **No line sends a driver at a barricade or the wrong way down a one-way street.** The last says "Rejoin" only where a driver can carry on along that street, onward from the part that the detour went round, to its next junction. Otherwise it's "Detour ends on", with the street of the line before. A title's direction is from the detour's start to its end, which may not be the way that the street runs there.
- The date has to be 14 to 365 days off, and the hours between 8 am and 10 pm. The organizer has to give a name and a contact, and every duty needs a volunteer.

## What's proved

The claims are in site/src/rules. Four limits apply to all of them:

- **They're about what was entered.** A signature is taken to be for the party as it stood when the signature was entered or dated, and to be newer than every refusal noted before it was entered. So an old signature that's typed again, or whose repeat a paste can't catch, counts as new consent, even from a household that has since said no.
- **They're about the answers, and not how those are shown.** The wording, the map, what's printed and saving are only tested.
- **Reading text is only tested.** That covers splitting an address into its number, unit and street, telling whether two names are the same, and telling whether a field is blank, though an empty one never counts as filled in.
- **They hold whenever the code returns an answer.** That it doesn't panic or hang is only tested, except where this says more.

The rules are:

- **Barricades.** Whatever the organizer does, each is on one of Larkfield's side streets, and no two are in one place. That's checked as a saved petition is opened. Putting one up, moving it or taking it down changes nothing else in the petition. (petitions.stet)
- **Signatures.** Each has a name and an address, which is checked as it's added, corrected or opened from a save. Adding, correcting or removing one changes nothing else in the petition, and can't panic if the name and address are there. A correction or a removal does nothing if the signature has changed since the organizer saw it. (petitions.stet)
- **What a signature is for.** A party can be signed for exactly when it has a date and reopens after it closes. A new signature records the date, the hours and any rain date, and a correction never changes those. Dating the undated signatures changes no others. (parties.stet, petitions.stet)
- **Which came first.** A new signature comes after every note from a door so far, and correcting or dating it doesn't make it newer. A new note comes after every signature so far, and erases no signature and no earlier knock. (petitions.stet)
- **Pasting.** A paste adds exactly the lines that repeat no earlier signature's name and household, or every line if its people have signed again, and changes nothing else in the petition. Without that tick, a household whose only lines are repeats has agreed afterward exactly if it had before, whenever the party is. (pasting.stet)
- **Affected homes.** A household is affected exactly when there's no legal drive to it from outside, or none from it to the outside. Adding a barricade never makes one unaffected. (access.stet, routes.stet)
- **The closure.** Every stretch that's listed is closed, and every closed one is listed, apart from the last 10 m of a street where it meets a listed one. A home's label says truly whether it has a way in, has a way out, and is on a listed stretch. A barricade is said to close nothing exactly when that's so, and taking one of those down leaves every listed stretch closed. (closure.stet)
- **Addresses.** A signature is matched to a household exactly when its number, unit and street fit that household and no other. An address with two different numbers among its words is matched to none. (addresses.stet)
- **Consent.** (consent.stet)
  - A household has agreed exactly when it's affected and has a signature for this date, any rain date and at least these hours, with no refusal since. So everyone who's counted has signed for the whole time, on either day. That needn't have been for the same barricades.
  - What's required is the fewest households that make three quarters of those affected.
  - One more signature changes neither the count nor what's required if its household has already agreed or isn't affected, or if it's undated, for another time or matched to nobody.
  - A household that has just said no is neither counted nor on the list of doors, and no other household's consent changes.
  - Clearing the rain date loses nobody's consent.
- **Doors.** The doors left to ask are exactly the affected households that haven't agreed, apart from those marked "Said no". One of them needs to sign again exactly when it has a signature with no knock noted since. Consent is called out of reach exactly when all of them together wouldn't be enough. (consent.stet)
- **The lists agree with the figures.** Each signature's result is true, and as many say "Counts" as households have agreed. Each household's answer matches the figures, as do how many more are needed and how many said no. A household is "Signed by" exactly the people whose consent stands. (consent.stet)
- **Shared names.** A signature gets the warning exactly when it's matched to a household and one with the same name is matched to another. Names have no part in who has agreed. (namesakes.stet, consent.stet)
- **The rain date** is said to miss a limit exactly when it does. No application is ready unless its rain date, if it has one, is 1 to 14 days after the party and 14 to 365 days from today. (parties.stet, permit.stet)
- **Being ready.** An application is ready exactly when all of these hold. (permit.stet, parties.stet)
  - It closes a stretch, and has no barricade that closes nothing.
  - Enough households have agreed.
  - The date, the hours and any rain date are within their limits.
  - It names an organizer and a contact.
  - It has at least three duties, and every duty has a description and a volunteer.
- **The sheet** can be printed exactly when a stretch is closed, the date, the hours and any rain date are within their limits, and there's a door to ask. The reason that's given when it can't is only tested. (permit.stet)
- **Detours.** (trips.stet, detours.stet)
  - A junction is *open* if cars have a way in and a way out. A trip along a street is *blocked* if there's a barricade between one open junction and the next. So a barricade with no open junction on one side of it gets no detour, as with Mill Lane and Tanner Row in the example.
  - Every blocked trip that has a way round gets a detour, and nothing else does. It follows a shortest way, from where that leaves the street to where it comes back.
  - No detour's route crosses a barricade or goes the wrong way down a one-way street.
  - A detour is marked to rejoin its street exactly when a car may drive onward along that to the next junction. Putting the route and that mark into words is only tested.
- **"No entry" signs** are at exactly the turnings from a place with a way in and out to one with no way out. (detours.stet)

## What's only tested

- Splitting a written address into its parts. That's tried on every household in generated layouts, with stray words beside it, and on every mix of a number up to 36, a unit, a name and a kind of street.
- Reading a pasted list, the notice that follows it, completing an address, and that a corrected signature has the name and the address that were typed. What a paste leaves out is also tried on generated lists, with several spellings.
- That changing the date, the rain date or the hours and changing them back loses nothing, and that older saves open. Results and answers are also compared with a plain diary, on generated signatures, knocks, corrections and changes of time.
- What the application and the sheet say about rain, and that they say nothing without a rain date.
- What's on every page of the sheet. test/sheet_pages.mjs prints it to PDF in Chromium, on Letter and A4, and reads each page. Another browser may not repeat the strip.
- That the sheet shows nobody's answer, that chevrons miss the street names, and that the zoom buttons hide no street or home while the whole map shows.
- That in Larkfield every blocked trip does have a way round. Detours are also compared with a plain model, on generated barricades.
- The wording. A test follows the printed directions, the last line included, round generated barricades and round any one or two. Another measures out each barricade's place. Closures and signs have examples.
- Where more barricades are needed.
- That the page works with any saved petition that opens, which is tried on one that's full of odd values.
- Larkfield's own layout.
- The page: that it passes the rules the right values, draws their answers and keeps them up to date, and taps, double-clicks, dragging with one finger or two, searching, undo, saving and printing.

## The code

In site/src, rules/ has no vars or views. draft.stet and details.stet hold the state, and map/, panels/ and application/ draw it. A saved petition's barricades have to be on Larkfield's streets, so `stet check` compares any change to the town with saved/.

Of Stet's parts, it uses the look, data_table, zoomable, undo, icons, tabs, dialog, toasts, menus, tooltips, shortcuts and combobox. The others have no job here, since there are no files, trees or code to show, and nothing to reorder or resize.
