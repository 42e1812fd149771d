# Block Party Permit

A street closure application for the made-up neighborhood of Larkfield. It works out from your barricades which homes are affected, and whether enough of those households have agreed. It has no server, and keeps your work in the browser.

1. **Barricades.** Tap a street to put one up, drag it to move it, and tap it to take it down. The list beside the map does the same by keyboard.
2. **Signatures.** Type or paste them as they were written. Each says whether it counts, and why not.
3. **Doors.** See who's left to ask, and note a yes, a no or that nobody was home.
4. **Party.** Fill in the date, the hours and the cleanup duties.
5. **Application.** Print it, with its map and detour. It's stamped "Draft" until nothing is missing.

"Try an example" loads one that's three households short. Undo covers the barricades, the signatures and the doors, but not the party's details.

    stet run --watch    # serves the page, and needs Node 22.15 or later
    stet test           # some of the tests need Chromium
    stet prove
    stet release        # writes the site to site/dist

It's written in Stet, whose pages are experimental. It has only been tried in Chromium.

## The rules

From [SPEC.md](SPEC.md):

- Every home that loses its way in or out by car is affected.
- A household counts once, however many of its members sign.
- Moving a barricade recalculates the consent that's required.
- Signatures from unaffected homes never help.

The spec leaves the rest open, so these are this page's choices:

- 75% of the affected households have to agree, rounded up. Each half of a duplex is a household.
- A way in or out leads from or to the edge of the map. Cars obey one-way streets, and can turn round anywhere on a two-way street. The two main roads can't be barricaded.
- A stretch of street is *closed* if it has a barricade of its own and no car can get into or out of it. An application has to close something, but needs no signatures if that affects no home.
- An address that fits two households, such as "3 Maple", or none counts for nobody until it's corrected. Names aren't checked against any register.
- A refusal takes a door off the list, and doesn't lower what's required. A signature from that household outweighs it.
- The date has to be 14 to 365 days off, and the hours between 8 am and 10 pm. The organizer has to give a name and a contact, and every duty needs a volunteer.

## What's proved

These hold for any streets, barricades and signatures, whenever the code returns an answer. The claims are in site/src/rules.

- A household is affected exactly when there's no legal drive to it from outside, or none from it to the outside. Adding a barricade never makes one unaffected. (access.stet, routes.stet)
- The households that have agreed are exactly the affected ones that some signature was matched to. One more signature changes neither the count nor what's required if it's from a household that has signed, from an unaffected home, or matched to none. The matching itself is only tested. (consent.stet)
- What's required is the fewest households that make three quarters of those affected. The doors left to ask are exactly the affected ones that have neither signed nor refused. (consent.stet)
- An application is never ready without that consent, or with a date or hours outside the limits. (permit.stet, parties.stet)
- No detour crosses a barricade or goes the wrong way down a one-way street. (detours.stet)

## What's only tested

- Matching a written address to a household, and reading a pasted list.
- Which stretches are closed, which of the four labels an affected home gets, and where more barricades or a "No entry" sign are needed.
- That every interrupted through street gets a detour, where that begins and ends, and its directions.
- That an application needs a closure, an organizer and volunteers, and is ready once it has everything.
- Larkfield's own layout.
- The page: that it draws these answers and keeps them up to date, and dragging, undo, saving and printing.

## The code

In site/src, rules/ has no vars or views. draft.stet and details.stet hold the state, and map/, panels/ and application/ draw it.

Of Stet's parts, it uses the look, data_table, zoomable, undo, icons, tabs, dialog, toasts, menus, tooltips, shortcuts and combobox. The others have no job here, since there are no files, trees or code to show, and nothing to reorder or resize.
