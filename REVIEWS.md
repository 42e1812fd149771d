# Reviews

## January 8, 2027, at 3f1d624

I drove the built page in Chromium, with today set to March 1, 2027. Unless a case says otherwise, the party's details are in order, for April 3 from 2 pm to 8 pm. I found two bugs, and neither changes who's affected or who has agreed.

### Bugs

**1. The detour for a one-way street ends by sending drivers the wrong way into it.**

- Input: put barricades on Mill Lane 30 m and 50 m south of Orchard Avenue. Paste a signature for each of 1 to 6 Mill Lane, and open the application.
- Right answer: the directions end on Maple Street, and say nothing that a driver can't legally do. Mill Lane is one-way southbound and ends there, so the only way to rejoin it is against the arrows, toward the party. README.md says that no detour goes the wrong way down a one-way street.
- What it did: it's stamped "Ready to file", and the detour reads "Follow Orchard Avenue east for 80 m", "Follow Orchard Avenue south for 120 m", "Follow Maple Street west for 80 m", **"Rejoin Mill Lane"**. The chevrons on the map are right.
- The other two one-way streets do the same. Barricades on Chapel Lane 10 m and 30 m west of Birch Street give "Rejoin Chapel Lane" from Station Road. On Tanner Row, 10 m and 30 m south of Maple Street, they give "Rejoin Tanner Row" from Harbor Road.

**2. A double-click on a duty's × erases the next duty too, for good.**

- Input: on the Party tab, add the duties "Wash off the chalk" for June and "Return the tables" for Walt. Double-click the × beside the first. I tried 50, 150 and 300 ms between the clicks.
- Right answer: only "Wash off the chalk" goes, since that's the one that was pointed at. A double-click on a signature's × removes just that signature.
- What it did: both duties and their volunteers are erased, with no notice. Undo doesn't cover duties, and they're still gone after a reload.
- The list of barricades does the same, though Undo brings those back. In the example, a double-click on barricade 1's × takes down both of Maple Street's, and the figures go from 35, 27 and 24 to 18, 14 and 11.

### For the owner to decide

README.md names the first six, or the rule that they follow from. Each could hurt someone. "Wren Court" means a barricade 10 m north of Maple Street, with signatures pasted for numbers 1 to 4, which is "Ready to file".

1. **Pasting a list again overrides a refusal.** On Wren Court, note that number 1 said no, and 3 have agreed. Paste the same list again, as one might after adding a line to it. Now 4 have agreed, with no warning, and the "Ready to file" application says "Signed by Ada" for the household that refused. The others read "Signed by Bo and Bo". Should a repeated line be flagged?
2. **The same paste gives consent for a day that nobody saw.** On Wren Court, add a rain date of April 10, and 0 have agreed. Paste the old list again, and it's "Ready to file".
3. **The sheet's pledge doesn't cover the rain date.** It says "on this date" under two dates, and its signatures are counted for both. This goes with the open question at the top of README.md.
4. **Only an affected household can say no.** On Wren Court, take the barricade down, and number 1's door offers only "Close". So a change of mind can't be noted then, and its signature stands if the barricade goes back. The organizer has to find and remove the signature.
5. **One person can sign for the whole street.** "Ada" at 1 to 4 Wren Court is "Ready to file". The warning is only on the Signatures tab, and not on the checklist.
6. **A damaged save can't be got back.** With its last nine characters cut off, the page says so and starts with no barricades or signatures. It offers no backup or export, and the party's details have no Undo.
7. **A dash in another column is ignored.** A pasted row of "Ada", "1 Wren Court" and "-", with tabs between, counts. In a spreadsheet that may mean "hasn't signed". README.md says that an address fits nobody if it has something else beside it.
8. **Undo takes back a refusal with no notice.** After number 1 says no, Ctrl+Z on the Application tab turns "Draft" into "Ready to file". Undoing a change to the signatures does get a notice.
9. **A detour's title can name a direction that the street doesn't run in there.** Barricade all three sides of the junction of Maple Street and Orchard Avenue. The detours are "Orchard Avenue, southbound" and "Orchard Avenue, westbound", and the second is for drivers going north from Harbor Road.

### What else I tried, and found right

- 200 random sets of barricades and signatures, against a separate model. The figures, and each household's effect and answer on the application, all matched.
- About 40 ways to write an address, Enter in the address box, and names with markup, a NUL, half an emoji or a change of text direction, through a reload.
- Rain dates typed by key: too late, half typed, April 31, and years of two and five digits. One that can't be read is dropped, with a notice. Also five time zones, and Ctrl+Z in the party's fields.
- The sheet as a PDF on Letter, A4 and A5, with 35 and 89 rows. Every row is there, and every page has the title, the rain date and the pledge. A door's tooltip or open dialog doesn't put its answer on the sheet.
- Typing with a second tab open, full storage, double-clicks in the dialogs, and a phone's width.
- 5,000 signatures, with which a paste, a reload and a drag each took under a second.

I didn't try other browsers, or touch.

## January 8, 2027, at c311010

The code is the same as in the review above, so I looked where that one didn't: touch, zoom, the keyboard, the printed application and the advice on barricades. I drove the built page in Chromium, with the same date and party. I found one new bug, and that the first bug above is wider than it says. Neither gives a wrong figure for the barricades and signatures as they stand.

### Bugs

**1. Detours for two-way streets can end by sending drivers back toward the party too.** Bug 1 above, and README.md, say this only of one-way streets.

- Input: put barricades on Maple Street 10 m and 30 m east of Station Road, and open the application.
- Right answer: the westbound detour ends on Station Road. Maple Street ends there, so the only way to rejoin it is to turn east, at a barricade that's 10 m away.
- What it did: it's stamped "Ready to file", and "Maple Street, westbound" ends with "Follow Station Road north for 60 m", **"Rejoin Maple Street"**.
- The example does the same. "Maple Street, eastbound" says to rejoin Maple Street from Orchard Avenue, where it runs only west, to barricade 2.

**2. A tap near the end of a barricade at a junction can move it to another street.**

- Input: load the example in a window of 1366 by 768. Press on the right-hand end of barricade 3's striped board, 17 px right of its middle and 4 px below. Let the mouse slip 1 px to the right, and let go.
- Right answer: it's taken down, as it is without the slip. The page says "tap it to take it down", and the pointer never left the barricade.
- What it did: the barricade jumps from Mill Lane to "Maple Street, 10 m east of Mill Lane", and that's saved. Undo covers it.
- A finger does the same on a screen 390 px wide, where it need only land 6 px right of the middle and 4 px below, and slip by 1 px. So does a barricade at the mouth of Wren Court, which ends up across Maple Street.

### For the owner to decide

README.md names the first four, or the rule that they follow from. "Wren Court" is as above.

1. **A signature counts for a closure that its signer never saw.** With only Wren Court barricaded, signatures for 1 and 2 Birch Street are "Not affected". Take that barricade down, and close Birch Street 10 m and 30 m south of Orchard Avenue. It's "Ready to file" on those two signatures, with no warning, though the sheet's pledge is to "this closure".
2. **Anything in a pasted list's name column is a signature.** Paste "-", "?", "not home" and a zero-width space as the names for 1 to 4 Wren Court, as from a spreadsheet with a row for each door. It's "Ready to file", and says "Signed by not home".
3. **"Nobody's home" wipes out "Said no".** On Wren Court, note that number 5 said no, and then that nobody was home. The application tells the council "Nobody was home", and the door is back on the sheet. Should a refusal stand until "Ask again" or a new signature?
4. **A slip on "They said no" can't be taken back after a reload.** It takes one tap, with no question. On Wren Court, tap it for number 1 and reload. Undo is off, and "Ask again" leaves 3 agreed, so the signature has to be entered again.
5. **A pinch moves a barricade if either finger lands on one.** In the example on a phone, put one finger on the map and then another on barricade 1, and spread them. The map doesn't zoom. The barricade is dragged past Birch Street, and the figures go from 35, 27 and 24 to 18, 14 and 11, with no notice. Undo covers it.
6. **Only the application's first page has its title, date and stamp.** The example prints on three pages of Letter, and the organizer signs the third, which doesn't say what it's for or that it's a draft. The sheet repeats its heading since pages can get parted.

### What else I tried, and found right

- The advice on barricades, for all 657 pairs on one street and 1,200 random sets. Every pair closed its street, at once or after "Add barricades". That button always closed something new, and never added one that closes nothing. In 18 of the random sets it then offered more.
- Emulated touch: a tap on each of the 82 places for a barricade, dragging, scrolling, pinching, and a double tap on each of the example's 35 affected homes.
- Dragging and panning while zoomed in, Escape during a drag, dropping off the map, and moving a barricade from the list by keyboard.
- The application as a PDF with 89 households, on Letter both ways, A4 and A5, where every row is there. Also the example's, in dark mode and straight after an Undo's notice.
- Searching, sorting and paging the signatures, removing the last page's only row, and Enter with the mouse resting on another suggested address.
- Pasted lists with a header, quotes, "Jr.", "14½", "12-14", wide digits, and "FALSE", "0" or "❌" in a third column. None was credited to the wrong home.
- Coming back by the Back button, or to a frozen tab, after another tab's changes. Also blocked storage, the notice running out at midnight, half-erased dates and times, an input method, and five browser languages.

I didn't try other browsers, a real phone or a screen reader.
