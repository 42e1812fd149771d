# Reviews

## January 8, 2027, at 3f1d624

I drove the built page in Chromium, with today set to March 1, 2027. Unless a case says otherwise, the party's details are in order, for April 3 from 2 pm to 8 pm. I found two bugs, and neither changes who's affected or who has agreed.

### Bugs

**1. The detour for a one-way street ends by sending drivers the wrong way into it.**

- Input: put barricades on Mill Lane 30 m and 50 m south of Orchard Avenue. Paste a signature for each of 1 to 6 Mill Lane, and open the application.
- Right answer: the directions end on Maple Street, and say nothing that a driver can't legally do. Mill Lane is one-way southbound and ends there, so the only way to rejoin it is against the arrows, toward the party. README.md says that no detour goes the wrong way down a one-way street.
- What it did: it's stamped "Ready to file", and the detour reads "Follow Orchard Avenue east for 80 m", "Follow Orchard Avenue south for 120 m", "Follow Maple Street west for 80 m", **"Rejoin Mill Lane"**. The chevrons on the map are right.
- The other two one-way streets do the same. Barricades on Chapel Lane 10 m and 30 m west of Birch Street give "Rejoin Chapel Lane" from Station Road. On Tanner Row, 10 m and 30 m south of Maple Street, they give "Rejoin Tanner Row" from Harbor Road.

**2. A double-click on a duty's × erases the next duty too, for good.**

- Input: on the Party tab, add the duties "Wash off the chalk" for June and "Return the tables" for Walt. Double-click the × beside the first. I tried 50, 150 and 300 ms between the clicks.
- Right answer: only "Wash off the chalk" goes, since that's the one that was pointed at. A double-click on a signature's × removes just that signature.
- What it did: both duties and their volunteers are erased, with no notice. Undo doesn't cover duties, and they're still gone after a reload.
- The list of barricades does the same, though Undo brings those back. In the example, a double-click on barricade 1's × takes down both of Maple Street's, and the figures go from 35, 27 and 24 to 18, 14 and 11.

### For the owner to decide

README.md names the first six, or the rule that they follow from. Each could hurt someone. "Wren Court" means a barricade 10 m north of Maple Street, with signatures pasted for numbers 1 to 4, which is "Ready to file".

1. **Pasting a list again overrides a refusal.** On Wren Court, note that number 1 said no, and 3 have agreed. Paste the same list again, as one might after adding a line to it. Now 4 have agreed, with no warning, and the "Ready to file" application says "Signed by Ada" for the household that refused. The others read "Signed by Bo and Bo". Should a repeated line be flagged?
2. **The same paste gives consent for a day that nobody saw.** On Wren Court, add a rain date of April 10, and 0 have agreed. Paste the old list again, and it's "Ready to file".
3. **The sheet's pledge doesn't cover the rain date.** It says "on this date" under two dates, and its signatures are counted for both. This goes with the open question at the top of README.md.
4. **Only an affected household can say no.** On Wren Court, take the barricade down, and number 1's door offers only "Close". So a change of mind can't be noted then, and its signature stands if the barricade goes back. The organizer has to find and remove the signature.
5. **One person can sign for the whole street.** "Ada" at 1 to 4 Wren Court is "Ready to file". The warning is only on the Signatures tab, and not on the checklist.
6. **A damaged save can't be got back.** With its last nine characters cut off, the page says so and starts with no barricades or signatures. It offers no backup or export, and the party's details have no Undo.
7. **A dash in another column is ignored.** A pasted row of "Ada", "1 Wren Court" and "-", with tabs between, counts. In a spreadsheet that may mean "hasn't signed". README.md says that an address fits nobody if it has something else beside it.
8. **Undo takes back a refusal with no notice.** After number 1 says no, Ctrl+Z on the Application tab turns "Draft" into "Ready to file". Undoing a change to the signatures does get a notice.
9. **A detour's title can name a direction that the street doesn't run in there.** Barricade all three sides of the junction of Maple Street and Orchard Avenue. The detours are "Orchard Avenue, southbound" and "Orchard Avenue, westbound", and the second is for drivers going north from Harbor Road.

### What else I tried, and found right

- 200 random sets of barricades and signatures, against a separate model. The figures, and each household's effect and answer on the application, all matched.
- About 40 ways to write an address, Enter in the address box, and names with markup, a NUL, half an emoji or a change of text direction, through a reload.
- Rain dates typed by key: too late, half typed, April 31, and years of two and five digits. One that can't be read is dropped, with a notice. Also five time zones, and Ctrl+Z in the party's fields.
- The sheet as a PDF on Letter, A4 and A5, with 35 and 89 rows. Every row is there, and every page has the title, the rain date and the pledge. A door's tooltip or open dialog doesn't put its answer on the sheet.
- Typing with a second tab open, full storage, double-clicks in the dialogs, and a phone's width.
- 5,000 signatures, with which a paste, a reload and a drag each took under a second.

I didn't try other browsers, or touch.
