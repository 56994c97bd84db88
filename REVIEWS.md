# Reviews

## 2027-01-08, at 2e61132

One small bug, in how names are drawn. None was found in the rules, in copying or in saving.

### Bugs

**1. With Hebrew or Arabic names, "(absent)" is drawn beside someone who is present.**

- **Input:** On a new sheet, rename Wren to `דנה` (Dana) and Odo to `יוסי` (Yossi). Choose Lockpicking for Dana, and press her copy button twice. In the roll call, mark Yossi absent. Look at the line under Sealed door.
- **Right answer:** From the left, Dana, then Yossi with "(absent)" beside him, then "and Isolde", as with Latin names. The line is there to say who handles the obstacle and which of them is away.
- **What it did:** The two names change places. From the left, it draws Yossi, a comma, Dana, "(absent)" and "and Isolde", so Dana looks absent and Yossi present. The handout does the same, tried with `ليلى` and `عمر`. The page's text is in the right order, so it shows only in a picture. The Absent stamp and the roll call name the right person.

### For the owner to decide

README.md gives each of these, and each was tried.

- **Should a copy ever be refused?** The ticket turns a button off only for a blank original or a full party. The page also refuses a copy that would leave the party impossible, as the brief does for an option. On a new sheet, choose Hedge Doctor for Wren and copy her twice: "Copy to Bram" is then off, with "Leaves the door short". While the party is impossible, every copy is off.
- **Should an edit undo another tab's edit without a word?** Open Edit on one obstacle in two tabs. Change its skill from Ropework to Droving in one, and save. Change only its name in the other, and save. The skill is Ropework again, and neither tab says so.
- **Is going back to a version from before own obstacles ever likely?** With one of them ticked, that version (887e73c) warns and shows a blank sheet. After one press there, today's page shows no party and no own obstacles either. With it unticked, the party survives, but one press drops the obstacle with no warning.
- **Should names that only look alike be told apart?** "Old Tom" with one space and with two aren't numbered, and "Sealed door" with two spaces is accepted beside the guild's. A name that's only a zero-width space, which README.md doesn't mention, is accepted too, for a character or an obstacle.

The two losses that the owner has already accepted happen as described: Erase party followed by a reload, and two tabs that save in the same millisecond (10 tries of 10).

### What was tried

All of it was on the built page, in Chromium. No real phone, screen reader or printer was used.

- **The rules.** Twelve random sessions of 150 steps ticked, copied, filled in, erased, undid, redid, reloaded, marked absences, and added, edited and removed obstacles. After each step, a separately written solver checked all 80 options, the copy buttons, the obstacles' warnings, the verdict, the roll call and that the advice works. They always agreed.
- **Speed.** A new search for hard sheets, with up to sixteen obstacles and partly filled parties. On the five hardest, the slowest press took 0.3 s of processor time.
- **Doing things twice.** Double clicks on Copy, Remove, Add and Cancel, holding Enter on Copy, and repeated taps at a phone's size. A double click on Copy makes two copies. The others act once.
- **Saved work.** A killed browser, a press just as it reopens, saved text that's cut short or invalid, full storage, two tabs, and a tab that hasn't heard of a change.
- **Odd text.** Markup, quotes, control characters, 30 emoji, "Straße" against "STRASSE", and right-to-left names.
- **The claims.** Two slips were planted in a scratch copy: a copy button that renames a character, and a copy that wipes the saved names and absences. Both pass `stet prove`, and the tests catch both. README.md had called this checked by the compiler.

## 2027-01-08, a second review, at 87e5c4f

This one looked where the first didn't. It found two small bugs, both in how the page is drawn for someone with poor sight, and none in the rules, the reasons or saving. The code hasn't changed, so the first review's bug and questions still stand.

### Bugs

**1. In a high-contrast theme, closed options aren't struck out.**

- **Input:** Turn on forced colors, as a Windows contrast theme does. In Chromium's DevTools, that's Rendering, and then "forced-colors: active". On a new sheet, choose Lockpicking for Wren, and look at her callings.
- **Right answer:** Barrow Clerk, Fen Pilot, Hedge Doctor and Well Digger have a line through them. README.md says "Options are struck out as they close", and seeing them close is the point of the page.
- **What it did:** None has a line, in a light theme or a dark one, and their names look just like the open Latchwright and Roofrunner. Only a fainter box and the words of the small print tell them apart. The dots beside an obstacle are never filled either, so one that's covered twice shows two empty rings.

**2. With a larger font size in the browser, the names of the callings and skills stay small.**

- **Input:** Set the browser's font size to 24 ("Very large") in place of 16, and open a new sheet.
- **Right answer:** The options' names grow with the text around them, and stay larger than their small print. They're what she has to read to choose.
- **What it did:** All 80 stay at 16 px, while the small print under each grows from 12 px to 18, and the obstacles' names from 16 to 25. The clerk's buttons, the sentences on the roll call's cards and the bylaws' bold lines stay at 16 px too.

### For the owner to decide

- **Should the page open from a file, or from a folder of a site?** The brief and README.md say that there's no server, but the built page has to be at the top of a web site. Opened from disk, it says only "This page doesn't run from a file. Put it on a web server." Served under /party/, it says only "This page did not load fully." README.md mentions neither.
- **Should a tooltip take a click that's meant for the option under it?** Rest the pointer on Tamsin's Droving, and its tooltip covers Bram's. Move quickly onto Bram's, and the tooltip stays, so the first click chooses nothing. The second works.
- **Is 20 characters enough for a character's name?** Paste "Tamsin of the Long Marshes", and she is "Tamsin of the Long M", without a word. README.md gives only the obstacles' limit of 30.

### What was tried

All of it was on the built page, in Chromium. No real phone, screen reader, printer or Windows machine was used.

- **The reasons' words.** In four random sessions of 150 steps, a separately written solver checked the short reason of every closed option, about 29,000 in all, and the full reason wherever it blames obstacles or says which skill to untick. All were true.
- **Stale drawing.** After each of those steps, the sheet and the note were compared with a freshly loaded tab's, and always said the same. The Edit form always opened with what was last saved.
- **Saved work.** A clock that's 400 days out either way and then put right, four crashes in a row, closing the tab straight after a press, Back to a cached page, a frozen tab, plain HTTP, and site data that's blocked or cleared. Nothing was lost unless it was blocked, which the page says, or cleared.
- **Getting work back.** Undo after Erase party outlasts opening a second tab, leaving and coming Back, and printing. It also outlasts a rename or an absence in another tab, though README.md says that a change there clears it. Of 1,100 steps, the last 1,000 undo and redo.
- **Typing.** Japanese input, typing at the start of a name, Ctrl+Z in one, half an emoji, a letter with 5,000 accents, and dragging a selection out of the form.
- **Presses that might land elsewhere.** A second click on Add or Cancel, up to 0.45 s late, never reached the option behind the form. In random presses at four sizes of window, no control moved to put another under the finger.
- **Paper and looks.** PDFs on A4 and Letter, upright and sideways, in dark mode and with a toast showing, are whole. With the obstacle's form open, only the form is printed. Dark mode and a window of 320 by 256 are usable.
