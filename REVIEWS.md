# Reviews

## 2027-01-08, at 2e61132

One small bug, in how names are drawn. None was found in the rules, in copying or in saving.

### Bugs

**1. With Hebrew or Arabic names, "(absent)" is drawn beside someone who is present.**

- **Input:** On a new sheet, rename Wren to `דנה` (Dana) and Odo to `יוסי` (Yossi). Choose Lockpicking for Dana, and press her copy button twice. In the roll call, mark Yossi absent. Look at the line under Sealed door.
- **Right answer:** From the left, Dana, then Yossi with "(absent)" beside him, then "and Isolde", as with Latin names. The line is there to say who handles the obstacle and which of them is away.
- **What it did:** The two names change places. From the left, it draws Yossi, a comma, Dana, "(absent)" and "and Isolde", so Dana looks absent and Yossi present. The handout does the same, tried with `ليلى` and `عمر`. The page's text is in the right order, so it shows only in a picture. The Absent stamp and the roll call name the right person.

### For the owner to decide

README.md gives each of these, and each was tried.

- **Should a copy ever be refused?** The ticket turns a button off only for a blank original or a full party. The page also refuses a copy that would leave the party impossible, as the brief does for an option. On a new sheet, choose Hedge Doctor for Wren and copy her twice: "Copy to Bram" is then off, with "Leaves the door short". While the party is impossible, every copy is off.
- **Should an edit undo another tab's edit without a word?** Open Edit on one obstacle in two tabs. Change its skill from Ropework to Droving in one, and save. Change only its name in the other, and save. The skill is Ropework again, and neither tab says so.
- **Is going back to a version from before own obstacles ever likely?** With one of them ticked, that version (887e73c) warns and shows a blank sheet. After one press there, today's page shows no party and no own obstacles either. With it unticked, the party survives, but one press drops the obstacle with no warning.
- **Should names that only look alike be told apart?** "Old Tom" with one space and with two aren't numbered, and "Sealed door" with two spaces is accepted beside the guild's. A name that's only a zero-width space, which README.md doesn't mention, is accepted too, for a character or an obstacle.

The two losses that the owner has already accepted happen as described: Erase party followed by a reload, and two tabs that save in the same millisecond (10 tries of 10).

### What was tried

All of it was on the built page, in Chromium. No real phone, screen reader or printer was used.

- **The rules.** Twelve random sessions of 150 steps ticked, copied, filled in, erased, undid, redid, reloaded, marked absences, and added, edited and removed obstacles. After each step, a separately written solver checked all 80 options, the copy buttons, the obstacles' warnings, the verdict, the roll call and that the advice works. They always agreed.
- **Speed.** A new search for hard sheets, with up to sixteen obstacles and partly filled parties. On the five hardest, the slowest press took 0.3 s of processor time.
- **Doing things twice.** Double clicks on Copy, Remove, Add and Cancel, holding Enter on Copy, and repeated taps at a phone's size. A double click on Copy makes two copies. The others act once.
- **Saved work.** A killed browser, a press just as it reopens, saved text that's cut short or invalid, full storage, two tabs, and a tab that hasn't heard of a change.
- **Odd text.** Markup, quotes, control characters, 30 emoji, "Straße" against "STRASSE", and right-to-left names.
- **The claims.** Two slips were planted in a scratch copy: a copy button that renames a character, and a copy that wipes the saved names and absences. Both pass `stet prove`, and the tests catch both. README.md had called this checked by the compiler.
