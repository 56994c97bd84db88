# Party for Missing Players

This page is for a game master who needs five ready-made characters who can finish tonight's adventure whichever player stays home. You tick the adventure's obstacles on a guild's registration sheet, and give each character a calling and two skills. Every obstacle needs two characters who can handle it, so the page strikes out any option that would spoil that, and says why.

You can also write in obstacles of your own, rename the characters, undo a change and print a handout. The sheet is saved in your browser. The six callings, ten skills and the guild's ten obstacles were invented for this page.

## Start it and build a party

The page is written in Stet, whose pages are experimental, and has been tried only in Chromium. With Stet and Node 22.15 or later installed, run this in the project's folder, and open http://127.0.0.1:8080.

    stet run --watch

A new sheet has the sealed door, the flooded river and the dead language ticked. Leave those as they are, and try this.

1. In Wren's column, press **Latchwright**, **Lockpicking** and **Quillcraft**. Wallbreaking is struck out, with "Clashes with Lockpicking" under it. The line under Sealed door says "Only Wren".
2. At the foot of her column, press **Copy to Odo**. That line now says "Wren and Odo".
3. Press **Fen Pilot** for Isolde, Bram and Tamsin, and then **Fill in the blanks**, which picks their skills. The clerk's note, at the foot of the window, says "Registered and ready."
4. In the roll call, press **Mark absent** under Wren. The sealed door's card says "Odo covers for Wren", and the roll call says "Resting on one person: the sealed door and the dead language."

## What's proved, and what's only tested

A party is **ready** when every character has a calling and two different skills that it teaches and that don't clash, and two different characters handle each ticked obstacle. A sheet **can be completed** when some ready party has every choice that's on it.

### Proved

These hold for every sheet, with your own obstacles counted like the guild's. They're about the rules' answers and changes, and not about how the page shows or saves those.

- **Options.** An unticked option is open exactly when the sheet could be completed with it, and a closed one's reason is true. A third skill's reason offers one to untick exactly when that alone would open the option.
- **The verdict.** The clerk says "ready", "short-handed", "impossible" or "no party can cover" exactly when [the rules below](#the-clerks-note) say so, and lists just the obstacles that absences leave to nobody, in the sheet's order. The two warnings on an unticked obstacle are exact too.
- **Blame.** A reason or a verdict that blames obstacles names one or more ticked ones that can't all be covered twice, though without any one of them the rest could be.
- **Advice.** Dropping all the obstacles in the advice mends an impossible party, and so does unticking all the choices, where it offers any. Doing only part of either doesn't, though there may be a shorter way out. When no party can cover the obstacles, you're never told to untick a choice.
- **Choices.** A choice is made exactly when it's open, and replaces nothing but that character's calling. Unticking removes only that choice. Erase party blanks the party and keeps the obstacles.
- **Copies.** A copy is offered, and made, exactly when the original isn't blank, someone else is, and the sheet could be completed with it. Otherwise nothing changes, and the reason is true. A copy gives the first blank character exactly the original's choices, and changes no other choice and no obstacle.
- **Filling in.** It keeps every choice, and gives a ready party whenever there is one. For a blank party there always is, if only the guild's obstacles are ticked.
- **Obstacles.** Ticking, adding, editing or removing one changes no character, and no other obstacle or its tick. A tick never brings back a removed one. An add or an edit is accepted exactly when its name and skills pass the checks, and there's room for it or it's still there. Otherwise nothing changes. Each has the trimmed name and the skills entered. A new one is last and ticked, an edited one keeps its place and its tick, and a removed one is gone.
- **The sheet.** The rules have no other way to make or lose a choice, or to change an obstacle. No character ever breaks the guild's rules, and the text that's written to save a sheet reads back as that sheet.
- **Absences.** In a ready party, whichever one character is missing, someone else handles each ticked obstacle. The roll call has each ticked obstacle once, with exactly those who handle it, split into present and absent.
- **Names.** A character goes by what was typed, trimmed, if any of that is visible, and otherwise by the stock name. No two go by exactly the same name. Namesakes get their columns' numbers, no name changes in any other way, and five different names are left alone. No obstacle is added or edited without something visible in its name.
- **Ending.** Working out the options, verdict, advice and roll call always ends, and so do ticking, unticking, copying and filling in. None can crash, unless memory or the stack runs out.

The proofs rest on the tables in [guild.stet](site/src/rules/guild.stet), and on the definitions of "ready" and of keeping a choice in [party.stet](site/src/rules/party.stet). Those two are proved to agree with a second wording, but whether they say what the brief means is for a reader to judge.

The controls are partly covered, by claims that assume Stet's experimental model of a page. The code that answers a press always asks the rules to choose an open option, untick a ticked one or make an open copy. A request to change an obstacle, fill in or erase always reaches the rules too. The compiler checks that each kind of change comes only from the view that has its control, though for a rename that's the character's whole column, and that nothing else writes to storage. [app.stet](site/src/app.stet) lists those views.

### Checked as the page runs

A saved sheet is read only if it has five characters who keep the guild's rules, no obstacle twice, and at most six of your own, each with a name and one to three skills. Those names' length, uniqueness and visibility are checked only as they're entered. The saved names and absences have to be for five people. Each new obstacle's random id is checked to differ from the others'.

### Only tested

- All that's drawn and worded is only tested, on screen and on paper. That includes the direction of names, tooltips, high contrast, font sizes, fitting a phone and keeping the focus in sight. No phone, screen reader, printer or Windows machine has been used.
- Tests check that each control waits to be pressed, runs the right code with the right values and makes no second change, and that what's saved and shown is the changed sheet.
- Undo, Redo, renaming, reloading, several tabs, a killed browser, older saved sheets, and full or damaged storage are only tested.
- So are the order in which obstacles are blamed or offered for dropping, which mistake the form reports, and which obstacles the roll call says rest on one person.
- So are trimming, counting and comparing names, which characters are invisible, and when all five get numbers.
- Tests check that the verdict is given the right absences, that an absence opens or closes no option, and that a copy leaves names and absences alone.
- No press takes over half a second on the four hardest sheets that a random search found. The slowest takes about a quarter of a second of processor time.

[model.tests](site/src/model.tests) also plays thirteen seeded sessions on both the page and a plain model, which shares only the guild's tables with it. After each step it compares the options, the copy buttons, the clerk's note, the obstacles' notes, the roll call and one character's reasons.

## The rules

A rule that's marked **(owner)** is the owner's own decision.

### Choosing

- An option is open exactly when the sheet could be completed with it. So while the party is impossible, the only open options are changes of calling that mend it.
- The page never changes a choice of yours, unless you untick it, pick another calling in its place, or press Undo, Redo or Erase party. Choices can be made in any order, and pressing a ticked option always unticks it.
- Skills clash within one character, and not across the party. Callings may repeat, and another calling is judged with the character's skills kept.
- A closed option is struck out, with its reason under it, in red if it's for the sake of the rest of the party. Pointing at it or pressing it gives more.
- A third skill is closed, since the page won't pick which to drop. Its full reason says which skill would open it if that alone were unticked: either, just one, or neither. If it isn't taught, or can't go with one of the two, that's the reason instead.

### Copying

- A character is **blank** when it has no calling and no skill, whatever its name, and absent or not. A copy gives the first blank character from the left exactly the calling and skills that the original has at the press. It's never made in part, no name or absence is copied, and nothing else changes.
- A copy is open exactly when the sheet could be completed with it, as an option is **(owner)**. So while the party is impossible, every copy is closed.
- A closed copy's button is off and struck out, and gives its reason as an option does. It still says "Copy to Odo", and a screen reader hears whose it is first, as in "Wren: Copy to Odo".
- A blank character's button is off, and says "Nothing to copy yet". When nobody is blank, all five are off, and say "No blank character left".

### Obstacles

- Any obstacle can be ticked, added or edited, even if that makes the party impossible. Neither that nor a removal changes a character or another obstacle.
- An unticked obstacle says "Too much for any party" if some party could cover what's ticked, and none could with it too. It says "Would make the party impossible" if it would, and some other party could cope.
- You can keep six obstacles of your own, ticked or not, and they count like the guild's. With six, "Six is the most. Remove one first." takes the place of **Add an obstacle**.
- Each has one to three skills, any one of which handles it. They're given in the sheet's order.
- A new one joins the end of the list, ticked. An edit keeps its place, its tick and its turn in the order ticked.
- The line under a skill isn't a sentence, so it lists your ticked obstacles without quotes, in the sheet's order.
- A click outside the obstacle's form counts as Cancel.

### The clerk's note

- The clerk says that **no party can cover** the ticked obstacles exactly when none could, and then advises only dropping obstacles. If some party could, but this sheet can't be completed, the party is **impossible**, and the clerk also suggests choices to untick. Either way the party is left alone.
- Several people can be absent at once. An absence never opens or closes an option.
- A ready party is **short-handed** while a ticked obstacle has nobody present to handle it. The note then turns amber, and names everyone absent and every such obstacle, in the sheet's order. If every one still has someone, it stays green, says "ready" and names the absent. With no obstacle ticked, or a party that isn't ready, it doesn't mention absences.

### Names

- A character's name stops at 20 characters, and a longer one that's pasted is cut short **(owner)**. The browser does the counting, and takes most emoji as two or more.
- An obstacle's name is trimmed, and has 1 to 30 characters as a reader sees them, so an accented letter or an emoji is one. No other obstacle may have it, whatever the capitals, and however an accent was typed.
- Characters whose names are exactly the same after trimming, stock names included, go by their columns' numbers everywhere: "Odo (1)" and "Odo (2)". If that would still leave two the same, all five do. Numbers aren't saved.
- Visible names that only look alike count as different **(owner)**, such as two that differ by a doubled space or an invisible character inside. Such an obstacle is accepted. Such characters aren't numbered, nor are two whose names differ by a capital.
- A name with nothing visible in it counts as empty. An obstacle is refused, and a character goes by the stock name, which shows once you leave the box. A nameless obstacle that was already saved still opens, and needs a name if you edit it.
- **Invisible** means spaces, control characters and Unicode's "default ignorable" ones, such as zero-width spaces, joiners and direction marks. Anything else is visible, even the empty Braille cell U+2800. A name with anything visible keeps its invisible characters, apart from the trimming.
- A typed name reads in the direction of its first letter, and moves nothing around it. "(absent)" and a namesake's number follow it on the right, whatever the alphabet.

### Undo, saving and tabs

- Undo takes back a change to the obstacles or the party. A copy is one step, and so is adding, editing or removing an obstacle, but an edit that changes nothing is none.
- Erase party keeps every obstacle, and doesn't ask first **(owner)**, since erasing and filling in again is how one tries another party, and Undo is beside it.
- Undo lasts until the tab is reloaded or closed, or another tab changes the obstacles or the party. An erased party is then gone.
- The saved sheet outlasts a crash. If it can't be read, the page says so and starts a new sheet, or goes back to one that an earlier version of the page saved.
- Tabs share one sheet, and the later save wins **(owner)**. So a change can be lost if two tabs save within a few milliseconds, or if one couldn't save, which it says, and another then does.
- When two tabs edit one obstacle, the later edit wins whole, both its name and its skills **(owner)**.
- If another tab removes the obstacle that you're editing, or adds a sixth while you're adding one, the form says so when you save, ahead of any other mistake, and changes nothing. A new obstacle with the removed one's name is a different obstacle.
- A copy is made on the sheet as it was last saved. So if this tab hasn't yet heard that another filled in Odo, "Copy to Odo" leaves him alone, and goes to whoever is the first blank now.

### Seeing the sheet

- A click goes through a tooltip, to whatever is under it. So the pointer can't rest on a tooltip, or select its words.
- In a high-contrast theme, every mark is in the theme's colors. A closed option is struck out, and its box is dashed. Red warnings are bold, a blamed obstacle is ringed like a choice to untick, and an amber or red card or note has a thick edge, dashed for amber.
- Text grows in step with the browser's font size, on the handout too. The sheet then takes the layout of a narrower window, so at 24 px the characters are one under another until the window is 1,488 px wide. A clerk's note that's too long for its room scrolls, with its buttons at the end.

### Hosting

- The page needs no server of its own, but has to be served at the top of a web site **(owner)**. It doesn't run from a file, or from a site's folder.
- Going back to an older version of the page isn't supported **(owner)**. One from before own obstacles can't read a sheet on which one is ticked, and drops unticked ones when it saves.

## The code

Some tests need Chromium, and the scripts in test/ need Python too.

    stet test --scripts
    stet prove
    stet release        # writes the site to site/dist

| In site/src | What it holds |
|-|-|
| rules/ | The rules and their claims, with no state or views. Start at party.stet |
| rules/name.stet | `Name`, a character's or an obstacle's, whose `drawn` form is the one to show |
| desk.stet, roster.stet | The state: the sheet and its history, and the names and absences |
| wording.stet | The reasons and other shared sentences |
| views/ | Each part of the sheet, with its styles and tests. Shared looks are in site/style.css |
| steps.tests | The steps that the page tests share |
| model/ | For tests only: the plain model, the steps of a session, and the checks that follow each |

The page uses Stet's look, icons, tooltips, toasts, dialog and extra/undo. It leaves out extra/data_table, since the five columns are a form and there are no rows to sort or filter, and the combobox's MultiSelect, since the ten skills fit in the form as tick boxes, with nothing to search for.
