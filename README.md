# Party for Missing Players

A guild's registration sheet, for a game master who needs five characters who can finish tonight's adventure whichever player stays home.

1. Tick tonight's obstacles. If the guild's ten lack one, press **Add an obstacle** and write in your own.
2. Give each character a calling and two skills, in any order. Options are struck out as they close, each with its reason, and in red if it's for the sake of the rest of the party. Point at one or press it to read more. Press a ticked option to take it back. For an understudy, press **Copy to…** at the foot of a character's column.
3. Or stop at any point, and press **Fill in the blanks**.
4. In the roll call, mark someone absent to see who covers for them and what rests on one person.

You can rename the characters, undo a change to the obstacles or the party, and print a handout. The sheet is saved in your browser, and outlasts a crash. The page needs no server of its own, but has to be served at the top of a web site.

The page is written in Stet, whose pages are experimental. It has been tried only in Chromium. These need Node 22.15 or later, and some tests need Chromium. The scripts in test/ need Python too.

    stet run --watch    # serves it at http://127.0.0.1:8080
    stet test --scripts
    stet prove
    stet release        # writes the site to site/dist

## The rules

A party is **ready** when every character has a calling and two different skills that it teaches and that don't clash, and two different characters handle each ticked obstacle. A sheet **can be completed** when some ready party has every choice that's on it.

- An option is open exactly when the sheet could be completed with it, counting your own obstacles too.
- The page never changes a choice of yours, unless you untick it, pick another calling in its place, or press Undo, Redo or Erase party.
- Any obstacle can be ticked. If it makes the party impossible, the page says so, suggests what you might untick, and leaves the party alone.
- The page says that **no party can cover** the ticked obstacles exactly when none could. It then advises only dropping obstacles, and never unticking a calling or a skill. While some party could cover them, an unticked obstacle that would end that says "Too much for any party".
- You can keep six obstacles of your own, ticked or not, and they count like the guild's. Each has one to three skills, any one of which handles it, and a trimmed name of 1 to 30 characters that no other obstacle has, whatever the capitals.
- Adding, editing or removing one never changes a character or another obstacle. Each is one step for Undo, and is accepted even if it makes the party impossible. A new one joins the end of the list, ticked, and an edit keeps its place and its tick. Erase party keeps them all.
- A character is **blank** when it has no calling and no skill, whatever its name, and absent or not. A copy goes to the first blank character from the left, who gets exactly the calling and skills that the original has at the press. Nothing else changes, and no name or absence is copied. It's one step for Undo.
- A blank character's button is off, and says "Nothing to copy yet". When nobody is blank, all five are off, and say "No blank character left".
- A copy is a set of choices, so it too is open exactly when the sheet could be completed with it. It's never made in part.

Where the brief is silent, the page decides like this:

- Skills clash within one character, and not across the party. Callings may repeat.
- Another calling is judged with the character's skills kept.
- A third skill is closed, since the page won't pick which to drop. Its full reason says which skill would open it if that alone were unticked: either, just one, or neither. If it isn't taught, or can't go with one of the two, that's the reason instead.
- While the party is impossible, the only open options are changes of calling that mend it. Unticking always works.
- A closed copy's button is off and struck out, but still says "Copy to Odo". Its reason is under it, as an option's is, and pointing at it or pressing it gives more. While the party is impossible, every copy is closed.
- A click goes through a tooltip, to whatever is under it. So the pointer can't rest on a tooltip, or select its words.
- In a high-contrast theme, every mark is in the theme's colors. A closed option is struck out, and its box is dashed. Red warnings are bold, a blamed obstacle is ringed like a choice to untick, and an amber or red card or note has a thick edge, dashed for amber.
- Text grows in step with the browser's font size, on the handout too. The sheet then takes the layout of a narrower window, so at 24 px the characters are one under another until the window is 1,488 px wide. A clerk's note that's too long for its room scrolls, with its buttons at the end.
- A screen reader hears the owner's name first, as in "Wren: Copy to Odo".
- Several people can be absent at once. An absence never opens or closes an option.
- A ready party is **short-handed** while a ticked obstacle has nobody present to handle it. The clerk's note then turns amber, and names everyone absent and every such obstacle, in the sheet's order. If every ticked obstacle still has someone, it stays green and names the absent. With no obstacle ticked, or a party that isn't ready, it doesn't mention absences.
- Characters whose names are exactly the same after trimming, stock names included, go by their columns' numbers everywhere: "Odo (1)" and "Odo (2)". If that would still leave two the same, all five do. Numbers aren't saved.
- A name with nothing visible in it counts as empty: an obstacle is refused, and a character goes by the stock name, which shows once you leave the box. **Invisible** means spaces, control characters and Unicode's "default ignorable" ones, such as zero-width spaces, joiners and direction marks. Anything else counts as visible, even if it's drawn blank, as the empty Braille cell U+2800 is. A name with anything visible keeps its invisible characters, apart from the trimming.
- A nameless obstacle that was already saved stays as it is, and needs a name if you edit it.
- A name that you typed, a character's or an obstacle's, reads in the direction of its first letter, and moves nothing around it. "(absent)" and a namesake's number follow it on the right, whatever the alphabet.
- An obstacle's name is counted in characters as a reader sees them, so an accented letter or an emoji is one. Names that differ only in how an accent was typed are the same name.
- An obstacle's skills are given in the sheet's order. An edit keeps the obstacle's turn in the order ticked, as well as its place, and one that changes nothing gives Undo no step.
- The line under a skill isn't a sentence, so it lists your obstacles without quotes, in the sheet's order.
- With six of your own, "Six is the most. Remove one first." takes the place of the button's label.
- A click outside the obstacle's form counts as Cancel.
- If another tab removes the obstacle that you're editing, or adds a sixth while you're adding one, the form says so when you save, ahead of any other mistake, and changes nothing. A new obstacle with the removed one's name is a different obstacle.
- A copy is made on the sheet as it was last saved. So if this tab hasn't yet heard that another filled in Odo, "Copy to Odo" leaves him alone, and goes to whoever is the first blank now.
- Tabs share one sheet, and a change to its obstacles or party in one clears the others' Undo. If what's saved can't be read, the page says so and starts a new sheet, or goes back to one that an earlier version of the page saved.

The six callings, ten skills and the guild's ten obstacles were invented for this page.

## The owner's decisions

- **Erase party doesn't ask first,** since erasing and filling in again is how one tries another party, and Undo is beside it. But Undo lasts only until the tab is reloaded or closed, or another tab changes the sheet. Then the party is gone.
- **Between tabs, the later save wins.** So a change can be lost if two tabs save within a few milliseconds, or if one couldn't save, which it says, and another then does.
- **A copy is closed where the party couldn't be completed with it,** as an option is.
- **When two tabs edit one obstacle, the later edit wins whole,** both its name and its skills.
- **Going back to an older version of the page isn't supported.** One from before own obstacles can't read a sheet on which one is ticked, and drops unticked ones when it saves.
- **Visible names that only look alike count as different,** such as two that differ by a doubled space or an invisible character inside. Such characters aren't numbered, nor are two whose names differ by a capital, and such an obstacle is accepted.
- **A character's name stops at 20 characters.** A longer one that's pasted is cut short. The browser does the counting, and takes most emoji as two or more.
- **The page has to be served at the top of a web site,** though it needs no server of its own. It doesn't run from a file, or from a site's folder.

## What's proved

These hold for every sheet, with your own obstacles counted like the guild's. They're about the answers that the rules give, and the changes that the rules make. Wording, drawing, saving, Undo and Redo are only tested, and so is the order in which obstacles are blamed, or offered for dropping.

**Options**

- An unticked option is open exactly when the sheet could be completed with it.
- The reason for a closed option is true. If it blames obstacles, it blames **just enough**: one or more ticked ones that can't all be covered twice, though without any one of them the rest could be.
- When an option is closed because the character has two skills, its reason offers one to untick exactly when unticking that one alone would open the option.

**The clerk's verdict and advice**

- The verdict is "ready" exactly when the party is, and someone present handles each ticked obstacle. Any other ready party is "short-handed", and the verdict lists just the ticked obstacles that are left to nobody, in the sheet's order.
- It's "no party can cover" exactly when no five characters are ready for the ticked obstacles. It's "impossible" exactly when some five are, but this sheet can't be completed. Both blame just enough obstacles.
- Each way out of an impossible party works. Dropping all the obstacles in the advice mends it, and so does unticking all the choices, where it offers any. Doing only part of either doesn't. There may be a shorter way out.
- When no party can cover the obstacles, you're never told to untick a choice, either in the advice or in a third skill's reason.
- An obstacle is "too much for any party" exactly when some party could cover what's ticked, and none could with it too. It "would make the party impossible" exactly when it would, and some other party could still cope.

**Changing the sheet**

- A choice is made if it's open and refused if it's closed, and replaces nothing but that character's calling. Unticking a choice removes only that one.
- Ticking or unticking an obstacle changes no character and no other tick, and never brings back one that was removed.
- Adding, editing or removing an obstacle changes no character, and no other obstacle or its tick. A new one is last and ticked, an edited one keeps its place and its tick, and a removed one is gone. Each has the trimmed name and the skills that were entered.
- An add or an edit is accepted exactly when its name and skills pass the checks, and there's room for the new one, or the edited one is still there. Otherwise nothing changes. Which mistake is reported is only tested.
- A copy is offered, and made, exactly when the original isn't blank, someone else is, and the sheet could be completed with the copy. Otherwise nothing changes, and the reason is true, as an option's is.
- A copy gives the first blank character exactly the original's calling and skills, and changes no other character's choices and no obstacle. That it leaves names and absences alone is only tested.
- Filling in the blanks keeps every choice, and gives a ready party whenever there is one. For a blank party there always is, if only the guild's obstacles are ticked.
- Erase party blanks the party and keeps the obstacles.
- The rules have no other way to make or lose a choice, or to change an obstacle.
- No character ever breaks the guild's rules. The text that's written to save a sheet reads back as that sheet, even if its party is impossible.

**Absences and names**

- In a ready party, whichever one character is missing, someone else handles each ticked obstacle.
- The roll call has each ticked obstacle once, with exactly those who handle it, split into present and absent, and nobody counted twice. Picking out from that which obstacles rest on one person is only tested.
- A character goes by what was typed, trimmed, if any of that is visible, and otherwise by the stock name. No obstacle is added or edited without something visible in its name. Which characters are invisible is only tested.
- No two characters go by exactly the same name, though two names may look alike. Namesakes always get their columns' numbers, no name changes in any other way, and five different names are left alone. When the other characters are numbered too is only tested.

Working out the options, the verdict, the advice and the roll call always ends, and so do ticking, unticking, copying and filling in. None can crash, unless memory or the stack runs out. How long they take isn't proved.

The proofs rest on the guild's tables, and on the definitions of "ready" and of keeping a choice, in [guild.stet](site/src/rules/guild.stet) and [party.stet](site/src/rules/party.stet). Those two definitions are proved to agree with a second wording, so a slip in one shows. Whether they say what the brief means is for a reader to judge. Stet's library trims names, and counts and compares an obstacle's, and that's only tested.

**The controls** are partly covered, by claims that assume Stet's experimental model of a page.

- The code that answers a press always asks the rules to choose an open option, take back a ticked one, or make an open copy. A request to change an obstacle, fill in or erase always reaches the rules too. That each button runs the right code is only tested.
- The compiler checks that only an option asks to tick or untick a choice, and only a copy button to copy. Only an obstacle's box ticks it, the form adds or edits it, and its row removes it. Only the clerk's tools fill in, erase, undo or redo, and only the roll call marks an absence. A rename has to come from a character's column, but that includes its options and its copy button. See [app.stet](site/src/app.stet).
- Nothing but those requests writes to storage. What they write isn't proved: a slip there could save the wrong sheet, or write over the names and absences.

## What's checked at run time

A saved sheet is checked whenever it's read. It has to have five characters who keep the guild's rules, no obstacle twice, and at most six of your own, each with a name and one to three skills. Their names' length, uniqueness and visibility are checked only as they're entered. The saved names and absences have to be for five people. Each new obstacle gets a random id, which is checked to differ from the others'.

## What's only tested

- All that's drawn and worded, including that the page shows the whole of each reason and of the advice.
- That a name reads in its own direction and moves nothing. [name_order.py](test/name_order.py) looks at where each letter is drawn, on screen and on paper, with twelve sheets of odd names.
- That a tooltip never takes a click, in [tooltips.py](test/tooltips.py).
- That a high-contrast theme loses no mark. [forced_colors.py](test/forced_colors.py) looks at the pixels, in Chromium's light and dark themes. It hasn't been tried on Windows.
- That text grows with the font size and still fits. [font_size.py](test/font_size.py) tries 20 and 24 px, in windows from 320 to 1,920 px wide.
- That each control waits to be pressed, passes the right option, obstacle or character, and makes no second change, and that the changed sheet is the one that's saved and shown.
- Undo and Redo, reloading, a killed browser, sheets that an earlier version saved, renaming, full or damaged storage, printing, fitting a phone and keeping the focus in sight.
- That the page gives the verdict the right absences, and that none opens or closes an option. The rule for options is never told who is absent.
- That no press takes over half a second. [quick_presses.py](test/quick_presses.py) plays the four hardest sheets that a random search found, whose slowest press takes about a quarter of a second of processor time. It hasn't been timed on a phone.
- Several tabs, including one that hasn't yet heard of another's change.

[model.tests](site/src/model.tests) compares the page with a plain model that shares only the guild's tables with it. Six seeded sessions of 30 steps tick and untick options and obstacles, mark absences, undo, redo, fill in, erase, reload and wait, and keep renaming the characters. Four more, of 24 steps, also add, edit and remove obstacles, and in another three, every other step presses a copy button. After each step the model checks all 80 options, the five copy buttons, the verdict, the advice, the obstacles' notes, the roll call and one character's reasons. It also checks the clerk's note on three ready sheets, under all 32 sets of absences.

## The code

| In site/src | |
|-|-|
| rules/ | The rules and their claims, with no state or views. Start at party.stet. The search is in search.stet, and the checks on a new obstacle in writing_in.stet |
| desk.stet, roster.stet | The state: the sheet and its history, and the names and absences |
| wording.stet | The reasons and other shared sentences |
| rules/name.stet | `Name`, whose `drawn` form is the only one to show |
| views/ | Each part of the sheet, with its styles |
| model/ | For tests only: the plain model, the steps of a session, and the checks that follow each |

The page uses Stet's look, icons, tooltips, toasts, dialog and extra/undo. It leaves out extra/data_table, since the five columns are a form and there are no rows to sort or filter, and the combobox's MultiSelect, since the ten skills fit in the form as tick boxes, like those on the sheet, with nothing to search for.
