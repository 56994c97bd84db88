# Party for Missing Players

A guild's registration sheet, for a game master who needs five characters who can finish tonight's adventure whichever player stays home.

1. Tick tonight's obstacles.
2. Give each character a calling and two skills, in any order. Options are struck out as they close, each with its reason, and in red if it's for the sake of the rest of the party. Point at one or press it to read more. Press a ticked option to take it back.
3. Or stop at any point, and press **Fill in the blanks**.
4. In the roll call, mark someone absent to see who covers for them and what rests on one person.

You can rename the characters, undo a change to the obstacles or the party, and print a handout. The sheet is saved in your browser. There's no server.

The page is written in Stet, whose pages are experimental. It has been tried only in Chromium. These need Node 22.15 or later, and some tests need Chromium.

    stet run --watch    # serves it at http://127.0.0.1:8080
    stet test
    stet prove
    stet release        # writes the site to site/dist

## The rules

A party is **ready** when every character has a calling and two different skills that it teaches and that don't clash, and two different characters handle each ticked obstacle. A sheet **can be completed** when some ready party has every choice that's on it.

- An option is open exactly when the sheet could be completed with it.
- The page never changes a choice of yours, unless you untick it, pick another calling in its place, or press Undo, Redo or Erase party.
- Any obstacle can be ticked. If it makes the party impossible, the page says so, suggests what you might untick, and leaves the party alone.

Where the brief is silent, the page decides like this:

- Skills clash within one character, and not across the party. Callings may repeat.
- Another calling is judged with the character's skills kept. A third skill is closed until you untick one, since the page won't pick which to drop.
- While the party is impossible, the only open options are changes of calling that mend it. Unticking always works.
- Several people can be absent at once. An absence never opens or closes an option.
- Tabs share one sheet, and a change in one clears the others' Undo. If what's saved can't be read, the page starts a new sheet.

The six callings, ten skills and ten obstacles were invented for this page.

## What's proved

These hold for every sheet, for calls that return. That none panics or runs for too long is only tested.

- The search says that a sheet can be completed exactly when it can, and an unticked option is open exactly when the sheet could be completed with it.
- The reason that's found for a closed option is true. If it blames obstacles, they're ticked, and can't all be covered twice with that option.
- Ticking or unticking an obstacle changes nothing else. A choice is made if it's open and refused if it's closed, and replaces nothing but that character's calling. Unticking a choice removes only that one.
- The verdict is "ready" exactly when the party is, and "impossible" exactly when the sheet can't be completed.
- Filling in the blanks keeps every choice, and gives a ready party whenever there is one.
- In a ready party, whichever one character is missing, someone else handles each ticked obstacle.
- For each obstacle, the roll call finds exactly those who handle it, split into present and absent.

## What's only tested

- The guild's tables, and the definitions of "ready" and of keeping a choice. The proofs rest on these, which are in [guild.stet](site/src/rules/guild.stet) and [party.stet](site/src/rules/party.stet).
- That a reason blames no obstacle needlessly.
- That the advice for an impossible party works, and that every part of it is needed. It may not be the shortest way out.
- All that's drawn and worded, and that each control calls the right rule. One test compares the page's open options with a separate, plain model.
- Saving, Undo, several tabs, printing and fitting a phone.

## The code

| In site/src | |
|-|-|
| rules/ | The rules and their claims, with no state or views. Start at party.stet. The search is in cover.stet |
| desk.stet, roster.stet | The state: the sheet and its history, and the names and absences |
| wording.stet | The reasons and other shared sentences |
| views/ | Each part of the sheet, with its styles |

The page uses Stet's look, icons, tooltips, toasts and extra/undo. It leaves out extra/data_table, since the five columns are a form and there are no rows to sort or filter, and widgets/dialog, since erasing can be undone and so needs no question.
