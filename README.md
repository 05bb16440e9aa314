# Timetable Swap Table

A school's lessons in one editable table, where changing a period shows the whole chain of swaps that makes it fit. It's a web page with no server, written in Stet. Stet's pages are experimental, and this one has only been tried in Chromium.

    stet run --watch    # serves it at http://127.0.0.1:8080
    stet test           # needs Node 22.15 or later, and Chromium
    stet prove
    stet release        # writes the site to site/dist

Larkfield School is invented. It has 262 lessons, 16 teachers, two busy labs, and ten forms without a free period between them. The week fitted until Dr Okafor gave up Fridays, and now four chemistry lessons have to move.

## Using it

- **Click a period,** or a lesson in the list to fix. Every other period is offered, shortest chain first, with what it would disturb or why it's refused.
- **Choose one** to preview it. The chain is drawn between its two periods and its rows are gathered, including any that your filter hides. Nothing changes until you press Move.
- **Click a subject, class, teacher or room** to edit it. The choices say who's free then. The pin keeps a lesson in its period, and Time off marks when a teacher is away.
- **Sort** by a header, and search, filter or group from the toolbar.
- **The keys** are a spreadsheet's, with copy and paste. Enter opens a cell, Escape goes back, and Ctrl+Z or ⌘Z undoes.

The week is saved in the browser, but the steps to undo aren't, and a change in another tab clears them. The ⋯ menu downloads a CSV file, or goes back to the original week. You can't add or remove lessons, staff or rooms.

## The rules

1. An accepted chain never creates a clash for a teacher, a class or a room.
2. Electives that are taught side by side move together. They take pupils from both forms of their year, so a filter on either form finds them.
3. A chain is refused, with the culprit named, if it would move a pinned lesson or put a lesson into its teacher's time off. Taking one out of time off is allowed.
4. One undo restores a whole chain.
5. Other edits may cause a clash, since they can be the first half of an exchange. Both lessons are then flagged in the table and listed to fix, and so is a lesson that's left in time off. A chain can end such a clash, but one that would carry it to another period is refused.

A chain may give a class the same subject twice in a day. The preview warns of that, and leaves it to you.

## What's proved

These hold for any week of this school's teachers, rooms and classes. The files are in site/src.

- Following a chain always ends. It takes in every lesson that's displaced, once each (chain.stet). That it takes in no others rests on a two-line definition of displacing, which is only tested.
- After a move, no lesson that moved shares its teacher, room or pupils with another in its period, is in its teacher's time off, or is pinned. The chain's lessons swap periods, and nothing else changes (timetable.stet).
- A move is refused only for a pin, time off or a carried clash, and then changes nothing. The culprit that's found really is one (timetable.stet).
- No move or edit parts a block of electives, and editing a lesson or time off changes no lesson's period (timetable.stet).
- Every other period is offered, with the chain that a move would follow. Those that can be accepted come first, shortest first (alternatives.stet).
- Every clash, and every lesson in time off, is found, and nothing else is (problems.stet).
- Undoing straight after a change brings back exactly the week before it (revisions.stet). That the page records a chain as one change is only tested.

## What's only tested

All that the page draws and says is only tested: the table, the editors, the preview and its picture, the flags, the wording of refusals, the warning of repeats, saving and the download. So is the sample week. Page tests read these back, and generated sessions of edits and moves are checked against a plain count of bookings.

## Stet's parts

Both tables are extra/data_table, and the main one uses its grid. The page also uses the starter's look, extra/undo, icons, and the combobox, dialog, menus, shortcuts, toasts and tooltips widgets. Three that might have fitted are left out:

- The five-by-five calendars aren't data tables, since they have no records to sort or filter.
- On a phone, the alternatives aren't a `dialog.Sheet`. That's modal, and on a wide screen the same panel has to leave the table usable.
- The two columns aren't extra/panes, since they have to stack on a narrow screen.
