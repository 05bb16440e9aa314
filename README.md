# Timetable Swap Table

A school's lessons in one editable table, where changing a period shows the whole chain of swaps that makes it fit. It's a web page with no server, written in Stet. Stet's pages are experimental, and this one has only been tried in Chromium.

    stet run --watch    # serves it at http://127.0.0.1:8080
    stet test           # needs Node 22.15 or later, and Chromium
    stet prove
    stet release        # writes the site to site/dist

Larkfield School is invented. It has 262 lessons, 16 teachers, two busy labs, and ten forms without a free period between them. The week fitted until Dr Okafor gave up Fridays, and now four chemistry lessons have to move.

## Using it

- **Click a period,** or a lesson in the list to fix. Every other period is offered, shortest chain first, with what it would disturb or why it's refused.
- **Choose one** to preview it. The chain is drawn between its two periods and its rows are gathered, including any that your filter hides. Nothing changes until you press Move.
- **Plan a fix,** in the list to fix, works out a run of chains for all the flagged lessons, and previews it. Open any of its chains to see its picture and its reasons, or untick one to leave it out. Nothing changes until you accept.
- **Click a subject, class, teacher or room** to edit it. The choices say who's free then. The pin keeps a lesson in its period, and Time off marks when a teacher is away.
- **Sort** by a header, and search, filter or group from the toolbar.
- **The keys** are a spreadsheet's, with copy and paste. Enter opens a cell or shows its whole note, Escape goes back, and Ctrl+Z or ⌘Z undoes.

Undo goes back up to 1,000 steps. The week is saved in the browser, but those steps aren't, and a change in another tab clears them. A tab that was asleep during such a change catches up when you next try one there, and asks you to try again. The ⋯ menu downloads a CSV file, or goes back to the original week. You can't add or remove lessons, staff or rooms. Saved weeks stay in local storage, so a browser that's killed may lose the last minute's changes.

## The rules

1. An accepted chain never creates a clash for a teacher, a class or a room.
2. Electives that are taught side by side move together. They take pupils from both forms of their year, so a filter on either form finds them.
3. A chain is refused, with the culprit named, if it would move a pinned lesson or put a lesson into its teacher's time off. Taking one out of time off is allowed.
4. One undo restores a whole chain.
5. Other edits may cause a clash, since they can be the first half of an exchange. Both lessons are then flagged in the table and listed to fix, and so is a lesson that's left in time off. A flag names all that's wrong with its lesson, and the Status filter finds a lesson under each status that it has. A chain can end such a clash, but one that would carry it to another period is refused. So a class that's double-booked may have no chain at all, and need an edit.
6. A pin holds only the period. A pinned lesson's other cells can still be edited.
7. An ordinary lesson that's given the class 10A+B or 11A+B takes the whole year, and doesn't become an elective. Blocks can't be made or changed.
8. A chain may give a class the same subject twice in a day. Its preview names every such repeat, and its offer in the list counts them. Repeats neither refuse a chain nor change the order of the offers.
9. The original week never replaces your readable saved work unless you confirm it, or reach it by your own edits, Undo or Redo. Going back to it asks first, unless the week is already the original, and is one step to undo.
10. How fast you type never makes a cell take a different name. Enter or Tab takes the highlighted choice. Leaving a cell in another way keeps what you typed if it's exactly one of the choices, ignoring case and outer spaces, as one step to undo. Anything else is dropped, and Escape always drops it. A tap elsewhere or a swipe of the table leaves the cell too, but a swipe of its choices only scrolls them. Switching to another tab also leaves it, and on coming back the keys work at once on that cell.
11. In a window up to 1,120 pixels wide, the alternatives, the preview and a plan cover the page, and nothing behind them takes a tap or the focus. The last change's notice goes as they open, and a tap on the dimmed part only closes them. In a wider one, the table stays usable beside them.
12. In a search, the whole words of a numbered room or a period, such as "Room 1", "lab 2", "Fri 2" or "Friday 2", match just that room or period. Each other word has to be somewhere in the lesson's row.
13. A plan is a run of chains, each of which you could accept by hand in the week that the earlier ones leave. It grows in turns, until nothing is flagged or no turn is left. A turn is the shortest chain that moves a flagged lesson. If there's none, it's the two chains in a row, of least total length, whose second does. A tie goes to the turn that brings fewer repeats, counted from the week before it to the week after it. The same week always gives the same plan.
14. **A plan isn't always the best one.** It never goes back on a turn or looks more than two chains ahead, so another run may move fewer lessons, bring fewer repeats or fix more.
15. A plan only changes periods. It never flags a lesson that wasn't flagged, moves a pinned lesson or parts electives, and every lesson that it moves ends unflagged.
16. A plan's preview gathers each lesson that ends in another period, once, whatever the filter, and names the repeats that the final week has gained over today's. Each lesson that stays flagged gets the first reason that applies: its chain is left out (the whole plan would have fixed it), it's pinned, it's in the time off of a teacher who has more lessons than working periods, or no way was found in two chains.
17. Accepting a plan gives exactly the week that its preview showed, as one step to undo. A plan with no chains, or none ticked, can't be accepted. If the week changes under an open plan, here or in another tab, it's worked out again. Opening a lesson's alternatives closes it.
18. Planning one teacher's day takes two seconds at most. However long a plan takes, the page says that it's working, and Back or Escape gives up.
19. In a chain's picture, each label is on its own line, just before the lesson that the line leads to. No other line runs behind it.
20. Each of a plan's chains has a tick box. Accepting applies just the ticked chains, in their order, and the preview and the notice describe just those. A chain that's left out keeps its place and its number, is never applied, and has no new chain put in its place. Ticking starts no search, and adds nothing to Undo.
21. A chain stays ticked only if it would still move the same lessons between the same periods, after the ticked chains before it. Otherwise it's left out too, and names the chains that it needs. Its box is disabled until it can be made again, and then goes back to how you had it. So rules 1 and 15 hold whatever you untick. A chain that only makes room stays ticked if you leave out the one that it makes room for.
22. The ticks last while the plan is open, at any window size. A plan that's opened afresh, or worked out again, has every box ticked.
23. A click acts on the cell that you pressed, even if it ends an edit that moves or hides a row. The table and the list to fix stay as they were until you let go.
24. If an edit takes the cursor's lesson out of your search or filter, or into a folded group, **what you type next goes to no lesson,** and a notice says why. That's so after Tab, Enter or a click, and for a paste or a pin by the keys. No cursor shows until you click a cell, press Up or Down, or change the search, filters, order or grouping. If Undo brings the lesson back, the cursor comes with it. Any other change that hides that lesson does the same, except Move, which leaves the cursor on the next lesson.
25. A double click on a choice does just what one click does. Nor does the second half of any double click reach a cell that the first half uncovered, or moved under the pointer.
26. In any window from 320 by 568 up, upright or on its side, no notice covers any of Time off. Notices keep to a strip below or beside it, and an upright window shows just the newest toast there.

## What's proved

The proofs are about the functions that work things out. **It's only tested that the page gives them the lesson, period, edit or ticks that you chose, and shows their answers rightly.** They hold for any week of this school's teachers, rooms and classes, and trust the tables of years and days in school.stet and week.stet. The files are in site/src.

**Chains**

- Following a chain always ends. It takes in every lesson that's displaced, once each (chain.stet).
- A chain moves no lesson that could have stayed: no smaller swap between its two periods gets the lesson there without a new clash or parted electives (shortest.stet). A way round through a third period, or another room, may still be shorter.
- After a move, no lesson that moved shares its teacher, room or pupils with another in its period, is in its teacher's time off, or is pinned. The chain's lessons swap periods, and nothing else changes (timetable.stet).
- A move is refused only for a pin, time off or a clash that it would carry to another period, and then changes nothing (timetable.stet).
- Every other period is offered once, with the chain that a move would follow. Those that can be accepted come first, shortest first (alternatives.stet).
- The culprit that a refused offer or move gives really is one, and both give the same (alternatives.stet, timetable.stet). Which of several is chosen is only tested.

**Previews**

- A preview gathers exactly the lessons that Move then moves, once each, whatever the filter. Every chain that nothing refuses can be accepted (gathering.stet).
- Each row has its own lesson's details (rows.stet).
- No repeat is missed, for a chain or for a plan. A repeat is a form having a subject in several periods of a day, and in more than before (steps.stet, plan.stet). That there are no false warnings is only tested.
- The lessons that are named beside an elective are just those that are taught side by side with it (lesson.stet).

**Plans**

**Choosing a plan's chains is only tested** (turns.stet): that each turn is the shortest, how ties go, and that it stops just when no turn is left. What follows says that a plan is safe, and would also hold for a plan that fixed nothing.

- Each of a plan's chains could be accepted by hand in the week that the earlier ones leave, and the last leaves the plan's final week (plan.stet).
- A plan changes only periods. It moves no pinned lesson, parts no electives and flags no lesson that wasn't flagged, and every lesson that it moves ends unflagged (plan.stet, timetable.stet).
- It gathers just the lessons that end in another period, once each (plan.stet). "Still flagged" has just those that are flagged in its final week (problems.stet). How many lessons it says it fixes, and which ones each chain is said to fix or make room for, are only tested.
- Accepting gives exactly the plan's final week, as one step, and one undo brings back the whole week before it. A plan is refused just when it has no chains or was made for another week (revisions.stet).
- A lesson that stays flagged is only said to be pinned if it is. Its teacher is only said to have too many lessons if that's so, with the right numbers, and the lesson is in their time off (leftovers.stet). That "Its chain is left out" goes to just the lessons that the whole plan would have fixed, and that a teacher with too many lessons is always named, are only tested.

**Leaving chains out**

- All that's proved of a plan holds whatever you untick (selection.stet).
- Just the ticked chains are applied, in their order, and each moves the same lessons between the same periods as in the whole plan (selection.stet). A lesson that's in none of them stays where it is (plan.stet).
- A chain that you untick is never applied. Any other is dropped only if it can no longer be made as it was planned, and with none unticked, you get the whole plan (selection.stet). Which chains a dropped one is said to need is only tested.

**Edits and flags**

- No move or edit parts electives that are taught side by side, or adds or removes a lesson. Editing a lesson changes no other lesson, no period and nobody's time off. Marking time off changes just the periods asked for, and no lesson (timetable.stet).
- An edit overwrites no detail that you left alone, even if another tab has changed it meanwhile (rows.stet). Nothing is proved about whether what you type or paste is kept (rule 10).
- Every clash, and every lesson in time off, is found, and nothing else is (problems.stet). A row is flagged just when its lesson has one of those problems, and one with both has both statuses (rows.stet). The flag's words, and the statuses Changed and Settled, are only tested.

**Undo**

- Accepting a chain adds exactly one step, and one undo brings back the whole week before it. A refused chain adds none (revisions.stet).
- After a run of changes, a run of undos brings back each earlier week in turn, provided that the history hasn't filled up (retracing.stet). That it doesn't fill before 1,000 steps, and then forgets just the oldest, is only tested.
- Any number of redos takes back as many undos exactly, and the other way round (retracing.stet). A new change leaves nothing to redo (revisions.stet).
- The page can't move a chain in your week without adding a step to undo. Only moves, plans, edits, pins, time off and going back to the original week add a step (app.stet).

**Saving**

That each change is saved, and reads back as it was written, is only tested.

- The page never saves without having checked for another tab's work (app.stet). That it checks just before the save, and finds such work, is only tested. It can miss a save in the same few milliseconds.
- "Go back to the original week" only takes effect after a yes to a question (app.stet). The question's words, and when it's left unasked, are only tested. A save that's damaged or deleted gives way to the original week without a question.
- A saved week is opened only if it has the original's number of lessons and the same electives side by side. One that can be read, with its lessons and electives numbered as before, is never thrown out (saved_week.stet).

## What's only tested

No proof says what's in the page's vars, in desk.stet, planner.stet and sheet.stet. So it's only tested that each button makes the right call once, that an edit, a paste, a pin or time off is one step, that a preview or a plan follows a week that changes under it, and how long a plan's ticks last. After every event in a page test, a `tested claim` checks that the week on show is the last that this tab saved or read, unless saving failed.

All that the page draws and says is only tested too: the table, searching, the editors and who they say is free, the preview with its picture and its reasons, the flags, the wording of refusals, the warning of repeats, what covers a narrow screen, saving and the download. So is the sample week. Page tests read these back. Generated sessions of edits and moves are checked against a plain count of bookings, and mixes of changes, undos and redos against a plain list. The start and end of every name are typed with overlapping keys. On generated weeks, flags and warnings of repeats are compared with plain searches. Each turn of a plan is compared with trying every move and every pair of moves, on small generated weeks and for each teacher giving up each day. Leaving chains out is compared with making the rest by hand, for every choice of boxes in the small weeks and each single box in the others.

Where a click, a tap or a key goes is only tested, in Chromium. A press that ends an edit is tried in every column, with edits that move a row up or down, hide it or push the table down. Keys are tried after each way of hiding the cursor's lesson by an edit. Every choice in every column is double-clicked. A finger leaves each column's editor in five ways, though touch is only emulated. Each kind of notice is measured against Time off in 15 windows. A switch of tabs is simulated, and a real one was tried by hand.

Planning runs in a worker, and its speed was measured by hand in Chromium. One teacher's day took about 0.2 seconds, and plans of up to 142 chains under 4. With every lesson saved into one period it took about 11, and the page never paused for more than 0.5. If the worker's script can't be loaded, the page says so, which was also tried by hand.

A tick is worked out in the page, and was timed by hand too. The preview followed in about 0.1 seconds in the original week, and 0.3 at most in plans of up to 142 chains. With every lesson saved into one period, and 244 chains, it took 1.5.

## What's checked as it runs

A saved week is checked when it's read. If it's damaged, parts a block of electives or has the wrong number of lessons, the page says so and opens the original week. A tab that's already open keeps its own week, and saves that with its next change.

## Stet's parts

The tables are extra/data_table, and the main one uses its grid. The page also uses the starter's look, extra/undo, icons, and the combobox, dialog, menus, shortcuts, toasts and tooltips widgets. Two that might have fitted are left out:

- The five-by-five calendars aren't data tables, since they have no records to sort or filter.
- The two columns aren't extra/panes, since they have to stack on a narrow screen.
