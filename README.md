# Timetable Swap Table

This page helps a school's timetabler move a lesson in a week that's already full. Moving one lesson displaces others, which go back the other way and displace more. The page follows that **chain** of swaps to its end for every other period, and shows it to you before anything changes. It can also work out a **plan,** which is a run of chains for all the lessons that need to move.

The school is invented. Larkfield has 262 lessons, 16 teachers, two busy labs, and ten forms without a free period between them. Its week fitted until Dr Okafor gave up Fridays, and now four chemistry lessons have to move.

## Running it

The page is written in Stet and has no server. You need Node 22.15 or later, and the tests need Chromium too. Stet's pages are experimental, and this one has only been tried in Chromium.

    stet run --watch    # serves it at http://127.0.0.1:8080
    stet test           # runs the tests
    stet prove          # proves the claims
    stet release        # writes the site to site/dist

## An example: clearing Dr Okafor's Friday

1. Run `stet run --watch`, and open http://127.0.0.1:8080. The page says "4 lessons to fix". If you've used it before, first choose "Go back to the original week" from the ⋯ menu.
2. Click **11A Chemistry** in that list. Its alternatives open, and the shortest is Tue 4, which moves 4 lessons.
3. Click **Tue 4** under "Shortest first". The preview shows that Chemistry displaces 11A French, which displaces 11B French, which displaces 11B PE.
4. Press **Move 4 lessons**. There are now 3 lessons to fix.
5. Press **Plan a fix** to do the rest at once. Its preview says "Fixes 3 lessons in 3 chains, moving 12 lessons".
6. Press **Accept plan**. The page says "The week fits!", and a search for "okafor friday" finds 0 of 262 lessons.

Pressing Undo twice brings back the original week.

You can also click any lesson's period to move it, or its subject, class, teacher or room to edit it. An editor's choices say who's free then. Time off marks when a teacher is away. A header sorts the table, and the toolbar searches, filters and groups it. The keys are a spreadsheet's, with copy and paste. Enter opens a cell or shows its whole note, Escape goes back, and Ctrl+Z or ⌘Z undoes. The ⋯ menu downloads a CSV file.

## The rules

### Chains

- **An accepted chain never creates a clash** for a teacher, a class or a room.
- Every other period is offered, shortest chain first, with what it would disturb or why it's refused. A preview draws the chain and gathers its rows, including any that your filter hides. Nothing changes until you press Move.
- A chain is refused, with the culprit named, if it would move a pinned lesson, put a lesson into its teacher's time off, or carry a clash to another period. It may take a lesson out of time off, or end a clash. A class that's double-booked may have no chain at all, and need an edit.
- Electives that are taught side by side move together. Such blocks can't be made or changed.
- A chain may give a class the same subject twice in a day. Its preview names every such **repeat,** and its offer counts them. Repeats neither refuse a chain nor change the order of the offers.
- In a chain's picture, each label is on its own line, just before the lesson that the line leads to. No other line runs behind it.

### Edits and flags

- An edit may cause a clash, since it can be the first half of an exchange. Both lessons are then **flagged** in the table and listed to fix, and so is a lesson that's left in time off. A flag names all that's wrong with its lesson.
- A pin holds only the period, so a pinned lesson's other cells can still be edited.
- An ordinary lesson that's given the class 10A+B or 11A+B takes the whole year, and doesn't become an elective.
- You can't add or remove lessons, staff or rooms.

### Plans

- **A plan is a run of chains,** each of which you could accept by hand in the week that the earlier ones leave. Whichever are ticked, it only changes periods. It never flags a lesson that wasn't flagged, moves a pinned lesson or parts electives, and every lesson that it moves ends unflagged.
- **It grows in turns,** until nothing is flagged or no turn is left. A turn is the shortest chain that moves a flagged lesson. If there's none, it's the two chains in a row, of least total length, whose second does. A tie goes to the turn that brings fewer repeats, counted from the week before it to the week after it. The same week always gives the same plan.
- **It isn't always the best one.** It never goes back on a turn or looks more than two chains ahead, so another run may move fewer lessons, bring fewer repeats or fix more.
- **You preview and accept just the ticked chains,** in their order. The preview gathers each lesson that ends in another period, once, whatever the filter, and names the repeats that the final week has gained over today's. Each chain opens to show its picture and its reasons. Nothing changes until you accept, which gives exactly the week that was shown, and a notice of just those chains. A plan with no chains, or none ticked, can't be accepted.
- **Each lesson that stays flagged gets the first reason that applies:** its chain is left out (the whole plan would have fixed it), it's pinned, it's in the time off of a teacher who has more lessons than working periods, or no way was found in two chains.
- **A chain that's left out** keeps its place and its number, and no new chain is put there. A later chain stays ticked only if it would still move the same lessons between the same periods, after the ticked chains before it. Otherwise it's left out too, and names the chains that it needs. Its box is disabled until it can be made again, and then goes back to how you had it. A chain that only makes room stays ticked if you leave out the one that it makes room for. Ticking starts no search, and adds nothing to Undo.
- **The ticks last while the plan is open,** at any window size. Opening a lesson's alternatives closes the plan. If the week changes under it, here or in another tab, it's worked out again. A plan that's opened afresh, or worked out again, has every box ticked.
- Planning one teacher's day takes two seconds at most. However long a plan takes, the page says that it's working, and Back or Escape gives up.

### Typing and clicking

- **How fast you type never makes a cell take a different name.** Enter or Tab takes the highlighted choice, and Escape drops what you typed. Leaving the cell in any other way keeps it, as one step to undo, only if it's exactly one of the choices, ignoring case and outer spaces. A tap elsewhere, a swipe of the table or a switch of tabs leaves the cell, but a swipe of its choices only scrolls them. When you come back from another tab, the keys work at once on that cell.
- **A click or a key reaches only the lesson that you chose.**
  - A click acts on the cell that you pressed, even if it ends an edit that moves or hides a row. The table and the list to fix stay as they were until you let go.
  - A double click on a choice does just what one click does. The second half of a double click never reaches a cell that the first half uncovered, or moved under the pointer.
  - If a change takes the cursor's lesson out of your search or filter, or into a folded group, what you type, paste or pin by the keys next goes to no lesson, and a notice says why. That's so whether Tab, Enter or a click ended the edit. No cursor shows until you click a cell, press Up or Down, or change the search, filters, order or grouping. If Undo brings the lesson back, the cursor comes with it. Move is the one exception, and leaves the cursor on the next lesson.

### Searching and filtering

- In a search, the whole words of a numbered room or a period, such as "Room 1", "lab 2", "Fri 2" or "Friday 2", match just that room or period. Each other word has to be somewhere in the lesson's row.
- Electives take pupils from both forms of their year, so a filter on either form finds them. The Status filter finds a lesson under each status that it has.

### Undo and saving

- **One undo restores a whole chain, or a whole plan.** Undo goes back up to 1,000 steps.
- The week is saved in the browser's local storage, so a browser that's killed may lose the last minute's changes. The steps to undo aren't saved, and a change in another tab clears them. A tab that was asleep during such a change catches up when you next try one there, and asks you to try again.
- **The original week never replaces your readable saved work** unless you confirm it, or reach it by your own edits, Undo or Redo. Going back to it asks first, unless the week is already the original, and is one step to undo.
- A saved week is checked each time it's read. If it's damaged, parts a block of electives or has the wrong number of lessons, the page says so and opens the original week. A tab that's already open keeps its own week, and saves that with its next change.

### Window sizes

- In a window up to 1,120 pixels wide, the alternatives, the preview and a plan cover the page, and nothing behind them takes a tap or the focus. The last change's notice goes as they open, and a tap on the dimmed part only closes them. In a wider one, the table stays usable beside them.
- In any window from 320 by 568 up, upright or on its side, no notice covers any of Time off. Notices keep to a strip below or beside it, and an upright window shows just the newest toast there.

## Known limits

- On a small phone with a search on, a large plan's list can have little or no height.
- A press on a cell that the table's edge cuts off may only scroll it into view, and need repeating.
- Most of the table's scroll bar is cut off, where scroll bars take up room.
- Going back to the original week can ask needlessly, after time off is unmarked and marked again.
- Ctrl+Z does nothing while Time off is open.
- A refused Delete doesn't name its lesson properly.
- On a phone, the notice of a failed save can cover "Undo that".
- Clearing the site's data resets an open tab too.

## What's proved

The proofs are about the functions that work things out, and not about what the page draws. They hold for any week of this school's teachers, rooms and classes, and trust the tables of years and days in school.stet and week.stet.

- **Chains.** A chain always ends, takes in each displaced lesson once, and moves none that could have stayed in a swap between its two periods. A move swaps the periods of just those lessons, and none of them is pinned, or ends in a clash or in time off. It's refused only for a pin, time off or a clash that it would carry, and then it names a real culprit and changes nothing (chain.stet, shortest.stet, timetable.stet).
- **Offers and previews.** Every other period is offered once, with the chain and the culprit that a move would find. Those that can be accepted come first, shortest first. A preview gathers exactly the lessons that Move then moves, each with its own details, and misses no repeat. An elective's companions are just the lessons beside it (alternatives.stet, gathering.stet, rows.stet, repeats.stet, lesson.stet).
- **Plans are safe,** as the first rule of plans says, whatever you untick. A plan gathers just the lessons that move, misses no repeat, and lists just those that stay flagged. It says that a lesson is pinned, or that a teacher has too many, only if that's so. Accepting gives exactly its final week, and is refused just when it has no chains or was made for another week (plan.stet, problems.stet, leftovers.stet, revisions.stet).
- **Ticks.** Just the ticked chains are applied, in order, and each moves the same lessons between the same periods as in the whole plan. One that you didn't untick is dropped only if it can no longer be made as planned (selection.stet).
- **Edits and flags.** No change parts electives, or adds or removes a lesson. An edit changes no other lesson, no period, nobody's time off and no detail that you left alone. Marking time off changes just the periods asked for. A row is flagged just when its lesson clashes or is in time off, and one with both problems has both statuses (timetable.stet, problems.stet, rows.stet).
- **Undo.** A chain or a plan adds exactly one step, and one undo brings back the week before it. A run of undos brings back each earlier week in turn, unless the history has filled up. Redos take back undos exactly, and a new change leaves nothing to redo. The page can't move a chain in your week without adding a step (revisions.stet, retracing.stet, app.stet).
- **Saving.** The page never saves without having checked for another tab's work, and "Go back to the original week" only takes effect after a yes. A saved week is opened only if it has the original's number of lessons and the same electives side by side. One that can be read, with its lessons and electives numbered as before, is never thrown out (app.stet, saved_week.stet).

## What's only tested

- **All that the page draws and says is only tested,** as is the sample week. So is that the page gives the proved functions the lesson, period, edit or ticks that you chose. Page tests read the page back in Chromium, and follow the example above.
- **Choosing a plan's chains is only tested,** so the proofs would also hold for a plan that fixed nothing. Each turn is compared with trying every move and every pair of moves, and leaving chains out with making the rest by hand (plain_plan.tests). Tests also check what a plan and each of its chains are said to fix or need, that each leftover gets its first reason, and how long the ticks last.
- **Where a click, a tap or a key goes is only tested,** and so is whether what you type is kept. Touch is emulated, and a switch of tabs is simulated. Searching, who's said to be free, and the rules of window sizes are tested too.
- It's only tested which of several culprits is named, that no repeat is named falsely, and that the statuses Changed and Settled are right. Generated sessions of edits and moves are also checked against a plain count of bookings (whole_week.tests).
- It's only tested that an edit, a paste, a pin or time off is one step, that the history holds 1,000 steps, and that a preview or a plan follows a week that changes under it.
- It's only tested that each change is saved and reads back, and that the check for another tab's work comes just before the save and finds it. That check can miss a save in the same few milliseconds. After every event in a page test, a `tested claim` in desk.stet compares the week on show with the saved one.

Speed was only measured by hand. Planning one teacher's day took about 0.2 seconds, and a tick about 0.1. With every lesson saved into one period, they took 11 and 1.5. The page plans in a worker, and says so if that can't be loaded, which was also tried by hand.

## Finding your way in the code

The code is in site/src, and each file's first line says what it's for.

- The rules are plain functions, and timetable.stet and chain.stet are the place to start. A claim's spec functions and the tests' slow models say things afresh on purpose, so keep them apart from the code that they check.
- desk.stet has the week and its history, proposal.stet has what's open, and planner.stet works out a plan. sheet.stet arranges the table, and cursor.stet and presses.stet decide which lesson a key or a click reaches.
- The views begin at app.stet. The page tests share driving.tests, reading.tests and checking.tests.

The tables are Stet's extra/data_table, and the main one uses its grid. The page also uses the starter's look, extra/undo, icons, and the combobox, dialog, menus, shortcuts, toasts and tooltips widgets. The five-by-five calendars aren't data tables, since they have no records to sort or filter. The two columns aren't extra/panes, since they have to stack on a narrow screen.
