# Reviews

## 2027-01-08, at 2542617

Three bugs, none of them in chains, plans or ticks. Each was seen in the built page, in Chromium. Touch was Chromium's emulation, and not a real device.

### What was tried

- **Plans and ticks:** 60 generated weeks with days off, clashes and pins, with up to 31 chains and 600 ticks in all. The boxes, counts, gathered rows, repeats, reasons, the accepted week and its undo all matched a separate model. None of the 80 teacher-days took over 0.6 seconds to plan.
- **Chains:** 95 lists of alternatives and 88 moves, with their undos, matched that model too.
- **By hand:** odd searches; pastes of good and bad names, and down a whole column; quick typing; double clicks; touch; windows from 320 to 1,920 pixels wide; resizing under a plan; two tabs; damaged, full and cleared storage; a killed browser; and the download.

### Bugs, worst first

**1. On a touch screen, a name that's typed in full is lost when you touch another row.**

- Input: in the original week, tap Mrs Fraser in 7B English on Mon 1, and type "Mr Joyce". Then tap a cell in another row, or swipe the table.
- Right answer: the teacher becomes Mr Joyce, as one step to undo. Rule 10 says that leaving a cell keeps a full name, and the same steps with a mouse do keep it.
- What it did: the teacher stays Mrs Fraser, there's nothing to undo, and nothing says that the edit was dropped. Subject, class and room do the same, at 1,440 and at 390 pixels wide. A tap in the same row, or outside the table, keeps the name.

This prints Mrs Fraser for the tap, and Mr Joyce for the click:

```sh
stet eval site/src/app.stet <<'END'
tab = open_blank_tab(); tab.add_touch_screen(); tab.visit("/"); tab.resize(1440, 900); tab.type("Search lessons", "7b english"); wait(1s); tab.tap(css("tr:has([aria-label='Move 7B English on Mon 1']) .value-button", text: "Mrs Fraser")); tab.type("New teacher", "Mr Joyce")
  tab.tap("Move 7B English on Fri 3"); (tab.texts(css(".lesson-grid td:nth-child(4)")), tab.is_disabled("Undo"))
  tab.click("Move 7B English on Fri 3"); (tab.texts(css(".lesson-grid td:nth-child(4)")), tab.is_disabled("Undo"))
END
```

**2. On a small phone, a plan can show none of its chains or lessons.**

- Input: in the original week, in a window of 360 by 560, give Mr Gill Friday off, search for "okafor", and plan a fix.
- Right answer: its nine chains, their tick boxes and the 49 lessons that move can be seen or scrolled to (rules 16 and 20).
- What it did: the heading and the warning of repeats fill the screen. The list between them is 0 pixels high, so it can't be scrolled, though Accept plan is still offered. At 320 by 568, that happens for 7 of the 80 teacher-days, and for 4 of those the buttons run off the bottom too. At 375 by 553, Mr Gill's list gets 42 pixels. Without the search, it gets 165 or more at each of these sizes.

**3. Going back to the original week can ask when the week is already the original.** This one does no harm.

- Input: in the original week, open Time off and press Dr Okafor's Fri twice, so that she's off on Friday again. Then choose "Go back to the original week".
- Right answer: no question (rule 9), since every lesson and all time off are as they began.
- What it did: it asks, and says "All your changes will go".

### For the owner to decide

These may be as you want them, but each could cost someone work.

- **Tab can carry an edit to another lesson.** Search for "okafor friday", open the first teacher, and type "moss", Tab, "lab 2", Enter. 11A Chemistry gets Mrs Moss and leaves the search, so it's 8B Chemistry that gets Lab 2. The notice does name 8B.
- **A chain that only makes room stays ticked when it no longer helps** (rule 21). Give Miss Bell Monday off, plan a fix, and untick chain 6. Chain 5 still says "Makes room for 7B Music on Mon 2", and stays in the plan, though 7B Music stays flagged.
- **A killed browser loses recent changes,** as README.md warns. A plan that was accepted a second before the kill was gone on restarting, with no message.
- **Of two changes made in two tabs in the same millisecond, one is lost,** as README.md warns. That happened 10 times in 10, with no message, but it took a script to do it.
- **Clearing the site's data also resets a tab that's open.** It goes to the original week with no message and no Undo, though it held the last copy. With a damaged save, an open tab keeps its week and says so.
- **Ctrl+Z does nothing while Time off is open,** though it works in the alternatives and in a plan.

## 2027-01-08, at 6c8cceb

A second review, of what the first didn't try. Five more bugs, all in working the table or Time off, and none in chains, plans or saving. Each was seen in the built page, in Chromium, with touch emulated. The code hasn't changed, so the three above still stand.

### What was tried

- **What the page says:** on six weeks with up to 39 random edits, every row's flag, 1,116 of the editors' choices, 246 weeks at a glance, and the rows and reasons of 864 previews matched a separate model. In those previews' pictures, no labels overlapped, and each had just its own line behind it (rule 19).
- **Editing:** scrolling, sorting, regrouping or switching tabs during an edit; edits that move their own row; folded groups; copying and pasting blocks; an input method; a held Enter; and double clicks on choices, Move and Accept plan.
- **The rest:** each sort and filter, scrolling to all 262 rows in each grouping, the Tab order, blocked storage, a phone on its side, dark mode and forced colors. 2,850 random clicks, keys and pastes raised no error, and left saves that could be read.

### Bugs, worst first

**1. A click can put the cursor on another lesson, which then takes your next edit.** It happens when the click ends an edit that moves its own row.

- Input: in the original week, group by Teacher. Click Mr Abara in 11A Maths on Mon 3, and type "Ms Chen". Click the subject of 10A Maths on Mon 4, type "art", and press Enter.
- Right answer: 11A Maths gets Ms Chen (rule 10), and 10A Maths, which was clicked, becomes Art.
- What it did: 11A Maths gets Ms Chen, but **8A Maths on Mon 5** becomes Art. The notice does name 8A.
- A search does it too. Search for "okafor friday", type "Mrs Moss" as the first teacher, and click the period or the pin of 8B Chemistry. Nothing opens or is pinned, and the cursor is on 7B Chemistry. This is like the Tab case above, but here you pointed at the lesson that you meant.

**2. A double click on a room in the choices pins or unpins another lesson.**

- Input: in the original week, search for "11a", and click Lab 2 in 11A Physics on Mon 1. Double-click the middle of the line for Gym.
- Right answer: 11A Physics gets the Gym, and no other lesson changes.
- What it did: it also **unpins 11A Maths on Mon 3**, whose row was hidden behind the list, so chains may now move it. The notice says "Unpinned 11A Maths", and the room takes a second undo. Hall pins 11A French, and Lab 1 unpins 11A English. Gym did the same at 1,280, 1,440 and 1,920 pixels wide. Elsewhere on a list, the second click opens another lesson's editor or alternatives.

**3. The table's keys stop working after you look at another tab during an edit.**

- Input: click Mrs Fraser in 7B English on Mon 1. Switch to another browser tab, as if to check a name, and come back. Type "joyce", and press Enter.
- Right answer: the teacher becomes Mr Joyce. The keys do still work on coming back if no editor was open.
- What it did: nothing. The cursor is still on the cell, but letters, Down, Enter and F2 are ignored until you click a cell. Tab jumps to Plan a fix.

**4. On a small phone, Time off's Done button is covered by "Undo that".**

- Input: at 360 by 640, open Time off and tap Mon. Then tap where Done was.
- Right answer: Done stays in reach, and closes the dialog with Monday off.
- What it did: the notice hides Done for six seconds after each change, and the tap undoes the day off. It's the same at 375 by 600. At 375 by 667 and 390 by 664, Done is covered but the tap does nothing. At 390 by 750 it's clear.

**5. Most of the table's scroll bar is cut off.** This one loses nothing.

- Input: open the page at 1,440 by 900, with scroll bars that take up room.
- Right answer: a whole scroll bar, as the alternatives have, since the table has 262 rows.
- What it did: 10 of its 15 pixels are beyond the card's edge, which leaves a sliver to see and drag.

### For the owner to decide

- **The shortest offer often changes nothing.** The first three offers for 7B English on Mon 1 each swap it with another 7B English that has the same teacher and room. Accept one, and 7B still has English on Mon 1, but both rows count as changed and say "Was …".
- **A refused Delete doesn't say which lesson it means.** On the teacher of 7B English, it says "In english, Teacher: This can't be blank."
