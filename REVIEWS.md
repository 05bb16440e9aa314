# Reviews

## 2027-01-08, at 2542617

Three bugs, none of them in chains, plans or ticks. Each was seen in the built page, in Chromium. Touch was Chromium's emulation, and not a real device.

### What was tried

- **Plans and ticks:** 60 generated weeks with days off, clashes and pins, with up to 31 chains and 600 ticks in all. The boxes, counts, gathered rows, repeats, reasons, the accepted week and its undo all matched a separate model. None of the 80 teacher-days took over 0.6 seconds to plan.
- **Chains:** 95 lists of alternatives and 88 moves, with their undos, matched that model too.
- **By hand:** odd searches; pastes of good and bad names, and down a whole column; quick typing; double clicks; touch; windows from 320 to 1,920 pixels wide; resizing under a plan; two tabs; damaged, full and cleared storage; a killed browser; and the download.

### Bugs, worst first

**1. On a touch screen, a name that's typed in full is lost when you touch another row.**

- Input: in the original week, tap Mrs Fraser in 7B English on Mon 1, and type "Mr Joyce". Then tap a cell in another row, or swipe the table.
- Right answer: the teacher becomes Mr Joyce, as one step to undo. Rule 10 says that leaving a cell keeps a full name, and the same steps with a mouse do keep it.
- What it did: the teacher stays Mrs Fraser, there's nothing to undo, and nothing says that the edit was dropped. Subject, class and room do the same, at 1,440 and at 390 pixels wide. A tap in the same row, or outside the table, keeps the name.

This prints Mrs Fraser for the tap, and Mr Joyce for the click:

```sh
stet eval site/src/app.stet <<'END'
tab = open_blank_tab(); tab.add_touch_screen(); tab.visit("/"); tab.resize(1440, 900); tab.type("Search lessons", "7b english"); wait(1s); tab.tap(css("tr:has([aria-label='Move 7B English on Mon 1']) .value-button", text: "Mrs Fraser")); tab.type("New teacher", "Mr Joyce")
  tab.tap("Move 7B English on Fri 3"); (tab.texts(css(".lesson-grid td:nth-child(4)")), tab.is_disabled("Undo"))
  tab.click("Move 7B English on Fri 3"); (tab.texts(css(".lesson-grid td:nth-child(4)")), tab.is_disabled("Undo"))
END
```

**2. On a small phone, a plan can show none of its chains or lessons.**

- Input: in the original week, in a window of 360 by 560, give Mr Gill Friday off, search for "okafor", and plan a fix.
- Right answer: its nine chains, their tick boxes and the 49 lessons that move can be seen or scrolled to (rules 16 and 20).
- What it did: the heading and the warning of repeats fill the screen. The list between them is 0 pixels high, so it can't be scrolled, though Accept plan is still offered. At 320 by 568, that happens for 7 of the 80 teacher-days, and for 4 of those the buttons run off the bottom too. At 375 by 553, Mr Gill's list gets 42 pixels. Without the search, it gets 165 or more at each of these sizes.

**3. Going back to the original week can ask when the week is already the original.** This one does no harm.

- Input: in the original week, open Time off and press Dr Okafor's Fri twice, so that she's off on Friday again. Then choose "Go back to the original week".
- Right answer: no question (rule 9), since every lesson and all time off are as they began.
- What it did: it asks, and says "All your changes will go".

### For the owner to decide

These may be as you want them, but each could cost someone work.

- **Tab can carry an edit to another lesson.** Search for "okafor friday", open the first teacher, and type "moss", Tab, "lab 2", Enter. 11A Chemistry gets Mrs Moss and leaves the search, so it's 8B Chemistry that gets Lab 2. The notice does name 8B.
- **A chain that only makes room stays ticked when it no longer helps** (rule 21). Give Miss Bell Monday off, plan a fix, and untick chain 6. Chain 5 still says "Makes room for 7B Music on Mon 2", and stays in the plan, though 7B Music stays flagged.
- **A killed browser loses recent changes,** as README.md warns. A plan that was accepted a second before the kill was gone on restarting, with no message.
- **Of two changes made in two tabs in the same millisecond, one is lost,** as README.md warns. That happened 10 times in 10, with no message, but it took a script to do it.
- **Clearing the site's data also resets a tab that's open.** It goes to the original week with no message and no Undo, though it held the last copy. With a damaged save, an open tab keeps its week and says so.
- **Ctrl+Z does nothing while Time off is open,** though it works in the alternatives and in a plan.
