import test_tabs { BrowserTab, css, wait }
import ./checking { expect_in_reach, expect_moves_as_shown }
import ./driving { await_plan, button_in, open_page, pick, plan_a_fix, search, toggle_chain }
import ./examples { fitted_week, with_class_clash, with_day_off, with_room_clash }
import ./reading { chain_shown, lessons_shown, moves_shown, ticks_shown, week_saved }
import ./sample { sample_week }

with test_tabs

fn headline_of(tab: BrowserTab) -> Text { tab.texts(css(".plan h2")).join("") }

fn left_shown(tab: BrowserTab) -> List<Text> { tab.texts(css(".leftovers li")) }

fn purposes(tab: BrowserTab) -> List<Text> { tab.texts(css(".stage strong")) }

fn lengths(tab: BrowserTab) -> Text {
  tab.texts(css(".stage .length")).join(", ").replace("Chain of ", "")
}

test "a plan gathers all that it moves, changes nothing until accepted, and is one step" {
  set_time_limit(120s)
  tab = open_page()
  search(tab, "okafor")
  plan_a_fix(tab)
  expect headline_of(tab) == "Fixes 4 lessons in 4 chains, moving 16 lessons"
  expect lengths(tab) == "2, 2, 4, 8"
  expect moves_shown(tab).size == 16 and tab.is_visible("Includes 12 hidden by your filter")
  expect moves_shown(tab).has("Chemistry, Fri 2 → Tue 4, 11A, Dr Okafor, Lab 1")
  expect moves_shown(tab).has("Chemistry, Fri 4 → Thu 3, 7B, Dr Okafor, Lab 1")
  expect tab.texts(css(".verdict li"))
    == ["This leaves nothing to fix.", "More than once in a day: 7A English (Thu)."]
  tab.click("Back")
  expect tab.is_visible("4 lessons to fix") and tab.is_disabled("Undo")
  expect tab.count(css(".plan")) == 0 and tab.is_focused("Plan a fix")

  plan_a_fix(tab)
  expect_moves_as_shown(tab, "Accept plan", sample_week)
  expect tab.is_visible("The week fits!") and not tab.is_visible("Plan a fix")
  expect tab.is_visible("Fixed 4 lessons in 4 chains, moving 16 lessons.")
  tab.click("Undo")
  expect week_saved(tab) == sample_week and tab.is_disabled("Undo")
  tab.click("Redo")
  expect tab.is_visible("The week fits!")
}

test "a pinned lesson stays, until undoing the pin has the plan worked out again" {
  set_time_limit(120s)
  tab = open_page()
  search(tab, "okafor friday")
  tab.click("Pin 7B Chemistry on Fri 4")
  plan_a_fix(tab)
  expect headline_of(tab) == "Fixes 3 lessons in 3 chains, moving 8 lessons"
  expect lengths(tab) == "2, 2, 4"
  expect left_shown(tab) == ["7B Chemistry on Fri 4 It's pinned."]
  expect tab.texts(css(".verdict li")) == ["This leaves 1 lesson to fix."]
  tab.press("ctrl+z")
  await_plan(tab)
  expect headline_of(tab) == "Fixes 4 lessons in 4 chains, moving 16 lessons"
  expect left_shown(tab).is_empty()
  expect_moves_as_shown(tab, "Accept plan", sample_week)
}

test "a plan that leaves a lesson flagged says why, and can still be accepted" {
  set_time_limit(120s)
  week = with_day_off(:dubois, :wednesday)
  tab = open_page(week: week)
  plan_a_fix(tab)
  expect headline_of(tab) == "Fixes 3 lessons in 4 chains, moving 20 lessons"
  expect lengths(tab) == "4, 12, 2, 2"
  expect left_shown(tab)
    == ["11A French on Wed 5 Mme Dubois has 21 lessons and 20 working periods."]
  expect_moves_as_shown(tab, "Accept plan", week)
  expect tab.texts(css(".flagged")) == ["11A French Wed 5 · Mme Dubois is off No chain"]
}

test "a lesson that's left for want of a way isn't called impossible" {
  tab = open_page(week: with_day_off(:gill, :thursday))
  plan_a_fix(tab)
  expect headline_of(tab) == "Fixes 1 lesson in 1 chain, moving 4 lessons"
  expect moves_shown(tab).has("Geography, Thu 2 → Tue 4, 9B, Mr Gill, Room 7")
  expect left_shown(tab) == [
    "8A Geography on Thu 4 No way was found in two chains.",
    "7B Geography on Thu 5 No way was found in two chains.",
  ]
}

test "a plan with no chains has nothing to accept, and Escape leaves it" {
  tab = open_page(week: with_class_clash())
  plan_a_fix(tab)
  expect headline_of(tab) == "This plan has no chains"
  expect left_shown(tab) == [
    "8A English on Mon 1 No way was found in two chains.",
    "8A Music on Mon 1 No way was found in two chains.",
  ]
  expect tab.texts(css(".verdict button")) == ["Back"]
  tab.press("escape")
  expect tab.count(css(".plan")) == 0 and tab.is_disabled("Undo")
}

test "each chain says what it's for, and opens as it would be at its turn" {
  set_time_limit(120s)
  tab = open_page(week: with_day_off(:bell, :monday))
  expect tab.texts(css(".flagged"))[0] == "8A Music Mon 1 · Miss Bell is off No chain"
  plan_a_fix(tab)
  expect lengths(tab) == "2, 2, 2"
    and purposes(tab)
      == ["Fixes 7B Music on Mon 2", "Makes room for 8A Music on Mon 1", "Fixes 8A Music on Mon 1"]
  expect tab.texts(css(".verdict .warning")) == ["More than once in a day: 7B Maths (Mon)."]
  expect chain_shown(tab).is_empty()
  for purpose in purposes(tab)[..2] { tab.click(css(".stage strong", text: purpose)) }
  expect chain_shown(tab) == [
    "Music, Mon 2 → Fri 3, 7B, Miss Bell, Music room, It's flagged",
    "English, Fri 3 → Mon 2, 7B, Mrs Fraser, Room 1, Frees 7B for Music",
    "English, Mon 1 → Fri 5, 7B, Mrs Fraser, Room 1, Makes room for 8A Music on Mon 1",
    "Maths, Fri 5 → Mon 1, 7B, Ms Chen, Room 4, Frees 7B for English",
  ]
  expect tab.texts(css(".node")) == ["7B Music", "7B English", "7B English", "7B Maths"]
  tab.click("Accept plan")
  expect tab.is_visible("The week fits!")
}

test "a lesson that moves twice is gathered once, and each chain has it where it is by then" {
  set_time_limit(120s)
  week = with_day_off(:price, :thursday)
  tab = open_page(week: week)
  plan_a_fix(tab)
  expect headline_of(tab) == "Fixes 3 lessons in 5 chains, moving 23 lessons"
  expect lengths(tab) == "2, 2, 7, 4, 9"
  expect tab.texts(css(".verdict .warning"))[0].split_text(", ").list().size == 9
  expect moves_shown(tab).filter(row => row.starts_with("Maths") and row.contains("11A"))
    == ["Maths, Tue 5 → Thu 3, 11A, Mr Abara, Room 3"]
  for subject in ["Art", "Music", "Drama"] {
    for move in ["Thu 3 → Fri 5, 10A+B", "Thu 2 → Tue 5, 11A+B"] {
      expect moves_shown(tab).count(row => row.starts_with("{subject}, {move}")) == 1
    }
  }

  expect_moves_as_shown(tab, "Accept plan", week)
  tab.click("Undo")
  plan_a_fix(tab)
  for number in 1..=5 { tab.click(css(".stage-number", text: "{number}")) }
  maths = chain_shown(tab).filter(row => row.starts_with("Maths") and row.contains("11A, Mr Abara"))
  expect maths.map(row => row.cut_text(", 11A").0)
    == ["Maths, Tue 5 → Thu 2", "Maths, Thu 2 → Thu 3"]
  expect tab.count(css(".culprit, .blocked")) == 0
}

test "one chain fixes both lessons of a clash, and the edit that caused it stays" {
  set_time_limit(120s)
  tab = open_page(week: fitted_week)
  expect tab.is_visible("The week fits!") and not tab.is_visible("Plan a fix")
  search(tab, "11a chemistry tuesday")
  tab.click(button_in("11A Chemistry on Tue 4", :room))
  pick(tab, "Lab 2")
  week = week_saved(tab)
  plan_a_fix(tab)
  expect headline_of(tab) == "Fixes 2 lessons in 1 chain, moving 4 lessons"
  expect purposes(tab) == ["Fixes 8A Biology on Tue 4, 11A Chemistry on Tue 4"]
  expect moves_shown(tab).has("Biology, Tue 4 → Thu 2, 8A, Mrs Moss, Lab 2")
  expect_moves_as_shown(tab, "Accept plan", week)
  expect lessons_shown(tab) == ["Chemistry, Tue 4, 11A, Dr Okafor, Lab 2"]
}

fn notes(tab: BrowserTab) -> List<Text> { tab.texts(css(".stage small")) }

test "with a chain left out, the preview, the week and the notice have just the others" {
  set_time_limit(120s)
  tab = open_page()
  search(tab, "okafor")
  plan_a_fix(tab)
  expect ticks_shown(tab) == "xxxx" and tab.count(css(".left-out")) == 0
  toggle_chain(tab, 4)
  expect ticks_shown(tab) == "xxx-" and lengths(tab) == "2, 2, 4, 8"
  expect tab.texts(css(".left-out .stage small")) == ["Left out"]
  expect headline_of(tab) == "Fixes 3 lessons in 3 chains, moving 8 lessons"
  expect moves_shown(tab).size == 8 and tab.is_visible("Includes 5 hidden by your filter")
  expect tab.texts(css(".verdict li")) == ["This leaves 1 lesson to fix."]
  expect left_shown(tab) == ["7B Chemistry on Fri 4 Its chain is left out."]
  expect_moves_as_shown(tab, "Accept plan", sample_week)
  expect tab.is_visible("Fixed 3 lessons in 3 chains, moving 8 lessons.")
  expect tab.texts(css(".flagged strong")) == ["7B Chemistry"]
  tab.click("Undo")
  expect week_saved(tab) == sample_week and tab.is_disabled("Undo")
}

test "the keyboard leaves a chain out and puts it back, and a fresh plan has them all" {
  set_time_limit(120s)
  tab = open_page()
  plan_a_fix(tab)
  tab.focus(css(".stages > li:nth-child(2) .stage"))
  for key in ["tab", "space"] { tab.press(key) }
  expect ticks_shown(tab) == "xx-x" and tab.is_focused("Include chain 3")
  expect headline_of(tab) == "Fixes 3 lessons in 3 chains, moving 12 lessons"
  expect tab.texts(css(".verdict .warning")) == ["More than once in a day: 7A English (Thu)."]
  expect left_shown(tab) == ["11A Chemistry on Fri 2 Its chain is left out."]
  expect tab.texts(css(".stage-number")) == ["1", "2", "3", "4"] and lengths(tab) == "2, 2, 4, 8"
  expect tab.is_disabled("Undo") and tab.stored(:local, "timetable") is none
  tab.press("space")
  expect headline_of(tab) == "Fixes 4 lessons in 4 chains, moving 16 lessons"
  tab.press("space")
  expect ticks_shown(tab) == "xx-x"
  tab.click("Back")
  plan_a_fix(tab)
  expect ticks_shown(tab) == "xxxx"
}

test "a pinned lesson keeps its own reason, and undoing the pin ticks every box" {
  set_time_limit(120s)
  tab = open_page()
  search(tab, "okafor friday")
  tab.click("Pin 7B Chemistry on Fri 4")
  plan_a_fix(tab)
  toggle_chain(tab, 3)
  expect headline_of(tab) == "Fixes 2 lessons in 2 chains, moving 4 lessons"
  expect left_shown(tab)
    == ["11A Chemistry on Fri 2 Its chain is left out.", "7B Chemistry on Fri 4 It's pinned."]
  tab.press("ctrl+z")
  await_plan(tab)
  expect ticks_shown(tab) == "xxxx" and tab.count(css(".plan:focus-within")) == 1
}

test "leaving a chain out may bring a repeat that the whole plan doesn't have" {
  set_time_limit(120s)
  week = with_day_off(:bell, :monday)
  tab = open_page(week: week)
  plan_a_fix(tab)
  toggle_chain(tab, 1)
  expect headline_of(tab) == "Fixes 1 lesson in 2 chains, moving 4 lessons"
  expect tab.texts(css(".verdict .warning"))
    == ["More than once in a day: 7B English (Fri), 7B Maths (Mon)."]
  expect_moves_as_shown(tab, "Accept plan", week)
  expect tab.texts(css(".flagged .captioned")) == ["7B Music Mon 2 · Miss Bell is off"]
}

test "the ticks last when the window is resized, and a finger works them" {
  set_time_limit(120s)
  tab = open_page(week: with_day_off(:dubois, :wednesday))
  tab.resize(1440, 900)
  plan_a_fix(tab)
  toggle_chain(tab, 2)
  for (width, height) in [(1440, 900), (390, 800)] {
    tab.resize(width, height)
    expect ticks_shown(tab) == "x-xx"
    expect headline_of(tab) == "Fixes 2 lessons in 3 chains, moving 8 lessons"
    expect tab.texts(css(".verdict .warning")) == ["More than once in a day: 9A English (Wed)."]
    expect left_shown(tab) == [
      "9A French on Wed 1 Its chain is left out.",
      "11A French on Wed 5 Mme Dubois has 21 lessons and 20 working periods.",
    ]
  }

  expect_in_reach(tab, ["Back", "Accept plan"], 390, 800)

  // A tap so soon after the click, on a box that has been drawn afresh, would be a double press.
  wait(1s)
  tab.tap("Include chain 2")
  expect ticks_shown(tab) == "xxxx" and chain_shown(tab).is_empty()

  // A near miss counts too, and the box stays under the finger.
  box = tab.bounding_box("Include chain 4")
  for ticks in ["xxx-", "xxxx"] {
    tab.finger_down(css(".stages > li:nth-child(4) .stage-tick"), 6.0, 10.0)
    tab.finger_up()
    expect ticks_shown(tab) == ticks and tab.bounding_box("Include chain 4") == box
  }
}

test "with none ticked there's nothing to accept, but the list stays" {
  set_time_limit(120s)
  week = with_room_clash()
  tab = open_page(week: week)
  plan_a_fix(tab)
  toggle_chain(tab, 1)
  expect headline_of(tab) == "Every chain is left out, so there's nothing to accept"
  expect left_shown(tab) == [
    "8A Biology on Tue 4 Its chain is left out.",
    "11A Chemistry on Tue 4 Its chain is left out.",
  ]
  expect tab.count(css(".moved-table")) == 0 and tab.is_disabled("Accept plan")
  toggle_chain(tab, 1)
  expect_moves_as_shown(tab, "Accept plan", week)
  expect tab.is_visible("The week fits!")
}

test "a chain that needs a left-out one goes with it, says so, and comes back as it was" {
  set_time_limit(120s)
  week = with_day_off(:price, :thursday)
  tab = open_page(week: week)
  plan_a_fix(tab)
  toggle_chain(tab, 2)
  expect ticks_shown(tab) == "x-###"
  toggle_chain(tab, 2)
  expect ticks_shown(tab) == "xxxxx"
  for number in [5, 2] { toggle_chain(tab, number) }
  expect notes(tab)[1..]
    == ["Left out", "Left out: needs chain 2", "Left out: needs chain 3", "Left out: needs chain 4"]
  toggle_chain(tab, 2)
  expect ticks_shown(tab) == "xxxx-"
  toggle_chain(tab, 2)
  expect headline_of(tab) == "Fixes 1 lesson in 1 chain, moving 2 lessons"
  expect left_shown(tab).map(it => it.ends_with("Its chain is left out.")) == [true, true]
  expect_moves_as_shown(tab, "Accept plan", week)
  expect tab.is_visible("2 lessons to fix")
}
