import test_tabs { BrowserTab, css, wait }
import ./driving {
  button_in, chemistry, open_and_move_chemistry, open_chemistry, open_page, pick, search,
}
import ./reading { lessons_shown, week_saved }

with test_tabs

test "a move outlasts a reload" {
  tab = open_and_move_chemistry()
  tab.reload()
  expect tab.is_visible("3 lessons to fix")
}

test "pins, edits and time off outlast a reload too" {
  set_time_limit(120s)
  tab = open_chemistry()
  tab.click("Pin 8B Chemistry on Fri 3")
  tab.click(button_in(chemistry, :room))
  pick(tab, "Gym")
  for button in ["Time off", "Off on Friday", "Done"] { tab.click(button) }
  tab.reload()
  expect tab.is_visible("The week fits!")
  search(tab, "okafor friday")
  expect lessons_shown(tab)[0] == "Chemistry, Fri 2, 11A, Dr Okafor, Gym"
  expect tab.attribute("Pin 8B Chemistry on Fri 3", "aria-pressed") == "true"
}

test "an undo and a redo are saved too" {
  set_time_limit(120s)
  tab = open_and_move_chemistry()
  tab.click("Undo")
  expect open_page().is_visible("4 lessons to fix")
  tab.click("Redo")
  expect open_page().is_visible("3 lessons to fix")
}

test "two tabs can each accept a chain, and neither undoes the other's" {
  set_time_limit(120s)
  second = open_page()
  second.click(css(".flagged", showing: "8B Chemistry"))
  second.click(css(".possible li:first-child .offer"))
  first = open_and_move_chemistry()
  second.click("Move 2 lessons")
  wait(1s)
  expect first.is_visible("2 lessons to fix") and first.is_disabled("Undo")
  second.click("Undo")
  expect second.is_visible("3 lessons to fix")
}

test "a tab that slept through another's chain doesn't save over it" {
  set_time_limit(120s)
  tab = open_and_move_chemistry()
  theirs = tab.stored(:local, "timetable")
  tab.click("Undo")
  tab.store(:local, "timetable", theirs, is_heard: false)
  tab.click("Pin 8B Chemistry on Fri 3")
  tab.reload()
  expect tab.texts(css(".to-fix h2")) == ["3 lessons to fix"]
}

test "changes that couldn't be saved stay on show, and go with the next save that works" {
  set_time_limit(120s)
  tab = open_and_move_chemistry()
  tab.set_storage_full(true)
  tab.click("Pin 8B Chemistry on Fri 3")
  tab.click("Pin 7B Chemistry on Fri 4")
  expect tab.has_text(css("body"), "Your changes couldn't be saved")
  tab.set_storage_full(false)
  tab.click("Pin 10A Chemistry on Fri 5")
  expect week_saved(tab).lessons.count(it => it.teacher == :okafor and it.is_pinned) == 3
}

test "a saved week that's damaged gives way to the sample" {
  set_time_limit(120s)
  tab = open_and_move_chemistry()
  good = tab.stored(:local, "timetable") else panic("the move was saved")
  parted = good.replace(`"it_suite","period":"mon1"`, `"it_suite","period":"mon3"`)
  for text in [parted, `{"lessons":[],"time_off":[]}`, "nonsense"] {
    tab.store(:local, "timetable", text)
    tab.reload()
    expect tab.is_visible("4 lessons to fix")
    expect tab.is_visible("Your saved timetable couldn't be read, so this is the original one.")
  }
}

test "a saved week whose elective has lost its block gives way too" {
  set_time_limit(120s)
  tab = open_and_move_chemistry()
  good = tab.stored(:local, "timetable") else panic("the move was saved")
  damaged = good.replace(`"it_suite","period":"mon1","block":250`, `"it_suite","period":"mon3"`)
  tab.store(:local, "timetable", damaged)
  tab.reload()
  expect tab.texts(css(".to-fix h2")) == ["4 lessons to fix"]
}

test "a save that's damaged while the page is open isn't said to be the original" {
  set_time_limit(120s)
  tab = open_and_move_chemistry()
  tab.store(:local, "timetable", "nonsense")
  expect tab.is_visible("3 lessons to fix")
  expect tab.texts(css(".alert"))
    == ["Your saved timetable can't be read any more. Your next change will save this one again."]
}

fn ask_to_go_back(tab: BrowserTab) {
  tab.click("More")
  tab.click("Go back to the original week")
}

test "going back to the original week asks first, and only a yes changes anything" {
  set_time_limit(120s)
  tab = open_and_move_chemistry()
  mine = week_saved(tab)
  ask_to_go_back(tab)
  expect tab.has_text(
    css("dialog"),
    "All your changes will go, and Undo can't bring them back after a reload.",
  )
  expect tab.is_focused("Cancel") and week_saved(tab) == mine
  tab.click("Cancel")
  for key in ["escape", "enter"] {
    ask_to_go_back(tab)
    tab.press(key)
    expect tab.count(css("dialog")) == 0 and week_saved(tab) == mine
  }

  tab.reload()
  expect tab.is_visible("3 lessons to fix")
  ask_to_go_back(tab)
  tab.click("Discard my changes")
  expect tab.is_visible("4 lessons to fix")
  tab.click("Undo")
  expect tab.is_visible("3 lessons to fix") and tab.is_disabled("Undo")
}

test "going back to the original week can be undone" {
  tab = open_and_move_chemistry()
  ask_to_go_back(tab)
  tab.click("Discard my changes")
  expect tab.is_visible("4 lessons to fix")
  tab.click("Undo that")
  expect tab.is_visible("3 lessons to fix")
}

test "nothing is asked if the week is already the original" {
  set_time_limit(120s)
  tab = open_page()
  ask_to_go_back(tab)
  expect tab.count(css("dialog")) == 0 and tab.is_disabled("Undo")
  for _ in 0..2 { tab.click("Pin 7A PE on Mon 1") }
  ask_to_go_back(tab)
  expect tab.count(css("dialog")) == 0
}

test "a yes doesn't discard work that another tab saved unseen while it was being asked" {
  set_time_limit(120s)
  tab = open_and_move_chemistry()
  theirs = tab.stored(:local, "timetable")
  tab.click("Undo")
  tab.click("Pin 8B Chemistry on Fri 3")
  ask_to_go_back(tab)
  tab.store(:local, "timetable", theirs, is_heard: false)
  tab.click("Discard my changes")
  expect tab.stored(:local, "timetable") == theirs and tab.is_visible("3 lessons to fix")
}

test "the download has every lesson as it now stands, whatever the filter" {
  tab = open_and_move_chemistry()
  tab.click("More")
  tab.click("Download every lesson as CSV")
  text = tab.downloads()[0].text()
  lines = text.lines()
  expect lines.size == 263
  expect lines[1] == "Monday,1,7A,PE,Mr Evans,Pool,Yes,"
  expect lines.has("Tuesday,4,11A,Chemistry,Dr Okafor,Lab 1,,Was Fri 2")
}
