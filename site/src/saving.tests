import test_tabs { BrowserTab, css, open_tab, wait }
import ./reading { choose, open_chemistry }

with test_tabs

fn move_chemistry() -> BrowserTab {
  tab = open_chemistry()
  choose(tab, "Tue 4")
  tab.click("Move 4 lessons")
  tab
}

test "a move outlasts a reload" {
  tab = move_chemistry()
  tab.reload()
  expect tab.is_visible("3 lessons to fix")
}

test "an undo and a redo are saved too" {
  tab = move_chemistry()
  tab.click("Undo")
  expect open_tab("/").is_visible("4 lessons to fix")
  tab.click("Redo")
  expect open_tab("/").is_visible("3 lessons to fix")
}

test "two tabs can each accept a chain, and neither undoes the other's" {
  second = open_tab("/")
  second.click(css(".flagged", showing: "8B Chemistry"))
  second.click(css(".possible li:first-child .offer"))
  first = move_chemistry()
  second.click("Move 2 lessons")
  wait(1s)
  expect first.is_visible("2 lessons to fix") and first.is_disabled("Undo")
  second.click("Undo")
  expect second.is_visible("3 lessons to fix")
}

test "a saved week that's damaged gives way to the sample" {
  tab = move_chemistry()
  good = tab.stored(:local, "timetable") else panic("the move was saved")
  parted = good.replace(`"it_suite","period":"mon1"`, `"it_suite","period":"mon3"`)
  for text in [parted, `{"lessons":[],"time_off":[]}`, "nonsense"] {
    tab.store(:local, "timetable", text)
    tab.reload()
    expect tab.is_visible("4 lessons to fix")
    expect tab.is_visible("Your saved timetable couldn't be read, so this is the original one.")
  }
}

test "going back to the original week can be undone" {
  tab = move_chemistry()
  tab.click("More")
  tab.click("Go back to the original week")
  expect tab.is_visible("4 lessons to fix")
  tab.click("Undo that")
  expect tab.is_visible("3 lessons to fix")
}

test "the download has every lesson as it now stands, whatever the filter" {
  tab = move_chemistry()
  tab.click("More")
  tab.click("Download every lesson as CSV")
  text = tab.downloads()[0].text()
  lines = text.lines()
  expect lines.size == 263
  expect lines[1] == "Monday,1,7A,PE,Mr Evans,Pool,Yes,"
  expect lines.has("Tuesday,4,11A,Chemistry,Dr Okafor,Lab 1,,Was Fri 2")
}
