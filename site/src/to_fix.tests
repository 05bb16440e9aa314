import test_tabs { css }
import ./driving { button_in, chemistry, filter_by, open_page, pick, search }

with test_tabs

test "the page opens on Dr Okafor's four Friday lessons" {
  tab = open_page()
  expect tab.is_visible("4 lessons to fix") and tab.count(css(".sticky-note")) == 1
  expect tab.texts(css(".flagged")) == [
    "11A Chemistry Fri 2 · Dr Okafor is off Chain of 4",
    "8B Chemistry Fri 3 · Dr Okafor is off Chain of 2",
    "7B Chemistry Fri 4 · Dr Okafor is off Chain of 8",
    "10A Chemistry Fri 5 · Dr Okafor is off Chain of 2",
  ]
}

test "taking the shortest chain for each of them clears her Fridays" {
  set_time_limit(120s)
  tab = open_page()
  for length in [4, 2, 8, 2] {
    tab.click(css("li:first-child > .flagged"))
    tab.click(css(".possible li:first-child .offer"))
    tab.click("Move {length} lessons")
  }

  expect tab.is_visible("The week fits!") and tab.count(css(".sticky-note")) == 0
  expect tab.has_text(css(".all-clear"), "You've changed 16 lessons.")
  tab.click("Show the changes")
  expect tab.texts(css(".lesson-count")) == ["16 of 262 lessons"]
  tab.click("Show all")
  search(tab, "okafor friday")
  expect tab.texts(css(".lesson-count")) == ["0 of 262 lessons"]
  search(tab, "11a chemistry")
  expect tab.texts(css(".lesson-grid .badge")) == ["Was Fri 2"]
}

test "an edit that causes a clash flags both lessons, until the other makes way" {
  tab = open_page()
  search(tab, "lab friday")
  tab.click(button_in("9B Physics on Fri 2", :room))
  pick(tab, "Lab 1")
  expect tab.is_visible("Edited 9B Physics. That makes 1 new problem.")
  expect tab.is_visible("5 lessons to fix")
  expect tab.texts(css(".lesson-grid .badge.danger"))
    == ["Clash: Lab 1", "Clash: Lab 1; Dr Okafor is off"]
  expect tab.texts(css("tr:has(.badge.danger) .contested")) == ["Lab 1", "Dr Okafor", "Lab 1"]

  tab.click(css("tr:has(.subject-chemistry) .contested", text: "Lab 1"))
  pick(tab, "Lab 2")
  expect tab.is_visible("4 lessons to fix") and tab.is_visible("Was Lab 2")
}

test "a lesson that clashes is still in time off, and still changed" {
  set_time_limit(120s)
  tab = open_page()
  search(tab, "chemistry friday")
  tab.click(button_in(chemistry, :room))
  pick(tab, "Lab 2")
  for (status, count) in [("In time off", 4), ("Changed", 1), ("Clash", 2), ("Settled", 257)] {
    tab.click("Show all")
    filter_by(tab, "Status", status)
    expect tab.texts(css(".lesson-count")) == ["{count} of 262 lessons"]
  }

  expect tab.texts(css(".flagged small"))[..2]
    == ["Fri 2 · Clash: Lab 2", "Fri 2 · Clash: Lab 2; Dr Okafor is off"]
}

test "a long list of problems is cut short, and says so" {
  tab = open_page()
  tab.click(button_in("7A PE on Mon 1", :room))
  for key in ["escape", "ctrl+shift+down"] { tab.press(key) }
  tab.paste(css("[role=grid]"), "Gym")
  expect tab.is_visible("262 lessons to fix")
    and tab.is_visible("Filter by Status to see the other 254.")
  expect tab.texts(css(".flagged .length")) == List.filled(8, "No chain")
}

test "the table scrolls to a lesson that's opened from the list, and follows it when it moves" {
  tab = open_page()
  tab.resize(1280, 800)
  tab.click(css(".flagged", showing: "11A Chemistry"))
  expect 200.0 < tab.bounding_box("Move 11A Chemistry on Fri 2").y < 750.0
  tab.press("enter")
  tab.click("Move 4 lessons")
  expect 200.0 < tab.bounding_box("Move 11A Chemistry on Tue 4").y < 750.0
}
