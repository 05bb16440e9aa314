import test_tabs { css, open_tab }
import ./reading { choose, open_chemistry }

with test_tabs

test "a day off strands that day's lessons, and one undo takes it back" {
  tab = open_tab("/")
  tab.click("Time off")
  tab.type("Whose time off", "Mme Dubois (French)")
  tab.click("Off on Thursday")
  expect tab.is_visible("21 lessons, with 3 in time off")
  expect tab.texts(css(".time-off .off")) == ["11B", "", "9A", "8B", ""]
  tab.click("Done")
  expect tab.is_visible("7 lessons to fix")
  tab.click("Undo")
  expect tab.is_visible("4 lessons to fix")
}

test "time off can be given back a period at a time" {
  tab = open_tab("/")
  tab.click("Time off")
  tab.click("Off on Fri 2")
  expect tab.is_visible("16 lessons, with 3 in time off")
  expect tab.is_visible("Marked Dr Okafor as working on Fri 2.")
}

test "new time off refuses a chain that's already in preview" {
  tab = open_chemistry()
  choose(tab, "Tue 4")
  tab.click("Time off")
  tab.type("Whose time off", "Mr Evans (PE)")
  tab.click("Off on Fri 2")
  tab.press("escape")
  expect tab.texts(css(".verdict li"))
    == ["Refused: Mr Evans is off on Fri 2, where 11B PE would go."]
  expect tab.texts(css(".verdict button")) == ["Back"]
}
