import test_tabs { css, open_tab }
import ./reading { choose, open_at, open_chemistry, week_saved }

with test_tabs

test "a day off strands that day's lessons, and one undo takes it back" {
  tab = open_tab("/")
  tab.click("Time off")
  tab.type("Whose time off", "Mme Dubois (French)")
  tab.click("Off on Thursday")
  expect tab.is_visible("21 lessons, with 3 in time off")
  expect tab.texts(css(".time-off .off")) == ["11B", "", "9A", "8B", ""]
  tab.click("Done")
  expect tab.is_visible("7 lessons to fix")
  tab.click("Undo")
  expect tab.is_visible("4 lessons to fix")
}

test "time off can be given back a period at a time" {
  tab = open_tab("/")
  tab.click("Time off")
  tab.click("Off on Fri 2")
  expect tab.is_visible("16 lessons, with 3 in time off")
  expect tab.is_visible("Marked Dr Okafor as working on Fri 2.")
}

test "new time off refuses a chain that's already in preview" {
  tab = open_chemistry()
  choose(tab, "Tue 4")
  tab.click("Time off")
  tab.type("Whose time off", "Mr Evans (PE)")
  tab.click("Off on Fri 2")
  tab.press("escape")
  expect tab.texts(css(".verdict li"))
    == ["Refused: Mr Evans is off on Fri 2, where 11B PE would go."]
  expect tab.texts(css(".verdict button")) == ["Back"]
}

test "on a small phone, a tap on Done straight after a day off closes the dialog and keeps the day" {
  set_time_limit(120s)
  (width, height) = each((360, 640), (320, 568), (640, 360))
  tab = open_at(width, height, has_touch: true)
  for button in ["Time off", "Off on Monday", "Done"] { tab.tap(button) }
  expect tab.count(css("dialog")) == 0 and tab.is_visible("7 lessons to fix")
  expect Day.all.filter(day => day.periods().all(it => week_saved(tab).is_off(:okafor, it)))
    == [:monday, :friday]
}
