import json
import test_tabs { BrowserTab, css, wait }
import ./checking { expect_in_reach }
import ./driving { choose, open_chemistry, open_page }
import ./examples { fitted_week }
import ./reading { week_saved }

with test_tabs

test "a day off strands that day's lessons, and one undo takes it back" {
  tab = open_page()
  tab.click("Time off")
  tab.type("Whose time off", "Mme Dubois (French)")
  tab.click("Off on Thursday")
  expect tab.is_visible("21 lessons, with 3 in time off")
  expect tab.texts(css(".time-off .off")) == ["11B", "", "9A", "8B", ""]
  tab.click("Done")
  expect tab.is_visible("7 lessons to fix")
  tab.click("Undo")
  expect tab.is_visible("4 lessons to fix")
}

test "time off can be given back a period at a time" {
  tab = open_page()
  tab.click("Time off")
  tab.click("Off on Fri 2")
  expect tab.is_visible("16 lessons, with 3 in time off")
  expect tab.is_visible("Marked Dr Okafor as working on Fri 2.")
}

test "new time off refuses a chain that's already in preview" {
  tab = open_chemistry()
  choose(tab, "Tue 4")
  tab.click("Time off")
  tab.type("Whose time off", "Mr Evans (PE)")
  tab.click("Off on Fri 2")
  tab.press("escape")
  expect tab.texts(css(".verdict li"))
    == ["Refused: Mr Evans is off on Fri 2, where 11B PE would go."]
  expect tab.texts(css(".verdict button")) == ["Back"]
}

test "on a small phone, a tap on Done straight after a day off closes the dialog and keeps the day" {
  set_time_limit(120s)
  (width, height) = each((360, 640), (320, 568), (640, 360))
  tab = open_page(width, height, has_touch: true)
  for button in ["Time off", "Off on Monday", "Done"] { tab.tap(button) }
  expect tab.count(css("dialog")) == 0 and tab.is_visible("7 lessons to fix")
  expect Day.all.filter(day => day.periods().all(it => week_saved(tab).is_off(:okafor, it)))
    == [:monday, :friday]
}

const windows = [
  (320, 568), (360, 640), (375, 600), (390, 664), (390, 710), (414, 896), (700, 700), (768, 1024),
  (568, 320), (640, 360), (701, 700), (844, 390), (1024, 600), (1180, 620), (1440, 900),
]

type Notice = change | earlier_change | other_tab | failed_save

// Leaves Time off open, with a notice of that kind, and perhaps others.
fn open_with(tab: BrowserTab, notice: Notice) {
  if notice == :earlier_change { tab.click("Pin 7B English on Mon 1") }
  tab.click("Time off")
  tab.type("Whose time off", "Mr Nakamura (Computing)")
  tab.set_storage_full(notice == :failed_save)
  if notice != :earlier_change { tab.click("Off on Wednesday") }
  if notice == :other_tab {
    tab.store(:local, "timetable", json.encode(fitted_week), is_heard: false)
    for day in ["Monday", "Tuesday"] { tab.click("Off on {day}") }
  }

  wait(1s)
}

test "in any window, a notice of any kind is in view, and clear of all of Time off" {
  set_time_limit(240s)
  (notice, has_touch) = (each(Notice.all), each(false, true))
  tab = open_page(1440, 900, has_touch: has_touch)
  open_with(tab, notice)
  for (width, height) in windows {
    tab.resize(width, height)
    dialog = tab.bounding_box(css(".time-off"))
    notices = css(".toast, #notices")
    expect not tab.bounding_boxes(notices).any(box => box.overlaps(dialog))
    expect_in_reach(tab, [notices], width, height)
  }
}

test "on an upright phone, Done shows without scrolling, and a notice doesn't move it" {
  set_time_limit(120s)
  (width, height) = each((320, 568), (360, 640), (390, 710))
  tab = open_page(width, height, has_touch: true)
  tab.tap("Time off")
  wait(1s)
  (done, dialog) = (tab.bounding_box("Done"), tab.bounding_box(css(".time-off")))
  expect done.y + done.height <= dialog.y + dialog.height
  tab.tap("Off on Monday")
  wait(1s)
  expect tab.bounding_box("Done") == done
  tab.tap("Undo that")
  expect tab.is_visible("16 lessons, with 4 in time off")
}
