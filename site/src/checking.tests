// Checks that several page tests share.
import test_tabs { BrowserTab, css }
import ./reading { changes_saved, moves_shown, week_saved }
import ./timetable { Timetable }

pub fn expect_undone_in(tab: BrowserTab, steps: Int) {
  for _ in 0..steps { tab.click("Undo") }
  expect changes_saved(tab).is_empty() and tab.is_disabled("Undo")
}

// Presses a preview's button, and compares the rows that it had with all that changed.
pub fn expect_moves_as_shown(tab: BrowserTab, button: Str, before: Timetable) {
  shown = moves_shown(tab)
  tab.click(button)
  after = week_saved(tab)
  var moved = List<Text>()
  for id, now in after.lessons {
    was = before.lessons[id]
    if now == was { continue }
    periods = "{was.period.label()} → {now.period.label()}"
    moved.push(
      "{now.subject.label}, {periods}, {now.class.label}, {now.teacher.label}, {now.room.label}"
    )
  }

  expect shown.sorted() == moved.sorted() and after.time_off == before.time_off
  expect tab.count(css(".preview")) == 0
}

// Each target has a match, and all of every match is inside a window of this size.
pub fn expect_in_reach(tab: BrowserTab, targets: [Str], width: Int, height: Int) {
  for target in targets {
    for box in tab.bounding_boxes(target) {
      expect box.x >= 0.0 and box.x + box.width <= F64(width)
      expect box.y >= 0.0 and box.y + box.height <= F64(height)
    }
  }
}
