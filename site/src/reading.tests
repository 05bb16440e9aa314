// Ways to read back what the page shows, and what it has saved. None of them changes anything.
import json
import test_tabs { BrowserTab, css }
import ./driving { Header, cell }
import ./lesson { Lesson }
import ./sample { sample_week }
import ./timetable { Timetable }
import ./wording { lesson_and_period }

// The rows that are drawn, each as "subject, period, class, teacher, room".
pub fn lessons_shown(tab: BrowserTab) -> List<Text> { rows_shown(tab, ".lesson-grid", 5) }

// The rows of each chain that's on show, which also say why each lesson moves.
pub fn chain_shown(tab: BrowserTab) -> List<Text> {
  rows_shown(tab, ".chain-table:not(.moved-table)", 6)
}

// What a preview says that it will move, whether it's of one chain or of a plan.
pub fn moves_shown(tab: BrowserTab) -> List<Text> {
  rows_shown(tab, ".preview-body > .chain-table", 5)
}

fn rows_shown(tab: BrowserTab, selector: Str, width: Size) -> List<Text> {
  cell = "{selector} tr:has(.subject-tag) td"
  columns = List.filled_by(width, at => tab.texts(css("{cell}:nth-child({at + 1})")))
  List.filled_by(columns[0].size, row => columns.map(cells => cells[row]).join(", "))
}

// The table only draws the rows in view, so this is how a test sees the whole week.
pub fn week_saved(tab: BrowserTab) -> Timetable {
  text = tab.stored(:local, "timetable") else panic("a change has been saved")
  json.try_decode<Timetable>(text) else panic("what's saved can be read")
}

// A plan's boxes in order, as "x" if ticked, "-" if not, and "#" if it's unticked and disabled.
pub fn ticks_shown(tab: BrowserTab) -> Text {
  marks = List.filled_by(tab.count(css(".stages > li")), at => {
    box = "Include chain {at + 1}"
    if tab.is_checked(box) { "x" } else if tab.is_disabled(box) { "#" } else { "-" }
  })

  marks.join("")
}

pub fn is_cursor_on(tab: BrowserTab, lesson: Str, column: Header) -> Bool {
  tab.attribute(css("[role=grid]"), "aria-activedescendant")
    == tab.attribute(cell(lesson, column), "id")
}

// Every edit and pin in the saved week, as in "7B English on Mon 1: Mr Joyce", in sorted order.
pub fn changes_saved(tab: BrowserTab) -> List<Text> {
  var changes = List<Text>()
  if tab.stored(:local, "timetable") is none { return changes }
  for id, now in week_saved(tab).lessons {
    was = sample_week.lessons[id]
    for at, detail in details_of(now) {
      if detail != details_of(was)[at] { changes.push("{lesson_and_period(was)}: {detail}") }
    }
  }

  changes.sorted()
}

fn details_of(it: Lesson) -> List<Text> {
  pin = if it.is_pinned { "pinned" } else { "unpinned" }
  [it.subject.label, it.period.label(), it.class.label, it.teacher.label, it.room.label, pin]
}
