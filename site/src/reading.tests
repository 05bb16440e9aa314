// Steps that the page tests share, and ways to read back what the page shows.
import json
import test_tabs { BrowserTab, becomes_true, css, open_blank_tab, open_tab, role, wait }
import ./lesson { Lesson }
import ./sample { sample_week }
import ./timetable { Timetable }
import ./wording { lesson_and_period }

// The rows that are drawn, each as "subject, period, class, teacher, room".
pub fn lessons_shown(tab: BrowserTab) -> List<Text> { rows_shown(tab, ".lesson-grid", 5) }

// The preview's rows, which also say why each lesson moves.
pub fn chain_shown(tab: BrowserTab) -> List<Text> {
  rows_shown(tab, ".chain-table:not(.moved-table)", 6)
}

// A plan's gathered rows.
pub fn moves_shown(tab: BrowserTab) -> List<Text> { rows_shown(tab, ".moved-table", 5) }

fn rows_shown(tab: BrowserTab, selector: Str, width: Size) -> List<Text> {
  cell = "{selector} tr:has(.subject-tag) td"
  columns = List.filled_by(width, at => tab.texts(css("{cell}:nth-child({at + 1})")))
  List.filled_by(columns[0].size, row => columns.map(cells => cells[row]).join(", "))
}

// The table only draws the rows in view, so this is how a test sees the whole week.
pub fn week_saved(tab: BrowserTab) -> Timetable {
  text = tab.stored(:local, "timetable") else panic("a change has been saved")
  json.try_decode<Timetable>(text) else panic("what's saved can be read")
}

pub fn choose(tab: BrowserTab, period: Str) { tab.click(css(".offer strong", text: period)) }

pub fn search(tab: BrowserTab, words: Str) {
  tab.type("Search lessons", words)
  wait(1s)
}

pub fn filter_by(tab: BrowserTab, column: Str, label: Str) {
  tab.click("Filter by {column}")
  tab.click(role(:checkbox, label))
  tab.press("escape")
}

// Opens the page, filters it down to Dr Okafor's Friday, and opens the first lesson's period.
pub fn open_chemistry() -> BrowserTab {
  tab = open_tab("/")
  search(tab, "okafor friday")
  tab.click("Move 11A Chemistry on Fri 2")
  tab
}

pub fn pick(tab: BrowserTab, choice: Str) { tab.click(css("[role=option] span", text: choice)) }

pub fn open_week(week: Timetable) -> BrowserTab {
  tab = open_tab("/")
  tab.store(:local, "timetable", json.encode(week))
  tab.reload()
  tab
}

pub fn plan_a_fix(tab: BrowserTab) {
  tab.click(css("#plan-a-fix"))
  await_plan(tab)
}

pub fn await_plan(tab: BrowserTab) {
  expect becomes_true(10s, () => tab.count(css(".plan .verdict li")) > 0)
}

pub fn toggle_chain(tab: BrowserTab, number: Int) { tab.click("Include chain {number}") }

// A plan's boxes in order, as "x" if ticked, "-" if not, and "#" if it's unticked and disabled.
pub fn ticks_shown(tab: BrowserTab) -> Text {
  marks = List.filled_by(tab.count(css(".stages > li")), at => {
    box = "Include chain {at + 1}"
    if tab.is_checked(box) { "x" } else if tab.is_disabled(box) { "#" } else { "-" }
  })

  marks.join("")
}

// A cell of a lesson that's named as in "7B English on Mon 1". Columns count from 1.
pub fn cell(lesson: Str, column: Int) -> Text { css(cell_selector(lesson, column)) }

pub fn button_in(lesson: Str, column: Int) -> Text {
  css("{cell_selector(lesson, column)} > button")
}

fn cell_selector(lesson: Str, column: Int) -> Text {
  ".lesson-grid tr:has([aria-label='Move {lesson}']) td:nth-child({column})"
}

pub fn is_cursor_on(tab: BrowserTab, lesson: Str, column: Int) -> Bool {
  tab.attribute(css("[role=grid]"), "aria-activedescendant")
    == tab.attribute(cell(lesson, column), "id")
}

pub fn type_keys(tab: BrowserTab, text: Str) {
  for letter in text.chars {
    tab.press(if letter == ' ' { "space" } else { "{letter}" })
  }
}

// Every edit and pin in the saved week, as in "7B English on Mon 1: Mr Joyce", in sorted order.
pub fn changes_saved(tab: BrowserTab) -> List<Text> {
  var changes = List<Text>()
  if tab.stored(:local, "timetable") is none { return changes }
  for id, now in week_saved(tab).lessons {
    was = sample_week.lessons[id]
    for at, detail in details_of(now) {
      if detail != details_of(was)[at] { changes.push("{lesson_and_period(was)}: {detail}") }
    }
  }

  changes.sorted()
}

fn details_of(it: Lesson) -> List<Text> {
  pin = if it.is_pinned { "pinned" } else { "unpinned" }
  [it.subject.label, it.period.label(), it.class.label, it.teacher.label, it.room.label, pin]
}

pub fn expect_undone_in(tab: BrowserTab, steps: Int) {
  for _ in 0..steps { tab.click("Undo") }
  expect changes_saved(tab).is_empty() and tab.is_disabled("Undo")
}

pub fn open_at(width: Int, height: Int, has_touch: Bool = false) -> BrowserTab {
  tab = open_blank_tab()
  if has_touch { tab.add_touch_screen() }
  tab.resize(width, height)
  tab.visit("/")
  tab
}

pub fn press(tab: BrowserTab, target: Str, is_finger: Bool) {
  if is_finger { tab.tap(target) } else { tab.click(target) }
}

// Slides a finger up from near the target's corner.
pub fn swipe(tab: BrowserTab, target: Str) {
  tab.finger_down(target, 20.0, 20.0)
  tab.finger_move(target, 20.0, -60.0)
  tab.finger_up()
}
