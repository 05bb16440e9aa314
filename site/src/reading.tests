// Steps that the page tests share, and ways to read back what the page shows.
import json
import test_tabs { BrowserTab, becomes_true, css, open_tab, role, wait }
import ./timetable { Timetable }

// The rows that are drawn, each as "subject, period, class, teacher, room".
pub fn lessons_shown(tab: BrowserTab) -> List<Text> { rows_shown(tab, ".lesson-grid", 5) }

// The preview's rows, which also say why each lesson moves.
pub fn chain_shown(tab: BrowserTab) -> List<Text> {
  rows_shown(tab, ".chain-table:not(.moved-table)", 6)
}

// A plan's gathered rows.
pub fn moves_shown(tab: BrowserTab) -> List<Text> { rows_shown(tab, ".moved-table", 5) }

fn rows_shown(tab: BrowserTab, selector: Str, width: Size) -> List<Text> {
  cell = "{selector} tr:has(.subject-tag) td"
  columns = List.filled_by(width, at => tab.texts(css("{cell}:nth-child({at + 1})")))
  List.filled_by(columns[0].size, row => columns.map(cells => cells[row]).join(", "))
}

// The table only draws the rows in view, so this is how a test sees the whole week.
pub fn week_saved(tab: BrowserTab) -> Timetable {
  text = tab.stored(:local, "timetable") else panic("a change has been saved")
  json.try_decode<Timetable>(text) else panic("what's saved can be read")
}

pub fn choose(tab: BrowserTab, period: Str) { tab.click(css(".offer strong", text: period)) }

pub fn search(tab: BrowserTab, words: Str) {
  tab.type("Search lessons", words)
  wait(1s)
}

pub fn filter_by(tab: BrowserTab, column: Str, label: Str) {
  tab.click("Filter by {column}")
  tab.click(role(:checkbox, label))
  tab.press("escape")
}

// Opens the page, filters it down to Dr Okafor's Friday, and opens the first lesson's period.
pub fn open_chemistry() -> BrowserTab {
  tab = open_tab("/")
  search(tab, "okafor friday")
  tab.click("Move 11A Chemistry on Fri 2")
  tab
}

pub fn pick(tab: BrowserTab, choice: Str) { tab.click(css("[role=option] span", text: choice)) }

pub fn open_week(week: Timetable) -> BrowserTab {
  tab = open_tab("/")
  tab.store(:local, "timetable", json.encode(week))
  tab.reload()
  tab
}

pub fn plan_a_fix(tab: BrowserTab) {
  tab.click(css("#plan-a-fix"))
  await_plan(tab)
}

pub fn await_plan(tab: BrowserTab) {
  expect becomes_true(10s, () => tab.count(css(".plan .verdict li")) > 0)
}

pub fn toggle_chain(tab: BrowserTab, number: Int) { tab.click("Include chain {number}") }

// A plan's boxes in order, as "x" if ticked, "-" if not, and "#" if it's unticked and disabled.
pub fn ticks_shown(tab: BrowserTab) -> Text {
  marks = List.filled_by(tab.count(css(".stages > li")), at => {
    box = "Include chain {at + 1}"
    if tab.is_checked(box) { "x" } else if tab.is_disabled(box) { "#" } else { "-" }
  })

  marks.join("")
}
