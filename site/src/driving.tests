// What a person does to the page: opening it, clicking, typing and swiping.
import json
import test_tabs { BrowserTab, becomes_true, css, open_blank_tab, role, wait }
import ./timetable { Timetable }

// With a `week`, the page opens as if that had been saved on an earlier visit.
pub fn open_page(
  width: Int = 1280,
  height: Int = 800,
  has_touch: Bool = false,
  week: Timetable? = none,
) -> BrowserTab {
  tab = open_blank_tab()
  if has_touch { tab.add_touch_screen() }
  if week is some(saved) { tab.store(:local, "timetable", json.encode(saved)) }
  tab.resize(width, height)
  tab.visit("/")
  tab
}

// The table's columns, in the order that it has to show them.
pub type Header = subject | period | class | teacher | room | pin | status

// The first lesson that Dr Okafor can't teach, and the first in the week that isn't pinned.
pub const chemistry = "11A Chemistry on Fri 2"
pub const english = "7B English on Mon 1"

// A cell of a lesson that's named as those two are.
pub fn cell(lesson: Str, column: Header) -> Text { css(cell_selector(lesson, column)) }

pub fn button_in(lesson: Str, column: Header) -> Text {
  css("{cell_selector(lesson, column)} > button")
}

fn cell_selector(lesson: Str, column: Header) -> Text {
  ".lesson-grid tr:has([aria-label='Move {lesson}']) td:nth-child({Int(column) + 1})"
}

pub fn choose(tab: BrowserTab, period: Str) { tab.click(css(".offer strong", text: period)) }

pub fn search(tab: BrowserTab, words: Str) {
  tab.type("Search lessons", words)
  wait(1s)
}

pub fn filter_by(tab: BrowserTab, column: Str, label: Str) {
  tab.click("Filter by {column}")
  tab.click(role(:checkbox, label))
  tab.press("escape")
}

// Opens the page, filters it down to Dr Okafor's Friday, and opens the first lesson's period.
pub fn open_chemistry() -> BrowserTab {
  tab = open_page()
  search(tab, "okafor friday")
  tab.click("Move 11A Chemistry on Fri 2")
  tab
}

// Takes the shortest chain for 11A Chemistry on Fri 2, whose alternatives have to be open.
pub fn move_chemistry(tab: BrowserTab) {
  choose(tab, "Tue 4")
  tab.click("Move 4 lessons")
}

pub fn open_and_move_chemistry() -> BrowserTab {
  tab = open_chemistry()
  move_chemistry(tab)
  tab
}

pub fn pick(tab: BrowserTab, choice: Str) { tab.click(css("[role=option] span", text: choice)) }

pub fn plan_a_fix(tab: BrowserTab) {
  tab.click(css("#plan-a-fix"))
  await_plan(tab)
}

pub fn await_plan(tab: BrowserTab) {
  expect becomes_true(10s, () => tab.count(css(".plan .verdict li")) > 0)
}

pub fn toggle_chain(tab: BrowserTab, number: Int) { tab.click("Include chain {number}") }

pub fn type_keys(tab: BrowserTab, text: Str) {
  for letter in text.chars {
    tab.press(if letter == ' ' { "space" } else { "{letter}" })
  }
}

pub fn press(tab: BrowserTab, target: Str, is_finger: Bool) {
  if is_finger { tab.tap(target) } else { tab.click(target) }
}

// Slides a finger up from near the target's corner.
pub fn swipe(tab: BrowserTab, target: Str) {
  tab.finger_down(target, 20.0, 20.0)
  tab.finger_move(target, 20.0, -60.0)
  tab.finger_up()
}
