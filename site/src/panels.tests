import test_tabs { BrowserTab, css, wait }
import ./checking { expect_in_reach }
import ./driving {
  await_plan, button_in, choose, move_chemistry, open_chemistry, open_page, pick, plan_a_fix,
  search,
}
import ./examples { fitted_week }
import ./reading { lessons_shown, week_saved }
import ./sample { sample_week }

with test_tabs

// Moves one chain, so that there's something to undo, and opens another lesson.
fn open_after_a_move(width: Int) -> BrowserTab {
  tab = open_page()
  tab.resize(width, 800)
  tab.click(css(".flagged", showing: "11A Chemistry"))
  move_chemistry(tab)
  tab.click(css(".flagged", showing: "8B Chemistry"))
  wait(1s)
  tab
}

// Goes on past the panel's last control, and then back past its first.
fn expect_focus_stays_in(tab: BrowserTab, panel: Str) {
  stops = tab.count(css("{panel} :is(button, [tabindex])")) + 3
  for key in List.filled(stops, "tab") + List.filled(stops, "shift+tab") {
    tab.press(key)
    expect tab.count(css(":focus:not({panel}, {panel} *)")) == 0
  }
}

test "on a narrow screen, Tab stays in the alternatives, and then in the preview" {
  set_time_limit(180s)
  tab = open_after_a_move(390)
  expect_focus_stays_in(tab, ".alternatives")
  choose(tab, "Tue 1")
  expect_focus_stays_in(tab, ".preview")
}

// Puts a finger where the target is drawn, and fails unless that's on the sheet's backdrop.
fn tap_dimmed(tab: BrowserTab, target: Str) {
  (under, sheet) = (tab.bounding_box(target), tab.bounding_box(css("dialog")))
  tab.finger_down(css("dialog"), under.x + 10.0 - sheet.x, under.y + 10.0 - sheet.y)
  tab.finger_up()
  wait(1s)
}

test "a tap on a dimmed cell or on Undo only closes the alternatives" {
  set_time_limit(180s)
  tab = open_after_a_move(1120)
  mine = week_saved(tab)
  tap_dimmed(tab, css(".lesson-grid tr:has([aria-expanded=true]) td:first-child .value-button"))
  expect tab.count(css(".alternatives, .cell-editor")) == 0

  // With the lesson filtered out, opening it doesn't scroll Undo away.
  tab.resize(390, 800)
  search(tab, "monday")
  tab.hover("Undo")
  tab.click(css(".flagged", showing: "8B Chemistry"))
  wait(1s)
  tap_dimmed(tab, css("[aria-label=Undo]"))
  expect tab.count(css(".alternatives, .cell-editor")) == 0
  expect week_saved(tab) == mine and tab.is_visible("3 lessons to fix")
}

test "on a narrow screen, the keys still undo, and go back one panel at a time" {
  set_time_limit(120s)
  tab = open_after_a_move(390)
  choose(tab, "Tue 1")
  tab.press("escape")
  expect tab.count(css(".preview")) == 0 and tab.is_focused(css(".offer", showing: "Tue 1"))
  tab.press("ctrl+z")
  expect week_saved(tab) == sample_week
  tab.press("escape")
  expect tab.count(css(".alternatives")) == 0 and tab.is_focused(css("[role=grid]"))
}

test "the alternatives follow the window's width, and leave a wide one's table usable" {
  set_time_limit(120s)
  tab = open_chemistry()
  tab.resize(1120, 800)
  expect tab.count(css(":modal .alternatives")) == 1
  tab.resize(1121, 800)
  tab.click(button_in("8B Chemistry on Fri 3", :room))
  pick(tab, "Gym")
  expect lessons_shown(tab)[1] == "Chemistry, Fri 3, 8B, Dr Okafor, Gym"
  expect tab.texts(css(".alternatives h2")) == ["Move 11A Chemistry"]
}

test "on a phone, a plan covers the page, with Back and Accept in reach" {
  set_time_limit(180s)
  tab = open_page(week: fitted_week)
  tab.resize(390, 800)
  tab.click("Time off")
  tab.type("Whose time off", "Ms Price (Drama)")
  for button in ["Off on Thursday", "Done"] { tab.click(button) }
  plan_a_fix(tab)
  expect tab.texts(css(":modal h2")) == ["Fixes 3 lessons in 5 chains, moving 23 lessons"]
  expect_in_reach(tab, ["Back", "Accept plan"], 390, 800)
  tab.click(css(".stage-number", text: "5"))
  expect not tab.overflows_horizontally(css(".preview-body"))
  expect_focus_stays_in(tab, ".plan")
  tab.click("Accept plan")
  expect tab.is_visible("The week fits!") and tab.count(css(":modal")) == 0
}

test "on a phone, the keys still undo under a plan, and leave it" {
  set_time_limit(120s)
  tab = open_after_a_move(390)
  tab.press("escape")
  plan_a_fix(tab)
  tab.focus("Accept plan")
  tab.press("ctrl+z")
  await_plan(tab)
  expect tab.texts(css(":modal h2")) == ["Fixes 4 lessons in 4 chains, moving 16 lessons"]
  expect tab.count(css(".plan:focus-within")) == 1
  tab.press("escape")
  expect tab.count(css(".plan")) == 0 and tab.is_focused("Plan a fix")
  expect week_saved(tab) == sample_week
}
