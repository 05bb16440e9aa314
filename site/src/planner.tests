// An open plan, while it's being worked out and as the week changes under it.
import json
import test_tabs { css, wait }
import ./driving { await_plan, open_and_move_chemistry, open_page, plan_a_fix, toggle_chain }
import ./examples { fitted_week, with_day_off }
import ./lesson { Lesson }
import ./reading { ticks_shown, week_saved }

with test_tabs

test "the page says that it's working, and Back or Escape gives up" {
  tab = open_page()
  tab.click("Plan a fix")
  expect tab.is_visible("Working out a plan…") and tab.is_disabled("Accept plan")
  if each(true, false) { tab.click("Back") } else { tab.press("escape") }
  wait(5s)
  expect tab.count(css(".plan")) == 0 and tab.is_visible("4 lessons to fix")
}

test "a press that's meant to give up doesn't accept a plan that has just arrived" {
  tab = open_page()
  tab.resize(each(1280, 390), 800)
  tab.click("Plan a fix")
  back = tab.bounding_box("Back")
  await_plan(tab)
  expect tab.bounding_box("Back") == back and tab.is_focused("Back")
}

test "a plan is worked out again when another tab changes the week" {
  set_time_limit(120s)
  tab = open_page()
  plan_a_fix(tab)
  other = open_and_move_chemistry()
  wait(1s)
  expect tab.is_visible("Fixes 3 lessons in 3 chains, moving 12 lessons")
  plan_a_fix(other)
  other.click("Accept plan")
  wait(1s)
  expect tab.is_visible("There's nothing to fix") and tab.texts(css(".verdict button")) == ["Back"]
}

test "a tab that slept through a change plans again, and doesn't save over it" {
  set_time_limit(120s)
  tab = open_page()
  plan_a_fix(tab)
  theirs = with_day_off(:gill, :thursday)
  tab.store(:local, "timetable", json.encode(theirs), is_heard: false)
  tab.click("Accept plan")
  await_plan(tab)
  expect week_saved(tab) == theirs and tab.is_visible("Fixes 1 lesson in 1 chain, moving 4 lessons")
}

test "a plan and a lesson's alternatives aren't open together" {
  tab = open_page()
  plan_a_fix(tab)
  tab.click(css(".flagged", showing: "8B Chemistry"))
  expect tab.count(css(".plan")) == 0 and tab.count(css(".alternatives")) == 1
}

test "a plan takes in the lessons beyond the eight that are listed" {
  set_time_limit(120s)
  var week = with_day_off(:price, :thursday)
  week.set_time_off(:bell, [:mon1, :mon2], true)
  week.set_time_off(:kowalski, [:wed2, :wed3, :wed4], true)
  week.set_time_off(:nakamura, [:mon2, :mon4, :mon5], true)
  tab = open_page(week: week)
  expect tab.is_visible("11 lessons to fix") and tab.count(css(".flagged")) == 8
  plan_a_fix(tab)
  tab.click("Accept plan")
  expect tab.is_visible("The week fits!")
}

test "with every lesson flagged, the plan names them all" {
  set_time_limit(120s)
  var week = fitted_week
  for id, it in fitted_week.lessons { week.revise(id, Lesson { ..it, room: :gym }) }
  tab = open_page(week: week)
  plan_a_fix(tab)
  expect tab.is_visible("This leaves 262 lessons to fix.")
  expect tab.count(css(".leftovers li")) == 262
}

test "ticking starts no search, and pressing Plan a fix again keeps the ticks" {
  set_time_limit(120s)
  tab = open_page()
  plan_a_fix(tab)
  always(
    () => not tab.is_visible("Working out a plan…"),
    () => {
      toggle_chain(tab, 1)
      plan_a_fix(tab)
      wait(5s)
    },
  )

  expect ticks_shown(tab) == "-xxx"
}

test "the ticks don't outlast a look at a lesson's alternatives, or an undo and a redo" {
  set_time_limit(120s)
  tab = open_and_move_chemistry()
  plan_a_fix(tab)
  toggle_chain(tab, 1)
  tab.click(css(".flagged", showing: "8B Chemistry"))
  tab.press("escape")
  plan_a_fix(tab)
  expect ticks_shown(tab) == "xxx"
  toggle_chain(tab, 1)
  for keys in ["ctrl+z", "ctrl+y"] { tab.press(keys) }
  await_plan(tab)
  expect ticks_shown(tab) == "xxx"
}

test "every box is ticked again after another tab's change, whether or not it was heard" {
  set_time_limit(120s)
  is_heard = each(true, false)
  tab = open_page()
  plan_a_fix(tab)
  toggle_chain(tab, 1)
  theirs = with_day_off(:bell, :monday)
  tab.store(:local, "timetable", json.encode(theirs), is_heard: is_heard)
  if not is_heard { tab.click("Accept plan") }
  wait(1s)
  expect ticks_shown(tab) == "xxx" and week_saved(tab) == theirs
}
