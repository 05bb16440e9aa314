import test_tabs { BrowserTab, css, in_row, open_tab, wait }
import ./examples { fitted_week, lesson_at, with_day_off }
import ./lesson { Lesson }
import ./reading { await_plan, moves_shown, open_week, pick, plan_a_fix, search, week_saved }
import ./sample { sample_week }
import ./timetable { Timetable }

with test_tabs

fn headline_of(tab: BrowserTab) -> Text { tab.texts(css(".plan h2")).join("") }

fn left_shown(tab: BrowserTab) -> List<Text> { tab.texts(css(".leftovers li")) }

// Accepts the plan, and compares its rows with all that changed.
fn expect_accept_matches_preview(tab: BrowserTab, before: Timetable) {
  shown = moves_shown(tab)
  tab.click("Accept plan")
  after = week_saved(tab)
  var moved = List<Text>()
  for id, now in after.lessons {
    was = before.lessons[id]
    if now == was { continue }
    periods = "{was.period.label()} → {now.period.label()}"
    moved.push(
      "{now.subject.label}, {periods}, {now.class.label}, {now.teacher.label}, {now.room.label}"
    )
  }

  expect shown.sorted() == moved.sorted() and after.time_off == before.time_off
  expect tab.count(css(".plan")) == 0
}

test "a plan gathers all that it moves, changes nothing until accepted, and is one step" {
  set_time_limit(120s)
  tab = open_tab("/")
  search(tab, "okafor")
  plan_a_fix(tab)
  expect headline_of(tab) == "Fixes 4 lessons in 4 chains, moving 16 lessons"
  expect moves_shown(tab).size == 16 and tab.is_visible("Includes 12 hidden by your filter")
  expect moves_shown(tab).has("Chemistry, Fri 2 → Tue 4, 11A, Dr Okafor, Lab 1")
  expect moves_shown(tab).has("Chemistry, Fri 4 → Thu 3, 7B, Dr Okafor, Lab 1")
  expect tab.texts(css(".verdict li"))
    == ["This leaves nothing to fix.", "More than once in a day: 7A English (Thu)."]
  tab.click("Back")
  expect tab.is_visible("4 lessons to fix") and tab.is_disabled("Undo")
  expect tab.count(css(".plan")) == 0 and tab.is_focused("Plan a fix")

  plan_a_fix(tab)
  expect_accept_matches_preview(tab, sample_week)
  expect tab.is_visible("The week fits!") and not tab.is_visible("Plan a fix")
  expect tab.is_visible("Fixed 4 lessons in 4 chains, moving 16 lessons.")
  tab.click("Undo")
  expect week_saved(tab) == sample_week and tab.is_disabled("Undo")
  tab.click("Redo")
  expect tab.is_visible("The week fits!")
}

test "a pinned lesson stays, until undoing the pin has the plan worked out again" {
  set_time_limit(120s)
  tab = open_tab("/")
  search(tab, "okafor friday")
  tab.click("Pin 7B Chemistry on Fri 4")
  plan_a_fix(tab)
  expect headline_of(tab) == "Fixes 3 lessons in 3 chains, moving 8 lessons"
  expect left_shown(tab) == ["7B Chemistry on Fri 4 It's pinned."]
  expect tab.texts(css(".verdict li")) == ["This leaves 1 lesson to fix."]
  tab.press("ctrl+z")
  await_plan(tab)
  expect headline_of(tab) == "Fixes 4 lessons in 4 chains, moving 16 lessons"
  expect left_shown(tab).is_empty()
  expect_accept_matches_preview(tab, sample_week)
}

test "a plan that leaves a lesson flagged says why, and can still be accepted" {
  set_time_limit(120s)
  week = with_day_off(:dubois, :wednesday)
  tab = open_week(week)
  plan_a_fix(tab)
  expect headline_of(tab) == "Fixes 3 lessons in 4 chains, moving 20 lessons"
  expect left_shown(tab)
    == ["11A French on Wed 5 Mme Dubois has 21 lessons and 20 working periods."]
  expect_accept_matches_preview(tab, week)
  expect tab.texts(css(".flagged")) == ["11A French Wed 5 · Mme Dubois is off No chain"]
}

test "a lesson that's left for want of a way isn't called impossible" {
  tab = open_week(with_day_off(:gill, :thursday))
  plan_a_fix(tab)
  expect headline_of(tab) == "Fixes 1 lesson in 1 chain, moving 4 lessons"
  expect moves_shown(tab).has("Geography, Thu 2 → Tue 4, 9B, Mr Gill, Room 7")
  expect left_shown(tab) == [
    "8A Geography on Thu 4 No way was found in two chains.",
    "7B Geography on Thu 5 No way was found in two chains.",
  ]
}

test "a plan with no chains has nothing to accept, and Escape leaves it" {
  var week = fitted_week
  id = lesson_at(week, :y7b, :mon1)
  week.revise(id, Lesson { ..week.lessons[id], class: :y8a })
  tab = open_week(week)
  plan_a_fix(tab)
  expect headline_of(tab) == "This plan has no chains"
  expect left_shown(tab) == [
    "8A English on Mon 1 No way was found in two chains.",
    "8A Music on Mon 1 No way was found in two chains.",
  ]
  expect tab.texts(css(".verdict button")) == ["Back"]
  tab.press("escape")
  expect tab.count(css(".plan")) == 0 and tab.is_disabled("Undo")
}
