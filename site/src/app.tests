import test_tabs { css }
import ./checking { expect_in_reach, expect_undone_in }
import ./driving {
  choose, filter_by, open_and_move_chemistry, open_chemistry, open_page, plan_a_fix, search,
}
import ./reading { lessons_shown }

with test_tabs

test "the example in README.md runs as it's shown" {
  set_time_limit(120s)
  tab = open_page()
  expect tab.is_visible("4 lessons to fix")
  tab.click(css(".flagged", showing: "11A Chemistry"))
  expect tab.texts(css(".possible strong"))[0] == "Tue 4"
  choose(tab, "Tue 4")
  expect tab.texts(css(".node")) == ["11A Chemistry", "11A French", "11B French", "11B PE"]
  tab.click("Move 4 lessons")
  expect tab.is_visible("3 lessons to fix")
  plan_a_fix(tab)
  expect tab.is_visible("Fixes 3 lessons in 3 chains, moving 12 lessons")
  tab.click("Accept plan")
  search(tab, "okafor friday")
  expect tab.is_visible("The week fits!") and tab.is_visible("0 of 262 lessons")
  expect_undone_in(tab, 2)
}

test "an accepted chain moves just the rows in its preview" {
  tab = open_and_move_chemistry()
  expect tab.is_visible("Moved 11A Chemistry to Tue 4, in a chain of 4.")
  tab.click("Show all")
  filter_by(tab, "Status", "Changed")
  expect lessons_shown(tab) == [
    "Chemistry, Tue 4, 11A, Dr Okafor, Lab 1",
    "French, Tue 4, 11B, Mme Dubois, Room 5",
    "French, Fri 2, 11A, Mme Dubois, Room 5",
    "PE, Fri 2, 11B, Mr Evans, Gym",
  ]
}

test "one undo restores a chain of seventeen, and one redo moves it again" {
  tab = open_chemistry()
  choose(tab, "Wed 4")
  tab.click("Move 17 lessons")
  tab.click("Show all")
  filter_by(tab, "Status", "Changed")
  moved = lessons_shown(tab)
  expect tab.texts(css(".lesson-count")) == ["17 of 262 lessons"]
  tab.click("Undo")
  expect tab.texts(css(".lesson-count")) == ["0 of 262 lessons"] and tab.is_disabled("Undo")
  tab.click("Redo")
  expect lessons_shown(tab) == moved and tab.is_disabled("Redo")
}

test "a chain can be chosen, accepted and undone by the keys alone" {
  tab = open_chemistry()
  tab.press("enter")
  tab.press("enter")
  expect lessons_shown(tab).size == 3
  tab.press("ctrl+z")
  expect lessons_shown(tab).size == 4
  tab.press("ctrl+shift+z")
  expect lessons_shown(tab).size == 3
}

test "a toast's button reverses the change that it tells of" {
  tab = open_and_move_chemistry()
  tab.click("Undo that")
  expect lessons_shown(tab).size == 4
  expect tab.is_visible("Undone: Moved 11A Chemistry to Tue 4, in a chain of 4.")
  tab.click("Redo that")
  expect lessons_shown(tab).size == 3 and tab.count(css(".toast")) == 1
}

test "a refused chain can't be accepted, and Escape leaves it" {
  tab = open_chemistry()
  choose(tab, "Tue 4")
  expect tab.count(css(".verdict .primary")) == 1
  choose(tab, "Fri 1")
  expect tab.count(css(".verdict .primary")) == 0
  tab.press("escape")
  expect tab.count(css(".preview")) == 0 and tab.count(css(".alternatives")) == 1
  tab.press("escape")
  expect tab.count(css(".preview, .alternatives")) == 0 and tab.is_disabled("Undo")
}

test "the keys can show whatever a tooltip says" {
  set_time_limit(120s)
  tab = open_chemistry()
  choose(tab, "Mon 3")

  // A tooltip shows on focus. The mark of a hidden row is explained in the preview's heading.
  reachable = "button, [tabindex='0'], .lesson-grid *, [aria-label='Hidden by your filter']"
  expect tab.count(css("[data-tip]:not({reachable})")) == 0
  choose(tab, "Thu 2")
  tab.click("Move 11 lessons")
  search(tab, "11a+b changed drama")
  var tips = List<Text>()
  tab.press_in(css("[role=grid]"), "home")
  for column in 1..=7 {
    marked = css(".lesson-grid td:nth-child({column}) [data-tip]")
    if tab.count(marked) > 0 and tab.attribute(marked, "data-tip") is some(tip) {
      tab.press("enter")
      expect tab.has_text(css(".toasts"), tip)
      tips.push(tip)
    }

    tab.press("right")
  }

  expect tips == ["An elective, which moves with those beside it", "Was Thu 2"]
}

test "on a phone, the page fits and a chain can be accepted" {
  tab = open_page()
  tab.resize(390, 800)
  expect not tab.overflows_horizontally(css("html"))
  tab.click(css(".flagged", showing: "11A Chemistry"))
  choose(tab, "Tue 1")
  tab.click("Back")
  choose(tab, "Tue 4")
  expect_in_reach(tab, ["Move 4 lessons"], 390, 800)
  tab.click("Move 4 lessons")
  expect tab.is_visible("3 lessons to fix")
}

test "clicking and typing at random never breaks the page" {
  set_time_limit(180s)
  tab = open_chemistry()
  tab.run_random_steps(60)
}
