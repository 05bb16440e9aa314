import test_tabs { BrowserTab, css, role }
import ./driving { button_in, chemistry, move_chemistry, open_page, search }
import ./week { Day }

with test_tabs

fn day_shown(tab: BrowserTab, day: Day) -> List<Text> {
  squares = tab.texts(css(".glance .square"))
  day.periods().map(period => squares[Int(period)])
}

test "a teacher's week shows her classes and her time off, and follows a move" {
  tab = open_page()
  expect day_shown(tab, :tuesday) == ["", "10A", "8A", "", "10B"]
  expect tab.texts(css(".glance .troubled")) == ["11A", "8B", "7B", "10A"]
  expect tab.count(css(".glance .off")) == 1 and tab.is_visible(role(:img, "Fri 1: time off"))
  tab.click("Fri 2: 11A Chemistry")
  move_chemistry(tab)
  expect day_shown(tab, :tuesday) == ["", "10A", "8A", "11A", "10B"]
  expect day_shown(tab, :friday) == ["", "", "8B", "7B", "10A"]
}

test "a class's week includes its electives, and a room's has whoever uses it" {
  tab = open_page()
  tab.type("Whose week", "10B")
  expect day_shown(tab, :monday) == ["Elective", "Physics", "PE", "Maths", "Bio"]
  tab.type("Whose week", "Lab 1")
  expect day_shown(tab, :monday) == ["11B", "9B", "9A", "11B", "10A"]
}

test "a room's week shows the clashes that a paste makes, and names their lessons" {
  set_time_limit(120s)
  tab = open_page(1440, 900)
  search(tab, "okafor friday")
  tab.click(button_in(chemistry, :room))
  for key in ["escape", "shift+down"] { tab.press(key) }
  tab.paste(css("[role=grid]"), "Lab 2")
  expect tab.is_visible("Edited 2 lessons. That makes 2 new problems.")
  expect tab.is_visible("6 lessons to fix")
  tab.type("Whose week", "Lab 2")
  expect day_shown(tab, :friday)[1..3] == ["Clash", "Clash"]
  expect tab.texts(role(:button, "Fri 2: 9B Physics, 11A Chemistry")) == ["Clash"]
}
