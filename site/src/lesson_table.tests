import test_tabs { css }
import ./driving { button_in, chemistry, choose, filter_by, open_page, pick, search }
import ./reading { lessons_shown }

with test_tabs

test "the table starts with every lesson, in the order of the week" {
  tab = open_page()
  expect tab.texts(css(".lesson-count")) == ["262 lessons"]
  expect lessons_shown(tab)[..2]
    == ["PE, Mon 1, 7A, Mr Evans, Pool", "English, Mon 1, 7B, Mrs Fraser, Room 1"]
}

test "filters narrow the table, and a header sorts it" {
  tab = open_page()
  filter_by(tab, "Teacher", "Dr Okafor")
  filter_by(tab, "Day", "Friday")
  tab.click("Class")
  expect lessons_shown(tab) == [
    "Chemistry, Fri 4, 7B, Dr Okafor, Lab 1",
    "Chemistry, Fri 3, 8B, Dr Okafor, Lab 1",
    "Chemistry, Fri 5, 10A, Dr Okafor, Lab 1",
    "Chemistry, Fri 2, 11A, Dr Okafor, Lab 1",
  ]
  expect tab.texts(css(".lesson-count")) == ["4 of 262 lessons"]
  tab.click("Show all")
  expect tab.texts(css(".lesson-count")) == ["262 lessons"]
}

test "a search for a numbered room or a period finds just that, and other words narrow it" {
  set_time_limit(120s)
  tab = open_page()
  for (words, count) in [
    ("Room 1", 21),
    ("lab 1", 20),
    ("Fri 2", 10),
    ("friday 2", 10),
    ("maths room 3", 20),
    ("okafor friday", 4),
    ("room 1 room 2", 0),
    ("lab 1 tue 2", 1),
  ] {
    search(tab, words)
    expect tab.texts(css(".lesson-count")) == ["{count} of 262 lessons"]
  }

  expect lessons_shown(tab) == ["Chemistry, Tue 2, 10A, Dr Okafor, Lab 1"]
  tab.click("Show all")
  expect tab.texts(css(".lesson-count")) == ["262 lessons"] and tab.value("Search lessons") == ""
}

test "under such a search, edits and previews are of the right lessons" {
  set_time_limit(120s)
  tab = open_page()
  search(tab, "fri 2")
  tab.click(button_in(chemistry, :room))
  pick(tab, "Pool")
  expect lessons_shown(tab).filter(it => it.ends_with("Pool"))
    == ["Chemistry, Fri 2, 11A, Dr Okafor, Pool"]
  tab.click("Undo")
  tab.click("Move 11A Chemistry on Fri 2")
  choose(tab, "Tue 4")
  expect tab.texts(css("tr:has([aria-label='Hidden by your filter']) .move"))
    == ["Tue 4 → Fri 2", "Tue 4 → Fri 2"]
}

test "a form's lessons include its year's electives" {
  tab = open_page()
  filter_by(tab, "Class", "10B")

  // It has 19 lessons of its own, and six blocks of three.
  expect tab.texts(css(".lesson-count")) == ["37 of 262 lessons"]
}

test "lessons are grouped by teacher, class or room" {
  tab = open_page()
  search(tab, "french tuesday")
  headings = css(".lesson-grid td[colspan]:has(button)")
  tab.click("Group by Teacher")
  expect tab.texts(headings) == ["Mme Dubois 4", "M. Laurent 3"]
  tab.click("Group by Room")
  expect tab.texts(headings) == ["Room 5 5", "Room 7 2"]
  tab.click("Group by Class")
  expect tab.texts(headings) == ["7A 1", "7B 1", "8A 1", "8B 1", "10A 1", "10B 1", "11A 1"]
}

test "Enter shows the whole of a note that's too long for its cell" {
  set_time_limit(120s)
  tab = open_page()
  search(tab, "chemistry friday")
  tab.click(button_in(chemistry, :class))
  tab.press("escape")
  tab.paste(css("[role=grid]"), "11B\tMme Dubois\tRoom 5")
  for key in ["end", "enter"] { tab.press(key) }
  expect tab.has_text(css(".toasts"), "Clash: 11B, Mme Dubois, Room 5")
}

test "at any width, the toolbar and the line under the table stay clear of the card's edges" {
  set_time_limit(120s)
  tab = open_page()
  tab.press_in(css("[role=grid]"), "home")
  tab.paste(css("[role=grid]"), "Art")
  for width in [390, 800, 1130, 1500] {
    tab.resize(width, 700)
    for key in ["home", "end"] { tab.press(key) }
    card = tab.bounding_box(css(".lessons"))
    for part in tab.bounding_boxes(css(".toolbar > .row, .grid-news")) {
      expect part.x >= card.x + 12.0 and part.x + part.width <= card.x + card.width - 12.0
    }
  }
}

test "the first click on a table that's partly off the screen reaches its cell" {
  set_time_limit(120s)
  tab = open_page()
  tab.resize(900, 800)
  tab.hover("Pin 7B English on Mon 1")
  tab.pointer_down()
  tab.pointer_up()
  expect tab.is_visible("Pinned 7B English.")
}
