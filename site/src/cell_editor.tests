import test_tabs { BrowserTab, css }
import ./checking { expect_undone_in }
import ./columns { lesson_columns }
import ./driving { Header, button_in, cell, chemistry, open_page, pick, search }
import ./examples { stranded_chemistry }
import ./reading { lessons_shown, week_saved }
import ./sample { sample_week }

with test_tabs

const untouched = "Chemistry, Fri 2, 11A, Dr Okafor, Lab 1"

fn open_editor(column: Header) -> BrowserTab {
  tab = open_page()
  search(tab, "chemistry friday")
  tab.click(button_in(chemistry, column))
  tab
}

test "a cell's choices say who's free, and picking one changes just that cell" {
  tab = open_editor(:room)
  expect tab.texts(css("[role=option]"))[1..3] == ["Gym Free", "Hall Has 9A Drama"]
  pick(tab, "Gym")
  expect lessons_shown(tab)[..2]
    == ["Chemistry, Fri 2, 11A, Dr Okafor, Gym", "Chemistry, Fri 3, 8B, Dr Okafor, Lab 1"]
  expect tab.is_focused(css("[role=grid]"))
}

test "a teacher's time off shows among the choices" {
  tab = open_editor(:teacher)
  tab.type("New teacher", "dr")
  expect tab.texts(css("[role=option]")) == ["Dr Iqbal Has 9B Physics", "Dr Okafor Time off"]
}

test "typing over a cell edits it, and Enter or Tab keeps the match" {
  tab = open_editor(:teacher)
  tab.press("escape")
  for key in ["m", "o", "s"] { tab.press(key) }
  expect tab.value("New teacher") == "mos"
  for key in ["tab", "p", "o", "enter"] { tab.press(key) }
  expect lessons_shown(tab)[0] == "Chemistry, Fri 2, 11A, Mrs Moss, Pool"
}

test "typing the start of a name picks that name" {
  set_time_limit(120s)
  tab = open_page()
  search(tab, "okafor friday")
  tab.click(button_in(chemistry, :subject))
  for key in ["p", "h", "enter"] { tab.press(key) }
  expect lessons_shown(tab)[0] == "Physics, Fri 2, 11A, Dr Okafor, Lab 1"
}

// The keys go down in turn, and each comes up `lag` turns later, given its position.
fn overlap_keys(tab: BrowserTab, keys: [Text], lag: fn(Size) -> Size) {
  turns_up = List.filled_by(keys.size, at => at + lag(at))
  for turn in 0..=(turns_up.max() else panic("there are keys")) {
    if turn < keys.size { tab.key_down(keys[turn]) }
    for at, key in keys {
      if turns_up[at] == turn { tab.key_up(key) }
    }
  }
}

fn letters_of(text: Str) -> List<Text> { List.filled_by(text.size, at => "{text[at..at + 1]}") }

test "an edit is kept even if its first key is still down" {
  set_time_limit(120s)
  tab = open_editor(:class)
  tab.press("escape")
  overlap_keys(tab, ["9", "b", "enter"], at => if at == 0 { 3 } else { 0 })
  expect lessons_shown(tab)[0] == "Chemistry, Fri 2, 9B, Dr Okafor, Lab 1"
}

test "a surname that's typed quickly picks that teacher" {
  set_time_limit(180s)
  (first, second, last, name) = each(
    ("b", "e", "enter", "Miss Bell"),
    ("k", "a", "enter", "Mr Nakamura"),
    ("k", "o", "tab", "Ms Kowalski"),
  )
  tab = open_page()
  search(tab, "11a chemistry friday")
  tab.click(button_in(chemistry, :teacher))
  tab.press("escape")
  overlap_keys(tab, [first, second, last], _ => 3)
  expect lessons_shown(tab) == ["Chemistry, Fri 2, 11A, {name}, Lab 1"]
}

test "in each column, overlapping keys make the same edit as separate ones" {
  set_time_limit(240s)
  (column, letters) = each((Header.subject, "p"), (:class, "8b"), (:teacher, "ms"), (:room, "g"))
  tab = open_editor(column)
  for last_key in ["enter", "tab"] {
    keys = letters_of(letters) + ["{last_key}"]
    tab.press("escape")
    for key in keys { tab.press(key) }
    wanted = week_saved(tab)
    expect_undone_in(tab, 1)
    tab.click(button_in(chemistry, column))
    tab.press("escape")
    overlap_keys(tab, keys, _ => keys.size)
    expect week_saved(tab) == wanted
    expect_undone_in(tab, 1)
    tab.click(button_in(chemistry, column))
  }
}

test "however the keys overlap, a cell takes the first name that matches what was typed" {
  set_time_limit(240s)
  column = each(Header.subject, :class, :teacher, :room)
  options = lesson_columns[Int(column)].options
  tab = open_page()
  search(tab, if column == :teacher { "chemistry friday" } else { "okafor friday" })
  tab.click(button_in(chemistry, column))
  tab.press("escape")

  // The start and the end of every name, since some letters begin no name.
  pieces = options.flat_map(it => [it.label[..2], it.label[it.label.size - 2..]])
  for at, typed in Set.of(pieces.map(it => it.trim().lower_ascii())).keys() {
    letters = letters_of(typed)
    if Set.of(letters).size < letters.size { continue }  // A key can't overlap itself.
    ending: List<Text> = if at % 2 == 0 { ["enter"] } else { ["tab", "left"] }
    overlap_keys(tab, letters + ending, _ => 1 + at % 3)
    expect tab.texts(css(".lesson-grid td[aria-selected=true]"))
      == [matching(options, typed)[0].label]
  }
}

test "the first letter is typed once, whether or not any name starts with it" {
  set_time_limit(120s)
  tab = open_editor(:teacher)
  for key in ["d", "m", "k", "o", "7"] {
    tab.press("escape")
    tab.press(key)
    expect tab.value("New teacher") == key
  }
}

test "a letter that began no edit isn't typed into the next one" {
  set_time_limit(120s)
  tab = open_editor(:teacher)
  for key in ["escape", "left", "left", "k"] { tab.press(key) }
  tab.click(button_in(chemistry, :room))
  expect tab.value("New room") == ""
  for key in ["g", "escape", "enter"] { tab.press(key) }
  expect tab.value("New room") == ""
}

test "an edit that's left half done, or matches nothing, changes nothing" {
  tab = open_editor(:room)
  for key in ["g", "escape", "g", "z", "enter", "g"] { tab.press(key) }
  tab.click("Search lessons")
  expect tab.is_focused("Search lessons")
  expect lessons_shown(tab)[0] == untouched and tab.is_disabled("Undo")
}

test "clicking away keeps a name that's typed in full, as one step" {
  set_time_limit(120s)
  tab = open_page()
  search(tab, "lab friday")
  tab.click(button_in(chemistry, :room))
  tab.type("New room", "lab 2")
  tab.click("Search lessons")
  expect tab.is_focused("Search lessons")
  expect tab.texts(css(".lesson-grid tr:has(.badge.danger) .subject-tag"))
    == ["Physics", "Chemistry"]
  expect tab.is_visible("9B Physics") and week_saved(tab).lessons[stranded_chemistry].room == :lab_2
  tab.click("Undo")
  expect week_saved(tab) == sample_week and tab.is_disabled("Undo")
}

test "a full name is kept by a click on another cell too, which then opens" {
  set_time_limit(120s)
  tab = open_editor(:teacher)
  tab.type("New teacher", " MISS bell ")
  tab.click(button_in("8B Chemistry on Fri 3", :subject))
  expect tab.is_focused("New subject")
  tab.press("escape")
  expect lessons_shown(tab)[..2]
    == ["Chemistry, Fri 2, 11A, Miss Bell, Lab 1", "Chemistry, Fri 3, 8B, Dr Okafor, Lab 1"]
}

test "clicking away drops anything but a full name, and Escape drops that too" {
  set_time_limit(120s)
  tab = open_editor(:room)
  for typed in ["lab", "gy", "lab 22"] {
    tab.type("New room", typed)
    tab.click("Search lessons")
    expect tab.count(css(".cell-editor")) == 0
    tab.click(button_in(chemistry, :room))
  }

  tab.type("New room", "lab 2")
  tab.press("escape")
  tab.click("Search lessons")
  expect lessons_shown(tab)[0] == untouched and tab.is_disabled("Undo")
}

test "a paste into several cells is one change, and can't reach a period" {
  tab = open_editor(:room)
  for key in ["escape", "shift+down"] { tab.press(key) }
  tab.paste(css("[role=grid]"), "Pool")
  expect lessons_shown(tab).count(row => row.ends_with("Pool")) == 2
  tab.press("ctrl+z")
  for key in ["up", "home", "right"] { tab.press(key) }
  tab.paste(css("[role=grid]"), "Mon 1")
  expect lessons_shown(tab)[0] == untouched and tab.is_disabled("Undo")
}

test "a double click opens one editor" {
  tab = open_page()
  search(tab, "chemistry friday")
  tab.double_click(button_in(chemistry, :room))
  expect tab.is_focused("New room")
}

test "a subject and a class can be edited too, and Delete can't blank them" {
  tab = open_editor(:class)
  pick(tab, "7A")
  expect tab.is_visible("Clash: 7A; Dr Okafor is off")
  tab.press("delete")
  search(tab, "okafor friday")
  tab.click(button_in("7A Chemistry on Fri 2", :subject))
  pick(tab, "Biology")
  expect lessons_shown(tab)[0] == "Biology, Fri 2, 7A, Dr Okafor, Lab 1"
}

test "an elective's class can't be edited, since its whole block shares that" {
  tab = open_page()
  search(tab, "history monday 10a")
  tab.double_click(cell("10A+B History on Mon 1", :class))
  expect tab.count(css(".cell-editor")) == 0
  for key in ["right", "enter"] { tab.press(key) }
  expect tab.count(css(".cell-editor")) == 1
}

test "an open editor keeps what another tab does to the rest of its row" {
  set_time_limit(120s)
  tab = open_editor(:teacher)
  pick(tab, "Mrs Moss")
  theirs = tab.stored(:local, "timetable")
  tab.click("Undo")
  tab.click(button_in(chemistry, :room))
  tab.store(:local, "timetable", theirs)
  pick(tab, "Gym")
  expect lessons_shown(tab)[0] == "Chemistry, Fri 2, 11A, Mrs Moss, Gym"
}

test "a lesson that's given a whole year clashes with its other form, and is no elective" {
  set_time_limit(120s)
  tab = open_page(1440, 900)
  search(tab, "mon 2")
  tab.click(button_in("10A French on Mon 2", :class))
  pick(tab, "10A+B")
  expect tab.is_visible("Edited 10A French. That makes 1 new problem.")
  for lesson in ["10A+B French on Mon 2", "10B Physics on Mon 2"] {
    expect tab.texts(cell(lesson, :status)) == ["Clash: 10B"]
  }

  expect tab.is_visible("6 lessons to fix") and tab.count(css("[aria-label=Elective]")) == 0
  tab.click(button_in("10A+B French on Mon 2", :class))
  pick(tab, "10A")
  expect tab.is_visible("4 lessons to fix")
  search(tab, "mon 1")
  expect tab.count(css("[aria-label=Elective]")) == 3
}

test "a status names all that a lesson was, in the table and in the download" {
  set_time_limit(120s)
  tab = open_page(1440, 900)
  search(tab, "fri 2")
  for (column, name) in [(Header.teacher, "Mrs Moss"), (:room, "Pool"), (:subject, "Biology")] {
    tab.click(button_in(chemistry, column))
    pick(tab, name)
  }

  expect tab.texts(cell("11A Biology on Fri 2", :status)) == ["Was Chemistry, Dr Okafor, Lab 1"]
  expect tab.is_visible("3 lessons to fix")
  for button in ["More", "Download every lesson as CSV"] { tab.click(button) }
  line = `Friday,2,11A,Biology,Mrs Moss,Pool,,"Was Chemistry, Dr Okafor, Lab 1"`
  expect tab.downloads()[0].text().lines().has(line)
}
