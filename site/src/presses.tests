import test_tabs { BrowserTab, css, wait }
import ./checking { expect_undone_in }
import ./columns { lesson_columns }
import ./driving {
  Header, button_in, cell, chemistry, english, open_page, press, search, swipe, type_keys,
}
import ./reading { changes_saved, is_cursor_on }

with test_tabs

test "a click that ends an edit opens the cell that was pressed, though the rows then move" {
  set_time_limit(120s)
  tab = open_page(1440, 900)
  tab.click("Group by Teacher")
  tab.click(button_in("11A Maths on Mon 3", :teacher))
  tab.type("New teacher", "Ms Chen")
  tab.click(button_in("10A Maths on Mon 4", :subject))
  type_keys(tab, "art")
  tab.press("enter")
  expect changes_saved(tab) == ["10A Maths on Mon 4: Art", "11A Maths on Mon 3: Ms Chen"]
  expect_undone_in(tab, 2)
}

fn type_moss_for_chemistry() -> BrowserTab {
  tab = open_page(1440, 900)
  search(tab, "okafor friday")
  tab.click(button_in(chemistry, :teacher))
  tab.type("New teacher", "Mrs Moss")
  tab
}

test "a click that ends an edit pins the lesson that was pressed, though a row then goes" {
  set_time_limit(120s)
  tab = type_moss_for_chemistry()
  tab.click("Pin 8B Chemistry on Fri 3")
  expect changes_saved(tab) == ["11A Chemistry on Fri 2: Mrs Moss", "8B Chemistry on Fri 3: pinned"]
}

test "a click that ends an edit opens the period that was pressed, in the table or beside it" {
  set_time_limit(120s)
  target =
    each(button_in("8B Chemistry on Fri 3", :period), css(".flagged", showing: "8B Chemistry"))
  tab = type_moss_for_chemistry()
  tab.click(target)
  expect changes_saved(tab) == ["11A Chemistry on Fri 2: Mrs Moss"]
  expect tab.texts(css(".alternatives h2")) == ["Move 8B Chemistry"]
}

// Ways in which an edit can move other cells. Each gives one lesson a teacher, and presses another.
table Upset        | width: Int | edited: Str              | teacher: Str | pressed: Str {
  row_goes_down    | 1440       | "11A Maths on Mon 3"     | "Ms Chen"    | "8A Maths on Mon 5"
  row_comes_up     | 1440       | "11B Chemistry on Mon 1" | "Mr Abara"   | "8A Music on Mon 1"
  row_is_hidden    | 1440       | "11A Chemistry on Fri 2" | "Mrs Moss"   | "7B Chemistry on Fri 4"
  list_above_grows | 900        | "7B English on Mon 1"    | "Mr Abara"   | "9A Maths on Mon 1"
}

fn arrange(tab: BrowserTab, upset: Upset) {
  match upset {
    :row_goes_down => tab.click("Group by Teacher")
    :row_comes_up => {
      search(tab, "mon 1")
      tab.click("Teacher")
    }
    :row_is_hidden => search(tab, "okafor friday")
    :list_above_grows => search(tab, "mon 1")
  }
}

test "in every column, a press that ends an edit acts on its own cell, whatever the edit moves" {
  set_time_limit(240s)
  (upset, is_finger) = (each(Upset.all), each(false, true))
  tab = open_page(upset.width, 900, has_touch: is_finger)
  arrange(tab, upset)
  first = "{upset.edited}: {upset.teacher}"
  for at, outcome in ["Art", "", "10B", "Ms Price", "Pool", "pinned", ""] {
    column = Header.all[at]
    press(tab, button_in(upset.edited, :teacher), is_finger)
    tab.type("New teacher", upset.teacher)
    target = if column == :status {
      cell(upset.pressed, column)
    } else {
      button_in(upset.pressed, column)
    }

    press(tab, target, is_finger)
    expect is_cursor_on(tab, upset.pressed, column)
    if column == :period {
      expect tab.attribute(target, "aria-expanded") == "true"
      tab.press("escape")
    } else if column is not (:pin | :status) {
      tab.type(css(".cell-editor input"), outcome)
      tab.press("enter")
    }

    var wanted: List<Text> = [first]
    if not outcome.is_empty() { wanted.push("{upset.pressed}: {outcome}") }
    expect changes_saved(tab) == wanted.sorted()
    expect_undone_in(tab, wanted.size)
  }
}

test "a click in the edited row opens its cell in view, though the row moves far" {
  set_time_limit(120s)
  tab = open_page(1440, 900)
  tab.click("Group by Teacher")
  tab.click(button_in("11A Maths on Mon 3", :teacher))
  tab.type("New teacher", "Ms Price")
  tab.click(button_in("11A Maths on Mon 3", :subject))
  expect tab.bounding_box("New subject").overlaps(tab.bounding_box(css(".lesson-grid")))
  type_keys(tab, "art")
  tab.press("enter")
  expect changes_saved(tab) == ["11A Maths on Mon 3: Art", "11A Maths on Mon 3: Ms Price"]
}

test "the toast for an edit doesn't take the click that ends it" {
  set_time_limit(120s)
  tab = open_page(760, 700)
  tab.click(button_in(english, :teacher))
  tab.type("New teacher", "Mr Joyce")
  tab.hover("Pin 9B Art on Mon 1")
  pin = tab.bounding_box("Pin 9B Art on Mon 1")
  tab.pointer_down()
  wait(400ms)
  expect tab.bounding_box(css(".toast")).overlaps(pin)
  tab.pointer_up()
  expect changes_saved(tab) == ["7B English on Mon 1: Mr Joyce", "9B Art on Mon 1: pinned"]
}

fn expect_nothing_open(tab: BrowserTab) {
  expect tab.count(css(".cell-editor, .alternatives")) == 0 and tab.is_focused(css("[role=grid]"))
}

test "a double click on a choice leaves the lesson behind it alone" {
  set_time_limit(120s)
  physics = "11A Physics on Mon 1"
  tab = open_page(1440, 900)
  search(tab, "11a")
  for (column, name) in [(Header.room, "Gym"), (:room, "Hall"), (:teacher, "Dr Okafor")] {
    tab.click(button_in(physics, column))
    tab.double_click(css("[role=option]", showing: name))
    expect changes_saved(tab) == ["{physics}: {name}"]
    expect_nothing_open(tab)
    expect_undone_in(tab, 1)
  }
}

test "a double click anywhere on any choice does just what one click does" {
  set_time_limit(240s)
  column = each(Header.subject, :class, :teacher, :room)
  physics = "11A Physics on Mon 1"
  tab = open_page(1440, 900)
  search(tab, "monday")
  own = tab.texts(button_in(physics, column))[0]
  for at, option in lesson_columns[Int(column)].options {
    tab.click(button_in(physics, column))
    choice = css("[role=option]:nth-of-type({at + 1})")
    tab.point_at(choice, [15.0, 130.0, 245.0][at % 3], 12.0)
    tab.double_click(choice)
    expect_nothing_open(tab)
    if option.label != own {
      expect changes_saved(tab) == ["{physics}: {option.label}"]
      tab.press("ctrl+z")
    }

    expect_undone_in(tab, 0)
    expect is_cursor_on(tab, physics, column)
  }
}

test "a double click that closes a dialog doesn't reach the cell behind it" {
  set_time_limit(120s)
  tab = open_page(1440, 900)
  pin = tab.bounding_box(cell("8B English on Mon 2", :pin))
  tab.click("Time off")
  wait(1s)
  dialog = tab.bounding_box(css("dialog"))
  tab.point_at(css("dialog"), pin.x + pin.width - 6.0 - dialog.x, pin.y + 19.0 - dialog.y)
  tab.double_click(css("dialog"))
  expect tab.count(css("dialog")) == 0 and changes_saved(tab).is_empty()
}

fn type_by_finger(width: Int, height: Int, typed: Str) -> BrowserTab {
  tab = open_page(width, height, has_touch: true)
  search(tab, "7b english")
  tab.tap(button_in(english, :teacher))
  tab.type("New teacher", typed)
  tab
}

test "a tap on another row, or a swipe, keeps a full name and drops a part of one" {
  set_time_limit(120s)
  (is_swipe, typed) = (each(false, true), each("Mr Joyce", "joy"))
  tab = if is_swipe { type_by_finger(390, 800, typed) } else { type_by_finger(1440, 900, typed) }
  if is_swipe {
    swipe(tab, cell("7B English on Fri 3", :class))
  } else {
    tab.tap("Move 7B English on Fri 3")
  }

  wanted: List<Text> = if typed == "joy" { [] } else { ["{english}: Mr Joyce"] }
  expect changes_saved(tab) == wanted and tab.count(css(".cell-editor")) == 0
  expect_undone_in(tab, wanted.size)
}

type WayOut = other_row | own_row | header | outside | swipe

test "in every column, a finger keeps a full name as one step, however it leaves the cell" {
  set_time_limit(240s)
  (column, name) =
    each((Header.subject, "Art"), (:class, "8A"), (:teacher, "Mr Joyce"), (:room, "Gym"))
  tab = open_page(1440, 900, has_touch: true)
  search(tab, "fraser")
  for way in WayOut.all {
    tab.tap(button_in(english, column))
    tab.type(css(".cell-editor input"), name)
    match way {
      :other_row => tab.tap(cell("7B English on Fri 3", :status))
      :own_row => tab.tap(cell(english, :status))
      :header => tab.tap("Pin")
      :outside => tab.tap(css("h1"))
      :swipe => swipe(tab, cell("7B English on Thu 2", :status))
    }

    expect changes_saved(tab) == ["{english}: {name}"]
    expect tab.count(css(".cell-editor")) == 0 and tab.count(css("td[aria-selected=true]")) == 1
    expect_undone_in(tab, 1)
  }
}

test "a swipe of the choices only scrolls them" {
  set_time_limit(120s)
  tab = type_by_finger(390, 800, "m")
  swipe(tab, css("[role=option]", showing: "Mme Dubois"))
  expect tab.value("New teacher") == "m" and tab.is_disabled("Undo")
}
