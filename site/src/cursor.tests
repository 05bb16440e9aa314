import test_tabs { BrowserTab, css, wait }
import ./checking { expect_undone_in }
import ./driving {
  Header, button_in, cell, chemistry, english, filter_by, move_chemistry, open_page, pick, search,
  swipe, type_keys,
}
import ./reading { changes_saved, is_cursor_on }

with test_tabs

fn tab_out_of_the_search() -> BrowserTab {
  tab = open_page(1440, 900)
  search(tab, "okafor friday")
  tab.click(button_in(chemistry, :teacher))
  type_keys(tab, "moss")
  tab.press("tab")
  tab
}

test "what's typed after Tab goes to no lesson if the edit has hidden its own, and says why" {
  set_time_limit(120s)
  tab = tab_out_of_the_search()
  type_keys(tab, "lab 2")
  tab.press("enter")
  expect changes_saved(tab) == ["{chemistry}: Mrs Moss"]
  expect tab.texts(css(".toast[data-kind=warning] > span")) == [
    "What you typed went to no lesson, since 11A Chemistry had left your search or filter. "
      + "To choose one, click a cell, or press Up or Down.",
  ]
}

type Hider = search | last_in_search | filter | folded_group
type Change = tab | shift_tab | enter | click_on_choice | paste | redo

fn narrow_to_okafor(tab: BrowserTab, hider: Hider) {
  match hider {
    :search => search(tab, "okafor friday")
    :last_in_search => search(tab, "okafor friday 11a")
    :filter => filter_by(tab, "Status", "In time off")
    :folded_group => {
      search(tab, "lab friday")
      tab.click("Group by Teacher")
      tab.click(css(".table-group button", showing: "Mrs Moss"))
    }
  }
}

fn give_to_moss(tab: BrowserTab, change: Change) {
  tab.click(button_in(chemistry, :teacher))
  if change != :paste { tab.type("New teacher", "moss") }
  match change {
    :tab => tab.press("tab")
    :shift_tab => tab.press("shift+tab")
    :enter => tab.press("enter")
    :click_on_choice => pick(tab, "Mrs Moss")
    :paste => {
      tab.press("escape")
      tab.paste(css("[role=grid]"), "Mrs Moss")
    }
    :redo => for key in ["enter", "ctrl+z", "ctrl+y"] { tab.press(key) }
  }
}

test "however the cursor's lesson is hidden, no key along its row changes another" {
  set_time_limit(240s)
  hider = each(Hider.all)
  tab = open_page(1440, 900)
  narrow_to_okafor(tab, hider)
  for change in Change.all {
    give_to_moss(tab, change)
    expect tab.count(css(".toast[data-kind=warning]")) == 0
    tab.paste(css("[role=grid]"), "Mrs Moss")

    // These would edit the subject, and then pin the lesson.
    for key in ["home", "a", "enter", "end", "left", "enter"] { tab.press(key) }
    expect changes_saved(tab) == ["{chemistry}: Mrs Moss"]
    why = if hider == :folded_group { "gone into a folded group" } else { "left your search" }
    expect tab.has_text(css(".toasts"), "11A Chemistry had {why}")
    expect_undone_in(tab, 1)
    wait(7s)
  }
}

test "a click on a lesson that its edit then hides leaves the keys with no other" {
  set_time_limit(120s)
  tab = open_page(1440, 900)
  for (lesson, name) in [("7B English on Mon 1", "Mr Abara"), ("7A Art on Mon 2", "Mr Gill")] {
    tab.click(button_in(lesson, :teacher))
    tab.type("New teacher", name)
    tab.press("enter")
  }

  filter_by(tab, "Status", "Clash")
  tab.click(button_in(english, :teacher))
  tab.type("New teacher", "Mrs Fraser")
  tab.click(button_in("9A Maths on Mon 1", :subject))
  for key in ["p", "enter"] { tab.press(key) }
  expect changes_saved(tab) == ["7A Art on Mon 2: Mr Gill"]
  expect tab.has_text(css(".toasts"), "9A Maths had left your search or filter")
}

test "after its lesson is hidden, the cursor goes where it's next put, or comes back with it" {
  set_time_limit(120s)
  (step, lesson) = each(
    ("up", chemistry),
    ("down", "7B Chemistry on Fri 4"),
    ("click", "7B Chemistry on Fri 4"),
    ("ctrl+z", "8B Chemistry on Fri 3"),
  )
  tab = open_page(1440, 900)
  search(tab, "okafor friday")
  tab.click(button_in("8B Chemistry on Fri 3", :teacher))
  for key in ["m", "o", "s", "tab"] { tab.press(key) }
  if step == "click" { tab.click(cell(lesson, :room)) } else { tab.press(step) }
  for key in ["g", "enter"] { tab.press(key) }
  expect changes_saved(tab).filter(it => it != "8B Chemistry on Fri 3: Mrs Moss")
    == ["{lesson}: Gym"]
}

test "an undo that hides the cursor's lesson loses it too, and a redo brings it back" {
  set_time_limit(120s)
  music = "8A Music on Mon 1"
  tab = open_page(1440, 900)
  edits = [(english, Header.teacher, "Mr Joyce"), (music, Header.room, "Gym")]
  for (lesson, column, name) in edits {
    tab.click(button_in(lesson, column))
    pick(tab, name)
  }

  filter_by(tab, "Status", "Changed")
  tab.click(button_in(music, :room))
  for key in ["escape", "ctrl+z"] { tab.press(key) }
  type_keys(tab, "hall")
  tab.press("enter")
  expect changes_saved(tab) == ["{english}: Mr Joyce"]
  expect tab.has_text(css(".toasts"), "8A Music had left your search or filter")
  tab.press("ctrl+y")
  type_keys(tab, "hall")
  tab.press("enter")
  expect changes_saved(tab) == ["{english}: Mr Joyce", "{music}: Hall"]
}

test "F2 opens nothing once the cursor's lesson is hidden, and Ctrl+Home goes to the first" {
  set_time_limit(120s)
  tab = open_page(1440, 900)
  search(tab, "okafor friday")
  tab.click(button_in("8B Chemistry on Fri 3", :teacher))
  type_keys(tab, "moss")
  for key in ["tab", "f2"] { tab.press(key) }
  expect tab.count(css(".cell-editor")) == 0
  expect tab.has_text(css(".toasts"), "8B Chemistry had left your search or filter")
  tab.press("ctrl+home")
  type_keys(tab, "art")
  tab.press("enter")
  expect changes_saved(tab) == ["{chemistry}: Art", "8B Chemistry on Fri 3: Mrs Moss"]
}

test "after Move has hidden a lesson, Enter opens the next one's alternatives" {
  set_time_limit(120s)
  tab = open_page(1440, 900)
  search(tab, "okafor friday")
  tab.click("Move {chemistry}")
  move_chemistry(tab)
  tab.press("enter")
  expect tab.texts(css(".alternatives hgroup")) == ["Move 8B Chemistry Fri 3 · Dr Okafor · Lab 1"]
  expect not tab.has_text(css(".toasts"), "went to no lesson")
}

// A computer's browser takes the focus from the field, and a phone's may only hide the page.
fn look_at_another_tab(tab: BrowserTab, takes_focus: Bool) {
  if takes_focus { tab.fire_event(css(".cell-editor input"), "blur") }
  tab.hide()
  tab.show()
}

test "on coming back from another tab, typing edits the cell that was left" {
  set_time_limit(120s)
  tab = open_page(1440, 900)
  tab.click(button_in(english, :teacher))
  look_at_another_tab(tab, each(true, false))
  type_keys(tab, "joyce")
  tab.press("enter")
  expect changes_saved(tab) == ["{english}: Mr Joyce"]
}

test "switching to another tab keeps a full name, and Down then moves on" {
  set_time_limit(120s)
  tab = open_page(1440, 900)
  tab.click(button_in(english, :teacher))
  tab.type("New teacher", "Mr Joyce")
  look_at_another_tab(tab, each(true, false))
  expect changes_saved(tab) == ["{english}: Mr Joyce"]
  tab.press("down")
  expect is_cursor_on(tab, "8A Music on Mon 1", :teacher)
  expect_undone_in(tab, 1)
}

type Closer = escape | enter | click_on_choice | swipe | blur | hiding

test "however an editor closes, the keys then work at once on its cell" {
  set_time_limit(240s)
  (column, name) =
    each((Header.subject, "Art"), (:class, "8A"), (:teacher, "Mr Joyce"), (:room, "Gym"))
  tab = open_page(1440, 900)
  search(tab, "fraser monday")
  for closer in Closer.all {
    tab.click(button_in(english, column))
    tab.type(css(".cell-editor input"), name[..1])
    match closer {
      :escape => tab.press("escape")
      :enter => tab.press("enter")
      :click_on_choice => pick(tab, name)
      :swipe => swipe(tab, cell(english, :status))
      :blur => look_at_another_tab(tab, true)
      :hiding => look_at_another_tab(tab, false)
    }

    if closer is :enter | :click_on_choice { tab.press("ctrl+z") }
    type_keys(tab, name.lower_ascii())
    tab.press("enter")
    expect changes_saved(tab) == ["{english}: {name}"]
    expect_undone_in(tab, 1)
  }
}
