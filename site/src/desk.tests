import json
import test_tabs { BrowserTab, css }
import ./driving { button_in, move_chemistry, open_and_move_chemistry, open_chemistry, pick }
import ./examples { stranded_chemistry }
import ./reading { lessons_shown, week_saved }

with test_tabs

fn state_of(tab: BrowserTab) -> (Timetable, List<Text>) { (week_saved(tab), lessons_shown(tab)) }

test "every kind of change is one step, through a run of undos and a run of redos" {
  set_time_limit(180s)
  tab = open_chemistry()
  var states: List<(Timetable, List<Text>)> = [(sample_week, lessons_shown(tab))]
  move_chemistry(tab)
  states.push(state_of(tab))
  tab.click("Move 8B Chemistry on Fri 3")
  tab.click(css(".possible li:first-child .offer"))
  tab.click("Move 2 lessons")
  states.push(state_of(tab))
  tab.click(button_in("10A Chemistry on Fri 5", :room))
  pick(tab, "Gym")
  states.push(state_of(tab))
  tab.click("Pin 10A Chemistry on Fri 5")
  states.push(state_of(tab))
  expect week_saved(tab).time_off == sample_week.time_off
  for button in ["Time off", "Off on Friday", "Done"] { tab.click(button) }
  states.push(state_of(tab))
  for button in ["More", "Go back to the original week", "Discard my changes"] { tab.click(button) }
  states.push(state_of(tab))
  expect states.last() == states.first()

  for at in reverse 0..states.size - 1 {
    tab.click("Undo")
    expect state_of(tab) == states[at] and states[at] != states[at + 1]
  }

  expect tab.is_disabled("Undo")
  for state in states[1..] {
    tab.click("Redo")
    expect state_of(tab) == state
  }

  expect tab.is_disabled("Redo")
}

test "a change after an undo leaves nothing to redo" {
  tab = open_and_move_chemistry()
  tab.click("Undo")
  tab.click("Pin 10A Chemistry on Fri 5")
  expect tab.is_disabled("Redo") and not tab.is_visible("Redo that")
  tab.click("Undo")
  expect week_saved(tab) == sample_week and tab.is_disabled("Undo")
}

type Change = move | edit_cell | pin | time_off | start_over | undo | redo

fn make(change: Change, tab: BrowserTab) {
  match change {
    :move => move_chemistry(tab)
    :edit_cell => {
      tab.click(button_in("10A Chemistry on Fri 5", :room))
      pick(tab, "Gym")
    }
    :pin => tab.click("Pin 10A Chemistry on Fri 5")
    :time_off => for button in ["Time off", "Off on Friday", "Done"] { tab.click(button) }
    :start_over => for button in ["More", "Go back to the original week"] { tab.click(button) }
    :undo => tab.click("Undo")
    :redo => tab.click("Redo")
  }
}

test "a tab that missed a save catches up, in place of any kind of change" {
  set_time_limit(240s)
  change = each(Change.all)
  tab = open_chemistry()
  for button in ["Pin 8B Chemistry on Fri 3", "Pin 7B Chemistry on Fri 4", "Undo"] {
    tab.click(button)
  }

  var theirs = sample_week
  theirs.revise(stranded_chemistry, Lesson { ..theirs.lessons[stranded_chemistry], room: :pool })
  tab.store(:local, "timetable", json.encode(theirs), is_heard: false)
  make(change, tab)
  expect week_saved(tab) == theirs
  expect lessons_shown(tab)[0] == "Chemistry, Fri 2, 11A, Dr Okafor, Pool"
  expect tab.has_text(css(".toasts"), "another tab") and tab.is_disabled("Undo")
}
