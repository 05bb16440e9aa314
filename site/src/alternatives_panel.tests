import test_tabs { css }
import ./driving { await_plan, button_in, filter_by, open_chemistry, open_page, search }
import ./examples { with_day_off }

with test_tabs

test "a period cell offers the shortest chain first, and says what each disturbs" {
  tab = open_chemistry()
  expect tab.texts(css(".possible .length"))
    == ["4 lessons", "6 lessons", "11 lessons", "14 lessons", "17 lessons"]
  expect tab.texts(css(".possible strong"))[0] == "Tue 4"
  expect tab.texts(css(".possible .story"))[0]
    == "Sends 11A French back to Fri 2, which displaces 11B French, and moves 1 more."
  squares = tab.texts(css(".alternatives .square"))
  expect squares[Int(Period.tue4)] == "4" and squares[Int(Period.fri2)] == "Now"
}

test "an offer counts its repeats, which don't change the order" {
  tab = open_page()
  tab.click(css(".flagged", showing: "7B Chemistry"))
  expect tab.texts(css(".possible strong")) == ["Thu 3", "Wed 3", "Thu 2", "Tue 1", "Tue 4"]
  expect tab.texts(css(".possible .length"))
    == ["8 lessons", "10 lessons", "12 lessons", "13 lessons", "14 lessons"]
  expect tab.texts(css(".offer .repeats"))
    == ["1 repeat", "2 repeats", "8 repeats", "4 repeats", "4 repeats"]
}

test "an offer with no repeats says nothing of them" {
  tab = open_chemistry()
  expect not tab.has_text(css("#offer-tue4"), "repeat")
  expect tab.has_text(css("#offer-tue1"), "2 repeats")
}

test "each refused chain names its culprit" {
  tab = open_chemistry()
  reasons = tab.texts(css(".refused .story"))
  expect reasons.size == 19
  expect reasons.has("11A English is pinned to Mon 5.")
  expect reasons.has("Dr Okafor is off on Fri 1, where 11A Chemistry would go.")
}

test "a pinned lesson has nowhere to go" {
  tab = open_page()
  tab.click("Move 7A PE on Mon 1")
  expect tab.is_visible("This lesson is pinned, so it stays where it is.")
  expect tab.texts(css(".story")) == List.filled(24, "7A PE is pinned to Mon 1.")
}

test "a flagged lesson that has no chain points to Plan a fix" {
  set_time_limit(120s)
  tab = open_page(week: with_day_off(:bell, :monday))
  tab.resize(each(1280, 390), 800)
  tab.click(css(".flagged", showing: "8A Music"))
  expect tab.texts(css(".advice p")) == [
    "Every chain is refused. Choose one to see what stops it.",
    "Plan a fix looks for another chain to make room.",
  ]
  tab.click(css(".advice button"))
  await_plan(tab)
  expect tab.is_visible("Makes room for 8A Music on Mon 1") and tab.count(css(".alternatives")) == 0
  expect tab.is_focused("Back")
}

test "so does a pinned one, but only if it's flagged" {
  tab = open_chemistry()
  tab.click("Pin 11A Chemistry on Fri 2")
  pinned = "This lesson is pinned, so it stays where it is."
  expect tab.texts(css(".advice p")) == [pinned, "Plan a fix looks for other lessons to move."]
  for button in ["Time off", "Off on Friday", "Done"] { tab.click(button) }
  expect tab.texts(css(".advice p")) == [pinned]
}

test "an elective names the lessons that go with it" {
  tab = open_page()
  tab.click("Move 10A+B Geography on Mon 1")
  expect tab.is_visible("It's taught beside History and Computing, and they move together.")
}

test "an elective names one beside it that's been pasted to match" {
  set_time_limit(120s)
  tab = open_page()
  search(tab, "10a+b monday")
  tab.click(button_in("10A+B Geography on Mon 1", :subject))
  tab.press("escape")
  tab.paste(css("[role=grid]"), "History\tMon 1\t10A+B\tMs Haddad\tRoom 6")
  for key in ["home", "right", "enter"] { tab.press(key) }
  expect tab.texts(css(".companions"))
    == ["It's taught beside History and Computing, and they move together."]
}

test "the keys open a period cell, and closing it gives the table the focus back" {
  tab = open_page()
  search(tab, "11a chemistry friday")
  tab.press_in(css("[role=grid]"), "right")
  tab.press("enter")
  expect tab.is_focused(css(".offer", showing: "Tue 4"))
  tab.click("Close alternatives")
  expect tab.count(css(".offer")) == 0 and tab.is_focused(css("[role=grid]"))
}

test "the calendar colors each period by the length of its chain" {
  tab = open_chemistry()
  expect tab.texts(css(".square.cost-low")) == ["4"]
  expect tab.texts(css(".square.cost-medium")) == ["6"]
  expect tab.texts(css(".square.cost-high")) == ["14", "17", "11"]
}

test "the alternatives stay open while the table is filtered, until another period is opened" {
  tab = open_chemistry()
  filter_by(tab, "Class", "8B")
  expect tab.count(css(".toolbar :popover-open")) == 0
  expect tab.texts(css(".alternatives h2")) == ["Move 11A Chemistry"]
  tab.click("Move 8B Chemistry on Fri 3")
  expect tab.texts(css(".alternatives h2")) == ["Move 8B Chemistry"]
  expect tab.texts(css(".possible .length"))[..3] == ["2 lessons", "2 lessons", "6 lessons"]
}
