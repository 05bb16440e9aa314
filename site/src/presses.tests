import test_tabs { BrowserTab, css }
import ./reading { button_in, changes_saved, expect_undone_in, open_at, search, type_keys }

with test_tabs

test "a click that ends an edit opens the cell that was pressed, though the rows then move" {
  set_time_limit(120s)
  tab = open_at(1440, 900)
  tab.click("Group by Teacher")
  tab.click(button_in("11A Maths on Mon 3", 4))
  tab.type("New teacher", "Ms Chen")
  tab.click(button_in("10A Maths on Mon 4", 1))
  type_keys(tab, "art")
  tab.press("enter")
  expect changes_saved(tab) == ["10A Maths on Mon 4: Art", "11A Maths on Mon 3: Ms Chen"]
  expect_undone_in(tab, 2)
}

fn type_moss_for_chemistry() -> BrowserTab {
  tab = open_at(1440, 900)
  search(tab, "okafor friday")
  tab.click(button_in("11A Chemistry on Fri 2", 4))
  tab.type("New teacher", "Mrs Moss")
  tab
}

test "a click that ends an edit pins the lesson that was pressed, though a row then goes" {
  set_time_limit(120s)
  tab = type_moss_for_chemistry()
  tab.click("Pin 8B Chemistry on Fri 3")
  expect changes_saved(tab) == ["11A Chemistry on Fri 2: Mrs Moss", "8B Chemistry on Fri 3: pinned"]
}

test "a click that ends an edit opens the period that was pressed, in the table or beside it" {
  set_time_limit(120s)
  target = each(button_in("8B Chemistry on Fri 3", 2), css(".flagged", showing: "8B Chemistry"))
  tab = type_moss_for_chemistry()
  tab.click(target)
  expect changes_saved(tab) == ["11A Chemistry on Fri 2: Mrs Moss"]
  expect tab.texts(css(".alternatives h2")) == ["Move 8B Chemistry"]
}
