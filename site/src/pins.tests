// Pinning a lesson in the table, and what its pin holds.
import test_tabs { css }
import ./driving { button_in, cell, chemistry, open_page, pick, search }

with test_tabs

test "pinning a lesson refuses the chains that are open through it" {
  tab = open_page()
  search(tab, "friday 11a chemistry")
  tab.click("Move 11A Chemistry on Fri 2")
  search(tab, "friday 11b french")
  tab.click("Pin 11B French on Fri 2")
  expect tab.is_visible("Tue 4: 11B French is pinned to Fri 2.")
  tab.click("Pin 11B French on Fri 2")
  expect tab.is_visible("Tue 4: Moves 4 lessons.")
}

test "Enter pins the row at the cursor" {
  tab = open_page()
  search(tab, "chemistry friday")
  tab.double_click(button_in(chemistry, :room))
  for key in ["escape", "right", "enter"] { tab.press(key) }
  expect tab.attribute("Pin {chemistry}", "aria-pressed") == "true"
}

test "a pinned lesson can be given another room, and stays pinned" {
  set_time_limit(120s)
  pe = "7A PE on Mon 1"
  tab = open_page(1440, 900)
  tab.click(button_in(pe, :room))
  pick(tab, "Gym")
  expect tab.attribute("Pin {pe}", "aria-pressed") == "true"
  expect tab.texts(cell(pe, :status)) == ["Was Pool"]
  tab.click("Move {pe}")
  expect tab.texts(css(".refused .story")) == List.filled(24, "7A PE is pinned to Mon 1.")
  expect tab.count(css(".possible .offer")) == 0
}
