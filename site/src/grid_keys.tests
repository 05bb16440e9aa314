import test_tabs { BrowserTab, css }
import ./reading { button_in, cell, changes_saved, open_at, search, type_keys }

with test_tabs

const chemistry = "11A Chemistry on Fri 2"

fn tab_out_of_the_search() -> BrowserTab {
  tab = open_at(1440, 900)
  search(tab, "okafor friday")
  tab.click(button_in(chemistry, 4))
  type_keys(tab, "moss")
  tab.press("tab")
  tab
}

test "what's typed after Tab goes to no lesson if the edit has hidden its own, and says why" {
  set_time_limit(120s)
  tab = tab_out_of_the_search()
  type_keys(tab, "lab 2")
  tab.press("enter")
  expect changes_saved(tab) == ["{chemistry}: Mrs Moss"]
  expect tab.texts(css(".toast[data-kind=warning] > span")) == [
    "What you typed went to no lesson, since 11A Chemistry had left your search or filter. "
      + "To choose one, click a cell, or press Up or Down.",
  ]
}
