// Checks that several page tests share.
import test_tabs { BrowserTab }
import ./reading { changes_saved }

pub fn expect_undone_in(tab: BrowserTab, steps: Int) {
  for _ in 0..steps { tab.click("Undo") }
  expect changes_saved(tab).is_empty() and tab.is_disabled("Undo")
}
