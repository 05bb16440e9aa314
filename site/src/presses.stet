// Keeps each click or tap on what it was aimed at, though the page may change under the pointer.
import browser
import ./sheet

// This captures, so that it hears each press before the grid does.
pub fn watch_presses() {
  window.on_mousedown(event => begin_press(event), capture: true)
}

fn begin_press(event: MouseEvent) {
  target = event.target?.as<browser.Element>() else return
  if is_in(target, ".cell-editor") { return }
  if sheet.cursor.editing is not none and is_in(target, ".workspace") { sheet.hold_still() }
  if is_in(target, ".lesson-grid td") { sheet.forget_choice() }

  // The grid takes the focus as a button goes down. If that scrolled the page, the click would
  // miss.
  cells = target.closest(".lesson-grid [role=grid]")?.as<HTMLElement>() else return
  cells.focus(prevent_scroll: true)
}

fn is_in(element: browser.Element, selector: Str) -> Bool { element.closest(selector) is not none }
