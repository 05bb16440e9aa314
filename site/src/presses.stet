// Keeps each click or tap on what it was aimed at, though the page may change under the pointer.
import browser
import ./sheet

// What the first press of a double click landed on, and where that was at the time.
data Aim { element: browser.Element, corner: (F64, F64), is_in_grid: Bool }

var aim: Aim? = none
var is_stray = false

// These capture, so that they hear each press before the grid does.
pub fn watch_presses() {
  window.on_mousedown(event => begin_press(event), capture: true)
  window.on_click(event => drop_if_stray(event), capture: true)
  window.on_dblclick(event => drop_if_stray(event), capture: true)

  // The grid begins a drag on mousedown and ends it on pointerup, which a tap sends first.
  window.on_mouseup(_ => sheet.cursor.end_drag(), capture: true)

  // A swipe moves no focus, so the editor can't tell that it's been left.
  window.on_pointercancel(event => leave_by_swipe(event), capture: true)
}

fn begin_press(event: MouseEvent) {
  target = event.target?.as<browser.Element>() else return
  if event.detail <= 1 { @aim = aim_at(target) }
  @is_stray = @aim is some(first) and first.is_missed_by(target)
  drop_if_stray(event)
  if @is_stray or is_in(target, ".cell-editor") { return }
  if sheet.cursor.editing is not none and is_in(target, ".workspace") { sheet.hold_still() }
  if is_in(target, ".lesson-grid td") { sheet.forget_choice() }

  // The grid takes the focus as a button goes down. If that scrolled the page, the click would
  // miss.
  cells = target.closest(".lesson-grid [role=grid]")?.as<HTMLElement>() else return
  cells.focus(prevent_scroll: true)
}

fn aim_at(target: browser.Element) -> Aim {
  element = target.closest("[role=option], td") else target
  Aim { element, corner: corner_of(element), is_in_grid: is_in(element, ".lesson-grid") }
}

// Whether the first click took away what it pressed, or moved it, and so left another thing there.
// Two quick taps on neighbors that stay put also come as a double click, and both count.
fn Aim.is_missed_by(self, target: browser.Element) -> Bool {
  (@is_in_grid or is_in(target, ".lesson-grid"))
    and not @element.contains(target)
    and corner_of(@element) != @corner
}

// A click that a key makes has no count.
fn drop_if_stray(event: MouseEvent) {
  if @is_stray and event.detail > 1 {
    event.prevent_default()
    event.stop_propagation()
  }
}

fn leave_by_swipe(event: browser.PointerEvent) {
  target = event.target?.as<browser.Element>() else return
  if is_in(target, ".lesson-grid") and not is_in(target, ".cell-editor") { _ = sheet.cursor.keep() }
}

fn is_in(element: browser.Element, selector: Str) -> Bool { element.closest(selector) is not none }

fn corner_of(element: browser.Element) -> (F64, F64) {
  box = element.get_bounding_client_rect()
  (box.left, box.top)
}
