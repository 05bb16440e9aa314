// Which cell a click or a tap reaches: the one that it was aimed at, though the page may change
// under the pointer. cursor.stet does the same job for the keys.
import browser
import ./cursor
import ./desk
import ./rows { Row }

// These capture, so that they hear each press before the grid does.
pub fn listen() {
  window.on_mousedown(event => begin_press(event), capture: true)
  window.on_click(event => drop_if_stray(event), capture: true)
  window.on_dblclick(event => drop_if_stray(event), capture: true)

  // The grid begins a drag on mousedown and ends it on pointerup, which a tap sends first.
  window.on_mouseup(_ => cursor.state.end_drag(), capture: true)

  // A swipe moves no focus, so the editor can't tell that it's been left.
  window.on_pointercancel(event => leave_by_swipe(event), capture: true)
}

fn begin_press(event: MouseEvent) {
  target = event.target?.as<browser.Element>() else return
  check_aim(event, target)
  if not @is_stray and ends_edit(target, ".workspace") { hold_still() }
}

fn leave_by_swipe(event: browser.PointerEvent) {
  target = event.target?.as<browser.Element>() else return
  if ends_edit(target, ".lesson-grid") { _ = cursor.state.keep() }
}

// Whether an editor is open, and the target is outside it but inside `area`.
fn ends_edit(target: browser.Element, area: Str) -> Bool {
  cursor.state.editing is not none and is_in(target, area) and not is_in(target, ".cell-editor")
}

fn is_in(element: browser.Element, selector: Str) -> Bool { element.closest(selector) is not none }

// ## A press that ends an edit
// The edit is kept as the button goes down, but no row moves until the click has been heard.

var held: List<Row>? = none
pub live is_holding = @held is not none

// These are `desk.rows`, but stay as they were during such a press. Read them for a list whose rows
// an edit can move or hide, as the table and the list to fix do. Anything else reads `desk.rows`.
pub live steady_rows = @held else desk.rows

action hold_still() {
  restart if running

  @held = desk.rows
  await Window.wait_for(["mouseup", "contextmenu", "dragend", "blur"])

  // The browser sends the click straight after the mouseup, and runs no timer until it has. So even
  // a sleep of no time outlasts the click, and any editor that it opens is there by the end.
  await sleep(0ms)
  @held = none
  if cursor.state.editing is not none { Window.scroll_into_view(cursor.state.editor_id) }
}

// ## The second half of a double click
// It's stray, and is dropped, if the first half has left another thing under the pointer.

// What the first press landed on, and where that was at the time.
data Aim { element: browser.Element, corner: (F64, F64), is_in_grid: Bool }

var aim: Aim? = none
var is_stray = false

fn check_aim(event: MouseEvent, target: browser.Element) {
  if event.detail <= 1 { @aim = aim_at(target) }
  @is_stray = @aim is some(first) and first.is_missed_by(target)
  drop_if_stray(event)
}

fn aim_at(target: browser.Element) -> Aim {
  element = target.closest("[role=option], td") else target
  Aim { element, corner: corner_of(element), is_in_grid: is_in(element, ".lesson-grid") }
}

// Whether the first click took away what it pressed, or moved it, and so left another thing there.
// Two quick taps on neighbors that stay put also come as a double click, and both count.
fn Aim.is_missed_by(self, target: browser.Element) -> Bool {
  (@is_in_grid or is_in(target, ".lesson-grid"))
    and not @element.contains(target)
    and corner_of(@element) != @corner
}

// A click that a key makes has no count.
fn drop_if_stray(event: MouseEvent) {
  if @is_stray and event.detail > 1 {
    event.prevent_default()
    event.stop_propagation()
  }
}

fn corner_of(element: browser.Element) -> (F64, F64) {
  box = element.get_bounding_client_rect()
  (box.left, box.top)
}
