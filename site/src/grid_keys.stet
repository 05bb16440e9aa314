// Keeps the keys working on the cell that the person chose.
import browser
import extra/data_table/cells { move_for }
import ./sheet

// The grid only hears the keys while it has the focus itself, but an editor that closes leaves the
// focus on its cell.
pub fn keep_focus_on_grid(grid_box: HTMLElement) {
  grid_box.on_focusin(event => {
    focused = event.target?.as<browser.Element>() else return
    if not focused.matches("tbody :not(.cell-editor *)") { return }
    table = focused.closest("[role=grid]")?.as<HTMLElement>() else return
    table.focus(prevent_scroll: true)
  })
}

// While the cursor's lesson is lost, only a move to another line chooses a new one.
pub fn listen_while_lost(grid_box: HTMLElement) {
  grid_box.on_keydown(event => press_while_lost(event), capture: true)
  grid_box.on_paste(_ => if sheet.lost is some(was) { sheet.explain_loss(was.id) }, capture: true)
}

fn press_while_lost(event: KeyboardEvent) {
  was = sheet.lost else return
  if event.target?.as<browser.Element>()?.matches("[role=grid]") != true { return }
  has_modifier = event.ctrl_key or event.meta_key
  match move_for(event.key, has_modifier, false) {
    some(:up) | some(:down) => {
      event.prevent_default()
      event.stop_propagation()
      sheet.step_from_lost(event.key == "ArrowUp")
    }
    some(:back) | some(:forward) | some(:start) | some(:end) => {}
    some(_) => sheet.forget_choice()
    none => {
      is_letter = event.key.char_count() == 1 and not has_modifier
      if is_letter or event.key is "Enter" | "F2" | "Delete" { sheet.explain_loss(was.id) }
    }
  }
}
