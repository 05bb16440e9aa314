// Which lesson the keys reach: the one that the person last put the cursor on, or none while a
// change has hidden that one. presses.stet does the same job for a click or a tap.
import browser
import extra/data_table/cells { Cell, move_for }
import extra/data_table/grid
import widgets/toasts
import ./columns { Field }
import ./desk
import ./lesson { LessonId }
import ./proposal
import ./rows { Row }
import ./sheet
import ./wording { elective_note, lost_note }

const note_time = 6s

data Place { id: LessonId, line: Size }

// Where the person last put the cursor.
var followed: Place? = none

// That place, while its lesson is out of the table. Nothing can be edited or pinned meanwhile.
var lost: Place? = none
pub live is_lost = @lost is not none

// The grid's current cell, its selected block and the edit that's under way.
pub live state = grid.cursor(
  sheet.table,
  can_edit: (row, name) => not @is_lost and Field.named(name).is_editable_in(row),
  group_by: sheet.grouping.field?.name else "",
  on.edit: desk.revise(value),
  on.open: open_cell(value),
)

// This hears Enter or a double click, in a cell that has no editor. It's also how the keys
// show what a cell's tooltip says.
fn open_cell(row: Row) {
  if @is_lost { return }
  cell = @state.cell else return
  match field_of(cell) {
    :period => proposal.open_alternatives(row.id)
    :is_pinned => desk.toggle_pin(row.id)
    :class if row.is_elective => toasts.show(elective_note)
    :status if not row.note.is_empty() => toasts.show(row.note)
    else => {}
  }
}

// Returns false if the row is filtered out or folded away.
pub fn go_to(id: LessonId, field: Field) -> ignorable Bool {
  let_go()
  line = line_of(id) else return false
  column = sheet.table.visible_columns.find_where(it => it.field == field.name)
    else panic("no such column")
  @state.go_to(Cell { line, column })
  true
}

pub fn begin_edit(id: LessonId, field: Field) {
  if go_to(id, field) { _ = @state.begin() }
}

pub fn focus() { Window.focus(@state.id) }

fn line_of(id: LessonId) -> Size? {
  position = try sheet.candidates.find_where(row => row.id == id)
  @state.lines.find_where(it => it.position() == position)
}

fn field_of(cell: Cell) -> Field { Field.named(sheet.table.visible_columns[cell.column].field) }

// ## Following the cursor's lesson
// When the cursor's row goes, the grid moves on to a neighbor, which the person never meant.

live place: Place? = place_in_grid()

fn place_in_grid() -> Place? {
  line = try @state.cell?.line
  Place { id: sheet.candidates[try @state.lines[line].position()].id, line }
}

task follow_lesson {
  loop {
    await until @place != @followed
    if @followed is some(was) and line_of(was.id) is none {
      @lost = was
      await until @lost is none or line_of(was.id) is not none

      // The cursor comes back with its lesson, as after an undo.
      if (@lost, @state.cell) is (some(_), some(cell)) { go_to(was.id, field_of(cell)) }
    }

    @followed = @place
  }
}

// Stops following a lesson, so that wherever the cursor is next counts as where it was put.
pub fn let_go() { (@followed, @lost) = (none, none) }

// Goes to the line that was above the lost lesson, or the one that was below it.
fn step_from(was: Place, is_up: Bool) {
  cell = @state.cell else return
  line = if is_up { was.line - 1 } else { was.line }
  @state.go_to(Cell { ..cell, line: line.clamp(0, @state.lines.size - 1) })
  let_go()
}

action explain_loss(id: LessonId) {
  skip if running for id

  note = lost_note(desk.week.lessons[id], not sheet.hides(id))
  toasts.show(note, kind: :warning, duration: note_time)
  await sleep(note_time)
}

// ## Hearing what the grid hears

// What an edit that begins now starts with. The grid keeps that key to itself.
pub var first_letter = ""

// Those that capture hear each event before the grid does.
pub fn listen(grid_box: HTMLElement) {
  grid_box.on_keydown(event => hear_key(event), capture: true)
  grid_box.on_paste(_ => if @lost is some(was) { explain_loss(was.id) }, capture: true)
  grid_box.on_mousedown(event => hear_press(event), capture: true)
  grid_box.on_click(_ => @first_letter = "", capture: true)

  // An editor that closes leaves the focus on its cell.
  grid_box.on_focusin(event => {
    focused = event.target?.as<browser.Element>() else return
    if focused.matches("tbody :not(.cell-editor *)") { focus_grid_around(focused) }
  })
}

fn hear_key(event: KeyboardEvent) {
  @first_letter = if event.key.char_count() == 1 { event.key } else { "" }
  is_in_grid = event.target?.as<browser.Element>()?.matches("[role=grid]") == true
  if is_in_grid and @lost is some(was) { hear_key_while_lost(event, was) }
}

// Only a move to another line takes up a new lesson.
fn hear_key_while_lost(event: KeyboardEvent, was: Place) {
  has_modifier = event.ctrl_key or event.meta_key
  match move_for(event.key, has_modifier, false) {
    some(:up) | some(:down) => {
      event.prevent_default()
      event.stop_propagation()
      step_from(was, event.key == "ArrowUp")
    }
    some(:back) | some(:forward) | some(:start) | some(:end) => {}
    some(_) => let_go()
    none => {
      is_letter = event.key.char_count() == 1 and not has_modifier
      if is_letter or event.key is "Enter" | "F2" | "Delete" { explain_loss(was.id) }
    }
  }
}

fn hear_press(event: MouseEvent) {
  pressed = event.target?.as<browser.Element>() else return
  if pressed.closest(".cell-editor") is not none { return }
  if pressed.closest("td") is not none { let_go() }

  // The grid is about to take the focus anyway, but might scroll, and then the click would miss.
  focus_grid_around(pressed)
}

// The grid only hears the keys while it has the focus itself.
fn focus_grid_around(element: browser.Element) {
  cells = element.closest("[role=grid]")?.as<HTMLElement>() else return
  cells.focus(prevent_scroll: true)
}
