// How the table is sorted, filtered and grouped, and where its cursor is.
import extra/data_table { Query }
import extra/data_table/cells { Cell }
import extra/data_table/grid
import widgets/toasts
import ./columns { lesson_columns }
import ./desk
import ./lesson { LessonId }
import ./planner
import ./rows { Row, Status }
import ./searching { named_in }
import ./wording { elective_note }

pub table Grouping | label: Str | field: Str {
  ungrouped        | "None"     | ""
  teacher          | "Teacher"  | "teacher"
  class            | "Class"    | "class"
  room             | "Room"     | "room"
}

pub var grouping = Grouping.ungrouped

var query = Query {}
live named = named_in(@query.search)

// The rows as they were when a press began that ends an edit.
pub var held: List<Row>? = none

pub live rows = @held else desk.rows

// The table goes on to search these for each word, and to filter them.
live candidates = @named.narrow(@rows)

pub live table = data_table.table(
  @candidates,
  row => "{row.id}",
  lesson_columns,
  @query,
  default_sort: "period",
  is_paged: false,
  on.query: @query = value,
)

pub live cursor = grid.cursor(
  @table,
  can_edit: (row, field) => can_edit(row, field),
  group_by: @grouping.field,
  on.edit: desk.revise(value),
  on.open: open_cell(value),
)

// The edit is kept as the button goes down, but no row moves until the click has been heard.
pub action hold_still() {
  restart if running

  @held = desk.rows
  await Window.wait_for(["mouseup", "contextmenu", "dragend", "blur"])
  await sleep(0ms)
  @held = none
  if @cursor.editing is not none { Window.scroll_into_view(@cursor.editor_id) }
}

// A period can't be typed or pasted, since it only changes along with its chain.
pub fn can_edit(row: Row, field: Str) -> Bool {
  field is "subject" | "teacher" | "room" or (field == "class" and not row.is_elective)
}

// This hears Enter or a double click, in a cell that has no editor. It's also how the keys
// show what a cell's tooltip says.
fn open_cell(row: Row) {
  cell = @cursor.cell else return
  match @table.visible_columns[cell.column].field {
    "period" => planner.open(row.id)
    "is_pinned" => desk.toggle_pin(row.id)
    "class" if row.is_elective => toasts.show(elective_note)
    "status" if not row.note.is_empty() => toasts.show(row.note)
    else => {}
  }
}

// Returns false if the row is filtered out or folded away.
pub fn go_to(id: LessonId, field: Str) -> ignorable Bool {
  position = @candidates.find_where(row => row.id == id) else return false
  line = @cursor.lines.find_where(it => it.position() == position) else return false
  column = @table.visible_columns.find_where(it => it.field == field) else panic("no such column")
  @cursor.go_to(Cell { line, column })
  true
}

pub fn begin_edit(id: LessonId, field: Str) {
  if go_to(id, field) { _ = @cursor.begin() }
}

pub fn group_by(choice: Grouping) { @grouping = choice }

pub fn clear_filters() { @table.show(@table.shown_query.unfiltered()) }

pub fn show_only(status: Status) {
  @table.show(@table.shown_query.unfiltered().with_filter("statuses", status.name, true))
}

pub fn cell_text(row: Row, field: Str) -> Text { @table.cell_text(row, field) }

pub fn focus() { Window.focus(@cursor.id) }

// Whether the search or the filters leave the lesson out.
pub fn hides(id: LessonId) -> Bool { not @table.positions.any(at => @candidates[at].id == id) }
