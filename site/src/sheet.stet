// How the table is sorted, filtered and grouped, and where its cursor is.
import extra/data_table { Query }
import extra/data_table/cells { Cell }
import extra/data_table/grid
import widgets/toasts
import ./columns { lesson_columns }
import ./desk
import ./lesson { LessonId }
import ./planner
import ./rows { Row, Status }
import ./searching { named_in }
import ./wording { elective_note, lost_note }

pub table Grouping | label: Str | field: Str {
  ungrouped        | "None"     | ""
  teacher          | "Teacher"  | "teacher"
  class            | "Class"    | "class"
  room             | "Room"     | "room"
}

const note_time = 6s

pub var grouping = Grouping.ungrouped

var query = Query {}
live named = named_in(@query.search)

// The rows as they were when a press began that ends an edit.
pub var held: List<Row>? = none

pub live rows = @held else desk.rows

// The table goes on to search these for each word, and to filter them.
live candidates = @named.narrow(@rows)

pub live table = data_table.table(
  @candidates,
  row => "{row.id}",
  lesson_columns,
  @query,
  default_sort: "period",
  is_paged: false,
  on.query: {
    @query = value
    forget_choice()
  },
)

pub data Place { id: LessonId, line: Size }

// Where the person last put the cursor.
var chosen: Place? = none

// That place, once a change has taken its lesson out of the table. The grid then moves its cursor
// to a neighbor, which nobody chose, so nothing can be edited or pinned there.
pub var lost: Place? = none

pub live cursor = grid.cursor(
  @table,
  can_edit: (row, field) => @lost is none and can_edit(row, field),
  group_by: @grouping.field,
  on.edit: desk.revise(value),
  on.open: open_cell(value),
)

live place: Place? = place_of_cursor()

fn place_of_cursor() -> Place? {
  line = try @cursor.cell?.line
  Place { id: @candidates[try @cursor.lines[line].position()].id, line }
}

task follow_cursor {
  loop {
    await until @place != @chosen
    if @chosen is some(was) and line_of(was.id) is none {
      @lost = was
      await until @lost is none or line_of(was.id) is not none

      // The cursor comes back with its lesson, as after an undo.
      if (@lost, @cursor.cell) is (some(_), some(cell)) {
        go_to(was.id, @table.visible_columns[cell.column].field)
      }
    }

    @chosen = @place
  }
}

// For when the person chooses afresh, so wherever the cursor goes next is where they mean.
pub fn forget_choice() { (@chosen, @lost) = (none, none) }

// Goes to the line that was above the lost lesson, or the one that was below it.
pub fn step_from_lost(is_up: Bool) {
  (some(was), some(cell)) = (@lost, @cursor.cell) else return
  line = if is_up { was.line - 1 } else { was.line }
  @cursor.go_to(Cell { ..cell, line: line.clamp(0, @cursor.lines.size - 1) })
  forget_choice()
}

pub action explain_loss(id: LessonId) {
  skip if running for id

  note = lost_note(desk.week.lessons[id], not hides(id))
  toasts.show(note, kind: :warning, duration: note_time)
  await sleep(note_time)
}

// The edit is kept as the button goes down, but no row moves until the click has been heard.
pub action hold_still() {
  restart if running

  @held = desk.rows
  await Window.wait_for(["mouseup", "contextmenu", "dragend", "blur"])
  await sleep(0ms)
  @held = none
  if @cursor.editing is not none { Window.scroll_into_view(@cursor.editor_id) }
}

// A period can't be typed or pasted, since it only changes along with its chain.
pub fn can_edit(row: Row, field: Str) -> Bool {
  field is "subject" | "teacher" | "room" or (field == "class" and not row.is_elective)
}

// This hears Enter or a double click, in a cell that has no editor. It's also how the keys
// show what a cell's tooltip says.
fn open_cell(row: Row) {
  if @lost is not none { return }
  cell = @cursor.cell else return
  match @table.visible_columns[cell.column].field {
    "period" => planner.open(row.id)
    "is_pinned" => desk.toggle_pin(row.id)
    "class" if row.is_elective => toasts.show(elective_note)
    "status" if not row.note.is_empty() => toasts.show(row.note)
    else => {}
  }
}

// Returns false if the row is filtered out or folded away.
pub fn go_to(id: LessonId, field: Str) -> ignorable Bool {
  forget_choice()
  line = line_of(id) else return false
  column = @table.visible_columns.find_where(it => it.field == field) else panic("no such column")
  @cursor.go_to(Cell { line, column })
  true
}

fn line_of(id: LessonId) -> Size? {
  position = try @candidates.find_where(row => row.id == id)
  @cursor.lines.find_where(it => it.position() == position)
}

pub fn begin_edit(id: LessonId, field: Str) {
  if go_to(id, field) { _ = @cursor.begin() }
}

pub fn group_by(choice: Grouping) {
  @grouping = choice
  forget_choice()
}

pub fn clear_filters() { @table.show(@table.shown_query.unfiltered()) }

pub fn show_only(status: Status) {
  @table.show(@table.shown_query.unfiltered().with_filter("statuses", status.name, true))
}

pub fn cell_text(row: Row, field: Str) -> Text { @table.cell_text(row, field) }

pub fn focus() { Window.focus(@cursor.id) }

// Whether the search or the filters leave the lesson out.
pub fn hides(id: LessonId) -> Bool { not @table.positions.any(at => @candidates[at].id == id) }
