// How the table is sorted, filtered and grouped, and where its cursor is.
import extra/data_table
import extra/data_table/grid
import ./columns { lesson_columns }
import ./desk
import ./lesson { LessonId }
import ./planner
import ./rows { Row }

pub table Grouping | label: Str | field: Str {
  ungrouped        | "None"     | ""
  teacher          | "Teacher"  | "teacher"
  class            | "Class"    | "class"
  room             | "Room"     | "room"
}

pub var grouping = Grouping.ungrouped

pub live table = data_table.table(
  desk.rows,
  row => "{row.id}",
  lesson_columns,
  default_sort: "period",
  is_paged: false,
)

pub live cursor = grid.cursor(
  @table,
  can_edit: (_, _) => false,
  group_by: @grouping.field,
  on.open: planner.open(value.id),
)

pub fn group_by(choice: Grouping) { @grouping = choice }

pub fn clear_filters() { @table.show(@table.shown_query.unfiltered()) }

pub fn cell_text(row: Row, field: Str) -> Text { @table.cell_text(row, field) }

pub fn focus() { Window.focus(@cursor.id) }

// Whether the search or the filters leave the lesson out. Its id is also its row's position.
pub fn hides(id: LessonId) -> Bool { not @table.positions.has(id) }
