// How the table is searched, filtered, sorted and grouped.
import extra/data_table { Query }
import ./columns { Field, lesson_columns }
import ./cursor
import ./lesson { LessonId }
import ./presses
import ./rows { Row, Status }
import ./searching { named_in }

pub table Grouping | label: Str | field: Field? {
  ungrouped        | "None"     | none
  teacher          | "Teacher"  | :teacher
  class            | "Class"    | :class
  room             | "Room"     | :room
}

pub var grouping = Grouping.ungrouped

var query = Query {}
live named = named_in(@query.search)

// The table goes on to search these for each word, and to filter them. Its positions are in here.
pub live candidates = @named.narrow(presses.steady_rows)

pub live table = data_table.table(
  @candidates,
  row => "{row.id}",
  lesson_columns,
  @query,
  default_sort: Field.period.name,
  is_paged: false,
  on.query: arrange(value, @grouping),
)

// A lesson that the person hides in this way isn't lost, so the cursor goes on to another.
fn arrange(wanted: Query, by: Grouping) {
  (@query, @grouping) = (wanted, by)
  cursor.let_go()
}

pub fn group_by(by: Grouping) { arrange(@query, by) }

pub fn clear_filters() { @table.show(@table.shown_query.unfiltered()) }

pub fn show_only(status: Status) {
  @table.show(@table.shown_query.unfiltered().with_filter(Field.statuses.name, status.name, true))
}

pub fn cell_text(row: Row, field: Field) -> Text { @table.cell_text(row, field.name) }

// Whether the search or the filters leave the lesson out.
pub fn hides(id: LessonId) -> Bool { not @table.positions.any(at => @candidates[at].id == id) }
