// The table of every lesson, with its toolbar.
import browser
import icons { Icon }
import extra/data_table
import extra/data_table/grid
import ./cell_editor { CellEditor }
import ./cells { Cell }
import ./columns { Field }
import ./cursor
import ./desk
import ./presses
import ./sheet { Grouping }

const filters: List<Field> = [:subject, :day, :forms, :teacher, :room, :statuses]

pub view LessonTable() {
  <section
    class="lessons sheet-of-paper"
    class.cursor-lost={cursor.is_lost}
    aria-label="All lessons"
  >
    <Toolbar/>
    <grid.Grid
      table={sheet.table}
      cursor={cursor.state}
      label="Lessons"
      class="lesson-grid"
      cell={Cell}
      on.mount={
        cursor.listen(element)
        presses.listen()
      }
    >
      view editor(editing) {
        <CellEditor editing={editing}/>
      }
    </grid.Grid>
  </section>
}

view Toolbar() {
  <div class="toolbar">
    <div class="row">
      <data_table.Search table={sheet.table} label="Search lessons"/>
      <span class="lesson-count muted">
        if sheet.table.shown_query.is_filtered() { "{sheet.table.total else 0} of " }
        {desk.rows.size.with_noun("lesson", "lessons")}
      </span>
      <GroupingButtons/>
    </div>
    <div class="row filters">
      for field in filters {
        <data_table.Filter table={sheet.table} field={field.name}/>
      }
      if sheet.table.shown_query.is_filtered() {
        <button class="ghost" on.click={sheet.clear_filters()}>
          <Icon name={icons.x}/>"Show all"
        </button>
      }
    </div>
  </div>
}

view GroupingButtons() {
  <div class="row end">
    <span class="muted" aria-hidden="true">"Group by"</span>
    <div class="segmented" role="group" aria-label="Grouping">
      for grouping in Grouping.all {
        <button
          aria-label="Group by {grouping.label}"
          aria-pressed={sheet.grouping == grouping}
          on.click={sheet.group_by(grouping)}
        >
          {grouping.label}
        </button>
      }
    </div>
  </div>
}
