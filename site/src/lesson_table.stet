// The table of every lesson, with its toolbar.
import browser
import icons { Icon }
import extra/data_table
import extra/data_table/grid
import ./cell_editor { CellEditor, listen_for_first_letter }
import ./cells { Cell }
import ./desk
import ./grid_keys { keep_focus_on_grid, listen_while_lost }
import ./presses { watch_presses }
import ./sheet { Grouping }

pub view LessonTable() {
  <section
    class="lessons sheet-of-paper"
    class.cursor-lost={sheet.lost is not none}
    aria-label="All lessons"
  >
    <Toolbar/>
    <grid.Grid
      table={sheet.table}
      cursor={sheet.cursor}
      label="Lessons"
      class="lesson-grid"
      cell={Cell}
      on.mount={
        listen_for_first_letter(element)
        listen_while_lost(element)
        keep_focus_on_grid(element)
        watch_presses()
      }
    >
      view editor(editing) {
        <CellEditor cursor={sheet.cursor} editing={editing}/>
      }
    </grid.Grid>
  </section>
}

view Toolbar() {
  <div class="toolbar">
    <div class="row">
      <data_table.Search table={sheet.table} label="Search lessons"/>
      <span class="lesson-count muted">
        if sheet.table.shown_query.is_filtered() { "{sheet.table.total else 0} of " }
        {desk.rows.size.with_noun("lesson", "lessons")}
      </span>
      <GroupingChoice/>
    </div>
    <div class="row filters">
      for field in ["subject", "day", "forms", "teacher", "room", "statuses"] {
        <data_table.Filter table={sheet.table} field={field}/>
      }
      if sheet.table.shown_query.is_filtered() {
        <button class="ghost" on.click={sheet.clear_filters()}>
          <Icon name={icons.x}/>"Show all"
        </button>
      }
    </div>
  </div>
}

view GroupingChoice() {
  <div class="row end">
    <span class="muted" aria-hidden="true">"Group by"</span>
    <div class="segmented" role="group" aria-label="Grouping">
      for choice in Grouping.all {
        <button
          aria-label="Group by {choice.label}"
          aria-pressed={sheet.grouping == choice}
          on.click={sheet.group_by(choice)}
        >
          {choice.label}
        </button>
      }
    </div>
  </div>
}
