// What's drawn in the table's cells. The grid hears the keys, so its buttons are left out of the
// Tab order.
import icons { Icon }
import ./availability { availability_of }
import ./columns { Field }
import ./cursor
import ./desk
import ./proposal
import ./rows { Row }
import ./sheet
import ./subject_tag { SubjectTag }
import ./wording { elective_note }

pub view Cell(row: Row, column_name: Text) {
  field = Field.named(column_name)

  match field {
    :subject => <Editable row={row} field={field}><SubjectTag subject={row.subject}/></Editable>
    :class => <ClassCell row={row}/>
    :period => <PeriodCell row={row}/>
    :is_pinned => <PinCell row={row}/>
    :status => <StatusCell row={row}/>
    else => <Editable row={row} field={field}>{sheet.cell_text(row, field)}</Editable>
  }
}

view ClassCell(row: Row) {
  <Editable row={row} field={:class}>{row.class.label}</Editable>
  if row.is_elective {
    <span class="row-mark" role="img" aria-label="Elective" data-tip={elective_note}>
      <Icon name={icons.link}/>
    </span>
  }
}

view PeriodCell(row: Row) {
  <button
    class="plain period-button"
    tabindex="-1"
    aria-label="Move {row.name_and_period()}"
    aria-expanded={proposal.lesson_id == row.id}
    on.click={proposal.open_alternatives(row.id)}
  >
    {row.period.label()}
    <Icon name={icons.arrow_left_right}/>
  </button>
}

view Editable(row: Row, field: Field, children: view()) {
  if field.is_editable_in(row) {
    // A click with Shift is for selecting a block of cells.
    <button
      class="plain value-button"
      class.contested={is_contested(row, field)}
      tabindex="-1"
      on.click={if not event.shift { cursor.begin_edit(row.id, field) }}
    >
      children()
      <Icon name={icons.chevron_down}/>
    </button>
  } else {
    children()
  }
}

view PinCell(row: Row) {
  <button
    class="plain pin-button"
    tabindex="-1"
    aria-label="Pin {row.name_and_period()}"
    aria-pressed={row.is_pinned}
    on.click={desk.toggle_pin(row.id)}
    on.dblclick={event.stop_propagation()}
  >
    <Icon name={icons.pin}/>
  </button>
}

// Whether this cell is what's wrong with its row.
fn is_contested(row: Row, field: Field) -> Bool {
  resource = field.resource_in(row) else return false
  row.status.needs_fixing and availability_of(resource, row.id, desk.week) != :free
}

view StatusCell(row: Row) {
  match row.status {
    :clash => <span class="badge danger" data-tip={row.note}>
      <Icon name={icons.zap}/>{row.note}
    </span>
    :stranded => <span class="badge warning"><Icon name={icons.coffee}/>{row.note}</span>
    :changed => <span class="badge primary" data-tip={row.note}>{row.note}</span>
    :settled => {}
  }
}
