// What's drawn in the table's cells. The grid hears the keys, so its buttons are left out of the
// Tab order.
import icons { Icon }
import ./planner
import ./rows { Row }
import ./sheet
import ./subject_tag { SubjectTag }

pub view Cell(row: Row, field: Text) {
  match field {
    "subject" => <SubjectCell row={row}/>
    "period" => <PeriodCell row={row}/>
    "is_pinned" => if row.is_pinned { <Icon name={icons.pin}/> }
    "status" => if row.status != :settled { <span class="badge">{row.status.label}</span> }
    else => "{sheet.cell_text(row, field)}"
  }
}

fn full_name(row: Row) -> Text {
  "{row.class.label} {row.subject.label} on {row.period.label()}"
}

view SubjectCell(row: Row) {
  <SubjectTag subject={row.subject}/>
  if row.is_elective {
    <span
      class="row-mark"
      role="img"
      aria-label="Elective"
      data-tip="An elective, which moves with those beside it"
    >
      <Icon name={icons.link}/>
    </span>
  }
}

view PeriodCell(row: Row) {
  <button
    class="plain period-button"
    tabindex="-1"
    aria-label="Move {full_name(row)}"
    aria-expanded={planner.opened == row.id}
    on.click={planner.open(row.id)}
  >
    {row.period.label()}
    <Icon name={icons.arrow_left_right}/>
  </button>
}
