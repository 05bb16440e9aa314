// What a chain's preview and a plan's have in common.
import icons { Icon }
import extra/data_table { Column, column }
import ./columns { Field }
import ./lesson { LessonId }
import ./repeats { Repeat }
import ./rows { Row }
import ./sheet
import ./subject_tag { SubjectTag }
import ./week { Period }
import ./wording { repeat_warning }

// The rows stay in the order that they were gathered, so no column sorts.
const move_columns: List<Column> = [
  column(Field.subject.name, "Subject", sortable: false, width: 165),
  column(Field.period.name, "Move", sortable: false, width: 172),
  column(Field.class.name, "Class", sortable: false, width: 78),
  column(Field.teacher.name, "Teacher", sortable: false, width: 122),
  column(Field.room.name, "Room", sortable: false, width: 112),
]

const reasoned_columns: List<Column> =
  move_columns + [column(Field.reason.name, "Why it moves", cell_class: "wrap", has_data: false)]

// The lessons that would move. If it `has_reasons`, a last column says why each does.
pub view GatheredTable(
  rows: List<Row>,
  label: Str,
  move: view(Row),
  has_reasons: Bool = false,
  reason: view(Row) = view(_) {},
) {
  live columns = if has_reasons { reasoned_columns } else { move_columns }
  live table = data_table.table(rows, row => "{row.id}", @columns, is_paged: false)

  <data_table.Table
    table={@table}
    label={label}
    class="chain-table"
    class.moved-table={not has_reasons}
  >
    view cell(row, column_name) {
      field = Field.named(column_name)
      match field {
        :subject => <GatheredSubject row={row}/>
        :period => move(row)
        :reason => <span class="reason">reason(row)</span>
        else => "{sheet.cell_text(row, field)}"
      }
    }
  </data_table.Table>
}

view GatheredSubject(row: Row) {
  <SubjectTag subject={row.subject}/>
  if sheet.hides(row.id) {
    <span
      class="row-mark"
      role="img"
      aria-label="Hidden by your filter"
      data-tip="Hidden by your filter"
    >
      <Icon name={icons.eye_off}/>
    </span>
  }
}

pub view Move(from: Period, to: Period, children: view() = view() {}, ...span) {
  <span class="move" ...>"{from.label()} → "<strong>{to.label()}</strong>children()</span>
}

pub view HiddenCount(gathered: List<LessonId>) {
  hidden = gathered.count(id => sheet.hides(id))

  if hidden > 0 {
    <span class="badge hidden-count">
      <Icon name={icons.eye_off}/>"Includes {hidden} hidden by your filter"
    </span>
  }
}

pub view RepeatWarning(repeats: List<Repeat>) {
  if not repeats.is_empty() {
    <li class="warning"><Icon name={icons.info}/><span>{repeat_warning(repeats)}</span></li>
  }
}
