// The table's columns, and the labels of the values in each.
import extra/data_table { Column, FilterOption, column }
import ./lesson { Resource }
import ./rows { Row, Status }
import ./school { Class, Room, Subject, Teacher, all_forms }
import ./week { Day, Period }

// What a column shows. Each is named as its field of Row is, except for a preview's `reason`.
pub type Field =
  | subject
  | period
  | class
  | teacher
  | room
  | is_pinned
  | status
  | statuses
  | forms
  | day
  | reason

// extra/data_table only knows a column by that name.
pub fn Field.named(name: Str) -> Field {
  Field.from_name(name) else panic("every column is made from a Field")
}

// A period can't be typed or pasted, since it only changes along with its chain.
pub fn Field.is_editable_in(self, row: Row) -> Bool {
  self is :subject | :teacher | :room or (self == :class and not row.is_elective)
}

pub fn Field.resource_in(self, row: Row) -> Resource? {
  match self {
    :class => :class(row.class)
    :teacher => :teacher(row.teacher)
    :room => :room(row.room)
    else => none
  }
}

fn option(value: Str, label: Str) -> FilterOption { FilterOption { value, label } }

const subjects = Subject.all.map(it => option(it.name, it.label))
const classes = Class.all.map(it => option(it.name, it.label))
const forms = all_forms.map(it => option(it.name, it.label))
const teachers = Teacher.all.map(it => option(it.name, it.label))
const rooms = Room.all.map(it => option(it.name, it.label))
const periods = Period.all.map(it => option(it.name, it.label()))
const days = Day.all.map(it => option(it.name, it.label))
const statuses = Status.all.map(it => option(it.name, it.label))

pub const lesson_columns: List<Column> = [
  column(Field.subject.name, "Subject", options: subjects, width: 160),
  column(Field.period.name, "Period", options: periods, width: 112),
  column(Field.class.name, "Class", options: classes, width: 96),
  column(Field.teacher.name, "Teacher", options: teachers, width: 136),
  column(Field.room.name, "Room", options: rooms, width: 124),
  column(Field.is_pinned.name, "Pin", width: 66, searchable: false),
  column(Field.status.name, "Status", options: statuses),
  column(Field.statuses.name, "Status", options: statuses, hidden: true),
  column(Field.forms.name, "Class", options: forms, hidden: true),
  column(Field.day.name, "Day", options: days, hidden: true),
]

// The values that someone who has typed this may mean. Those that start with it come first, and
// then those with a later word that does, such as a surname.
pub fn matching(options: [FilterOption], typed: Str) -> List<FilterOption> {
  wanted = typed.trim().lower_ascii()
  options.filter(it => it.label.lower_ascii().contains(wanted)).sorted_by(it => {
    label = it.label.lower_ascii()
    (not label.starts_with(wanted), not " {label}".contains(" {wanted}"))
  })
}

// The value whose whole name has been typed, ignoring case and outer spaces.
pub fn named_in_full(options: [FilterOption], typed: Str) -> FilterOption? {
  options.first_where(it => it.label.equals_no_case_ascii(typed.trim()))
}
