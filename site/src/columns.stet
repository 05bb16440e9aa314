// The table's columns, and the labels of the values in each.
import extra/data_table { Column, FilterOption, column }
import ./rows { Status }
import ./school { Class, Room, Subject, Teacher, all_forms }
import ./week { Day, Period }

fn option(value: Str, label: Str) -> FilterOption { FilterOption { value, label } }

const subjects = Subject.all.map(it => option(it.name, it.label))
const classes = Class.all.map(it => option(it.name, it.label))
const forms = all_forms.map(it => option(it.name, it.label))
const teachers = Teacher.all.map(it => option(it.name, it.label))
const rooms = Room.all.map(it => option(it.name, it.label))
const periods = Period.all.map(it => option(it.name, it.label()))
const days = Day.all.map(it => option(it.name, it.label))
const statuses = Status.all.map(it => option(it.name, it.label))

pub const lesson_columns: List<Column> = [
  column("subject", "Subject", options: subjects, width: 160),
  column("period", "Period", options: periods, width: 112),
  column("class", "Class", options: classes, width: 96),
  column("teacher", "Teacher", options: teachers, width: 136),
  column("room", "Room", options: rooms, width: 124),
  column("is_pinned", "Pin", width: 66, searchable: false),
  column("status", "Status", options: statuses),
  column("statuses", "Status", options: statuses, hidden: true),
  column("forms", "Class", options: forms, hidden: true),
  column("day", "Day", options: days, hidden: true),
]

// The values that someone who has typed this may mean. Those that start with it come first, and
// then those with a later word that does, such as a surname.
pub fn matching(options: [FilterOption], typed: Str) -> List<FilterOption> {
  wanted = typed.trim().lower_ascii()
  options.filter(it => it.label.lower_ascii().contains(wanted)).sorted_by(it => {
    label = it.label.lower_ascii()
    (not label.starts_with(wanted), not " {label}".contains(" {wanted}"))
  })
}

// The value whose whole name has been typed, ignoring case and outer spaces.
pub fn named_in_full(options: [FilterOption], typed: Str) -> FilterOption? {
  options.first_where(it => it.label.equals_no_case_ascii(typed.trim()))
}
