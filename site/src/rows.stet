// A lesson as the table sorts, filters and groups it.
import fields
import ./lesson { Lesson, LessonId }
import ./problems { Problem }
import ./school { Class, Room, Subject, Teacher }
import ./timetable { Timetable }
import ./week { Day, Period }

pub table Status | label: Str {
  clash          | "Clash"
  stranded       | "In time off"
  changed        | "Changed"
  settled        | "Settled"
}

// `forms` and `day` are there to filter by. An elective is in both forms of its year.
pub data Row {
  key id: LessonId,
  subject: Subject,
  class: Class,
  teacher: Teacher,
  room: Room,
  period: Period,
  is_pinned: Bool,
  is_elective: Bool,
  status: Status,
  forms: List<Class>,
  day: Day,
}

pub Row is fields.Fields

pub fn rows_of(week: Timetable, problems: [Problem], original: Timetable) -> List<Row> {
  List.filled_by(week.lessons.size, id => {
    it = week.lessons[id]
    own_problems = problems.filter(problem => problem.lessons().has(id))
    Row {
      id,
      subject: it.subject,
      class: it.class,
      teacher: it.teacher,
      room: it.room,
      period: it.period,
      is_pinned: it.is_pinned,
      is_elective: it.block is not none,
      status: status_of(it, own_problems, original.lessons.get(id)),
      forms: it.class.forms(),
      day: it.period.day,
    }
  })
}

// A pin changes nobody's week, so it doesn't count as a change.
fn status_of(it: Lesson, problems: [Problem], original: Lesson?) -> Status {
  if problems.any(problem => problem is :clash(_, _)) { return :clash }
  if not problems.is_empty() { return :stranded }
  was = original else return :changed
  if it == Lesson { ..was, is_pinned: it.is_pinned } { :settled } else { :changed }
}
