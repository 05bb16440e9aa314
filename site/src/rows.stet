// A lesson as the table sorts, filters and groups it.
import fields
import ./lesson { Lesson, LessonId }
import ./problems { Problem }
import ./school { Class, Room, Subject, Teacher }
import ./steps { Step, members_of }
import ./timetable { Timetable }
import ./week { Day, Period }
import ./wording { complaint, course_name, on_period }

pub table Status | label: Str    | needs_fixing: Bool {
  clash          | "Clash"       | true
  stranded       | "In time off" | true
  changed        | "Changed"     | false
  settled        | "Settled"     | false
}

// `statuses`, `forms` and `day` are there to filter by. `status` is the most pressing of a lesson's
// statuses, and an elective is in both forms of its year.
pub data Row {
  key id: LessonId,
  subject: Subject,
  class: Class,
  teacher: Teacher,
  room: Room,
  period: Period,
  is_pinned: Bool,
  is_elective: Bool,
  status: Status,
  note: Text,
  statuses: List<Status>,
  forms: List<Class>,
  day: Day,
}

pub Row is fields.Fields

pub fn Row.name(self) -> Text { course_name(@class, @subject) }

pub fn Row.name_and_period(self) -> Text { on_period(@name(), @period) }

pub fn rows_of(week: Timetable, problems: [Problem], original: Timetable) -> List<Row> {
  require week.lessons.size == original.lessons.size
  claim result.size == week.lessons.size
  claim every id, row in result { row.id == id and row.shows(week.lessons[id]) }

  // Both lessons of a clash are flagged, and so is one in time off, but no others.
  claim every id, row in result {
    row.status.needs_fixing == problems.any(it => it.involves(id))
  }

  // Neither kind of problem hides the other from the filter.
  claim every id, row in result {
    row.statuses.has(:stranded) == problems.has(:stranded(id))
      and row.statuses.has(:clash) == problems.any(it => it is :clash(_, _) and it.involves(id))
  }

  List.filled_by(week.lessons.size, id => {
    it = week.lessons[id]
    replaced = replaced_details(original.lessons[id], it)
    statuses = statuses_of(id, problems, not replaced.is_empty())
    Row {
      id,
      subject: it.subject,
      class: it.class,
      teacher: it.teacher,
      room: it.room,
      period: it.period,
      is_pinned: it.is_pinned,
      is_elective: it.block is not none,
      status: statuses[0],
      note: note_on(id, week.lessons, problems, replaced),
      statuses,
      forms: it.class.forms(),
      day: it.period.day,
    }
  })
}

// The rows of a week that's only previewed, as it is partway through a plan. A preview shows no
// status, so these skip the search for problems and changes, and all say Settled.
pub fn plain_rows(week: Timetable) -> List<Row> { rows_of(week, [], week) }

pub spec fn Row.shows(self, it: Lesson) -> Bool {
  (@subject, @class, @teacher, @room) == (it.subject, it.class, it.teacher, it.room)
    and (@period, @day, @is_pinned) == (it.period, it.period.day, it.is_pinned)
    and @is_elective == (it.block is not none)
    and every form: Class {
      @forms.has(form)
        == (not form.is_mixed
          and form.year == it.class.year
          and (it.class.is_mixed or form == it.class))
    }
}

// Makes the edit that turned the row `before` into `after`. The lesson may have changed since that
// row was drawn.
pub fn edited(now: Lesson, before: Row, after: Row) -> Lesson {
  claim if before.shows(now) {
    (result.subject, result.class, result.teacher, result.room)
      == (after.subject, after.class, after.teacher, after.room)
  }

  // Nothing is overwritten that the person didn't change.
  claim result.subject == now.subject or after.subject != before.subject
  claim result.class == now.class or after.class != before.class
  claim result.teacher == now.teacher or after.teacher != before.teacher
  claim result.room == now.room or after.room != before.room
  claim (result.period, result.block, result.is_pinned) == (now.period, now.block, now.is_pinned)

  var next = now
  if after.subject != before.subject { next.subject = after.subject }
  if after.class != before.class { next.class = after.class }
  if after.teacher != before.teacher { next.teacher = after.teacher }
  if after.room != before.room { next.room = after.room }
  next
}

// A preview's rows. `all_rows` has every lesson's, so no filter has a say.
pub fn gather(steps: [Step], all_rows: [Row]) -> List<Row> {
  claim result.size == members_of(steps).size
  claim every at, id in members_of(steps) { result[at] == all_rows[id] }

  steps.flat_map(step => step.members).map(id => all_rows[id])
}

// A clash comes ahead of time off, and either of them ahead of a change.
fn statuses_of(id: LessonId, problems: [Problem], is_changed: Bool) -> List<Status> {
  spec has_clash = problems.any(it => it is :clash(_, _) and it.involves(id))
  claim not result.is_empty() and result[0].needs_fixing == problems.any(it => it.involves(id))
  claim (result[0] == :clash) == has_clash
  claim result.has(:clash) == has_clash and result.has(:stranded) == problems.has(:stranded(id))

  var found = List<Status>()
  if problems.any(it => it is :clash(_, _) and it.involves(id)) { found.push(:clash) }
  if problems.has(:stranded(id)) { found.push(:stranded) }
  if is_changed { found.push(:changed) }
  if found.is_empty() { [:settled] } else { found }
}

fn note_on(id: LessonId, lessons: [Lesson], problems: [Problem], replaced: [Text]) -> Text {
  own = problems.filter(problem => problem.involves(id))
  if not own.is_empty() { return complaint(own, lessons) }
  if replaced.is_empty() { "" } else { "Was {replaced.join(", ")}" }
}

// A pin changes nobody's week, so it isn't among these.
fn replaced_details(was: Lesson, now: Lesson) -> List<Text> {
  var details = List<Text>()
  if was.period != now.period { details.push(was.period.label()) }
  if was.subject != now.subject { details.push(was.subject.label) }
  if was.class != now.class { details.push(was.class.label) }
  if was.teacher != now.teacher { details.push(was.teacher.label) }
  if was.room != now.room { details.push(was.room.label) }
  details
}
