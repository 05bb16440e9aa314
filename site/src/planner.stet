// The lesson whose period is open. Only its id is kept, and the rest follows the timetable, so
// what's on offer is never out of date.
import ./alternatives { Alternative, alternatives_for }
import ./desk
import ./lesson { LessonId }
import ./sheet

pub var opened: LessonId? = none

pub live offered: List<Alternative> = if @opened is some(id) {
  alternatives_for(desk.week, id)
} else {
  []
}

pub fn open(id: LessonId) { @opened = id }

pub fn close() {
  @opened = none
  sheet.focus()
}
