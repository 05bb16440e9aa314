// Why a plan leaves a lesson flagged.
import ./lesson { LessonId }
import ./timetable { Timetable }
import ./week { Period }

pub type Reason =
  | chain_left_out
  | pinned
  | overbooked(lessons: Int, working_periods: Int)
  | no_way_found

// `fixable` are the lessons that the plan fixes when no chain is left out.
pub fn why_left(id: LessonId, week: Timetable, fixable: [LessonId]) -> Reason {
  require id < week.lessons.size
  claim (result == :chain_left_out) == fixable.has(id)
  claim (result == :pinned) == (week.lessons[id].is_pinned and not fixable.has(id))

  // A teacher is only said to have too many lessons if that's so, and the numbers are right.
  claim if result is :overbooked(lessons, working_periods) {
    lessons > working_periods
      and lessons == week.lessons.count(other => other.teacher == week.lessons[id].teacher)
      and working_periods
        == Period.all.count(period => not week.is_off(week.lessons[id].teacher, period))
      and week.is_off(week.lessons[id].teacher, week.lessons[id].period)
  }

  if fixable.has(id) { return :chain_left_out }
  it = week.lessons[id]
  if it.is_pinned { return :pinned }
  taught = week.lessons.count(other => other.teacher == it.teacher)
  working = Period.all.count(period => not week.is_off(it.teacher, period))
  if week.is_off(it.teacher, it.period) and taught > working { return :overbooked(taught, working) }
  :no_way_found
}
