// What's wrong with a timetable. A change of teacher, room or class is never refused, since it may
// be the first half of an exchange. Whatever it breaks is found here, and flagged.
import ./lesson { LessonId, clash }
import ./timetable { Timetable }

// A lesson is stranded if it's in its teacher's time off.
pub type Problem = stranded(LessonId) | clash(LessonId, LessonId)

pub fn Problem.involves(self, id: LessonId) -> Bool {
  match self {
    :stranded(only) => id == only
    :clash(first, second) => id == first or id == second
  }
}

pub fn problems_in(week: Timetable) -> List<Problem> {
  claim every problem in result { is_real(problem, week) }
  claim every id, it in week.lessons {
    if week.is_off(it.teacher, it.period) { result.has(:stranded(id)) }
  }

  claim every id, it in week.lessons {
    every earlier in 0..id {
      if clash(week.lessons[earlier], it) { result.has(:clash(earlier, id)) }
    }
  }

  // So a lesson is in some problem just when it can't be taught as it stands.
  claim every id in 0..week.lessons.size {
    result.any(problem => problem.involves(id)) == not week.can_be_taught(id)
  }

  var found = List<Problem>()
  for id, it in week.lessons {
    if week.is_off(it.teacher, it.period) { found.push(:stranded(id)) }
    for earlier in 0..id {
      if clash(week.lessons[earlier], it) { found.push(:clash(earlier, id)) }
    }
  }

  found
}

// The lessons that are in some problem.
pub fn flagged_in(week: Timetable) -> List<LessonId> {
  claim every id in result { id < week.lessons.size }
  claim every id in 0..week.lessons.size { result.has(id) == not week.can_be_taught(id) }
  claim result.all_distinct(id => id)

  problems = problems_in(week)
  var found = List<LessonId>()
  for id in 0..week.lessons.size {
    if problems.any(problem => problem.involves(id)) { found.push(id) }
  }

  found
}

spec fn is_real(problem: Problem, week: Timetable) -> Bool {
  match problem {
    :stranded(id) =>
      id < week.lessons.size and week.is_off(week.lessons[id].teacher, week.lessons[id].period)
    :clash(a, b) => a < b < week.lessons.size and clash(week.lessons[a], week.lessons[b])
  }
}
