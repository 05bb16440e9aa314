// Whether a teacher, a class or a room is free to take a lesson, in the period that it's in.
import ./lesson { Lesson, LessonId, Resource }
import ./timetable { Timetable }

pub type Availability = free | off | busy(Lesson)

pub fn availability_of(resource: Resource, id: LessonId, week: Timetable) -> Availability {
  period = week.lessons[id].period
  if resource is :teacher(teacher) and week.is_off(teacher, period) { return :off }
  for other, it in week.lessons {
    if other != id and it.period == period and it.needs(resource) { return :busy(it) }
  }

  :free
}
