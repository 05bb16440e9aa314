// Small timetables for the tests of the rules.
import ./lesson { Lesson, LessonId }
import ./sample { sample_week }
import ./school { Class, Room, Subject, Teacher }
import ./timetable { TimeOff, Timetable }
import ./week { Day, Period }

pub fn taught(
  subject: Subject,
  class: Class,
  teacher: Teacher,
  room: Room,
  period: Period,
) -> Lesson {
  Lesson { subject, class, teacher, room, period }
}

// Moving the first lesson to Tuesday displaces the second, which displaces the third. The last
// three are bystanders.
pub const short_chain: List<Lesson> = [
  taught(:chemistry, :y10a, :okafor, :lab_1, :fri1),
  taught(:french, :y10a, :dubois, :room_5, :tue1),
  taught(:french, :y8b, :dubois, :room_6, :fri1),
  taught(:maths, :y7a, :chen, :room_4, :fri1),
  taught(:art, :y7a, :kowalski, :art_room, :tue1),
  taught(:french, :y8b, :dubois, :room_5, :mon1),
]

// The first two are electives. The third needs the second's room, and the fourth needs their
// pupils.
pub const with_electives: List<Lesson> = [
  Lesson { ..taught(:history, :y10, :haddad, :room_6, :fri1), block: 1 },
  Lesson { ..taught(:geography, :y10, :gill, :room_7, :fri1), block: 1 },
  taught(:french, :y7b, :laurent, :room_7, :tue1),
  taught(:maths, :y10b, :chen, :room_4, :tue1),
]

pub fn week_of(lessons: [Lesson], time_off: [TimeOff] = []) -> Timetable {
  Timetable.of(lessons, time_off) else panic("the example's blocks are together")
}

// 11A's chemistry lesson in Friday's second period, which is the first that has to move.
pub const stranded_chemistry: LessonId = sample_week.lessons.find_where(
  it => it.teacher == :okafor and it.period == :fri2
) else panic("the sample has that lesson")

pub fn lesson_at(week: Timetable, class: Class, period: Period) -> LessonId {
  week.lessons.find_where(it => it.class == class and it.period == period)
    else panic("the class has a lesson then")
}

// The original week, with Dr Okafor's Friday cleared by hand.
pub const fitted_week: Timetable = cleared_by_hand()

fn cleared_by_hand() -> Timetable {
  var week = sample_week
  moves: List<(Class, Period, Period)> = [
    (:y11a, :fri2, :tue4), (:y8b, :fri3, :wed4), (:y7b, :fri4, :thu3), (:y10a, :fri5, :thu2),
  ]
  for (class, from, to) in moves {
    week.move(lesson_at(week, class, from), to) catch _ { panic("each chain is clear") }
  }

  week
}

pub fn with_day_off(teacher: Teacher, day: Day) -> Timetable {
  var week = fitted_week
  week.set_time_off(teacher, day.periods(), true)
  week
}

// 11A Chemistry on Tue 4 has the lab that 8A Biology is in.
pub fn with_room_clash() -> Timetable {
  var week = fitted_week
  id = lesson_at(week, :y11a, :tue4)
  week.revise(id, Lesson { ..week.lessons[id], room: :lab_2 })
  week
}

// 8A has 7B's English on Mon 1, as well as its own Music.
pub fn with_class_clash() -> Timetable {
  var week = fitted_week
  id = lesson_at(week, :y7b, :mon1)
  week.revise(id, Lesson { ..week.lessons[id], class: :y8a })
  week
}

pub type SampleId = Int where 0 <= it < 262

pub type Pick = Int where 0 <= it < 8
pub data Draw { class: Pick, teacher: Pick, room: Pick, is_late: Bool }

// Two periods, with few teachers and rooms, so that chains branch, loop and carry clashes.
pub fn crowded(draw: Draw) -> Lesson {
  class = Class.all[Int(Class.y9a) + draw.class]
  period = if draw.is_late { Period.fri1 } else { Period.tue1 }
  block = if class.is_mixed { some(class.year * 100 + Int(period)) } else { none }
  (teacher, room) = (Teacher.all[draw.teacher], Room.all[draw.room])
  Lesson { subject: :art, class, teacher, room, period, block }
}
