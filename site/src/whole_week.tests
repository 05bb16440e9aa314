// Sessions of edits and moves on the real week, judged by plainly counting who's booked when.
import ./alternatives { alternatives_for }
import ./examples { SampleId }
import ./lesson { Lesson }
import ./problems { problems_in }
import ./sample { sample_week }
import ./school { Class, Room, Teacher }
import ./timetable { Timetable }
import ./week { Day }

type Act =
  | move(SampleId, u8)
  | set_room(SampleId, Room)
  | set_teacher(SampleId, Teacher)
  | pin(SampleId)
  | day_off(Teacher, Day)

fn forms_in(class: Class) -> List<Text> {
  match class {
    :y10 => ["10A", "10B"]
    :y11 => ["11A", "11B"]
    else => [class.label]
  }
}

// Time off is a booking too, and a block of electives books its forms just once.
fn double_bookings(week: Timetable) -> Set<Text> {
  var bookings = week.time_off.map(off => "{off.teacher.label} {off.period.name}")
  for id, it in week.lessons {
    var names: List<Text> = [it.teacher.label, it.room.label]
    if it.block is none or week.lessons[..id].all(earlier => earlier.block != it.block) {
      names += forms_in(it.class)
    }

    bookings += names.map(name => "{name} {it.period.name}")
  }

  var seen = Set<Text>(), doubled = Set<Text>()
  for booking in bookings {
    if seen.has(booking) { doubled.add(booking) }
    seen.add(booking)
  }

  doubled
}

fn check_move(edit week: Timetable, id: SampleId, choice: Int) {
  possible = alternatives_for(week, id).filter(it => not it.is_refused())
  if possible.is_empty() { return }
  before = double_bookings(week)
  week.move(id, possible[choice % possible.size].chain.to)
  for booking in double_bookings(week) { expect before.has(booking) }
}

test "whatever has been edited, a move that's offered works and double-books nobody" (
  acts: [Act; 6],
) {
  set_time_limit(120s)
  var week = sample_week
  for act in acts {
    match act {
      :move(id, choice) => check_move(edit week, id, choice)
      :set_room(id, room) => week.revise(id, Lesson { ..week.lessons[id], room })
      :set_teacher(id, teacher) => week.revise(id, Lesson { ..week.lessons[id], teacher })
      :pin(id) => week.revise(id, Lesson { ..week.lessons[id], is_pinned: true })
      :day_off(teacher, day) => week.set_time_off(teacher, day.periods(), true)
    }
  }

  expect problems_in(week).is_empty() == double_bookings(week).is_empty()
}
