import ./examples { short_chain, week_of, with_electives }
import ./lesson { Lesson }

test "a timetable that fits has no problems" {
  expect problems_in(week_of(short_chain)).is_empty()
  expect problems_in(week_of(with_electives)).is_empty()
}

test "two rooms can be exchanged, by way of a clash" {
  var week = week_of(short_chain)
  week.revise(0, Lesson { ..short_chain[0], room: :room_4 })
  expect problems_in(week) == [:clash(0, 3)]
  week.revise(3, Lesson { ..short_chain[3], room: :lab_1 })
  expect problems_in(week).is_empty()
}

test "time off strands the lessons in it, until it's taken back" {
  var week = week_of(short_chain)
  week.set_time_off(:dubois, [:fri1], true)
  expect problems_in(week) == [:stranded(2)]
  week.set_time_off(:dubois, [:fri1], false)
  expect problems_in(week).is_empty()
}
