import ./examples { lesson_at, with_day_off }
import ./lesson { Lesson }

test "a teacher with more lessons than periods is the reason, unless the lesson is pinned" {
  var week = with_day_off(:dubois, :wednesday)
  id = lesson_at(week, :y11a, :wed5)
  expect why_left(id, week, []) == :overbooked(21, 20)
  week.revise(id, Lesson { ..week.lessons[id], is_pinned: true })
  expect why_left(id, week, []) == :pinned
}

test "that isn't the reason for a lesson outside her time off" {
  week = with_day_off(:dubois, :wednesday)
  expect why_left(lesson_at(week, :y11a, :mon4), week, []) == :no_way_found
}

test "nor is it when she has just enough periods" {
  var week = with_day_off(:dubois, :wednesday)
  week.set_time_off(:dubois, [:wed2], false)
  expect why_left(lesson_at(week, :y11a, :wed5), week, []) == :no_way_found
}

test "a chain that's left out is the reason, even for a pinned lesson whose rival would have moved" {
  var week = with_day_off(:dubois, :wednesday)
  id = lesson_at(week, :y11a, :wed5)
  expect why_left(id, week, [id]) == :chain_left_out
  week.revise(id, Lesson { ..week.lessons[id], is_pinned: true })
  expect why_left(id, week, [id]) == :chain_left_out and why_left(id, week, [id + 1]) == :pinned
}
