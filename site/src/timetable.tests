import ./examples { short_chain, week_of, with_electives }

fn periods_of(week: Timetable) -> List<Period> { week.lessons.map(each => each.period) }

test "a move swaps the chain's lessons, and leaves the rest" {
  var week = week_of(short_chain)
  week.move(0, :tue1)
  expect periods_of(week) == [:tue1, :fri1, :tue1, :fri1, :tue1, :mon1]
}

test "electives move together" {
  var week = week_of(with_electives)
  week.move(3, :fri1)
  expect periods_of(week) == [:tue1, :tue1, :fri1, :fri1]
}

test "a pin at the far end of a chain refuses it" {
  var lessons = short_chain
  lessons[2].is_pinned = true
  var week = week_of(lessons)
  expect week.move(0, :tue1) fails Obstacle.pinned(2)
  expect week.lessons == lessons
}

test "of several culprits, the one nearest the start of the chain is named" {
  var lessons = short_chain
  lessons[2].is_pinned = true
  var week = week_of(lessons, time_off: [TimeOff { teacher: :dubois, period: :fri1 }])
  expect week.move(0, :tue1) fails Obstacle.time_off(1)
  expect week.move(2, :tue1) fails Obstacle.pinned(2)
}

test "a chain may take a lesson out of time off, but not put one into it" {
  var week = week_of(short_chain, time_off: [TimeOff { teacher: :okafor, period: :fri1 }])
  week.move(0, :tue1)
  expect week.move(2, :fri1) fails Obstacle.time_off(0)
}

test "a chain may end a clash, but not carry it to another period" {
  var lessons = short_chain
  lessons[2].room = :lab_1
  var week = week_of(lessons)
  expect week.move(0, :tue1) fails Obstacle.carried_clash(0, 2)
  week.move(0, :mon1)
  expect not clash(week.lessons[0], week.lessons[2])
}

test "a block that's spread over two periods isn't a timetable" {
  var lessons = with_electives
  lessons[1].period = :mon1
  expect Timetable.of(lessons, []) is none
}

test "an edit leaves time off alone, and can't change a period or a block" {
  off = [TimeOff { teacher: :haddad, period: :mon1 }, TimeOff { teacher: :chen, period: :fri1 }]
  var week = week_of(with_electives, time_off: off)
  week.revise(0, Lesson { ..with_electives[0], teacher: :chen, period: :wed2, block: none })
  expect week.lessons[0] == Lesson { ..with_electives[0], teacher: :chen }
  expect week.time_off == off
}
