const chemistry = Lesson {
  subject: :chemistry,
  class: :y10a,
  teacher: :okafor,
  room: :lab_1,
  period: :mon4,
}

const french = Lesson {
  subject: :french,
  class: :y10b,
  teacher: :dubois,
  room: :room_5,
  period: :mon4,
}

test "lessons clash over a teacher, a room or a class, but only in the same period" {
  expect not clash(chemistry, french)
  expect clash(chemistry, Lesson { ..french, teacher: :okafor })
  expect clash(chemistry, Lesson { ..french, room: :lab_1 })
  expect clash(chemistry, Lesson { ..french, class: :y10a })
  expect not clash(chemistry, Lesson { ..chemistry, period: :mon5 })
}

test "an elective takes pupils from both forms of its year" {
  elective = Lesson { ..french, class: :y10, block: 1 }
  expect shared_resources(elective, chemistry) == [:class(:y10a)]
  expect shared_resources(chemistry, elective) == [:class(:y10a)]
}

test "electives in one block share no pupils, but can still want the same room" {
  first = Lesson { ..chemistry, class: :y10, block: 1 }
  second = Lesson { ..french, class: :y10, block: 1 }
  expect not clash(first, second)
  expect clash(first, Lesson { ..second, block: 2 })
  expect shared_resources(first, Lesson { ..second, room: :lab_1 }) == [:room(:lab_1)]
}
