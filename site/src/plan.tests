import ./examples { short_chain, week_of }
import ./timetable { TimeOff }

// The first lesson is in its teacher's time off.
const stranded = week_of(short_chain, [TimeOff { teacher: :okafor, period: :fri1 }])

test "each stage has the week at its turn, and the lessons that it fixes" {
  var plan = Plan(stranded)
  plan.add(1, :wed1)
  plan.add(0, :tue1)
  expect plan.stages.map(it => it.chain.members) == [[1], [0]]
  expect plan.stages.map(it => it.week.lessons[1].period) == [:tue1, :wed1]
  expect plan.stages.map(it => it.fixed) == [[], [0]]
  expect plan.before == stranded and plan.fixed() == [0] and plan.moved() == [0, 1]
}

test "a refused chain can't be added" {
  var plan = Plan(stranded)
  plan.add(0, :tue1)
  expect plan.add(0, :fri1) fails Obstacle.time_off(0)
  expect plan.stages.size == 1
}

test "a lesson that ends where it began hasn't moved, and its repeat on the way isn't named" {
  var plan = Plan(stranded)
  plan.add(2, :mon2)
  expect plan.moved() == [2]
  expect plan.repeats() == [Repeat { class: :y8b, subject: :french, day: :monday }]
  plan.add(2, :fri1)
  expect plan.moved().is_empty() and plan.repeats().is_empty()
}
