import ./chain { follow }
import ./examples { Draw, crowded, short_chain, with_electives }
import ./week { Period }

test "each step names the step that displaces it, and what they both need" {
  expect steps_of(follow(short_chain, 0, :tue1), short_chain) == [
    Step { members: [0], cause: none },
    Step { members: [1], cause: Cause { step: 0, resource: :class(:y10a) } },
    Step { members: [2], cause: Cause { step: 1, resource: :teacher(:dubois) } },
  ]
}

test "a block of electives is one step" {
  expect steps_of(follow(with_electives, 2, :fri1), with_electives) == [
    Step { members: [2], cause: none },
    Step { members: [1, 0], cause: Cause { step: 0, resource: :room(:room_7) } },
    Step { members: [3], cause: Cause { step: 1, resource: :class(:y10b) } },
  ]
}

test "each step but the first makes way for an earlier one, which needs what it frees" (
  draws: [Draw; 9],
) {
  lessons = draws.map(crowded)
  to = if draws[0].is_late { Period.tue1 } else { Period.fri1 }
  told = steps_of(follow(lessons, 0, to), lessons)
  expect told[0].leader(lessons) == 0
  for at, step in told {
    leader = lessons[step.leader(lessons)]
    expect step.members.size == max(1, lessons.count(it => are_side_by_side(it, leader)))
    expect (step.cause is none) == (at == 0)
    cause = step.cause else continue
    expect cause.step < at and leader.needs(cause.resource)
    expect told[cause.step].members.any(
      id => lessons[id].period != leader.period and lessons[id].needs(cause.resource)
    )
  }
}
