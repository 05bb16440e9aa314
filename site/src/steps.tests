import ./chain { follow }
import ./examples { short_chain, with_electives }

test "each step names the step that displaces it, and what they both need" {
  expect steps_of(follow(short_chain, 0, :tue1), short_chain) == [
    Step { members: [0], cause: none },
    Step { members: [1], cause: Cause { step: 0, resource: :class(:y10a) } },
    Step { members: [2], cause: Cause { step: 1, resource: :teacher(:dubois) } },
  ]
}

test "a block of electives is one step" {
  expect steps_of(follow(with_electives, 2, :fri1), with_electives) == [
    Step { members: [2], cause: none },
    Step { members: [1, 0], cause: Cause { step: 0, resource: :room(:room_7) } },
    Step { members: [3], cause: Cause { step: 1, resource: :class(:y10b) } },
  ]
}

test "a repeat is only mentioned if the chain brings it about" {
  to_monday = follow(short_chain, 2, :mon2)
  expect new_repeats(to_monday, short_chain)
    == [Repeat { class: :y8b, subject: :french, day: :monday }]
  repeating = to_monday.applied_to(short_chain)
  expect new_repeats(follow(repeating, 2, :mon3), repeating).is_empty()
}
