import ./examples { short_chain, with_electives }

test "a chain goes back and forth until nothing more is displaced" {
  expect follow(short_chain, 0, :tue1) == Chain { from: :fri1, to: :tue1, members: [0, 1, 2] }
  expect follow(short_chain, 2, :tue1).members == [2, 1, 0]
}

test "a lesson goes alone to a period where nothing is in its way" {
  expect follow(short_chain, 0, :wed3).members == [0]
}

test "an elective takes the rest of its block along, and they displace others" {
  expect follow(with_electives, 0, :tue1).members == [0, 1, 3, 2]
}

test "displacing one elective displaces its whole block" {
  expect follow(with_electives, 2, :fri1).members == [2, 1, 0, 3]
}
